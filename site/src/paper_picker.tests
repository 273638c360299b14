import test_tabs { css }
import ./reading { duration, journey_on, open_page, rows_on, show_moment, written }

with test_tabs

test "choosing a paper shows the finished poster at once, in that shape" {
  tab = open_page(address: "/?words=L")
  expect tab.is_checked("Wide")
  for (paper, size) in [("Tall", "900 1200"), ("Square", "900 900"), ("Wide", "1200 900")] {
    expect tab.is_visible("Pause")
    tab.click(paper)
    expect tab.is_checked(paper) and tab.is_disabled("Finish")
    expect tab.attribute(css(".poster"), "viewBox") == "0 0 {size}"
    tab.click("Walk it")
  }
}

test "the same rows give the same journey on every paper, whoever broke them" {
  tab = open_page()
  opening = journey_on(tab)
  tab.visit("/?words=BACK+IN%0AFIVE%0AMINUTES")
  for paper in ["Square", "Tall", "Wide"] {
    tab.click(paper)
    expect journey_on(tab) == opening and written(tab, ".nights") == "27"
  }
}

test "two typed rows take 33 nights on every paper, or 37 under west" {
  tab = open_page(address: "/?words=Gone+to+lunch.%0ABack+at+1:30&paper={each(Paper.all).name}")
  tab.click("Finish")
  expect rows_on(tab) == [12, 10] and written(tab, ".nights") == "33"
  tab.click("Sans West 37 nights")
  expect written(tab, ".nights") == "37"
}

test "the typefaces and the diary follow the breaks that he chose for the paper" {
  tab = open_page(address: "/?words=HAPPY+BIRTHDAY+MARY+ANN+LOVE+FROM+TOM&unlucky=west")
  on_wide = tab.texts(css(".typefaces [aria-pressed=true] .hint"))
  expect rows_on(tab) == [5, 8, 11, 7]

  tab.click("Tall")
  on_tall = tab.texts(css(".typefaces [aria-pressed=true] .hint"))
  expect rows_on(tab).size >= 5
  expect on_tall != on_wide and on_tall == ["{written(tab, ".nights")} nights"]
}

test "the poster, its controls and six rows all show at 1280 by 800, and a phone doesn't scroll sideways" {
  paper = each(Paper.all)
  tab = open_page(address: "/?words=A%0AB%0AC%0AD%0AE%0AF&paper={paper.name}")
  tab.resize(1280, 800)
  parts = tab.bounding_boxes(css(".poster, .playback, .pace, #words"))
    + [tab.bounding_box("Save the poster"), tab.bounding_box("Save a picture")]
  expect parts.size == 6
  for box in parts {
    expect 0.0 <= box.x
      and box.x + box.width <= 1280.0
      and 0.0 <= box.y
      and box.y + box.height <= 800.0
  }

  // Its type is 17.6 pixels, on lines of 21.1, and it has some padding.
  expect tab.bounding_box(css("#words")).height > 6.0 * 21.1 + 10.0

  for (width, height) in [(1280, 800), (390, 800)] {
    tab.resize(width, height)
    box = tab.bounding_box(css(".poster"))
    expect (box.width / box.height - F64(paper.width) / F64(paper.height)).abs() < 0.005
    expect not tab.overflows_horizontally(css("html"))
  }

  // The pace doesn't squeeze a phone's slider.
  expect tab.bounding_box("How far he has got").width > 100.0
}

test "as the page draws them, he and his night sky are on the paper and clear of the writing" {
  set_time_limit(120s)
  journey = each(
    "",
    "&words=I&unlucky=east&width=insufferable",
    "&words=A%0AB%0AC%0AD%0AE%0AF&unlucky=north&width=insufferable",
  )
  tab = open_page(address: "/?paper={each(Paper.all).name}{journey}")
  (sheet, end) = (tab.bounding_box(css(".poster")), duration(tab))
  for step in 0..=24 {
    show_moment(tab, end * step / 24)
    writing = tab.bounding_boxes(
      css(".poster :is(.compass, .warning, .month, .report, .aside, .total, .nights)")
    )
    expect writing.size == 7
    for box in tab.bounding_boxes(css(".poster :is(.courtier, .night, .moon)")) {
      expect sheet.x < box.x and box.x + box.width < sheet.x + sheet.width
      expect sheet.y < box.y and box.y + box.height < sheet.y + sheet.height
      expect not writing.any(it => it.overlaps(box))
    }
  }
}
