import test_tabs { BrowserTab, css, open_blank_tab, wait }
import ./reading { open_page, written }

with test_tabs

// An L has three legs in wax: a stem with an elbow in it, and a foot.
fn legs_in_wax(tab: BrowserTab) -> Int { tab.count(css(".poster .wax path")) }

test "he sets out at once, and starts again when the words change" {
  tab = open_page()
  expect tab.value("Your words") == "BACK IN FIVE MINUTES"
  wait(3s)
  expect legs_in_wax(tab) > 0

  tab.type("Your words", "l")
  expect legs_in_wax(tab) == 0
  wait(6s)
  expect legs_in_wax(tab) == 3 and tab.is_disabled("Finish")
}

test "he can be paused, and carries on from the same spot" {
  tab = open_page()
  wait(2s)
  tab.click("Pause")
  paused_at = tab.value("How far he has got").to_int() else panic("it's a number")
  wait(2s)
  expect paused_at > 1000 and tab.value("How far he has got") == "{paused_at}"

  tab.click("Carry on")
  wait(1s)
  later = tab.value("How far he has got").to_int() else panic("it's a number")
  expect paused_at < later <= paused_at + 1000
}

test "the journey can be finished, wound back and walked again" {
  tab = open_page()
  tab.type("Your words", "L")
  tab.click("Finish")
  expect legs_in_wax(tab) == 3

  tab.type("How far he has got", "1500")
  wait(2s)
  expect legs_in_wax(tab) == 1 and tab.is_visible("Carry on")

  tab.click("Finish")
  tab.click("Walk it")
  expect legs_in_wax(tab) == 0 and tab.is_visible("Pause")
}

test "an arrow key moves him far enough to see" {
  tab = open_page()
  tab.type("How far he has got", "1000")
  tab.press_in("How far he has got", "right")
  expect tab.value("How far he has got") == "1200"
}

test "each arrow key crosses a journey in ten presses for each second, and skips no night" {
  set_time_limit(120s)
  key = each("right", "up", "left", "down")
  tab = open_page(address: "/?words={each("L", "E&width=insufferable")}")
  end = reading.duration(tab)
  (from, to) = if key is "right" | "up" { (0, end) } else { (end, 0) }
  reading.show_moment(tab, from)

  var nights_seen = Set<Text>()
  for _ in 0..end / 100 {
    tab.press_in("How far he has got", key)
    if tab.count(css(".poster .moon")) == 1 { _ = nights_seen.add(written(tab, ".nights")) }
  }

  expect tab.value("How far he has got") == "{to}"
  reading.show_moment(tab, end)
  expect written(tab, ".nights") == "{nights_seen.size}"
}

test "someone who wants less motion gets the finished poster, until they ask for the walk" {
  tab = open_blank_tab()
  tab.set_reduced_motion(true)
  tab.visit("/")
  expect tab.is_disabled("Finish")
  tab.type("Your words", "L")
  expect legs_in_wax(tab) == 3
  tab.click("Walk it")
  expect tab.is_visible("Pause")
}

test "the field says what became of words that he can't walk" {
  tab = open_page()
  advice = css("#words-advice")
  tab.type("Your words", "  ")
  expect tab.texts(advice) == ["Type a few words, and he will set out."]
  expect tab.is_disabled("Walk it") and legs_in_wax(tab) == 0

  tab.type("Your words", "go 南")
  expect tab.texts(advice) == ["He was never taught 南, so he leaves that out."]
  tab.type("Your words", "L".repeat(49))
  expect tab.texts(advice) == ["He stops after 48 letters."]
  tab.click("Finish")
  expect legs_in_wax(tab) == 3 * 48
}

test "choosing a direction redraws the same words at once, and turns the compass and the month" {
  tab = open_page()
  tab.type("Your words", "L")
  expect tab.is_checked("south")

  tab.click("west")
  expect tab.is_checked("west") and not tab.is_checked("south")

  // Now it's the foot that has the elbow, and the last leg goes straight up the stem.
  stem = reading.numbers_at(tab, ".poster .wax path:last-child", "d")
  expect legs_in_wax(tab) == 3 and stem[1] - stem[3] == 1000.0
  expect tab.attribute(css(".dial .wedge"), "transform") == "rotate(270)"
  expect tab.texts(css(".almanac"))
    == ["It is the Month of the Late Reply, so he cannot go west. We made this calendar up."]
}

test "widening the taboo widens the wedge, and puts more elbows in a stem" {
  tab = open_page()
  tab.type("Your words", "L")
  tab.type("Width of the taboo", "3")
  expect tab.is_visible("devout, 105°")
  expect tab.attribute(css(".dial .wedge path"), "d")
    == "M0 0L-31.73 -24.35A40 40 0 0 1 31.73 -24.35Z"
  expect legs_in_wax(tab) == 2 * 3 + 1
}

test "saving partway through saves the whole journey, and needs some words" {
  tab = open_page()
  tab.type("Your words", "let")
  wait(1s)
  tab.click("Save the poster")
  [file] = tab.downloads() else panic("there should be one download")
  expect file.name == "courtier-let.svg"
  expect file.text().split_text(`class="house"`).list().size - 1 == 4

  tab.click("Finish")
  tab.click("Save the poster")
  expect tab.downloads()[1].body == file.body

  tab.type("Your words", "")
  expect tab.is_disabled("Save the poster")
}

test "on a phone, nothing runs off the side, and the caption is repeated in larger type" {
  tab = open_page()
  tab.resize(360, 740)
  tab.type("Your words", "ELEVENSES")
  expect not tab.overflows_horizontally(css("html"))
  expect tab.texts(css(".subtitle")) == ["He is setting out."]
  reading.show_moment(tab, 6000)
  expect tab.texts(css(".subtitle")) == ["The letter E took three days. His host was adequate."]
}

test "the poster is described for someone who can't see it" {
  tab = open_page(address: "/?words=let")
  expect tab.name_of(css(".poster"))
    == "“LET”, walked in crayon by a courtier who spends 4 nights in cottages to avoid going south"
}

test "the page survives being poked at random" {
  set_time_limit(120s)
  open_page(address: "/?words=hi").run_random_steps(60)
}
