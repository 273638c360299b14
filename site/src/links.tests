import test_tabs { BrowserTab, css, wait }
import ./pace { Pace }
import ./paper { Paper }
import ./reading { duration, open_page, rows_on, written }
import ./taboo { Breadth, Direction }

with test_tabs

test "a copied link opens the same journey, from its start" {
  tab = open_page()
  tab.type("Your words", "R&D #1 + 2?")
  tab.click("northwest")
  tab.type("Width of the taboo", "3")
  tab.click("Copy a link")
  expect tab.is_visible("The link is copied.")

  link = tab.copied() else panic("nothing was copied")
  expect link.starts_with("http")
  friend = open_page(address: "/?{link.cut('?').1 else ""}")
  expect friend.value("Your words") == "R&D #1 + 2?"
  expect friend.is_checked("northwest") and friend.is_visible("devout, 105°")
  expect friend.is_visible("Pause")
}

test "the address follows the words without disturbing the typist, so a reload keeps them" {
  tab = open_page()
  tab.type("Your words", "GONE")
  wait(1s)
  expect tab.is_focused("Your words")
  tab.reload()
  expect tab.value("Your words") == "GONE"
}

test "a reload keeps what he can't walk, and still warns of it" {
  tab = open_page()
  tab.type("Your words", "Café: 50% off")
  wait(1s)
  tab.reload()
  expect tab.value("Your words") == "Café: 50% off"
  expect tab.is_visible("He was never taught %, so he leaves that out.")
}

test "a reload in the middle of steady typing keeps every key" {
  tab = open_page()
  for size in 1..=12 {
    tab.type("Your words", "GONE FISHING"[..size])
    wait(200ms)
  }

  tab.reload()
  expect tab.value("Your words") == "GONE FISHING"
}

type ShortText = Text where it.size <= 12

type Change =
  | write(ShortText)
  | hesitate
  | turn(Direction)
  | widen(Breadth)
  | change_paper(Paper)
  | change_pace(Pace)

type Changes = List<Change> where it.size <= 3

fn make(tab: BrowserTab, change: Change) {
  match change {
    :write(text) => {
      tab.type("Your words", "")
      tab.paste("Your words", text)
    }
    :hesitate => wait(500ms)
    :turn(direction) => tab.click(direction.name)
    :widen(breadth) => tab.type("Width of the taboo", "{Int(breadth)}")
    :change_paper(paper) => tab.click(paper.title)
    :change_pace(pace) => tab.click(pace.title)
  }
}

fn choices_on(tab: BrowserTab) -> List<Text> {
  [
    tab.value("Your words"),
    "{tab.attribute(css(".poster"), "viewBox") else ""}",
    "{tab.is_checked("Brisk")}",
  ] + tab.texts(css("#words-advice, .almanac, .breadth .hint"))
}

test "a reload undoes no change, however soon it comes" (changes: Changes) {
  tab = open_page(address: "/?words=I")
  for change in changes { make(tab, change) }

  chosen = choices_on(tab)
  tab.reload()
  expect choices_on(tab) == chosen
}

test "a reload keeps a paste that's too long for an address" {
  tab = open_page(address: "/?words=")
  tab.paste("Your words", "far too long ".repeat(2000))
  wait(1s)
  tab.reload()
  expect tab.value("Your words") == "far too long ".repeat(2000)
}

test "a link has only what he walks, and another link isn't mistaken for the draft" {
  tab = open_page()
  tab.type("Your words", "50%")
  tab.click("west")
  tab.click("Copy a link")
  expect tab.copied()?.ends_with("/?words=50&unlucky=west&width=customary&paper=wide&pace=stately")
    == true

  tab.visit("/?words=hi")
  expect tab.value("Your words") == "hi" and tab.is_checked("south")
}

test "if there's no room for the draft, a reload goes by the address" {
  tab = open_page()
  tab.type("Your words", "go")
  tab.set_storage_full(true)
  tab.type("Your words", "gone fishing")
  wait(1s)
  tab.reload()
  expect tab.value("Your words") == "GONE FISHING"
}

test "a mangled link falls back on the usual taboo" {
  tab = open_page(address: "/?words=hi&unlucky=up&width=9")
  expect tab.value("Your words") == "hi"
  expect tab.is_checked("south") and tab.is_visible("customary, 45°")
}

test "a link keeps the rows and the paper, and an unknown paper is wide" {
  tab = open_page(address: "/?words=&unlucky=west")
  tab.paste("Your words", "Gone to lunch.\nBack at 1:30")
  tab.click("Square")
  tab.click("Copy a link")
  query = tab.copied()?.cut('?').1 else panic("no link was copied")

  (word, paper, width) = each(("square", "Square", 900), ("nonsense", "Wide", 1200))
  friend = open_page(address: "/?{query.replace("square", word)}")
  friend.click("Finish")
  expect friend.value("Your words") == "GONE TO LUNCH.\nBACK AT 1:30"
  expect rows_on(friend) == [12, 10] and written(friend, ".nights") == "37"
  expect friend.is_checked(paper)
  expect friend.attribute(css(".poster"), "viewBox") == "0 0 {width} 900"

  friend.click("Save the poster")
  [file] = friend.downloads() else panic("there should be one download")
  expect file.name == "courtier-gone-to-lunch-back-at-130.svg"
  expect file.text().contains("viewBox=\"0 0 {width} 900\"")
  expect file.text().contains("<title>GONE TO LUNCH. BACK AT 1:30</title>")
}

test "a link and a reload keep the pace, and a missing or unknown one is Stately" {
  tab = open_page(address: "/?words=HEN&paper=tall")
  stately_end = duration(tab)
  tab.click("Brisk")
  brisk_end = duration(tab)
  tab.click("Copy a link")
  query = tab.copied()?.cut('?').1 else panic("no link was copied")
  expect brisk_end < stately_end

  (ending, pace, end) = each(
    ("&pace=brisk", "Brisk", brisk_end),
    ("", "Stately", stately_end),
    ("&pace=headlong", "Stately", stately_end),
  )
  friend = open_page(address: "/?{query.replace("&pace=brisk", ending)}")
  for _ in 0..2 {
    expect friend.is_checked(pace) and friend.is_checked("Tall") and duration(friend) == end
    friend.reload()
  }
}

test "a reload keeps a pace that was only just chosen" {
  (linked, chosen) = each(("stately", "Brisk"), ("brisk", "Stately"))
  tab = open_page(address: "/?words=HEN&pace={linked}")
  tab.click(chosen)
  tab.reload()
  expect tab.is_checked(chosen)
}

test "a link from before there was a choice of paper keeps its rows and nights" {
  // A link with a 1 in it has a night more than it had then, since the 1 has been redrawn.
  (hour, nights) = each((2, "43"), (1, "43"))
  tab = open_page(
    address: "/?words=GONE%20TO%20LUNCH.%20BACK%20AT%20{hour}%3A30&unlucky=west&width=customary"
  )
  tab.click("Finish")
  expect tab.is_checked("Wide") and rows_on(tab) == [6, 10, 6] and written(tab, ".nights") == nights
}

test "a linked L starts from its unluckier end on the poster, in its typeface and in the diary" {
  tab = open_page(address: "/?words=L&unlucky=west&width=customary")
  tab.click("Finish")
  for picture in [".poster", ".typefaces [aria-pressed=true]", ".diary"] {
    first_leg = reading.numbers_at(tab, "{picture} .wax path:first-child", "d")
    expect first_leg[0] > 250.0 and first_leg[1] > 950.0
    expect tab.count(css("{picture} .wax path")) == 3
  }
}
