import test_tabs { css }
import ./reading { number_after, numbers_at, open_page, written }
import ./taboo { Direction }

with test_tabs

test "the diary dates each letter and draws its cottages, and goes away with the words" {
  tab = open_page()
  tab.type("Your words", "LE E")
  expect tab.texts(css(".diary .date")) == ["1st", "2nd", "4th"].map(it => "{it} of the Damp Heron")
  expect tab.texts(css(".diary .report")) == [
    "The letter L took two days. There was a goose.",
    "The letter E took three days. His host was adequate.",
    "The letter E took three days. His host pretended to be out.",
  ]
  expect [1, 2, 3].map(n => tab.count(css(".diary li:nth-child({n}) .house"))) == [1, 2, 2]

  tab.type("Your words", "")
  expect tab.count(css(".diary")) == 0
}

test "a letter has the cottages that he stayed in while he carried the crayon across it" {
  // Neither stroke of an X is bent, but the way from one to the other is due north.
  tab = open_page(address: "/?words=X&unlucky=north")
  expect tab.texts(css(".diary .report"))[0].starts_with("The letter X took two days.")
  expect tab.count(css(".diary .wax path")) == 2 and tab.count(css(".diary .house")) == 1
}

test "in every month, a letter's picture has a cottage for each night that its caption tells of" {
  set_time_limit(120s)
  (direction, breadth) = (each(Direction.all), each("customary", "devout"))
  tab = open_page(
    address: "/?words=ABCDEFGHIJKLM+NOPQRSTUVWXYZ+4:!&unlucky={direction.name}&width={breadth}"
  )
  reports = tab.texts(css(".diary .report"))
  expect reports.size == 29
  for i, report in reports {
    days = number_after(" took ", report) else 1
    expect tab.count(css(".diary li:nth-child({i + 1}) .house")) == days - 1
  }
}

test "a letter in the diary is drawn whole, just as it is on the poster" {
  tab = open_page(address: "/?words={each("L", "LT")}")
  tab.click("Finish")
  for n in 1..=3 {
    line = ".wax path:nth-child({n})"
    expect numbers_at(tab, ".diary li:first-child {line}", "d")
      == numbers_at(tab, ".poster {line}", "d")
  }
}

test "choosing a letter has him walk on from there" {
  tab = open_page()
  tab.type("Your words", "LET")
  tab.click("Pause")
  tab.click(css(".diary li:nth-child(3) button"))
  expect written(tab, ".report").starts_with("The letter E") and written(tab, ".nights") == "3"
  expect tab.count(css(".poster .wax path")) == 3 + 7
  expect tab.is_visible("Pause")
}

test "the diary's letters line up, however short their captions" {
  tab = open_page(address: "/?words=HI+THERE&unlucky=north")
  tab.resize(each(390, 700, 1400), 900)
  for n in 1..=7 {
    card = ".diary li:nth-child({n})"
    expect tab.bounding_box(css("{card} .specimen")).x - tab.bounding_box(css(card)).x < 12.0
  }
}

test "the diary calls a digit a number, and the commonest marks by their names" {
  tab = open_page(address: "/?words=")
  tab.paste("Your words", "7.,!?'&")
  subjects = [
    "The number 7", "The full stop", "The comma", "The exclamation mark", "The question mark",
    "The apostrophe", "The & sign",
  ]
  reports = tab.texts(css(".diary .report"))
  expect reports.size == subjects.size
  for i, report in reports { expect report.starts_with("{subjects[i]} ") }
}
