// These read the poster back from the page, and hold it to the brief's rules.
import test_tabs { css }
import ./reading { degrees_off, duration, numbers_at, open_page, show_moment, written }
import ./taboo { Breadth, Direction, Taboo }
import ./trip { Trip }

with test_tabs

test "a cottage appears on the elbow, a moon goes over it, and the cottage stays" {
  tab = open_page()
  tab.type("Your words", "L")
  var story = List<(Int, Int)>()
  for time in 0..duration(tab) by 200 {
    show_moment(tab, time)
    seen = (tab.count(css(".poster .house")), tab.count(css(".poster .moon")))
    if story.last() != seen { story.push(seen) }
  }

  expect story == [(0, 0), (1, 1), (1, 0)]
  elbow = numbers_at(tab, ".poster .wax path:first-child", "d")
  expect numbers_at(tab, ".poster .house", "transform")[..2] == elbow[2..]
}

test "the moon rises in the east and sets in the west" {
  tab = open_page(address: "/?words=L")
  var angles = List<F64>()
  for time in 0..duration(tab) by 100 {
    show_moment(tab, time)
    if tab.count(css(".moon")) == 1 { angles += numbers_at(tab, ".moon > g", "transform") }
  }

  expect angles == angles.sorted().reversed()
  expect angles[0] > 60.0 and angles[angles.size - 1] < -60.0
}

test "at every moment, the nights at the bottom match the houses that are drawn" {
  set_time_limit(120s)
  tab = open_page()
  tab.type("Your words", "HE IS LATE")
  tab.click(each("south", "west"))
  for time in 0..duration(tab) by 370 {
    show_moment(tab, time)
    expect written(tab, ".nights") == "{tab.count(css(".poster .house"))}"
  }
}

test "the finished poster counts a night for each stem, and two if a crossbar meets it" {
  tab = open_page()
  tab.type("Your words", "LET")
  tab.click("Finish")
  expect written(tab, ".nights") == "4" and tab.count(css(".poster .house")) == 4

  tab.type("Your words", "")
  expect written(tab, ".nights") == "0" and tab.count(css(".poster .house")) == 0
}

test "the captions follow him from letter to letter, and then sum up" {
  tab = open_page()
  tab.resize(360, 740)
  tab.type("Your words", "E-L")
  var reports = List<Text>()
  for tenth in 0..=10 {
    show_moment(tab, duration(tab) * tenth / 10)
    if reports.last() != written(tab, ".report") { reports.push(written(tab, ".report")) }
    expect tab.texts(css(".subtitle")) == [written(tab, ".report")]
  }

  expect reports == [
    "He is setting out.",
    "The letter E took three days. His host was adequate.",
    "The - sign was done in a day.",
    "The letter L took two days. There was a goose.",
    "The message took four days. He considers this prompt.",
  ]
  expect written(tab, ".aside") == "At no point, technically, did he go south."
}

test "he's setting out until he has finished the B, and only then is it reported" {
  tab = open_page()
  legs = Trip(["BACK IN", "FIVE", "MINUTES"], Taboo {}).legs_of(0)
  first_night = legs.first_where(it => it.leg.ends_at_house) else panic("a B has a stem")
  finished = legs[legs.size - 1].walk.until
  for (time, total) in [(0, "0"), (first_night.night.from + 100, "1"), (finished - 1, "2")] {
    show_moment(tab, time)
    expect written(tab, ".report") == "He is setting out." and written(tab, ".nights") == total
  }

  show_moment(tab, finished)
  expect written(tab, ".report").starts_with("The letter B took three days.")
  expect written(tab, ".nights") == "2"
}

test "a last letter is reported for two seconds once it's whole, and then the message is" {
  tab = open_page(address: "/?words=E")
  tab.click("Finish")
  expect written(tab, ".report") == "The message took three days. He considers this prompt."
  last_wax = numbers_at(tab, ".poster .wax path:last-child", "d")
  for earlier in [1, 1000, 2000] {
    show_moment(tab, duration(tab) - earlier)
    expect written(tab, ".report") == "The letter E took three days. His host was adequate."
    expect numbers_at(tab, ".poster .wax path:last-child", "d") == last_wax
  }
}

test "the poster names the taboo, and admits that its calendar is invented" {
  tab = open_page()
  expect written(tab, ".warning") == "South is unlucky today."
  tab.click("northeast")
  expect written(tab, ".warning") == "Northeast is unlucky today."
  expect written(tab, ".month") == "Month of the Nosy Ogre, in a calendar that we made up"
  expect numbers_at(tab, ".poster .wedge", "transform") == [45.0]
}

test "no wax, streak or footprint goes an unlucky way, within a letter, between two or between lines" {
  set_time_limit(120s)
  (point, breadth) = (each(0..8), each(0, 2, 4))
  tab = open_page()
  tab.type("Your words", "SOFT OAK")
  tab.click(Direction.all[point].name)
  tab.type("Width of the taboo", "{breadth}")

  for layer in [".poster .wax", ".poster .streaks", ".poster .footprints"] {
    count = tab.count(css("{layer} path"))
    expect count > 10
    for n in 1..=count {
      ends = numbers_at(tab, "{layer} path:nth-child({n})", "d")
      off = degrees_off(45 * point, ends[2] - ends[0], ends[3] - ends[1])
      expect off > F64(Breadth.all[breadth].degrees) / 2.0
    }
  }
}

test "he's always at the tip of his trail, and is out of sight only at night" {
  tab = open_page()
  tab.type("Your words", "IT")
  var times_indoors = 0
  for time in 700..duration(tab) by 150 {
    show_moment(tab, time)
    here = numbers_at(tab, ".courtier > g", "transform")
    expect [".poster .wax path:last-child", ".poster .footprints path:last-child"].any(newest => {
      tab.count(css(newest)) == 1 and numbers_at(tab, newest, "d")[2..] == here
    })

    if numbers_at(tab, ".courtier > g > g", "opacity") != [1.0] {
      expect tab.count(css(".poster .moon")) == 1
      times_indoors += 1
    }
  }

  expect times_indoors > 0
}

test "he and his crayon stay on the paper" {
  set_time_limit(120s)
  tab = open_page(address: "/?unlucky=west&width=prudent&words={each("EAT+UP", "INCONVENIENCED")}")
  for step in 0..=40 {
    show_moment(tab, duration(tab) * step / 40)
    (paper, him) = (tab.bounding_box(css(".poster")), tab.bounding_box(css(".courtier")))
    expect paper.y < him.y and paper.x < him.x and him.x + him.width < paper.x + paper.width
  }
}

test "signs with a 1, a J, a plus, an A or a Y take just so many nights" {
  (words, direction, breadth, nights) = each(
    ("ROOM+113", "south", "insufferable", "57"),
    ("GATE+J7", "south", "prudent", "14"),
    ("TOM+%2B+ANN", "south", "customary", "14"),
    ("GATE+A4", "southeast", "devout", "33"),
    ("ROW+Y7", "southeast", "insufferable", "45"),
    ("111%0AJJJ%0A%2B%2B%2B", "northeast", "insufferable", "80"),
  )
  tab = open_page(address: "/?words={words}&unlucky={direction}&width={breadth}")
  tab.click("Finish")
  expect written(tab, ".nights") == nights
}

test "with no words, the poster says that he's at home" {
  tab = open_page(address: "/?words=")
  expect written(tab, ".report") == "He has nothing to write."
  expect written(tab, ".aside") == "He is at home, facing a safe way."
}
