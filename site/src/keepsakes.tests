import test_tabs { BrowserTab, TestFile, css, wait }
import ./reading { open_page, show_moment, written }
import ./taboo { Taboo }
import ./trip { Trip }

with test_tabs

fn save_a_picture(tab: BrowserTab) -> TestFile {
  count = tab.downloads().size
  tab.click("Save a picture")

  // A browser encodes a PNG in real time, which the test's clock doesn't measure. So the only bound
  // on this wait is the test's own time limit.
  while tab.downloads().size == count { wait(1ms) }
  tab.downloads()[count]
}

test "a picture is a PNG in the paper's shape, named like the poster" {
  set_time_limit(120s)
  (paper, width, height) = each(("wide", 2400, 1800), ("square", 1800, 1800), ("tall", 1800, 2400))
  file = save_a_picture(open_page(address: "/?words=I%0Ado&paper={paper}"))
  expect file.name == "courtier-i-do.png" and file.body[1..].starts_with("PNG")
  expect file.body.be32(16) == u32(width) and file.body.be32(20) == u32(height)
}

test "a picture taken during his first night is of the finished poster, and leaves him there" {
  set_time_limit(120s)
  tab = open_page(address: "/?words=Gone+to+lunch.%0ABack+at+1:30&paper=tall")
  first_night = Trip(["GONE TO LUNCH.", "BACK AT 1:30"], Taboo {}).dusks()[0] + 200
  show_moment(tab, first_night)
  file = save_a_picture(tab)
  expect file.name == "courtier-gone-to-lunch-back-at-130.png"
  expect tab.is_visible("Carry on") and tab.value("How far he has got") == "{first_night}"
  expect written(tab, ".nights") == "1"

  tab.click("Finish")
  expect save_a_picture(tab).body == file.body
}

test "a picture is the same at both paces" {
  set_time_limit(120s)
  tab = open_page(address: "/?words=HEN")
  stately = save_a_picture(tab)
  tab.click("Brisk")
  expect save_a_picture(tab).body == stately.body

  tab.click("Finish")
  expect tab.count(css(".poster .house")) == 8
  expect written(tab, ".report").starts_with("The message took nine days.")
}

test "he walks on while a picture is saved, and there's no picture without words" {
  set_time_limit(120s)
  tab = open_page()
  _ = save_a_picture(tab)
  expect tab.is_visible("Pause")
  tab.type("Your words", "南")
  expect tab.is_disabled("Save a picture")
}
