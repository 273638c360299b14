import test_tabs { BrowserTab, css, wait }
import ./measuring { cottages_in }
import ./player { Mark, Player }
import ./reading { duration, numbers_at, open_page, show_moment, written }
import ./taboo { Taboo }
import ./trip { Trip }

with test_tabs

fn moment_on(tab: BrowserTab) -> Int {
  tab.value("How far he has got").to_int() else panic("it's a number")
}

fn place_on(tab: BrowserTab) -> List<F64> { numbers_at(tab, ".courtier > g", "transform") }

// The total, and whether it's night.
fn night_on(tab: BrowserTab, time: Int) -> (Int, Bool) {
  show_moment(tab, time)
  expect written(tab, ".nights") == "{tab.count(css(".poster .house"))}"
  (tab.count(css(".poster .house")), tab.count(css(".poster .moon")) > 0)
}

fn night_in(marks: [Mark]) -> (Int, Bool) {
  (cottages_in(marks).size, marks.any(it => it.class == "moon"))
}

test "HEN's last night comes twice as soon at Brisk, on the page and in the saved poster" {
  (pace, dusk, night) = each(("Stately", 14_700, 1200), ("Brisk", 7360, 600))
  tab = open_page(address: "/?words=HEN")
  expect tab.is_checked("Stately")
  tab.click(pace)
  tab.click("Save the poster")
  film = Player(tab.downloads()[0].text())
  for (time, seen) in [
    (dusk - 20, (7, false)),
    (dusk + 20, (8, true)),
    (dusk + night - 20, (8, true)),
    (dusk + night + 20, (8, false)),
  ] {
    expect night_on(tab, time) == seen and night_in(film.at(time)) == seen
  }

  // The closing caption comes when the slider ends, and is held for seven seconds.
  end = duration(tab)
  expect film.at(end + 1) == film.still() and film.at(end + 6999) == film.still()
  expect film.at(end - 1) != film.still() and film.at(end + 7100) != film.still()
  expect night_in(film.at(end + 7500)) == (0, false)
}

test "a change of pace leaves him paused in his night, walking on his way, or finished" {
  tab = open_page(address: "/?words=HEN")
  show_moment(tab, Trip(["HEN"], Taboo {}).dusks()[2] + 600)
  tab.click("Brisk")
  wait(1s)
  expect tab.is_checked("Brisk") and tab.is_visible("Carry on") and written(tab, ".nights") == "3"
  expect moment_on(tab) == Trip(["HEN"], Taboo {}, pace: :brisk).dusks()[2] + 300
  expect numbers_at(tab, ".moon > g", "transform") == [0.0]

  tab.click("Carry on")
  wait(1500ms)
  (here, brisk_moment) = (place_on(tab), moment_on(tab))
  expect tab.count(css(".poster .moon")) == 0
  tab.click("Stately")
  stately_moment = moment_on(tab)
  expect tab.is_visible("Pause") and (stately_moment - 2 * brisk_moment).abs() < 20
  expect (place_on(tab)[0] - here[0]).hypot(place_on(tab)[1] - here[1]) < 5.0
  wait(1s)
  expect 500 < moment_on(tab) - stately_moment <= 1000

  tab.click("Finish")
  tab.click("Brisk")
  expect tab.is_disabled("Finish") and moment_on(tab) == duration(tab)
  expect written(tab, ".report").starts_with("The message took nine days.")
}

test "a brisk walk that ended by itself is still finished at Stately" {
  tab = open_page(address: "/?words=L")
  tab.click("Brisk")
  wait(5s)
  expect tab.is_visible("Walk it")
  tab.click("Stately")
  expect tab.is_visible("Walk it") and moment_on(tab) == duration(tab)
}

test "a letter in the diary is walked again at the chosen pace" {
  tab = open_page(address: "/?words=HEN")
  tab.click("Brisk")
  tab.click(css(".diary li:nth-child(3) button"))

  // At Stately he heads for the N after 11,986 ms.
  expect (moment_on(tab) - 6000).abs() < 20 and tab.is_visible("Pause")
  expect written(tab, ".report").starts_with("The letter E") and written(tab, ".nights") == "6"
}

test "the pace can be chosen with no words, and outlasts new words, paper and taboos" {
  tab = open_page(address: "/?words=")
  tab.click("Brisk")
  tab.click("west")
  tab.click("Tall")
  tab.type("Your words", "HEN")
  expect tab.is_checked("Brisk") and tab.is_visible("Pause")
  expect duration(tab) == Trip(["HEN"], Taboo { direction: :west }, pace: :brisk).end()
}

// The full stop's caption doesn't wait for him to step aside, so he slows to give the V's its time.
test "the captions for V. come on the very millisecond, at both paces" {
  (pace, times) = each(("stately", [3602, 5806, 8006]), ("brisk", [1801, 3903, 6003]))
  tab = open_page(address: "/?words=V.&pace={pace}")
  reports = ["He is setting out.", "The letter V ", "The full stop ", "The message took "]
  for i, time in times {
    show_moment(tab, time - 1)
    expect written(tab, ".report").starts_with(reports[i])
    show_moment(tab, time)
    expect written(tab, ".report").starts_with(reports[i + 1])
  }

  expect duration(tab) == times[2]
}
