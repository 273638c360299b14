// These read the poster back from the page, and hold it to the brief's rules.
import test_tabs { css }
import ./reading { duration, numbers_at, open_page, show_moment }

with test_tabs

test "a cottage appears on the elbow, a moon goes over it, and the cottage stays" {
  tab = open_page()
  tab.type("Your words", "L")
  var story = List<(Int, Int)>()
  for time in 0..duration(tab) by 200 {
    show_moment(tab, time)
    seen = (tab.count(css(".poster .house")), tab.count(css(".poster .moon")))
    if story.last() != seen { story.push(seen) }
  }

  expect story == [(0, 0), (1, 1), (1, 0)]
  elbow = numbers_at(tab, ".poster .wax path:first-child", "d")
  expect numbers_at(tab, ".poster .house", "transform")[..2] == elbow[2..]
}
