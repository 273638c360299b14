import test_tabs { css, open_tab, wait }

with test_tabs

test "he sets out at once, and draws what's typed a leg at a time" {
  tab = open_tab("/")
  tab.set_frame_rate(4)
  expect tab.value("Your words") == "BACK IN FIVE MINUTES"
  wait(3s)
  expect tab.count(css(".poster .wax path")) > 0

  tab.type("Your words", "l")
  expect tab.count(css(".poster .wax path")) == 0
  wait(6s)

  // An L has a stem with an elbow in it, and a foot.
  expect tab.count(css(".poster .wax path")) == 3
}
