import test_tabs { wait }
import ./reading { open_page }

with test_tabs

test "a copied link opens the same journey, from its start" {
  tab = open_page()
  tab.type("Your words", "R&D #1 + 2?")
  tab.click("northwest")
  tab.type("Width of the taboo", "3")
  tab.click("Copy a link")
  expect tab.is_visible("The link is copied.")

  link = tab.copied() else panic("nothing was copied")
  expect link.starts_with("http")
  friend = open_page(address: "/?{link.cut('?').1 else ""}")
  expect friend.value("Your words") == "R&D #1 + 2?"
  expect friend.is_checked("northwest") and friend.is_visible("devout, 105°")
  expect friend.is_visible("Pause")
}

test "the address follows the words without disturbing the typist, so a reload keeps them" {
  tab = open_page()
  tab.type("Your words", "GONE")
  wait(1s)
  expect tab.is_focused("Your words")
  tab.reload()
  expect tab.value("Your words") == "GONE"
}

test "a reload keeps what he can't walk, and still warns of it" {
  tab = open_page()
  tab.type("Your words", "Café: 50% off")
  wait(1s)
  tab.reload()
  expect tab.value("Your words") == "Café: 50% off"
  expect tab.is_visible("He was never taught %, so he leaves that out.")
}

test "a reload in the middle of steady typing keeps all but the last few keys" {
  tab = open_page()
  for size in 1..=12 {
    tab.type("Your words", "GONE FISHING"[..size])
    wait(200ms)
  }

  tab.reload()
  expect tab.value("Your words").starts_with("GONE FISHI")
}

test "a mangled link falls back on the usual taboo" {
  tab = open_page(address: "/?words=hi&unlucky=up&width=9")
  expect tab.value("Your words") == "hi"
  expect tab.is_checked("south") and tab.is_visible("customary, 45°")
}
