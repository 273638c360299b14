// These type rows, and read them back from the poster.
import test_tabs { css, wait }
import ./reading { journey_on, nights_told, open_page, rows_on, written }

with test_tabs

test "Enter starts a row, and the poster, the typefaces and the diary all follow the rows" {
  tab = open_page()
  tab.type("Your words", "Gone to lunch.")
  tab.press("enter")
  tab.paste("Your words", "Back at 1:30")
  tab.click("Finish")
  expect rows_on(tab) == [12, 10] and written(tab, ".nights") == "33"
  expect tab.is_visible("Sans West 37 nights")
  expect tab.name_of(css(".poster")).starts_with("“GONE TO LUNCH. BACK AT 1:30”")

  tab.click("west")
  expect rows_on(tab) == [12, 10] and written(tab, ".nights") == "37"
  (reports, asides) = (tab.texts(css(".diary .report")), tab.texts(css(".diary .account .hint")))
  expect List.filled_by(reports.size, i => nights_told(reports[i], asides[i])).sum() == 37

  tab.type("Your words", "Gone to lunch. Back at 1:30")
  tab.click("Finish")
  expect rows_on(tab) == [6, 10, 6] and written(tab, ".nights") == "43"
}

test "typing the rows that he would choose gives the same journey, whatever is between them" {
  tab = open_page()
  opening = journey_on(tab)
  for typed in [
    "BACK IN\nFIVE\nMINUTES",
    "BACK IN\n\nFIVE\n\nMINUTES\n",
    "BACK IN\n南\nFIVE\nMINUTES",
  ] {
    tab.type("Your words", "")
    tab.paste("Your words", typed)
    expect journey_on(tab) == opening and written(tab, ".nights") == "27"
  }

  expect tab.texts(css("#words-advice")) == ["He was never taught 南, so he leaves that out."]
}

test "a seventh row is left off the poster and the link, but a reload keeps it in the field" {
  tab = open_page(address: "/?words=")
  tab.paste("Your words", "A\nB\nC\nD\nE\nF\nG")
  wait(1s)
  expect tab.address().starts_with("/?words=A%0AB%0AC%0AD%0AE%0AF&")

  tab.reload()
  tab.click("Finish")
  expect tab.value("Your words") == "A\nB\nC\nD\nE\nF\nG"
  expect rows_on(tab) == [1, 1, 1, 1, 1, 1]
  expect tab.texts(css("#words-advice")) == ["He stops after six rows."]
}

test "2º PISO is walked and linked as 2 PISO, and a reload keeps the º in the field" {
  tab = open_page(address: "/?words=")
  tab.paste("Your words", "2º PISO")
  wait(1s)
  expect tab.address().starts_with("/?words=2%20PISO&")

  tab.reload()
  tab.click("Finish")
  expect tab.value("Your words") == "2º PISO"
  expect tab.name_of(css(".poster")).starts_with("“2 PISO”") and written(tab, ".nights") == "7"
  expect tab.texts(css("#words-advice")) == ["He was never taught º, so he leaves that out."]
}

test "a raised letter alone is named, and leaves nothing to walk" {
  tab = open_page(address: "/?words=")
  tab.paste("Your words", "ª")
  expect tab.is_disabled("Save the poster")
  expect tab.texts(css("#words-advice"))
    == ["He was never taught ª, so he leaves that out. Type a few words, and he will set out."]
}

test "12·50 has the journey, the link, the title and the file name of 12 50" {
  tab = open_page(address: "/?words=12+50")
  spaced = journey_on(tab)
  tab.type("Your words", "")
  tab.paste("Your words", "12·50")
  expect journey_on(tab) == spaced
  expect tab.texts(css("#words-advice")) == ["He was never taught ·, so he leaves that out."]

  wait(1s)
  expect tab.address().starts_with("/?words=12%2050&")

  tab.click("Save the poster")
  [file] = tab.downloads() else panic("there should be one download")
  expect file.name == "courtier-12-50.svg" and file.text().contains("<title>12 50</title>")
}

test "four rows of 16 Ws are cut to three" {
  tab = open_page(address: "/?words=")
  tab.paste("Your words", "{"W".repeat(16)}\n".repeat(4))
  expect rows_on(tab) == [16, 16, 16]
  expect tab.texts(css("#words-advice")) == ["He stops after 48 letters."]
}

test "words that he can walk whole get a reminder of the limits" {
  tab = open_page(address: "/?words=HEN")
  expect tab.texts(css("#words-advice"))
    == ["Up to 48 letters, in up to six rows. Enter starts a row. He walks in capitals."]
}

test "six characters that he was never taught are named, and any more are the rest" {
  (typed, named) = each(("A $%*^_~", "$ % * ^ _ ~"), ("A $%*^_~|", "$ % * ^ _ ~ and the rest"))
  tab = open_page(address: "/?words=")
  tab.paste("Your words", typed)
  expect tab.texts(css("#words-advice")) == ["He was never taught {named}, so he leaves that out."]
}

test "words that pass every limit are told of each, and the link has just what he walks" {
  tab = open_page(address: "/?words=")
  tab.paste("Your words", "$WWWWWWWWW\n".repeat(7))
  expect tab.texts(css("#words-advice")) == [
    "He was never taught $, so he leaves that out. He stops after six rows. He stops after 48 letters.",
  ]

  wait(1s)
  expect tab.address().starts_with("/?words={"WWWWWWWWW%0A".repeat(5)}WWW&")
}
