import test_tabs { css }
import ./reading { open_page, written }

test "each typeface leads to a poster with the nights that it promised" with test_tabs {
  tab = open_page()
  tab.type("Your words", "GONE OUT")
  tab.type("Width of the taboo", "2")
  for i, direction in Direction.all {
    card = ".typefaces button:nth-child({i + 1})"
    promised = tab.texts(css("{card} .hint"))
    tab.click(css(card))
    expect tab.is_checked(direction.name) and tab.is_visible("prudent, 75°")
    expect promised == ["{written(tab, ".nights")} nights"]
    expect tab.texts(css(".typefaces [aria-pressed=true] b")) == ["Sans {direction.title()}"]
  }
}

test "every direction bends some of the wax, and no two bend it alike" {
  elbows = Direction.all.map(direction => {
    legs = Trip(["BACK", "IN", "FIVE", "MINUTES"], Taboo { direction }).journey.legs
    legs.filter(leg => leg.ends_at_house and leg.stroke.is_drawn).map(leg => leg.to)
  })

  expect elbows.all(it => it.size >= 3) and Set.of(elbows).size == 8
}
