import test_tabs { css }
import ./reading { open_page, written }

test "each typeface leads to a poster with the nights that it promised" with test_tabs {
  tab = open_page()
  tab.type("Your words", "GONE OUT")
  tab.type("Width of the taboo", "2")
  for i, direction in Direction.all {
    card = ".typefaces button:nth-child({i + 1})"
    promised = tab.texts(css("{card} .hint"))
    tab.click(css(card))
    expect tab.is_checked(direction.name) and tab.is_visible("prudent, 75°")
    expect promised == ["{written(tab, ".nights")} nights"]
    expect tab.texts(css(".typefaces [aria-pressed=true] b")) == ["Sans {direction.title()}"]
  }
}

test "each typeface shows all of a word's cottages, but for those before and after it"
    with test_tabs {
  word = each("HI", "THERE", "BACK")
  tab = open_page(address: "/?words={word}+SOON")
  for i, direction in Direction.all {
    legs = Trip([word], Taboo { direction }).journey.legs
    var nights = 0
    for at, leg in legs {
      has_begun = legs[..=at].any(it => it.stroke.is_drawn)
      has_more = legs[at..].any(it => it.stroke.is_drawn)
      if leg.ends_at_house and has_begun and has_more { nights += 1 }
    }

    expect tab.count(css(".typefaces button:nth-child({i + 1}) .house")) == nights
  }
}

test "every direction bends some of the wax, and no two bend it alike" {
  elbows = Direction.all.map(direction => {
    legs = Trip(["BACK IN", "FIVE", "MINUTES"], Taboo { direction }).journey.legs
    legs.filter(leg => leg.ends_at_house and leg.stroke.is_drawn).map(leg => leg.to)
  })

  expect elbows.all(it => it.size >= 3) and Set.of(elbows).size == 8
}

test "each typeface shows just five letters of a long word, and the nights of all the words"
    with test_tabs {
  tab = open_page(address: "/?words=ELEVENSES+NOW")
  for n in 1..=8 {
    // Each letter has the next of six crayons.
    wax = ".typefaces button:nth-child({n}) .wax path"
    colors = List.filled_by(tab.count(css(wax)), i => {
      tab.attribute(css("{wax}:nth-child({i + 1})"), "stroke") else panic("wax has a color")
    })

    expect Set.of(colors).size == 5
  }

  expect tab.is_visible("Sans South 21 nights")
}

test "a typeface may take one night, or none" with test_tabs {
  tab = open_page(address: "/?words=L")
  expect tab.is_visible("Sans South 1 night") and tab.is_visible("Sans Southeast 0 nights")
}
