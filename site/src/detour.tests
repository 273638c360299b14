import ./taboo { Breadth }

fn stroke_to(x: Int, y: Int) -> Stroke { Stroke { from: Point { x: 0, y: 0 }, to: Point { x, y } } }

fn stops(legs: [Leg]) -> List<(Int, Int, Bool)> {
  legs.map(leg => (leg.to.x, leg.to.y, leg.ends_at_house))
}

test "a lucky stroke is walked as it is" {
  expect stops(walk(Taboo {}, stroke_to(600, 0))) == [(600, 0, false)]
  expect stops(walk(Taboo {}, stroke_to(0, -1000))) == [(0, -1000, false)]
}

test "a downstroke acquires an elbow, on the side that it asks for" {
  downstroke = stroke_to(0, 1000)
  expect stops(walk(Taboo {}, downstroke)) == [(-208, 500, true), (0, 1000, false)]
  expect stops(walk(Taboo {}, Stroke { ..downstroke, side: :left }))
    == [(208, 500, true), (0, 1000, false)]
}

test "a wider taboo costs more nights, and not a longer way round" {
  nights = Breadth.all.map(breadth => {
    walk(Taboo { breadth }, stroke_to(0, 1000)).count(leg => leg.ends_at_house)
  })

  expect nights == [1, 1, 2, 3, 5]
}

// No stroke on a poster is as long as this.
type Offset = Int where -30_000 <= it <= 30_000

// The proof says that a proper way is always found, but would allow a night for every unit.
test "a way is found along any stroke" (taboo: Taboo, x: Offset, y: Offset, side: Side) {
  stroke = Stroke { ..stroke_to(x, y), side }
  nights = walk(taboo, stroke).count(leg => leg.ends_at_house)
  expect nights <= 1 + stroke.from.distance_to(stroke.to) / 150
}

test "under a wide taboo, a slender stem has houses on both sides, and a slender bar on one" {
  stem = Stroke { ..stroke_to(0, 1000), hold: :slender }
  down = walk(Taboo { breadth: :prudent }, stem).filter(leg => leg.ends_at_house)
  expect down.map(leg => leg.to.x) == [-129, 129, -129]

  bar = Stroke { ..stroke_to(600, 0), hold: :slender }
  across = walk(Taboo { direction: :east, breadth: :prudent }, bar).filter(leg => leg.ends_at_house)
  expect across.map(leg => leg.to.y) == [116, 116]
}
