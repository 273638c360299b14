// These check that the words, the writing and the cottages on a saved poster are large enough.
import ./bounds { bounds_of, outer_bounds }
import ./framing
import ./measuring { cottages_in, layer, play, sheet_of, unit_of }
import ./paper { Paper }
import ./player { Spot }
import ./samples { all_taboos, extreme_moments, lines_of, random_text }
import ./taboo { Direction, Taboo }
import ./trip { Trip }
import ./typesetting { Layout }

test "the words are so large that between them, the taboos use nine tenths of the meadow" {
  set_time_limit(120s)
  typed = each("I", "BACK IN FIVE MINUTES", "Gone to lunch.\nBack at 1:30", "A\nB\nC\nD\nE\nF")
  paper = each(Paper.all)
  var reached = List<Spot>()
  lines = lines_of(typed, paper: paper)
  trips = all_taboos().map(taboo => Trip(lines, taboo))
  for (east, south) in [(1, 0), (-1, 0), (0, 1), (0, -1)] {
    walked = trips.max_by(
      one => one.journey.houses().map(it => it.x * east + it.y * south).max() else -100_000
    ) else panic("there are taboos")
    film = play(walked, paper: paper)
    for moment in extreme_moments(walked) {
      marks = film.at(moment).filter(it => it.class is "courtier" | "night" and it.has_corners())
      reached += marks.flat_map(it => it.corners())
    }
  }

  (used, meadow) = (bounds_of(reached), paper.meadow())
  expect used.width() > 0.9 * F64(meadow.right - meadow.left)
    or used.height() > 0.9 * F64(meadow.bottom - meadow.top)
}

// The words on wide paper are at least large enough to reach one of three spans, in the paper's
// units: 847.5 across with some room for him, 375 down by themselves, or 667.5 down with that room.
fn least_scale(layout: Layout) -> F64 {
  (across, down) = (F64(layout.width), F64(layout.height))
  min(847.5 / (across + 2250.0), min(375.0 / down, 667.5 / (down + 3100.0)))
}

fn expect_least_size(typed: Str) {
  layout = typesetting.lay_out(lines_of(typed), Taboo {})
  expect F64(framing.fit(layout, Paper.wide.meadow()).scale) / 10_000.0 >= least_scale(layout)
}

test "on wide paper, no message's letters are under their least size" (seed: Int) {
  expect_least_size(random_text(seed))
}

// Brackets rise above their row, and a comma hangs below it. Each is tilted by its place.
test "the rows that reach highest and lowest keep their least size too" {
  mark = each("(", ",", "(,", "Q", "W")
  for size in 1..=8 {
    for rows in 1..=6 { expect_least_size("{mark.repeat(size)}\n".repeat(rows)) }
  }
}

test "the opening letters are at least 83 of the paper's units high" {
  marks = play(Trip(lines_of("BACK IN FIVE MINUTES"), Taboo {})).still()
  expect 1000.0 * unit_of(marks) >= 83.0
}

test "on every paper, the writing is at its full size, and nothing is stretched or off the sheet" {
  (paper, direction) = (each(Paper.all), each(Direction.all))
  marks = play(Trip(["HI"], Taboo { direction }), paper: paper).still()
  for (class, size) in [
    ("warning", 27.0), ("month", 15.0), ("report", 21.0), ("aside", 17.0), ("total", 20.0),
    ("nights", 32.0),
  ] {
    expect layer(marks, class).map(it => (it.matrix.d * 50.0).round()) == [size]
  }

  for mark in marks.filter(it => it.class != "house") {
    matrix = mark.matrix
    expect (matrix.a.hypot(matrix.b) - matrix.c.hypot(matrix.d)).abs() < 0.00001
    if mark.has_corners() { expect sheet_of(paper).holds(outer_bounds(mark)) }
  }

  // After the sheet come two bands of sky, the sun's rays and face, and two bands of grass.
  (sky, sun, grass) = (outer_bounds(marks[1]), outer_bounds(marks[4]), outer_bounds(marks[8]))
  expect [sky, grass].all(it => it.width() > sheet_of(paper).width() - 70.0)
  expect sheet_of(paper).right - sun.middle().x < 100.0
  expect layer(marks, "warning").all(it => outer_bounds(it).right < sun.middle().x - 70.0)
  expect layer(marks, "month").all(it => outer_bounds(it).right < sun.middle().x - 70.0)
  expect layer(marks, "report").all(it => outer_bounds(it).top > grass.bottom)
}

// The least width or height of any cottage in a saved picture, which has two pixels to a unit. It
// leaves out their outlines.
fn least_cottage_pixels(typed: Str, taboo: Taboo, paper: Paper) -> F64 {
  walked = Trip(lines_of(typed, paper: paper), taboo)
  houses = cottages_in(play(walked, paper: paper).still()).map(it => it.bounds())
  expect houses.size == walked.journey.nights()
  houses.map(it => 2.0 * min(it.width(), it.height())).min() else F64.infinity()
}

test "on every paper, the longest rows and the most rows have cottages of 7 pixels" {
  (paper, direction) = (each(Paper.all), each(Direction.all))
  (typed, rows) = each(
    ("WWWWWWWWWWWWWWWW WWW\n".repeat(2) + "W", 3),
    ("A B C D E F G H I J K\n".repeat(4) + "A\nB", 10),
  )
  expect lines_of(typed, paper: paper).size == rows
  expect least_cottage_pixels(typed, Taboo { direction, breadth: :insufferable }, paper) >= 7.0
}

test "on every paper, any message has cottages of 7 pixels" (
  seed: Int,
  taboo: Taboo,
  paper: Paper,
) {
  expect least_cottage_pixels(random_text(seed), taboo, paper) >= 7.0
}
