// These save a poster, play it, and measure what's on the paper against the brief's rules.
import ./alphabet { glyph_of }
import ./bounds { Bounds, bounds_of, outer_bounds }
import ./geometry { Point }
import ./handwriting { Hand }
import ./measuring {
  cottage_parts_in, cottages_in, heading_band, lawn, layer, on_paper, play, sheet_of, stands_out,
  total_band, unit_of,
}
import ./message
import ./player { Mark, Spot, encloses }
import ./reading { degrees_off, numbers_in }
import ./samples { all_taboos, lines_of, random_lines, random_text, walkable_characters }
import ./svg_file
import ./taboo { Breadth, Direction, Taboo }
import ./typesetting { Layout }

// It's held for seven seconds, and fades for half of one.
const hold_time = 7000
const pause = 7500

// Each taboo gets a message of its own.
fn sample_trip(number: Int) -> Trip { Trip(random_lines(number), all_taboos()[number]) }

// Reads the figure at the bottom from its strokes. Each digit is moved a little, so it's known by
// the steps between its corners, which are in fiftieths of its height.
fn total_in(marks: [Mark]) -> Int {
  [figure] = layer(marks, "nights") else panic("there should be just one total")
  expect figure.opacity == 1.0 and figure.corners().all(it => total_band.has(it))
  expect figure.matrix.d * 50.0 > 20.0 and stands_out(figure)

  numbers = numbers_in(figure.outline)
  var total = 0, at = 0
  while at < numbers.size {
    digit = digit_corners.find_where(it => traces(numbers[at..], it)) else panic("it isn't a digit")
    total = total * 10 + digit
    at += 2 * digit_corners[digit].size
  }

  total
}

const digit_corners: List<List<Point>> =
  "0123456789".chars.list().map(it => glyph_of(it).runs.flat_map(run => run.corners))

fn traces(numbers: [F64], corners: [Point]) -> Bool {
  if numbers.size < 2 * corners.size { return false }
  for i, corner in corners {
    drawn = Spot { x: numbers[2 * i] - numbers[0], y: numbers[2 * i + 1] - numbers[1] }
    meant = Spot { x: F64(corner.x - corners[0].x) / 20.0, y: F64(corner.y - corners[0].y) / 20.0 }
    if drawn.distance_to(meant) > 2.5 { return false }
  }

  true
}

test "the finished poster has a whole mark for every leg, and none of them is unlucky" {
  walked = sample_trip(each(0..40))
  (film, taboo, end) = (play(walked), walked.journey.taboo, walked.end())
  for marks in [film.still(), film.at(end + 1), film.at(end + pause + end + hold_time - 1)] {
    for class in ["wax", "streaks", "footprints"] {
      legs = walked.journey.legs.filter(it => it.stroke.is_drawn == (class != "footprints"))
      lines = layer(marks, class)
      expect lines.size == legs.size
      for i, line in lines {
        [from, to] = line.corners() else panic("a line has two ends")
        expect degrees_off(45 * Int(taboo.direction), to.x - from.x, to.y - from.y)
          > F64(taboo.breadth.degrees) / 2.0
        expect line.opacity == 1.0 and line.stroke_width > 20.0
        expect stands_out(line) and line.stroke_width < 160.0
        expect if class == "wax" {
          line.dashes.is_empty()
        } else {
          line.dashes.all(it => it < 400.0)
        }

        // A streak is off the middle of its wax, but still inside it.
        slack = if class == "streaks" { 32.0 * unit_of(marks) } else { 0.0 }
        expect from.distance_to(on_paper(marks, legs[i].from)) <= slack
        expect to.distance_to(on_paper(marks, legs[i].to)) <= slack
      }
    }

    expect total_in(marks) == walked.journey.nights()
    expect cottages_in(marks).size == walked.journey.nights()
  }
}

test "the pencil guide has just the strokes that he meant to draw" {
  walked = Trip(["AT"], Taboo {})
  marks = play(walked).still()
  drawn = walked.layout.course.strokes.filter(it => it.is_drawn)
  expect layer(marks, "guide").flat_map(it => it.corners())
    == drawn.flat_map(it => [on_paper(marks, it.from), on_paper(marks, it.to)])
}

test "each time round, the trail grows from under his feet, and the total counts the houses" {
  walked =
    Trip(lines_of("WE EAT LATE"), Taboo { direction: each(:south, :west), breadth: :prudent })
  film = play(walked)
  start = each(0, 1, 50) * (walked.end() + pause)
  var nights = 0
  for at, it in walked.timetable {
    time = (2 * it.walk.from + it.walk.until) / 3
    marks = film.at(start + time)
    expect layer(marks, "wax").size + layer(marks, "footprints").size == at + 1
    expect total_in(marks) == nights and cottages_in(marks).size == nights

    due = on_paper(
      marks,
      it.leg.from.toward(it.leg.to, time - it.walk.from, it.walk.until - it.walk.from),
    )
    newest = layer(marks, if it.leg.stroke.is_drawn { "wax" } else { "footprints" }).last()
      else panic("there's no trail")
    expect newest.corners()[1].distance_to(due) < 0.5
    expect crayon_tip(marks).distance_to(due) < 0.5

    if it.leg.ends_at_house {
      nights += 1
      asleep = film.at(start + (it.night.from + it.night.until) / 2)
      expect total_in(asleep) == nights and cottages_in(asleep).size == nights
      expect layer(asleep, "courtier").is_empty() and not layer(asleep, "moon").is_empty()
    }
  }

  expect nights >= 10
}

test "all but his legs keep their places beside the crayon, so he turns round on the spot" {
  walked = Trip(["ZIG", "ZAG"], Taboo {})
  film = play(walked)
  poses = walked.timetable.map(it => {
    marks = film.at((it.walk.from + it.walk.until) / 2)
    tip = crayon_tip(marks)

    // The first four marks are his legs and his shoes.
    layer(marks, "courtier")[4..].map(part => {
      (Spot { x: part.matrix.e - tip.x, y: part.matrix.f - tip.y }, part.matrix.a < 0.0)
    })
  })

  expect poses.any(pose => pose.any(((_, is_mirrored)) => is_mirrored))
  for pose in poses {
    for i, (place, _) in pose { expect place.distance_to(poses[0][i].0) < 0.01 }
  }
}

// The crayon is the tallest part of him. Its outline begins and ends on each side of its tip.
fn crayon_tip(marks: [Mark]) -> Spot {
  parts = layer(marks, "courtier").filter(it => it.has_corners()).map(it => it.corners())
  crayon = parts.max_by(it => bounds_of(it).height()) else panic("he isn't there")
  bounds_of([crayon[0], crayon[crayon.size - 1]]).middle()
}

test "a saved poster holds for seven seconds, fades, and begins again on a clean sheet" {
  walked = Trip(["LET"], Taboo {})
  (film, end) = (play(walked), walked.end())
  expect film.at(end + 1) == film.still() and film.at(end + hold_time - 1) == film.still()

  curtain = film.at(end + hold_time + 250).last() else panic("nothing shows")
  (width, height) = (sheet_of(:wide).width().to_fixed(0), sheet_of(:wide).height().to_fixed(0))
  expect curtain.outline == "M0 0H{width}V{height}H0Z" and curtain.fill == crayons.paper
  expect 0.49 < curtain.opacity < 0.51

  clean = film.at(end + pause)
  expect clean.all(it => it.class is not ("wax" | "streaks" | "footprints" | "house"))
  expect total_in(clean) == 0 and clean.map(it => it.outline) == film.at(0).map(it => it.outline)
}

fn reports(marks: [Mark], text: Str) -> Bool {
  :group(group) = Hand { size: 1.0 }.write(text, 0.0, 0.0) else panic("it's a group")
  [:path(outline, _)] = group.shapes else panic("it's one path")
  layer(marks, "report").map(it => it.outline) == [outline]
}

test "in every round, a saved E is reported for two seconds once it's whole, and then summed up" {
  walked = Trip(["E"], Taboo {})
  film = play(walked)
  start = each(0, 1, 50) * (walked.end() + pause)
  last_wax = walked.timetable.last_where(it => it.leg.stroke.is_drawn) else panic("an E has wax")
  (whole, end) = (start + last_wax.walk.until, start + walked.end())
  expect [start, whole - 1].all(time => reports(film.at(time), "He is setting out."))
  for marks in [film.at(whole + 1), film.at(whole + 2001), film.at(end - 1)] {
    expect reports(marks, "The letter E took three days. His host was adequate.")
    expect layer(marks, "wax") == layer(film.still(), "wax")
  }

  for marks in [film.at(end + 1), film.at(end + hold_time - 1), film.still()] {
    expect reports(marks, "The message took three days. He considers this prompt.")
  }
}

test "every round of a saved poster is just like the first" (moment: u16, round: u8) {
  walked = Trip(["HE"], Taboo {})
  (film, length) = (play(walked), walked.end() + pause)
  time = Int(moment) % length
  expect film.at(Int(round) * length + time) == film.at(time)
}

// The messages that are the widest, the tallest and the longest to walk.
fn extreme_trips() -> List<Trip> {
  ["W".repeat(48), "W ".repeat(48), "WWWWWWW ".repeat(7), "#".repeat(48), "."].flat_map(text => {
    [Direction.south, :east].map(direction => Trip(lines_of(text), Taboo {
      direction,
      breadth: :insufferable,
    }))
  })
}

// Whether any of this filled outline is within so far of the spot.
fn comes_within(distance: F64, spot: Spot, corners: [Spot]) -> Bool {
  for i, from in corners {
    for tenth in 0..10 {
      on_edge = from.toward(corners[(i + 1) % corners.size], F64(tenth) / 10.0)
      if on_edge.distance_to(spot) < distance { return true }
    }
  }

  encloses(corners, spot)
}

fn expect_countable_cottages(walked: Trip) {
  marks = play(walked).still()
  (houses, elbows) = (cottages_in(marks).map(it => it.bounds()), walked.journey.houses())
  parts_of_him =
    layer(marks, "courtier").filter(it => it.has_corners()).map(it => bounds_of(it.corners()))
  letter_height = 1000.0 * unit_of(marks)
  expect houses.size == elbows.size and parts_of_him.size > 10
  for i, house in houses {
    for size in [house.width(), house.height()] {
      expect size > 6.0 and 0.14 < size / letter_height < 0.4
    }

    // One that steps north may just miss the elbow's very point, but the wax is 100 wide.
    expect house.distance_to(on_paper(marks, elbows[i])) < 20.0 * unit_of(marks)
    expect lawn.has(house.middle())
    expect not parts_of_him.any(it => it.has(house.middle()))
    expect houses.count(it => it.middle().distance_to(house.middle()) < house.width() * 0.4) == 1
  }

  // The wax is behind the cottages, and nothing is in front but him and the paper's grain.
  if marks.find_where(it => it.class == "house") is some(first) {
    expect marks[first..].all(it => it.class is "house" | "courtier" or it.fill == "url(#tooth)")
  }
}

test "every cottage that's counted can be seen, on its own elbow" {
  expect_countable_cottages(sample_trip(each(0..40)))
}

// The wax is 100 wide.
test "a cottage's wall or roof always reaches its elbow's wax" (seed: Int, taboo: Taboo) {
  walked = Trip(random_lines(seed), taboo)
  marks = play(walked).still()
  (cottages, elbows) = (cottages_in(marks), walked.journey.houses().map(it => on_paper(marks, it)))
  expect cottages.size == elbows.size
  for i, cottage in cottages {
    expect cottage.parts.any(it => comes_within(50.0 * unit_of(marks), elbows[i], it))
  }
}

test "the cottages can be seen on the most crowded posters too" {
  for walked in extreme_trips() { expect_countable_cottages(walked) }
}

// The least width or height of any cottage in a saved picture, which has two pixels to a unit. It
// leaves out their outlines.
fn least_cottage_pixels(typed: Str, taboo: Taboo, paper: Paper) -> F64 {
  walked = Trip(lines_of(typed, paper: paper), taboo)
  houses = cottages_in(play(walked, paper: paper).still()).map(it => it.bounds())
  expect houses.size == walked.journey.nights()
  houses.map(it => 2.0 * min(it.width(), it.height())).min() else F64.infinity()
}

test "on every paper, the longest rows and the most rows have cottages of 7 pixels" {
  (paper, direction) = (each(Paper.all), each(Direction.all))
  (typed, rows) = each(
    ("WWWWWWWWWWWWWWWW WWW\n".repeat(2) + "W", 3),
    ("A B C D E F G H I J K\n".repeat(4) + "A\nB", 10),
  )
  expect lines_of(typed, paper: paper).size == rows
  expect least_cottage_pixels(typed, Taboo { direction, breadth: :insufferable }, paper) >= 7.0
}

test "on every paper, any message has cottages of 7 pixels" (
  seed: Int,
  taboo: Taboo,
  paper: Paper,
) {
  expect least_cottage_pixels(random_text(seed), taboo, paper) >= 7.0
}

// How much of these lines' length isn't under a cottage, from 0 to 1, measured along their middles.
fn share_on_show(lines: [Mark], cottage_parts: [List<Spot>]) -> F64 {
  var shown = 0.0, whole = 0.0
  for line in lines {
    [from, to] = line.corners() else panic("a line has two ends")
    for tenth in 0..10 {
      spot = from.toward(to, (F64(tenth) + 0.5) / 10.0)
      whole += from.distance_to(to)
      if not cottage_parts.any(it => encloses(it, spot)) { shown += from.distance_to(to) }
    }
  }

  shown / whole
}

test "the point in 1.5 and the apostrophe in I'LL show beside their cottages" {
  (word, direction) = each(("1.5", Direction.west), ("I'LL", Direction.south))
  marks = play(Trip([word], Taboo { direction })).still()
  second_letter = layer(marks, "wax").filter(it => it.stroke == trail.color_of(1))
  expect share_on_show(second_letter, cottage_parts_in(marks)) > 0.5
}

// A run is the wax between putting the crayon down and lifting it, such as the dot of a colon.
fn expect_every_run_to_show(walked: Trip) {
  marks = play(walked).still()
  (wax, cottage_parts) = (layer(marks, "wax"), cottage_parts_in(marks))
  var run_start = 0, drawn = 0
  for leg in walked.journey.legs {
    if leg.stroke.is_drawn {
      drawn += 1
    } else if run_start < drawn {
      expect share_on_show(wax[run_start..drawn], cottage_parts) > 0.2
      run_start = drawn
    }
  }

  expect run_start == wax.size
}

test "under every taboo, the cottages bury no part of any character" {
  taboo = each(all_taboos())
  for characters in walkable_characters().chunks(10) {
    expect_every_run_to_show(Trip([characters.join("")], taboo))
  }
}

test "the cottages bury no part of any message" (seed: Int, taboo: Taboo) {
  expect_every_run_to_show(Trip(random_lines(seed), taboo))
}

test "the words fit the meadow, and there's one caption at a time, which fits the paper" {
  set_time_limit(120s)
  for walked in extreme_trips() + [sample_trip(14), sample_trip(34)] {
    film = play(walked)
    expect layer(film.still(), "wax").flat_map(it => it.corners()).all(it => lawn.has(it))
    for eighth in 0..=8 {
      captions = film.at(walked.end() * eighth / 8 + 1).filter(it => it.class is "report" | "aside")
      expect captions.map(it => it.class) == ["report", "aside"]
      expect captions.flat_map(it => it.corners()).all(it => sheet_of(:wide).has(it))
    }
  }
}

// When he's furthest in each direction, and when the moon rises, passes and sets over the furthest
// houses.
fn extreme_moments(walked: Trip) -> List<Int> {
  var moments = [0, walked.end() + 1].list()
  houses = walked.timetable.filter(it => it.leg.ends_at_house)
  for (east, south) in [(1, 0), (-1, 0), (0, 1), (0, -1)] {
    if walked.timetable.max_by(it => it.leg.to.x * east + it.leg.to.y * south) is some(furthest) {
      moments.push(furthest.walk.until)
    }

    if houses.max_by(it => it.leg.to.x * east + it.leg.to.y * south)?.night is some(night) {
      moments.extend([night.from + 5, (night.from + night.until) / 2, night.until - 5])
    }
  }

  moments
}

fn expect_clear_writing(walked: Trip, paper: Paper) {
  film = play(walked, paper: paper)
  for moment in Set.of(extreme_moments(walked)) {
    marks = film.at(moment).filter(it => it.has_corners())
    writing = ["compass", "warning", "month", "report", "aside", "total", "nights"].flat_map(
      class => {
        expect not layer(marks, class).is_empty()
        layer(marks, class).map(it => outer_bounds(it))
      }
    )

    for class in ["courtier", "night", "moon", "house", "wax", "streaks", "footprints", "guide"] {
      for drawn in layer(marks, class).map(it => outer_bounds(it)) {
        expect sheet_of(paper).holds(drawn) and not writing.any(it => it.overlaps(drawn))
      }
    }
  }
}

test "the widest and the tallest signs stay on every paper, and clear of the writing" {
  typed = each(
    "{"W".repeat(16)} WWW\n".repeat(3),
    "{"#".repeat(17)}\n".repeat(2) + ",\n".repeat(4),
    "(\n,",
    ".",
  )
  paper = each(Paper.all)
  expect_clear_writing(
    Trip(lines_of(typed, paper: paper), Taboo {
      direction: each(:south, :east),
      breadth: :insufferable,
    }),
    paper,
  )
}

test "the journey stays on the paper, and clear of the writing" {
  expect_clear_writing(sample_trip(each(0..40)), each(Paper.all))
}

test "he and his night sky don't hide the line about the calendar from the top row" {
  (typed, direction, breadth) = each(
    ("BACK IN FIVE MINUTES", Direction.south, Breadth.customary),
    ("I", Direction.east, Breadth.insufferable),
    ("A\nB\nC\nD\nE\nF", Direction.north, Breadth.insufferable),
  )
  expect_clear_writing(Trip(lines_of(typed), Taboo { direction, breadth }), each(Paper.all))
}

// The claims about his room take this much for granted.
test "nothing is drawn further from his crayon's tip than the overhang allows" {
  walked = Trip(["SZ", "E"], Taboo { direction: each(Direction.all), breadth: :devout })
  film = play(walked)
  for it in walked.timetable {
    for moment in [
      it.walk.until - 1,
      it.night.from + 5,
      (it.night.from + it.night.until) / 2,
      it.night.until - 5,
    ] {
      if not it.leg.ends_at_house and moment != it.walk.until - 1 { continue }
      marks = film.at(moment).filter(mark => mark.has_corners())
      (tip, edges) = (it.leg.to, framing.overhang)
      allowed = bounds_of(
        [tip.moved(edges.left, edges.top), tip.moved(edges.right, edges.bottom)].map(
          corner => on_paper(marks, corner)
        )
      )
      newest_house = if marks.any(mark => mark.class == "night") {
        layer(marks, "house").last()?.owner
      } else {
        none
      }

      for mark in marks {
        if mark.class is "courtier" | "night" | "moon" or mark.owner == newest_house {
          expect allowed.holds(outer_bounds(mark))
        }
      }
    }
  }
}

test "the words are so large that between them, the taboos use nine tenths of the meadow" {
  set_time_limit(120s)
  typed = each("I", "BACK IN FIVE MINUTES", "Gone to lunch.\nBack at 1:30", "A\nB\nC\nD\nE\nF")
  paper = each(Paper.all)
  var reached = List<Spot>()
  lines = lines_of(typed, paper: paper)
  trips = all_taboos().map(taboo => Trip(lines, taboo))
  for (east, south) in [(1, 0), (-1, 0), (0, 1), (0, -1)] {
    walked = trips.max_by(
      one => one.journey.houses().map(it => it.x * east + it.y * south).max() else -100_000
    ) else panic("there are taboos")
    film = play(walked, paper: paper)
    for moment in extreme_moments(walked) {
      marks = film.at(moment).filter(it => it.class is "courtier" | "night" and it.has_corners())
      reached += marks.flat_map(it => it.corners())
    }
  }

  (used, meadow) = (bounds_of(reached), paper.meadow())
  expect used.width() > 0.9 * F64(meadow.right - meadow.left)
    or used.height() > 0.9 * F64(meadow.bottom - meadow.top)
}

// This is how the words were sized when he could still walk over the heading.
fn former_scale(layout: Layout) -> F64 {
  (across, down) = (F64(layout.width + 2250), F64(layout.height))
  min(min(1130.0 / across, 500.0 / down), 445.0 / (down / 2.0 + 1550.0))
}

fn expect_little_shrinking(typed: Str) {
  layout = typesetting.lay_out(lines_of(typed), Taboo {})
  expect F64(framing.fit(layout, Paper.wide.meadow()).scale) / 10_000.0
    >= 0.75 * former_scale(layout)
}

test "keeping clear of the writing shrinks the letters by a quarter at most" (seed: Int) {
  expect_little_shrinking(random_text(seed))
}

// Brackets rise above their row, and a comma hangs below it. Each is tilted by its place.
test "the rows that reach highest and lowest shrink by no more than that" {
  mark = each("(", ",", "(,", "Q", "W")
  for size in 1..=8 {
    for rows in 1..=6 {
      expect_little_shrinking("{mark.repeat(size)}\n".repeat(rows))
    }
  }
}

test "the opening letters are at least three quarters of their former 111 units" {
  expect unit_of(play(Trip(lines_of("BACK IN FIVE MINUTES"), Taboo {})).still()) >= 0.75 * 0.1106
}

test "on every paper, the writing is at its full size, and nothing is stretched or off the sheet" {
  (paper, direction) = (each(Paper.all), each(Direction.all))
  marks = play(Trip(["HI"], Taboo { direction }), paper: paper).still()
  for (class, size) in [
    ("warning", 27.0), ("month", 15.0), ("report", 21.0), ("aside", 17.0), ("total", 20.0),
    ("nights", 32.0),
  ] {
    expect layer(marks, class).map(it => (it.matrix.d * 50.0).round()) == [size]
  }

  for mark in marks.filter(it => it.class != "house") {
    matrix = mark.matrix
    expect (matrix.a.hypot(matrix.b) - matrix.c.hypot(matrix.d)).abs() < 0.00001
    if mark.has_corners() { expect sheet_of(paper).holds(outer_bounds(mark)) }
  }

  // After the sheet come two bands of sky, the sun's rays and face, and two bands of grass.
  (sky, sun, grass) = (outer_bounds(marks[1]), outer_bounds(marks[4]), outer_bounds(marks[8]))
  expect [sky, grass].all(it => it.width() > sheet_of(paper).width() - 70.0)
  expect sheet_of(paper).right - sun.middle().x < 100.0
  expect layer(marks, "warning").all(it => outer_bounds(it).right < sun.middle().x - 70.0)
  expect layer(marks, "month").all(it => outer_bounds(it).right < sun.middle().x - 70.0)
  expect layer(marks, "report").all(it => outer_bounds(it).top > grass.bottom)
}

test "the taboo, and the admission that the calendar is invented, are there to be read" {
  marks = play(Trip(["HI"], Taboo { direction: each(Direction.all) })).still()
  for class in ["warning", "month"] {
    [line] = layer(marks, class) else panic("it should be written once")
    expect stands_out(line) and line.matrix.d * 50.0 > 12.0
    expect line.corners().all(it => heading_band.has(it))
  }
}

// The grain is laid over everything else.
test "the paper's grain hides less than a fifth of what's under it" {
  var hidden = 0.0
  for shape in crayons.tooth {
    :path(outline, paint) = shape else panic("the flecks are paths")
    for fleck in numbers_in(outline).chunks(4) {
      hidden += (fleck[2].hypot(fleck[3]) + paint.width) * paint.width
    }
  }

  expect hidden < F64(crayons.tooth_size * crayons.tooth_size) / 5.0
}

// The claims about the picture stop at `scene.forever`. And a key's time is saved in millionths of
// the film, so past 2,000 seconds a line could flash whole before it grows.
test "even the longest walks are over in half an hour" {
  taboo = each(all_taboos())
  for character in walkable_characters() {
    expect Trip(lines_of("{character} ".repeat(message.most_letters)), taboo).end()
      < 1_800_000
      < scene.forever
  }
}
