// These save a poster, and play it round and round. cottages.tests, room.tests and sizes.tests
// measure what's on it more closely.
import ./alphabet { glyph_of }
import ./bounds { bounds_of }
import ./geometry { Point }
import ./handwriting { Hand }
import ./measuring {
  cottages_in, heading_band, layer, on_paper, play, sheet_of, stands_out, total_band, unit_of,
}
import ./message
import ./player { Mark, Spot }
import ./reading { degrees_off, numbers_in }
import ./samples { all_taboos, lines_of, sample_trip, walkable_characters }
import ./taboo { Direction, Taboo }

// It's held for seven seconds, and fades for half of one.
const hold_time = 7000
const pause = 7500

// Reads the figure at the bottom from its strokes. Each digit is moved a little, so it's known by
// the steps between its corners, which are in fiftieths of its height.
fn total_in(marks: [Mark]) -> Int {
  [figure] = layer(marks, "nights") else panic("there should be just one total")
  expect figure.opacity == 1.0 and figure.corners().all(it => total_band.has(it))
  expect figure.matrix.d * 50.0 > 20.0 and stands_out(figure)

  numbers = numbers_in(figure.outline)
  var total = 0, at = 0
  while at < numbers.size {
    digit = digit_corners.find_where(it => begins_with_shape(numbers[at..], it))
      else panic("it isn't a digit")
    total = total * 10 + digit
    at += 2 * digit_corners[digit].size
  }

  total
}

const digit_corners: List<List<Point>> =
  "0123456789".chars.list().map(it => glyph_of(it).runs.flat_map(run => run.corners))

// Whether an outline's first numbers take the same steps as these corners do.
fn begins_with_shape(numbers: [F64], corners: [Point]) -> Bool {
  if numbers.size < 2 * corners.size { return false }
  for i, corner in corners {
    drawn = Spot { x: numbers[2 * i] - numbers[0], y: numbers[2 * i + 1] - numbers[1] }
    meant = Spot { x: F64(corner.x - corners[0].x) / 20.0, y: F64(corner.y - corners[0].y) / 20.0 }
    if drawn.distance_to(meant) > 2.5 { return false }
  }

  true
}

test "the finished poster has a whole mark for every leg, and none of them is unlucky" {
  walked = sample_trip(each(0..40))
  (film, taboo, end) = (play(walked), walked.journey.taboo, walked.end())
  for marks in [film.still(), film.at(end + 1), film.at(end + pause + end + hold_time - 1)] {
    for class in ["wax", "streaks", "footprints"] {
      legs = walked.journey.legs.filter(it => it.stroke.is_drawn == (class != "footprints"))
      lines = layer(marks, class)
      expect lines.size == legs.size
      for i, line in lines {
        [from, to] = line.corners() else panic("a line has two ends")
        expect degrees_off(45 * Int(taboo.direction), to.x - from.x, to.y - from.y)
          > F64(taboo.breadth.degrees) / 2.0
        expect line.opacity == 1.0 and line.stroke_width > 20.0
        expect stands_out(line) and line.stroke_width < 160.0
        expect if class == "wax" {
          line.dashes.is_empty()
        } else {
          line.dashes.all(it => it < 400.0)
        }

        // A streak is off the middle of its wax, but still inside it.
        slack = if class == "streaks" { 32.0 * unit_of(marks) } else { 0.0 }
        expect from.distance_to(on_paper(marks, legs[i].from)) <= slack
        expect to.distance_to(on_paper(marks, legs[i].to)) <= slack
      }
    }

    expect total_in(marks) == walked.journey.nights()
    expect cottages_in(marks).size == walked.journey.nights()
  }
}

test "the pencil guide has just the strokes that he meant to draw" {
  walked = Trip(["AT"], Taboo {})
  marks = play(walked).still()
  drawn = walked.layout.course.strokes.filter(it => it.is_drawn)
  expect layer(marks, "guide").flat_map(it => it.corners())
    == drawn.flat_map(it => [on_paper(marks, it.from), on_paper(marks, it.to)])
}

test "each time round, the trail grows from under his feet, and the total counts the houses" {
  walked =
    Trip(lines_of("WE EAT LATE"), Taboo { direction: each(:south, :west), breadth: :prudent })
  film = play(walked)
  start = each(0, 1, 50) * (walked.end() + pause)
  var nights = 0
  for at, it in walked.timetable {
    time = (2 * it.walk.from + it.walk.until) / 3
    marks = film.at(start + time)
    expect layer(marks, "wax").size + layer(marks, "footprints").size == at + 1
    expect total_in(marks) == nights and cottages_in(marks).size == nights

    due = on_paper(
      marks,
      it.leg.from.toward(it.leg.to, time - it.walk.from, it.walk.until - it.walk.from),
    )
    newest = layer(marks, if it.leg.stroke.is_drawn { "wax" } else { "footprints" }).last()
      else panic("there's no trail")
    expect newest.corners()[1].distance_to(due) < 0.5
    expect crayon_tip(marks).distance_to(due) < 0.5

    if it.leg.ends_at_house {
      nights += 1
      asleep = film.at(start + (it.night.from + it.night.until) / 2)
      expect total_in(asleep) == nights and cottages_in(asleep).size == nights
      expect layer(asleep, "courtier").is_empty() and not layer(asleep, "moon").is_empty()
    }
  }

  expect nights >= 10
}

test "all but his legs keep their places beside the crayon, so he turns round on the spot" {
  walked = Trip(["ZIG", "ZAG"], Taboo {})
  film = play(walked)
  poses = walked.timetable.map(it => {
    marks = film.at((it.walk.from + it.walk.until) / 2)
    tip = crayon_tip(marks)

    // The first four marks are his legs and his shoes.
    layer(marks, "courtier")[4..].map(part => {
      (Spot { x: part.matrix.e - tip.x, y: part.matrix.f - tip.y }, part.matrix.a < 0.0)
    })
  })

  expect poses.any(pose => pose.any(((_, is_mirrored)) => is_mirrored))
  for pose in poses {
    for i, (place, _) in pose { expect place.distance_to(poses[0][i].0) < 0.01 }
  }
}

// The crayon is the tallest part of him. Its outline begins and ends on each side of its tip.
fn crayon_tip(marks: [Mark]) -> Spot {
  parts = layer(marks, "courtier").filter(it => it.has_corners()).map(it => it.corners())
  crayon = parts.max_by(it => bounds_of(it).height()) else panic("he isn't there")
  bounds_of([crayon[0], crayon[crayon.size - 1]]).middle()
}

test "a saved poster holds for seven seconds, fades, and begins again on a clean sheet" {
  walked = Trip(["LET"], Taboo {})
  (film, end) = (play(walked), walked.end())
  expect film.at(end + 1) == film.still() and film.at(end + hold_time - 1) == film.still()

  curtain = film.at(end + hold_time + 250).last() else panic("nothing shows")
  (width, height) = (sheet_of(:wide).width().to_fixed(0), sheet_of(:wide).height().to_fixed(0))
  expect curtain.outline == "M0 0H{width}V{height}H0Z" and curtain.fill == crayons.paper
  expect 0.49 < curtain.opacity < 0.51

  clean = film.at(end + pause)
  expect clean.all(it => it.class is not ("wax" | "streaks" | "footprints" | "house"))
  expect total_in(clean) == 0 and clean.map(it => it.outline) == film.at(0).map(it => it.outline)
}

fn reports(marks: [Mark], text: Str) -> Bool {
  :group(group) = Hand { size: 1.0 }.write(text, 0.0, 0.0) else panic("it's a group")
  [:path(outline, _)] = group.shapes else panic("it's one path")
  layer(marks, "report").map(it => it.outline) == [outline]
}

test "in every round, a saved E is reported for two seconds once it's whole, and then summed up" {
  walked = Trip(["E"], Taboo {})
  film = play(walked)
  start = each(0, 1, 50) * (walked.end() + pause)
  last_wax = walked.timetable.last_where(it => it.leg.stroke.is_drawn) else panic("an E has wax")
  (whole, end) = (start + last_wax.walk.until, start + walked.end())
  expect [start, whole - 1].all(time => reports(film.at(time), "He is setting out."))
  for marks in [film.at(whole + 1), film.at(whole + 2001), film.at(end - 1)] {
    expect reports(marks, "The letter E took three days. His host was adequate.")
    expect layer(marks, "wax") == layer(film.still(), "wax")
  }

  for marks in [film.at(end + 1), film.at(end + hold_time - 1), film.still()] {
    expect reports(marks, "The message took three days. He considers this prompt.")
  }
}

test "every round of a saved poster is just like the first" (moment: u16, round: u8) {
  walked = Trip(["HE"], Taboo {})
  (film, length) = (play(walked), walked.end() + pause)
  time = Int(moment) % length
  expect film.at(Int(round) * length + time) == film.at(time)
}

test "the taboo, and the admission that the calendar is invented, are there to be read" {
  marks = play(Trip(["HI"], Taboo { direction: each(Direction.all) })).still()
  for class in ["warning", "month"] {
    [line] = layer(marks, class) else panic("it should be written once")
    expect stands_out(line) and line.matrix.d * 50.0 > 12.0
    expect line.corners().all(it => heading_band.has(it))
  }
}

// The grain is laid over everything else.
test "the paper's grain hides less than a fifth of what's under it" {
  var hidden = 0.0
  for shape in crayons.tooth {
    :path(outline, paint) = shape else panic("the flecks are paths")
    for fleck in numbers_in(outline).chunks(4) {
      hidden += (fleck[2].hypot(fleck[3]) + paint.width) * paint.width
    }
  }

  expect hidden < F64(crayons.tooth_size * crayons.tooth_size) / 5.0
}

// The claims about the picture stop at `scene.forever`. And a key's time is saved in millionths of
// the film, so past 2,000 seconds a line could flash whole before it grows.
test "even the longest walks are over in half an hour" {
  taboo = each(all_taboos())
  for character in walkable_characters() {
    expect Trip(lines_of("{character} ".repeat(message.most_letters)), taboo).end()
      < 1_800_000
      < scene.forever
  }
}
