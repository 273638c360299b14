// These measure what tells one character from another, on the wax that the cottages leave in view.
// They go by the middle of the wax, which is 100 wide, and know nothing of the alphabet's corners.
import ./bounds { range_of }
import ./detour { Leg }
import ./geometry { Point }
import ./lodgings
import ./measuring { cottage_parts_in }
import ./message
import ./player { Player, Spot, encloses }
import ./samples { all_taboos, lines_of, random_text, walkable_characters }
import ./svg_file
import ./taboo { Breadth, Direction, Taboo }
import ./trip { Trip }

// A short length of wax. Its place is measured from the middle of its character, and `line` counts
// the times that he had lifted the crayon in that character.
type Dab { x: Int, y: Int, line: Int, is_shown: Bool }

const dab_length = 10

fn spot_at(point: Point) -> Spot { Spot { x: F64(point.x), y: F64(point.y) } }

fn dabs_along(legs: [Leg], cottage_parts: [List<Spot>]) -> List<Dab> {
  corners = legs.flat_map(it => [it.stroke.from, it.stroke.to])
  (left, right) = range_of(corners.map(it => it.x))
  (top, bottom) = range_of(corners.map(it => it.y))
  middle = Point { x: (left + right) / 2, y: (top + bottom) / 2 }
  var dabs = List<Dab>(), line = 0
  for at, leg in legs {
    if at > 0 and leg.from != legs[at - 1].to { line += 1 }
    length = leg.from.distance_to(leg.to)

    // No cottage is as much as 400 across.
    near = cottage_parts.filter(it => it[0].distance_to(spot_at(leg.from)) < F64(length + 400))
    for step in 0..length by dab_length {
      point = leg.from.toward(leg.to, step, length)
      is_shown = not near.any(it => encloses(it, spot_at(point)))
      dabs.push(Dab { x: point.x - middle.x, y: point.y - middle.y, line, is_shown })
    }
  }

  dabs
}

// How much of this wax is in view in some part of its character.
fn length_shown(wax: [Dab], is_in_part: fn(Dab) -> Bool) -> Int {
  dab_length * wax.count(it => it.is_shown and is_in_part(it))
}

// An L has nothing to the left of its stem. The stem takes in all of its zigzag.
fn expect_a_one(wax: [Dab]) {
  (left, right) = range_of(wax.filter(it => 0 < it.y < 200).map(it => it.x))
  flag = length_shown(wax, it => it.y < -100 and it.x < left - 150)
  heel = length_shown(wax, it => it.y > 300 and it.x < left - 80)
  toe = length_shown(wax, it => it.y > 300 and it.x > right + 80)
  expect flag >= 150 and heel >= 50 and toe >= 50
}

// A 3 reaches to the left at its top, where a J has only a narrow stem. Its hook turns up.
fn expect_a_jay(wax: [Dab]) {
  (left, right) = range_of(wax.filter(it => it.y < -100).map(it => it.x))
  expect right - left <= 250

  // A cottage on the road may stand on the stem, so long as the stem shows above and below it.
  (top, stem) = (length_shown(wax, it => it.y < -350), length_shown(wax, it => it.y < -100))
  expect top > 0 and stem >= 150

  hook = length_shown(wax, it => it.x < left - 250)
  tip = length_shown(wax, it => it.x < left - 250 and it.y < 350)
  expect hook >= 200 and tip >= 50
}

// An arrow's lines meet at its point. A cross's meet in its middle, and each arm reaches past both
// the middle and all of the other line's zigzag.
fn expect_a_plus(wax: [Dab]) {
  for line in 0..2 {
    expect wax.any(it => it.line == line and it.x.abs() + it.y.abs() <= dab_length)
  }

  for (east, south) in [(1, 0), (-1, 0), (0, 1), (0, -1)] {
    turned =
      wax.map(it => Dab { ..it, x: it.x * east + it.y * south, y: it.y * east - it.x * south })
    (_, crossing) = range_of(turned.filter(it => it.y.abs() > 250).map(it => it.x))
    arm = length_shown(turned, it => it.y.abs() < 150 and it.x > max(250, crossing + 100))
    expect arm >= 50
  }
}

// If an A's bar sags to one of its feet, that leg is lost, and the rest is a 4.
fn expect_an_a(wax: [Dab]) {
  for side in [-1, 1] {
    (_, bar) = range_of(wax.filter(it => it.line == 1 and it.x * side > 0).map(it => it.y))
    expect wax.any(it => it.line == 0 and it.x * side > 100 and it.y > bar + 125)
  }
}

// If a Y's stem climbs up beside an arm, the two make the upright of an open 4.
fn expect_a_wye(wax: [Dab]) {
  stem = wax.filter(it => it.line == 1)
  expect stem.all(it => it.y > 0 or it.x.abs() <= 210)
  expect length_shown(stem, it => it.y > 200) >= 100
}

fn expect_to_read_rightly(typed: Str, taboo: Taboo) {
  walked = Trip(lines_of(typed), taboo)
  cottages = svg_file.write("", lodgings.cottages(walked.timetable), :wide, walked.end())
  parts = cottage_parts_in(Player(cottages).still())
  for index, character in walked.layout.letters {
    legs = walked.journey.legs.filter(it => it.stroke.letter == index and it.stroke.is_drawn)
    match character {
      '1' => expect_a_one(dabs_along(legs, parts))
      'J' => expect_a_jay(dabs_along(legs, parts))
      '+' => expect_a_plus(dabs_along(legs, parts))
      'A' => expect_an_a(dabs_along(legs, parts))
      'Y' => expect_a_wye(dabs_along(legs, parts))
      else => continue
    }
  }
}

test "under a wide taboo, a 1 shows its flag, and its foot on both sides of its stem" {
  breadth = each(Breadth.devout, :insufferable)
  expect_to_read_rightly(each("ROOM 113", "FLAT 1L"), Taboo { breadth })
}

test "a 1's toe shows past the widest of its stem's zigzags" {
  expect_to_read_rightly("1-\nS\nJ1\nQ\n+J", Taboo { direction: :north, breadth: :insufferable })
}

test "the J of a gate or a seat isn't a 3" {
  expect_to_read_rightly("GATE J7", Taboo { breadth: :prudent })
  expect_to_read_rightly("SEAT J3", Taboo {
    direction: each(:south, :north),
    breadth: each(Breadth.all),
  })
}

test "a J reads rightly with a cottage of the next road on its stem" {
  expect_to_read_rightly(`1(I(#J=XX"+DAZAA5D"IY)`, Taboo {
    direction: :southeast,
    breadth: :prudent,
  })
}

test "under the opening taboo, a plus is a cross" {
  expect_to_read_rightly(each("TOM + ANN", "3+4=7"), Taboo {})
}

test "the cottages on the road leave some of a 1's toe, and of a plus's lower arm" {
  (typed, direction) = each(
    ("Y?)1 AJ1++/ZA\n<Y#91+DJHQ+COA&>\nYJ31 4J", Direction.north),
    ("JWO+OUA>=Y>I1R=J\nEH+N=A7&", Direction.east),
  )
  expect_to_read_rightly(typed, Taboo { direction, breadth: :insufferable })
}

test "under every taboo, three rows of 1s, Js and pluses all read rightly" {
  expect_to_read_rightly("111\nJJJ\n+++", each(all_taboos()))
}

test "under southeast, an A isn't a 4" {
  expect_to_read_rightly("GATE A4", Taboo { direction: :southeast, breadth: :devout })
}

test "under southeast, a Y isn't a 4" {
  expect_to_read_rightly("ROW Y7", Taboo { direction: :southeast, breadth: :insufferable })
}

// The characters that a detour could most easily turn into others.
const measured = ["1", "J", "+", "A", "Y"]

// A character's tilt depends on its place, and decides where its elbows are.
test "under every taboo, a measured character reads rightly at every place in a message" {
  set_time_limit(120s)
  expect_to_read_rightly(each(measured).repeat(message.most_letters), each(all_taboos()))
}

// A neighbor has cottages of its own, and so does the road between them.
test "under every taboo, a measured character reads rightly before and after any other character" {
  set_time_limit(120s)
  (character, taboo) = (each(measured), each(all_taboos()))

  // A longer word would be broken, which would part two neighbors.
  for others in walkable_characters().chunks(7) {
    expect_to_read_rightly(character + others.join(character) + character, taboo)
  }
}

test "the measured characters read rightly in any message" (seed: Int, taboo: Taboo) {
  // They're mixed in thickly, so that they often start or end a row.
  var typed = ""
  for at, character in random_text(seed).chars.list() {
    if at % 4 == 0 {
      typed += measured[(at / 4 + seed.floor_mod(60)) % measured.size]
    }

    typed.push_char(character)
  }

  expect_to_read_rightly(typed, taboo)
}
