// These measure the typefaces: which strokes each taboo bends, and where it puts their elbows.
import ./course { Stroke }
import ./detour { Leg }
import ./hold { Hold }
import ./message
import ./samples { all_taboos, lines_of, random_lines }
import ./taboo { Breadth, Direction, Taboo }
import ./trip { Trip }

const opening_words = "BACK IN FIVE MINUTES"
const capitals = "ABCDEFGHIJKLM NOPQRSTUVWXYZ"

fn trip_for(text: Str, direction: Direction, breadth: Breadth = :customary) -> Trip {
  Trip(lines_of(text), Taboo { direction, breadth })
}

// The legs that end at an elbow in the wax.
fn elbows_of(walked: Trip) -> List<Leg> {
  walked.journey.legs.filter(it => it.ends_at_house and it.stroke.is_drawn)
}

fn bent_strokes(walked: Trip) -> List<Stroke> {
  elbows_of(walked).filter(it => it.from == it.stroke.from).map(it => it.stroke)
}

fn bent_letters(walked: Trip) -> Text {
  strokes = bent_strokes(walked)
  var bent = ""
  for index, letter in walked.layout.letters {
    if strokes.any(it => it.letter == index) { bent.push_char(letter) }
  }

  bent
}

// Which way each stroke of wax mostly goes, in order, and whether it's bent.
fn movements(walked: Trip) -> List<Text> {
  walked.layout.course.strokes.filter(it => it.is_drawn).map(stroke => {
    (east, south) = (stroke.to.x - stroke.from.x, stroke.to.y - stroke.from.y)
    across = if east > 0 { "right" } else { "left" }
    upright = if south > 0 { "down" } else { "up" }
    shape = if bent_strokes(walked).has(stroke) { "bent" } else { "straight" }
    "{shape} {if east.abs() > south.abs() { across } else { upright }}"
  })
}

test "north, south, east and west each bend all of HI THERE" {
  (direction, strokes) =
    each((Direction.north, 16), (Direction.south, 16), (Direction.east, 10), (Direction.west, 10))
  walked = trip_for("HI THERE", direction)
  expect bent_strokes(walked).size == strokes and bent_letters(walked) == "HITHERE"
}

test "each direction bends those of the opening letters that have a stroke along its line" {
  direction = each(Direction.all)
  expect bent_letters(trip_for(opening_words, direction)) == match direction {
    :north | :south => "BACKINFIVEMINUTES"
    :east | :west => "BACIFIEIUTES"
    :southeast | :northwest => "BCKNMNUS"
    :northeast | :southwest => "BCKMUS"
  }
}

test "widening northwest bends more of the opening words" {
  trips =
    [Breadth.lax, :customary, :prudent].map(it => trip_for(opening_words, :northwest, breadth: it))
  expect trips.map(it => bent_strokes(it).size) == [7, 10, 13]
}

test "he starts an L at its toe, if that's the unluckier end" {
  expect movements(trip_for("L", :west)) == ["bent left", "straight up"]
  expect movements(trip_for("L", :north)) == ["straight left", "bent up"]
  expect movements(trip_for("L", :northeast)) == ["straight down", "straight right"]
}

test "a V is as unlucky from either end, so he starts at its top left" {
  (south, north) = (trip_for("V", :south), trip_for("V", :north))
  expect movements(south) == ["bent down", "straight up"] and bent_strokes(south)[0].from.x < -250
  expect movements(north) == ["straight down", "bent up"] and bent_strokes(north)[0].to.x > 250
}

test "he walks a T's stem whichever way is unlucky" {
  expect movements(trip_for("T", :south)) == ["straight right", "bent down"]
  expect movements(trip_for("T", :north)) == ["straight right", "bent up"]
}

fn expect_equal_inconvenience(lines: [Text]) {
  counts = Direction.all.map(direction => {
    Breadth.all.map(breadth => bent_strokes(Trip(lines, Taboo { direction, breadth })).size)
  })

  expect counts[..4] == counts[4..]
  expect counts.all(by_width => by_width == by_width.sorted())
}

test "opposite directions bend equally many strokes, and a wider taboo never bends fewer" (
  seed: Int,
) {
  expect_equal_inconvenience(random_lines(seed))
}

test "1s, Js and pluses keep to that too, and their houses are within a quarter of their strokes" {
  lines = lines_of("111\nJJJ\n+++")
  expect_equal_inconvenience(lines)
  for taboo in all_taboos() {
    expect Trip(lines, taboo).journey.legs.all(it => straying_of(it) <= 250.0)
  }
}

// How far the most distinctive of these elbows is from the nearest of the others.
fn difference(elbows: [Leg], others: [Leg]) -> Int {
  gaps = elbows.filter_map(elbow => others.map(it => it.to.distance_to(elbow.to)).min())
  gaps.max() else panic("both should have some elbows")
}

test "a T's stem is bent in one way under north, and in another under south" {
  expect difference(elbows_of(trip_for("T", :north)), elbows_of(trip_for("T", :south))) >= 100
}

fn opposite_of(direction: Direction) -> Direction { Direction.all[(Int(direction) + 4) % 8] }

// A letter's tilt depends on its place in the message.
test "at 45°, E, F, H, I, L and T each have an elbow that's well away from the opposite typeface's" {
  text = each("E", "F", "H", "I", "L", "T").repeat(message.most_letters)
  direction = each(Direction.north, :east, :south, :west)
  (ours, theirs) =
    (elbows_of(trip_for(text, direction)), elbows_of(trip_for(text, opposite_of(direction))))
  for index in 0..message.most_letters {
    others = theirs.filter(it => it.stroke.letter == index)
    expect difference(ours.filter(it => it.stroke.letter == index), others) >= 100
  }
}

// An elbow can't move far on a short stroke, or among a zigzag's teeth. But most letters should
// differ by half the width of the wax.
test "at any width, no capital is bent alike by opposite directions" {
  (direction, breadth) = (each(Direction.all), each(Breadth.all))
  ours = elbows_of(trip_for(capitals, direction, breadth: breadth))
  theirs = elbows_of(trip_for(capitals, opposite_of(direction), breadth: breadth))
  var differences = List<Int>()
  for index in Set.of(ours.map(it => it.stroke.letter)) {
    others = theirs.filter(it => it.stroke.letter == index)
    differences.push(difference(ours.filter(it => it.stroke.letter == index), others))
  }

  expect differences.all(it => it >= 20)
  expect 4 * differences.count(it => it >= 50) >= 3 * differences.size
}

// Whether this is the stem of an I or a T, or the bar of an A or an H, going by its shape alone.
fn crosses_its_letter(walked: Trip, stroke: Stroke) -> Bool {
  is_upright = (stroke.to.y - stroke.from.y).abs() > (stroke.to.x - stroke.from.x).abs()
  letter = walked.layout.letters[stroke.letter]
  stroke.is_drawn and if is_upright { letter is 'I' | 'T' } else { letter is 'A' | 'H' }
}

// How far a leg ends from the nearest point of its stroke, which may be one of its ends.
fn straying_of(leg: Leg) -> F64 {
  (from, to) = (leg.stroke.from, leg.stroke.to)
  (east, south) = (F64(to.x - from.x), F64(to.y - from.y))
  (x, y) = (F64(leg.to.x - from.x), F64(leg.to.y - from.y))
  part = ((x * east + y * south) / (east * east + south * south)).clamp(0.0, 1.0)
  (x - part * east).hypot(y - part * south)
}

fn expect_slender(walked: Trip, count: Int) {
  expect bent_strokes(walked).count(it => crosses_its_letter(walked, it)) == count
  for elbow in elbows_of(walked).filter(it => crosses_its_letter(walked, it.stroke)) {
    expect straying_of(elbow) <= 1000.0 / 6.0
  }
}

test "the widest taboo doesn't make an E of an I, or an M of an H" {
  (text, direction, count) =
    each((opening_words, Direction.south, 4), ("HI THERE HELLO MATHEW", Direction.east, 5))
  expect_slender(trip_for(text, direction, breadth: :insufferable), count)
}

test "from 75°, every I, T, A and H keeps within a sixth of its stem or bar, however it's tilted" {
  letter = each("I", "T", "A", "H")
  (direction, breadth) = (each(Direction.all), each(Breadth.prudent, :devout, :insufferable))
  is_bent = match direction {
    :north | :south => letter is "I" | "T"
    :east | :west => letter is "A" | "H"
    else => breadth.degrees > 90
  }

  walked = trip_for(letter.repeat(message.most_letters), direction, breadth: breadth)
  expect_slender(walked, if is_bent { message.most_letters } else { 0 })
}

fn hold_due(walked: Trip, stroke: Stroke) -> Hold {
  if crosses_its_letter(walked, stroke) { return :slender }
  if walked.layout.letters[stroke.letter] is not ('1' | 'J' | 'Y' | '+') { return :ordinary }
  if stroke.is_drawn { :delicate } else { :delicate_road }
}

test "every other stroke keeps the big elbows that it would have outside any letter" (
  seed: Int,
  taboo: Taboo,
) {
  walked = Trip(lines_of("HIT " + random_lines(seed).join(" ")), taboo)
  for stroke in walked.layout.course.strokes {
    expect stroke.hold == hold_due(walked, stroke)
    if crosses_its_letter(walked, stroke) {
      // Under a narrow taboo, one big elbow is enough.
      expect taboo.breadth.degrees >= 75 or detour.walk(taboo, stroke).size <= 2
      continue
    }

    plain = Stroke {
      from: stroke.from,
      to: stroke.to,
      is_drawn: stroke.is_drawn,
      side: stroke.side,
      hold: hold_due(walked, stroke),
    }

    expect detour.walk(taboo, stroke).map(it => it.to) == detour.walk(taboo, plain).map(it => it.to)
  }
}
