// Finds room for the cottages. Someone may count them against the total of nights, so where the
// elbows are crowded, the cottages shrink and step aside until none is hidden behind another. They
// make way for punctuation too, which is small enough to vanish under one, and for the parts that
// tell a delicate character from another.
import ./detour { Leg }
import ./geometry { Point }

pub data Plot { middle: Point, width: Int }

const least_width = 160
const most_width = 300

// A dot, a comma, a quote or a hyphen is less than this from corner to corner.
const small_mark_size = 430

// These are all less than half the least width, so a cottage still covers its elbow.
const sidesteps = [
  (0, 0), (0, -75), (75, 0), (0, 75), (-75, 0), (53, -53), (53, 53), (-53, 53), (-53, -53),
]

// This is less than half the width of the smallest cottage.
pub spec fn is_sidestep(elbow: Point, middle: Point) -> Bool {
  (east, south) = (middle.x - elbow.x, middle.y - elbow.y)
  east * east + south * south < 80 * 80
}

pub fn survey(elbows: [Point], marks: [Point], letter_count: Size) -> List<Plot> {
  // Each elbow gets a plot that's large enough to see, and that covers it.
  claim result.size == elbows.size
  claim every plot in result { 160 <= plot.width <= 300 }
  claim every i, plot in result { is_sidestep(elbows[i], plot.middle) }

  // The more cottages there are to a letter, the smaller they all are, or they'd bury the words.
  widest = (360 - 30 * elbows.size / max(1, letter_count)).clamp(least_width, most_width)
  var middles: List<Point> = elbows

  // One cottage may crowd another as it steps aside, so they all get a second turn.
  for _ in 0..2 {
    invariant every at, middle in middles { is_sidestep(elbows[at], middle) }

    for i, elbow in elbows {
      neighbors = neighbors_of(i, middles, marks)
      choices = sidesteps.map(((east, south)) => elbow.moved(east, south))
      middles[i] = choices.min_by(it => max(0, least_width - room_at(it, neighbors)))
        else panic("there are sidesteps to choose from")
    }
  }

  List.filled_by(middles.size, i => {
    room = room_at(middles[i], neighbors_of(i, middles, marks))
    Plot { middle: middles[i], width: room.clamp(least_width, widest) }
  })
}

// The places in the wax that the cottages make way for.
pub fn landmarks(legs: [Leg]) -> List<Point> {
  kept_clear = legs.map(it => it.stroke).filter(it => it.hold.has_clear_ends)
  small_marks(legs) + Set.of(kept_clear.flat_map(it => [it.from, it.to])).keys()
}

// The middle of each small mark that he makes between putting the crayon down and lifting it.
fn small_marks(legs: [Leg]) -> List<Point> {
  var marks = List<Point>(), run = List<Point>()
  for at, leg in legs {
    if not leg.stroke.is_drawn { continue }
    run.extend([leg.stroke.from, leg.stroke.to])
    if legs.get(at + 1)?.stroke.is_drawn == true { continue }

    (xs, ys) = (run.map(it => it.x).sorted(), run.map(it => it.y).sorted())
    top_left = Point { x: xs[0], y: ys[0] }
    bottom_right = Point { x: xs[xs.size - 1], y: ys[ys.size - 1] }
    if top_left.distance_to(bottom_right) < small_mark_size {
      marks.push(top_left.toward(bottom_right, 1, 2))
    }

    run.clear()
  }

  marks
}

fn neighbors_of(index: Size, middles: [Point], marks: [Point]) -> List<Point> {
  var neighbors = marks.filter(it => are_close(it, middles[index]))
  for other, middle in middles {
    if other != index and are_close(middle, middles[index]) { neighbors.push(middle) }
  }

  neighbors
}

// This is a quick way to rule out the many cottages that are too far off to matter.
fn are_close(a: Point, b: Point) -> Bool {
  (a.x - b.x).abs() < 2 * most_width and (a.y - b.y).abs() < 2 * most_width
}

fn room_at(point: Point, neighbors: [Point]) -> Int {
  neighbors.map(it => it.distance_to(point)).min() else most_width
}
