// Why the search for detours ends, each detour gains ground, and a stroke is finished just once. A
// stroke is cut into equal pieces, at points that are rounded to whole numbers.
part of detour

spec fn magnitude(number: Int) -> Int { max(number, -number) }

// How far the stroke goes across the page or down it, whichever is more.
spec fn extent(stroke: Stroke) -> Int {
  max(magnitude(stroke.to.x - stroke.from.x), magnitude(stroke.to.y - stroke.from.y))
}

spec fn are_within(limit: Int, a: Point, b: Point) -> Bool {
  -limit <= a.x - b.x <= limit and -limit <= a.y - b.y <= limit
}

// Whether the point is `part` out of `whole` of the way along the stroke, once that's rounded.
spec fn is_cut(stroke: Stroke, part: Int, whole: Int, point: Point) -> Bool {
  whole > 0
    and point.x == stroke.from.x + (stroke.to.x - stroke.from.x) * part / whole
    and point.y == stroke.from.y + (stroke.to.y - stroke.from.y) * part / whole
}

// Rounding never brings two cuts together, if there are no more of them than the stroke has room
// for.
proof fn cuts_advance(stroke: Stroke, part: Int, whole: Int, cut: Point, next: Point) {
  require 0 <= part < whole <= extent(stroke)
  require is_cut(stroke, part, whole, cut) and is_cut(stroke, part + 1, whole, next)
  claim gains_ground(stroke, cut, next)
  claim if whole == extent(stroke) { are_within(1, cut, next) }

  shares_grow(stroke.to.x - stroke.from.x, part, whole)
  shares_grow(stroke.to.y - stroke.from.y, part, whole)
}

proof fn shares_grow(length: Int, part: Int, whole: Int) {
  require 0 <= part < whole

  spec share = length * part / whole
  spec next = length * (part + 1) / whole
  claim 0 <= length * share <= length * next <= length * length
  claim if whole <= magnitude(length) { length * share < length * next }
  claim if whole >= magnitude(length) { -1 <= next - share <= 1 }
}

proof fn cuts_stay_near(stroke: Stroke, part: Int, whole: Int, cut: Point, house: Point) {
  require 0 <= part <= whole and is_cut(stroke, part, whole, cut)
  claim is_near(stroke, rounding, cut)
  claim if are_within(100, cut, house) { is_near(stroke, reach, house) }

  spec east = stroke.to.x - stroke.from.x
  spec south = stroke.to.y - stroke.from.y
  rounding_is_slight(east, south, part, whole)
  small_offset_is_near(stroke, cut, 1)
  if are_within(100, cut, house) {
    sidestep_is_bounded(east, south, house.x - cut.x, house.y - cut.y, 100)
    small_offset_is_near(stroke, house, 125)
  }
}

proof fn small_detours_hug(stroke: Stroke, part: Int, whole: Int, cut: Point, house: Point) {
  require 0 < part <= whole and is_cut(stroke, part, whole, cut)
  claim if are_within(50, cut, house) { is_hugging(stroke, slender_reach, house) }

  spec east = stroke.to.x - stroke.from.x
  spec south = stroke.to.y - stroke.from.y
  spec offset = east * (house.y - stroke.from.y) - south * (house.x - stroke.from.x)
  if are_within(50, cut, house) {
    rounding_is_slight(east, south, part, whole)
    sidestep_is_bounded(east, south, house.x - cut.x, house.y - cut.y, 50)
    square_is_bounded(offset, 51, east, south)

    // The cut isn't past either end, so the house is only as far past as it is from the cut.
    shares_grow(east, part - 1, whole)
    shares_grow(south, part - 1, whole)
    prove 0 <= progress(stroke, cut) <= progress(stroke, stroke.to)
    sidestep_is_bounded(east, south, cut.y - house.y, house.x - cut.x, 50)
    square_is_bounded(overshoot(stroke, house), 50, east, south)
  }
}

// This is `is_near` without its squares.
proof fn small_offset_is_near(stroke: Stroke, point: Point, limit: Int) {
  spec east = stroke.to.x - stroke.from.x
  spec south = stroke.to.y - stroke.from.y
  spec offset = east * (point.y - stroke.from.y) - south * (point.x - stroke.from.x)

  require magnitude(offset) <= limit * (magnitude(east) + magnitude(south))
  require min(0, east) - 2 * limit <= point.x - stroke.from.x <= max(0, east) + 2 * limit
  require min(0, south) - 2 * limit <= point.y - stroke.from.y <= max(0, south) + 2 * limit

  claim is_near(stroke, 2 * limit, point)

  square_is_bounded(offset, limit, east, south)
}

proof fn rounding_is_slight(east: Int, south: Int, part: Int, whole: Int) {
  require whole > 0

  spec offset = east * (south * part / whole) - south * (east * part / whole)
  claim magnitude(offset) <= magnitude(east) + magnitude(south)

  spec lost_east = east * part / whole * whole - east * part
  spec lost_south = south * part / whole * whole - south * part

  // The exact point is on the line, so all of the offset comes from what the divisions lose.
  prove offset * whole == east * lost_south - south * lost_east
  sidestep_is_bounded(east, south, lost_east, lost_south, whole)
}

proof fn sidestep_is_bounded(east: Int, south: Int, x: Int, y: Int, limit: Int) {
  claim if magnitude(x) <= limit and magnitude(y) <= limit {
    magnitude(east * y - south * x) <= limit * (magnitude(east) + magnitude(south))
  }
}

proof fn square_is_bounded(offset: Int, limit: Int, east: Int, south: Int) {
  spec sum = magnitude(east) + magnitude(south)

  require magnitude(offset) <= limit * sum

  claim offset * offset <= 4 * limit * limit * (east * east + south * south)

  prove offset * offset <= limit * sum * limit * sum
}

proof fn only_the_last_finishes(legs: [Leg]) {
  require legs.size > 0 and finishes_stroke(legs[legs.size - 1])
  require every i in 0..legs.size - 1 { not finishes_stroke(legs[i]) }
  claim finished_strokes(legs) == [legs[legs.size - 1].stroke]
}
