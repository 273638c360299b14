// The way that he'd go if he made no detours.
import ./geometry { Point }
import ./hold { Hold }

// The hand on which he looks for a house, as he faces along a stroke.
pub table Side | sign: Int {
  left         | -1
  right        | 1
}

// One straight move. Where it isn't drawn, he carries the crayon. `letter` is the position in the
// message of the letter that he's drawing, or is on his way to.
pub data Stroke {
  from: Point,
  to: Point,
  is_drawn: Bool = true,
  letter: Size = 0,
  side: Side = :right,
  hold: Hold = :ordinary,
}

// What a stroke is for, apart from where it goes.
pub data Errand { is_drawn: Bool = true, letter: Size = 0, hold: Hold = :ordinary }

// How far a point is to the right of the stroke's line, multiplied by the stroke's length.
pub fn Stroke.offset_of(self, point: Point) -> Int {
  (@to.x - @from.x) * (point.y - @from.y) - (@to.y - @from.y) * (point.x - @from.x)
}

// Whether a point is within `reach` of the stroke's line, and no further than that past its ends
// either across or down the page.
pub spec fn is_near(stroke: Stroke, reach: Int, point: Point) -> Bool {
  (from, to) = (stroke.from, stroke.to)
  (east, south) = (to.x - from.x, to.y - from.y)
  offset = east * (point.y - from.y) - south * (point.x - from.x)
  offset * offset <= reach * reach * (east * east + south * south)
    and min(from.x, to.x) - reach <= point.x <= max(from.x, to.x) + reach
    and min(from.y, to.y) - reach <= point.y <= max(from.y, to.y) + reach
}

pub fn Stroke.passes_within(self, reach: Int, point: Point) -> Bool {
  claim result == is_near(self, reach, point)

  (east, south, offset) = (@to.x - @from.x, @to.y - @from.y, @offset_of(point))
  offset * offset <= reach * reach * (east * east + south * south)
    and min(@from.x, @to.x) - reach <= point.x <= max(@from.x, @to.x) + reach
    and min(@from.y, @to.y) - reach <= point.y <= max(@from.y, @to.y) + reach
}

// Whether a point is within `reach` of the stroke itself. Past its ends, that's stricter than
// `is_near`.
pub spec fn is_hugging(stroke: Stroke, reach: Int, point: Point) -> Bool {
  (from, to) = (stroke.from, stroke.to)
  (east, south) = (to.x - from.x, to.y - from.y)
  offset = east * (point.y - from.y) - south * (point.x - from.x)
  past = overshoot(stroke, point)
  offset * offset + past * past <= reach * reach * (east * east + south * south)
}

// How far a point is past either end of the stroke, multiplied by the stroke's length.
pub spec fn overshoot(stroke: Stroke, point: Point) -> Int {
  max(0, max(-progress(stroke, point), progress(stroke, point) - progress(stroke, stroke.to)))
}

pub fn Stroke.is_hugged_by(self, reach: Int, point: Point) -> Bool {
  claim result == is_hugging(self, reach, point)

  (east, south, offset) = (@to.x - @from.x, @to.y - @from.y, @offset_of(point))
  along = east * (point.x - @from.x) + south * (point.y - @from.y)
  whole = east * east + south * south
  past = max(0, max(-along, along - whole))
  offset * offset + past * past <= reach * reach * whole
}

// Whether `later` is further along the stroke than `earlier`, and isn't past its end.
pub spec fn gains_ground(stroke: Stroke, earlier: Point, later: Point) -> Bool {
  progress(stroke, earlier) < progress(stroke, later) <= progress(stroke, stroke.to)
}

// How far along the stroke a point is, multiplied by the stroke's length.
pub spec fn progress(stroke: Stroke, point: Point) -> Int {
  (from, to) = (stroke.from, stroke.to)
  (to.x - from.x) * (point.x - from.x) + (to.y - from.y) * (point.y - from.y)
}

// Each stroke begins where the last one ended, so the moves between letters are strokes too.
pub type Course { pub readonly strokes: List<Stroke>, pub readonly end: Point }
  claim every i in 1..@strokes.size { @strokes[i].from == @strokes[i - 1].to }
  claim if @strokes.size > 0 { @strokes[@strokes.size - 1].to == @end }

pub fn Course.new(start: Point) -> Course { Course { strokes: [], end: start } }

// Unless the stroke is slender, any detour will bend away from `middle`, which keeps the inside of
// a letter clear.
pub fn Course.go_to(edit self, to: Point, errand: Errand, middle: Point) {
  claim @end == to
  claim @strokes.size == old @strokes.size + if to == old @end { 0 } else { 1 }
  claim @strokes[..old @strokes.size] == old @strokes
  claim every added in @strokes[old @strokes.size..] {
    added.from == old @end
      and added.to == to
      and Errand { is_drawn: added.is_drawn, letter: added.letter, hold: added.hold } == errand
  }

  if to == @end { return }
  Errand { is_drawn, letter, hold } = errand
  stroke = Stroke { from: @end, to, is_drawn, letter, hold }
  @strokes.push(Stroke {
    ..stroke,
    side: if stroke.offset_of(middle) > 0 { :left } else { :right },
  })

  @end = to
}

test "a detour bends away from the middle of its letter" {
  middle = Point { x: 5, y: 5 }
  var course = Course(Point { x: 0, y: 0 })
  for (x, y) in [(0, 10), (0, 10), (10, 1), (10, 10)] {
    course.go_to(Point { x, y }, Errand {}, middle)
  }

  // The move that goes nowhere is left out. For someone who's going south, west is on the right.
  expect course.strokes.map(it => it.side) == [:right, :right, :left]
}
