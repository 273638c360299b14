// The ground that he walks on. Its positions are whole numbers, so that the rules about directions
// are exact. A capital letter is 1,000 high.

// East is toward a larger x, and south is toward a larger y.
pub data Point { x: Int, y: Int }

pub fn Point.moved(self, east: Int, south: Int) -> Point { Point { x: @x + east, y: @y + south } }

// The point that's `part` out of `whole` of the way to another.
pub fn Point.toward(self, other: Point, part: Int, whole: Int) -> Point {
  require whole > 0
  claim if part == whole { result == other }

  @moved((other.x - @x) * part / whole, (other.y - @y) * part / whole)
}

// The distance is rounded down.
pub fn Point.distance_to(self, other: Point) -> Int {
  (east, south) = (other.x - @x, other.y - @y)
  (east * east + south * south).isqrt()
}

expect Point { x: 10, y: 0 }.toward(Point { x: 2, y: 40 }, 1, 4) == Point { x: 8, y: 10 }
expect Point { x: 1, y: 1 }.distance_to(Point { x: -2, y: 5 }) == 5
