// Which ways are unlucky. A taboo is a wedge of the compass, and its two edges are unlucky too.
import ./geometry { Point }

// A step of `x` and `y` points exactly in the direction.
pub table Direction | x: Int | y: Int | initials: Str {
  north             | 0      | -1     | "N"
  northeast         | 1      | -1     | "NE"
  east              | 1      | 0      | "E"
  southeast         | 1      | 1      | "SE"
  south             | 0      | 1      | "S"
  southwest         | -1     | 1      | "SW"
  west              | -1     | 0      | "W"
  northwest         | -1     | -1     | "NW"
}

// How wide the wedge is. Its edges go `spread` to each side for every 1,000 along its middle, which
// is the tangent of half its angle, rounded up.
pub table Breadth | degrees: Int | spread: Int {
  lax             | 20           | 177
  customary       | 45           | 415
  prudent         | 75           | 768
  devout          | 105          | 1304
  insufferable    | 135          | 2415
}

pub data Taboo { direction: Direction = :south, breadth: Breadth = :customary }

pub fn Direction.title(self) -> Text { @name[..1].upper_ascii() + @name[1..] }

// How far a move goes in this direction. For the four corners of the compass, this and `across` are
// both too large by the root of two, which leaves their ratio right.
pub fn Direction.along(self, from: Point, to: Point) -> Int {
  (to.x - from.x) * @x + (to.y - from.y) * @y
}

// How far a move goes to the right of someone who faces in this direction.
pub fn Direction.across(self, from: Point, to: Point) -> Int {
  (to.y - from.y) * @x - (to.x - from.x) * @y
}

// The rule itself, in arithmetic that can't overflow.
pub spec fn is_unlucky(taboo: Taboo, from: Point, to: Point) -> Bool {
  (east, south) = (to.x - from.x, to.y - from.y)
  along = east * taboo.direction.x + south * taboo.direction.y
  across = south * taboo.direction.x - east * taboo.direction.y
  along > 0 and -along * taboo.breadth.spread <= across * 1000 <= along * taboo.breadth.spread
}

pub fn Taboo.forbids(self, from: Point, to: Point) -> Bool {
  claim result == is_unlucky(self, from, to)

  along = @direction.along(from, to)
  along > 0 and @direction.across(from, to).abs() * 1000 <= along * @breadth.spread
}

// The journey's claims all rest on `is_unlucky`, so this holds it to what the compass points mean.
pub proof fn the_named_direction_is_forbidden(taboo: Taboo, from: Point, to: Point) {
  spec east = to.x - from.x
  spec south = to.y - from.y

  require match taboo.direction {
    :north => east == 0 and south < 0
    :northeast => east > 0 and south == -east
    :east => east > 0 and south == 0
    :southeast => east > 0 and south == east
    :south => east == 0 and south > 0
    :southwest => east < 0 and south == -east
    :west => east < 0 and south == 0
    :northwest => east < 0 and south == east
  }

  claim is_unlucky(taboo, from, to) and not is_unlucky(taboo, to, from)
}

pub proof fn widening_forgives_nothing(narrow: Taboo, wide: Taboo, from: Point, to: Point) {
  require narrow.direction == wide.direction and narrow.breadth.degrees <= wide.breadth.degrees
  claim if is_unlucky(narrow, from, to) { is_unlucky(wide, from, to) }
}
