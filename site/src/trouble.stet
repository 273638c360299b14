// He looks for trouble, by drawing each line from whichever end makes more of its strokes unlucky.
// Otherwise some directions would hardly bend a letter, since most stems are written downward.
import ./geometry { Point }
import ./taboo { Taboo, is_unlucky, widening_forgives_nothing }

part proofs/trouble

// How many strokes of a line are unlucky, if he visits its corners in this order.
pub spec fn trouble_in(taboo: Taboo, corners: [Point]) -> Int {
  range_list(1, corners.size).count(i => is_unlucky(taboo, corners[i - 1], corners[i]))
}

// A line's corners, in the order that he visits them.
pub fn unluckier_way(taboo: Taboo, corners: [Point]) -> List<Point> {
  spec forward = trouble_in(taboo, corners)
  spec backward = trouble_in(taboo, corners.reversed())
  claim result == corners or (result == corners.reversed() and backward > forward)
  claim trouble_in(taboo, result) == max(forward, backward)

  turned = corners.reversed()
  if count_unlucky(taboo, turned) > count_unlucky(taboo, corners) { turned } else { corners }
}

fn count_unlucky(taboo: Taboo, corners: [Point]) -> Int {
  claim result == trouble_in(taboo, corners)

  var count = 0
  for i in 1..corners.size {
    if taboo.forbids(corners[i - 1], corners[i]) { count += 1 }
  }

  count
}

pub proof fn opposites_are_equal_trouble(one: Taboo, other: Taboo, corners: [Point]) {
  require are_opposite(one, other)
  claim trouble_in(one, unluckier_way(one, corners))
    == trouble_in(other, unluckier_way(other, corners))

  turning_round(one, other, corners, corners.size)
  turning_round(other, one, corners, corners.size)
}

pub proof fn widening_spares_no_trouble(narrow: Taboo, wide: Taboo, corners: [Point]) {
  require narrow.direction == wide.direction and narrow.breadth.degrees <= wide.breadth.degrees
  claim trouble_in(narrow, unluckier_way(narrow, corners))
    <= trouble_in(wide, unluckier_way(wide, corners))

  widening_one_way(narrow, wide, corners)
  widening_one_way(narrow, wide, corners.reversed())
}

spec fn are_opposite(one: Taboo, other: Taboo) -> Bool {
  one.breadth == other.breadth
    and one.direction.x == -other.direction.x
    and one.direction.y == -other.direction.y
}
