// Why drawing a line backward is as much trouble as turning the taboo round, and why a wider taboo
// is no less.
part of trouble

// The first so many corners, going backward, are as unlucky as the last so many are under the
// opposite taboo, going forward.
proof fn turning_round(one: Taboo, other: Taboo, corners: [Point], count: Int) {
  require are_opposite(one, other) and 0 <= count <= corners.size

  spec turned = corners.reversed()
  claim range_list(1, count).count(i => is_unlucky(one, turned[i - 1], turned[i]))
    == range_list(corners.size - count + 1, corners.size)
      .count(i => is_unlucky(other, corners[i - 1], corners[i]))

  if count > 1 {
    turning_round(one, other, corners, count - 1)
    range_list_join(corners.size - count + 1, corners.size - count + 2, corners.size)
  }
}

proof fn widening_one_way(narrow: Taboo, wide: Taboo, corners: [Point]) {
  require narrow.direction == wide.direction and narrow.breadth.degrees <= wide.breadth.degrees
  claim trouble_in(narrow, corners) <= trouble_in(wide, corners)

  prove every i in 1..corners.size {
    if is_unlucky(narrow, corners[i - 1], corners[i]) {
      is_unlucky(wide, corners[i - 1], corners[i])
    }
  } by {
    widening_forgives_nothing(narrow, wide, corners[i - 1], corners[i])
  }
}
