import math { pi }

const origin = Point { x: 0, y: 0 }

test "standing still is never unlucky" (taboo: Taboo) { expect not taboo.forbids(origin, origin) }

test "the very edge of the wedge is unlucky, and a hair beyond it isn't" {
  side = each(1, -1)
  expect Taboo {}.forbids(origin, Point { x: side * 415, y: 1000 })
  expect not Taboo {}.forbids(origin, Point { x: side * 416, y: 1000 })
}

test "each wedge covers the degrees that it says, as a protractor would measure them" {
  taboo = Taboo { direction: Direction.all[each(0..8)], breadth: Breadth.all[each(0..5)] }
  for step in -180..180 {
    off_middle = F64(step) + 0.25
    bearing = (F64(Int(taboo.direction) * 45) + off_middle) * pi / 180.0
    x = (bearing.sin() * 1e5).round().to_int() else panic("it's a small number")
    y = (bearing.cos() * -1e5).round().to_int() else panic("it's a small number")
    is_inside = off_middle.abs() < F64(taboo.breadth.degrees) / 2.0
    expect taboo.forbids(origin, Point { x, y }) == is_inside
  }
}
