// Makes a journey as large as it can be, while all that's drawn along it stays inside a field.
import ./course { Course, is_near }
import ./geometry { Point }
import ./hold
import ./typesetting { Layout }

pub data Area { left: Int, top: Int, right: Int, bottom: Int }

// Where the ground's origin goes on the paper, and how long one of its units is there.
pub data Placement { x: Int, y: Int, scale: Int }

// A placement counts in these parts of the paper's unit. A poster's scale is written to four
// places, so it's never rounded up.
pub const parts = 10_000

// How far anything is drawn from the tip of his crayon, in the ground's units. His crayon reaches
// the highest, his train the furthest east, and the night sky the furthest west and south.
pub const overhang = Area { left: -660, top: -1250, right: 830, bottom: 280 }

// Whether all that's drawn round this point of the ground lands inside the field.
pub spec fn has_room(field: Area, placement: Placement, point: Point) -> Bool {
  (x, y, scale) = (placement.x, placement.y, placement.scale)
  field.left * parts <= x + (point.x + overhang.left) * scale
    and x + (point.x + overhang.right) * scale <= field.right * parts
    and field.top * parts <= y + (point.y + overhang.top) * scale
    and y + (point.y + overhang.bottom) * scale <= field.bottom * parts
}

// The words go as near to the middle of the field as he and his night sky allow.
pub fn fit(layout: Layout, field: Area) -> Placement {
  require field.left <= field.right and field.top <= field.bottom

  // There's room for him wherever a detour could take him.
  claim every stroke in layout.course.strokes {
    every point: Point {
      if is_near(stroke, hold.reach, point) { has_room(field, result, point) }
    }
  }

  // At any larger scale, that room would be too wide or too high for the field.
  spec needed = ground_for(layout.course)
  claim (result.scale + 1) * (needed.right - needed.left) > (field.right - field.left) * parts
    or (result.scale + 1) * (needed.bottom - needed.top) > (field.bottom - field.top) * parts

  ground = ground_for(layout.course)
  scale = min(
    (field.right - field.left) * parts / (ground.right - ground.left),
    (field.bottom - field.top) * parts / (ground.bottom - ground.top),
  )

  x = (field.left + field.right) * parts / 2
  y = ((field.top + field.bottom) * parts - layout.height * scale) / 2
  Placement {
    x: x.clamp(
      field.left * parts - ground.left * scale,
      field.right * parts - ground.right * scale,
    ),
    y: y.clamp(
      field.top * parts - ground.top * scale,
      field.bottom * parts - ground.bottom * scale,
    ),
    scale,
  }
}

// It goes by the strokes and not the detours, so the letters are the same size under every taboo.
fn ground_for(course: Course) -> Area {
  claim has_room_for_detour(result, course.end)
  claim every stroke in course.strokes {
    has_room_for_detour(result, stroke.from) and has_room_for_detour(result, stroke.to)
  }

  var ground = room_round(course.end)
  for stroke in course.strokes {
    ground = ground.joined(room_round(stroke.from)).joined(room_round(stroke.to))
  }

  ground
}

spec fn has_room_for_detour(ground: Area, point: Point) -> Bool {
  ground.left <= point.x - hold.reach + overhang.left
    and ground.top <= point.y - hold.reach + overhang.top
    and point.x + hold.reach + overhang.right <= ground.right
    and point.y + hold.reach + overhang.bottom <= ground.bottom
}

// All that might be drawn on a detour from here.
fn room_round(point: Point) -> Area {
  Area {
    left: point.x - hold.reach + overhang.left,
    top: point.y - hold.reach + overhang.top,
    right: point.x + hold.reach + overhang.right,
    bottom: point.y + hold.reach + overhang.bottom,
  }
}

fn Area.joined(self, other: Area) -> Area {
  Area {
    left: min(@left, other.left),
    top: min(@top, other.top),
    right: max(@right, other.right),
    bottom: max(@bottom, other.bottom),
  }
}
