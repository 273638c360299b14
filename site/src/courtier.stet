// Moves the courtier along his journey. The tip of his crayon is what follows the legs.
import ./figure
import ./scene { Key, Shape, Track, key_at, named, placed, runs_forward }
import ./tally { are_decoration, is_decoration }
import ./timetable { Span, TimedLeg, is_in_order }
import ./trail

const size = 7.6

// He walks this far to the east of the crayon, whichever way he faces. If he changed sides, or
// bobbed as he walked, he might go an unlucky way while the crayon didn't.
const beside_crayon = 46.0

// How long he takes to go through a door.
const doorway_time = 90

pub fn draw(timetable: [TimedLeg]) -> Shape? {
  proved require is_in_order(timetable)
  claim if result is some(shape) { is_decoration(shape) }

  end = (try timetable.last()).walk.until
  var parts: List<Shape> = [placed(beside_crayon, 0.0, [person(timetable, end)])]
  parts += crayon_in_hand(timetable)
  parts.push(placed(beside_crayon, 0.0, figure.arms()))
  outdoors = Shape.animated(presence(timetable), [placed(0.0, 0.0, parts, scale: size)])
  named("courtier", [:animated(whereabouts(timetable), [outdoors])])
}

fn whereabouts(timetable: [TimedLeg]) -> Track {
  proved require is_in_order(timetable)

  // He's sent to the two ends of each leg, on time, and nowhere else. The timetable is in order,
  // so the keys run forward.
  claim result.keys.size == 2 * timetable.size
  claim every i, it in timetable {
    identical(result.keys[2 * i], key_at(it.walk.from, it.leg.from))
      and identical(result.keys[2 * i + 1], key_at(it.walk.until, it.leg.to))
  }

  keys =
    timetable.flat_map(it => [key_at(it.walk.from, it.leg.from), key_at(it.walk.until, it.leg.to)])
  Track { effect: :translate, keys }
}

// He's out of sight while he's indoors.
fn presence(timetable: [TimedLeg]) -> Track {
  proved require is_in_order(timetable)
  claim runs_forward(result.keys)

  var keys: List<Key> = [Key { time: 0, x: 1.0 }]
  for at, it in timetable {
    invariant every later in timetable[at..] { keys[keys.size - 1].time <= later.walk.from }

    if not it.leg.ends_at_house { continue }
    keys.push(Key { time: it.night.from, x: 1.0 })
    keys.push(Key { time: it.night.from + doorway_time, x: 0.0 })
    keys.push(Key { time: it.night.until - doorway_time, x: 0.0 })
    keys.push(Key { time: it.night.until, x: 1.0 })
  }

  Track { effect: :opacity, keys }
}

fn person(timetable: [TimedLeg], end: Int) -> Shape {
  proved require is_in_order(timetable)
  claim is_decoration(result)

  var turning: List<Shape> = [
    :during(Span { from: 0, until: end }, [swinging_leg(-7.0, 30.0), swinging_leg(7.0, -30.0)]),
    scene.from_time(end, [placed(-11.0, -20.0, figure.leg()), placed(9.0, -20.0, figure.leg())]),
  ]
  turning += figure.body()
  :animated(facing(timetable), turning)
}

fn swinging_leg(hip: F64, degrees: F64) -> Shape {
  claim is_decoration(result)

  keys: List<Key> = [
    Key { time: 0, x: degrees },
    Key { time: 170, x: -degrees },
    Key { time: 340, x: degrees },
  ]
  placed(hip, -20.0, [:animated(Track { effect: :rotate, keys, repeats: true }, figure.leg())])
}

// He's mirrored for a leg that goes west, but doesn't turn round for one that's nearly upright.
fn facing(timetable: [TimedLeg]) -> Track {
  proved require is_in_order(timetable)
  claim runs_forward(result.keys)

  var keys: List<Key> = [Key { time: 0, x: 1.0, y: 1.0 }], heading = 1.0
  for it in timetable {
    if F64(it.leg.to.x - it.leg.from.x) * heading > -60.0 { continue }
    keys.push(Key { time: it.walk.from, x: heading, y: 1.0 })
    heading = -heading
    keys.push(Key { time: it.walk.from, x: heading, y: 1.0 })
  }

  Track { effect: :scale, keys }
}

fn crayon_in_hand(timetable: [TimedLeg]) -> List<Shape> {
  claim are_decoration(result)

  var shapes = List<Shape>(), from = 0
  for at, it in timetable {
    next = timetable.get(at + 1)
    if next?.leg.stroke.letter == it.leg.stroke.letter { continue }
    until = next?.walk.from else scene.forever
    shapes.push(:during(Span { from, until }, [
      figure.crayon(trail.color_of(it.leg.stroke.letter)),
    ]))
    from = until
  }

  shapes
}
