// The cottages, and the nights that he spends in them.
import random
import ./crayons
import ./plots { Plot }
import ./scene { Group, Key, Shape, Track, named, number, placed }
import ./tally { Sight, count, count_in, is_decoration }
import ./timetable { Span, TimedLeg, nights_by }

part proofs/lodgings

const roof_colors = [crayons.brown, "#b5431f", "#3f5d6b", "#c98a17"]
const wall_colors: [Literal; 3] = ["#fff1b8", "#fffdf6", "#ffdfc4"]

// Each cottage appears as he arrives at it, and stays.
pub fn cottages(timetable: [TimedLeg]) -> List<Shape> {
  claim result.size == timetable.count(it => it.leg.ends_at_house)
  claim every now in 0..scene.forever {
    every sight: Sight {
      count(result, sight, now) == if sight is :house { nights_by(timetable, now) } else { 0 }
    }
  }

  arrivals = timetable.filter(it => it.leg.ends_at_house)
  letter_count = Set.of(timetable.map(it => it.leg.stroke.letter)).size
  marks = plots.landmarks(timetable.map(it => it.leg))
  sites = plots.survey(arrivals.map(it => it.leg.to), marks, letter_count)
  houses = List.filled_by(arrivals.size, i => house_on(sites[i], arrivals[i].night.from, i))
  prove every now in 0..scene.forever {
    every sight: Sight {
      count(houses, sight, now)
        == if sight is :house { arrivals.count(it => it.night.from <= now) } else { 0 }
    }
  } by {
    houses_add_up(houses, arrivals, now)
  }

  houses
}

fn house_on(plot: Plot, dusk: Int, seed: Int) -> Shape {
  claim is_house_from(dusk, result)

  (middle, scale) = (plot.middle, F64(plot.width) / 36.0)
  house = placed(F64(middle.x), F64(middle.y), [cottage(seed)], scale: scale, name: "house")
  scene.from_time(dusk, [house])
}

// It's about 36 across, and no two lean the same way.
fn cottage(seed: Int) -> Shape {
  claim is_decoration(result)

  var builder = random.new(seed)
  (peak, sag) = (builder.between(-7, 7), builder.between(-2, 3))
  lean = builder.between(5, 14) * if builder.chance(0.5) { 1 } else { -1 }
  wall = wall_colors[builder.below(wall_colors.size)]
  roof = roof_colors[builder.below(roof_colors.size)]
  :group(Group {
    transform: "rotate({builder.between(-9, 9)}) skewX({lean})",
    shapes: [
      crayons.colored("M-12 -5L13 -5L12 14L-13 {14 + sag}Z", wall),
      crayons.colored("M-19 {sag - 3}L{peak} -21L19 {-4 - sag}Z", roof),
      crayons.colored("M-8 14L-7 4L-2 3L-2 14Z", crayons.black, width: 1.0),
      crayons.colored("M3 2L9 1L9 7L3 8Z", crayons.yellow, width: 1.2),
    ],
  })
}

// Night only falls where he is, as a scribble behind that cottage.
pub fn darkness(timetable: [TimedLeg]) -> Shape {
  claim is_decoration(result)

  for_each_night(timetable, "night", _ => [
    crayons.line(dark_scribble, crayons.midnight, width: 11.0),
    crayons.line(stars, crayons.yellow),
  ])
}

pub fn moons(timetable: [TimedLeg]) -> Shape {
  claim is_decoration(result)

  for_each_night(timetable, "moon", night => {
    // It rises in the east, and sets in the west.
    keys: List<Key> = [Key { time: night.from, x: 85.0 }, Key { time: night.until, x: -85.0 }]
    [:animated(Track { effect: :rotate, keys }, [placed(0.0, -48.0, moon())])]
  })
}

fn for_each_night(timetable: [TimedLeg], name: Literal, draw: fn(Span) -> List<Shape>) -> Shape {
  nights = timetable.filter(it => it.leg.ends_at_house).map(it => {
    sky = placed(F64(it.leg.to.x), F64(it.leg.to.y), draw(it.night), scale: 9.0, name: name)
    Shape.during(it.night, [:animated(dusk_and_dawn(it.night), [sky])])
  })

  :group(Group { shapes: nights })
}

fn dusk_and_dawn(night: Span) -> Track {
  twilight = (night.until - night.from) / 5
  Track {
    effect: :opacity,
    keys: [
      Key { time: night.from, x: 0.0 },
      Key { time: night.from + twilight, x: 1.0 },
      Key { time: night.until - twilight, x: 1.0 },
      Key { time: night.until, x: 0.0 },
    ],
  }
}

fn moon() -> List<Shape> {
  [
    crayons.colored("M7 -17C-20 -19 -23 18 6 17C-8 10 -7 -9 7 -17Z", "#ffe566", edge: "#e09b00"),
    crayons.line("M-3 -14L-10 -4L-5 -6L-12 4L-5 1L-8 10L-2 9L-1 14", "#f0b30c", width: 1.4),
  ]
}

const stars = "M-44 -30h8m-4 -4v8M26 -62h7m-3.5 -3.5v7M-22 -66h6m-3 -3v6M42 -14h7m-3.5 -3.5v7"

const dark_scribble =
  "M-66 -16L-52 -50L-62 6L-34 -70L-50 15L-14 -79L-34 20L3 -80L-18 22L20 -77L-2 24"
    + "L35 -70L14 21L48 -59L29 20L59 -43L44 15L67 -24L58 7"
