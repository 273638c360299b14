// A picture that changes with time, as plain data. The page shows one moment of it, and a saved
// poster plays all of it, so the two can't tell different stories.
import ./geometry { Point }
import ./timetable { Span }

// The end of a span that never ends.
pub const forever = 1_000_000_000

pub data Paint { stroke: Literal = "none", width: F64 = 2.0, fill: Literal = "none" }

// The name becomes a class. The label says in words what the shapes show.
pub data Group {
  shapes: List<Shape>,
  name: Literal? = none,
  label: Text? = none,
  transform: Text? = none,
}

// A straight line that grows during its span, and then stays.
pub data Line { from: Point, to: Point, span: Span, paint: Paint, dashes: Literal? = none }

pub type Shape =
  | path(Text, Paint)
  | line(Line)
  | group(Group)
  | during(Span, List<Shape>)
  | animated(Track, List<Shape>)

// These are named as SVG names them. A rotation and an opacity only use each key's x.
pub type Effect = translate | scale | rotate | opacity

pub data Key { time: Int, x: F64, y: F64 = 0.0 }

// A value goes steadily from each key to the next. It jumps where two keys have the same time.
pub data Track { effect: Effect, keys: List<Key>, repeats: Bool = false } where keys.size > 0

// `Track.at` searches the keys by halves, and a browser ignores a track whose keys are out of
// order.
pub spec fn runs_forward(keys: [Key]) -> Bool {
  every i in 1..keys.size { keys[i - 1].time <= keys[i].time }
}

pub fn Track.end(self) -> Int { @keys[@keys.size - 1].time }

pub fn Track.at(self, now: Int) -> Key {
  time = if @repeats { now % @end() } else { now }
  passed = @keys.partition_point(it => it.time <= time)
  if passed == 0 { return Key { ..@keys[0], time } }
  before = @keys[passed - 1]
  after = @keys.get(passed) else return Key { ..before, time }

  part = F64(time - before.time) / F64(after.time - before.time)
  Key { time, x: before.x + (after.x - before.x) * part, y: before.y + (after.y - before.y) * part }
}

// A key's value, as SVG writes it for this effect.
pub fn Effect.value_of(self, key: Key) -> Text {
  match self {
    :translate | :scale => "{number(key.x)} {number(key.y)}"
    :rotate | :opacity => number(key.x)
  }
}

pub fn key_at(time: Int, point: Point) -> Key { Key { time, x: F64(point.x), y: F64(point.y) } }

// The path of as much of the line as has been drawn.
pub fn Line.outline_at(self, now: Int) -> Text {
  tip = Track { effect: :translate, keys: [key_at(@span.from, @from), key_at(@span.until, @to)] }
  "M{@from.x} {@from.y}L{tip.effect.value_of(tip.at(now))}"
}

pub fn number(value: F64, places: Int = 2) -> Text {
  text = "{value.round_to(places)}"
  text.strip_suffix(".0") else text
}

pub fn named(name: Literal, take shapes: List<Shape>) -> Shape { :group(Group { shapes, name }) }

pub fn placed(
  x: F64,
  y: F64,
  take shapes: List<Shape>,
  scale: F64 = 1.0,
  name: Literal? = none,
) -> Shape {
  :group(Group {
    shapes,
    name,
    transform: "translate({number(x)} {number(y)}) scale({number(scale, places: 4)})",
  })
}

pub fn from_time(time: Int, take shapes: List<Shape>) -> Shape {
  :during(Span { from: time, until: forever }, shapes)
}
