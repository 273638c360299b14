// Plays a saved poster from its text alone, by SVG's rules, and lists the marks that are on show.
// It shares no code with the page. It knows just the parts of SVG that a poster uses, and panics at
// the rest.
import html { Tag }
import ./reading { numbers_in }

// A place on the paper, whose shorter side is 900.
pub data Spot { x: F64, y: F64 }

pub fn Spot.distance_to(self, other: Spot) -> F64 { (@x - other.x).hypot(@y - other.y) }

pub fn Spot.toward(self, other: Spot, part: F64) -> Spot {
  Spot { x: @x + (other.x - @x) * part, y: @y + (other.y - @y) * part }
}

// A path that's on show. `class` is the nearest one above it, and `owner` tells apart the groups
// that have the same class.
pub data Mark {
  class: Text = "",
  owner: Int = 0,
  outline: Text = "",
  stroke: Text = "",
  stroke_width: F64 = 0.0,
  dashes: List<F64> = [],
  fill: Text = "",
  opacity: F64 = 1.0,
  matrix: Matrix = Matrix {},
}

// Whether the outline is made of just absolute lines and curves.
pub fn Mark.has_corners(self) -> Bool { @outline.bytes.all(it => "MLCZ -.0123456789".has(it)) }

// The points that the outline names, including a curve's control points.
pub fn Mark.corners(self) -> List<Spot> {
  require @has_corners()

  numbers_in(@outline).chunks(2).map(it => @matrix.place(it[0], it[1]))
}

// Whether a filled outline of straight lines hides this spot. It does if a line to the east from
// there crosses an odd number of its sides.
pub fn encloses(corners: [Spot], spot: Spot) -> Bool {
  var crossings = 0
  for i, from in corners {
    to = corners[(i + 1) % corners.size]
    if (from.y > spot.y) == (to.y > spot.y) { continue }
    if spot.x < from.toward(to, (spot.y - from.y) / (to.y - from.y)).x { crossings += 1 }
  }

  crossings % 2 == 1
}

// These are SVG's own names for the six numbers.
pub data Matrix {
  a: F64 = 1.0,
  b: F64 = 0.0,
  c: F64 = 0.0,
  d: F64 = 1.0,
  e: F64 = 0.0,
  f: F64 = 0.0,
}

pub fn Matrix.place(self, x: F64, y: F64) -> Spot {
  Spot { x: @a * x + @c * y + @e, y: @b * x + @d * y + @f }
}

fn Matrix.with_transform(self, transform: Str) -> Matrix {
  (first, some(rest)) = transform.cut(')') else return self
  inner = match (first.cut('(').0.trim(), numbers_in(first)) {
    ("translate", [e, f]) => Matrix { e, f }
    ("scale", [a]) => Matrix { a, d: a }
    ("scale", [a, d]) => Matrix { a, d }
    ("skewX", [degrees]) => Matrix { c: degrees.to_radians().tan() }
    ("rotate", [degrees]) => {
      (sine, cosine) = (degrees.to_radians().sin(), degrees.to_radians().cos())
      Matrix { a: cosine, b: sine, c: -sine, d: cosine }
    }
    else => panic("the player doesn't know this transform")
  }

  origin = @place(inner.e, inner.f)
  Matrix {
    a: @a * inner.a + @c * inner.b,
    b: @b * inner.a + @d * inner.b,
    c: @a * inner.c + @c * inner.d,
    d: @b * inner.c + @d * inner.d,
    e: origin.x,
    f: origin.y,
  }.with_transform(rest)
}

type Element { number: Int, tag: Tag, children: List<Element> = [] }

pub type Player { root: Element }

pub fn Player.new(file: Str) -> Player {
  var open: List<Element> = [Element { number: 0, tag: Tag { name: "file" } }]
  for number, token in html.tokens(file) {
    if token is :start(tag) { open.push(Element { number, tag }) }
    if token is :end(name) { expect open.last()?.tag.name == name }
    if token is :end(_) or (token is :start(tag) and tag.is_self_closing) {
      closed = open.pop() else panic("a tag is closed twice")
      open[open.size - 1].children.push(closed)
    }
  }

  expect open.size == 1 and open[0].children.size == 1
  Player { root: open[0].children[0] }
}

// What shows after so many milliseconds, from back to front.
pub fn Player.at(self, time: Int) -> List<Mark> { @marks(@root, Mark {}, time) }

// What a viewer that can't animate shows.
pub fn Player.still(self) -> List<Mark> { @marks(@root, Mark {}, none) }

fn Player.marks(self, element: Element, parent: Mark, time: Int?) -> List<Mark> {
  tag = element.tag
  if tag.name is "title" | "pattern" | "set" | "animate" | "animatetransform" { return [] }
  opacity = numbers_in(@value(element, "opacity", time) else "1")[0]
  if opacity == 0.0 or @value(element, "display", time) == "none" { return [] }

  mark = Mark {
    class: tag.get("class") else parent.class,
    owner: if tag.get("class") is none { parent.owner } else { element.number },
    opacity: parent.opacity * opacity,
    matrix: parent.matrix.with_transform(@value(element, "transform", time) else ""),
  }

  match tag.name {
    "svg" | "g" => element.children.flat_map(child => @marks(child, mark, time))
    "path" => [
      Mark {
        ..mark,
        outline: @value(element, "d", time) else "",
        stroke: required(tag, "stroke"),
        stroke_width: numbers_in(required(tag, "stroke-width"))[0],
        dashes: numbers_in(tag.get("stroke-dasharray") else ""),
        fill: required(tag, "fill"),
      },
    ]
    else => panic("the player doesn't know this element")
  }
}

// An attribute has its own value, except while an animation of it is running.
fn Player.value(self, element: Element, name: Str, time: Int?) -> Text? {
  for child in element.children {
    if child.tag.get("attributename") == name and time is some(now) {
      if @progress(child.tag, now) is some(part) { return animated_value(child.tag, part) }
    }
  }

  element.tag.get(name).map(it => "{it}")
}

// How far through its duration an animation is, if it's running.
fn Player.progress(self, animation: Tag, now: Int) -> F64? {
  require animation.get("fill") is none

  duration = milliseconds(required(animation, "dur"))
  var elapsed = now
  if animation.get("begin") is some(cue) {
    (id, some(delay)) = cue.cut_text(".begin+") else panic("the player doesn't know this cue")
    elapsed = @time_on_clock(id, now) - milliseconds(delay)
  }

  if animation.get("repeatcount") == "indefinite" { elapsed %= duration }
  if 0 <= elapsed < duration { F64(elapsed) / F64(duration) } else { none }
}

// How long it is since this clock last began. It begins again only if its own end is one of its
// cues.
fn Player.time_on_clock(self, id: Str, now: Int) -> Int {
  clock =
    @root.children.first_where(it => it.tag.get("id") == id) else panic("there's no such clock")
  cues = required(clock.tag, "begin")
  if cues == "0s" { return now }
  if cues != "0s;{id}.end" { panic("the player doesn't know this cue") }
  now % milliseconds(required(clock.tag, "dur"))
}

fn animated_value(animation: Tag, part: F64) -> Text {
  values = required(animation, "values").split(';').list()
  times = numbers_in(required(animation, "keytimes"))
  key = times.find_last_where(it => it <= part) else panic("the first key isn't at the start")
  if animation.get("calcmode") == "discrete" { return values[key] }

  share = (part - times[key]) / (times[key + 1] - times[key])
  (from, to) = (numbers_in(values[key]), numbers_in(values[key + 1]))
  numbers =
    List.filled_by(from.size, i => (from[i] + (to[i] - from[i]) * share).to_fixed(4)).join(" ")
  match required(animation, "attributename") {
    "transform" => "{required(animation, "type")}({numbers})"
    "d" => "M{numbers}"
    else => numbers
  }
}

fn required(tag: Tag, name: Str) -> Str { tag.get(name) else panic("an attribute is missing") }

fn milliseconds(text: Str) -> Int {
  text.strip_suffix("ms")?.to_int() else panic("the player doesn't know this time")
}
