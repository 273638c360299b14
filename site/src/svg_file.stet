// Writes a poster as an SVG file that plays by itself, over and over. It has no scripts or fonts.
// Its attributes hold the finished poster, which is what a viewer that can't animate will show.
import markup
import ./crayons
import ./paper { Paper }
import ./poster
import ./scene { Group, Key, Line, Paint, Shape, Track, number }
import ./timetable { Span }

// The finished poster stays this long before it fades, and he begins again on a clean sheet.
const admiring_time = 7000
const fading_time = 500

// `end` is when the poster is finished, and `length` is when it starts again.
type Film { end: Int, length: Int }

pub fn write(title: Str, picture: [Shape], paper: Paper, end: Int) -> Text {
  film = Film { end, length: end + admiring_time + fading_time }
  (width, height, tile) = (paper.width, paper.height, crayons.tooth_size)
  title_tag: Html = "<title>{title}</title>"
  """
    <svg xmlns="http://www.w3.org/2000/svg" viewBox="0 0 {width} {height}" stroke-linecap="round" stroke-linejoin="round">
    {title_tag.xml()}
    <set id="film" attributeName="visibility" to="visible" begin="0s;film.end" dur="{film.length}ms"/>
    <pattern id="tooth" width="{tile}" height="{tile}" patternUnits="userSpaceOnUse">
    {film.shapes(crayons.tooth)}
    </pattern>
    {film.shapes(picture)}
    {film.curtain(paper)}
    </svg>
    """
}

fn Film.curtain(self, paper: Paper) -> Text {
  keys: List<Key> = [Key { time: @length - fading_time, x: 0.0 }, Key { time: @length, x: 1.0 }]
  @animated(Track { effect: :opacity, keys }, [poster.sheet(paper, crayons.paper)])
}

fn Film.shapes(self, shapes: [Shape]) -> Text { shapes.map(it => @shape(it)).join("\n") }

fn Film.shape(self, shape: Shape) -> Text {
  match shape {
    :path(outline, paint) => "<path{path_attributes(outline, paint)}/>"
    :line(line) => @line(line)
    :group(group) => @group(group)
    :during(span, inner) => @during(span, inner)
    :animated(track, inner) => @animated(track, inner)
  }
}

fn Film.group(self, group: Group) -> Text {
  class = attribute("class", group.name.map(it => "{it}"))
  "<g{class}{attribute("transform", group.transform)}>{@shapes(group.shapes)}</g>"
}

// A line's growth is cued from the film's clock, and runs for just its own span. If it ran for the
// whole film, a browser would work out every line again on each frame.
fn Film.line(self, line: Line) -> Text {
  span = line.span
  (dot, whole) = (line.outline_at(span.from), line.outline_at(span.until))
  growth = attribute("values", "{dot};{whole}")
    + attribute("keyTimes", "0;1")
    + attribute("begin", "film.begin+{span.from}ms")
    + attribute("dur", "{span.until - span.from}ms")
  dashes = attribute("stroke-dasharray", line.dashes.map(it => "{it}"))

  // Key times are rounded, and a line that appeared just before its cue would flash at full length.
  appearing = @shown_during(Span { from: span.from + 1, until: @length })
  "<path{path_attributes(whole, line.paint)}{dashes}>{appearing}<animate attributeName=\"d\"{growth}/></path>"
}

fn Film.during(self, span: Span, inner: [Shape]) -> Text {
  hiding = if span.has(@end) { "" } else { attribute("display", "none") }
  "<g{hiding}>{@shown_during(span)}{@shapes(inner)}</g>"
}

fn Film.shown_during(self, span: Span) -> Text {
  var keys = List<(Int, Text)>()
  if span.from > 0 { keys.push((0, "none")) }
  keys.push((span.from, "inline"))
  if span.until < @length { keys.push((span.until, "none")) }
  "<animate attributeName=\"display\" calcMode=\"discrete\"{keyframes(keys, @length)}/>"
}

fn Film.animated(self, track: Track, inner: [Shape]) -> Text {
  effect = track.effect
  length = if track.repeats { track.end() } else { @length }

  // A short loop starts again with the film, or it would be out of step the next time round.
  cue = if track.repeats { attribute("begin", "film.begin+0ms") } else { "" }

  // SVG wants a key at each end of the animation.
  keys = [track.at(0)] + track.keys + [Key { ..track.keys[track.keys.size - 1], time: length }]
  timing = cue + keyframes(keys.map(it => (it.time, effect.value_of(it))), length)
  still = effect.value_of(track.at(@end))
  opening = if effect == :opacity {
    "<g opacity=\"{still}\"><animate attributeName=\"opacity\"{timing}/>"
  } else {
    "<g transform=\"{effect.name}({still})\">"
      + "<animateTransform attributeName=\"transform\" type=\"{effect.name}\"{timing}/>"
  }

  "{opening}{@shapes(inner)}</g>"
}

fn keyframes(keys: [(Int, Text)], length: Int) -> Text {
  attribute("values", keys.map(((_, value)) => value).join(";"))
    + attribute(
      "keyTimes",
      keys.map(((time, _)) => number(F64(time) / F64(length), places: 6)).join(";"),
    )
    + attribute("dur", "{length}ms")
    + attribute("repeatCount", "indefinite")
}

fn path_attributes(outline: Str, paint: Paint) -> Text {
  attribute("d", outline)
    + attribute("stroke", "{paint.stroke}")
    + attribute("stroke-width", number(paint.width))
    + attribute("fill", "{paint.fill}")
}

// The values are all numbers, or literals from this program. Typed words only go in the title.
fn attribute(name: Str, value: Text?) -> Text {
  if value is some(text) { " {name}=\"{text}\"" } else { "" }
}
