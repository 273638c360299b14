// A child's alphabet, in straight strokes. He walks the capitals, and the captions use all of it.
import ./geometry { Point }
import ./hold { Hold }

// A run is the corners that the crayon visits between being put down and being lifted.
pub data Run { corners: List<Point>, hold: Hold }

pub data Glyph { runs: List<Run>, road_hold: Hold, width: Int }

pub const letter_height = 1000

const source: Str = embed "alphabet.txt"
const glyphs: Map<Char, Glyph> = read_glyphs(source)

pub fn glyph_for(character: Char) -> read Glyph? { glyphs.get(character) }

// This is for text that's known to be drawable, as a Message's words are.
pub fn glyph_of(character: Char) -> read Glyph {
  glyph_for(character) else panic("there's no glyph for this character")
}

fn read_glyphs(text: Str) -> Map<Char, Glyph> {
  var found = Map<Char, Glyph>()
  for line in text.lines() {
    if line.is_blank() or line.starts_with("//") { continue }
    runs = line[2..].split('|').list().map(read_run)
    corners = runs.flat_map(run => run.corners)
    found[Char(line[0])] = Glyph {
      runs,
      road_hold: Hold.of_roads(runs.map(run => run.hold)),
      width: corners.map(corner => corner.x).max() else panic("a glyph is empty"),
    }
  }

  found
}

fn read_run(text: Str) -> Run {
  words = text.words().list()
  if Hold.from_name(words[0]) is some(hold) {
    return Run { corners: words[1..].map(read_corner), hold }
  }

  Run { corners: words.map(read_corner), hold: :ordinary }
}

fn read_corner(text: Str) -> Point {
  (x, some(y)) = text.cut(',') else panic("a corner has no comma")
  Point { x: read_tenths(x), y: read_tenths(y) }
}

fn read_tenths(text: Str) -> Int {
  tenths = text.to_float() else panic("a corner isn't made of numbers")
  (tenths * F64(letter_height / 10)).round().to_int() else panic("a corner is out of range")
}
