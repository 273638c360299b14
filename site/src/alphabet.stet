// A child's alphabet, in straight strokes. He walks the capitals, and the captions use all of it.
import ./geometry { Point }

// A run is the corners that the crayon visits between being put down and being lifted.
pub data Glyph { runs: List<List<Point>>, width: Int }

pub const letter_height = 1000

const source: Str = embed "alphabet.txt"
const glyphs: Map<Char, Glyph> = read_glyphs(source)

pub fn glyph_for(character: Char) -> read Glyph? { glyphs.get(character) }

// This is for text that's known to be drawable, as a Message's words are.
pub fn glyph_of(character: Char) -> read Glyph {
  glyph_for(character) else panic("there's no glyph for this character")
}

// Whether this run is the stem of an I or a T, or the bar of an A or an H. Those cross the middle
// of their letters, where a broad zigzag would make an E of the I, a 4 of the A, or an M of the H.
pub fn is_slender(character: Char, run: Size) -> Bool {
  character is 'A' | 'H' | 'I' | 'T' and run == 1
}

// Whether this character is known by small parts, such as a flag, which one cottage could hide.
pub fn is_delicate(character: Char) -> Bool { character is '1' | 'J' | 'Y' | '+' }

fn read_glyphs(text: Str) -> Map<Char, Glyph> {
  var found = Map<Char, Glyph>()
  for line in text.lines() {
    if line.is_blank() or line.starts_with("//") { continue }
    runs = line[2..].split('|').list().map(run => run.words().list().map(read_corner))
    width = runs.flat_map(run => run.map(corner => corner.x)).max() else panic("a glyph is empty")
    found[Char(line[0])] = Glyph { runs, width }
  }

  found
}

fn read_corner(text: Str) -> Point {
  (x, some(y)) = text.cut(',') else panic("a corner has no comma")
  Point { x: read_tenths(x), y: read_tenths(y) }
}

fn read_tenths(text: Str) -> Int {
  tenths = text.to_float() else panic("a corner isn't made of numbers")
  (tenths * F64(letter_height / 10)).round().to_int() else panic("a corner is out of range")
}
