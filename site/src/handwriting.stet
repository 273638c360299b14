// Writes text in crayon, with no regard for the taboo. It's drawn, and not set in a font,
// so that a saved poster looks the same everywhere.
import random
import ./alphabet { letter_height }
import ./crayons
import ./geometry { Point }
import ./scene { Group, Shape, number }
import ./tally { are_decoration }

// How much of a line is to the left of the place where it's written.
pub table Anchor | part: F64 {
  start          | 0.0
  middle         | 0.5
  end            | 1.0
}

// `size` is the height of a capital. A sentence that would run past `measure` starts a new line.
pub data Hand {
  size: F64,
  color: Literal = crayons.black,
  anchor: Anchor = :start,
  measure: F64? = none,
}

const letter_gap = 240
const space_width = 260
const line_height = 1500

// The path is in fiftieths of a capital's height, which keeps a saved poster small.
const path_unit = 20

// `y` is the top of the first line's capitals.
pub fn Hand.write(self, text: Str, x: F64, y: F64, name: Literal? = none) -> Shape {
  claim result is :group(it) and it.name == name and it.label == text and are_decoration(it.shapes)

  scale = @size * F64(path_unit) / F64(letter_height)
  lines = @sentence_lines(text)
  left = x - @width_of(lines[0]) * @anchor.part
  outlines = List.filled_by(lines.size, row => {
    indent = F64(length_of(lines[0]) - length_of(lines[row])) * @anchor.part
    outline_of(lines[row], Point {
      x: indent.to_int() else panic("a line is too long"),
      y: row * line_height,
    })
  })

  :group(Group {
    shapes: [crayons.line(outlines.join(""), @color, width: 6.8)],
    name,
    label: text,
    transform: "translate({number(left)} {number(y)}) scale({number(scale, places: 4)})",
  })
}

pub fn Hand.width_of(self, text: Str) -> F64 { F64(length_of(text)) * @size / F64(letter_height) }

// How far the last line is below the first.
pub fn Hand.drop_of(self, text: Str) -> F64 {
  F64((@sentence_lines(text).size - 1) * line_height) * @size / F64(letter_height)
}

fn Hand.sentence_lines(self, text: Str) -> List<Text> {
  measure = @measure else return [text]
  var lines = List<Text>()
  for sentence in text.replace(". ", ".\n").split('\n') {
    if lines.last() is some(line) and @width_of("{line} {sentence}") <= measure {
      lines[lines.size - 1] += " {sentence}"
    } else {
      lines.push(sentence)
    }
  }

  lines
}

fn length_of(text: Str) -> Int { text.chars.list().sum(advance_of) - letter_gap }

fn advance_of(character: Char) -> Int {
  letter_gap + if character == ' ' { space_width } else { alphabet.glyph_of(character).width }
}

fn outline_of(text: Str, start: Point) -> Text {
  var outline = "", x = start.x, wobble = random.new(text.size)
  for character in text.chars {
    if character != ' ' {
      drop = wobble.between(-45, 45)
      for run in alphabet.glyph_of(character).runs {
        outline += path_through(run.corners.map(it => it.moved(x, start.y + drop)))
      }
    }

    x += advance_of(character)
  }

  outline
}

fn path_through(corners: [Point]) -> Text {
  "M" + corners.map(it => "{it.x / path_unit} {it.y / path_unit}").join(" ")
}

test "what's drawn is what the label says" {
  :group(group) = Hand { size: 10.0 }.write("17", 0.0, 0.0) else panic("it's a group")
  [:path(outline, _)] = group.shapes else panic("it's one path")

  // Each letter wobbles up or down, so this reads just the x of each corner.
  corners = outline.replace("M", " ").words().list().chunks(2).map(it => "{it[0]}")
  expect group.label == "17" and corners.join(" ") == "0 21 21 21 21 21 3 21 42 54 84 64"
}

expect outline_of("- -", Point { x: 0, y: 0 }).split('M').list().size == 3
expect Hand { size: 10.0 }.width_of("T T") == 7.0 + 2.4 + 2.6 + 2.4 + 7.0

test "a sentence that doesn't fit starts a new line" {
  hand = Hand { size: 10.0, measure: 60.0 }
  expect hand.sentence_lines("Go. Go. Go on.") == ["Go. Go.", "Go on."]
  expect hand.drop_of("Go. Go. Go on.") == 15.0 and hand.drop_of("Go. Go.") == 0.0
}
