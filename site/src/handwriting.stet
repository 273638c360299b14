// Writes a line of text in crayon, with no regard for the taboo. It's drawn, and not set in a font,
// so that a saved poster looks the same everywhere.
import random
import ./alphabet { letter_height }
import ./crayons
import ./geometry { Point }
import ./scene { Group, Shape, number }
import ./tally { are_decoration }

// How much of a line is to the left of the place where it's written.
pub table Anchor | part: F64 {
  start          | 0.0
  middle         | 0.5
  end            | 1.0
}

// `size` is the height of a capital.
pub data Hand { size: F64, color: Literal = crayons.black, anchor: Anchor = :start }

const letter_gap = 240
const space_width = 260

// The path is in fiftieths of a capital's height, which keeps a saved poster small.
const path_unit = 20

// `y` is the top of the capitals.
pub fn Hand.write(self, text: Str, x: F64, y: F64, name: Literal? = none) -> Shape {
  claim result is :group(it) and it.name == name and it.label == text and are_decoration(it.shapes)

  scale = @size * F64(path_unit) / F64(letter_height)
  left = x - @width_of(text) * @anchor.part
  :group(Group {
    shapes: [crayons.line(outline_of(text), @color, width: 6.8)],
    name,
    label: text,
    transform: "translate({number(left)} {number(y)}) scale({number(scale, places: 4)})",
  })
}

pub fn Hand.width_of(self, text: Str) -> F64 {
  F64(text.chars.list().sum(advance_of) - letter_gap) * @size / F64(letter_height)
}

fn advance_of(character: Char) -> Int {
  letter_gap + if character == ' ' { space_width } else { alphabet.glyph_of(character).width }
}

fn outline_of(text: Str) -> Text {
  var outline = "", x = 0, wobble = random.new(text.size)
  for character in text.chars {
    if character != ' ' {
      drop = wobble.between(-45, 45)
      for run in alphabet.glyph_of(character).runs {
        outline += path_through(run.map(it => it.moved(x, drop)))
      }
    }

    x += advance_of(character)
  }

  outline
}

fn path_through(corners: [Point]) -> Text {
  "M" + corners.map(it => "{it.x / path_unit} {it.y / path_unit}").join(" ")
}

test "what's drawn is what the label says" {
  :group(group) = Hand { size: 10.0 }.write("17", 0.0, 0.0) else panic("it's a group")
  [:path(outline, _)] = group.shapes else panic("it's one path")

  // Each letter wobbles up or down, so this reads just the x of each corner.
  corners = outline.replace("M", " ").words().list().chunks(2).map(it => "{it[0]}")
  expect group.label == "17" and corners.join(" ") == "0 12 12 0 25 37 67 47"
}

expect outline_of("- -").split('M').list().size == 3
expect Hand { size: 10.0 }.width_of("T T") == 7.0 + 2.4 + 2.6 + 2.4 + 7.0
