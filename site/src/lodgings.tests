// How small a cottage can be in a saved picture, which has two pixels to each of the paper's units.
import ./bounds { bounds_of }
import ./framing
import ./geometry { Point }
import ./paper { Paper }
import ./player { Player }
import ./samples { all_taboos, lines_of, walkable_characters }
import ./svg_file
import ./taboo { Taboo }
import ./trip { Trip }
import ./typesetting

// The least width or height of any of the first so many cottages, on the smallest plot, in the
// ground's units.
fn least_size(count: Int) -> F64 {
  plot = Plot { middle: Point { x: 0, y: 0 }, width: 160 }
  sizes = List.filled_by(count, seed => {
    marks = Player(svg_file.write("", [house_on(plot, 0, seed)], :wide, 1)).still()
    house = bounds_of(marks.flat_map(it => it.corners()))
    min(house.width(), house.height())
  })

  sizes.min() else panic("there are some cottages")
}

const most_nights = 2000

// No row is longer than 20, and he goes furthest past the first and the last. No message makes more
// than ten rows, since each one past the six that were typed takes ten more letters.
fn largest_signs(character: Str) -> List<Text> {
  longest = "{character.repeat(16)} {character.repeat(3)}"
  [
    "{longest}\n{character}\n{longest}",
    "{"{character} ".repeat(11)}\n".repeat(4) + "{character}\n{character}",
    character.repeat(48),
  ]
}

test "the smallest cottage is 7 pixels across at the scale of any character's largest signs" {
  size = least_size(most_nights)
  for character in walkable_characters() {
    for typed in largest_signs(character) {
      for paper in Paper.all {
        layout = typesetting.lay_out(lines_of(typed, paper: paper), Taboo {})
        scale = F64(framing.fit(layout, paper.meadow()).scale) / F64(framing.parts)
        expect 2.0 * scale * size >= 7.0
      }
    }
  }
}

test "no character's largest signs have more cottages than were measured" {
  taboo = each(all_taboos().filter(it => it.breadth == :insufferable))
  for character in walkable_characters() {
    for typed in largest_signs(character) {
      expect Trip(lines_of(typed), taboo).journey.nights() <= most_nights
    }
  }
}
