// Decides which words go on each line of the poster. A journey depends on nothing else but a taboo.
import ./alphabet { letter_height }
import ./typesetting { height_of, widest, width_of }

// A word that's longer than this is broken across lines.
const longest_word = 16

// A typed row that has more characters than this continues below.
const longest_row = 20

// The words are as large as they can be in a space that's this many times as wide as it's high.
const ideal_shape = 2

// He keeps to the rows that were typed, unless there's only one.
pub fn lines_for(rows: [List<Text>]) -> List<Text> {
  if rows is [words] { return best_lines(words) }
  rows.flat_map(words => wrap(words, line => line.size <= longest_row))
}

fn best_lines(words: [Text]) -> List<Text> {
  // The widest measure comes first, so that a tie goes to the fullest first line.
  choices = List.filled_by(24, i => wrap(words, line => width_of(line) <= (27 - i) * letter_height))
  choices.min_by(lines => max(widest(lines), ideal_shape * height_of(lines)))
    else panic("there are measures to choose from")
}

fn wrap(words: [Text], fits: fn(Str) -> Bool) -> List<Text> {
  var lines = List<Text>()
  for word in words {
    for at, piece in word.bytes.chunks(longest_word).map(it => it.utf8_lossy()) {
      if at == 0 and lines.last() is some(line) and fits("{line} {piece}") {
        lines[lines.size - 1] += " {piece}"
      } else {
        lines.push(piece)
      }
    }
  }

  lines
}
