// Decides which words go on each line of the poster. That goes by the typed rows and the paper, and
// never by the taboo or the pace.
import ./alphabet { letter_height }
import ./framing
import ./paper { Paper }
import ./taboo { Taboo }
import ./typesetting { height_of, widest, width_of }

// A word that's longer than this is broken across lines.
const longest_word = 16

// A typed row that has more characters than this continues below.
const longest_row = 20

// On wide paper, he tries each whole measure for a line between these, in letters' heights. A link
// doesn't hold the breaks, so a change to these or to `ideal_shape` would change its journey.
const widest_measure = 27
const narrowest_measure = 4

// He picks the lines that fit the smallest box that's this many times as wide as it's high.
const ideal_shape = 2

// He keeps to the rows that were typed, unless there's only one.
pub fn lines_for(rows: [List<Text>], paper: Paper) -> List<Text> {
  if rows is [words] {
    return if paper == :wide { wide_lines(words) } else { largest_lines(words, paper) }
  }

  rows.flat_map(words => wrap(words, line => line.size <= longest_row))
}

fn wide_lines(words: [Text]) -> List<Text> {
  // The widest measure comes first, so that a tie goes to the fullest first line.
  var choices = List<List<Text>>()
  for measure in reverse narrowest_measure..=widest_measure {
    choices.push(wrap(words, line => width_of(line) <= measure * letter_height))
  }

  choices.min_by(lines => max(widest(lines), ideal_shape * height_of(lines)))
    else panic("there are measures to choose from")
}

// Tries narrower and narrower lines, until the widest can't be broken. A tie goes to the first.
fn largest_lines(words: [Text], paper: Paper) -> List<Text> {
  var choices = List<List<Text>>(), too_wide = Int.max_value()
  loop {
    lines = wrap(words, line => width_of(line) < too_wide)
    if widest(lines) >= too_wide { break }
    too_wide = widest(lines)
    choices.push(lines)
  }

  // Letters are the same size under every taboo, so any one will do.
  choices.min_by(lines => -framing.fit(typesetting.lay_out(lines, Taboo {}), paper.meadow()).scale)
    else panic("there are lines to choose from")
}

fn wrap(words: [Text], fits: fn(Str) -> Bool) -> List<Text> {
  var lines = List<Text>()
  for word in words {
    for at, piece in word.bytes.chunks(longest_word).map(it => it.utf8_lossy()) {
      if at == 0 and lines.last() is some(line) and fits("{line} {piece}") {
        lines[lines.size - 1] += " {piece}"
      } else {
        lines.push(piece)
      }
    }
  }

  lines
}
