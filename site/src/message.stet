// Turns what someone typed into rows of words that he can walk.
import unicode
import ./alphabet { glyph_for }

// Any more than this would be too small to read on the poster.
pub const most_letters = 48

pub const most_rows = 6

// `rows` has the words of each row that was typed. `unknown` has each character that was left out
// because he can't draw it.
pub data Message {
  rows: List<List<Text>> = [],
  unknown: List<Text> = [],
  is_cut_short: Bool = false,
  has_more_rows: Bool = false,
}

pub fn Message.new(typed: Str) -> Message {
  claim result.rows.size <= 6 and result.rows.sum(row => row.sum(word => word.size)) <= 48
  claim every row in result.rows {
    row.size > 0 and every word in row { word.size > 0 }
  }

  var unknown = List<Text>(), rows = List<List<Text>>()
  for typed_row in unicode.split_where(typed, is_line_break) {
    words = walkable_words(typed_row, edit unknown)
    if not words.is_empty() { rows.push(words) }
  }

  var message = Message { unknown, has_more_rows: rows.size > most_rows }, room = most_letters
  for words in rows[..min(most_rows, rows.size)] {
    invariant room >= 0 and message.rows.sum(it => it.sum(word => word.size)) + room == most_letters

    var row = List<Text>()
    spec room_for_row = room
    for word in words {
      invariant room >= 0 and row.sum(it => it.size) + room == room_for_row
      invariant every it in row { it.size > 0 }

      kept = word.first_bytes(room)
      if kept.size < word.size { message.is_cut_short = true }
      if not kept.is_empty() { row.push(kept) }
      room -= kept.size
    }

    if not row.is_empty() { message.rows.push(row) }
  }

  message
}

// A title has a space between its rows, and a link has a line break.
pub fn Message.text(self, between_rows: Str = " ") -> Text {
  @rows.map(row => row.join(" ")).join(between_rows)
}

// Pasted text may have any of these.
fn is_line_break(character: Char) -> Bool {
  character is '\n'..='\r' | '\u{85}' | '\u{2028}' | '\u{2029}'
}

fn walkable_words(typed_row: Str, edit unknown: List<Text>) -> List<Text> {
  var words = List<Text>()
  for typed_word in unicode.words(typed_row) {
    var word = "", has_gap = false
    for character in unicode.graphemes(typed_word) {
      capitals = capitals_for(character) else {
        if not unknown.has(character) { unknown.push(character) }
        has_gap = true
        continue
      }

      // An invisible character neither makes a gap nor closes one.
      if capitals.is_empty() { continue }
      if has_gap and would_join_numbers(word, capitals) { words.push(replace(edit word, "")) }
      word += capitals
      has_gap = false
    }

    if not word.is_empty() { words.push(word) }
  }

  words
}

// Whoever gets the poster isn't told what was left out, and would read 12·50 as 1250.
fn would_join_numbers(before: Str, after: Str) -> Bool {
  before.bytes.last() is some('0'..='9') and after.bytes.first() is some('0'..='9')
}

// Accents are dropped, and one character may need several capitals, as ß does.
fn capitals_for(character: Str) -> Text? {
  if character.chars.list().any(is_set_apart) { return none }

  var capitals = ""
  for part in unicode.upper(unicode.nfkd(character)).chars {
    if is_ornament(part, capitals) or unicode.is_default_ignorable(part) { continue }
    if glyph_for(plain_form(part)) is none { return none }
    capitals.push_char(plain_form(part))
  }

  capitals
}

// A raised, lowered or circled number, or a raised or lowered letter. Its plain form would run into
// the number beside it, and turn 10² into 102, or 2º into 2O.
fn is_set_apart(character: Char) -> Bool {
  unicode.category(character) is :other_number | :modifier_letter
    or character is 'ª' | 'º' | '℠' | '™' | '🅪'..='🅬'
}

// An accent on a letter can go, and so can the frame of a keycap. The stroke through ≠ can't.
fn is_ornament(part: Char, written_on: Str) -> Bool {
  base = written_on.bytes.last() else return false
  kind = unicode.mark_category(part) else return false
  base is 'A'..='Z' or kind == :enclosing_mark
}

// A phone types these by itself, in place of the plain ones.
fn plain_form(character: Char) -> Char {
  match character {
    '‘' | '’' => '\''
    '“' | '”' => '"'
    '–' | '—' => '-'
    else => character
  }
}
