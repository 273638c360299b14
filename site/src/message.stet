// Turns what someone typed into words that he can walk.
import unicode
import ./alphabet { glyph_for }

// Any more than this would be too small to read on the poster.
pub const most_letters = 48

// `unknown` has each character that was left out because he can't draw it.
pub data Message { words: List<Text> = [], unknown: List<Text> = [], is_cut_short: Bool = false }

pub fn Message.new(typed: Str) -> Message {
  var message = Message {}, room = most_letters
  for typed_word in unicode.words(typed) {
    var word = ""
    for character in unicode.graphemes(typed_word) {
      if capitals_for(character) is some(capitals) {
        word += capitals
      } else if not message.unknown.has(character) {
        message.unknown.push(character)
      }
    }

    kept = word.first_bytes(room)
    if kept.size < word.size { message.is_cut_short = true }
    if not kept.is_empty() { message.words.push(kept) }
    room -= kept.size
  }

  message
}

pub fn Message.text(self) -> Text { @words.join(" ") }

// Accents are dropped, and one character may need several capitals, as ß does.
fn capitals_for(character: Str) -> Text? {
  // A number such as ² would run into the one beside it, and turn 10² into 102.
  if character.chars.list().any(it => unicode.category(it) == :other_number) { return none }

  var capitals = ""
  for part in unicode.upper(unicode.nfkd(character)).chars {
    if is_ornament(part, capitals) or unicode.is_default_ignorable(part) { continue }
    if glyph_for(plain_form(part)) is none { return none }
    capitals.push_char(plain_form(part))
  }

  capitals
}

// An accent on a letter can go, and so can the frame of a keycap. The stroke through ≠ can't.
fn is_ornament(part: Char, written_on: Str) -> Bool {
  base = written_on.bytes.last() else return false
  kind = unicode.mark_category(part) else return false
  base is 'A'..='Z' or kind == :enclosing_mark
}

// A phone types these by itself, in place of the plain ones.
fn plain_form(character: Char) -> Char {
  match character {
    '‘' | '’' => '\''
    '“' | '”' => '"'
    '–' | '—' => '-'
    else => character
  }
}
