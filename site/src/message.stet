// Turns what someone typed into words that he can walk.
import unicode
import ./alphabet { glyph_for }

// Any more than this would be too small to read on the poster.
pub const most_letters = 48

// `unknown` has each character that was left out because he can't draw it.
pub data Message { words: List<Text> = [], unknown: List<Text> = [], is_cut_short: Bool = false }

pub fn Message.new(typed: Str) -> Message {
  var message = Message {}, room = most_letters
  for typed_word in unicode.words(typed) {
    var word = ""
    for character in unicode.graphemes(typed_word) {
      if capitals_for(character) is some(capitals) {
        word += capitals
      } else if not message.unknown.has(character) {
        message.unknown.push(character)
      }
    }

    kept = word.first_bytes(room)
    if kept.size < word.size { message.is_cut_short = true }
    if not kept.is_empty() { message.words.push(kept) }
    room -= kept.size
  }

  message
}

pub fn Message.text(self) -> Text { @words.join(" ") }

// Accents are dropped, and one character may need several capitals, as ß does.
fn capitals_for(character: Str) -> Text? {
  var capitals = ""
  for part in unicode.upper(unicode.nfkd(character)).chars {
    if unicode.mark_category(part) is not none or unicode.is_default_ignorable(part) { continue }
    if glyph_for(plain_form(part)) is none { return none }
    capitals.push_char(plain_form(part))
  }

  capitals
}

// A phone types these by itself, in place of the plain ones.
fn plain_form(character: Char) -> Char {
  match character {
    '‘' | '’' => '\''
    '“' | '”' => '"'
    '–' | '—' => '-'
    else => character
  }
}
