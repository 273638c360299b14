expect Message("  back in\tFive ") == Message { words: ["BACK", "IN", "FIVE"] }
expect Message("") == Message {}
expect Message("Café straße, it’s late…").text() == "CAFE STRASSE, IT'S LATE..."
expect Message("e\u{301}te\u{301} 5\u{fe0f}\u{20e3}") == Message { words: ["ETE", "5"] }

test "what he can't draw is left out, and named once" {
  expect Message("南 go南 🦀!") == Message { words: ["GO", "!"], unknown: ["南", "🦀"] }
}

test "a struck-out sign or a raised digit isn't walked as the plain one" {
  expect Message("1 ≠ 2") == Message { words: ["1", "2"], unknown: ["≠"] }
  expect Message("10²") == Message { words: ["10"], unknown: ["²"] }
}

test "a message is cut after 48 letters, not counting its spaces" {
  full = "ABCDEFGH ".repeat(6)
  expect not Message(full).is_cut_short
  expect Message(full + "I") == Message { words: Message(full).words, is_cut_short: true }
  expect Message("Z" + full).words.last() == "ABCDEFG"
}

test "whatever is typed, he can draw what's kept" (typed: Text) {
  words = Message(typed).words
  expect words.sum(word => word.size) <= 48
  for word in words {
    expect not word.is_empty()
    for character in word.chars { expect glyph_for(character) is not none }
  }
}

// Quotes and dashes may be straightened, so this makes them all alike.
fn without_typography(text: Str) -> List<Char> {
  text.chars.list().map(it => if `'‘’"“”-–—`.contains("{it}") { '-' } else { it })
}

test "every character in Unicode is either walked as what it is, or named" {
  for code in 0..=0x10ffff {
    character = Char.of(code) else continue
    message = Message("{character}")
    if message.words.is_empty() {
      is_invisible = unicode.is_default_ignorable(character) or unicode.trim("{character}") == ""
      expect is_invisible or message.unknown == ["{character}"]
      continue
    }

    // Only a letter may lose a part of itself, and only a digit may become part of a number.
    walked = message.text()
    if not unicode.is_letter(character) {
      expect without_typography(walked)
        == without_typography(unicode.upper(unicode.nfkc("{character}")))
    }

    expect walked.parse_digits(10) == unicode.digit_value(character)
  }
}
