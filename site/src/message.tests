expect Message("  back in\tFive ") == Message { words: ["BACK", "IN", "FIVE"] }
expect Message("") == Message {}
expect Message("Café straße, it’s late…").text() == "CAFE STRASSE, IT'S LATE..."

test "what he can't draw is left out, and named once" {
  expect Message("南 go南 🦀!") == Message { words: ["GO", "!"], unknown: ["南", "🦀"] }
}

test "a struck-out sign or a raised digit isn't walked as the plain one" {
  expect Message("1 ≠ 2") == Message { words: ["1", "2"], unknown: ["≠"] }
  expect Message("10²") == Message { words: ["10"], unknown: ["²"] }
}

test "a message is cut after 48 letters, not counting its spaces" {
  full = "ABCDEFGH ".repeat(6)
  expect not Message(full).is_cut_short
  expect Message(full + "I") == Message { words: Message(full).words, is_cut_short: true }
  expect Message("Z" + full).words.last() == "ABCDEFG"
}

test "whatever is typed, he can draw what's kept" (typed: Text) {
  words = Message(typed).words
  expect words.sum(word => word.size) <= 48
  for word in words {
    expect not word.is_empty()
    for character in word.chars { expect glyph_for(character) is not none }
  }
}
