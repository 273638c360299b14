import ./samples { random_text }

expect Message("  back in\tFive ") == Message { rows: [["BACK", "IN", "FIVE"]] }
expect Message("") == Message {}
expect Message("Café straße, it’s late…").text() == "CAFE STRASSE, IT'S LATE..."
expect Message("e\u{301}te\u{301} 5\u{fe0f}\u{20e3}") == Message { rows: [["ETE", "5"]] }

test "what he can't draw is left out, and named once" {
  expect Message("南 go南 🦀!") == Message { rows: [["GO", "!"]], unknown: ["南", "🦀"] }
}

test "a struck-out sign or a raised digit isn't walked as the plain one" {
  expect Message("1 ≠ 2") == Message { rows: [["1", "2"]], unknown: ["≠"] }
  expect Message("10²") == Message { rows: [["10"]], unknown: ["²"] }
}

test "a raised or lowered letter is left out and named, even where it would do no harm" {
  expect Message("2º PISO") == Message { rows: [["2", "PISO"]], unknown: ["º"] }
  expect Message("20ºC") == Message { rows: [["20C"]], unknown: ["º"] }
  expect Message("2ⁿ") == Message { rows: [["2"]], unknown: ["ⁿ"] }
  expect Message("1ˢᵗ") == Message { rows: [["1"]], unknown: ["ˢ", "ᵗ"] }
  expect Message("ª") == Message { unknown: ["ª"] }
}

test "what's left out between two digits leaves one space" {
  expect Message("12·50") == Message { rows: [["12", "50"]], unknown: ["·"] }
  expect Message("5×3") == Message { rows: [["5", "3"]], unknown: ["×"] }
  expect Message(each("5*3", "5**3", "5 * 3")) == Message { rows: [["5", "3"]], unknown: ["*"] }
  expect Message("2º3ª") == Message { rows: [["2", "3"]], unknown: ["º", "ª"] }
}

test "anywhere else the gap closes, and a mark that he walks makes none" {
  expect ["5*A", "A*5", "Zoë", "Cake $5, 20% off", "1:30", "9-5", "3.50"].map(
    it => Message(it).text()
  ) == ["5A", "A5", "ZOE", "CAKE 5, 20 OFF", "1:30", "9-5", "3.50"]
}

test "a message is cut after 48 letters, not counting its spaces" {
  full = "ABCDEFGH ".repeat(6)
  expect not Message(full).is_cut_short
  expect Message(full + "I") == Message { rows: Message(full).rows, is_cut_short: true }
  expect Message("Z" + full).rows[0].last() == "ABCDEFG"
}

test "any line break starts a row, and a row with nothing to walk is dropped" {
  enter = each("\n", "\r\n", "\r", "\u{b}", "\u{c}", "\u{85}", "\u{2028}", "\u{2029}")
  expect Message(["", "back  in", " ", "南", "five", ""].join(enter))
    == Message { rows: [["BACK", "IN"], ["FIVE"]], unknown: ["南"] }
}

test "he takes six rows, not counting those that are dropped" {
  six = Message("A\n\nB\n南\nC\nD\nE\nF\n南\n")
  expect six.text() == "A B C D E F" and six.rows.size == 6 and not six.has_more_rows
  expect Message("A\nB\nC\nD\nE\nF\n" + "G".repeat(50))
    == Message { rows: six.rows, has_more_rows: true }
}

test "the 48 letters are for the whole message" {
  row = "W".repeat(16)
  expect Message("{row}\n".repeat(4)) == Message { rows: [[row], [row], [row]], is_cut_short: true }
  expect Message("{row}\n".repeat(7))
    == Message { rows: [[row], [row], [row]], is_cut_short: true, has_more_rows: true }
}

test "the text for a link reads back as the same rows" (typed: Text, seed: Int) {
  message = Message(typed + random_text(seed))
  expect Message(message.text(between_rows: "\n")) == Message { rows: message.rows }
}

test "whatever is typed, he can draw what's kept" (typed: Text) {
  words = Message(typed).rows.flat_map(row => row)
  expect words.sum(word => word.size) <= 48
  for word in words {
    expect not word.is_empty()
    for character in word.chars { expect glyph_for(character) is not none }
  }
}

// One of each kind of thing that can be typed, and what it's walked as by itself.
table Key    | typed: Str          | walked: Str | is_named: Bool {
  digit      | "5"                 | "5"         | false
  wide_digit | "３"                | "3"         | false
  keycap     | "7\u{fe0f}\u{20e3}" | "7"         | false
  letter     | "é"                 | "E"         | false
  point      | "."                 | "."         | false
  space      | " "                 | " "         | false
  enter      | "\n"                | "\n"        | false
  invisible  | "\u{200b}"          | ""          | false
  sign       | "×"                 | ""          | true
  raised     | "²"                 | ""          | true
}

fn is_digit_key(key: Key?) -> Bool { key is some(:digit | :wide_digit | :keycap) }

test "whatever five keys are typed, two digits are parted just where something named was between" {
  for number in 0..Key.all.size.pow(5) {
    keys = List.filled_by(5, at => Key.all[number / Key.all.size.pow(at) % Key.all.size])
    plainly = List.filled_by(5, at => {
      before = keys[..at].last_where(it => it.walked != "")
      after = keys[at..].first_where(it => it.walked != "")
      is_between_digits = is_digit_key(before) and is_digit_key(after)
      if keys[at].is_named and is_between_digits { " " } else { keys[at].walked }
    })

    message = Message(keys.map(it => it.typed).join(""))
    expect message.rows == Message(plainly.join("")).rows
    expect message.unknown == Set.of(keys.filter(it => it.is_named).map(it => "{it.typed}")).keys()
  }
}

test "no character in Unicode is named from between two digits that are then side by side" {
  set_time_limit(120s)
  for code in 0..=0x10ffff {
    character = Char.of(code) else continue
    message = Message("1{character}2")
    expect message.unknown.is_empty() or not message.text().contains("12")
  }
}

// Quotes and dashes may be straightened, so this makes them all alike.
fn without_typography(text: Str) -> List<Char> {
  text.chars.list().map(it => if `'‘’"“”-–—`.contains("{it}") { '-' } else { it })
}

test "every character in Unicode is either walked as what it is, or named" {
  for code in 0..=0x10ffff {
    character = Char.of(code) else continue
    message = Message("{character}")
    if message.rows.is_empty() {
      is_invisible = unicode.is_default_ignorable(character) or unicode.trim("{character}") == ""
      expect is_invisible or message.unknown == ["{character}"]
      continue
    }

    // Only a letter may lose a part of itself, and only a digit may become part of a number.
    walked = message.text()
    if not unicode.is_letter(character) {
      expect without_typography(walked)
        == without_typography(unicode.upper(unicode.nfkc("{character}")))
    }

    expect walked.parse_digits(10) == unicode.digit_value(character)

    // A letter that's walked has to be one that stands on the line.
    if unicode.is_letter(character) {
      expect unicode.category(character) is :uppercase_letter | :lowercase_letter
        | :titlecase_letter
    }
  }
}

// These are all that Unicode 17 decomposes to letters from A to Z as a superscript or a subscript.
const raised_or_lowered =
  "ªºʰʲʳʷʸˡˢˣᴬᴮᴰᴱᴳᴴᴵᴶᴷᴸᴹᴺᴼᴾᴿᵀᵁᵂᵃᵇᵈᵉᵍᵏᵐᵒᵖᵗᵘᵛᵢᵣᵤᵥᶜᶠᶻⁱⁿ" + "ₐₑₒₓₕₖₗₘₙₚₛₜ℠™ⱼⱽ\u{a7f1}ꟲꟳꟴ𐞥🅪🅫🅬"

test "every raised or lowered letter is named, with or without a mark on it" {
  (character, mark) = (each(raised_or_lowered.chars.list()), each("", "\u{301}", "\u{fe0f}"))
  expect Message("2{character}{mark}C")
    == Message { rows: [["2C"]], unknown: ["{character}{mark}"] }
}
