test "words are broken into the lines that let them be largest" {
  expect best_lines(["BACK", "IN", "FIVE", "MINUTES"]) == ["BACK IN", "FIVE", "MINUTES"]
  expect best_lines(["I", "DO"]) == ["I DO"]
  expect best_lines(["W".repeat(20)]) == ["W".repeat(16), "WWWW"]
}

test "a long word gets no gap in its middle, even if a line has room for all of it" {
  expect best_lines(["CONGRATULATIONS", "!".repeat(20)]).all(line => not line.contains("! !"))
}

// A wide word makes lines that are long enough for two pieces of a narrow one.
table Build | letter: Str {
  narrow    | "!"
  middling  | "1"
  wide      | "W"
}

type WordSize = Int where 1 <= it <= 24

// The space after a word may become the end of a line, and a line may end inside a long word.
test "the lines read back as the words, with spaces only between them" (
  shapes: [(Build, WordSize); 3],
) {
  words = shapes.map(((build, size)) => build.letter.repeat(size))
  typed = words.join(" ")
  var at = 0
  for line in best_lines(words) {
    expect typed[at..].starts_with(line)
    at += line.size
    if typed[at..].starts_with(" ") {
      at += 1
    } else {
      expect at == typed.size or line.words().list().last()?.size == 16
    }
  }

  expect at == typed.size
}
