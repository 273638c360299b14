import ./message { Message }
import ./samples { lines_of, random_text }

test "on wide paper, words are broken to fit the smallest box that is twice as wide as it is high" {
  expect wide_lines(["BACK", "IN", "FIVE", "MINUTES"]) == ["BACK IN", "FIVE", "MINUTES"]
  expect wide_lines(["I", "DO"]) == ["I DO"]
  expect wide_lines(["W".repeat(20)]) == ["W".repeat(16), "WWWW"]
}

test "a long word gets no gap in its middle, even if a line has room for all of it" {
  expect wide_lines(["CONGRATULATIONS", "!".repeat(20)]).all(line => not line.contains("! !"))
}

// A wide word makes lines that are long enough for two pieces of a narrow one.
table Build | letter: Str {
  narrow    | "!"
  middling  | "1"
  wide      | "W"
}

type WordSize = Int where 1 <= it <= 24

// The space after a word may become the end of a line, and a line may end inside a long word.
test "the lines read back as the words, with spaces only between them" (
  shapes: [(Build, WordSize); 3],
  paper: Paper,
) {
  words = shapes.map(((build, size)) => build.letter.repeat(size))
  typed = words.join(" ")
  var at = 0
  for line in lines_for([words], paper) {
    expect typed[at..].starts_with(line)
    at += line.size
    if typed[at..].starts_with(" ") {
      at += 1
    } else {
      expect at == typed.size or line.words().list().last()?.size == 16
    }
  }

  expect at == typed.size
}

test "typed rows are kept, where he would have broken one row elsewhere" {
  expect lines_of("Gone to lunch.\nBack at 1:30") == ["GONE TO LUNCH.", "BACK AT 1:30"]
  expect lines_of("Gone to lunch. Back at 1:30") == ["GONE TO", "LUNCH. BACK", "AT 1:30"]
  expect lines_of("I\nDO") == ["I", "DO"]
}

test "a row of over 20 characters continues below, from the last space that fits" {
  expect lines_of("BACK  IN  FIVE  MINUTES\nHONEST") == ["BACK IN FIVE MINUTES", "HONEST"]
  expect lines_of("BACK IN FIVE MINUTES!\nHONEST") == ["BACK IN FIVE", "MINUTES!", "HONEST"]
  expect lines_of("PLEASE KNOCK AND WAIT OUTSIDE\nTHANKS")
    == ["PLEASE KNOCK AND", "WAIT OUTSIDE", "THANKS"]
}

test "a continuation doesn't count toward the six rows" {
  expect lines_of("PLEASE KNOCK AND WAIT OUTSIDE\nB\nC\nD\nE\nF")
    == ["PLEASE KNOCK AND", "WAIT OUTSIDE", "B", "C", "D", "E", "F"]
}

test "a word of over 16 letters is broken, even in a row that has room for it" {
  expect lines_of("A MISUNDERSTANDINGS\nOK") == ["A MISUNDERSTANDING", "S", "OK"]
}

test "he chooses the breaks whenever just one row is left" {
  expect lines_of("BACK IN FIVE MINUTES" + each("\n", "\n南")) == ["BACK IN", "FIVE", "MINUTES"]
  expect lines_of("WWWW ".repeat(12) + "\nTOO LATE") == lines_of("WWWW ".repeat(12))
}

// This follows the rule a character at a time. It's for rows with no word that has to be broken.
fn continued(row: Str) -> List<Text> {
  if row.size <= 20 { return [row] }
  space = row[..21].find_last(' ') else panic("no word is that long")
  ["{row[..space]}"] + continued(row[space + 1..])
}

test "typed rows are never joined, and are only broken as the rule says" (seed: Int, paper: Paper) {
  rows = Message("GO\n" + random_text(seed)).rows
  lines = lines_for(rows, paper)
  expect lines.all(line => line.size <= 20 and line.words().list().all(it => it.size <= 16))
  expect lines.join("").replace(" ", "") == rows.flat_map(row => row).join("")
  if rows.all(row => row.all(word => word.size <= 16)) {
    expect lines == rows.flat_map(row => continued(row.join(" ")))
  }
}

fn scale_of(lines: [Text], paper: Paper) -> Int {
  framing.fit(typesetting.lay_out(lines, Taboo {}), paper.meadow()).scale
}

test "on tall paper, he breaks one row into more lines than on wide, with larger letters" {
  typed = "HAPPY BIRTHDAY MARY ANN LOVE FROM TOM"
  (wide, tall) = (lines_of(typed), lines_of(typed, paper: :tall))
  expect wide == ["HAPPY", "BIRTHDAY", "MARY ANN LOVE", "FROM TOM"]
  expect lines_of(wide.join("\n"), paper: :tall) == wide
  expect tall.size >= 5 and scale_of(tall, :tall) > scale_of(wide, :tall)
}

// The scale at which any lines of this width and number would fit, even with a bracket in the first
// and a comma in the last. He isn't asked to gain more by leaving a lone comma on the top line.
fn assured_scale(lines: [Text], paper: Paper) -> Int {
  meadow = paper.meadow()
  min(
    (meadow.right - meadow.left) * framing.parts / (widest(lines) + 3191),
    (meadow.bottom - meadow.top) * framing.parts / (height_of(lines) + 2350),
  )
}

test "on square and tall paper, no other breaks would leave room for larger letters" (seed: Int) {
  paper = each(Paper.square, :tall)
  all_words = Message(random_text(seed)).rows.flat_map(row => row)
  words = all_words[..min(6, all_words.size)].map(it => "{it.first_bytes(16)}")
  chosen = scale_of(lines_for([words], paper), paper)
  for breaks in 0..2.pow(words.size - 1) {
    var typed = copy words[0]
    for i, word in words[1..] {
      typed += if (breaks >> i) % 2 == 1 { "\n{word}" } else { " {word}" }
    }

    expect assured_scale(typed.lines().map(it => "{it}"), paper) <= chosen
  }
}
