// Messages and taboos for the tests to try. Generated text is mostly short, and much of it can't be
// walked, so these are made from the characters that he knows.
import random
import ./line_breaks
import ./message { Message }
import ./paper { Paper }
import ./taboo { Breadth, Direction, Taboo }

pub fn all_taboos() -> List<Taboo> {
  Direction.all.flat_map(direction => Breadth.all.map(breadth => Taboo { direction, breadth }))
}

// This asks Message, so that a character which is added to the alphabet is tried too.
pub fn walkable_characters() -> List<Text> {
  List.filled_by(128, code => "{Char(u8(code))}").filter(it => Message(it).rows == [[it]])
}

// The poster's lines, when this is typed.
pub fn lines_of(typed: Str, paper: Paper = :wide) -> List<Text> {
  line_breaks.lines_for(Message(typed).rows, paper)
}

// Up to the longest message that he'll walk, in anything from one word to a word for each letter.
// In half of them, some of the words start new rows.
pub fn random_text(seed: Int) -> Text {
  characters = walkable_characters()
  var dice = random.new(seed), typed = ""
  word_size = [1, 3, 5, 8, 100][dice.below(5)]
  gaps = [" ", " ", "\n", "   \n"][dice.below(4)]
  for _ in 0..=dice.below(56) {
    typed += characters[dice.below(characters.size)]
    if dice.below(word_size) == 0 { typed.push_char(Char(gaps[dice.below(gaps.size)])) }
  }

  typed
}

// The lines are broken for each paper in turn.
pub fn random_lines(seed: Int) -> List<Text> {
  lines_of(random_text(seed), paper: Paper.all[seed.floor_mod(3)])
}

expect all_taboos().size == 40 and walkable_characters().size >= 55
