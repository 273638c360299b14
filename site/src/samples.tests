// Messages, taboos, trips and moments for the tests to try. Generated text is mostly short, and
// much of it can't be walked, so these are made from the characters that he knows.
import random
import ./line_breaks
import ./message { Message }
import ./paper { Paper }
import ./taboo { Breadth, Direction, Taboo }
import ./trip { Trip }

pub fn all_taboos() -> List<Taboo> {
  Direction.all.flat_map(direction => Breadth.all.map(breadth => Taboo { direction, breadth }))
}

// This asks Message, so that a character which is added to the alphabet is tried too.
pub fn walkable_characters() -> List<Text> {
  List.filled_by(128, code => "{Char(u8(code))}").filter(it => Message(it).rows == [[it]])
}

// The poster's lines, when this is typed.
pub fn lines_of(typed: Str, paper: Paper = :wide) -> List<Text> {
  line_breaks.lines_for(Message(typed).rows, paper)
}

// Up to the longest message that he'll walk, in anything from one word to a word for each letter.
// In half of them, some of the words start new rows.
pub fn random_text(seed: Int) -> Text {
  characters = walkable_characters()
  var dice = random.new(seed), typed = ""
  word_size = [1, 3, 5, 8, 100][dice.below(5)]
  gaps = [" ", " ", "\n", "   \n"][dice.below(4)]
  for _ in 0..=dice.below(56) {
    typed += characters[dice.below(characters.size)]
    if dice.below(word_size) == 0 { typed.push_char(Char(gaps[dice.below(gaps.size)])) }
  }

  typed
}

// The lines are broken for each paper in turn.
pub fn random_lines(seed: Int) -> List<Text> {
  lines_of(random_text(seed), paper: Paper.all[seed.floor_mod(3)])
}

// Each taboo gets a message of its own.
pub fn sample_trip(number: Int) -> Trip { Trip(random_lines(number), all_taboos()[number]) }

// The messages that are the widest, the tallest and the longest to walk.
pub fn extreme_trips() -> List<Trip> {
  ["W".repeat(48), "W ".repeat(48), "WWWWWWW ".repeat(7), "#".repeat(48), "."].flat_map(text => {
    [Direction.south, :east].map(direction => Trip(lines_of(text), Taboo {
      direction,
      breadth: :insufferable,
    }))
  })
}

// When he's furthest in each direction, and when the moon rises, passes and sets over the furthest
// houses.
pub fn extreme_moments(walked: Trip) -> List<Int> {
  var moments = [0, walked.end() + 1].list()
  houses = walked.timetable.filter(it => it.leg.ends_at_house)
  for (east, south) in [(1, 0), (-1, 0), (0, 1), (0, -1)] {
    if walked.timetable.max_by(it => it.leg.to.x * east + it.leg.to.y * south) is some(furthest) {
      moments.push(furthest.walk.until)
    }

    if houses.max_by(it => it.leg.to.x * east + it.leg.to.y * south)?.night is some(night) {
      moments.extend([night.from + 5, (night.from + night.until) / 2, night.until - 5])
    }
  }

  moments
}

expect all_taboos().size == 40 and walkable_characters().size >= 55
