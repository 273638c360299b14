import ./message { Message }
import ./taboo { Breadth, Direction, Taboo }
import ./trip { Trip }

test "words are broken into the lines that let them be largest" {
  expect best_lines(["BACK", "IN", "FIVE", "MINUTES"]) == ["BACK IN", "FIVE", "MINUTES"]
  expect best_lines(["I", "DO"]) == ["I DO"]
  expect best_lines(["W".repeat(20)]) == ["W".repeat(16), "WWWW"]
}

test "no words make no course" {
  layout = lay_out([])
  expect layout.course.strokes.is_empty() and layout.width == 0 and layout.height == 0
}

test "he walks up to a T, lifts the crayon between its strokes, and steps aside" {
  strokes = lay_out(["T"]).course.strokes
  expect strokes.map(it => it.is_drawn) == [false, true, false, true, false]
}

test "every stroke of every letter is drawn, in order and in its own shape" (typed: Text) {
  words = Message(typed + " quick").words
  layout = lay_out(words)
  expect layout.letters == words.join("").chars.list()

  for index, letter in layout.letters {
    drawn = layout.course.strokes.filter(it => it.letter == index and it.is_drawn)
    var count = 0
    for run in glyph_of(letter).runs {
      for i in 1..run.size {
        ideal_end = drawn[count].from.moved(run[i].x - run[i - 1].x, run[i].y - run[i - 1].y)
        expect drawn[count].to.distance_to(ideal_end) < 65
        count += 1
      }
    }

    expect count == drawn.size
  }
}

test "each letter is clear to the right of the one before, or below it" (typed: Text) {
  drawn = lay_out(Message("Wim " + typed).words).course.strokes.filter(it => it.is_drawn)
  for a in drawn {
    for b in drawn.filter(it => it.letter == a.letter + 1) {
      expect b.to.x - a.to.x > 400 or b.to.y - a.to.y > 400
    }
  }
}

test "he doesn't come to rest in front of a house, where it couldn't be counted" {
  taboo = Taboo { direction: Direction.all[each(0..8)], breadth: Breadth.all[each(0..5)] }
  for letter in "ABCDEFGHIJKLMNOPQRSTUVWXYZ0123456789.!?'".chars {
    walked = Trip(["{letter}"], taboo)
    end = walked.layout.course.end

    // He and his crayon fill the space above his feet, from a little west of the crayon's tip.
    expect walked.journey.houses().all(it => it.x < end.x - 150 or it.y > end.y)
  }
}
