import ./course { Stroke }
import ./detour
import ./message
import ./samples { all_taboos, lines_of, random_lines, walkable_characters }
import ./taboo { Taboo }
import ./trip { Trip }

test "no words make no course" {
  layout = lay_out([], Taboo {})
  expect layout.course.strokes.is_empty() and layout.width == 0 and layout.height == 0
}

test "he walks up to a T, lifts the crayon between its strokes, and steps aside" {
  strokes = lay_out(["T"], Taboo {}).course.strokes
  expect strokes.map(it => it.is_drawn) == [false, true, false, true, false]
}

// Whether these strokes begin by taking the same steps as the run, give or take the letter's tilt.
fn traces(strokes: [Stroke], run: [Point]) -> Bool {
  for i in 1..run.size {
    ideal_end = strokes[i - 1].from.moved(run[i].x - run[i - 1].x, run[i].y - run[i - 1].y)
    if strokes[i - 1].to.distance_to(ideal_end) >= 65 { return false }
  }

  true
}

fn expect_every_stroke(lines: [Text], taboo: Taboo) {
  layout = lay_out(lines, taboo)
  expect layout.letters == lines.join("").replace(" ", "").chars.list()

  for index, letter in layout.letters {
    drawn = layout.course.strokes.filter(it => it.letter == index and it.is_drawn)
    var count = 0, start = glyph_of(letter).runs[0].corners[0]
    for usual in glyph_of(letter).runs.map(it => it.corners) {
      run = if traces(drawn[count..], usual) { usual } else { usual.reversed() }
      expect traces(drawn[count..], run)

      if count == 0 { start = run[0] }
      for i in 1..run.size {
        place_in_letter = drawn[0].from.moved(run[i].x - start.x, run[i].y - start.y)
        expect drawn[count].to.distance_to(place_in_letter) < 65
        count += 1
      }
    }

    expect count == drawn.size
  }
}

test "every stroke of every letter is drawn, in order and in its own shape and place" (
  typed: Text,
  seed: Int,
  taboo: Taboo,
) {
  expect_every_stroke(lines_of(typed + " quick"), taboo)
  expect_every_stroke(random_lines(seed), taboo)
}

test "each line is drawn from its unluckier end, and on a tie from its usual one" (
  seed: Int,
  taboo: Taboo,
) {
  layout = lay_out(random_lines(seed), taboo)
  drawn = layout.course.strokes.filter(it => it.is_drawn)
  var at = 0
  for run in layout.letters.flat_map(it => glyph_of(it).runs).map(it => it.corners) {
    line = drawn[at..at + run.size - 1]
    this_way = line.count(it => taboo.forbids(it.from, it.to))
    other_way = line.count(it => taboo.forbids(it.to, it.from))
    expect if traces(line, run) { this_way >= other_way } else { this_way > other_way }
    at += line.size
  }
}

test "each letter is clear to the right of the one before, or below it" (
  typed: Text,
  taboo: Taboo,
) {
  drawn = lay_out(lines_of("Wim " + typed), taboo).course.strokes.filter(it => it.is_drawn)
  for a in drawn {
    for b in drawn.filter(it => it.letter == a.letter + 1) {
      expect b.to.x - a.to.x > 400 or b.to.y - a.to.y > 400
    }
  }
}

test "the gap between two words is wider than a letter is high, and no other gap is" (
  seed: Int,
  taboo: Taboo,
) {
  lines = random_lines(seed)
  words = lines.flat_map(line => line.words().list())
  drawn = lay_out(lines, taboo).course.strokes.filter(it => it.is_drawn)
  starts_word = words.flat_map(word => List.filled_by(word.size, at => at == 0))
  letters = List.filled_by(starts_word.size, index => {
    drawn.filter(it => it.letter == index).flat_map(it => [it.from, it.to]).sorted_by(it => it.x)
  })

  for i in 1..letters.size {
    (before, letter) = (letters[i - 1], letters[i])
    is_on_next_line = before.all(a => letter.all(b => b.y > a.y + 400))
    gap = letter[0].x - before[before.size - 1].x
    expect is_on_next_line or (gap > letter_height) == starts_word[i]
  }
}

// He and his crayon fill the space above his feet, from a little west of the crayon's tip.
fn is_beside_or_below(house: Point, feet: Point) -> Bool {
  house.x < feet.x - 150 or house.y > feet.y
}

test "he doesn't come to rest in front of a house, where it couldn't be counted" {
  taboo = each(all_taboos())
  for character in walkable_characters() {
    walked = Trip([character], taboo)
    expect walked.journey.houses().all(it => is_beside_or_below(it, walked.layout.course.end))
  }
}

// The top of his crayon is about 1,220 above his feet, just short of the lane between two lines.
fn is_clear_of(house: Point, feet: Point) -> Bool {
  is_beside_or_below(house, feet) or house.y < feet.y - 1300
}

// A letter's tilt depends on its place in the message.
test "he rests clear of the last letter's houses, whichever it is and wherever it comes" {
  set_time_limit(120s)
  character = each(walkable_characters())
  for size in 1..=message.most_letters {
    placed = place(lines_of(character.repeat(size)))
    for taboo in all_taboos() {
      laid = course_through(placed, taboo)
      last_strokes = laid.strokes.filter(it => it.letter == size - 1)
      legs = last_strokes.flat_map(it => detour.walk(taboo, it))
      expect legs.all(leg => not leg.ends_at_house or is_clear_of(leg.to, laid.end))
    }
  }
}

test "he rests clear of the houses on the lines above too" (seed: Int, taboo: Taboo) {
  walked = Trip(random_lines(seed), taboo)
  expect walked.journey.houses().all(it => is_clear_of(it, walked.layout.course.end))
}

test "he rests clear of the houses on the way to a last row of one character" {
  taboo = each(all_taboos())
  for above in [".", "W", "WIDE"] {
    for character in walkable_characters() {
      walked = Trip([above, character], taboo)
      expect walked.journey.houses().all(it => is_clear_of(it, walked.layout.course.end))
    }
  }
}
