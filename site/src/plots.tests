import ./message
import ./samples { all_taboos, lines_of, random_lines, walkable_characters }
import ./taboo { Taboo }
import ./trip { Trip }

test "a cottage with room stands square on its elbow, and close neighbors both shrink" {
  elbows = [0, 200, 1000].map(x => Point { x, y: 0 })
  expect survey(elbows, [], 3).map(it => (it.middle.x, it.middle.y, it.width))
    == [(0, 0, 200), (200, 0, 200), (1000, 0, 300)]
}

test "many cottages to a letter are smaller, even if each has room" {
  elbows = List.filled_by(5, i => Point { x: 1000 * i, y: 0 })
  expect survey(elbows, [], 5).all(it => it.width == 300)
  expect survey(elbows, [], 1).all(it => it.width == 210)
}

test "a cottage shrinks and steps away from a small mark, as it would from another cottage" {
  expect survey([Point { x: 0, y: 0 }], [Point { x: 0, y: -30 }], 1)
    == [Plot { middle: Point { x: 0, y: 75 }, width: 160 }]
}

test "dots, quotes and hyphens are small marks, and no part of an E is" {
  legs = ["E", "!", ":", `"`, "-"].map(it => Trip([it], Taboo {}).journey.legs)
  expect legs.map(it => small_marks(it).size) == [0, 1, 2, 2, 1]
}

fn expect_room_for_all(lines: [Text], taboo: Taboo) {
  walked = Trip(lines, taboo)
  elbows = walked.journey.houses()
  plots = survey(elbows, landmarks(walked.journey.legs), walked.layout.letters.size)
  expect plots.size == elbows.size
  for i, plot in plots {
    expect plot.middle.distance_to(elbows[i]) < plot.width / 2
    for other in plots[..i] {
      expect plot.middle.distance_to(other.middle) > max(plot.width, other.width) / 2
    }
  }
}

test "under every taboo, each cottage covers its elbow and none hides another" {
  text = each("THE QUICK BROWN FOX JUMPS OVER A LAZY DOG", `0123456789 .,:;!?'"-+=/()<>&#@`)
  expect_room_for_all(lines_of(text), each(all_taboos()))
}

// A letter's tilt depends on its place in the message, and decides where its elbows are.
test "no cottage hides another, for any character at any place in a message" {
  set_time_limit(120s)
  taboo = each(all_taboos())
  for character in walkable_characters() {
    expect_room_for_all(lines_of(character.repeat(message.most_letters)), taboo)
  }
}

test "no cottage hides another on the way between rows of one character" {
  taboo = each(all_taboos())
  for character in walkable_characters() { expect_room_for_all(List.filled(6, character), taboo) }
}

test "no cottage hides another, whatever the message" (seed: Int, taboo: Taboo) {
  expect_room_for_all(random_lines(seed), taboo)
}
