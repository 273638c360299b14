import ./diary
import ./samples { all_taboos, random_lines, walkable_characters }
import ./taboo { Taboo }
import ./trip { Trip }

fn nights_of(walked: Trip) -> List<Int> {
  walked.timetable.filter(it => it.leg.ends_at_house).map(it => it.night.length())
}

fn reaches_last_cottage_at(walked: Trip, time: Int) -> Bool {
  ((walked.dusks().last() else return false) - time).abs() <= 100
}

test "HEN takes 8 nights, which are half as long at Brisk, and he's there in half the time" {
  (pace, night, arrival) = each((Pace.stately, 1200, 14_700), (Pace.brisk, 600, 7400))
  walked = Trip(["HEN"], Taboo {}, pace: pace)
  expect nights_of(walked) == List.filled(8, night) and reaches_last_cottage_at(walked, arrival)
}

test "BEHEMOTH's 94 nights can't be any shorter, so only his walking is" {
  (pace, arrival) = each((Pace.stately, 64_500), (Pace.brisk, 50_800))
  walked = Trip(["BEHEMOTH"], Taboo { direction: :north, breadth: :insufferable }, pace: pace)
  expect nights_of(walked) == List.filled(94, 400) and reaches_last_cottage_at(walked, arrival)
}

// How long each caption stays, apart from the closing one.
fn stays_in(walked: Trip) -> List<Int> {
  said = diary.commentary(walked)
  said[..said.size - 1].map(((span, _)) => span.length())
}

test "he slows for an easy letter, unless it's the first" {
  stays = stays_in(Trip(["---"], Taboo {}, pace: :brisk))
  expect stays.map(it => it / 100) == [18, 21, 21, 21]
}

// At Stately the apostrophe takes 1,001 ms on foot, and has one night of 1,200.
test "a night is more than half as long if a stately walk would still hurry the caption" {
  walked = Trip(["V'"], Taboo { direction: :north }, pace: :brisk)
  nights = walked.legs_of(1).filter(it => it.leg.ends_at_house).map(it => it.night.length())
  expect nights == [2100 - 1001] and stays_in(walked)[1] == 2100
}

// This goes by the rules in README.md, one caption at a time.
fn expect_all_due_haste(lines: [Text], taboo: Taboo) {
  (stately, brisk) = (Trip(lines, taboo), Trip(lines, taboo, pace: :brisk))
  expect brisk.journey == stately.journey and brisk.timetable[0].walk.from == 300
  (said_slowly, said) = (diary.commentary(stately), diary.commentary(brisk))
  expect said.map(it => it.1) == said_slowly.map(it => it.1)

  for at, (stay, _) in said[..said.size - 1] {
    var walks = List<(Int, Int)>(), nights = List<(Int, Int)>()
    for i, it in brisk.timetable {
      usual = stately.timetable[i]
      if stay.has(it.walk.from) { walks.push((it.walk.length(), usual.walk.length())) }
      if stay.has(it.night.from) and it.leg.ends_at_house {
        nights.push((it.night.length(), usual.night.length()))
      }
    }

    expect walks.all(((time, usual)) => time <= usual <= 2 * time)
    expect nights.all(((time, usual)) => 400 <= time <= usual <= 2 * time)
    expect stay.length() <= said_slowly[at].0.length() and (at == 0 or stay.length() >= 2100)

    // He only holds back between one letter's caption and the next, and by no more than he must.
    // Each walk and night may be rounded up by a millisecond.
    are_walks_halved = walks.all(((time, usual)) => 2 * time <= usual + 1)
    are_nights_halved = nights.all(((time, usual)) => time == 400 or 2 * time <= usual + 1)
    if not (are_walks_halved and are_nights_halved) {
      expect 0 < at < said.size - 2 and stay.length() <= 2100 + walks.size + nights.size
      expect are_nights_halved or walks.all(((time, usual)) => time == usual)
    }
  }
}

test "at Brisk he's twice as fast, or as near to it as the captions allow" (
  seed: Int,
  taboo: Taboo,
) {
  expect_all_due_haste(random_lines(seed), taboo)
}

// A short message has the longest nights, so it's where halving them matters most.
test "that's so for every character, in the middle of a short message and at its end" {
  set_time_limit(120s)
  taboo = each(all_taboos())
  for character in walkable_characters() {
    for word in ["V{character}", "L{character}{character}"] { expect_all_due_haste([word], taboo) }
  }
}

test "with nothing to write, there's nothing to hurry" {
  expect Trip([], Taboo {}, pace: :brisk).end() == 0
}
