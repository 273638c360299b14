import ./reading { nights_told, number_after }
import ./samples { lines_of, random_lines }

test "the letter E takes three days, and his host is adequate" {
  written = entries(Trip(lines_of("BACK IN FIVE MINUTES"), Taboo {}))
  expect written[9].caption().report == "The letter E took three days. His host was adequate."
}

test "each letter is dated by the nights before it" {
  written = entries(Trip(["LET"], Taboo {}))
  expect written.map(it => (it.day, it.nights, it.road_nights)) == [(1, 1, 0), (2, 2, 0), (4, 1, 0)]
}

test "nights on the way to a letter aren't blamed on it" {
  // He comes to the top of an L from the southwest, and neither of its strokes goes northeast.
  entry = entries(Trip(["L"], Taboo { direction: :northeast }))[0]
  expect (entry.day, entry.nights, entry.road_nights) == (2, 0, 1)
  expect entry.caption().report == "The letter L was done in a day."
  expect entry.caption().aside.starts_with("He also spent one night on the road. ")
}

test "the diary accounts for every night, and every moment until the last letter is done" (
  typed: Text,
  taboo: Taboo,
) {
  walked = Trip(lines_of("So " + typed), taboo)
  written = entries(walked)
  expect written.sum(it => it.nights + it.road_nights) == walked.journey.houses().size

  var now = 0
  for entry in written {
    expect entry.span.from == now
    now = entry.span.until
  }

  // All that's left is to step aside.
  expect walked.timetable.all(
    it => it.walk.until <= now or not (it.leg.stroke.is_drawn or it.leg.ends_at_house)
  )
  expect walked.timetable.any(it => it.walk.until == now)
}

test "the days and nights that the captions tell of add up to the total" (seed: Int, taboo: Taboo) {
  walked = Trip(random_lines(seed), taboo)
  told = entries(walked).map(it => it.caption()).sum(it => nights_told(it.report, it.aside))
  expect told == walked.journey.nights()
  expect number_after(" took ", last_word(walked).report) == told + 1
}
