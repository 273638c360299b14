// These change the pace partway through a trip, and check that he's left where he was.
import ./diary
import ./geometry { Point }
import ./samples { random_lines }

// Which caption shows, how many houses he has reached, whether he's indoors, and whether it's over.
fn state_at(walked: Trip, now: Int) -> (Int?, Int, Bool, Bool) {
  (
    diary.commentary(walked).find_where(((span, _)) => span.has(now)),
    walked.dusks().count(it => it <= now),
    walked.timetable.any(it => it.night.has(now)),
    now >= walked.end(),
  )
}

fn place_at(walked: Trip, now: Int) -> Point {
  it = walked.timetable.last_where(it => it.walk.from <= now)
    else return walked.journey.legs[0].from
  it.leg.from.toward(it.leg.to, min(now, it.walk.until) - it.walk.from, it.walk.length())
}

// He covers less than 5 units in a millisecond, and places are rounded.
fn expect_same_point(from: Trip, to: Trip, now: Int) {
  then = from.matching_moment(now, to)
  expect state_at(to, then) == state_at(from, now)
  expect place_at(to, then).distance_to(place_at(from, now)) <= 7
}

test "at another pace he's in the same place, with the same total and caption" (
  seed: Int,
  taboo: Taboo,
  moment: u32,
) {
  lines = random_lines(seed)
  from = Trip(lines, taboo, pace: each(Pace.all))
  to = Trip(lines, taboo, pace: each(Pace.all))
  it = from.timetable[Int(moment) % from.timetable.size]
  for now in [
    Int(moment) % from.end(),
    0,
    it.walk.from,
    it.night.from - 1,
    it.night.from,
    it.night.until - 1,
    from.end() - 1,
    from.end(),
  ] {
    expect_same_point(from, to, now)
  }
}

test "he isn't finished by a change to a pace that has no wait at its end" {
  (stately, brisk) = (Trip(["-"], Taboo {}), Trip(["-"], Taboo {}, pace: :brisk))
  expect stately.last_wait().length() == 0 and brisk.last_wait().length() > 0
  for now in brisk.last_wait().from..=brisk.end() { expect_same_point(brisk, stately, now) }
}
