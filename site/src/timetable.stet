// When he walks each leg and sleeps in each house. Times are in milliseconds from the start.
import ./detour { Leg }
import ./journey { Journey }
import ./pace { Pace }

// A span includes its start, and not its end.
pub data Span { from: Int, until: Int }

pub fn Span.has(self, time: Int) -> Bool { @from <= time < @until }
pub fn Span.length(self) -> Int { @until - @from }

// The time that's as far through the other span as this time is through this one.
pub fn Span.carry(self, time: Int, other: Span) -> Int {
  require @has(time)
  claim if other.from < other.until { other.has(result) }

  other.from + (time - @from) * other.length() / @length()
}

// The night is empty unless the leg ends at a house.
pub data TimedLeg { leg: Leg, walk: Span, night: Span }

// He does one thing at a time, with no gaps. Each walk takes some time, and so does each night. The
// last part follows from the first two, but the proofs of `Trip.dusks` and `Trip.matching_moment`
// need it.
pub spec fn is_in_order(timetable: [TimedLeg]) -> Bool {
  (every it in timetable { is_well_timed(it) })
    and (every i in 1..timetable.size { timetable[i].walk.from == timetable[i - 1].night.until })
    and every later in 0..timetable.size {
      every earlier in 0..later { timetable[earlier].night.until <= timetable[later].walk.from }
    }
}

pub spec fn is_well_timed(it: TimedLeg) -> Bool {
  slept = it.night.until - it.night.from
  0 < it.walk.from < it.walk.until
    and it.night.from == it.walk.until
    and if it.leg.ends_at_house { 400 <= slept <= 1200 } else { slept == 0 }
}

// How many houses he has arrived at by this time.
pub spec fn nights_by(timetable: [TimedLeg], now: Int) -> Int {
  timetable.count(it => it.leg.ends_at_house and it.night.from <= now)
}

// Where the first and the last wax come, among the legs of one or more whole letters.
pub fn ends_of_wax(legs: [TimedLeg]) -> (Size, Size) {
  first = legs.find_where(it => it.leg.stroke.is_drawn) else panic("a letter has some wax")
  last = legs.find_last_where(it => it.leg.stroke.is_drawn) else panic("a letter has some wax")
  (first, last)
}

// When he has finished all the wax on these legs, and reached all their houses.
pub fn done_by(legs: [TimedLeg]) -> Int {
  claim every it in legs {
    if it.leg.stroke.is_drawn or it.leg.ends_at_house { it.walk.until <= result }
  }

  deeds = legs.filter(it => it.leg.stroke.is_drawn or it.leg.ends_at_house)
  deeds.map(it => it.walk.until).max() else panic("a letter has some wax")
}

// The sky would flicker if a night were any shorter.
pub const shortest_night = 400

const opening = 600
const units_a_second = 2400

// He dawdles over an easy letter, so that there's time to read the caption about the last one.
const least_letter_time = 3000

// This is the stately timetable.
pub fn schedule(journey: Journey) -> List<TimedLeg> {
  claim result.map(it => it.leg) == journey.legs
  claim is_in_order(result)

  night_time = night_time_for(journey.nights())
  speeds = letter_speeds(journey.legs, night_time)

  var timed = List<TimedLeg>(), now = opening
  for leg in journey.legs {
    invariant is_in_order(timed) and now > 0
    invariant if timed.last() is some(last) { last.night.until == now }

    speed = speeds.get(leg.stroke.letter) else panic("every letter has a speed")
    arrival = now + 1 + leg.from.distance_to(leg.to) * 1000 / speed
    morning = arrival + if leg.ends_at_house { night_time } else { 0 }
    timed.push(TimedLeg {
      leg,
      walk: Span { from: now, until: arrival },
      night: Span { from: arrival, until: morning },
    })

    now = morning
  }

  timed
}

// Nights pass more quickly when there are many.
fn night_time_for(nights: Size) -> Int { (25_000 / max(1, nights)).clamp(shortest_night, 1200) }

// How fast he may walk each letter.
fn letter_speeds(legs: [Leg], night_time: Int) -> Map<Int, Int> {
  claim every _, speed in result { speed > 0 }

  var speeds = Map<Int, Int>()
  for its_legs in legs.chunks_by(leg => leg.stroke.letter) {
    // The last letter's caption doesn't wait for him to step aside, so its wax has to fill the
    // reading time without that.
    last_wax =
      its_legs.find_last_where(leg => leg.stroke.is_drawn) else panic("a letter has some wax")
    speeds[its_legs[0].stroke.letter] = min(
      speed_to_fill(least_letter_time, its_legs, night_time),
      speed_to_fill(Pace.stately.reading_time, its_legs[..=last_wax], night_time),
    )
  }

  speeds
}

// The fastest that he can walk these legs, if they and their nights are to take this long.
fn speed_to_fill(time: Int, legs: [Leg], night_time: Int) -> Int {
  distance = legs.sum(leg => leg.from.distance_to(leg.to))
  time_on_foot = max(1, time - legs.count(leg => leg.ends_at_house) * night_time)
  (distance * 1000 / time_on_foot).clamp(1, units_a_second)
}
