// Makes a brisk timetable out of a stately one, by cutting time from each walk and each night.
import ./pace { Pace }
import ./timetable { Span, TimedLeg, done_by, is_in_order, shortest_night }

// It's the same leg, and neither its walk nor its night takes longer, or less than half as long.
pub spec fn is_hurried(stately: TimedLeg, brisk: TimedLeg) -> Bool {
  (walk, night) = (brisk.walk.until - brisk.walk.from, brisk.night.until - brisk.night.from)
  brisk.leg == stately.leg
    and walk <= stately.walk.until - stately.walk.from <= 2 * walk
    and night <= stately.night.until - stately.night.from <= 2 * night
}

pub fn hurry(stately: [TimedLeg]) -> List<TimedLeg> {
  proved require is_in_order(stately)
  claim result.map(it => it.leg) == stately.map(it => it.leg)
  claim is_in_order(result)
  claim every i, it in result { is_hurried(stately[i], it) }

  // He's never behind.
  claim every i, it in result { it.walk.from <= stately[i].walk.from }

  var allowances = Map<Int, Allowance>()
  for letter in Set.of(stately.map(it => it.leg.stroke.letter)) {
    // The first letter replaces no other letter's caption.
    if letter == 0 { continue }
    allowances[letter] = allowance_for(stately.filter(it => it.leg.stroke.letter == letter))
  }

  var timed = List<TimedLeg>(), now = half_of((stately.first() else return []).walk.from)
  for at, it in stately {
    invariant is_in_order(timed) and 0 < now
    invariant if timed.last() is some(last) { last.night.until == now }
    invariant if at < stately.size { now <= stately[at].walk.from }

    allowance = allowances.get(it.leg.stroke.letter) else Allowance {}
    arrival = now + allowance.time_to_walk(it.walk)
    morning = arrival + allowance.time_to_sleep(it.night)
    timed.push(TimedLeg {
      leg: it.leg,
      walk: Span { from: now, until: arrival },
      night: Span { from: arrival, until: morning },
    })

    now = morning
  }

  timed
}

// It's rounded up, so that he's never more than twice as fast.
fn half_of(time: Int) -> Int { time - time / 2 }

// The most that can be cut from each. A leg with no house has an empty night, and nothing to cut.
fn spare_in_walk(walk: Span) -> Int { walk.length() / 2 }

fn spare_in_night(night: Span) -> Int {
  max(0, min(night.length() / 2, night.length() - shortest_night))
}

// How much of their spare time is cut from a letter's walks and nights, until it's `done`. After
// that he's only stepping aside, and all of it is.
type Allowance { done: Int = 0, walks: Share = Share {}, nights: Share = Share {} }

// The caption before stays until this letter is done, so only so much can be cut. The nights
// have first call on that, which leaves them half as long wherever they can be.
fn allowance_for(legs: [TimedLeg]) -> Allowance {
  done = done_by(legs)
  most = max(0, done - legs[0].walk.from - Pace.brisk.reading_time)
  in_nights = legs.filter(it => it.night.until <= done).sum(it => spare_in_night(it.night))
  in_walks = legs.filter(it => it.walk.until <= done).sum(it => spare_in_walk(it.walk))
  Allowance {
    done,
    nights: Share(most, in_nights),
    walks: Share(most - min(most, in_nights), in_walks),
  }
}

fn Allowance.time_to_walk(self, walk: Span) -> Int {
  spare = spare_in_walk(walk)
  walk.length() - if walk.until <= @done { @walks.taken_from(spare) } else { spare }
}

fn Allowance.time_to_sleep(self, night: Span) -> Int {
  spare = spare_in_night(night)
  night.length() - if night.until <= @done { @nights.taken_from(spare) } else { spare }
}

type Share { part: Int = 1, whole: Int = 1 }
  claim 0 <= @part <= @whole and @whole > 0

// As much of the whole as is allowed.
fn Share.new(allowed: Int, whole: Int) -> Share {
  require allowed >= 0

  if allowed >= whole { Share {} } else { Share { part: allowed, whole } }
}

// It's rounded down, so that the cuts never add up to more than was allowed.
fn Share.taken_from(self, time: Int) -> Int { time * @part / @whole }
