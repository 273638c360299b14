// All that follows from some lines of words, a taboo and a pace.
import ./detour { finished_strokes }
import ./haste
import ./journey { Journey }
import ./pace { Pace }
import ./taboo { Taboo }
import ./timetable { Span, TimedLeg, done_by, is_in_order, nights_by }
import ./typesetting { Layout }

pub type Trip {
  pub readonly layout: Layout,
  pub readonly journey: Journey,
  pub readonly pace: Pace,
  pub readonly timetable: List<TimedLeg>,
}
  // He walks this layout's strokes, in order and once each.
  claim finished_strokes(@journey.legs) == @layout.course.strokes
  // This follows from that and a Journey's claims, but `poster.placement_of`'s proof needs it.
  claim every leg in @journey.legs { @layout.course.strokes.has(leg.stroke) }
  // The timetable has just the journey's legs.
  claim @timetable.map(it => it.leg) == @journey.legs
  claim is_in_order(@timetable)

pub fn Trip.new(lines: [Text], taboo: Taboo, pace: Pace = :stately) -> Trip {
  claim result.journey.taboo == taboo
  claim result.layout == typesetting.lay_out(lines, taboo)

  layout = typesetting.lay_out(lines, taboo)
  planned = journey.plan(taboo, layout.course)
  stately = timetable.schedule(planned)
  timed = if pace == :brisk { haste.hurry(stately) } else { stately }
  Trip { layout, journey: planned, pace, timetable: timed }
}

// The pace changes only the timing, and no walk or night takes longer at Brisk.
pub proof fn haste_changes_only_timing(lines: [Text], taboo: Taboo) {
  claim if Trip.new(lines, taboo, pace: :stately) returns stately {
    if Trip.new(lines, taboo, pace: :brisk) returns brisk {
      brisk.layout == stately.layout
        and brisk.journey == stately.journey
        and every i, it in brisk.timetable {
          haste.is_hurried(stately.timetable[i], it)
            and it.walk.from <= stately.timetable[i].walk.from
        }
    }
  }
}

// The legs of one letter, including those on the way to it.
pub fn Trip.legs_of(self, letter: Size) -> List<TimedLeg> {
  @timetable.filter(it => it.leg.stroke.letter == letter)
}

// When he arrives at each house.
pub fn Trip.dusks(self) -> List<Int> {
  claim result == @timetable.filter(it => it.leg.ends_at_house).map(it => it.walk.until)

  // These two follow from that and a Trip's claims, but `inscriptions.nights_total`'s proof needs
  // them.
  claim every now: Int {
    result.count(dusk => dusk <= now) == nights_by(@timetable, now)
  }

  claim every later in 0..result.size {
    every earlier in 0..later { result[earlier] < result[later] }
  }

  @timetable.filter(it => it.leg.ends_at_house).map(it => it.night.from)
}

// When the poster is finished. He has stopped, and there's been time to read about the last letter.
pub fn Trip.end(self) -> Int {
  // So the finished poster has every line and every cottage.
  claim every it in @timetable { it.night.until <= result }

  last = @timetable.last() else return 0
  max(last.walk.until, done_by(@timetable) + @pace.reading_time)
}

// When the same journey at another pace has got as far as this one has now.
pub fn Trip.matching_moment(self, now: Int, other: Trip) -> Int {
  require now >= 0 and other.journey == @journey
  claim (result >= other.end()) == (now >= @end())
  claim every i, it in @timetable {
    (if it.walk.has(now) { other.timetable[i].walk.has(result) })
      and if it.night.has(now) { other.timetable[i].night.has(result) }
  }

  // No cottage comes or goes.
  claim every i, it in @timetable {
    if it.leg.ends_at_house {
      (it.night.from <= now) == (other.timetable[i].night.from <= result)
    }
  }

  end = other.end()
  if now >= @end() { return end }
  if @timetable.find_where(it => now < it.night.until) is some(at) {
    (ours, theirs) = (@timetable[at], other.timetable[at])
    if ours.night.has(now) { return ours.night.carry(now, theirs.night) }
    if ours.walk.has(now) { return ours.walk.carry(now, theirs.walk) }
    return @first_wait().carry(now, other.first_wait())
  }

  // If the other has no wait at its end, he's left just short of stopping, so as not to finish.
  min(@last_wait().carry(now, other.last_wait()), end - 1)
}

// He hasn't set out yet.
fn Trip.first_wait(self) -> Span { Span { from: 0, until: @timetable[0].walk.from } }

// He has stopped, but the last letter's caption hasn't had its time. This may be empty.
fn Trip.last_wait(self) -> Span {
  Span { from: @timetable[@timetable.size - 1].night.until, until: @end() }
}
