import ./taboo { Taboo }
import ./typesetting

fn timetable_for(word: Text, taboo: Taboo) -> List<TimedLeg> {
  schedule(journey.plan(taboo, typesetting.lay_out([word], taboo).course))
}

test "he does one thing at a time, and only sleeps at houses" (taboo: Taboo) {
  var now = opening
  for it in timetable_for("WISE.", taboo) {
    expect it.walk.from == now and now < it.walk.until and it.walk.until == it.night.from
    slept = it.night.until - it.night.from
    expect if it.leg.ends_at_house { 400 <= slept <= 1200 } else { slept == 0 }
    now = it.night.until
  }
}

test "even a full stop lasts long enough to read a caption" (taboo: Taboo) {
  full_stop = timetable_for("A.B", taboo).filter(it => it.leg.stroke.letter == 1)
  expect full_stop.sum(it => it.night.until - it.walk.from) >= 3000
}
