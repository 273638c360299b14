// An account of the journey, with an entry for each letter.
import ./remarks
import ./scene
import ./taboo { Taboo }
import ./timetable { Span, TimedLeg, nights_by }
import ./trip { Trip }
import ./wording { counted }

// `nights` are spent between the letter's first wax and its last. `road_nights` are spent getting
// to it, or stepping aside at the very end. `day` is the one on which he first puts the crayon
// down. `span` runs from when he heads for it until he has finished its wax and reached its houses.
pub data Entry {
  key index: Size,
  letter: Char,
  span: Span,
  day: Int,
  nights: Int,
  road_nights: Int,
  mood: Int,
}

pub data Caption { report: Text, aside: Text }

pub fn entries(trip: Trip) -> List<Entry> {
  claim result.size == trip.layout.letters.size
  claim every index, entry in result {
    entry.index == index and has_happened(trip, entry, entry.span.until)
  }

  var written = List<Entry>(), day = 1
  for index, letter in trip.layout.letters {
    legs = trip.legs_of(index)
    done = timetable.done_by(legs)
    prove every it in legs {
      if it.leg.ends_at_house { it.night.from <= done }
    }

    prove nights_in(legs) == nights_by(legs, done)
    (first, last) = timetable.ends_of_wax(legs)
    nights = nights_in(legs[first..=last])
    written.push(Entry {
      index,
      letter,
      span: Span { from: if index == 0 { 0 } else { legs[0].walk.from }, until: done },
      day: day + nights_in(legs[..first]),
      nights,
      road_nights: nights_in(legs) - nights,
      mood: mood_at(trip.layout.letters, index, trip.journey.taboo),
    })

    day += nights_in(legs)
  }

  written
}

// By this time the letter's wax is finished, and each night in its entry is at a house that he has
// reached.
spec fn has_happened(trip: Trip, entry: Entry, now: Int) -> Bool {
  legs = trip.timetable.filter(it => it.leg.stroke.letter == entry.index)
  entry.nights + entry.road_nights == nights_by(legs, now) and every it in legs {
    if it.leg.stroke.is_drawn { it.walk.until <= now }
  }
}

fn nights_in(legs: [TimedLeg]) -> Int { legs.count(it => it.leg.ends_at_house) }

// A mood picks his remarks. It differs when a letter comes again, or under another taboo, and is
// zero for the first E on an ordinary day, whose host is by tradition adequate.
fn mood_at(letters: [Char], index: Size, taboo: Taboo) -> Int {
  repeats = letters[..index].count(it => it == letters[index])
  turn = Int(taboo.direction) - Int(Taboo {}.direction)
  Int(letters[index]) - Int('E') + 3 * repeats + 5 * turn
}

pub fn Entry.caption(self) -> Caption {
  subject = subject_for(@letter)
  road = if @road_nights == 0 {
    ""
  } else {
    "He also spent {counted(@road_nights, "night")} on the road. "
  }

  if @nights > 0 {
    return Caption {
      report: "{subject} took {counted(@nights + 1, "day")}. {@pick(remarks.on_hosts)}",
      aside: road + @pick(remarks.excuses),
    }
  }

  remark = if @road_nights == 0 { @pick(remarks.on_easy_letters) } else { @pick(remarks.on_hosts) }
  Caption { report: "{subject} was done in a day.", aside: road + remark }
}

fn Entry.pick(self, choices: [Str]) -> Text { choices[@mood.floor_mod(choices.size)] }

// What the poster says, and when. A letter's caption waits until all that it tells of has happened.
pub fn commentary(trip: Trip) -> List<(Span, Caption)> {
  claim result.size == trip.layout.letters.size + 2
  claim every index, entry in entries(trip) {
    result[index + 1].1 == entry.caption() and has_happened(trip, entry, result[index + 1].0.from)
  }

  claim nights_by(trip.timetable, result[result.size - 1].0.from) == trip.journey.nights()

  var said = List<(Span, Caption)>(), from = 0, caption = first_word
  for entry in entries(trip) {
    said.push((Span { from, until: entry.span.until }, caption))
    from = entry.span.until
    caption = entry.caption()
  }

  said.push((Span { from, until: trip.end() }, caption))
  said.push((Span { from: trip.end(), until: scene.forever }, last_word(trip)))
  said
}

const first_word = Caption { report: "He is setting out.", aside: "He foresees no difficulty." }

// What the finished poster says.
pub fn last_word(trip: Trip) -> Caption {
  if trip.layout.letters.is_empty() {
    return Caption {
      report: "He has nothing to write.",
      aside: "He is at home, facing a safe way.",
    }
  }

  Caption {
    report: "The message took {counted(trip.journey.nights() + 1, "day")}. He considers this prompt.",
    aside: "At no point, technically, did he go {trip.journey.taboo.direction.name}.",
  }
}

fn subject_for(letter: Char) -> Text {
  match letter {
    'A'..='Z' => "The letter {letter}"
    '0'..='9' => "The number {letter}"
    '.' => "The full stop"
    ',' => "The comma"
    '!' => "The exclamation mark"
    '?' => "The question mark"
    '\'' => "The apostrophe"
    else => "The {letter} sign"
  }
}
