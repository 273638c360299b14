// What someone could count on a picture, for the claims about the poster. None of this is built.
import ./scene { Group, Shape }
import ./taboo { Taboo, is_unlucky }
import ./timetable { nights_by }
import ./trip { Trip }

// A total is a figure for the nights, and an unlucky mark is a line that points into the wedge.
pub type Sight = house | total | total_of(Int) | unlucky_mark(Taboo)

// How many of these the picture holds at this moment, however deeply they're nested.
pub spec fn count(shapes: [Shape], sight: Sight, now: Int) -> Int {
  shapes.sum(shape => count_in(shape, sight, now))
}

pub spec fn count_in(shape: Shape, sight: Sight, now: Int) -> Int {
  match shape {
    :path(_, _) => 0
    :line(line) => if sight is :unlucky_mark(taboo) and is_unlucky(taboo, line.from, line.to) {
      1
    } else {
      0
    }
    :group(group) =>
      (if is_one(group, sight) { 1 } else { 0 }) + group.shapes.sum(it => count_in(it, sight, now))
    :during(span, inner) => if span.from <= now < span.until {
      inner.sum(it => count_in(it, sight, now))
    } else {
      0
    }
    :animated(_, inner) => inner.sum(it => count_in(it, sight, now))
  }
}

pub spec fn is_one(group: Group, sight: Sight) -> Bool {
  match sight {
    :house => group.name == "house"
    :total => group.name == "nights"
    :total_of(nights) =>
      group.name == "nights" and group.label is some(label) and label == "{nights}"
    :unlucky_mark(_) => false
  }
}

// At this moment the shapes hold so many houses and so many totals, and no unlucky mark. Each total
// gives the nights that he has spent so far.
pub spec fn holds(shapes: [Shape], trip: Trip, now: Int, houses: Int, totals: Int) -> Bool {
  count(shapes, :house, now) == houses
    and count(shapes, :total, now) == totals
    and count(shapes, :total_of(nights_by(trip.timetable, now)), now) == totals
    and count(shapes, :unlucky_mark(trip.journey.taboo), now) == 0
}

// Decoration has no house, no total and no line of his trail in it, at any moment.
pub spec fn is_decoration(shape: Shape) -> Bool {
  match shape {
    :path(_, _) => true
    :line(_) => false
    :group(group) => group.name != "house"
      and group.name != "nights"
      and every it in group.shapes { is_decoration(it) }
    :during(_, inner) | :animated(_, inner) => every it in inner { is_decoration(it) }
  }
}

pub spec fn are_decoration(shapes: [Shape]) -> Bool {
  every it in shapes { is_decoration(it) }
}

pub proof fn decoration_counts_for_nothing(shape: Shape, sight: Sight, now: Int) {
  about count_in(shape, sight, now)
  claim if is_decoration(shape) { count_in(shape, sight, now) == 0 }

  match shape {
    :group(group) => prove every it in group.shapes {
      if is_decoration(it) { count_in(it, sight, now) == 0 }
    } by {
      decoration_counts_for_nothing(it, sight, now)
    }
    :during(_, inner) | :animated(_, inner) => prove every it in inner {
      if is_decoration(it) { count_in(it, sight, now) == 0 }
    } by {
      decoration_counts_for_nothing(it, sight, now)
    }
    else => {}
  }
}
