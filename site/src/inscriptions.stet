// What's written above and below the journey.
import ./calendar
import ./compass
import ./crayons
import ./diary { Caption }
import ./handwriting { Hand }
import ./scene { Shape, placed }
import ./taboo { Taboo }
import ./tally { are_decoration, holds }
import ./timetable { Span, nights_by }
import ./trip { Trip }

part proofs/inscriptions

const report_hand = Hand { size: 21.0, anchor: :middle }
const aside_hand = Hand { size: 17.0, color: crayons.gray, anchor: :middle }

pub fn heading(taboo: Taboo) -> List<Shape> {
  claim are_decoration(result)

  warning = "{taboo.direction.title()} is unlucky today."
  month = "Month of the {calendar.month_of(taboo.direction)}, in a calendar that we made up"
  [
    placed(88.0, 118.0, compass.draw(taboo), scale: 0.85, name: "compass"),
    Hand { size: 27.0, color: crayons.crimson }.write(warning, 146.0, 84.0, name: "warning"),
    Hand { size: 15.0, color: crayons.gray }.write(month, 147.0, 131.0, name: "month"),
  ]
}

pub fn captions(trip: Trip) -> List<Shape> {
  claim are_decoration(result)

  diary.commentary(trip).map(((span, caption)) => Shape.during(span, lines_of(caption)))
}

fn lines_of(caption: Caption) -> List<Shape> {
  [
    report_hand.write(caption.report, 600.0, 771.0, name: "report"),
    aside_hand.write(caption.aside, 600.0, 808.0, name: "aside"),
  ]
}

// The total goes up at the very moment when each cottage appears.
pub fn nights_total(trip: Trip) -> List<Shape> {
  claim every now in 0..scene.forever { holds(result, trip, now, houses: 0, totals: 1) }

  label = Hand { size: 20.0, color: crayons.midnight, anchor: :end }
  figure = Hand { size: 32.0, color: crayons.crimson }
  dusks = trip.dusks()

  var shapes: List<Shape> = [
    label.write("Nights in other people's houses:", 765.0, 854.0, name: "total"),
  ]
  for nights in 0..=dusks.size {
    invariant every now in 0..scene.forever {
      holds(
        shapes,
        trip,
        now,
        houses: 0,
        totals: if nights_by(trip.timetable, now) < nights { 1 } else { 0 },
      )
    }

    span = Span {
      from: if nights == 0 { 0 } else { dusks[nights - 1] },
      until: dusks.get(nights) else scene.forever,
    }

    prove every now in 0..scene.forever {
      span.has(now) == (nights == nights_by(trip.timetable, now))
    } by {
      past_ones_come_first(dusks, now)
    }

    shapes.push(:during(span, [figure.write("{nights}", 782.0, 844.0, name: "nights")]))
  }

  shapes
}
