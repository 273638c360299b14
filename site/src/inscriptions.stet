// What's written above and below the journey.
import ./calendar
import ./compass
import ./crayons
import ./diary { Caption }
import ./handwriting { Hand }
import ./paper { Paper }
import ./scene { Shape, placed }
import ./taboo { Taboo }
import ./tally { are_decoration, holds }
import ./timetable { Span, nights_by }
import ./trip { Trip }

part proofs/inscriptions

const report_hand = Hand { size: 21.0, anchor: :middle }
const aside_hand = Hand { size: 17.0, color: crayons.gray, anchor: :middle }

pub fn heading(taboo: Taboo) -> List<Shape> {
  claim are_decoration(result)

  warning = "{taboo.direction.title()} is unlucky today."
  month = "Month of the {calendar.month_of(taboo.direction)}, in a calendar that we made up"
  [
    placed(88.0, 118.0, compass.draw(taboo), scale: 0.85, name: "compass"),
    Hand { size: 27.0, color: crayons.crimson }.write(warning, 146.0, 84.0, name: "warning"),
    Hand { size: 15.0, color: crayons.gray }.write(month, 147.0, 131.0, name: "month"),
  ]
}

pub fn captions(trip: Trip, paper: Paper) -> List<Shape> {
  claim are_decoration(result)

  diary.commentary(trip).map(((span, caption)) => Shape.during(span, write_caption(caption, paper)))
}

// A caption is centered in the room that's kept for the longest.
fn write_caption(caption: Caption, paper: Paper) -> List<Shape> {
  (middle, measure) = (F64(paper.width) / 2.0, F64(paper.width - 40))
  (report, aside) = (Hand { ..report_hand, measure }, Hand { ..aside_hand, measure })
  (report_drop, aside_drop) = (report.drop_of(caption.report), aside.drop_of(caption.aside))
  top = F64(paper.ground_level() + 21) + (F64(paper.wrapping_room) - report_drop - aside_drop) / 2.0
  [
    report.write(caption.report, middle, top, name: "report"),
    aside.write(caption.aside, middle, top + report_drop + 37.0, name: "aside"),
  ]
}

// The total goes up at the very moment when each cottage appears.
pub fn nights_total(trip: Trip, paper: Paper) -> List<Shape> {
  claim every now in 0..scene.forever { holds(result, trip, now, houses: 0, totals: 1) }

  label = Hand { size: 20.0, color: crayons.midnight, anchor: :end }
  figure = Hand { size: 32.0, color: crayons.crimson }
  (x, y) = (F64(paper.width / 2 + 182), F64(paper.height - 56))
  dusks = trip.dusks()

  var shapes: List<Shape> = [
    label.write("Nights in other people's houses:", x - 17.0, y + 10.0, name: "total"),
  ]
  for nights in 0..=dusks.size {
    invariant every now in 0..scene.forever {
      holds(
        shapes,
        trip,
        now,
        houses: 0,
        totals: if nights_by(trip.timetable, now) < nights { 1 } else { 0 },
      )
    }

    span = Span {
      from: if nights == 0 { 0 } else { dusks[nights - 1] },
      until: dusks.get(nights) else scene.forever,
    }

    prove every now in 0..scene.forever {
      span.has(now) == (nights == nights_by(trip.timetable, now))
    } by {
      past_ones_come_first(dusks, now)
    }

    total = Shape.during(span, [figure.write("{nights}", x, y, name: "nights")])

    // Without this step, the invariant takes a long search.
    prove every now in 0..scene.forever {
      holds([total], trip, now, houses: 0, totals: if span.has(now) { 1 } else { 0 })
    }

    shapes.push(total)
  }

  shapes
}
