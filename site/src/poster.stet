// Puts the whole poster together.
import ./courtier
import ./course { is_near }
import ./crayons
import ./framing { Placement, has_room }
import ./hold
import ./inscriptions
import ./lodgings
import ./paper { Paper }
import ./scene { Shape, placed }
import ./scenery
import ./taboo { is_unlucky }
import ./tally { are_decoration, holds, is_decoration }
import ./timetable { nights_by }
import ./trail
import ./trip { Trip }

part proofs/poster

pub fn compose(trip: Trip, paper: Paper) -> List<Shape> {
  // At every moment there's a house for each night so far, and just one total, which counts them.
  // No wax, streak or footprint points the unlucky way.
  claim every now in 0..scene.forever {
    holds(result, trip, now, houses: nights_by(trip.timetable, now), totals: 1)
  }

  var shapes: List<Shape> = [sheet(paper, crayons.paper)]
  shapes += scenery.backdrop(paper)
  shapes += inscriptions.heading(trip.journey.taboo)
  shapes += inscriptions.captions(trip, paper)
  totals = inscriptions.nights_total(trip, paper)
  (walk, tooth) = (field(trip, paper), sheet(paper, crayons.tooth_fill))
  proof layers_add_up(trip, shapes, totals, walk, tooth)
  shapes += totals
  shapes.push(walk)
  shapes.push(tooth)
  shapes
}

pub fn sheet(paper: Paper, fill: Literal) -> Shape {
  crayons.colored("M0 0H{paper.width}V{paper.height}H0Z", fill, edge: "none")
}

fn field(trip: Trip, paper: Paper) -> Shape {
  claim has_only_houses([result], trip)

  spot = placement_of(trip, paper)
  parts = F64(framing.parts)
  placed(F64(spot.x) / parts, F64(spot.y) / parts, ground(trip), scale: F64(spot.scale) / parts)
}

fn placement_of(trip: Trip, paper: Paper) -> Placement {
  // At both ends of every leg, there's room in the meadow for him, a cottage and the night sky.
  claim every leg in trip.journey.legs {
    has_room(paper.meadow(), result, leg.from) and has_room(paper.meadow(), result, leg.to)
  }

  proof legs_keep_near(trip)
  framing.fit(trip.layout, paper.meadow())
}

// The journey's layers, from back to front.
fn ground(trip: Trip) -> List<Shape> {
  claim has_only_houses(result, trip)

  // Without this step, showing that no mark is unlucky takes a long search.
  prove every it in trip.timetable { not is_unlucky(trip.journey.taboo, it.leg.from, it.leg.to) }

  var shapes: List<Shape> = [
    trail.pencil_guide(trip.layout.course),
    trail.footprints(trip.timetable),
    lodgings.darkness(trip.timetable),
  ]
  shapes += trail.wax(trip.timetable)
  prove every now in 0..scene.forever { holds(shapes, trip, now, houses: 0, totals: 0) }
  shapes += lodgings.cottages(trip.timetable)
  prove has_only_houses(shapes, trip)
  shapes.push(lodgings.moons(trip.timetable))
  if courtier.draw(trip.timetable) is some(walker) { shapes.push(walker) }
  shapes
}
