// Puts the whole poster together.
import ./courtier
import ./crayons
import ./inscriptions
import ./lodgings
import ./scene { Shape, placed }
import ./scenery
import ./trail
import ./trip { Trip }

pub const width = 1200
pub const height = 900

// The part of the poster that the words have to fit.
const field_middle = 445.0
const field_width = 1130.0
const field_height = 500.0

// He needs this much room beside the words, in the ground's units. He ends up on the right.
const room_on_left = 900
const room_on_right = 1350

// On the highest elbow, his crayon reaches this far above the words.
const headroom = 1550

pub fn compose(trip: Trip) -> List<Shape> {
  var shapes: List<Shape> = [sheet(crayons.paper)]
  shapes += scenery.backdrop
  shapes += inscriptions.heading(trip.journey.taboo)
  shapes += inscriptions.captions(trip)
  shapes += inscriptions.nights_total(trip)
  shapes.push(field(trip))
  shapes.push(sheet("url(#tooth)"))
  shapes
}

pub fn sheet(fill: Literal) -> Shape {
  crayons.colored("M0 0H{width}V{height}H0Z", fill, edge: "none")
}

fn field(trip: Trip) -> Shape {
  across = F64(trip.layout.width + room_on_left + room_on_right)
  down = F64(max(1, trip.layout.height))
  fitting_scale = min(field_width / across, field_height / down)
  scale = min(fitting_scale, field_middle / (down / 2.0 + F64(headroom)))
  x = (F64(width) + F64(room_on_left - room_on_right) * scale) / 2.0
  placed(x, field_middle - down * scale / 2.0, ground(trip), scale: scale)
}

// The journey's layers, from back to front.
fn ground(trip: Trip) -> List<Shape> {
  var shapes: List<Shape> = [
    trail.pencil_guide(trip.layout.course),
    trail.footprints(trip.timetable),
    lodgings.darkness(trip.timetable),
  ]
  shapes += trail.wax(trip.timetable)
  shapes += lodgings.cottages(trip.timetable)
  shapes.push(lodgings.moons(trip.timetable))
  if courtier.draw(trip.timetable) is some(walker) { shapes.push(walker) }
  shapes
}
