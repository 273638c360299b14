// Why the poster's layers, put together, hold just what they do apart, and why he has room.
part of poster

// Of all that can be counted, these shapes have just the houses that he has come to.
spec fn has_only_houses(shapes: [Shape], trip: Trip) -> Bool {
  every now in 0..scene.forever {
    holds(shapes, trip, now, houses: nights_by(trip.timetable, now), totals: 0)
  }
}

proof fn layers_add_up(trip: Trip, behind: [Shape], totals: [Shape], walk: Shape, tooth: Shape) {
  require are_decoration(behind) and is_decoration(tooth) and has_only_houses([walk], trip)
  require every now in 0..scene.forever { holds(totals, trip, now, houses: 0, totals: 1) }

  spec whole = behind + totals + [walk] + [tooth]
  claim every now in 0..scene.forever {
    holds(whole, trip, now, houses: nights_by(trip.timetable, now), totals: 1)
  }
}

// A leg starts where the last one ended, so both its ends are near a stroke of the course.
proof fn legs_keep_near(trip: Trip) {
  spec legs = trip.journey.legs
  claim every leg in legs {
    is_near(leg.stroke, hold.reach, leg.from) and is_near(leg.stroke, hold.reach, leg.to)
  }

  prove every leg in legs { is_near(leg.stroke, hold.reach, leg.to) }
  prove every i, leg in legs {
    leg.from == leg.stroke.from
      or (i > 0 and leg.from == legs[i - 1].to and leg.stroke == legs[i - 1].stroke)
  }
}
