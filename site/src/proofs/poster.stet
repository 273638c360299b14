// Why the poster's layers, put together, hold just what they do apart.
part of poster

// Of all that can be counted, these shapes have just the houses that he has come to.
spec fn has_only_houses(shapes: [Shape], trip: Trip) -> Bool {
  every now in 0..scene.forever {
    holds(shapes, trip, now, houses: nights_by(trip.timetable, now), totals: 0)
  }
}

proof fn layers_add_up(trip: Trip, behind: [Shape], totals: [Shape], walk: Shape, tooth: Shape) {
  require are_decoration(behind) and is_decoration(tooth) and has_only_houses([walk], trip)
  require every now in 0..scene.forever { holds(totals, trip, now, houses: 0, totals: 1) }

  spec whole = behind + totals + [walk] + [tooth]
  claim every now in 0..scene.forever {
    holds(whole, trip, now, houses: nights_by(trip.timetable, now), totals: 1)
  }
}
