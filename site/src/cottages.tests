// These count the cottages on a saved poster, and check that they hide neither each other nor the
// words.
import ./bounds { bounds_of }
import ./measuring { cottage_parts_in, cottages_in, lawn, layer, on_paper, play, unit_of }
import ./player { Mark, Spot, encloses }
import ./samples { all_taboos, extreme_trips, random_lines, sample_trip, walkable_characters }
import ./taboo { Direction, Taboo }
import ./trail
import ./trip { Trip }

// Whether any of this filled outline is within so far of the spot.
fn comes_within(distance: F64, spot: Spot, corners: [Spot]) -> Bool {
  for i, from in corners {
    for tenth in 0..10 {
      on_edge = from.toward(corners[(i + 1) % corners.size], F64(tenth) / 10.0)
      if on_edge.distance_to(spot) < distance { return true }
    }
  }

  encloses(corners, spot)
}

fn expect_countable_cottages(walked: Trip) {
  marks = play(walked).still()
  (houses, elbows) = (cottages_in(marks).map(it => it.bounds()), walked.journey.houses())
  parts_of_him =
    layer(marks, "courtier").filter(it => it.has_corners()).map(it => bounds_of(it.corners()))
  letter_height = 1000.0 * unit_of(marks)
  expect houses.size == elbows.size and parts_of_him.size > 10
  for i, house in houses {
    for size in [house.width(), house.height()] {
      expect size > 6.0 and 0.14 < size / letter_height < 0.4
    }

    // One that steps north may just miss the elbow's very point, but the wax is 100 wide.
    expect house.distance_to(on_paper(marks, elbows[i])) < 20.0 * unit_of(marks)
    expect lawn.has(house.middle())
    expect not parts_of_him.any(it => it.has(house.middle()))
    expect houses.count(it => it.middle().distance_to(house.middle()) < house.width() * 0.4) == 1
  }

  // The wax is behind the cottages, and nothing is in front but him and the paper's grain.
  if marks.find_where(it => it.class == "house") is some(first) {
    expect marks[first..].all(it => it.class is "house" | "courtier" or it.fill == "url(#tooth)")
  }
}

test "every cottage that's counted can be seen, on its own elbow" {
  expect_countable_cottages(sample_trip(each(0..40)))
}

// The wax is 100 wide.
test "a cottage's wall or roof always reaches its elbow's wax" (seed: Int, taboo: Taboo) {
  walked = Trip(random_lines(seed), taboo)
  marks = play(walked).still()
  (cottages, elbows) = (cottages_in(marks), walked.journey.houses().map(it => on_paper(marks, it)))
  expect cottages.size == elbows.size
  for i, cottage in cottages {
    expect cottage.parts.any(it => comes_within(50.0 * unit_of(marks), elbows[i], it))
  }
}

test "the cottages can be seen on the most crowded posters too" {
  for walked in extreme_trips() { expect_countable_cottages(walked) }
}

// How much of these lines' length isn't under a cottage, from 0 to 1, measured along their middles.
fn share_on_show(lines: [Mark], cottage_parts: [List<Spot>]) -> F64 {
  var shown = 0.0, whole = 0.0
  for line in lines {
    [from, to] = line.corners() else panic("a line has two ends")
    for tenth in 0..10 {
      spot = from.toward(to, (F64(tenth) + 0.5) / 10.0)
      whole += from.distance_to(to)
      if not cottage_parts.any(it => encloses(it, spot)) { shown += from.distance_to(to) }
    }
  }

  shown / whole
}

test "the point in 1.5 and the apostrophe in I'LL show beside their cottages" {
  (word, direction) = each(("1.5", Direction.west), ("I'LL", Direction.south))
  marks = play(Trip([word], Taboo { direction })).still()
  second_letter = layer(marks, "wax").filter(it => it.stroke == trail.color_of(1))
  expect share_on_show(second_letter, cottage_parts_in(marks)) > 0.5
}

// A run is the wax between putting the crayon down and lifting it, such as the dot of a colon.
fn expect_every_run_to_show(walked: Trip) {
  marks = play(walked).still()
  (wax, cottage_parts) = (layer(marks, "wax"), cottage_parts_in(marks))
  var run_start = 0, drawn = 0
  for leg in walked.journey.legs {
    if leg.stroke.is_drawn {
      drawn += 1
    } else if run_start < drawn {
      expect share_on_show(wax[run_start..drawn], cottage_parts) > 0.2
      run_start = drawn
    }
  }

  expect run_start == wax.size
}

test "under every taboo, the cottages bury no part of any character" {
  taboo = each(all_taboos())
  for characters in walkable_characters().chunks(10) {
    expect_every_run_to_show(Trip([characters.join("")], taboo))
  }
}

test "the cottages bury no part of any message" (seed: Int, taboo: Taboo) {
  expect_every_run_to_show(Trip(random_lines(seed), taboo))
}
