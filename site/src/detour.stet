// How he gets along one stroke. If it points an unlucky way, he heads off at an angle, stays the
// night, and comes back to it from there. The court called this katatagae.
import ./alphabet
import ./course { Side, Stroke, gains_ground, is_hugging, is_near, overshoot, progress }
import ./geometry { Point }
import ./hold { reach, slender_reach }
import ./taboo { Taboo, is_unlucky }

part proofs/detour

// Positions are whole numbers, so one that's on a slanting stroke may miss it by this much.
pub const rounding = 2

// The planner and its claims share that limit and those of hold.stet, so this keeps them from being
// loosened together.
claim 4 * reach <= alphabet.letter_height and 500 * rounding <= alphabet.letter_height
claim 6 * slender_reach <= alphabet.letter_height

// A smaller elbow might satisfy the diviner, but nobody else would notice it.
const least_elbow = 150

// One straight walk, made for the sake of `stroke`.
pub data Leg { from: Point, to: Point, ends_at_house: Bool, stroke: Stroke }

// A leg goes in a lucky direction, and ends either on its stroke or at a house that's near it.
pub spec fn is_proper(taboo: Taboo, leg: Leg) -> Bool {
  not is_unlucky(taboo, leg.from, leg.to)
    and if leg.ends_at_house {
      is_held(taboo, leg.stroke, leg.to)
    } else {
      is_near(leg.stroke, rounding, leg.to)
    }
}

// The rule for a house. It doesn't read the columns of Hold, so a slip in those can't change it.
pub spec fn is_held(taboo: Taboo, stroke: Stroke, house: Point) -> Bool {
  is_near(stroke, reach, house) and match stroke.hold {
    :ordinary => true
    :slender => taboo.breadth.degrees < 75 or is_hugging(stroke, slender_reach, house)
    :delicate | :delicate_road => is_hugging(stroke, reach, house)
  }
}

// A stroke's last leg.
pub spec fn finishes_stroke(leg: Leg) -> Bool { not leg.ends_at_house and leg.to == leg.stroke.to }

// A stroke's first leg sets out from its start, and goes either to a house or the whole way.
pub spec fn begins_stroke(leg: Leg) -> Bool {
  leg.from == leg.stroke.from and (leg.ends_at_house or finishes_stroke(leg))
}

// The next leg starts where this one ends, and keeps to the same stroke until that's finished. From
// a house, it goes straight back to the stroke, and rejoins it further along than he left it.
pub spec fn leads_to(leg: Leg, next: Leg) -> Bool {
  if next.from != leg.to { return false }
  if finishes_stroke(leg) { return begins_stroke(next) }
  if next.stroke != leg.stroke { return false }
  if not leg.ends_at_house { return next.ends_at_house }
  not next.ends_at_house and gains_ground(leg.stroke, leg.from, next.to)
}

// These legs are a proper way along the stroke, from its start as far as `end`.
pub spec fn follows(taboo: Taboo, legs: [Leg], stroke: Stroke, end: Point) -> Bool {
  legs.size > 0
    and begins_stroke(legs[0])
    and legs[legs.size - 1].to == end
    and not legs[legs.size - 1].ends_at_house
    and (every leg in legs { leg.stroke == stroke and is_proper(taboo, leg) })
    and (every i in 1..legs.size { leads_to(legs[i - 1], legs[i]) })
    and (every i in 0..legs.size - 1 { not finishes_stroke(legs[i]) })
}

// The strokes that these legs finish, in the order that they do.
pub spec fn finished_strokes(legs: [Leg]) -> [Stroke] {
  legs.filter(leg => finishes_stroke(leg)).map(leg => leg.stroke)
}

// Under a wide taboo, one detour would stray too far, so he makes as many small ones as it takes.
pub fn walk(taboo: Taboo, stroke: Stroke) -> List<Leg> {
  claim follows(taboo, result, stroke, stroke.to)
  claim result[0].ends_at_house == is_unlucky(taboo, stroke.from, stroke.to)
  claim terminates

  // This follows from the first claim, but `journey.plan`'s proof needs it in this form.
  claim finished_strokes(result) == [stroke] by { only_the_last_finishes(result) }

  if not taboo.forbids(stroke.from, stroke.to) {
    return [Leg { from: stroke.from, to: stroke.to, ends_at_house: false, stroke }]
  }

  var nights = 1
  loop {
    // At the very worst, there's a night for each unit of the stroke.
    invariant 1 <= nights <= extent(stroke)
    decreases extent(stroke) - nights

    if zigzag(taboo, stroke, nights) is some(legs) { return legs }
    nights += 1
  }
}

// Walks a stroke in equal detours, or gives none if they'd stray too far.
fn zigzag(taboo: Taboo, stroke: Stroke, nights: Int) -> List<Leg>? {
  proved require 0 < nights <= extent(stroke)
  claim if result is some(legs) {
    follows(taboo, legs, stroke, stroke.to) and legs[0].ends_at_house
  }

  // The smallest detours that there can be never stray too far, which is why the search ends.
  claim if nights == extent(stroke) { result is not none }

  var legs = List<Leg>(), from = stroke.from
  for night in 0..nights {
    invariant if night == 0 { legs.is_empty() and from == stroke.from }
    invariant if night > 0 { follows(taboo, legs, stroke, from) and legs[0].ends_at_house }
    invariant if night == nights { from == stroke.to }

    to = stroke.from.toward(stroke.to, night + 1, nights)
    side = side_for(taboo, stroke, night, nights)
    house = find_house(taboo, from, to, side, lean_for(taboo, stroke))
    proof cuts_advance(stroke, night, nights, from, to)
    proof cuts_stay_near(stroke, night + 1, nights, to, house)
    proof small_detours_hug(stroke, night + 1, nights, to, house)
    if not (may_lodge_at(taboo, stroke, house) and stroke.passes_within(rounding, to)) {
      return none
    }

    legs.push(Leg { from, to: house, ends_at_house: true, stroke })
    legs.push(Leg { from: house, to, ends_at_house: false, stroke })
    from = to
  }

  legs
}

fn may_lodge_at(taboo: Taboo, stroke: Stroke, house: Point) -> Bool {
  claim result == is_held(taboo, stroke, house)

  if not stroke.passes_within(reach, house) { return false }
  hug = stroke.hold.hug else return true
  taboo.breadth.degrees < stroke.hold.from_degrees or stroke.is_hugged_by(hug, house)
}

// Opposite directions often bend the same strokes. To keep their typefaces apart, one of each pair
// has lopsided elbows, which turn this many hundredths of the way closer to their nearer end. Under
// a wide taboo that costs nights, and a full lean would crowd the letters with cottages.
fn lean_for(taboo: Taboo, stroke: Stroke) -> Int {
  if stroke.hold == :slender or not stroke.is_drawn { return 0 }
  is_lopsided = taboo.direction is :west | :northwest | :north | :northeast
  if not is_lopsided { 0 } else if taboo.breadth.degrees <= 75 { 22 } else { 15 }
}

// A slender stroke has no outside to bend toward, so he picks a hand by the letter's place. He
// faces the other way under the opposite taboo, which gives a mirror image.
fn side_for(taboo: Taboo, stroke: Stroke, night: Int, nights: Int) -> Side {
  if stroke.hold != :slender { return stroke.side }

  // A row of houses down one side would make a bracket of an I, so a stem has them on each side in
  // turn, from the top. The bar of an H doesn't, since it would then look like the middle of a W.
  turns = match taboo.direction {
    :south => night
    :north => nights - 1 - night
    else => 0
  }

  if (stroke.letter + turns) % 2 == 0 { :right } else { :left }
}

// Takes a point on the way, and pushes it square across the unlucky direction until the walk there
// and the walk back have both left the wedge.
fn find_house(taboo: Taboo, from: Point, to: Point, side: Side, lean: Int) -> Point {
  claim not is_unlucky(taboo, from, result) and not is_unlucky(taboo, result, to)
  claim if are_within(1, from, to) { are_within(50, to, result) }

  direction = taboo.direction
  turn = turning_point(taboo, from, to, side, lean)
  needed =
    max(push_to_clear(taboo, from, turn, side.sign), push_to_clear(taboo, turn, to, -side.sign))
  push = side.sign * max(needed, min(least_elbow, from.distance_to(to) / 3))
  turn.moved(-direction.y * push, direction.x * push)
}

// How many steps to one side the end of a move has to go, to be past that edge of the wedge.
fn push_to_clear(taboo: Taboo, from: Point, to: Point, sign: Int) -> Int {
  direction = taboo.direction
  edge = (direction.along(from, to) * taboo.breadth.spread).floor_div(1000)
  shortfall = edge - sign * direction.across(from, to)
  (if direction.x == 0 or direction.y == 0 { shortfall } else { shortfall.floor_div(2) }) + 1
}

// The detour is smallest if its longer leg runs along whichever edge of the wedge the move is
// already nearer to. The turn is kept from the very ends, where it wouldn't look like an elbow.
fn turning_point(taboo: Taboo, from: Point, to: Point, side: Side, lean: Int) -> Point {
  edge = max(1, taboo.direction.along(from, to) * taboo.breadth.spread / 1000)
  percent = 50 + 50 * side.sign * taboo.direction.across(from, to) / edge
  leaning = percent.clamp(25, 75) + if percent > 50 { lean } else { -lean }
  from.toward(to, leaning.clamp(10, 90), 100)
}
