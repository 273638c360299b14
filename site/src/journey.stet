// The way that he really goes, from the first step to the last.
import ./course { Course }
import ./detour { Leg, begins_stroke, finished_strokes, finishes_stroke, is_proper, leads_to }
import ./geometry { Point }
import ./taboo { Taboo, is_unlucky }

// Only `plan` can make a Journey, and the poster is drawn from nothing else.
pub type Journey { pub readonly taboo: Taboo, pub readonly legs: List<Leg> }
  // He never moves in an unlucky direction, or strays far from the stroke that he's on.
  claim every leg in @legs { is_proper(@taboo, leg) }
  // He never jumps, and after each night he rejoins his stroke, further along it.
  claim every i in 1..@legs.size { leads_to(@legs[i - 1], @legs[i]) }
  // He neither sets out nor stops partway along a stroke.
  claim if @legs.size > 0 {
    begins_stroke(@legs[0]) and finishes_stroke(@legs[@legs.size - 1])
  }
  // He imposes on nobody without cause.
  claim every leg in @legs {
    if leg.ends_at_house { is_unlucky(@taboo, leg.stroke.from, leg.stroke.to) }
  }

pub fn plan(taboo: Taboo, course: Course) -> Journey {
  claim result.taboo == taboo

  // The strokes are walked in order, and once each, however inconvenient they are.
  claim finished_strokes(result.legs) == course.strokes

  var legs = List<Leg>()
  for at, stroke in course.strokes {
    // He stands at the end of the last stroke, which is where this one starts.
    invariant if legs.last() is some(last) {
      last.to == course.strokes[at - 1].to and finishes_stroke(last)
    }

    invariant finished_strokes(legs) == course.strokes[..at]

    legs.append(detour.walk(taboo, stroke))
  }

  Journey { taboo, legs }
}

pub fn Journey.nights(self) -> Size {
  claim result == @legs.count(leg => leg.ends_at_house)

  @houses().size
}

// Where he sleeps, in order.
pub fn Journey.houses(self) -> List<Point> {
  @legs.filter(leg => leg.ends_at_house).map(leg => leg.to)
}
