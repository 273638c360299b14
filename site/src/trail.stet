// The marks that he leaves on the ground, which follow his legs exactly.
import ./course { Course }
import ./crayons
import ./scene { Line, Paint, Shape, named }
import ./taboo { is_unlucky }
import ./tally { Sight, count, is_decoration }
import ./timetable { TimedLeg }

// He takes the next crayon for each letter.
const colors = [
  crayons.red,
  crayons.blue,
  crayons.green,
  crayons.orange,
  crayons.purple,
  crayons.pink,
]

pub fn color_of(letter: Size) -> Literal { colors[letter % colors.size] }

// The letters as they were meant to be, faintly, in pencil.
pub fn pencil_guide(course: Course) -> Shape {
  claim is_decoration(result)

  pieces = course.strokes
    .filter(it => it.is_drawn)
    .map(it => "M{it.from.x} {it.from.y}L{it.to.x} {it.to.y}")
  named("guide", [crayons.line(pieces.join(""), crayons.pencil, width: 20.0)])
}

// There's nothing here to count, except unlucky marks under a taboo that his own legs would break.
pub spec fn is_blameless(shapes: [Shape], timetable: [TimedLeg]) -> Bool {
  every now: Int {
    every sight: Sight {
      count(shapes, sight, now) == 0
        or (sight is :unlucky_mark(taboo)
          and any it in timetable { is_unlucky(taboo, it.leg.from, it.leg.to) })
    }
  }
}

pub fn footprints(timetable: [TimedLeg]) -> Shape {
  claim is_blameless([result], timetable)

  paint = Paint { stroke: "#b39b78", width: 26.0 }
  carried = timetable.filter(it => not it.leg.stroke.is_drawn)
  named("footprints", carried.map(it => Shape.line(Line {
    ..line_for(it, paint),
    dashes: "14 70",
  })))
}

pub fn wax(timetable: [TimedLeg]) -> List<Shape> {
  claim is_blameless(result, timetable)

  drawn = timetable.filter(it => it.leg.stroke.is_drawn)
  lines =
    drawn.map(it => line_for(it, Paint { stroke: color_of(it.leg.stroke.letter), width: 100.0 }))
  [named("wax", lines.map(it => Shape.line(it))), named("streaks", lines.map(streak_on))]
}

fn line_for(timed: TimedLeg, paint: Paint) -> Line {
  Line { from: timed.leg.from, to: timed.leg.to, span: timed.walk, paint }
}

// Where he leans harder, the wax builds up and is darker.
fn streak_on(line: Line) -> Shape {
  :line(Line {
    from: line.from.moved(22, 16),
    to: line.to.moved(22, 16),
    span: line.span,
    paint: Paint { stroke: "#30001030", width: 36.0 },
    dashes: "210 70 90 110 330 60",
  })
}
