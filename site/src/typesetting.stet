// Centers lines of words, and lays one unbroken course through all their strokes.
import random
import ./alphabet { glyph_of, letter_height }
import ./course { Course, Errand }
import ./geometry { Point }
import ./taboo { Taboo }
import ./trouble

// The gaps are wide, since there may be houses in them.
const letter_gap = 520
const space_width = 200
const line_gap = 760

// He starts and ends this far from the words, so that he doesn't stand in front of them.
const margin = 600

// `letters` leaves out the spaces. The words run from -width / 2 to width / 2, and from 0 down to
// `height`.
pub data Layout { course: Course, letters: List<Char>, width: Int, height: Int }

// A character, its position among the letters, and where its top left corner goes.
type Placed { character: Char, index: Size, corner: Point }

pub fn lay_out(lines: [Text], taboo: Taboo) -> Layout {
  placed = place(lines)
  letters = placed.map(it => it.character)
  Layout {
    course: course_through(placed, taboo),
    letters,
    width: widest(lines),
    height: height_of(lines),
  }
}

fn advance_of(character: Char) -> Int {
  letter_gap + if character == ' ' { space_width } else { glyph_of(character).width }
}

pub fn width_of(line: Str) -> Int { line.chars.list().sum(advance_of) - letter_gap }
pub fn widest(lines: [Text]) -> Int { lines.map(line => width_of(line)).max() else 0 }

pub fn height_of(lines: [Text]) -> Int {
  max(0, lines.size * (letter_height + line_gap) - line_gap)
}

fn place(lines: [Text]) -> List<Placed> {
  var placed = List<Placed>()
  for row, line in lines {
    var corner = Point { x: -width_of(line) / 2, y: row * (letter_height + line_gap) }
    for character in line.chars {
      if character != ' ' {
        placed.push(Placed { character, index: placed.size, corner })
      }

      corner.x += advance_of(character)
    }
  }

  placed
}

fn course_through(placed: [Placed], taboo: Taboo) -> Course {
  (some(first), some(last)) =
    (placed.first(), placed.last()) else return Course(Point { x: 0, y: 0 })

  var course = Course(first.corner.moved(-margin, letter_height))
  for index, letter in placed {
    if index > 0 and placed[index - 1].corner.y != letter.corner.y {
      return_carriage(edit course, placed[index - 1], letter)
    }

    (road, middle) = (letter.road(), letter.middle())
    for run in glyph_of(letter.character).runs {
      wax = Errand { letter: index, hold: run.hold }
      for step, corner in trouble.unluckier_way(taboo, run.corners.map(it => letter.by_hand(it))) {
        course.go_to(corner, if step == 0 { road } else { wax }, middle)
      }
    }
  }

  step_aside(edit course, last)
  course
}

// He comes down to the baseline first, so that he won't end up standing in front of a house.
fn step_aside(edit course: Course, last: Placed) {
  foot = Point { x: last.right(), y: last.corner.y + letter_height }
  if course.end.y < foot.y - letter_height / 10 {
    course.go_to(foot.moved(margin / 5, 0), last.road(), last.middle())
  }

  course.go_to(foot.moved(margin, 0), last.road(), last.middle())
}

// Takes the lane between two lines, so that no house on the way is built in the middle of a word.
fn return_carriage(edit course: Course, from: Placed, to: Placed) {
  lane = to.corner.y - line_gap * 3 / 4
  for x in [from.right() + letter_gap, to.corner.x - letter_gap] {
    course.go_to(Point { x, y: lane }, to.road(), from.middle())
  }
}

// He carries the crayon, on this letter's account.
fn Placed.road(self) -> Errand {
  Errand { is_drawn: false, letter: @index, hold: glyph_of(@character).road_hold }
}

fn Placed.right(self) -> Int { @corner.x + glyph_of(@character).width }

fn Placed.middle(self) -> Point {
  @corner.moved(glyph_of(@character).width / 2, letter_height / 2)
}

// Where a corner of the glyph lands, once the letter is a little tilted and off its line. All the
// unsteadiness is put in here, before the journey is planned, since any that was added to the
// drawing afterward might point an unlucky way.
fn Placed.by_hand(self, corner: Point) -> Point {
  var hand = random.new(@index)
  (tilt, drop) = (hand.between(-50, 50), hand.between(-35, 35))
  @corner.moved(
    corner.x - tilt * (corner.y - letter_height / 2) / 1000,
    corner.y + tilt * corner.x / 1000 + drop,
  )
}
