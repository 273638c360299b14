// These check that the journey on a saved poster keeps to the paper, and leaves room for the
// writing.
import ./bounds { bounds_of, outer_bounds }
import ./framing
import ./measuring { lawn, layer, on_paper, play, sheet_of }
import ./paper { Paper }
import ./samples { extreme_moments, extreme_trips, lines_of, sample_trip }
import ./taboo { Breadth, Direction, Taboo }
import ./trip { Trip }

test "the words fit the meadow, and there's one caption at a time, which fits the paper" {
  set_time_limit(120s)
  for walked in extreme_trips() + [sample_trip(14), sample_trip(34)] {
    film = play(walked)
    expect layer(film.still(), "wax").flat_map(it => it.corners()).all(it => lawn.has(it))
    for eighth in 0..=8 {
      captions = film.at(walked.end() * eighth / 8 + 1).filter(it => it.class is "report" | "aside")
      expect captions.map(it => it.class) == ["report", "aside"]
      expect captions.flat_map(it => it.corners()).all(it => sheet_of(:wide).has(it))
    }
  }
}

fn expect_clear_writing(walked: Trip, paper: Paper) {
  film = play(walked, paper: paper)
  for moment in Set.of(extreme_moments(walked)) {
    marks = film.at(moment).filter(it => it.has_corners())
    writing = ["compass", "warning", "month", "report", "aside", "total", "nights"].flat_map(
      class => {
        expect not layer(marks, class).is_empty()
        layer(marks, class).map(it => outer_bounds(it))
      }
    )

    for class in ["courtier", "night", "moon", "house", "wax", "streaks", "footprints", "guide"] {
      for drawn in layer(marks, class).map(it => outer_bounds(it)) {
        expect sheet_of(paper).holds(drawn) and not writing.any(it => it.overlaps(drawn))
      }
    }
  }
}

test "the widest and the tallest signs stay on every paper, and clear of the writing" {
  typed = each(
    "{"W".repeat(16)} WWW\n".repeat(3),
    "{"#".repeat(17)}\n".repeat(2) + ",\n".repeat(4),
    "(\n,",
    ".",
  )
  paper = each(Paper.all)
  expect_clear_writing(
    Trip(lines_of(typed, paper: paper), Taboo {
      direction: each(:south, :east),
      breadth: :insufferable,
    }),
    paper,
  )
}

test "the journey stays on the paper, and clear of the writing" {
  expect_clear_writing(sample_trip(each(0..40)), each(Paper.all))
}

test "he and his night sky don't hide the line about the calendar from the top row" {
  (typed, direction, breadth) = each(
    ("BACK IN FIVE MINUTES", Direction.south, Breadth.customary),
    ("I", Direction.east, Breadth.insufferable),
    ("A\nB\nC\nD\nE\nF", Direction.north, Breadth.insufferable),
  )
  expect_clear_writing(Trip(lines_of(typed), Taboo { direction, breadth }), each(Paper.all))
}

// The claims about his room take this much for granted.
test "nothing is drawn further from his crayon's tip than the overhang allows" {
  walked = Trip(["SZ", "E"], Taboo { direction: each(Direction.all), breadth: :devout })
  film = play(walked)
  for it in walked.timetable {
    for moment in [
      it.walk.until - 1,
      it.night.from + 5,
      (it.night.from + it.night.until) / 2,
      it.night.until - 5,
    ] {
      if not it.leg.ends_at_house and moment != it.walk.until - 1 { continue }
      marks = film.at(moment).filter(mark => mark.has_corners())
      (tip, edges) = (it.leg.to, framing.overhang)
      allowed = bounds_of(
        [tip.moved(edges.left, edges.top), tip.moved(edges.right, edges.bottom)].map(
          corner => on_paper(marks, corner)
        )
      )
      newest_house = if marks.any(mark => mark.class == "night") {
        layer(marks, "house").last()?.owner
      } else {
        none
      }

      for mark in marks {
        if mark.class is "courtier" | "night" | "moon" or mark.owner == newest_house {
          expect allowed.holds(outer_bounds(mark))
        }
      }
    }
  }
}
