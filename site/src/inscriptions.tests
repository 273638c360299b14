import ./alphabet
import ./bounds { bounds_of }
import ./pace { Pace }
import ./player { Spot }
import ./reading { nights_told, numbers_in }
import ./remarks
import ./samples { all_taboos, random_lines, walkable_characters }

// The corners of some writing, on the paper.
fn corners_of(writing: Shape) -> List<Spot> {
  :group(group) = writing else panic("it's a group")
  [:path(outline, _)] = group.shapes else panic("it's one path")
  [x, y, scale] = numbers_in(group.transform else "") else panic("it's moved and scaled")
  numbers_in(outline).chunks(2).map(it => Spot { x: x + it[0] * scale, y: y + it[1] * scale })
}

fn corners_needed(text: Str) -> Int {
  text.replace(" ", "").chars
    .list()
    .sum(it => alphabet.glyph_of(it).runs.sum(run => run.corners.size))
}

// Its report is below the journey, its aside below that, and both are above the total.
fn expect_whole(caption: Caption, paper: Paper) {
  [report, aside] =
    write_caption(caption, paper).map(it => corners_of(it)) else panic("it has two parts")
  expect report.size == corners_needed(caption.report)
    and aside.size == corners_needed(caption.aside)
  expect (report + aside).all(it => 18.0 < it.x < F64(paper.width) - 18.0)

  (above, below) = (bounds_of(report), bounds_of(aside))
  expect F64(paper.ground_level()) + 10.0 < above.top and above.bottom + 3.0 < below.top
  expect below.bottom < F64(paper.height) - 64.0
}

test "the longest captions are whole on every paper, and keep to their own room" {
  paper = each(Paper.all)
  count = each("three", "seven", "eight", "48")
  asides = remarks.on_hosts[..] + remarks.excuses[..] + remarks.on_easy_letters[..]
  for i, remark in asides {
    host = remarks.on_hosts[i % remarks.on_hosts.size]
    expect_whole(
      Caption {
        report: "The exclamation mark took {count} days. {host}",
        aside: "He also spent {count} nights on the road. {remark}",
      },
      paper,
    )
  }
}

test "every caption of a journey is whole" (seed: Int, taboo: Taboo, paper: Paper) {
  for (_, caption) in diary.commentary(Trip(random_lines(seed), taboo)) {
    expect_whole(caption, paper)
  }
}

// What each piece of writing that comes and goes says at this moment.
fn labels_at(shapes: [Shape], now: Int) -> List<Text> {
  var labels = List<Text>()
  for shape in shapes {
    if shape is :during(span, inner) and span.has(now) {
      labels += inner.filter_map(it => if it is :group(group) { group.label } else { none })
    }
  }

  labels
}

// Each caption on the poster, and when it appears. There has to be just one at a time.
fn captions_seen(walked: Trip) -> List<(Int, Caption)> {
  shapes = captions(walked, :wide)
  var changes = Set.of([0])
  for shape in shapes {
    :during(span, _) = shape else panic("a caption comes and goes")
    for time in [span.from, span.until] {
      if time < scene.forever { _ = changes.add(time) }
    }
  }

  changes.keys().sorted().map(time => {
    [report, aside] = labels_at(shapes, time) else panic("there should be just one caption")
    (time, Caption { report, aside })
  })
}

test "the captions so far never tell of more nights than the total shows" (
  seed: Int,
  taboo: Taboo,
) {
  walked = Trip(random_lines(seed), taboo, pace: each(Pace.all))
  totals = nights_total(walked, :wide)
  var told = 0
  for (time, caption) in captions_seen(walked) {
    if caption.report.starts_with("The message") { told = 0 }
    told += nights_told(caption.report, caption.aside)
    [total] = labels_at(totals, time) else panic("there should be just one total")
    expect told <= (total.to_int() else panic("the total is a number"))
  }
}

fn expect_timely_captions(walked: Trip) {
  (seen, entries) = (captions_seen(walked), diary.entries(walked))
  for entry in entries {
    deeds = walked.legs_of(entry.index).filter(it => it.leg.stroke.is_drawn or it.leg.ends_at_house)
    (time, caption) = seen[entry.index + 1]
    expect caption == entry.caption() and time == deeds.map(it => it.walk.until).max()
    expect seen[entry.index + 2].0 - time >= 2000
  }

  expect seen[0].1.report == "He is setting out."
  expect seen[entries.size + 1..] == [(walked.end(), diary.last_word(walked))]
}

test "a caption comes with its letter's last wax or house, and stays for two seconds" (
  seed: Int,
  taboo: Taboo,
) {
  expect_timely_captions(Trip(random_lines(seed), taboo, pace: each(Pace.all)))
}

// A small last mark may be less than half of the way from the letter before to where he stops.
test "no last character hurries the caption before it" {
  (taboo, pace) = (each(all_taboos()), each(Pace.all))
  for first in ["V", "L"] {
    for last in walkable_characters() {
      expect_timely_captions(Trip([first + last], taboo, pace: pace))
    }
  }
}
