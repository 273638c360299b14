import ./reading { number_after }
import ./remarks
import ./samples { all_taboos, random_lines, walkable_characters }

test "the longest captions can be written, and fit across the poster" {
  for host in remarks.on_hosts {
    expect report_hand.width_of("The exclamation mark took seven days. {host}") < 1160.0
  }

  for remark in remarks.on_hosts[..] + remarks.excuses[..] + remarks.on_easy_letters[..] {
    expect aside_hand.width_of("He also spent seven nights on the road. {remark}") < 1160.0
  }
}

// What each piece of writing that comes and goes says at this moment.
fn labels_at(shapes: [Shape], now: Int) -> List<Text> {
  var labels = List<Text>()
  for shape in shapes {
    if shape is :during(span, inner) and span.has(now) {
      labels += inner.filter_map(it => if it is :group(group) { group.label } else { none })
    }
  }

  labels
}

// Each caption on the poster, and when it appears. There has to be just one at a time.
fn captions_seen(walked: Trip) -> List<(Int, Caption)> {
  shapes = captions(walked)
  var changes = Set.of([0])
  for shape in shapes {
    :during(span, _) = shape else panic("a caption comes and goes")
    for time in [span.from, span.until] {
      if time < scene.forever { _ = changes.add(time) }
    }
  }

  changes.keys().sorted().map(time => {
    [report, aside] = labels_at(shapes, time) else panic("there should be just one caption")
    (time, Caption { report, aside })
  })
}

test "the captions so far never tell of more nights than the total shows" (
  seed: Int,
  taboo: Taboo,
) {
  walked = Trip(random_lines(seed), taboo)
  totals = nights_total(walked)
  var told = 0
  for (time, caption) in captions_seen(walked) {
    if caption.report.starts_with("The message") { told = 0 }
    told += (number_after(" took ", caption.report) else 1) - 1
    told += number_after("He also spent ", caption.aside) else 0
    [total] = labels_at(totals, time) else panic("there should be just one total")
    expect told <= (total.to_int() else panic("the total is a number"))
  }
}

fn expect_timely_captions(walked: Trip) {
  (seen, entries) = (captions_seen(walked), diary.entries(walked))
  for entry in entries {
    deeds = walked.legs_of(entry.index).filter(it => it.leg.stroke.is_drawn or it.leg.ends_at_house)
    (time, caption) = seen[entry.index + 1]
    expect caption == entry.caption() and time == deeds.map(it => it.walk.until).max()
    expect seen[entry.index + 2].0 - time >= 2000
  }

  expect seen[0].1.report == "He is setting out."
  expect seen[entries.size + 1..] == [(walked.end(), diary.last_word(walked))]
}

test "a caption comes with its letter's last wax or house, and stays for two seconds" (
  seed: Int,
  taboo: Taboo,
) {
  expect_timely_captions(Trip(random_lines(seed), taboo))
}

// A small last mark may be less than half of the way from the letter before to where he stops.
test "no last character hurries the caption before it" {
  taboo = each(all_taboos())
  for first in ["V", "L"] {
    for last in walkable_characters() { expect_timely_captions(Trip([first + last], taboo)) }
  }
}
