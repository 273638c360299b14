import html { Tag }
import ./reading { degrees_off, numbers_in }
import ./samples { lines_of }
import ./taboo { Direction, Taboo }
import ./trip { Trip }

fn saved(words: [Text], taboo: Taboo = Taboo {}) -> Text {
  walked = Trip(lines_of(words.join(" ")), taboo)
  write(words.join(" "), poster.compose(walked, :wide), :wide, walked.end())
}

fn tags_in(file: Str) -> List<Tag> {
  html.tokens(file).filter_map(token => if token is :start(tag) { tag } else { none })
}

// The tags that come `offset` after each one of this class.
fn near_class(tags: [Tag], class: Str, offset: Int) -> List<Tag> {
  var found = List<Tag>()
  for at, tag in tags {
    if tag.get("class") == class { found.push(tags[at + offset]) }
  }

  found
}

fn parts_of(tag: Tag, name: Str) -> List<Text> {
  (tag.get(name) else panic("the attribute is missing")).split(';').list().map(it => "{it}")
}

test "the saved courtier never moves an unlucky way" {
  point = each(0..8)
  tags = tags_in(saved(["SOFT", "OAK"], taboo: Taboo {
    direction: Direction.all[point],
    breadth: :prudent,
  }))

  stops = parts_of(near_class(tags, "courtier", 2)[0], "values").map(it => numbers_in(it))
  expect stops.size > 100
  for i in 1..stops.size {
    if stops[i] == stops[i - 1] { continue }
    expect degrees_off(45 * point, stops[i][0] - stops[i - 1][0], stops[i][1] - stops[i - 1][1])
      > 37.5
  }
}

test "the saved total changes as each house appears, and without animation shows the last" {
  tags = tags_in(saved(["LET"]))
  (houses, totals) = (near_class(tags, "house", -1), near_class(tags, "nights", -1))
  expect houses.size == 4 and totals.size == 5
  for i, house in houses {
    expect parts_of(house, "values") == ["none", "inline"]
    appears = parts_of(house, "keytimes")[1]
    expect parts_of(totals[i], "keytimes").last() == appears
      and parts_of(totals[i], "values").last() == "none"
    expect parts_of(totals[i + 1], "keytimes")[1] == appears
  }

  expect near_class(tags, "house", -2).all(it => it.get("display") is none)
  expect near_class(tags, "nights", -2).map(it => it.get("display") is none)
    == [false, false, false, false, true]
}

test "the first wax grows from where he is to where he goes, and for just as long" {
  tags = tags_in(saved(["L"]))
  (growth, walker) = (near_class(tags, "wax", 3)[0], near_class(tags, "courtier", 2)[0])
  expect tags.any(it => it.get("id") == "film" and it.get("dur") == walker.get("dur"))

  // His keys 1 and 2 are the walk up to the letter, so 3 and 4 are its first leg.
  stops = parts_of(walker, "values")
  expect parts_of(growth, "values") == ["M{stops[3]}L{stops[3]}", "M{stops[3]}L{stops[4]}"]

  length = numbers_in(parts_of(walker, "dur")[0])[0]
  times = parts_of(walker, "keytimes").map(it => (numbers_in(it)[0] * length).round())
  expect growth.get("begin") == "film.begin+{number(times[3])}ms"
  expect growth.get("dur") == "{number(times[4] - times[3])}ms"

  appearing = near_class(tags, "wax", 2)[0]
  expect numbers_in(parts_of(appearing, "keytimes")[1])[0] * length > times[3] + 0.5
}

// A browser silently ignores an animation that breaks any of these.
test "every animation has its keys in order, from start to end, with a value for each" {
  animations = tags_in(saved(["BACK", "SOON"])).filter(it => it.name.starts_with("animate"))
  expect animations.size > 100
  for tag in animations {
    times = parts_of(tag, "keytimes").map(it => it.to_float() else panic("it isn't a number"))
    expect times.size == parts_of(tag, "values").size and times[0] == 0.0
    for i in 1..times.size { expect times[i - 1] <= times[i] <= 1.0 }
    expect tag.get("calcmode") == "discrete" or times.last() == 1.0
  }
}

test "typed markup stays text, and every tag is closed" {
  file = saved(["</TITLE>&"])
  expect file.contains("<title>&lt;/TITLE&gt;&amp;</title>")
  for name in ["svg", "g", "pattern"] {
    expect file.split_text("<{name}").list().size == file.split_text("</{name}>").list().size
  }
}
