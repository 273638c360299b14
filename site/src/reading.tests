// Helpers for the page tests, which open the page and read back what it has drawn.
import test_tabs { BrowserTab, css, open_tab }
import unicode

pub fn open_page(address: Str = "/") -> BrowserTab {
  tab = open_tab(address)
  tab.set_frame_rate(4)
  tab
}

// The numbers in an attribute such as "M1 2L3 4" or "translate(1 2)".
pub fn numbers_in(text: Str) -> List<F64> {
  pieces = unicode.split_where(text, it => it is not ('0'..='9' | '.' | '-'))
  pieces.filter_map(it => it.to_float())
}

pub fn numbers_at(tab: BrowserTab, selector: Str, attribute: Str) -> List<F64> {
  numbers_in(tab.attribute(css(selector), attribute) else panic("the attribute is missing"))
}

// What a piece of the poster's handwriting says.
pub fn written(tab: BrowserTab, selector: Str) -> Text {
  expect tab.count(css(".poster {selector}")) == 1
  tab.attribute(css(".poster {selector}"), "aria-label") else panic("it has no label")
}

// How many letters each row of the poster has. The diary's letters are where the poster's are, and
// each starts in its own row, whose top is 1,760 below the last one's.
pub fn rows_on(tab: BrowserTab) -> List<Int> {
  var rows = List<Int>()
  for n in 1..=tab.count(css(".diary li")) {
    start = numbers_at(tab, ".diary li:nth-child({n}) .wax path:first-child", "d")
    expect (tab.attribute(css(".poster .guide path"), "d") else "").contains(
      "M{start[0].to_fixed(0)} {start[1].to_fixed(0)}L"
    )
    if start[1] + 300.0 > 1760.0 * F64(rows.size) { rows.push(0) }
    rows[rows.size - 1] += 1
  }

  rows
}

// The number that a caption gives after these words, whether it's spelled out or not.
pub fn number_after(words: Str, caption: Str) -> Int? {
  word = (try caption.cut_text(words).1).cut(' ').0
  "no one two three four five six seven eight nine ten".words().list().find(word) else word.to_int()
}

// The nights that a caption tells of: one fewer than its days, and any that he spent on the road.
pub fn nights_told(report: Str, aside: Str) -> Int {
  (number_after(" took ", report) else 1) - 1 + (number_after("He also spent ", aside) else 0)
}

pub fn show_moment(tab: BrowserTab, time: Int) { tab.type("How far he has got", "{time}") }

pub fn duration(tab: BrowserTab) -> Int {
  tab.attribute("How far he has got", "max")?.to_int() else panic("the slider has no end")
}

// How far a move is from a compass bearing, measured without any of the page's own arithmetic.
pub fn degrees_off(bearing: Int, east: F64, south: F64) -> F64 {
  ((east.atan2(-south).to_degrees() - F64(bearing) + 180.0).floor_mod(360.0) - 180.0).abs()
}

// How long the journey takes, and where each leg of its wax is.
pub fn journey_on(tab: BrowserTab) -> (Int, List<F64>) {
  show_moment(tab, duration(tab))
  strokes = List.filled_by(tab.count(css(".poster .wax path")), i => {
    numbers_at(tab, ".poster .wax path:nth-child({i + 1})", "d")
  })

  (duration(tab), strokes.flat_map(it => it))
}
