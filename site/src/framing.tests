import ./samples { random_lines }
import ./taboo { Taboo }

const field = Area { left: 10, top: 200, right: 900, bottom: 700 }

test "the letters keep their size and place when the taboo changes" (seed: Int, taboo: Taboo) {
  lines = random_lines(seed)
  expect fit(typesetting.lay_out(lines, taboo), field)
    == fit(typesetting.lay_out(lines, Taboo {}), field)
}

test "words are centered across the field if they fill its height, and down it if they fill its width" {
  expect fit(typesetting.lay_out(["A", "B", "C"], Taboo {}), field).x == 455 * parts
  placement = fit(typesetting.lay_out(["INCONVENIENCED"], Taboo {}), field)
  expect placement.y + 500 * placement.scale == 450 * parts
}
