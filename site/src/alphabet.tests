test "a glyph is read as its runs, in thousandths of a capital's height" {
  glyph = glyph_for('T') else panic("there's no T")
  corners = glyph.runs.map(run => run.corners.map(corner => (corner.x, corner.y)))
  expect corners == [[(0, 0), (700, 0)], [(350, 0), (350, 1000)]]
  expect glyph.width == 700
}

test "there's a glyph for every letter and digit" {
  for character in "ABCDEFGHIJKLMNOPQRSTUVWXYZabcdefghijklmnopqrstuvwxyz0123456789".chars {
    expect glyph_for(character) is not none
  }
}

fn shape_of(glyph: Glyph) -> List<List<Point>> { glyph.runs.map(run => run.corners) }

test "every run leaves a mark, and no two glyphs are alike" {
  for character, glyph in glyphs {
    expect glyph.runs.all(run => run.corners.size >= 2 and run.corners[0] != run.corners[1])
    expect glyphs.all((other, its) => other == character or shape_of(its) != shape_of(glyph))
  }
}
