// The box of crayons, and the paper.
import random
import ./scene { Paint, Shape, number }

pub const paper: Literal = "#fdf7e7"
pub const black: Literal = "#2b2530"
pub const gray: Literal = "#6b6259"
pub const pencil: Literal = "#c9bea8"
pub const brown: Literal = "#7d4a25"
pub const red: Literal = "#dc2f2b"
pub const crimson: Literal = "#b8231f"
pub const orange: Literal = "#ee7412"
pub const yellow: Literal = "#f9c623"
pub const green: Literal = "#23903f"
pub const blue: Literal = "#2160cd"
pub const midnight: Literal = "#33388a"
pub const purple: Literal = "#8138b0"
pub const pink: Literal = "#e23f8b"

pub fn line(outline: Str, color: Literal, width: F64 = 2.0) -> Shape {
  :path(outline, Paint { stroke: color, width })
}

// A shape that's outlined, and then colored in.
pub fn colored(outline: Str, fill: Literal, edge: Literal = black, width: F64 = 2.0) -> Shape {
  :path(outline, Paint { stroke: edge, width, fill })
}

pub const tooth_size = 130

// The fill that repeats the tile below.
pub const tooth_fill: Literal = "url(#tooth)"

// Wax doesn't reach into the paper's pits. This tile of paper-colored flecks is repeated over the
// whole drawing, which costs far less on each frame than a filter would.
pub const tooth: List<Shape> = [flecks(1, 1300, 0.55), flecks(2, 520, 0.9), flecks(3, 90, 1.5)]

fn flecks(seed: Int, count: Int, width: F64) -> Shape {
  var grain = random.new(seed), outline = ""
  for _ in 0..count {
    (x, y) = (grain.float() * F64(tooth_size), grain.float() * F64(tooth_size))
    (across, up) = (grain.float() * 1.8, grain.float() * 1.6 - 0.3)
    outline += "M{number(x, places: 1)} {number(y, places: 1)}"
    outline += "l{number(across, places: 1)} {number(-up, places: 1)}"
  }

  line(outline, paper, width: width)
}
