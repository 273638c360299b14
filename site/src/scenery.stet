// What a child puts in every picture: sky along the top, grass along the bottom, and a sun.
import random
import ./crayons { colored, line }
import ./paper { Paper }
import ./scene { Shape, placed }
import ./tally { are_decoration }

pub fn backdrop(paper: Paper) -> List<Shape> {
  claim are_decoration(result)

  roots = paper.ground_level()
  [
    line(scribbled_band(paper, 1, 20, 52, 13), "#a5d3f0", width: 12.0),
    line(scribbled_band(paper, 2, 18, 46, 21), "#6fb4e6a0", width: 6.0),
    placed(F64(paper.width - 92), 78.0, sun()),
    line(scribbled_band(paper, 3, roots - 12, roots, 10), "#b4da84", width: 7.0),
    line(scribbled_band(paper, 4, roots - 18, roots + 2, 14), "#4fa546", width: 2.6),
  ]
}

// A zigzag across the whole poster, between two heights.
fn scribbled_band(paper: Paper, seed: Int, top: Int, bottom: Int, stride: Int) -> Text {
  var hand = random.new(seed), outline = "M22 {bottom}", x = 22
  while x < paper.width - 40 {
    x += hand.between(stride / 2, stride * 3 / 2)
    outline += " {x + hand.between(2, 12)} {top + hand.between(-4, 4)}"
    outline += " {x - hand.between(0, 8)} {bottom + hand.between(-5, 5)}"
  }

  outline
}

fn sun() -> List<Shape> {
  [
    line(
      "M0 -44l2 -18M31 -32l14 -13M45 0l19 2M32 32l12 15M-1 45l-2 20M-32 31l-15 14M-45 -1l-21 2M-31 -33l-13 -12",
      "#f5a814",
      width: 5.0,
    ),
    colored(
      "M1 -35C46 -34 46 36 -1 35C-47 33 -45 -38 7 -33",
      "#fdd83a",
      edge: "#f5a814",
      width: 4.0,
    ),
    line("M-12 -9v2M11 -10v2", crayons.brown, width: 5.0),
    line("M-15 10C-7 20 8 19 16 8", crayons.brown, width: 3.0),
  ]
}
