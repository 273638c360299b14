// Helpers for the tests that save a poster, play it, and measure the marks on the paper.
import codec
import ./bounds { Bounds, bounds_of }
import ./geometry { Point }
import ./paper { Paper }
import ./player { Mark, Player, Spot }
import ./poster
import ./svg_file
import ./trip { Trip }

// The sizes are written out here, so that a slip in paper.stet can't change what's expected.
pub table sheet_of(paper: Paper) -> Bounds {
  :wide   => Bounds { left: 0.0, top: 0.0, right: 1200.0, bottom: 900.0 }
  :square => Bounds { left: 0.0, top: 0.0, right: 900.0, bottom: 900.0 }
  :tall   => Bounds { left: 0.0, top: 0.0, right: 900.0, bottom: 1200.0 }
}

// Three bands across wide paper. The lawn is between the heading and the grass's lower edge.
pub const heading_band = Bounds { ..sheet_of(:wide), bottom: 160.0 }
pub const lawn = Bounds { ..sheet_of(:wide), top: 146.0, bottom: 755.0 }
pub const total_band = Bounds { ..sheet_of(:wide), top: 830.0 }

pub fn play(walked: Trip, paper: Paper = :wide) -> Player {
  Player(svg_file.write("", poster.compose(walked, paper), paper, walked.end()))
}

pub fn layer(marks: [Mark], class: Str) -> List<Mark> { marks.filter(it => it.class == class) }

// Whether the mark's line is a good deal darker than the paper, once it's blended with it.
pub fn stands_out(mark: Mark) -> Bool {
  color = codec.from_hex(mark.stroke[1..]) else return false
  alpha = F64(color.get(3) else 255) / 255.0 * mark.opacity
  F64(color[..3].sum(it => 245 - Int(it))) * alpha > 100.0
}

// A cottage is the corners of each of its parts: its wall, roof, door and window.
pub data Cottage { parts: List<List<Spot>> = [] }

pub fn Cottage.bounds(self) -> Bounds { bounds_of(@parts.flatten()) }

// The cottages that are on show, each of which has to be plain to see.
pub fn cottages_in(marks: [Mark]) -> List<Cottage> {
  var cottages = Map<Int, Cottage>()
  for mark in layer(marks, "house") {
    expect mark.opacity == 1.0 and stands_out(mark)
    cottages.get_or_insert(mark.owner, Cottage {}).parts.push(mark.corners())
  }

  cottages.values()
}

pub fn cottage_parts_in(marks: [Mark]) -> List<List<Spot>> {
  cottages_in(marks).flat_map(it => it.parts)
}

// The pencil guide shows where the ground is on the paper.
pub fn on_paper(marks: [Mark], point: Point) -> Spot {
  guide = marks.first_where(it => it.class == "guide") else panic("there's no guide")
  guide.matrix.place(F64(point.x), F64(point.y))
}

// How long one of the ground's units is on the paper.
pub fn unit_of(marks: [Mark]) -> F64 {
  on_paper(marks, Point { x: 0, y: 0 }).distance_to(on_paper(marks, Point { x: 1, y: 0 }))
}
