// A compass in crayon, with the unlucky wedge colored in. Its middle is at the origin.
import ./crayons
import ./scene { Group, Shape, number }
import ./taboo { Taboo }

const radius = 40.0

pub fn draw(taboo: Taboo) -> List<Shape> {
  rim = "M2 -41C25 -41 42 -23 41 1C40 24 22 42 -1 41C-25 40 -42 22 -41 -2C-39 -25 -20 -43 8 -39"
  [
    crayons.colored(rim, "#fbe9a6", edge: "none"),
    crayons.line("M0 -46L1 46M-46 1L46 -1M-24 -24L25 24M24 -25L-24 24", "#c9a35a", width: 1.5),
    wedge(taboo),
    crayons.line(rim, crayons.brown, width: 3.0),
  ]
}

// It's drawn pointing north, and then turned.
fn wedge(taboo: Taboo) -> Shape {
  half = (F64(taboo.breadth.degrees) / 2.0).to_radians()
  (x, y) = (number(radius * half.sin()), number(-radius * half.cos()))
  outline = "M0 0L-{x} {y}A{number(radius)} {number(radius)} 0 0 1 {x} {y}Z"
  :group(Group {
    shapes: [crayons.colored(outline, crayons.red, edge: "#9c1a1a")],
    name: "wedge",
    transform: "rotate({45 * Int(taboo.direction)})",
  })
}
