// The courtier's parts, as a child would draw them. He faces east, with the origin between his
// feet, and is about 140 high in his hat.
import ./crayons { black, colored, line }
import ./scene { Group, Shape }
import ./tally { are_decoration, is_decoration }

const robe: Literal = "#1b9aa0"
const powder: Literal = "#fffaf0"

pub fn body() -> List<Shape> {
  claim are_decoration(result)

  [
    colored("M-20 -27C-32 -16 -44 -10 -60 -12L-58 -1C-42 1 -26 -5 -12 -17Z", crayons.red),
    colored("M-12 -67L13 -68L30 -18C10 -14 -10 -18 -29 -15Z", robe),
    line("M-9 -60L-19 -25L-1 -61L-8 -22L7 -59L4 -23L13 -47L15 -23L20 -32", "#8fdcd0"),
    line("M-19 -41L20 -43", crayons.yellow, width: 4.5),
    colored("M3 -103C27 -102 28 -66 3 -64C-23 -62 -27 -101 3 -103Z", powder),

    // His real eyebrows are plucked, and smudges are painted on higher up.
    line("M-3 -92h2M11 -93h2", "#8b8490", width: 4.0),
    line("M-1 -83v1M13 -84v1", black, width: 3.8),
    line("M-9 -75h1M17 -77h0.5", "#f6a3a3", width: 6.0),
    line("M5 -77L0 -74M8 -77L13 -75M6 -64L7 -58", black, width: 1.5),
    line("M5 -71h3", crayons.red, width: 2.6),

    // The hat of rank has a tall knob, and a ribbon behind.
    colored(
      "M-17 -94C-19 -103 -15 -107 -13 -108C-19 -146 6 -148 3 -109C12 -108 18 -104 19 -98C6 -102 -6 -100 -17 -94Z",
      black,
    ),
    line("M-15 -104C-27 -126 -42 -116 -45 -90", black, width: 4.5),
  ]
}

// It hangs from the origin, so that it can swing.
pub fn leg() -> List<Shape> {
  claim are_decoration(result)

  [line("M0 0L0 19", black, width: 3.0), colored("M-3 17C5 13 13 15 12 21L-3 22Z", black)]
}

// One hand holds the crayon, and the other a fan.
pub fn arms() -> List<Shape> {
  claim are_decoration(result)

  [
    colored("M35 -57L35 -80C46 -81 55 -73 57 -63Z", crayons.yellow, width: 1.6),
    line("M35 -57L43 -78M35 -57L52 -72", crayons.red, width: 1.4),
    colored("M-11 -65L-31 -60C-38 -46 -34 -33 -28 -31L-16 -43Z", robe),
    colored("M12 -66L32 -58C39 -44 36 -32 30 -30L17 -43Z", robe),
    colored(
      "M-33 -64c-8 0 -8 10 0 10c5 0 5 -10 0 -10ZM35 -62c7 0 7 9 0 9c-5 0 -5 -9 0 -9Z",
      powder,
      width: 1.6,
    ),
  ]
}

// Its tip is at the origin.
pub fn crayon(color: Literal) -> Shape {
  claim is_decoration(result)

  :group(Group {
    transform: "rotate(-4)",
    shapes: [
      colored("M-3 0L-13 -29L-14 -158L14 -160L13 -29L3 0Z", color),
      colored("M-15 -37L15 -36L16 -146L-16 -145Z", "#ffffff88"),
      line("M-14 -48l7 -5l7 5l7 -5l7 5M-15 -132l8 -5l7 5l7 -5l8 5", black, width: 2.6),
      colored("M0 -68C-10 -70 -10 -116 0 -118C10 -116 10 -70 0 -68Z", color, edge: "none"),
    ],
  })
}
