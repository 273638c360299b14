// How closely the houses are held to each stroke, and why. alphabet.txt names the hold of each run
// of wax that isn't ordinary.

// Every house is within this of its stroke's line, which is a quarter of a letter's height. It may
// also be this far past an end, across or down the page, and so be further from the stroke itself.
pub const reach = 250

// This is a sixth of a letter's height.
pub const slender_reach = 166

// `hug` is a further limit on a house, under a taboo of `from_degrees` or wider. It's measured from
// the stroke itself, which is stricter near its ends. If a stroke `has_clear_ends`, the cottages
// shrink and step away from them.
pub table Hold  | hug: Int?     | from_degrees: Int | has_clear_ends: Bool {
  // Most strokes can afford a big elbow.
  ordinary      | none          | 0                 | false

  // The stem of an I or a T, or the bar of an A or an H, crosses the middle of its letter. There a
  // broad zigzag would make an E of the I, a 4 of the A, or an M of the H.
  slender       | slender_reach | 75                | false

  // A 1, a J, a Y or a plus is known by small parts, such as a flag, which one cottage could hide.
  delicate      | reach         | 0                 | true

  // He carries the crayon up to such a character, across it, and aside if it's the last. Those
  // houses could crowd it too, but there's no wax here to keep in view.
  delicate_road | reach         | 0                 | false
}

// The hold on the roads that count toward a character, if its runs have these.
pub fn Hold.of_roads(runs: [Hold]) -> Hold {
  if runs.has(:delicate) { :delicate_road } else { :ordinary }
}
