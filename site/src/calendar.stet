// A calendar that's entirely made up. Each month has one unlucky direction, and lasts for as long
// as he takes, so the taboo never changes partway through a poster.
import ./taboo { Direction }

pub table month_of(direction: Direction) -> Str {
  :north     => "Lost Mitten"
  :northeast => "Nosy Ogre"
  :east      => "Early Rooster"
  :southeast => "Sulking Carp"
  :south     => "Damp Heron"
  :southwest => "Borrowed Ox"
  :west      => "Late Reply"
  :northwest => "Second-Best Fan"
}

// The journey begins on day 1.
pub fn date(direction: Direction, day: Int) -> Text {
  "{ordinal(day)} of the {month_of(direction)}"
}

fn ordinal(day: Int) -> Text {
  suffix = match day % 10 {
    _ if 11 <= day % 100 <= 13 => "th"
    1 => "st"
    2 => "nd"
    3 => "rd"
    else => "th"
  }

  "{day}{suffix}"
}

expect date(:south, 3) == "3rd of the Damp Heron"
expect [1, 4, 11, 13, 22, 101, 112].map(ordinal).join(" ") == "1st 4th 11th 13th 22nd 101st 112th"
