// All that the user chooses, which is all that decides a poster.
import ./pace { Pace }
import ./paper { Paper }
import ./taboo { Breadth, Direction, Taboo }

// The defaults are those of a first visit.
pub data Choices {
  words: Text = "BACK IN FIVE MINUTES",
  taboo: Taboo = Taboo {},
  paper: Paper = :wide,
  pace: Pace = :stately,
}

// What each choice is called in a link and in a draft. A link has them in this order.
pub type Field = words | unlucky | width | paper | pace

pub fn Choices.text_of(self, field: Field) -> Text {
  match field {
    :words => @words
    :unlucky => @taboo.direction.name
    :width => @taboo.breadth.name
    :paper => @paper.name
    :pace => @pace.name
  }
}

// Text that names no choice changes nothing.
pub fn Choices.read(edit self, field: Field, text: Str) {
  match field {
    :words => @words = text
    :unlucky => @taboo.direction = Direction.from_name(text) else return
    :width => @taboo.breadth = Breadth.from_name(text) else return
    :paper => @paper = Paper.from_name(text) else return
    :pace => @pace = Pace.from_name(text) else return
  }
}

test "every choice can be read back from the fields" (chosen: Choices) {
  var found = Choices {}
  for field in Field.all { found.read(field, chosen.text_of(field)) }
  expect found == chosen
}
