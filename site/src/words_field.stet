// Where the words are typed.
import ./message { Message }
import ./studio
import ./wording { counted }

// The advice names no more than this many of the characters that he leaves out.
const most_examples = 6

pub view WordsField() {
  <div class="words">
    <label for="words">"Your words"</label>
    <textarea
      id="words"
      rows={message.most_rows}
      aria-describedby="words-advice"
      autocomplete="off"
      autocapitalize="characters"
      spellcheck="false"
      value={studio.chosen.words}
      on.input={studio.write(value)}
    ></textarea>
    <p id="words-advice" class="hint" role="status">{advice(studio.message)}</p>
  </div>
}

fn advice(written: Message) -> Text {
  rows = counted(message.most_rows, "row")
  var sentences = List<Text>()
  if not written.unknown.is_empty() {
    examples = written.unknown[..min(most_examples, written.unknown.size)].join(" ")
    others = if written.unknown.size > most_examples { " and the rest" } else { "" }
    sentences.push("He was never taught {examples}{others}, so he leaves that out.")
  }

  if written.has_more_rows { sentences.push("He stops after {rows}.") }
  if written.is_cut_short {
    sentences.push("He stops after {message.most_letters} letters.")
  }

  if written.rows.is_empty() { sentences.push("Type a few words, and he will set out.") }
  if sentences.is_empty() {
    "Up to {message.most_letters} letters, in up to {rows}. Enter starts a row. He walks in capitals."
  } else {
    sentences.join(" ")
  }
}
