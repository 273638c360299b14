// The page's state: what he's been asked to write, and how far he has got.
import ./choices { Choices }
import ./diary
import ./line_breaks
import ./links
import ./message { Message }
import ./pace { Pace }
import ./paper { Paper }
import ./poster
import ./scene
import ./taboo { Taboo }
import ./trip { Trip }

pub var chosen = links.linked_choices()

// How long he has been on his way, in milliseconds. It may be past the journey's end.
var elapsed = if prefers_stillness() { scene.forever } else { 0 }
var is_paused = false

pub live message = Message(@chosen.words)
pub live lines = line_breaks.lines_for(@message.rows, @chosen.paper)
pub live trip = Trip(@lines, @chosen.taboo, pace: @chosen.pace)
pub live picture = poster.compose(@trip, @chosen.paper)
pub live entries = diary.entries(@trip)
pub live end = @trip.end()
pub live now = min(@elapsed, @end)
pub live is_finished = @elapsed >= @end
pub live is_walking = not (@is_paused or @is_finished)

fn prefers_stillness() -> Bool { Window.matches_media("(prefers-reduced-motion: reduce)") }

pub fn write(text: Str) {
  @chosen.words = text
  remember()
  if prefers_stillness() { finish() } else { set_out() }
}

// This shows the finished poster, so that one taboo's letters can be compared with another's.
pub fn change_taboo(taboo: Taboo) {
  @chosen.taboo = taboo
  remember()
  finish()
}

pub fn change_paper(paper: Paper) {
  @chosen.paper = paper
  remember()
  finish()
}

// He stays where he is, and goes on as he was.
pub fn change_pace(pace: Pace) {
  @elapsed = @trip.matching_moment(@now, Trip(@lines, @chosen.taboo, pace: pace))
  @chosen.pace = pace
  remember()
}

pub fn set_out(from: Int = 0) {
  @elapsed = from
  @is_paused = false
}

pub fn pause_at(time: Int) {
  @elapsed = time
  @is_paused = true
}

pub fn finish() { @elapsed = scene.forever }

fn remember() {
  links.keep_draft(@chosen)
  update_address_soon()
}

pub fn update_address() {
  links.put_in_address(Choices { ..@chosen, words: @message.text(between_rows: "\n") })
  links.keep_draft(@chosen)
}

// Browsers limit how often an address may change, so this waits for a gap in the typing.
action update_address_soon() {
  restart if running

  await sleep(400ms)
  update_address()
}

task walk {
  run while @is_walking

  var last_frame = await Window.next_frame()
  loop {
    frame = await Window.next_frame()

    // A hidden tab gets no frames, so a long gap counts as a short one.
    @elapsed += (frame.round() - last_frame.round()).to_int_clamped(0, 250)
    last_frame = frame
  }
}
