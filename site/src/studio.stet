// The page's state: what he's been asked to write, and how far he has got.
import ./message { Message }
import ./poster
import ./taboo { Taboo }
import ./trip { Trip }

pub var typed = "BACK IN FIVE MINUTES"
pub var taboo = Taboo {}

// The moment of the journey that's showing, in milliseconds.
pub var now = 0
pub var is_walking = true

pub live message = Message(@typed)
pub live trip = Trip(@message.words, @taboo)
pub live picture = poster.compose(@trip)

pub fn write(text: Str) {
  @typed = text
  @now = 0
  @is_walking = true
}

task walk {
  run while @is_walking

  var last_frame = await Window.next_frame()
  while @now < @trip.end() {
    frame = await Window.next_frame()

    // A hidden tab gets no frames, so a long gap counts as a short one.
    @now = min(@now + (frame.round() - last_frame.round()).to_int_clamped(0, 250), @trip.end())
    last_frame = frame
  }

  @is_walking = false
}
