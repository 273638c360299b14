// The poster, and the controls that move it through time.
import icons { Icon }
import ./crayons
import ./diary
import ./pace_picker { PacePicker }
import ./stage { Shapes }
import ./studio
import ./timetable

// An arrow key moves him by this many milliseconds, so that it can't skip a night.
const arrow_step = timetable.shortest_night / 2

pub view Easel() {
  <div class="easel">
    <Poster/>
    <Subtitle/>
    <Playback/>
  </div>
}

view Poster() {
  live nights = studio.trip.journey.nights().with_noun("night", "nights")
  live description =
    "“{studio.message.text()}”, walked in crayon by a courtier who spends {@nights} "
      + "in cottages to avoid going {studio.chosen.taboo.direction.name}"

  <svg
    id="poster"
    class="poster"
    viewBox="0 0 {studio.chosen.paper.width} {studio.chosen.paper.height}"
    style.--shape="{studio.chosen.paper.width} / {studio.chosen.paper.height}"
    role="img"
    aria-label={@description}
  >
    <pattern
      id="tooth"
      width={crayons.tooth_size}
      height={crayons.tooth_size}
      patternUnits="userSpaceOnUse"
    >
      <Shapes shapes={crayons.tooth}/>
    </pattern>
    <Shapes shapes={studio.picture} now={studio.now}/>
  </svg>
}

// On a phone, the poster's own caption is too small to read.
view Subtitle() {
  live commentary = diary.commentary(studio.trip)
  live report = @commentary
    .first_where(((span, _)) => span.has(studio.now))
    .map(((_, caption)) => caption.report)

  <p class="subtitle">{@report else panic("there's always a caption")}</p>
}

view Playback() {
  live is_blank = studio.message.rows.is_empty()

  fn play_or_pause() {
    if studio.is_walking {
      studio.pause_at(studio.now)
    } else {
      studio.set_out(from: if studio.is_finished { 0 } else { studio.now })
    }
  }

  fn step_by_arrow(press: KeyEvent) {
    if press.alt or press.ctrl or press.meta { return }
    step = match press.key {
      "ArrowRight" | "ArrowUp" => arrow_step
      "ArrowLeft" | "ArrowDown" => -arrow_step
      else => return
    }

    press.prevent_default()
    studio.pause_at((studio.now + step).clamp(0, studio.end))
  }

  <div class="playback">
    <button class="play" disabled={@is_blank} on.click={play_or_pause()}>
      if studio.is_walking {
        <Icon name={icons.pause}/>"Pause"
      } else if studio.is_finished {
        <Icon name={icons.footprints}/>"Walk it"
      } else {
        <Icon name={icons.play}/>"Carry on"
      }
    </button>
    <input
      type="range"
      aria-label="How far he has got"
      min="0"
      max={studio.end}
      disabled={@is_blank}
      value={studio.now}
      on.input={studio.pause_at(value)}
      on.keydown={step_by_arrow(event)}
    />
    <button disabled={studio.is_finished} on.click={studio.finish()}>
      <Icon name={icons.skip_forward}/>"Finish"
    </button>
    <PacePicker/>
  </div>
}
