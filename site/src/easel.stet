// The poster, and the controls that move it through time.
import icons { Icon }
import ./crayons
import ./poster
import ./stage { Shapes }
import ./studio

pub view Easel() {
  <div class="easel">
    <Poster/>
    <Playback/>
  </div>
}

view Poster() {
  <svg
    id="poster"
    class="poster"
    viewBox="0 0 {poster.width} {poster.height}"
    role="img"
    aria-label={studio.message.text()}
  >
    <pattern
      id="tooth"
      width={crayons.tooth_size}
      height={crayons.tooth_size}
      patternUnits="userSpaceOnUse"
    >
      <Shapes shapes={crayons.tooth}/>
    </pattern>
    <Shapes shapes={studio.picture} now={studio.now}/>
  </svg>
}

view Playback() {
  live is_blank = studio.message.words.is_empty()

  fn play_or_pause() {
    if studio.is_walking {
      studio.pause_at(studio.now)
    } else {
      studio.set_out(from: if studio.has_arrived { 0 } else { studio.now })
    }
  }

  <div class="playback">
    <button class="play" disabled={@is_blank} on.click={play_or_pause()}>
      if studio.is_walking {
        <Icon name={icons.pause}/>"Pause"
      } else if studio.has_arrived {
        <Icon name={icons.footprints}/>"Walk it"
      } else {
        <Icon name={icons.play}/>"Carry on"
      }
    </button>
    <input
      type="range"
      aria-label="How far he has got"
      min="0"
      max={studio.trip.end()}
      disabled={@is_blank}
      value={studio.now}
      on.input={studio.pause_at(value)}
    />
    <button disabled={studio.has_arrived} on.click={studio.finish()}>
      <Icon name={icons.skip_forward}/>"Finish"
    </button>
  </div>
}
