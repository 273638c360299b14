// A few finished letters by themselves, with their cottages.
import ./alphabet { letter_height }
import ./hold
import ./lodgings
import ./stage { Shapes }
import ./timetable { TimedLeg }
import ./trail

// This leaves room for a cottage on the outermost elbow.
const padding = hold.reach + 170

// The paper's grain is enlarged by this much, to suit the ground's units.
const grain = 12

pub view Specimen(legs: [TimedLeg]) {
  live shown = without_road(legs)
  live shapes = [trail.footprints(@shown)] + trail.wax(@shown) + lodgings.cottages(@shown)
  live frame = frame_round(@shown)

  <svg
    class="specimen"
    viewBox="{@frame.x} {@frame.y} {@frame.width} {@frame.height}"
    aria-hidden="true"
  >
    <Shapes shapes={@shapes} now={legs[legs.size - 1].walk.until}/>
    <rect
      x={@frame.x / grain}
      y={@frame.y / grain}
      width={@frame.width / grain}
      height={@frame.height / grain}
      transform="scale({grain})"
      fill="url(#tooth)"
    />
  </svg>
}

// Leaves out the way to the first letter, and the way on from the last.
fn without_road(legs: [TimedLeg]) -> List<TimedLeg> {
  (first, last) = timetable.ends_of_wax(legs)
  legs[first..=last]
}

type Frame { x: Int, y: Int, width: Int, height: Int }

// It goes by the strokes and not the detours, so a letter is the same size under every taboo.
fn frame_round(legs: [TimedLeg]) -> Frame {
  corners = legs.flat_map(it => [it.leg.stroke.from, it.leg.stroke.to])
  (x, width) = extent(corners.map(it => it.x))
  (y, height) = extent(corners.map(it => it.y))
  Frame { x, y, width, height }
}

// The start and the length of a padded range that holds these, and has room for a whole letter.
fn extent(values: [Int]) -> (Int, Int) {
  (some(low), some(high)) = (values.min(), values.max()) else panic("a letter has some corners")
  length = max(high - low, letter_height) + 2 * padding
  ((low + high - length) / 2, length)
}
