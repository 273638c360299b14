// The shapes of paper. Each has a shorter side of 900, so writing is the same size on all of them.
import ./framing { Area }

// `wrapping_room` is kept below the grass, for a second line in each half of a caption.
pub table Paper | title: Str | width: Int | height: Int | wrapping_room: Int {
  wide          | "Wide"     | 1200       | 900         | 0
  square        | "Square"   | 900        | 900         | 57
  tall          | "Tall"     | 900        | 1200        | 57
}

// How far down the paper the grass has its roots. The captions and the total are below that.
pub fn Paper.ground_level(self) -> Int { @height - 150 - @wrapping_room }

// The part that the journey has to fit, between the compass and the roots of the grass.
pub fn Paper.meadow(self) -> Area {
  Area { left: 10, top: 160, right: @width - 10, bottom: @ground_level() - 5 }
}
