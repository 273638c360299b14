// The tests' own way to find extremes, and to compare the room that things take up.
import ./player { Mark, Spot }

// The least and the greatest.
pub fn range_of<T: Ordered + Copy>(values: [T]) -> (T, T) {
  (some(low), some(high)) = (values.min(), values.max()) else panic("there's nothing to measure")
  (low, high)
}

pub data Bounds { left: F64, top: F64, right: F64, bottom: F64 }

pub fn bounds_of(spots: [Spot]) -> Bounds {
  (left, right) = range_of(spots.map(it => it.x))
  (top, bottom) = range_of(spots.map(it => it.y))
  Bounds { left, top, right, bottom }
}

// All that a mark could cover, since a curve keeps within its control points.
pub fn outer_bounds(mark: Mark) -> Bounds {
  (inner, edge) =
    (bounds_of(mark.corners()), mark.stroke_width * mark.matrix.a.hypot(mark.matrix.b) / 2.0)
  Bounds {
    left: inner.left - edge,
    top: inner.top - edge,
    right: inner.right + edge,
    bottom: inner.bottom + edge,
  }
}

pub fn Bounds.width(self) -> F64 { @right - @left }
pub fn Bounds.height(self) -> F64 { @bottom - @top }

pub fn Bounds.middle(self) -> Spot {
  Spot { x: (@left + @right) / 2.0, y: (@top + @bottom) / 2.0 }
}

pub fn Bounds.distance_to(self, spot: Spot) -> F64 {
  spot.distance_to(Spot { x: spot.x.clamp(@left, @right), y: spot.y.clamp(@top, @bottom) })
}

pub fn Bounds.has(self, spot: Spot) -> Bool { @left < spot.x < @right and @top < spot.y < @bottom }

pub fn Bounds.overlaps(self, other: Bounds) -> Bool {
  @left < other.right and other.left < @right and @top < other.bottom and other.top < @bottom
}

pub fn Bounds.holds(self, other: Bounds) -> Bool {
  @left <= other.left and other.right <= @right and @top <= other.top and other.bottom <= @bottom
}
