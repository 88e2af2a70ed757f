// Cubics in t, which runs from 0 to 1 along a span. Every influence line is made of them.

part proofs/cubic

import ./rounding { sums_keep_order }

pub data Cubic { constant: F64 = 0.0, linear: F64 = 0.0, square: F64 = 0.0, cube: F64 = 0.0 }

// Returns the straight line that goes from `start` at t = 0 to `end` at t = 1.
pub fn straight(start: F64, end: F64) -> Cubic { Cubic { constant: start, linear: end - start } }

// Returns the curve that's 0 at both ends, and whose second derivative goes from `-start` to
// `-end`. That's how a span sags below its chord.
pub fn sag(start: F64, end: F64) -> Cubic {
  Cubic { linear: start / 3.0 + end / 6.0, square: -start / 2.0, cube: (start - end) / 6.0 }
}

pub fn Cubic.at(self, t: F64) -> F64 { @constant + t * (@linear + t * (@square + t * @cube)) }

// Returns a number that `at` never exceeds from t = `from` to `to`, neither of which may be
// negative.
//
// It has to do the same operations as `at`, in the same order. Rounding never swaps the order of
// two results, so the ceiling then needs no allowance for it.
pub fn Cubic.ceiling(self, from: F64, to: F64) -> F64 {
  inner = @square + highest_product(from, to, @cube)
  middle = @linear + highest_product(from, to, inner)
  @constant + highest_product(from, to, middle)
}

fn highest_product(from: F64, to: F64, factor: F64) -> F64 {
  (if factor > 0.0 { to } else { from }) * factor
}

pub fn Cubic.plus(self, other: Cubic) -> Cubic {
  Cubic {
    constant: @constant + other.constant,
    linear: @linear + other.linear,
    square: @square + other.square,
    cube: @cube + other.cube,
  }
}

pub fn Cubic.times(self, factor: F64) -> Cubic {
  Cubic {
    constant: @constant * factor,
    linear: @linear * factor,
    square: @square * factor,
    cube: @cube * factor,
  }
}

// Returns the area under just those parts of the curve that are above 0, from t = `from` to `to`.
pub fn Cubic.positive_area(self, from: F64, to: F64) -> F64 {
  claim result >= 0.0

  // Between its turning points the curve crosses 0 at most once.
  (first_turn, second_turn) = @turning_points()
  var area = 0.0, start = from
  for end in [first_turn, second_turn, to] {
    if not start < end <= to { continue }

    crossing = @crossing(start, end)
    for part in [@integral(start, crossing), @integral(crossing, end)] {
      if part > 0.0 { area += part }
    }

    start = end
  }

  area
}

// Returns where the slope is 0, in order. Any point that doesn't exist is infinite or NaN.
fn Cubic.turning_points(self) -> (F64, F64) {
  // This form of the quadratic formula stays accurate when `cube` is tiny or 0.
  root = (@square * @square - 3.0 * @cube * @linear).sqrt()
  shared = -(@square + root.copysign(@square))
  (one, other) = (shared / (3.0 * @cube), @linear / shared)
  if other < one { (other, one) } else { (one, other) }
}

// An area's error goes as the square of its root's, so this many are enough for a double.
const halvings = 32

// Returns where a curve that only rises or only falls crosses 0, or `end` if it doesn't.
fn Cubic.crossing(self, start: F64, end: F64) -> F64 {
  starts_above = @at(start) > 0.0
  if starts_above == (@at(end) > 0.0) { return end }

  var low = start, high = end
  for _ in 0..halvings {
    middle = (low + high) / 2.0
    if starts_above == (@at(middle) > 0.0) { low = middle } else { high = middle }
  }

  (low + high) / 2.0
}

// Simpson's rule is exact for a cubic.
fn Cubic.integral(self, start: F64, end: F64) -> F64 {
  (end - start) / 6.0 * (@at(start) + 4.0 * @at((start + end) / 2.0) + @at(end))
}
