// Cubics in t, which runs from 0 to 1 along a span. Every influence line is made of them.

pub data Cubic { constant: F64 = 0.0, linear: F64 = 0.0, square: F64 = 0.0, cube: F64 = 0.0 }

// Returns the straight line that goes from `start` at t = 0 to `end` at t = 1.
pub fn straight(start: F64, end: F64) -> Cubic { Cubic { constant: start, linear: end - start } }

// Returns the curve that's 0 at both ends, and whose second derivative goes from `-start` to
// `-end`. That's how a span sags below its chord.
pub fn sag(start: F64, end: F64) -> Cubic {
  Cubic { linear: start / 3.0 + end / 6.0, square: -start / 2.0, cube: (start - end) / 6.0 }
}

pub fn Cubic.at(self, t: F64) -> F64 { @constant + t * (@linear + t * (@square + t * @cube)) }

pub fn Cubic.plus(self, other: Cubic) -> Cubic {
  Cubic {
    constant: @constant + other.constant,
    linear: @linear + other.linear,
    square: @square + other.square,
    cube: @cube + other.cube,
  }
}

pub fn Cubic.times(self, factor: F64) -> Cubic {
  Cubic {
    constant: @constant * factor,
    linear: @linear * factor,
    square: @square * factor,
    cube: @cube * factor,
  }
}
