// A bay is the spans between two neighboring supports that hold the beam up. This module works out
// how one would bend if it were cut free there and simply supported. Sagging moments and downward
// deflections are positive.

import ./bridge { Span }
import ./cubic { Cubic }
import ./distance { Distance }

// How far a unit moment at one end of a bay turns that end, or the other one.
pub data Flexibility { left: F64 = 0.0, across: F64 = 0.0, right: F64 = 0.0 }

// One span of a bay.
pub data Segment {
  // Where it starts and ends, as fractions of the bay.
  from: F64,
  to: F64,
  // How it deflects under a unit moment at the bay's left end, and at its right end. By
  // reciprocity, that's also how far a unit load on it turns that end.
  left_shape: Cubic,
  right_shape: Cubic,
}

pub data Bay { length: F64, flexibility: Flexibility, segments: List<Segment> }

pub fn Bay.new(spans: [Span]) -> Bay {
  claim result.segments.size == spans.size

  var end = Distance {}, distances: List<F64> = [0.0]
  for span in spans {
    end = end.plus(span.length)
    distances.push(end.value)
  }

  length = end.value
  joints = distances.map(distance => distance / length)
  shares = List.filled_by(spans.size, i => share_of(spans[i], joints[i], joints[i + 1]))

  // Summing from each end gives the deflections with no subtraction, so that a very flexible span
  // doesn't drown the others in rounding.
  var before = List.filled(joints.size, Flexibility {})
  var after = List.filled(joints.size, Flexibility {})
  for i, share in shares { before[i + 1] = before[i].plus(share) }
  for i, share in reverse shares { after[i] = after[i + 1].plus(share) }

  var left_drops = List<F64>(), right_drops = List<F64>()
  for i, at in joints {
    left_drops.push(length * ((1.0 - at) * before[i].across + at * after[i].left))
    right_drops.push(length * ((1.0 - at) * before[i].right + at * after[i].across))
  }

  var segments = List<Segment>()
  for i, span in spans {
    (from, to) = (joints[i], joints[i + 1])
    softness = span.length * span.length / span.stiffness
    left_chord = cubic.straight(left_drops[i], left_drops[i + 1])
    right_chord = cubic.straight(right_drops[i], right_drops[i + 1])
    segments.push(Segment {
      from,
      to,
      left_shape: left_chord.plus(cubic.sag(1.0 - from, 1.0 - to).times(softness)),
      right_shape: right_chord.plus(cubic.sag(from, to).times(softness)),
    })
  }

  Bay { length, flexibility: after[0], segments }
}

// Returns what a span adds to its bay's flexibility: the integrals over it of (1 - x)², x (1 - x)
// and x², divided by EI, where x is the fraction of the bay. Simpson's rule is exact for those.
fn share_of(span: Span, from: F64, to: F64) -> Flexibility {
  var share = Flexibility {}
  for (x, multiple) in [(from, 1.0), ((from + to) / 2.0, 4.0), (to, 1.0)] {
    weight = multiple * span.length / (6.0 * span.stiffness)
    share.left += weight * (1.0 - x) * (1.0 - x)
    share.across += weight * x * (1.0 - x)
    share.right += weight * x * x
  }

  share
}

fn Flexibility.plus(self, other: Flexibility) -> Flexibility {
  Flexibility {
    left: @left + other.left,
    across: @across + other.across,
    right: @right + other.right,
  }
}

// Solving magnifies rounding by about one over this, which leaves half of a double's digits.
const min_independence = 1e-8

// Returns true if nearly all of the bay's bending is at one point. Moments at its two ends then do
// almost the same thing, and the equations can't tell them apart. A single span bends all along.
pub fn Bay.is_nearly_hinged(self) -> Bool {
  Flexibility { left, across, right } = @flexibility
  @segments.size > 1 and 1.0 - (across / left) * (across / right) < min_independence
}
