// A slow model of a beam, by the stiffness method with dense elimination. The library uses the
// three-moment equations, so the two share no formula and no code.

import /src/bridge { Bridge, Span }
import /src/influence { Effect, Sense, Station }

// Relates a span's end forces to its ends' rises and turns. Up and counterclockwise are positive.
fn span_matrix(length: F64, stiffness: F64) -> [[F64; 4]; 4] {
  (a, b) = (12.0 * stiffness / length.powi(3), 6.0 * stiffness / length.powi(2))
  c = 2.0 * stiffness / length
  [[a, b, -a, b], [b, 2.0 * c, -b, c], [-a, -b, a, -b], [b, c, -b, 2.0 * c]]
}

// Returns the forces that would hold both ends of a span still under a unit load.
fn clamping_forces(length: F64, near: F64) -> [F64; 4] {
  far = length - near
  [
    far * far * (3.0 * near + far) / length.powi(3),
    near * far * far / length.powi(2),
    near * near * (near + 3.0 * far) / length.powi(3),
    -near * near * far / length.powi(2),
  ]
}

// Each row ends with its right side.
fn eliminate(take rows: List<List<F64>>) -> List<F64> {
  size = rows.size
  for pivot in 0..size {
    for row in 0..size {
      if row == pivot { continue }
      ratio = rows[row][pivot] / rows[pivot][pivot]
      for column in pivot..=size { rows[row][column] -= ratio * rows[pivot][column] }
    }
  }

  List.filled_by(size, i => rows[i][size] / rows[i][i])
}

// Returns the rise and the turn of each joint.
fn movements(bridge: Bridge, loaded: Int, clamping: [F64; 4]) -> List<F64> {
  size = 2 * bridge.supports.size
  var rows = List.filled(size, List.filled(size + 1, 0.0))
  for i, span in bridge.spans {
    matrix = span_matrix(span.length, span.stiffness)
    for j in 0..4 {
      for k in 0..4 { rows[2 * i + j][2 * i + k] += matrix[j][k] }
    }
  }

  for j in 0..4 { rows[2 * loaded + j][size] = -clamping[j] }
  for i in 0..size {
    support = bridge.supports[i / 2]
    if support == :fixed or (support == :pinned and i % 2 == 0) {
      rows[i] = List.filled_by(size + 1, column => if column == i { 1.0 } else { 0.0 })
    }
  }

  eliminate(rows)
}

pub fn start_of(spans: [Span], span: Int) -> F64 {
  var start = 0.0
  for earlier in spans[..span] { start += earlier.length }
  start
}

// The influence line of a section that's `distance` along `spans[span]`. A load's effect is linear
// in its clamping forces, so `gains` has the effect of a unit of each, for each span.
pub type Line { spans: List<Span>, span: Int, distance: F64, effect: Effect, gains: List<[F64; 4]> }

pub fn line_at(bridge: Bridge, span: Int, distance: F64, effect: Effect) -> Line {
  matrix = span_matrix(bridge.spans[span].length, bridge.spans[span].stiffness)
  var gains = List.filled(bridge.spans.size, [0.0; 4])
  for loaded in 0..bridge.spans.size {
    for unit in 0..4 {
      var clamping = [0.0; 4]
      clamping[unit] = 1.0
      moved = movements(bridge, loaded, clamping)

      var forces = if loaded == span { copy clamping } else { [0.0; 4] }
      for j in 0..4 {
        for k in 0..4 { forces[j] += matrix[j][k] * moved[2 * span + k] }
      }

      gains[loaded][unit] = if effect == :shear {
        forces[0]
      } else {
        forces[0] * distance - forces[1]
      }
    }
  }

  Line { spans: bridge.spans, span, distance, effect, gains }
}

pub fn line_of(bridge: Bridge, station: Station, effect: Effect) -> Line {
  line_at(bridge, station.span, station.fraction * bridge.spans[station.span].length, effect)
}

// `is_passed` says that the load is on the section's own span, and to its left.
fn Line.effect_of(self, loaded: Int, near: F64, is_passed: Bool) -> F64 {
  var total = 0.0
  for i, force in clamping_forces(@spans[loaded].length, near) {
    total += force * @gains[loaded][i]
  }

  if is_passed {
    total -= if @effect == :shear { 1.0 } else { @distance - near }
  }

  total
}

// Returns the effect of a unit load. Nothing allows for rounding, so a test that puts a load on the
// section or at an end has to use numbers that are exact in binary.
pub fn Line.ordinate(self, sense: Sense, load: F64) -> F64 {
  if not 0.0 <= load <= start_of(@spans, @spans.size) { return 0.0 }

  // A load at a joint of the section's span is taken to be on that span.
  var loaded = @span
  while load < start_of(@spans, loaded) { loaded -= 1 }
  while load > start_of(@spans, loaded + 1) { loaded += 1 }
  near = load - start_of(@spans, loaded)
  is_passed = loaded == @span and (near < @distance or (near == @distance and sense == :minimum))
  @effect_of(loaded, near, is_passed)
}

// Returns the effect of a unit spread load that lies just where it has the sign of `sign`.
pub fn Line.area(self, sign: F64) -> F64 {
  var area = 0.0
  for i, span in @spans {
    cut = if i == @span { @distance } else { 0.0 }
    for (from, to, is_passed) in [(0.0, cut, true), (cut, span.length, false)] {
      heights =
        List.filled_by(4, third => @effect_of(i, from + (to - from) * F64(third) / 3.0, is_passed))
      (a, b, c, d) = (sign * heights[0], sign * heights[1], sign * heights[2], sign * heights[3])
      controls = [
        a,
        (18.0 * b - 5.0 * a - 9.0 * c + 2.0 * d) / 6.0,
        (18.0 * c - 5.0 * d - 9.0 * b + 2.0 * a) / 6.0,
        d,
      ]
      area += (to - from) * positive_mean(controls, 30)
    }
  }

  sign * area
}

// Returns the mean height of a cubic, counting what's below 0 as 0. The curve stays between its
// Bézier control points, so it's halved until they're all on one side, and no root is needed.
fn positive_mean(controls: [F64; 4], halvings: Int) -> F64 {
  [a, b, c, d] = controls
  if halvings == 0
      or controls.all(height => height >= 0.0)
      or controls.all(height => height <= 0.0) {
    return max((a + b + c + d) / 4.0, 0.0)
  }

  middle = (a + 3.0 * b + 3.0 * c + d) / 8.0
  left = [a, (a + b) / 2.0, (a + 2.0 * b + c) / 4.0, middle]
  right = [middle, (b + 2.0 * c + d) / 4.0, (c + d) / 2.0, d]
  (positive_mean(left, halvings - 1) + positive_mean(right, halvings - 1)) / 2.0
}
