// A slow model of a beam, by the stiffness method with dense elimination. The library uses the
// three-moment equations, so the two share no formula and no code.

import /src/bridge { Bridge }
import /src/influence { Effect, Sense, Station }

// Relates a span's end forces to its ends' rises and turns. Up and counterclockwise are positive.
fn span_matrix(length: F64, stiffness: F64) -> [[F64; 4]; 4] {
  (a, b) = (12.0 * stiffness / length.powi(3), 6.0 * stiffness / length.powi(2))
  c = 2.0 * stiffness / length
  [[a, b, -a, b], [b, 2.0 * c, -b, c], [-a, -b, a, -b], [b, c, -b, 2.0 * c]]
}

// Returns the forces that would hold both ends of a span still under a unit load.
fn clamping_forces(length: F64, near: F64) -> [F64; 4] {
  far = length - near
  [
    far * far * (3.0 * near + far) / length.powi(3),
    near * far * far / length.powi(2),
    near * near * (near + 3.0 * far) / length.powi(3),
    -near * near * far / length.powi(2),
  ]
}

// Each row ends with its right side.
fn eliminate(take rows: List<List<F64>>) -> List<F64> {
  size = rows.size
  for pivot in 0..size {
    for row in 0..size {
      if row == pivot { continue }
      ratio = rows[row][pivot] / rows[pivot][pivot]
      for column in pivot..=size { rows[row][column] -= ratio * rows[pivot][column] }
    }
  }

  List.filled_by(size, i => rows[i][size] / rows[i][i])
}

// Returns the rise and the turn of each joint.
fn movements(bridge: Bridge, loaded: Int, clamping: [F64; 4]) -> List<F64> {
  size = 2 * bridge.supports.size
  var rows = List.filled(size, List.filled(size + 1, 0.0))
  for i, span in bridge.spans {
    matrix = span_matrix(span.length, span.stiffness)
    for j in 0..4 {
      for k in 0..4 { rows[2 * i + j][2 * i + k] += matrix[j][k] }
    }
  }

  for j in 0..4 { rows[2 * loaded + j][size] = -clamping[j] }
  for i in 0..size {
    support = bridge.supports[i / 2]
    if support == :fixed or (support == :pinned and i % 2 == 0) {
      rows[i] = List.filled_by(size + 1, column => if column == i { 1.0 } else { 0.0 })
    }
  }

  eliminate(rows)
}

pub fn start_of(bridge: Bridge, span: Int) -> F64 {
  var start = 0.0
  for earlier in bridge.spans[..span] { start += earlier.length }
  start
}

// Returns the effect at a station of a unit load. Nothing allows for rounding, so a test that puts
// a load on the station or at an end has to use numbers that are exact in binary.
pub fn ordinate(bridge: Bridge, station: Station, effect: Effect, sense: Sense, load: F64) -> F64 {
  if not 0.0 <= load <= start_of(bridge, bridge.spans.size) { return 0.0 }

  // A load at a joint of the station's span is taken to be on that span.
  var loaded = station.span
  while load < start_of(bridge, loaded) { loaded -= 1 }
  while load > start_of(bridge, loaded + 1) { loaded += 1 }
  near = load - start_of(bridge, loaded)
  clamping = clamping_forces(bridge.spans[loaded].length, near)
  moved = movements(bridge, loaded, clamping)

  span = bridge.spans[station.span]
  matrix = span_matrix(span.length, span.stiffness)
  var forces = if loaded == station.span { copy clamping } else { [0.0; 4] }
  for j in 0..4 {
    for k in 0..4 { forces[j] += matrix[j][k] * moved[2 * station.span + k] }
  }

  // The rest is the statics of the part of the span that's left of the station.
  at = station.fraction * span.length
  is_passed = loaded == station.span and (near < at or (near == at and sense == :minimum))
  match effect {
    :moment => forces[0] * at - forces[1] - if is_passed { at - near } else { 0.0 }
    :shear => forces[0] - if is_passed { 1.0 } else { 0.0 }
  }
}
