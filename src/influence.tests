import ./bridge { Bridge, Span, Support }

// Returns the effects of a unit load at each position, on a beam whose spans are each 10 long.
fn ordinates(
  supports: [Support],
  station: Station,
  effect: Effect,
  sense: Sense,
  positions: [F64],
) -> List<F64> {
  spans = List.filled(supports.size - 1, Span { length: 10.0, stiffness: 1.0 })
  drawn = line_for(Beam(Bridge { spans, supports }), station, effect, sense)
  positions.map(position => sense.orient(drawn.at(position)).round_to(10))
}

const simple: [Support; 2] = [:pinned, :pinned]

test "a simple span's moment is a triangle, and nothing off the bridge counts" {
  station = Station { span: 0, fraction: 0.4 }
  expect ordinates(simple, station, :moment, each(Sense.all), [
    -1.0, 0.0, 2.0, 4.0, 7.0, 10.0, 11.0,
  ]) == [0.0, 0.0, 1.2, 2.4, 1.2, 0.0, 0.0]
}

test "a load on the station shears it on the worse side, even after rounding" {
  station = Station { span: 0, fraction: 0.3 }
  positions = [2.999, 3.0 - 1e-14, 3.0, 3.0 + 1e-14, 3.001]
  expect ordinates(simple, station, :shear, :maximum, positions) == [-0.2999, 0.7, 0.7, 0.7, 0.6999]
  expect ordinates(simple, station, :shear, :minimum, positions)
    == [-0.2999, -0.3, -0.3, -0.3, 0.6999]
}

test "the stations on each side of a pier have their own shear" {
  supports: [Support; 3] = [:pinned; 3]
  positions = [5.0, 10.0, 15.0]
  expect ordinates(supports, Station { span: 0, fraction: 1.0 }, :shear, :minimum, positions)
    == [-0.59375, -1.0, -0.09375]
  expect ordinates(supports, Station { span: 1, fraction: 0.0 }, :shear, :maximum, positions)
    == [0.09375, 1.0, 0.59375]
}

test "an overhang carries only what's beyond the station, up to its very tip" {
  supports: [Support; 3] = [:free, :fixed, :free]
  positions = [-0.001, -1e-14, 2.0, 8.0, 18.0, 20.0 + 1e-14, 20.001]
  (left, right) = (Station { span: 0, fraction: 0.5 }, Station { span: 1, fraction: 0.5 })
  expect ordinates(supports, left, :moment, :minimum, positions)
    == [0.0, -5.0, -3.0, 0.0, 0.0, 0.0, 0.0]
  expect ordinates(supports, left, :shear, :minimum, positions)
    == [0.0, -1.0, -1.0, 0.0, 0.0, 0.0, 0.0]
  expect ordinates(supports, right, :moment, :minimum, positions)
    == [0.0, 0.0, 0.0, 0.0, -3.0, -5.0, 0.0]
  expect ordinates(supports, right, :shear, :maximum, positions)
    == [0.0, 0.0, 0.0, 0.0, 1.0, 1.0, 0.0]
}

test "a load counts as right on a station or a tip within 1e-12 of the bridge, and no further" {
  supports: [Support; 3] = [:free, :fixed, :free]
  (near, far) = (0.9e-12 * 20.0, 1.1e-12 * 20.0)
  (left, right) = (Station { span: 0, fraction: 0.5 }, Station { span: 1, fraction: 0.5 })
  expect ordinates(supports, left, :shear, :minimum, [-far, -near, 5.0 + near, 5.0 + far])
    == [0.0, -1.0, -1.0, 0.0]
  expect ordinates(supports, right, :shear, :maximum, [
    15.0 - far,
    15.0 - near,
    20.0 + near,
    20.0 + far,
  ]) == [0.0, 1.0, 1.0, 0.0]
}
