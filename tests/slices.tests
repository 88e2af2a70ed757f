// A tapered girder is given as a long row of slices. Their lengths have to add up without drifting,
// or a load that belongs right on a station or a tip ends up beside it.

import /girder
import /src/bridge { Bridge, Span, Support }
import /src/influence { Station }
import /src/traffic { Cause, Traffic, Vehicle }
import ./helpers/fixtures { design_truck }
import ./helpers/jobs { ranges_at }

fn slice_of(millimeters: Int) -> Span { Span { length: F64(millimeters) / 1000.0, stiffness: 1.0 } }

fn held_at_ends(left: Support, span_count: Size, right: Support) -> List<Support> {
  [left] + List.filled(span_count - 1, Support.free) + [right]
}

test "a load on the tip of a cantilever of 100,000 slices bends its root" {
  spans = List.filled(100_000, slice_of(3))
  bridge = Bridge { spans, supports: held_at_ends(:fixed, spans.size, :free) }
  var moments = [0.0]
  girder.influence_line(bridge, Station { span: 0, fraction: 0.0 }, :moment, [300.0], edit moments)
  expect moments[0].is_near(-300.0, 1e-9)
}

test "a truck's rear axle lands right on a station of a span of 100,000 slices" {
  spans = List.filled(100_000, slice_of(17))
  bridge = Bridge { spans, supports: held_at_ends(:pinned, spans.size, :pinned) }
  truck = design_truck()
  traffic = Traffic { vehicles: [truck.borrowed()], step_length: 0.1 }
  (_, shear) = ranges_at(bridge, traffic, Station { span: 90_000, fraction: 0.0 })
  expect shear.maximum.value.is_near((145.0 * 170.0 + 145.0 * 165.7 + 35.0 * 161.4) / 1700.0, 1e-9)
}

type Millimeters = Int where 1 <= it <= 9_999

// A few lengths, repeated. Rounding errors then pile up, where random ones would mostly cancel.
data GirderDraw { pattern: List<Millimeters>, repeats: Int }
  where 1 <= pattern.size <= 4, 1 <= repeats <= 2_000

// Trying the margin's very edges shows a drift long before it's large enough to lose an axle.
test "a station and a tip are where the exact lengths put them, however many slices lead there" (
  draw: GirderDraw,
  which: u16,
) {
  lengths =
    List.filled_by(draw.repeats * draw.pattern.size, i => draw.pattern[i % draw.pattern.size])
  joint = 1 + Int(which) % lengths.size
  to_station = F64(lengths[..joint].sum(length => Int(length))) / 1000.0
  to_tip = F64(lengths.sum(length => Int(length))) / 1000.0
  (near, far) = (0.99e-12 * to_tip, 1.01e-12 * to_tip)

  // An axle enters a cantilever at its root, and shears the station from there until the tip.
  spans = lengths.map(length => slice_of(length))
  for is_backward in [false, true] {
    for (traveled, wanted) in [
      (to_station - far, 0.0),
      (to_station - near, 1.0),
      (to_tip + near, 1.0),
      (to_tip + far, 0.0),
    ] {
      expect cantilever_shear(spans, joint, is_backward, traveled) == wanted
    }
  }
}

// Returns the size of the shear at a joint, when a unit axle has gone some way from the root. The
// spans and the joint are counted from the root, which is at the right end if `is_backward`.
fn cantilever_shear(spans: [Span], joint: Int, is_backward: Bool, traveled: F64) -> F64 {
  traffic = Traffic { vehicles: [Vehicle { weights: [1.0], spacings: [] }], step_length: traveled }
  cause = Cause { vehicle: 0, is_backward, step: 1 }
  if is_backward {
    bridge = Bridge { spans: spans.reversed(), supports: held_at_ends(:free, spans.size, :fixed) }
    station = Station { span: spans.size - joint, fraction: 0.0 }
    -girder.replay(bridge, traffic, station, :shear, :minimum, cause).value
  } else {
    bridge = Bridge { spans, supports: held_at_ends(:fixed, spans.size, :free) }
    station = Station { span: joint - 1, fraction: 1.0 }
    girder.replay(bridge, traffic, station, :shear, :maximum, cause).value
  }
}
