// A tapered girder is given as a long row of slices. Their lengths have to add up without drifting,
// or a load that belongs right on a station or a tip ends up beside it.

import /girder
import /src/bridge { Bridge, Span, Support }
import /src/influence { Station }
import /src/traffic { Traffic, Vehicle }
import ./samples { ranges_at }

fn slice_of(millimeters: Int) -> Span { Span { length: F64(millimeters) / 1000.0, stiffness: 1.0 } }

fn held_at_ends(left: Support, span_count: Size, right: Support) -> List<Support> {
  [left] + List.filled(span_count - 1, Support.free) + [right]
}

test "a load on the tip of a cantilever of 100,000 slices bends its root" {
  spans = List.filled(100_000, slice_of(3))
  bridge = Bridge { spans, supports: held_at_ends(:fixed, spans.size, :free) }
  var moments = [0.0]
  girder.influence_line(bridge, Station { span: 0, fraction: 0.0 }, :moment, [300.0], edit moments)
  expect moments[0].is_near(-300.0, 1e-9)
}

test "a truck's rear axle lands right on a station of a span of 100,000 slices" {
  spans = List.filled(100_000, slice_of(17))
  bridge = Bridge { spans, supports: held_at_ends(:pinned, spans.size, :pinned) }
  truck = Vehicle { weights: [35.0, 145.0, 145.0], spacings: [4.3, 4.3] }
  traffic = Traffic { vehicles: [truck], step_length: 0.1 }
  (_, shear) = ranges_at(bridge, traffic, Station { span: 90_000, fraction: 0.0 })
  expect shear.maximum.value.is_near((145.0 * 170.0 + 145.0 * 165.7 + 35.0 * 161.4) / 1700.0, 1e-9)
}
