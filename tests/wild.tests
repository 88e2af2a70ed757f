// The proofs allow for a NaN or a panic. These tests look for either, with numbers of every size.

import /src/bridge { Bridge, Span, Support }
import /src/influence { Station }
import /src/traffic { Traffic, Vehicle }
import ./helpers/jobs { ranges_at }
import ./helpers/samples { Eighths }

type Power = Int where -30 <= it <= 30

fn ten_to(power: Power) -> F64 { F64.from_decimal(1, power) }

// The span's length is the bridge's scale, divided by 10 this many times.
type Shrink = Int where 0 <= it <= 8

data WildSpan { shrink: Shrink, stiffness: Power, support_after: Support }

data Wild { scale: Power, first_support: Support, spans: List<WildSpan> } where 1 <= spans.size <= 6

test "a call is either refused, or gives finite extremes on each side of 0" (
  wild: Wild,
  weight: Power,
  spread: Power,
  eighths: Eighths,
  longest_gap: Power?,
  omits_relieving_axles: Bool,
) {
  scale = ten_to(wild.scale)
  spans = wild.spans.map(span => Span {
    length: scale / ten_to(span.shrink),
    stiffness: ten_to(span.stiffness),
  })

  supports = [wild.first_support] + wild.spans.map(span => span.support_after)
  vehicle = Vehicle {
    weights: [ten_to(weight); 2],
    spacings: [scale / 3.0],
    spread_load: ten_to(spread),
    omits_relieving_axles,
  }

  longest = longest_gap.map(power => max(ten_to(power), scale / 3.0)) else F64.infinity()
  varying = Vehicle { ..vehicle, varying_gap: 1, longest_gap: longest }
  traffic = Traffic { vehicles: [each(vehicle, varying)], step_length: max(scale / 64.0, 1e-30) }

  for span in 0..spans.size {
    station = Station { span, fraction: F64(eighths) / 8.0 }
    (moment, shear) = ranges_at(Bridge { spans, supports }, traffic, station) catch problem {
      expect problem is :unstable | :bad_span(_) | :nearly_hinged(_)
      return
    }

    for range in [moment, shear] {
      expect range.minimum.value.is_finite() and range.maximum.value.is_finite()
      expect range.minimum.value <= 0.0 <= range.maximum.value
    }
  }
}

test "the largest and smallest numbers give a fixed-ended beam's textbook answers" {
  (length, stiffness, load) = (each(1e-30, 1e30), each(1e-30, 1e30), each(1e-30, 1e30))
  bridge = Bridge { spans: [Span { length, stiffness }; 2], supports: [:fixed, :free, :fixed] }
  middle = Station { span: 1, fraction: 0.0 }

  // The two loads are tried apart, since at these sizes one would be lost in their sum.
  axle = Vehicle { weights: [load], spacings: [] }
  (moment, _) = ranges_at(bridge, Traffic { vehicles: [axle], step_length: length }, middle)
  expect (moment.maximum.value / (load * length)).is_near(1.0 / 4.0, 1e-12)

  queue = Vehicle { weights: [0.0], spacings: [], spread_load: load }
  (spread, _) = ranges_at(bridge, Traffic { vehicles: [queue], step_length: length }, middle)
  expect (spread.maximum.value / (load * length * length)).is_near(1.0 / 6.0, 1e-12)
}
