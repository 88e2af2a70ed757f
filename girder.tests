import ./src/bridge { Span, Support }
import ./src/traffic { Vehicle }
import ./tests/helpers/fixtures { design_truck }
import ./tests/helpers/jobs { blank, ranges_at }

const one_span: [Span; 1] = [Span { length: 20.0, stiffness: 1.0 }]
const two_pins: [Support; 2] = [:pinned, :pinned]
const midspan = Station { span: 0, fraction: 0.5 }

fn simple_span() -> Bridge { Bridge { spans: one_span, supports: two_pins } }

test "an influence line is read at the caller's positions" {
  var ordinates = [9.0; 4]
  influence_line(simple_span(), midspan, :shear, [5.0, 10.0, 21.0, -F64.infinity()], edit ordinates)
  expect ordinates == [-0.25, 0.5, 0.0, 0.0]
}

test "a refused influence line writes nothing" {
  var ordinates = [9.0; 2]
  tipping = Bridge { spans: one_span, supports: [:pinned, :free] }
  expect influence_line(tipping, midspan, :moment, [1.0, 2.0], edit ordinates) fails :unstable

  bridge = simple_span()
  outside = Station { span: 1, fraction: 0.0 }
  expect influence_line(bridge, outside, :moment, [1.0, 2.0], edit ordinates) fails :bad_station(0)
  expect influence_line(
    bridge,
    midspan,
    :moment,
    [1.0, F64.nan()],
    edit ordinates,
  ) fails :bad_position(1)
  expect influence_line(bridge, midspan, :moment, [1.0], edit ordinates) fails :wrong_output_size
  expect ordinates == [9.0; 2]
}

const design = design_truck()

fn truck() -> Vehicle { design.borrowed() }

test "a truck on a simple span gives what a hand calculation does" {
  traffic = Traffic { vehicles: [truck()], step_length: 0.1 }

  // The middle axle is at midspan.
  (moment, _) = ranges_at(simple_span(), traffic, midspan)
  expect moment.maximum.value.is_near(145.0 * 5.0 + 180.0 * 2.85, 1e-9)
  expect moment.maximum.cause.step == 143
  expect moment.minimum.value.is_near(0.0, 1e-9)

  // The rear axle is on a support, though neither 0.1 nor 4.3 is exact in binary.
  end_shear = 145.0 + 145.0 * 15.7 / 20.0 + 35.0 * 11.4 / 20.0
  (_, left) = ranges_at(simple_span(), traffic, Station { span: 0, fraction: 0.0 })
  expect left.maximum.value.is_near(end_shear, 1e-9)
  expect left.maximum.cause == Cause { vehicle: 0, is_backward: false, step: 86 }

  (_, right) = ranges_at(simple_span(), traffic, Station { span: 0, fraction: 1.0 })
  expect right.minimum.value.is_near(-end_shear, 1e-9)
  expect right.minimum.cause == Cause { vehicle: 0, is_backward: true, step: 86 }
}

test "a tie goes to the earlier vehicle" {
  light = Vehicle { ..truck(), weights: [1.0, 1.0, 1.0] }
  traffic = Traffic { vehicles: [light, truck(), truck()], step_length: 0.5 }
  expect ranges_at(simple_span(), traffic, midspan).0.maximum.cause.vehicle == 1
}

test "a refused envelope writes nothing, even for the stations before a bad one" {
  var moments = [blank; 2], shears = [blank; 2]
  (bridge, stations) = (simple_span(), [midspan; 2])
  traffic = Traffic { vehicles: [truck()], step_length: 1.0 }

  tipping = Bridge { spans: one_span, supports: [:pinned, :free] }
  expect envelope(tipping, traffic, stations, edit moments, edit shears) fails :unstable

  still = Traffic { ..traffic, step_length: 0.0 }
  expect envelope(bridge, still, stations, edit moments, edit shears) fails :bad_step_length

  bad = each(
    Station { span: each(-1, 1), fraction: 0.5 },
    Station { span: 0, fraction: each(-0.1, 1.1, F64.nan()) },
  )
  expect envelope(bridge, traffic, [midspan, bad], edit moments, edit shears) fails :bad_station(1)
  expect envelope(
    bridge,
    traffic,
    stations,
    edit moments,
    edit shears[..1],
  ) fails :wrong_output_size
  expect envelope(
    bridge,
    traffic,
    stations,
    edit moments[..1],
    edit shears,
  ) fails :wrong_output_size
  expect moments == [blank; 2] and shears == [blank; 2]
}

fn spread_alone(spread_load: F64) -> Vehicle {
  Vehicle { weights: [0.0], spacings: [], spread_load }
}

test "spread load lies only on the spans, or the parts of one, where it does harm" {
  bridge = Bridge { spans: [one_span[0]; 2], supports: [:pinned; 3] }
  traffic = Traffic { vehicles: [spread_alone(2.0)], step_length: 1.0 }
  scale = 2.0 * 20.0 * 20.0  // w L²

  (middle, _) = ranges_at(bridge, traffic, midspan)
  expect middle.maximum.value.is_near(scale * 3.0 / 32.0, 1e-9)  // Its own span is loaded.
  expect middle.minimum.value.is_near(-scale / 32.0, 1e-9)       // The other one is.

  (pier, _) = ranges_at(bridge, traffic, Station { span: 0, fraction: 1.0 })
  expect pier.maximum.value.is_near(0.0, 1e-9) and pier.minimum.value.is_near(-scale / 8.0, 1e-9)

  // At 0.9, the line changes sign inside the span, where t² = 5/9.
  (near_pier, _) = ranges_at(bridge, traffic, Station { span: 0, fraction: 0.9 })
  expect near_pier.maximum.value.is_near(scale * 11.0 / 1800.0, 1e-9)

  (_, shear) = ranges_at(simple_span(), traffic, Station { span: 0, fraction: 0.25 })
  expect shear.maximum.value.is_near(11.25, 1e-9) and shear.minimum.value.is_near(-1.25, 1e-9)
}

test "a lighter truck governs if its spread load makes up the difference" {
  heavy = Vehicle { weights: [100.0], spacings: [] }
  light = Vehicle { weights: [60.0], spacings: [], spread_load: 5.0 }
  (moment, _) =
    ranges_at(simple_span(), Traffic { vehicles: [heavy, light], step_length: 1.0 }, midspan)
  expect moment.maximum.cause.vehicle == 1 and moment.maximum.value.is_near(550.0, 1e-9)
  expect moment.maximum.from_axles.is_near(300.0, 1e-9)
  expect moment.maximum.from_spread.is_near(250.0, 1e-9)
}

expect describe(:bad_position(3)) == "positions[3] isn't a number"
