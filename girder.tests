import ./src/bridge { Span, Support }

const one_span: [Span; 1] = [Span { length: 20.0, stiffness: 1.0 }]
const two_pins: [Support; 2] = [:pinned, :pinned]
const midspan = Station { span: 0, fraction: 0.5 }

fn simple_span() -> Bridge { Bridge { spans: one_span, supports: two_pins } }

test "an influence line is read at the caller's positions" {
  var ordinates = [9.0; 4]
  influence_line(simple_span(), midspan, :shear, [5.0, 10.0, 21.0, -F64.infinity()], edit ordinates)
  expect ordinates == [-0.25, 0.5, 0.0, 0.0]
}

test "a refused influence line writes nothing" {
  var ordinates = [9.0; 2]
  tipping = Bridge { spans: one_span, supports: [:pinned, :free] }
  expect influence_line(tipping, midspan, :moment, [1.0, 2.0], edit ordinates) fails :unstable

  bridge = simple_span()
  outside = Station { span: 1, fraction: 0.0 }
  expect influence_line(bridge, outside, :moment, [1.0, 2.0], edit ordinates) fails :bad_station(0)
  expect influence_line(
    bridge,
    midspan,
    :moment,
    [1.0, F64.nan()],
    edit ordinates,
  ) fails :bad_position(1)
  expect influence_line(bridge, midspan, :moment, [1.0], edit ordinates) fails :wrong_output_size
  expect ordinates == [9.0; 2]
}
