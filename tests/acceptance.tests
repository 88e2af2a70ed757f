// Checks that input which README.md allows is accepted, right up to each limit.

import /girder
import /src/bridge { Bridge, Span, Support }
import /src/extremes { Range }
import /src/influence { Station }
import /src/traffic { Traffic, Vehicle }
import ./helpers/fixtures { one_axle }
import ./helpers/jobs { ranges_at }

const unit_span: [Span; 1] = [Span { length: 1.0, stiffness: 1.0 }]
const two_pins: [Support; 2] = [:pinned, :pinned]
const midspan = Station { span: 0, fraction: 0.5 }

fn simple_span() -> Bridge { Bridge { spans: unit_span, supports: two_pins } }

test "an empty list of stations is fine, and the rest of the call is still checked" {
  var moments = List<Range>(), shears = List<Range>()
  traffic = Traffic { vehicles: [one_axle(4.0).borrowed()], step_length: 0.5 }
  expect girder.envelope(simple_span(), traffic, [], edit moments, edit shears) succeeds

  tipping = Bridge { spans: unit_span, supports: [:pinned, :free] }
  expect girder.envelope(tipping, traffic, [], edit moments, edit shears) fails :unstable
}

test "an empty list of positions is fine" {
  var ordinates = List<F64>()
  expect girder.influence_line(simple_span(), midspan, :moment, [], edit ordinates) succeeds
}

test "a spacing of 0 puts two axles in one place" {
  twin = Vehicle { weights: [4.0, 8.0], spacings: [each(0.0, -0.0)] }
  (moment, _) = ranges_at(simple_span(), Traffic { vehicles: [twin], step_length: 0.5 }, midspan)
  expect moment.maximum.value == 3.0
}

test "the longest spacing and step are accepted" {
  long = Vehicle { weights: [1e30, 1e30], spacings: [1e30], spread_load: 1e30 }
  expect ranges_at(simple_span(), Traffic { vehicles: [long], step_length: 1e30 }, midspan) succeeds
}

test "a crossing may take a billion steps, and no more" {
  bridge = Bridge { spans: [Span { length: 1e9, stiffness: 1.0 }], supports: two_pins }
  (moment, _) =
    ranges_at(bridge, Traffic { vehicles: [one_axle(4.0).borrowed()], step_length: 1.0 }, midspan)
  expect moment.maximum.value == 1e9 and moment.maximum.cause.step == 500_000_000

  longer = Traffic {
    vehicles: [Vehicle { weights: [1.0, 1.0], spacings: [0.5] }],
    step_length: 1.0,
  }

  expect ranges_at(bridge, longer, midspan) fails :step_too_short(0)
}

// A section's length is 1 halved up to 26 times, and its stiffness is 1 halved up to 30 times.
data Section { shrink: Int, soften: Int } where 0 <= shrink <= 26, 0 <= soften <= 30
data Sections { list: List<Section> } where 1 <= list.size <= 8

test "a beam whose stiffnesses are within a billionfold is never taken for a hinge" (
  sections: Sections,
) {
  spans = sections.list.map(section => Span {
    length: 0.5.powi(section.shrink),
    stiffness: 0.5.powi(section.soften),
  })

  var supports = List.filled(spans.size + 1, Support.free)
  (supports[0], supports[spans.size]) = (:fixed, :fixed)
  traffic = Traffic { vehicles: [one_axle(4.0).borrowed()], step_length: 1.0 }
  expect ranges_at(Bridge { spans, supports }, traffic, midspan) succeeds
}
