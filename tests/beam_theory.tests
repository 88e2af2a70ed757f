// Compares influence lines with those of the model, and with cases that were worked out by hand.

import /src/beam { Beam }
import /src/bridge { Bridge, Span, Support, is_stable }
import /src/influence { Effect, Sense, Station }
import ./helpers/beam_model
import ./helpers/fixtures { one_axle }
import ./helpers/jobs { job_with }
import ./helpers/samples { BridgeDraw, StationDraw }

fn compare_lines(bridge: Bridge, station: Station, effect: Effect, sense: Sense) {
  beam = Beam(bridge)
  drawn = influence.line_for(beam, station, effect, sense)
  modeled = beam_model.line_of(bridge, station, effect)
  for member in beam.members {
    for eighths in -1..=9 {
      load = member.start + member.length * F64(eighths) / 8.0
      expect sense.orient(drawn.at(load)).is_near(modeled.ordinate(sense, load), 1e-7)
    }
  }
}

test "every stable arrangement of four supports agrees with the model" {
  spans = [
    Span { length: 6.0, stiffness: 2.0 },
    Span { length: 11.0, stiffness: 5.0 },
    Span { length: 4.0, stiffness: 1.0 },
  ]
  supports = [each(Support.all), each(Support.all), each(Support.all), each(Support.all)]
  if not is_stable(supports) { return }

  for span in 0..3 {
    for effect in Effect.all {
      compare_lines(Bridge { spans, supports }, Station { span, fraction: 0.375 }, effect, :maximum)
    }
  }
}

test "any line agrees with the model" (
  draw: BridgeDraw,
  at: StationDraw,
  effect: Effect,
  sense: Sense,
) {
  (spans, supports) = (draw.span_list(), draw.support_list())
  bridge = Bridge { spans, supports }
  if is_stable(supports) { compare_lines(bridge, at.on(bridge), effect, sense) }
}

test "a stiffer span draws more moment to the pier, and only the ratio of the stiffnesses matters" {
  var job = job_with([10.0; 2], [:pinned; 3], [one_axle()], 0.5)
  (job.spans[0].stiffness, job.spans[1].stiffness) = each((1.0, 3.0), (1000.0, 3000.0))
  pier = each(Station { span: 0, fraction: 1.0 }, Station { span: 1, fraction: 0.0 })
  found = job.extreme(pier, :moment, :minimum)
  expect found.value.is_near(-144.0, 5e-5)
  expect not found.cause.is_backward and found.cause.step == 12
}

test "each side of a fixed support has its own moment, from the loads on its own span" {
  job = job_with([10.0, 20.0], [:pinned, :fixed, :pinned], [one_axle()], 0.5)
  (left, right) = (Station { span: 0, fraction: 1.0 }, Station { span: 1, fraction: 0.0 })
  expect job.extreme(left, :moment, :minimum).value.is_near(-192.0, 5e-5)
  expect job.extreme(right, :moment, :minimum).value.is_near(-384.8906, 5e-5)
  expect job.ordinate(left, :moment, 6.0).is_near(-1.92, 5e-5)
  expect job.ordinate(left, :moment, 15.0) == 0.0
}
