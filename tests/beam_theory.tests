// Compares influence lines with those of the model.

import /src/beam { Beam }
import /src/bridge { Bridge, Span, Support, is_stable }
import /src/influence { Effect, Sense, Station }
import ./model
import ./samples { BridgeDraw, StationDraw }

fn compare_lines(bridge: Bridge, station: Station, effect: Effect, sense: Sense) {
  beam = Beam(bridge)
  drawn = influence.line_for(beam, station, effect, sense)
  modeled = model.line_of(bridge, station, effect)
  for member in beam.members {
    for eighths in -1..=9 {
      load = member.start + member.length * F64(eighths) / 8.0
      expect sense.orient(drawn.at(load)).is_near(modeled.ordinate(sense, load), 1e-7)
    }
  }
}

test "every stable arrangement of four supports agrees with the model" {
  spans = [
    Span { length: 6.0, stiffness: 2.0 },
    Span { length: 11.0, stiffness: 5.0 },
    Span { length: 4.0, stiffness: 1.0 },
  ]
  supports = [each(Support.all), each(Support.all), each(Support.all), each(Support.all)]
  if not is_stable(supports) { return }

  for span in 0..3 {
    for effect in Effect.all {
      compare_lines(Bridge { spans, supports }, Station { span, fraction: 0.375 }, effect, :maximum)
    }
  }
}

test "any line agrees with the model" (
  draw: BridgeDraw,
  at: StationDraw,
  effect: Effect,
  sense: Sense,
) {
  (spans, supports) = (draw.span_list(), draw.support_list())
  bridge = Bridge { spans, supports }
  if is_stable(supports) { compare_lines(bridge, at.on(bridge), effect, sense) }
}
