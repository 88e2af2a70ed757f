import /tests/samples { BridgeDraw, StationDraw, TrafficDraw, job_of }
import ./beam { Beam }
import ./influence { Effect, Sense }
import ./traffic { Traffic }

// The plain version, which tries every step.
fn worst_of_every_step(search: Search) -> Worst {
  var worst = Worst {
    cause: Cause { vehicle: -1, is_backward: false, step: 0 },
    effect: -F64.infinity(),
  }

  for vehicle, train in search.fleet.trains {
    for is_backward in [false, true] {
      for step in 0..=train.last_step {
        cause = Cause { vehicle, is_backward, step }
        effect = search.effect(cause)
        if effect > worst.effect { worst = Worst { cause, effect } }
      }
    }
  }

  worst
}

test "passing over steps changes neither the effect, the vehicle nor the direction" (
  draw: BridgeDraw,
  traffic: TrafficDraw,
  at: StationDraw,
  effect: Effect,
  sense: Sense,
) {
  job = job_of(draw, traffic) else return
  beam = Beam(job.bridge())
  line = influence.line_for(beam, at.on(job.bridge()), effect, sense)

  // These steps are short, and aren't exact in binary.
  fleet = Fleet(
    Traffic { vehicles: job.vehicle_list(), step_length: job.step_length / 10.0 },
    beam.length,
  )
  search = Search { line, fleet, area: line.positive_area() }
  (found, wanted) = (worst_cause(line, fleet), worst_of_every_step(search))
  expect search.effect(found) == wanted.effect
  expect found.vehicle == wanted.cause.vehicle and found.is_backward == wanted.cause.is_backward
}
