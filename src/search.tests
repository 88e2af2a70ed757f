import /tests/samples { BridgeDraw, StationDraw, TrafficDraw, job_of }
import ./beam { Beam }
import ./extremes
import ./influence { Effect, Sense }
import ./traffic { Traffic }

// The plain version, which tries every step, and each axle on each peak.
fn worst_of_every_step(line: Line, peaks: [F64], fleet: Fleet) -> Cause {
  var worst = Cause { vehicle: -1, is_backward: false, step: 0 }, highest = -F64.infinity()
  for vehicle, train in fleet.trains {
    spread = train.spread_load * line.positive_area()
    for is_backward in [false, true] {
      var causes = List.filled_by(train.last_step + 1, step => Cause { vehicle, is_backward, step })
      for axle in 1..=train.axles.size {
        for position in peaks {
          causes.push(Cause { vehicle, is_backward, step: placed_step, axle, position })
        }
      }

      for cause in causes {
        effect = train.axle_effect(line, train.pose_of(cause)) + spread
        if effect > highest { (worst, highest) = (cause, effect) }
      }
    }
  }

  worst
}

test "passing over steps changes neither the effect, the vehicle nor the direction" (
  draw: BridgeDraw,
  traffic: TrafficDraw,
  at: StationDraw,
  effect: Effect,
  sense: Sense,
) {
  job = job_of(draw, traffic) else return
  beam = Beam(job.bridge())
  line = influence.line_for(beam, at.on(job.bridge()), effect, sense)
  peaks = influence.peaks_for(beam, at.on(job.bridge()))

  // These steps are short, and aren't exact in binary.
  fleet = Fleet(
    Traffic { vehicles: job.vehicle_list(), step_length: job.step_length / 10.0 },
    beam.length,
  )
  (found, wanted) = (worst_cause(line, peaks, fleet), worst_of_every_step(line, peaks, fleet))
  expect extremes.loading_of(line, sense, fleet, found).value
    == extremes.loading_of(line, sense, fleet, wanted).value
  expect found.vehicle == wanted.vehicle and found.is_backward == wanted.is_backward
}
