import ./beam { Beam }
import ./extremes
import ./influence { Effect, Sense }
import ./traffic { Traffic }
import /tests/helpers/jobs { Job }
import /tests/helpers/samples { BridgeDraw, GapDraw, StationDraw, TrafficDraw, job_of, with_gaps }

fn stretched_causes(train: Train, crossing: Cause, peaks: [F64]) -> List<Cause> {
  var causes = List<Cause>()
  for axle in 1..=train.front_count {
    for position in peaks {
      placed = Cause { ..crossing, axle, position }
      placing = train.placing_for(placed)
      for other in placing.parts().rear {
        lengths = peaks.map(peak => placing.length_to_put(other, peak))
        causes.append(lengths.map(gap_length => Cause { ..placed, gap_length }))
      }
    }
  }

  causes.filter(cause => train.has(cause))
}

// The plain version, which tries every step, and each axle on each peak, at every length.
fn worst_of_every_step(line: Line, peaks: [F64], fleet: Fleet) -> Cause {
  var worst = Cause { vehicle: -1, is_backward: false, step: 0 }, highest = -F64.infinity()
  for vehicle, train in fleet.trains {
    spread = train.spread_load * line.positive_area()
    for is_backward in [false, true] {
      var causes = List<Cause>()
      for index in 0..=train.gap.last_index() {
        entry = Cause { vehicle, is_backward, step: 0, gap_length: train.gap.length_at(index) }
        for step in 0..=train.last_step + index { causes.push(Cause { ..entry, step }) }
        for axle in 1..=train.axles.size {
          for position in peaks {
            causes.push(Cause { ..entry, step: placed_step, axle, position })
          }
        }
      }

      causes.append(
        stretched_causes(train, Cause { vehicle, is_backward, step: placed_step }, peaks)
      )
      for cause in causes {
        effect = train.axle_effect(line, cause) + spread
        if effect > highest { (worst, highest) = (cause, effect) }
      }
    }
  }

  worst
}

fn compare(job: Job, step_length: F64, at: StationDraw, effect: Effect, sense: Sense) {
  beam = Beam(job.bridge())
  line = influence.line_for(beam, at.on(job.bridge()), effect, sense)
  peaks = influence.peaks_for(beam, at.on(job.bridge()))
  fleet = Fleet(Traffic { vehicles: job.vehicle_list(), step_length }, beam.length)
  (found, wanted) = (worst_cause(line, peaks, fleet), worst_of_every_step(line, peaks, fleet))
  expect extremes.loading_of(line, sense, fleet, found).value
    == extremes.loading_of(line, sense, fleet, wanted).value
  expect found.vehicle == wanted.vehicle and found.is_backward == wanted.is_backward
}

test "passing over steps changes neither the effect, the vehicle nor the direction" (
  draw: BridgeDraw,
  traffic: TrafficDraw,
  marks: [Bool; 3],
  at: StationDraw,
  effect: Effect,
  sense: Sense,
) {
  job = job_of(draw, traffic) else return

  // These steps are short, and aren't exact in binary.
  compare(job.with_marks(marks), job.step_length / 10.0, at, effect, sense)
}

test "passing over lengths changes neither the effect, the vehicle nor the direction" (
  draw: BridgeDraw,
  traffic: TrafficDraw,
  gaps: [GapDraw; 2],
  marks: [Bool; 3],
  at: StationDraw,
  effect: Effect,
  sense: Sense,
) {
  job = job_of(draw, traffic) else return
  compare(with_gaps(job, gaps).with_marks(marks), job.step_length * 0.3, at, effect, sense)
}
