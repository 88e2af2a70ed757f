// Compares the library with the models, on jobs in decimal sizes that a double has to round.

import /src/bridge { Span }
import /src/influence { Effect, Sense }
import /src/traffic { Cause }
import ./helpers/decimal_samples { DecimalGapDraw, DecimalJobDraw, SectionDraw }
import ./helpers/fixtures { between_overhangs, design_truck }
import ./helpers/jobs { Job, OwnedVehicle }
import ./helpers/probes { Probe, tolerance }
import ./helpers/traffic_model { Section, step_when_gone }

fn compare_each_step(probe: Probe, sense: Sense) {
  for vehicle, owned in probe.job.vehicles {
    spread = probe.modeled_spread(sense, owned)
    for is_backward in [false, true] {
      for step in 0..=step_when_gone(probe.job, owned) {
        cause = Cause { vehicle, is_backward, step }
        found = probe.replay(sense, cause)
        expect found.from_axles.is_near(probe.modeled_axles(sense, cause), tolerance)
        expect found.from_spread.is_near(spread, tolerance)
      }
    }
  }
}

fn compare_extreme(probe: Probe, sense: Sense) {
  expect probe.extreme(sense).value.is_near(probe.modeled_extreme(sense), tolerance)
}

test "a design truck is on the right side of each station and tip of a real bridge" {
  job = Job {
    spans: [
      Span { length: 3_130.0, stiffness: 6.1 },
      Span { length: 24_370.0, stiffness: 8.3 },
      Span { length: 4_700.0, stiffness: 6.1 },
    ],
    supports: [each(:free, :fixed), :pinned, :pinned, :free],
    vehicles: [OwnedVehicle { ..design_truck(spread_load: 9.3), spacings: [4_300.0; 2] }],
    step_length: 100.0,
  }

  // All but the first pier are a whole number of steps from each end.
  (span, distance) =
    each((0, 0.0), (0, 700.0), (1, 0.0), (1, 9_770.0), (1, 24_370.0), (2, 0.0), (2, 4_700.0))
  probe = Probe(job.with_marks([each(false, true)]), Section { span, distance }, each(Effect.all))
  sense = each(Sense.all)
  compare_each_step(probe, sense)
  compare_extreme(probe, sense)
}

test "any job in decimal sizes agrees with the model at every step" (
  draw: DecimalJobDraw,
  at: SectionDraw,
  effect: Effect,
) {
  job = (draw.job() else return).with_marks([each(false, true)])
  for section in at.inside_and_ends(job) {
    probe = Probe(job, section, effect)
    for sense in Sense.all {
      compare_each_step(probe, sense)
      compare_extreme(probe, sense)
    }
  }
}

test "with a gap that varies, an extreme is the model's worst of just the positions that are tried" (
  draw: DecimalJobDraw,
  gap: DecimalGapDraw,
  at: SectionDraw,
  effect: Effect,
) {
  job = (draw.job_with_gap(gap) else return).with_marks([each(false, true)])
  probe = Probe(job, at.on(job), effect)
  for sense in Sense.all { compare_extreme(probe, sense) }
}

// A longest or shortest length of 11.43 or 14.97 is just what two of the peaks need.
test "a gap's ends don't lose a peak to rounding, between the overhangs of a real bridge" {
  (spacing, longest_gap) = each(
    (3_000.0, each(11_420.0, 11_430.0, 14_960.0, 14_970.0)),
    (each(11_430.0, 11_440.0, 14_970.0), F64.infinity()),
  )
  vehicle = OwnedVehicle {
    weights: [35.0, 145.0, 110.0],
    spacings: [1_200.0, spacing],
    spread_load: 9.3,
    varying_gap: 2,
    longest_gap,
  }

  job = between_overhangs([1_330.0, 12_470.0, 2_370.0], vehicle, 700.0)
  section = Section { span: 1, distance: each(2_210.0, 3_410.0, 10_100.0) }
  compare_extreme(Probe(job, section, each(Effect.all)), each(Sense.all))
}
