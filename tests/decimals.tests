// Compares the library with the models, on jobs in decimal sizes that a double has to round.

import /src/bridge { Span }
import /src/influence { Effect, Sense, Station }
import /src/traffic { Cause, placed_step }
import ./helpers/decimal_samples { DecimalGapDraw, DecimalJobDraw, LengthDraw, SectionDraw }
import ./helpers/fixtures { between_overhangs, design_truck, one_axle }
import ./helpers/jobs { Job, OwnedVehicle }
import ./helpers/probes { Probe, in_meters, tolerance }
import ./helpers/traffic_model { Section, axle_effect, peaks, sign_of, step_when_gone, stretches }

fn compare_each_step(probe: Probe, sense: Sense) {
  for vehicle, owned in probe.job.vehicles {
    spread = probe.modeled_spread(sense, owned)
    for is_backward in [false, true] {
      for step in 0..=step_when_gone(probe.job, owned) {
        cause = Cause { vehicle, is_backward, step }
        found = probe.replay(sense, cause)
        expect found.from_axles.is_near(probe.modeled_axles(sense, cause), tolerance)
        expect found.from_spread.is_near(spread, tolerance)
      }
    }
  }
}

fn compare_extreme(probe: Probe, sense: Sense) {
  expect probe.extreme(sense).value.is_near(probe.modeled_extreme(sense), tolerance)
}

test "a design truck is on the right side of each station and tip of a real bridge" {
  job = Job {
    spans: [
      Span { length: 3_130.0, stiffness: 6.1 },
      Span { length: 24_370.0, stiffness: 8.3 },
      Span { length: 4_700.0, stiffness: 6.1 },
    ],
    supports: [each(:free, :fixed), :pinned, :pinned, :free],
    vehicles: [OwnedVehicle { ..design_truck(spread_load: 9.3), spacings: [4_300.0; 2] }],
    step_length: 100.0,
  }

  // All but the first pier are a whole number of steps from each end.
  (span, distance) =
    each((0, 0.0), (0, 700.0), (1, 0.0), (1, 9_770.0), (1, 24_370.0), (2, 0.0), (2, 4_700.0))
  probe = Probe(job.with_marks([each(false, true)]), Section { span, distance }, each(Effect.all))
  sense = each(Sense.all)
  compare_each_step(probe, sense)
  compare_extreme(probe, sense)
}

test "any job in decimal sizes agrees with the model at every step" (
  draw: DecimalJobDraw,
  at: SectionDraw,
  effect: Effect,
) {
  job = (draw.job() else return).with_marks([each(false, true)])
  for section in at.inside_and_ends(job) {
    probe = Probe(job, section, effect)
    for sense in Sense.all {
      compare_each_step(probe, sense)
      compare_extreme(probe, sense)
    }
  }
}

// Added plainly, a long row of spacings drifts by more than a short bridge's margin for rounding.
test "the last axle of a long train still lands right on a short bridge's support" {
  (gaps, spacing) = each((200, 5_940.0), (400, 1_810.0), (400, 4_300.0), (400, 5_880.0))
  job = in_meters(Job {
    spans: [Span { length: 1_730.0, stiffness: 1.0 }],
    supports: [:pinned, :pinned],
    vehicles: [
      OwnedVehicle {
        weights: List.filled(gaps, 1.0) + [100.0],
        spacings: List.filled(gaps, spacing),
      },
    ],
    step_length: 100.0,
  })

  // No two axles fit on the span, so the worst shear is the heavy one's whole weight.
  left = job.extreme(Station { span: 0, fraction: 0.0 }, :shear, :maximum)
  right = job.extreme(Station { span: 0, fraction: 1.0 }, :shear, :minimum)
  expect left.value.is_near(100.0, tolerance) and right.value.is_near(-100.0, tolerance)
}

// The spacing is from twice the bridge's length to 1e26 times it, and rounds in any way.
data LongSpacingDraw { digits: Int, power: Int, steps: Int, ahead: u8, behind: u8 }
  where 2_000 <= digits <= 99_999, 0 <= power <= 24, 1 <= steps <= 10_000

fn LongSpacingDraw.spacing_on(self, job: Job) -> F64 {
  job.length() * F64.from_decimal(@digits, @power - 3)
}

test "an axle is right on the station and on each tip, however long its vehicle is" (
  draw: DecimalJobDraw,
  long: LongSpacingDraw,
  at: SectionDraw,
  effect: Effect,
) {
  job = draw.job() else return

  // One axle weighs anything, and the others only make the vehicle long.
  var real = in_meters(job)
  spacing = long.spacing_on(real)
  weights = List.filled(long.ahead % 8, 0.0) + [1.0] + List.filled(long.behind % 8, 0.0)
  real.vehicles = [OwnedVehicle { weights, spacings: List.filled(weights.size - 1, spacing) }]
  real.step_length = spacing / F64(long.steps)

  for section in at.inside_and_ends(job) {
    probe = Probe { ..Probe(job, section, effect), real }
    for peak in peaks(job, section) {
      expect probe.extreme(:maximum).value >= probe.modeled_ordinate(:maximum, peak) - tolerance
      expect probe.extreme(:minimum).value <= probe.modeled_ordinate(:minimum, peak) + tolerance
    }
  }
}

test "a cause that places an axle keeps the vehicle there, at any station and for either effect" (
  draw: DecimalJobDraw,
  at: SectionDraw,
  along: LengthDraw,
  is_backward: Bool,
) {
  job = (draw.job() else return).with_marks([each(false, true)])
  position = along.millimeters(job.step_length) % job.length()
  for effect in Effect.all {
    probe = Probe(job, at.inside(job), effect)
    for axle in 1..=job.vehicles[0].weights.size {
      cause = Cause { vehicle: 0, is_backward, step: placed_step, axle, position }
      for sense in Sense.all {
        found = probe.replay(sense, cause)
        expect found.from_axles.is_near(probe.modeled_axles(sense, cause), tolerance)
      }
    }
  }
}

test "a cause may place an axle on either end, or up to a billionth of the bridge beyond it" (
  draw: DecimalJobDraw,
  at: SectionDraw,
  is_backward: Bool,
) {
  job = Job { ..(draw.job() else return), vehicles: [one_axle(1.0)] }
  probe = Probe(job, at.inside(job), :shear)
  (real, station) = (probe.real, probe.station)

  // Each of these is a part of the bridge's length.
  (end, outward) = each((0.0, -1.0), (1.0, 1.0))
  beyond = each(0.0, 0.9e-12, 1.1e-12, 0.999e-9, 1.001e-9)

  // A caller may type the length, or add up the spans.
  length = each(job.length() / 1000.0, real.length())
  position = (end + outward * beyond) * length
  cause = Cause { vehicle: 0, is_backward, step: placed_step, axle: 1, position }
  if beyond > 1e-9 {
    expect real.replay(station, :shear, :maximum, cause) fails :bad_cause
  } else {
    on_the_end = probe.modeled_ordinate(:maximum, end * job.length())
    wanted = if beyond > 1e-12 { 0.0 } else { on_the_end }
    expect real.replay(station, :shear, :maximum, cause).value.is_near(wanted, tolerance)
  }
}

test "a cause with any length in range puts every axle where the model has it" (
  draw: DecimalJobDraw,
  gap: DecimalGapDraw,
  extra: LengthDraw,
  at: SectionDraw,
  along: LengthDraw,
  is_backward: Bool,
  effect: Effect,
  sense: Sense,
) {
  job = (draw.job_with_gap(gap) else return).with_marks([each(false, true)])
  owned = job.vehicles[0]
  gap_length = min(owned.shortest_gap() + extra.millimeters(job.step_length), owned.longest_gap)
  last_step = step_when_gone(job, owned.fixed_at(gap_length))

  position = along.millimeters(job.step_length) % job.length()
  placed = Cause { vehicle: 0, is_backward, step: placed_step, position, gap_length }
  steps = List.filled_by(last_step + 1, step => Cause { ..placed, step })
  placings = List.filled_by(owned.weights.size, i => Cause { ..placed, axle: i + 1 })

  probe = Probe(job, at.inside(job), effect)
  for cause in steps + placings {
    expect probe.replay(sense, cause).from_axles
      .is_near(probe.modeled_axles(sense, cause), tolerance)
  }
}

test "with a gap that varies, an extreme is the model's worst of just the positions that are tried" (
  draw: DecimalJobDraw,
  gap: DecimalGapDraw,
  at: SectionDraw,
  effect: Effect,
) {
  job = (draw.job_with_gap(gap) else return).with_marks([each(false, true)])
  probe = Probe(job, at.on(job), effect)
  for sense in Sense.all { compare_extreme(probe, sense) }
}

// A longest or shortest length of 11.43 or 14.97 is just what two of the peaks need.
test "a gap's ends don't lose a peak to rounding, between the overhangs of a real bridge" {
  (spacing, longest_gap) = each(
    (3_000.0, each(11_420.0, 11_430.0, 14_960.0, 14_970.0)),
    (each(11_430.0, 11_440.0, 14_970.0), F64.infinity()),
  )
  vehicle = OwnedVehicle {
    weights: [35.0, 145.0, 110.0],
    spacings: [1_200.0, spacing],
    spread_load: 9.3,
    varying_gap: 2,
    longest_gap,
  }

  job = between_overhangs([1_330.0, 12_470.0, 2_370.0], vehicle, 700.0)
  section = Section { span: 1, distance: each(2_210.0, 3_410.0, 10_100.0) }
  compare_extreme(Probe(job, section, each(Effect.all)), each(Sense.all))
}

// Long spacings to put ahead of a vehicle and behind it. Their sizes may be far apart too.
data Escort { ahead: List<LongSpacingDraw>, behind: List<LongSpacingDraw> }
  where 1 <= ahead.size <= 3, behind.size <= 2

// Adds an axle beyond each of the escort's spacings. The job has to be in meters.
fn Escort.around(self, job: Job) -> Job {
  ahead = @ahead.map(long => long.spacing_on(job))
  behind = @behind.map(long => long.spacing_on(job))
  owned = job.vehicles[0]
  vehicle = OwnedVehicle {
    ..owned,
    weights: List.filled(ahead.size, 0.1) + owned.weights + List.filled(behind.size, 0.1),
    spacings: ahead + owned.spacings + behind,
    varying_gap: if owned.varying_gap == 0 { 0 } else { owned.varying_gap + ahead.size },
  }

  step_length = vehicle.offset_of(vehicle.spacings.size) / F64(@ahead[0].steps)
  Job { ..job, vehicles: [vehicle], step_length }
}

test "when an axle is placed, long spacings elsewhere don't move the axles on the bridge" (
  draw: DecimalJobDraw,
  gap: DecimalGapDraw?,
  escort: Escort,
  at: SectionDraw,
  is_marked: Bool,
  sense: Sense,
) {
  drawn = if gap is some(varying) { draw.job_with_gap(varying) } else { draw.job() }
  job = (drawn else return).with_marks([is_marked])
  (owned, section) = (job.vehicles[0], at.on(job))
  probe = Probe { ..Probe(job, section, :shear), real: escort.around(in_meters(job)) }
  extreme = probe.extreme(sense)
  expect probe.real.replay(probe.station, :shear, sense, extreme.cause) == extreme

  gap_length = owned.shortest_gap()
  for is_backward in [false, true] {
    for position in peaks(job, section) {
      for axle in 1..=owned.weights.size {
        cause = Cause { vehicle: 0, is_backward, step: placed_step, axle, position, gap_length }
        wanted = probe.modeled_axles(sense, cause)
        found = probe.replay(sense, Cause { ..cause, axle: axle + escort.ahead.size })
        expect found.from_axles.is_near(wanted, tolerance)
        expect sign_of(sense) * (wanted - extreme.from_axles) <= tolerance
      }
    }

    for (length, front) in stretches(job, owned, is_backward, section) {
      wanted = axle_effect(job, probe.line, sense, owned.fixed_at(length), is_backward, front)
      expect sign_of(sense) * (wanted - extreme.from_axles) <= tolerance
    }
  }
}
