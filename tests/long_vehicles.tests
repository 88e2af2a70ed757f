// Vehicles that are far longer than their bridge. Neither a very long spacing nor a long row of
// spacings may move the axles that are on it.

import /src/bridge { Span }
import /src/influence { Effect, Sense, Station }
import /src/traffic { Cause, placed_step }
import ./helpers/decimal_samples { DecimalGapDraw, DecimalJobDraw, SectionDraw }
import ./helpers/fixtures { on_pins, pair_by_an_overhang }
import ./helpers/jobs { Job, OwnedVehicle, job_with }
import ./helpers/probes { Probe, in_meters, tolerance }
import ./helpers/traffic_model { axle_effect, peaks, sign_of, stretches }

test "two axles are on a cantilever together if they fit, however far behind the front one" {
  (lead, step_length) = each((1e6, 1.0), (1e12, 1e4))
  (spacing, wanted) = each((4.3, 200.0), (4.4, 100.0))
  vehicle = OwnedVehicle { weights: [1.0, 100.0, 100.0], spacings: [lead, spacing] }

  job = job_with([4.3], [:fixed, :free], [vehicle], step_length)
  root = Station { span: 0, fraction: 0.0 }
  found = job.extreme(root, :shear, :maximum)
  expect found.value == wanted
  expect job.replay(root, :shear, :maximum, found.cause) == found
}

test "an axle far behind the front one still lands right on each support" {
  long = OwnedVehicle { weights: [0.0, 100.0], spacings: [15_000.6] }
  job = on_pins([1.73], long, 0.6)
  expect job.extreme(Station { span: 0, fraction: 0.0 }, :shear, :maximum).value
    .is_near(100.0, 1e-9)
  expect job.extreme(Station { span: 0, fraction: 1.0 }, :shear, :minimum).value
    .is_near(-100.0, 1e-9)
}

test "two axles are right on a tip and the station, however far behind the front one they are" {
  var job = pair_by_an_overhang()
  lead = each(15_000.6, 1.23e7, 4.56e11)
  job.vehicles[0] = OwnedVehicle {
    ..job.vehicles[0],
    weights: [0.0, 100.0, 60.0],
    spacings: [lead, 3.1],
    varying_gap: 2,
  }

  job.step_length = lead / 7.0
  expect job.extreme(Station { span: 0, fraction: 0.2 }, :shear, :minimum).value
    .is_near(-35.0, 1e-9)
}

// Added plainly, a long row of spacings drifts by more than a short bridge's margin for rounding.
test "the last axle of a long train still lands right on a short bridge's support" {
  (gaps, spacing) = each((200, 5_940.0), (400, 1_810.0), (400, 4_300.0), (400, 5_880.0))
  job = in_meters(Job {
    spans: [Span { length: 1_730.0, stiffness: 1.0 }],
    supports: [:pinned, :pinned],
    vehicles: [
      OwnedVehicle {
        weights: List.filled(gaps, 1.0) + [100.0],
        spacings: List.filled(gaps, spacing),
      },
    ],
    step_length: 100.0,
  })

  // No two axles fit on the span, so the worst shear is the heavy one's whole weight.
  left = job.extreme(Station { span: 0, fraction: 0.0 }, :shear, :maximum)
  right = job.extreme(Station { span: 0, fraction: 1.0 }, :shear, :minimum)
  expect left.value.is_near(100.0, tolerance) and right.value.is_near(-100.0, tolerance)
}

// The spacing is from twice the bridge's length to 1e26 times it, and rounds in any way.
data LongSpacingDraw { digits: Int, power: Int, steps: Int, ahead: u8, behind: u8 }
  where 2_000 <= digits <= 99_999, 0 <= power <= 24, 1 <= steps <= 10_000

fn LongSpacingDraw.spacing_on(self, job: Job) -> F64 {
  job.length() * F64.from_decimal(@digits, @power - 3)
}

test "an axle is right on the station and on each tip, however long its vehicle is" (
  draw: DecimalJobDraw,
  long: LongSpacingDraw,
  at: SectionDraw,
  effect: Effect,
) {
  job = draw.job() else return

  // One axle weighs anything, and the others only make the vehicle long.
  var real = in_meters(job)
  spacing = long.spacing_on(real)
  weights = List.filled(long.ahead % 8, 0.0) + [1.0] + List.filled(long.behind % 8, 0.0)
  real.vehicles = [OwnedVehicle { weights, spacings: List.filled(weights.size - 1, spacing) }]
  real.step_length = spacing / F64(long.steps)

  for section in at.inside_and_ends(job) {
    probe = Probe { ..Probe(job, section, effect), real }
    for peak in peaks(job, section) {
      expect probe.extreme(:maximum).value >= probe.modeled_ordinate(:maximum, peak) - tolerance
      expect probe.extreme(:minimum).value <= probe.modeled_ordinate(:minimum, peak) + tolerance
    }
  }
}

// Long spacings to put ahead of a vehicle and behind it. Their sizes may be far apart too.
data Escort { ahead: List<LongSpacingDraw>, behind: List<LongSpacingDraw> }
  where 1 <= ahead.size <= 3, behind.size <= 2

// Adds an axle beyond each of the escort's spacings. The job has to be in meters.
fn Escort.around(self, job: Job) -> Job {
  ahead = @ahead.map(long => long.spacing_on(job))
  behind = @behind.map(long => long.spacing_on(job))
  owned = job.vehicles[0]
  vehicle = OwnedVehicle {
    ..owned,
    weights: List.filled(ahead.size, 0.1) + owned.weights + List.filled(behind.size, 0.1),
    spacings: ahead + owned.spacings + behind,
    varying_gap: if owned.varying_gap == 0 { 0 } else { owned.varying_gap + ahead.size },
  }

  step_length = vehicle.offset_of(vehicle.spacings.size) / F64(@ahead[0].steps)
  Job { ..job, vehicles: [vehicle], step_length }
}

test "when an axle is placed, long spacings elsewhere don't move the axles on the bridge" (
  draw: DecimalJobDraw,
  gap: DecimalGapDraw?,
  escort: Escort,
  at: SectionDraw,
  is_marked: Bool,
  sense: Sense,
) {
  drawn = if gap is some(varying) { draw.job_with_gap(varying) } else { draw.job() }
  job = (drawn else return).with_marks([is_marked])
  (owned, section) = (job.vehicles[0], at.on(job))
  probe = Probe { ..Probe(job, section, :shear), real: escort.around(in_meters(job)) }
  extreme = probe.extreme(sense)
  expect probe.real.replay(probe.station, :shear, sense, extreme.cause) == extreme

  gap_length = owned.shortest_gap()
  for is_backward in [false, true] {
    for position in peaks(job, section) {
      for axle in 1..=owned.weights.size {
        cause = Cause { vehicle: 0, is_backward, step: placed_step, axle, position, gap_length }
        wanted = probe.modeled_axles(sense, cause)
        found = probe.replay(sense, Cause { ..cause, axle: axle + escort.ahead.size })
        expect found.from_axles.is_near(wanted, tolerance)
        expect sign_of(sense) * (wanted - extreme.from_axles) <= tolerance
      }
    }

    for (length, front) in stretches(job, owned, is_backward, section) {
      wanted = axle_effect(job, probe.line, sense, owned.fixed_at(length), is_backward, front)
      expect sign_of(sense) * (wanted - extreme.from_axles) <= tolerance
    }
  }
}
