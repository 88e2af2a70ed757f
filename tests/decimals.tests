// Real sizes such as 24.37, 4.3 and 0.1 aren't exact in binary, so an axle that belongs right on a
// station or a tip is rounded to one side of it. Here the library is given meters, while the model
// works in whole millimeters, where nothing is rounded.

import /girder
import /src/bridge { Span, Support, is_stable }
import /src/influence { Effect, Sense, Station }
import /src/traffic { Cause, Traffic, placed_step }
import ./helpers/beam_model
import ./helpers/fixtures { design_truck }
import ./helpers/jobs { Job, OwnedVehicle, job_with }
import ./helpers/samples { Small }
import ./helpers/traffic_model { axle_effect, front_of, fronts_on_peaks, peaks }

// Each quotient is the double that its decimal would be read as.
fn in_meters(job: Job) -> Job {
  Job {
    spans: job.spans.map(span => Span { ..span, length: span.length / 1000.0 }),
    supports: job.supports,
    vehicles: job.vehicles.map(vehicle => OwnedVehicle {
      ..vehicle,
      spacings: vehicle.spacings.map(spacing => spacing / 1000.0),
      longest_gap: vehicle.longest_gap / 1000.0,
    }),
    step_length: job.step_length / 1000.0,
  }
}

fn step_when_gone(job: Job, vehicle: OwnedVehicle) -> Int {
  way = job.length() + vehicle.offset_of(vehicle.spacings.size)
  ((way / job.step_length).floor().to_int() else panic("a small number")) + 1
}

// Compares every whole step. Then the extreme has to be the worst of those and of each axle on the
// station, and on and just off each free tip. `job` and `distance` are in millimeters.
fn compare(job: Job, span: Int, distance: F64, effect: Effect, sense: Sense) {
  line = beam_model.line_at(job.bridge(), span, distance, effect)
  per_unit = if effect == :moment { 1000.0 } else { 1.0 }
  sign = if sense == :maximum { 1.0 } else { -1.0 }

  real = in_meters(job)
  traffic = Traffic { vehicles: real.vehicle_list(), step_length: real.step_length }
  station = Station { span, fraction: distance / job.spans[span].length }

  var worst = 0.0
  for vehicle, owned in job.vehicles {
    spread = owned.spread_load * line.area(sign) / 1000.0
    for is_backward in [false, true] {
      for step in 0..=step_when_gone(job, owned) {
        axles = axle_effect(job, line, sense, owned, is_backward, F64(step) * job.step_length)
        cause = Cause { vehicle, is_backward, step }
        found = girder.replay(real.bridge(), traffic, station, effect, sense, cause)
        expect found.from_axles.is_near(axles / per_unit, tolerance)
        expect found.from_spread.is_near(spread / per_unit, tolerance)
        worst = max(worst, sign * (axles + spread) / per_unit)
      }

      for front in fronts_on_peaks(job, owned, is_backward, span, distance) {
        axles = axle_effect(job, line, sense, owned, is_backward, front)
        worst = max(worst, sign * (axles + spread) / per_unit)
      }
    }
  }

  expect real.extreme(station, effect, sense).value.is_near(sign * worst, tolerance)
}

// An axle on the wrong side of a station changes the shear by its weight, which is at least 0.1.
const tolerance = 1e-5

test "a design truck is on the right side of each station and tip of a real bridge" {
  job = Job {
    spans: [
      Span { length: 3_130.0, stiffness: 6.1 },
      Span { length: 24_370.0, stiffness: 8.3 },
      Span { length: 4_700.0, stiffness: 6.1 },
    ],
    supports: [each(:free, :fixed), :pinned, :pinned, :free],
    vehicles: [OwnedVehicle { ..design_truck(spread_load: 9.3), spacings: [4_300.0; 2] }],
    step_length: 100.0,
  }

  // All but the first pier are a whole number of steps from each end.
  (span, distance) =
    each((0, 0.0), (0, 700.0), (1, 0.0), (1, 9_770.0), (1, 24_370.0), (2, 0.0), (2, 4_700.0))
  compare(job.with_marks([each(false, true)]), span, distance, each(Effect.all), each(Sense.all))
}

// Many lengths are a whole number of steps, so that axles often belong right on a station or a tip.
// The others have some odd centimeters too.
data LengthDraw { steps: Int, odd: Small? } where 0 <= steps <= 40

fn LengthDraw.millimeters(self, step_length: F64) -> F64 {
  F64(@steps) * step_length + 10.0 * F64(@odd else 0)
}

type Tenths = Int where 1 <= it <= 200

data SpanDraw { length: LengthDraw, stiffness: Small, support_after: Support }

data JobDraw {
  step_in_centimeters: Int,
  first_support: Support,
  spans: List<SpanDraw>,
  front: Tenths,
  rest: List<(LengthDraw, Tenths)>,
  spread_load: Tenths,
} where 1 <= step_in_centimeters <= 99, 1 <= spans.size <= 4, rest.size <= 4

fn JobDraw.job(self) -> Job {
  step_length = 10.0 * F64(@step_in_centimeters)
  vehicle = OwnedVehicle {
    weights: [F64(@front) / 10.0] + @rest.map(axle => F64(axle.1) / 10.0),
    spacings: @rest.map(axle => axle.0.millimeters(step_length)),
    spread_load: F64(@spread_load) / 10.0,
  }

  // The model loses accuracy on a very short span, so each has a few steps more.
  spans = @spans.map(span => Span {
    length: span.length.millimeters(step_length) + 5.0 * step_length,
    stiffness: F64(span.stiffness) * 1.1,
  })

  supports = [@first_support] + @spans.map(span => span.support_after)
  Job { spans, supports, vehicles: [vehicle], step_length }
}

test "any job in decimal sizes agrees with the model at every step" (
  draw: JobDraw,
  which: u8,
  inside: LengthDraw,
  effect: Effect,
) {
  job = draw.job().with_marks([each(false, true)])
  if not is_stable(job.supports) { return }

  span = Int(which) % job.spans.size
  length = job.spans[span].length
  for distance in [0.0, inside.millimeters(job.step_length) % length, length] {
    for sense in Sense.all { compare(job, span, distance, effect, sense) }
  }
}

// Added plainly, a long row of spacings drifts by more than a short bridge's margin for rounding.
test "the last axle of a long train still lands right on a short bridge's support" {
  (gaps, spacing) = each((200, 5_940.0), (400, 1_810.0), (400, 4_300.0), (400, 5_880.0))
  job = in_meters(Job {
    spans: [Span { length: 1_730.0, stiffness: 1.0 }],
    supports: [:pinned, :pinned],
    vehicles: [
      OwnedVehicle {
        weights: List.filled(gaps, 1.0) + [100.0],
        spacings: List.filled(gaps, spacing),
      },
    ],
    step_length: 100.0,
  })

  // No two axles fit on the span, so the worst shear is the heavy one's whole weight.
  left = job.extreme(Station { span: 0, fraction: 0.0 }, :shear, :maximum)
  right = job.extreme(Station { span: 0, fraction: 1.0 }, :shear, :minimum)
  expect left.value.is_near(100.0, tolerance) and right.value.is_near(-100.0, tolerance)
}

// The spacing is from twice the bridge's length to 1e26 times it, and rounds in any way.
data TrainDraw { digits: Int, power: Int, steps: Int, ahead: u8, behind: u8 }
  where 2_000 <= digits <= 99_999, 0 <= power <= 24, 1 <= steps <= 10_000

fn TrainDraw.spacing_on(self, job: Job) -> F64 {
  job.length() * F64.from_decimal(@digits, @power - 3)
}

test "an axle is right on the station and on each tip, however long its vehicle is" (
  draw: JobDraw,
  train: TrainDraw,
  which: u8,
  inside: LengthDraw,
  effect: Effect,
) {
  job = draw.job()
  if not is_stable(job.supports) { return }

  // One axle weighs anything, and the others only make the vehicle long.
  var real = in_meters(job)
  spacing = train.spacing_on(real)
  weights = List.filled(train.ahead % 8, 0.0) + [1.0] + List.filled(train.behind % 8, 0.0)
  spacings = List.filled(weights.size - 1, spacing)
  real.vehicles = [OwnedVehicle { weights, spacings }]
  real.step_length = spacing / F64(train.steps)

  span = Int(which) % job.spans.size
  length = job.spans[span].length
  per_unit = if effect == :moment { 1000.0 } else { 1.0 }
  for distance in [0.0, inside.millimeters(job.step_length) % length, length] {
    line = beam_model.line_at(job.bridge(), span, distance, effect)
    station = Station { span, fraction: distance / length }
    for peak in peaks(job, span, distance) {
      expect real.extreme(station, effect, :maximum).value
        >= line.ordinate(:maximum, peak) / per_unit - tolerance
      expect real.extreme(station, effect, :minimum).value
        <= line.ordinate(:minimum, peak) / per_unit + tolerance
    }
  }
}

test "a cause that places an axle keeps the vehicle there, at any station and for either effect" (
  draw: JobDraw,
  which: u8,
  inside: LengthDraw,
  along: LengthDraw,
  is_backward: Bool,
) {
  job = draw.job().with_marks([each(false, true)])
  if not is_stable(job.supports) { return }

  real = in_meters(job)
  traffic = Traffic { vehicles: real.vehicle_list(), step_length: real.step_length }
  span = Int(which) % job.spans.size
  distance = inside.millimeters(job.step_length) % job.spans[span].length
  station = Station { span, fraction: distance / job.spans[span].length }
  position = along.millimeters(job.step_length) % job.length()
  traveled = if is_backward { job.length() - position } else { position }

  for effect in Effect.all {
    line = beam_model.line_at(job.bridge(), span, distance, effect)
    per_unit = if effect == :moment { 1000.0 } else { 1.0 }
    for i in 0..job.vehicles[0].weights.size {
      front = traveled + job.vehicles[0].offset_of(i)
      cause = Cause {
        vehicle: 0,
        is_backward,
        step: placed_step,
        axle: i + 1,
        position: position / 1000.0,
      }

      for sense in Sense.all {
        found = girder.replay(real.bridge(), traffic, station, effect, sense, cause)
        axles = axle_effect(job, line, sense, job.vehicles[0], is_backward, front)
        expect found.from_axles.is_near(axles / per_unit, tolerance)
      }
    }
  }
}

test "a cause may place an axle on either end, or up to a billionth of the bridge beyond it" (
  draw: JobDraw,
  which: u8,
  inside: LengthDraw,
  is_backward: Bool,
) {
  var job = draw.job()
  if not is_stable(job.supports) { return }

  job.vehicles = [OwnedVehicle { weights: [1.0], spacings: [] }]
  real = in_meters(job)
  span = Int(which) % job.spans.size
  distance = inside.millimeters(job.step_length) % job.spans[span].length
  station = Station { span, fraction: distance / job.spans[span].length }
  line = beam_model.line_at(job.bridge(), span, distance, :shear)

  // Each of these is a part of the bridge's length.
  (end, outward) = each((0.0, -1.0), (1.0, 1.0))
  beyond = each(0.0, 0.9e-12, 1.1e-12, 0.999e-9, 1.001e-9)

  // A caller may type the length, or add up the spans.
  length = each(job.length() / 1000.0, real.length())
  position = (end + outward * beyond) * length
  cause = Cause { vehicle: 0, is_backward, step: placed_step, axle: 1, position }
  if beyond > 1e-9 {
    expect real.replay(station, :shear, :maximum, cause) fails :bad_cause
  } else {
    wanted = if beyond > 1e-12 { 0.0 } else { line.ordinate(:maximum, end * job.length()) }
    expect real.replay(station, :shear, :maximum, cause).value.is_near(wanted, tolerance)
  }
}

// `extra` is how much longer than its spacing the gap may be, or none if it has no limit.
data GapDraw { which: u8, extra: LengthDraw? }

// Returns none if the bridge is unstable or the vehicle has only one axle.
fn JobDraw.job_with_gap(self, gap: GapDraw) -> Job? {
  var job = @job()
  if not is_stable(job.supports) or @rest.is_empty() { return none }

  index = Int(gap.which) % @rest.size
  extra = gap.extra.map(length => length.millimeters(job.step_length)) else F64.infinity()
  job.vehicles[0].varying_gap = index + 1
  job.vehicles[0].longest_gap = job.vehicles[0].spacings[index] + extra
  job
}

test "a cause with any length in range puts every axle where the model has it" (
  draw: JobDraw,
  gap: GapDraw,
  extra: LengthDraw,
  which: u8,
  inside: LengthDraw,
  along: LengthDraw,
  is_backward: Bool,
  effect: Effect,
  sense: Sense,
) {
  job = (draw.job_with_gap(gap) else return).with_marks([each(false, true)])
  owned = job.vehicles[0]
  shortest = owned.spacings[owned.varying_gap - 1]
  length = min(shortest + extra.millimeters(job.step_length), owned.longest_gap)
  fixed = owned.fixed_at(length)

  span = Int(which) % job.spans.size
  distance = inside.millimeters(job.step_length) % job.spans[span].length
  station = Station { span, fraction: distance / job.spans[span].length }
  line = beam_model.line_at(job.bridge(), span, distance, effect)
  per_unit = if effect == :moment { 1000.0 } else { 1.0 }

  position = along.millimeters(job.step_length) % job.length()
  placed = Cause { vehicle: 0, is_backward, step: placed_step, position, gap_length: length }
  steps = List.filled_by(step_when_gone(job, fixed) + 1, step => Cause { ..placed, step })
  placings = List.filled_by(owned.weights.size, i => Cause { ..placed, axle: i + 1 })

  real = in_meters(job)
  for cause in steps + placings {
    same = Cause { ..cause, position: position / 1000.0, gap_length: length / 1000.0 }
    axles = axle_effect(job, line, sense, fixed, is_backward, front_of(job, cause))
    expect real.replay(station, effect, sense, same).from_axles.is_near(axles / per_unit, tolerance)
  }
}

// The rest of this file follows NOTES.md's words for what's tried, in whole millimeters.
fn lengths_tried(job: Job, vehicle: OwnedVehicle) -> List<F64> {
  var lengths: List<F64> = [vehicle.spacings[vehicle.varying_gap - 1]]
  while lengths.last() is some(last) and last < vehicle.longest_gap and last <= job.length() {
    lengths.push(min(last + job.step_length, vehicle.longest_gap))
  }

  lengths
}

// Returns the gap's length and the front axle's way, for each two axles that it can put on two
// peaks.
fn stretches(job: Job, is_backward: Bool, span: Int, distance: F64) -> List<(F64, F64)> {
  vehicle = job.vehicles[0]
  closed = vehicle.fixed_at(0.0)
  ways =
    peaks(job, span, distance).map(peak => if is_backward { job.length() - peak } else { peak })

  var found = List<(F64, F64)>()
  for i, ahead in ways {
    for j, behind in ways {
      for front in 0..vehicle.varying_gap {
        for rear in vehicle.varying_gap..vehicle.weights.size {
          length = ahead - behind - (closed.offset_of(rear) - closed.offset_of(front))
          if i != j and vehicle.spacings[vehicle.varying_gap - 1] <= length <= vehicle.longest_gap {
            found.push((length, ahead + closed.offset_of(front)))
          }
        }
      }
    }
  }

  found
}

fn compare_with_gap(job: Job, span: Int, distance: F64, effect: Effect, sense: Sense) {
  line = beam_model.line_at(job.bridge(), span, distance, effect)
  per_unit = if effect == :moment { 1000.0 } else { 1.0 }
  sign = if sense == :maximum { 1.0 } else { -1.0 }
  vehicle = job.vehicles[0]

  var worst = 0.0
  for is_backward in [false, true] {
    for length in lengths_tried(job, vehicle) {
      fixed = vehicle.fixed_at(length)
      steps = List.filled_by(step_when_gone(job, fixed), step => F64(step) * job.step_length)
      for front in steps + fronts_on_peaks(job, fixed, is_backward, span, distance) {
        worst = max(worst, sign * axle_effect(job, line, sense, fixed, is_backward, front))
      }
    }

    for (length, front) in stretches(job, is_backward, span, distance) {
      fixed = vehicle.fixed_at(length)
      worst = max(worst, sign * axle_effect(job, line, sense, fixed, is_backward, front))
    }
  }

  station = Station { span, fraction: distance / job.spans[span].length }
  found = in_meters(job).extreme(station, effect, sense)
  spread = vehicle.spread_load * line.area(sign) / 1000.0
  expect found.value.is_near((sign * worst + spread) / per_unit, tolerance)
}

test "with a gap that varies, an extreme is the model's worst of just the positions that are tried" (
  draw: JobDraw,
  gap: GapDraw,
  which: u8,
  inside: LengthDraw,
  effect: Effect,
) {
  job = (draw.job_with_gap(gap) else return).with_marks([each(false, true)])
  span = Int(which) % job.spans.size
  distance = min(inside.millimeters(job.step_length), job.spans[span].length)
  for sense in Sense.all { compare_with_gap(job, span, distance, effect, sense) }
}

// A longest or shortest length of 11.43 or 14.97 is just what two of the peaks need.
test "a gap's ends don't lose a peak to rounding, between the overhangs of a real bridge" {
  (spacing, longest_gap) = each(
    (3_000.0, each(11_420.0, 11_430.0, 14_960.0, 14_970.0)),
    (each(11_430.0, 11_440.0, 14_970.0), F64.infinity()),
  )
  job = job_with(
    [1_330.0, 12_470.0, 2_370.0],
    [:free, :pinned, :pinned, :free],
    [
      OwnedVehicle {
        weights: [35.0, 145.0, 110.0],
        spacings: [1_200.0, spacing],
        spread_load: 9.3,
        varying_gap: 2,
        longest_gap,
      },
    ],
    700.0,
  )
  compare_with_gap(job, 1, each(2_210.0, 3_410.0, 10_100.0), each(Effect.all), each(Sense.all))
}

// Long spacings to put ahead of a vehicle and behind it. Their sizes may be far apart too.
data Escort { ahead: List<TrainDraw>, behind: List<TrainDraw> }
  where 1 <= ahead.size <= 3, behind.size <= 2

// Adds an axle beyond each of the escort's spacings. The job has to be in meters.
fn Escort.around(self, job: Job) -> Job {
  ahead = @ahead.map(train => train.spacing_on(job))
  behind = @behind.map(train => train.spacing_on(job))
  owned = job.vehicles[0]
  vehicle = OwnedVehicle {
    ..owned,
    weights: List.filled(ahead.size, 0.1) + owned.weights + List.filled(behind.size, 0.1),
    spacings: ahead + owned.spacings + behind,
    varying_gap: if owned.varying_gap == 0 { 0 } else { owned.varying_gap + ahead.size },
  }

  step_length = vehicle.offset_of(vehicle.spacings.size) / F64(@ahead[0].steps)
  Job { ..job, vehicles: [vehicle], step_length }
}

test "when an axle is placed, long spacings elsewhere don't move the axles on the bridge" (
  draw: JobDraw,
  gap: GapDraw?,
  escort: Escort,
  which: u8,
  inside: LengthDraw,
  is_marked: Bool,
  sense: Sense,
) {
  drawn = if gap is some(varying) { draw.job_with_gap(varying) else return } else { draw.job() }
  job = drawn.with_marks([is_marked])
  if not is_stable(job.supports) { return }

  (owned, long) = (job.vehicles[0], escort.around(in_meters(job)))
  span = Int(which) % job.spans.size
  distance = min(inside.millimeters(job.step_length), job.spans[span].length)
  station = Station { span, fraction: distance / job.spans[span].length }
  line = beam_model.line_at(job.bridge(), span, distance, :shear)
  sign = if sense == :maximum { 1.0 } else { -1.0 }
  extreme = long.extreme(station, :shear, sense)
  expect long.replay(station, :shear, sense, extreme.cause) == extreme

  shortest = owned.spacings.get(owned.varying_gap - 1) else 0.0
  for is_backward in [false, true] {
    for position in peaks(job, span, distance) {
      for axle in 1..=owned.weights.size {
        cause = Cause {
          vehicle: 0,
          is_backward,
          step: placed_step,
          axle,
          position,
          gap_length: shortest,
        }

        wanted = axle_effect(job, line, sense, owned, is_backward, front_of(job, cause))
        found = long.replay(station, :shear, sense, Cause {
          ..cause,
          axle: axle + escort.ahead.size,
          position: position / 1000.0,
          gap_length: shortest / 1000.0,
        })

        expect found.from_axles.is_near(wanted, tolerance)
        expect sign * (wanted - extreme.from_axles) <= tolerance
      }
    }

    for (length, front) in stretches(job, is_backward, span, distance) {
      wanted = axle_effect(job, line, sense, owned.fixed_at(length), is_backward, front)
      expect sign * (wanted - extreme.from_axles) <= tolerance
    }
  }
}
