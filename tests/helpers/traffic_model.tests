// A slow model of where vehicles are tried and what their axles add up to. It follows the words of
// README.md and NOTES.md, with its own numbers, and shares no code with the library.

import /src/influence { Sense }
import /src/traffic { Cause, placed_step }
import ./beam_model
import ./jobs { Job, OwnedVehicle }

// The place that's `distance` along `spans[span]`.
pub data Section { span: Int, distance: F64 }

pub fn sign_of(sense: Sense) -> F64 {
  if sense == :maximum { 1.0 } else { -1.0 }
}

// Returns the position of the section, and those on and just off the free tips.
pub fn peaks(job: Job, section: Section) -> List<F64> {
  // The model doesn't allow for rounding, so this is the nearest power of 2.
  just_off = 2.0.pow((1e-11 * job.length()).log2().round())

  var found: List<F64> = [beam_model.start_of(job.spans, section.span) + section.distance]
  if job.supports[0] == :free { found.extend([0.0, -just_off]) }
  if job.supports[job.spans.size] == :free { found.extend([job.length(), job.length() + just_off]) }
  found
}

// Returns how far the front axle is past the end where it entered, for each axle on each peak.
pub fn fronts_on_peaks(
  job: Job,
  vehicle: OwnedVehicle,
  is_backward: Bool,
  section: Section,
) -> List<F64> {
  var fronts = List<F64>()
  for peak in peaks(job, section) {
    traveled = if is_backward { job.length() - peak } else { peak }
    for i in 0..vehicle.weights.size { fronts.push(traveled + vehicle.offset_of(i)) }
  }

  fronts
}

pub fn step_when_gone(job: Job, vehicle: OwnedVehicle) -> Int {
  way = job.length() + vehicle.offset_of(vehicle.spacings.size)
  ((way / job.step_length).floor().to_int() else panic("a small number")) + 1
}

// A vehicle with no varying gap has one length, which makes no difference.
fn lengths_tried(job: Job, vehicle: OwnedVehicle) -> List<F64> {
  var lengths: List<F64> = [vehicle.shortest_gap()]
  while lengths.last() is some(last) and last < vehicle.longest_gap and last <= job.length() {
    lengths.push(min(last + job.step_length, vehicle.longest_gap))
  }

  lengths
}

// Returns the gap's length and the front axle's way, for each two axles that it can put on two
// peaks.
pub fn stretches(
  job: Job,
  vehicle: OwnedVehicle,
  is_backward: Bool,
  section: Section,
) -> List<(F64, F64)> {
  closed = vehicle.fixed_at(0.0)
  ways = peaks(job, section).map(peak => if is_backward { job.length() - peak } else { peak })

  var found = List<(F64, F64)>()
  for i, ahead in ways {
    for j, behind in ways {
      for front in 0..vehicle.varying_gap {
        for rear in vehicle.varying_gap..vehicle.weights.size {
          length = ahead - behind - (closed.offset_of(rear) - closed.offset_of(front))
          if i != j and vehicle.shortest_gap() <= length <= vehicle.longest_gap {
            found.push((length, ahead + closed.offset_of(front)))
          }
        }
      }
    }
  }

  found
}

// Returns how far a cause's front axle is past the end where it entered.
pub fn front_of(job: Job, cause: Cause) -> F64 {
  if cause.step != placed_step { return F64(cause.step) * job.step_length }
  traveled = if cause.is_backward { job.length() - cause.position } else { cause.position }
  traveled + job.vehicles[cause.vehicle].fixed_at(cause.gap_length).offset_of(cause.axle - 1)
}

// Returns the model's effect of a vehicle's axles, when the front one is `front` past the end where
// it entered.
pub fn axle_effect(
  job: Job,
  line: beam_model.Line,
  sense: Sense,
  vehicle: OwnedVehicle,
  is_backward: Bool,
  front: F64,
) -> F64 {
  var effect = 0.0
  for i, weight in vehicle.weights {
    traveled = front - vehicle.offset_of(i)
    position = if is_backward { job.length() - traveled } else { traveled }
    own = weight * line.ordinate(sense, position)
    relieves = if sense == :maximum { own < 0.0 } else { own > 0.0 }
    if not (vehicle.omits_relieving_axles and relieves) { effect += own }
  }

  effect
}

// Returns the worst effect of a vehicle's axles, of just the positions and lengths that are tried.
pub fn worst_axle_effect(
  job: Job,
  line: beam_model.Line,
  sense: Sense,
  vehicle: OwnedVehicle,
  section: Section,
) -> F64 {
  sign = sign_of(sense)
  var worst = 0.0
  for is_backward in [false, true] {
    for length in lengths_tried(job, vehicle) {
      fixed = vehicle.fixed_at(length)
      steps = List.filled_by(step_when_gone(job, fixed) + 1, step => F64(step) * job.step_length)
      for front in steps + fronts_on_peaks(job, fixed, is_backward, section) {
        worst = max(worst, sign * axle_effect(job, line, sense, fixed, is_backward, front))
      }
    }

    for (length, front) in stretches(job, vehicle, is_backward, section) {
      fixed = vehicle.fixed_at(length)
      worst = max(worst, sign * axle_effect(job, line, sense, fixed, is_backward, front))
    }
  }

  sign * worst
}
