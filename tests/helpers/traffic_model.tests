// A slow model of where vehicles are tried and what their axles add up to. It follows the words of
// README.md and NOTES.md, with its own numbers, and shares no code with the library.

import /src/influence { Sense }
import /src/traffic { Cause, placed_step }
import ./beam_model
import ./jobs { Job, OwnedVehicle }

// Returns the positions of the section that's `distance` along `spans[span]`, and those on and just
// off the free tips.
pub fn peaks(job: Job, span: Int, distance: F64) -> List<F64> {
  // The model doesn't allow for rounding, so this is the nearest power of 2.
  just_off = 2.0.pow((1e-11 * job.length()).log2().round())

  var found: List<F64> = [beam_model.start_of(job.spans, span) + distance]
  if job.supports[0] == :free { found.extend([0.0, -just_off]) }
  if job.supports[job.spans.size] == :free { found.extend([job.length(), job.length() + just_off]) }
  found
}

// Returns how far the front axle is past the end where it entered, for each axle on each peak.
pub fn fronts_on_peaks(
  job: Job,
  vehicle: OwnedVehicle,
  is_backward: Bool,
  span: Int,
  distance: F64,
) -> List<F64> {
  var fronts = List<F64>()
  for peak in peaks(job, span, distance) {
    traveled = if is_backward { job.length() - peak } else { peak }
    for i in 0..vehicle.weights.size { fronts.push(traveled + vehicle.offset_of(i)) }
  }

  fronts
}

// Returns how far the front axle is past the end where it entered, in the way that README.md gives.
pub fn front_of(job: Job, cause: Cause) -> F64 {
  if cause.step != placed_step { return F64(cause.step) * job.step_length }
  traveled = if cause.is_backward { job.length() - cause.position } else { cause.position }
  traveled + job.vehicles[cause.vehicle].fixed_at(cause.gap_length).offset_of(cause.axle - 1)
}

// Returns the model's effect of a vehicle's axles, when the front one is `front` past the end where
// it entered.
pub fn axle_effect(
  job: Job,
  line: beam_model.Line,
  sense: Sense,
  vehicle: OwnedVehicle,
  is_backward: Bool,
  front: F64,
) -> F64 {
  var effect = 0.0
  for i, weight in vehicle.weights {
    traveled = front - vehicle.offset_of(i)
    position = if is_backward { job.length() - traveled } else { traveled }
    own = weight * line.ordinate(sense, position)
    relieves = if sense == :maximum { own < 0.0 } else { own > 0.0 }
    if not (vehicle.omits_relieving_axles and relieves) { effect += own }
  }

  effect
}
