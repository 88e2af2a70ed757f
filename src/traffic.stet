// Vehicles and causes as the caller describes them, and the checks that a vehicle has to pass.

import ./distance { Distance, is_past }
import ./gap { Gap }
import ./problem { is_amount }
import ./refusals { is_good_vehicle }

// `weights` lists the axles from front to back, and `spacings` has the gap after each but the last.
// `spread_load` is the weight per length of the traffic that goes with it. That's placed wherever
// it makes the effect worse, even under the vehicle.
//
// Gap number `varying_gap` may have any length from its spacing to `longest_gap`, which may be
// infinity. The front gap is number 1. If no gap varies, both fields have to be 0.
//
// If `omits_relieving_axles` is true, an axle adds nothing where its own effect is below 0 and the
// maximum is wanted, or above 0 and the minimum is. The other axles stay where they are.
pub data Vehicle {
  weights: [F64],
  spacings: [F64],
  spread_load: F64 = 0.0,
  varying_gap: Int = 0,
  longest_gap: F64 = 0.0,
  omits_relieving_axles: Bool = false,
}

// Each vehicle crosses alone, `step_length` at a time.
pub data Traffic { vehicles: [Vehicle], step_length: F64 }

// The `step` of a cause that puts an axle right on a station, or on or just off a tip.
export const placed_step = -1

// Where a vehicle stands. It entered at the bridge's left end, or its right end if `is_backward`.
//
// If `step` is 0 or more, the front axle is `step * step_length` past that end, and `axle` and
// `position` are ignored. If it's `placed_step`, axle number `axle` is right at `position`, which
// is measured from the bridge's left end, and may be up to a billionth of its length off either
// end. The front axle is number 1, so that 0 names none.
//
// `gap_length` is the length of the vehicle's varying gap, and is ignored if it has none.
//
// The direction is a Bool because C can then pass an output array that it hasn't initialized. A
// variant's tag would be tested on the way in.
pub data Cause {
  vehicle: Int,
  is_backward: Bool,
  step: Int,
  axle: Int = 0,
  position: F64 = 0.0,
  gap_length: F64 = 0.0,
}

pub fn Vehicle.is_valid(self) -> Bool {
  @weights.size == @spacings.size + 1
    and @weights.all(is_amount)
    and @spacings.all(is_amount)
    and is_amount(@spread_load)
    and @has_valid_gap()
}

fn Vehicle.has_valid_gap(self) -> Bool {
  if @varying_gap == 0 { return @longest_gap == 0.0 }
  1 <= @varying_gap <= @spacings.size
    and @longest_gap >= @spacings[@varying_gap - 1]
    and (is_amount(@longest_gap) or @longest_gap == F64.infinity())
}

// A vehicle with no varying gap is treated as having one of length 0, behind its last axle.
pub fn Vehicle.gap(self, step_length: F64, bridge_length: F64) -> Gap {
  shortest = if 1 <= @varying_gap <= @spacings.size { @spacings[@varying_gap - 1] } else { 0.0 }
  Gap(shortest, @longest_gap, step_length, bridge_length)
}

// Returns how far each axle is behind the front one.
pub fn Vehicle.offsets(self) -> List<F64> {
  require @weights.size == @spacings.size + 1
  claim never panics
  claim result.size == @spacings.size + 1 and result[0] == 0.0
  claim every offset in result { 0.0 <= offset <= result[result.size - 1] }
  claim if is_good_vehicle(self) and result[result.size - 1] <= 1e40 {
    every i, spacing in @spacings { is_past(result[i + 1], result[i], spacing) }
  }

  var offsets: List<F64> = [0.0], offset = Distance {}
  for i, spacing in @spacings {
    invariant offset.value >= 0.0 and identical(offsets[offsets.size - 1], offset.value)
    invariant if is_good_vehicle(self) and offset.value <= 1e40 {
      offset.is_close() and every j in 0..i { is_past(offsets[j + 1], offsets[j], @spacings[j]) }
    }

    prove if is_good_vehicle(self) and offset.value <= 1e40 {
      offset.plus(spacing).is_close() and is_past(offset.plus(spacing).value, offset.value, spacing)
    } by {
      offset.moves_on(spacing)
    }

    offset = offset.plus(spacing)
    offsets.push(offset.value)
  }

  offsets
}
