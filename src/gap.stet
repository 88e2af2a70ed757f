// The lengths that a vehicle's varying gap may have, and those that are tried.

part proofs/gap

import ./margins { clearance }
import ./problem { is_amount, is_magnitude }

// A whole length is the shortest plus a whole number of steps. `last` is the longest that's tried.
pub data Gap { shortest: F64, longest: F64, step_length: F64, last: F64 }

pub fn Gap.new(shortest: F64, longest: F64, step_length: F64, bridge_length: F64) -> Gap {
  claim if is_amount(shortest) and is_magnitude(step_length) and shortest <= longest {
    shortest <= result.last <= longest and result.last <= 1e50
  }

  gap = Gap { shortest, longest, step_length, last: shortest }
  reach = bridge_length + clearance * bridge_length
  if shortest > reach { return gap }
  Gap { ..gap, last: min(gap.after(gap.steps_within(reach) + 1), longest) }
}

// Says that a step is long enough, beside the shortest length, that rounding can't lose it.
spec fn Gap.is_resolved(self) -> Bool {
  is_amount(@shortest) and is_magnitude(@step_length) and @shortest <= 2e9 * @step_length
}

// This holds of any gap whose vehicle is accepted, since the limit on steps also limits `last`.
pub fn Gap.is_sound(self) -> Bool {
  is_amount(@shortest)
    and is_magnitude(@step_length)
    and @shortest <= @last <= @longest
    and @last <= 2e9 * @step_length
}

pub fn Gap.after(self, steps: Int) -> F64 { @shortest + F64(steps) * @step_length }

// Returns the steps in the last whole length that's no longer than `length`.
pub fn Gap.steps_within(self, length: F64) -> Int {
  claim 0 <= result <= 1 << 62
  claim if @is_resolved() and @shortest <= length and result <= 2_000_000_000_000 {
    @after(result) <= length < @after(result + 1)
  }

  if length == @shortest { return 0 }

  // A length may be infinite, and the clamp is far beyond any that's tried.
  nearest = ((length - @shortest) / @step_length).round().to_int_clamped(0, 1 << 62)
  if nearest > 0 and @after(nearest) > length { nearest - 1 } else { nearest }
}

// Returns the steps in the first whole length that's no shorter than `length`.
pub fn Gap.steps_to(self, length: F64) -> Int {
  steps = @steps_within(length)
  if @after(steps) < length { steps + 1 } else { steps }
}

// The lengths that are tried are numbered from 0 to `last_index`. Only the last may not be whole.
pub fn Gap.length_at(self, index: Int) -> F64 {
  if @after(index) <= @last { @after(index) } else { @last }
}

pub fn Gap.last_index(self) -> Int { @steps_to(@last) }

pub spec fn Gap.is_tried(self, length: F64) -> Bool {
  any index in 0..@last_index() + 1 { identical(length, @length_at(index)) }
}
