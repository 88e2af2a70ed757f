// Adds up the effect of some axles on an influence line, given where they stand.

part proofs/axles

import ./line { Line }
import ./rounding { adding_keeps_order, is_at_most, scaling_keeps_order, sums_keep_order }

// `offset` is how far the axle is behind the front one in a `Train`, and the placed one in a
// `Placing`. `floor` is the least that it adds to an effect. A line is drawn so that higher is
// worse, so a floor of 0 leaves the axle out wherever it relieves. That takes one instruction,
// where a Bool would slow the search.
pub data Axle { weight: F64, offset: F64, floor: F64 }
  where weight >= 0.0, not offset.is_nan(), floor <= 0.0

// Returns what the axle adds where the line has this height.
fn Axle.effect_at(self, height: F64) -> F64 {
  effect = @weight * height
  if effect < @floor { @floor } else { effect }
}

// The axles are `lag` behind where they'd be if the one with an offset of 0 were `lead` past
// position `origin`, in the direction that it's going.
pub data Stance { is_backward: Bool, origin: F64, lead: F64, lag: F64 = 0.0 }

// The offset comes off the lead first, since the two may be far larger than the bridge.
pub fn Stance.position_of(self, axle: Axle) -> F64 {
  distance = (@lead - axle.offset) - @lag
  if @is_backward { @origin - distance } else { @origin + distance }
}

spec fn Stance.is_finite(self) -> Bool {
  @origin.is_finite() and @lead.is_finite() and @lag.is_finite()
}

// Says that `other` is on the same trip, and at least as far along.
pub spec fn Stance.trails(self, other: Stance) -> Bool {
  @is_backward == other.is_backward
    and identical(@origin, other.origin)
    and @lead <= other.lead
    and other.lag <= @lag
    and @is_finite()
    and other.is_finite()
}

pub spec fn Stance.is_between(self, one: Stance, other: Stance) -> Bool {
  (one.trails(self) and @trails(other)) or (other.trails(self) and @trails(one))
}

// The axles ahead of a vehicle's varying gap, and those behind it. Each part moves as one.
pub data Parts { front: [Axle], rear: [Axle] }

// Where each of the two parts stands.
pub data Pose { front: Stance, rear: Stance }

pub spec fn Pose.is_between(self, one: Pose, other: Pose) -> Bool {
  @front.is_between(one.front, other.front) and @rear.is_between(one.rear, other.rear)
}

pub fn Parts.axle_effect(self, line: Line, pose: Pose) -> F64 {
  add_effect(add_effect(0.0, @front, line, pose.front), @rear, line, pose.rear)
}

// Returns a number that `axle_effect` never exceeds, while each part goes from one pose to the
// other.
pub fn Parts.axle_ceiling(self, line: Line, one: Pose, other: Pose) -> F64 {
  claim every pose: Pose {
    if pose.is_between(one, other) { not @axle_effect(line, pose) > result }
  }

  prove every pose: Pose {
    if pose.is_between(one, other) {
      not @axle_effect(line, pose) > @ceiling_between(line, one, other)
    }
  } by {
    @stay_under_ceiling(line, pose, one, other)
  }

  front = add_ceiling(0.0, @front, line, one.front, other.front)
  add_ceiling(front, @rear, line, one.rear, other.rear)
}

// Returns `sum` plus the effect of each axle in turn.
fn add_effect(sum: F64, axles: [Axle], line: Line, stance: Stance) -> F64 {
  claim identical(result, with_first(sum, axles, axles.size, line, stance))

  var effect = sum
  for axle in axles { effect += axle.effect_at(line.at(stance.position_of(axle))) }

  effect
}

// Returns a number that `add_effect` never exceeds, for a sum of up to `limit` and a stance between
// the two that are given.
fn add_ceiling(limit: F64, axles: [Axle], line: Line, one: Stance, other: Stance) -> F64 {
  claim identical(result, ceiling_with_first(limit, axles, axles.size, line, one, other))

  var ceiling = limit
  for axle in axles {
    ceiling += axle.effect_at(highest_under(axle, line, one, other))
  }

  ceiling
}

fn highest_under(axle: Axle, line: Line, one: Stance, other: Stance) -> F64 {
  (start, end) = (one.position_of(axle), other.position_of(axle))
  (low, high) = if end < start { (end, start) } else { (start, end) }
  line.ceiling(low, high)
}
