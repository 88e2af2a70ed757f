// The two ways that a cause can say where a train stands: at a whole step, or with an axle placed.
// They measure from different axles, so each has its own parts, and its poses only fit those.

part proofs/posing

import ./axles { Axle, Parts, Pose, Stance }
import ./distance { Distance }
import ./gap { Gap }
import ./line { Line }
import ./steps { distance_between, offset_from }
import ./train { Train }

// A train that crosses in whole steps, with its gap at one length. It's measured from its front
// axle.
pub data Stepping { train: read Train, is_backward: Bool, gap_length: F64 }

// Each stance is worked out from the step's number, so that rounding doesn't build up.
pub fn stance_at(train: Train, is_backward: Bool, step: Int) -> Stance {
  origin = if is_backward { train.bridge_length } else { 0.0 }
  Stance { is_backward, origin, lead: F64(step) * train.step_length }
}

pub fn Stepping.pose_at(self, step: Int) -> Pose {
  proved require step >= 0

  // Each whole step in the gap puts the rear part exactly where it was one step earlier.
  steps = @train.gap.steps_within(@gap_length)
  rear = stance_at(@train, @is_backward, step - steps)
  Pose {
    front: stance_at(@train, @is_backward, step),
    rear: Stance { ..rear, lag: @gap_length - @train.gap.after(steps) },
  }
}

pub fn Stepping.axle_effect(self, line: Line, step: Int) -> F64 {
  proved require step >= 0

  @train.parts().axle_effect(line, @pose_at(step))
}

// A train with axle number `axle` right at `position`, whatever its gap's length. It's measured
// from that axle.
pub data Placing {
  is_backward: Bool,
  axle: Int,
  position: F64,
  axles: List<Axle>,
  front_count: Size,
  gap: Gap,
} where front_count <= axles.size, gap.is_sound()

pub fn Placing.new(train: Train, is_backward: Bool, axle: Int, position: F64) -> Placing {
  require 1 <= axle <= train.axles.size

  axles = axles_around(train, axle)
  Placing { is_backward, axle, position, axles, front_count: train.front_count, gap: train.gap }
}

// Returns the train's axles with their offsets from number `axle`. Those are added up outward from
// it, so that a long spacing only rounds the ones beyond it.
fn axles_around(train: Train, axle: Int) -> List<Axle> {
  require 1 <= axle <= train.axles.size
  claim never panics
  claim are_around(result, train, axle, 0, train.axles.size)

  var axles = copy train.axles, behind = Distance {}, ahead = Distance {}
  axles[axle - 1].offset = 0.0
  for i in axle..axles.size {
    invariant identical(behind, distance_between(train.spacings, axle - 1, i - 1))
    invariant are_around(axles, train, axle, axle - 1, i)

    behind = behind.plus(train.spacings[i - 1])
    axles[i].offset = behind.value
  }

  for i in reverse 0..axle - 1 {
    invariant identical(ahead, distance_between(train.spacings, axle - 1, i))

    ahead = ahead.plus(train.spacings[i])
    axles[i].offset = -ahead.value
  }

  axles
}

pub fn Placing.parts(self) -> Parts {
  Parts { front: @axles[..@front_count], rear: @axles[@front_count..] }
}

// The part that has the placed axle stays put, however long the gap is.
pub fn Placing.pose_at(self, gap_length: F64) -> Pose {
  placed = Stance { is_backward: @is_backward, origin: @position, lead: 0.0 }
  extra = gap_length - @gap.shortest
  if @axle <= @front_count {
    Pose { front: placed, rear: Stance { ..placed, lag: extra } }
  } else {
    Pose { front: Stance { ..placed, lag: 0.0 - extra }, rear: placed }
  }
}

pub fn Placing.axle_effect(self, line: Line, gap_length: F64) -> F64 {
  @parts().axle_effect(line, @pose_at(gap_length))
}

// Returns the gap's length that puts `other`, an axle of the rear part, at `target`. The placed
// axle has to be in the front part. The length may be out of range.
pub fn Placing.length_to_put(self, other: Axle, target: F64) -> F64 {
  // Each of these is a distance ahead of the placed axle.
  wanted = if @is_backward { @position - target } else { target - @position }
  at_shortest = 0.0 - other.offset
  @gap.shortest + (at_shortest - wanted)
}
