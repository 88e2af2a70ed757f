// A vehicle that's ready to cross one bridge.

part proofs/train

import ./axles { Axle, Parts, Pose, Stance, with_first }
import ./distance { Distance, is_past }
import ./gap { Gap }
import ./line { Line }
import ./margins { can_place_at }
import ./problem { is_magnitude, max_steps }
import ./refusals { crosses_in_time, is_good_vehicle, is_size }
import ./steps {
  axle_position, effect_of_axles, has_left, is_in_range, is_train_of, distance_between, offset_from,
  traveled, traveled_by,
}
import ./traffic { Cause, Vehicle, placed_step }

pub type Step = Int where 0 <= it <= max_steps + 1

// A vehicle that's ready to cross one bridge. At step 0 it's just entering, and by `last_step` it
// has left. That and the axles' offsets are for the gap at its shortest. The first `front_count`
// axles are ahead of the gap, which is all of them if it doesn't vary.
//
// For whole steps, the offsets are measured from the front axle.
pub data Train {
  axles: List<Axle>,
  spacings: List<F64>,
  front_count: Size,
  gap: Gap,
  spread_load: F64,
  step_length: F64,
  bridge_length: F64,
  last_step: Step,
}
  where front_count <= axles.size <= spacings.size + 1,
    gap.is_sound(),
    gap.step_length == step_length,
    spread_load >= 0.0,
    is_magnitude(step_length),
    0.0 <= bridge_length <= 1e40

// Returns none if the vehicle would need too many steps.
pub fn train_of(vehicle: Vehicle, step_length: F64, bridge_length: F64) -> Train? {
  require vehicle.is_valid(), is_magnitude(step_length), 0.0 <= bridge_length <= 1e40
  claim (result is not none) == crosses_in_time(vehicle, step_length, bridge_length)
  claim if result is some(train) { is_train_of(train, vehicle, step_length, bridge_length) }
  claim if result is some(train) and 1e-30 <= bridge_length { train.is_left_by_last_step(vehicle) }

  offsets = vehicle.offsets()
  length = offsets[offsets.size - 1]
  gap = vehicle.gap(step_length, bridge_length)
  prove 0.0 <= gap.last - gap.shortest <= 1e50
  _ = try steps_over(bridge_length + (length + (gap.last - gap.shortest)), step_length)
  proof shorter_is_sooner(bridge_length, length, gap.last - gap.shortest, step_length)
  steps = try steps_over(bridge_length + length, step_length)
  proof the_gap_is_sound(vehicle, step_length, bridge_length)

  train = Train {
    axles: List.filled_by(offsets.size, i => Axle {
      weight: vehicle.weights[i],
      offset: offsets[i],
      floor: if vehicle.omits_relieving_axles { 0.0 } else { -F64.infinity() },
    }),
    spacings: vehicle.spacings,
    front_count: if vehicle.varying_gap == 0 { offsets.size } else { vehicle.varying_gap },
    gap,
    spread_load: vehicle.spread_load,
    step_length,
    bridge_length,
    last_step: steps + 1,
  }

  prove if 1e-30 <= bridge_length { train.is_left_by_last_step(vehicle) } by {
    train.leaves_by_last_step(vehicle)
  }

  train
}

fn steps_over(distance: F64, step_length: F64) -> Int? {
  claim if distance >= 0.0 and step_length > 0.0 {
    (result is not none) == (distance / step_length <= 1e9)
  }

  claim if result is some(steps) {
    0 <= steps <= max_steps and F64(steps) >= distance / step_length
  }

  exact = distance / step_length
  prove if distance >= 0.0 and step_length > 0.0 { not exact < 0.0 }
  exact.ceil().to_int(0, max_steps)
}

pub fn Train.varies(self) -> Bool { @front_count < @axles.size }

fn Train.length_in(self, cause: Cause) -> F64 {
  if @varies() { cause.gap_length } else { @gap.shortest }
}

pub fn Train.last_step_at(self, gap_length: F64) -> Int { @last_step + @gap.steps_to(gap_length) }

pub fn Train.has(self, cause: Cause) -> Bool {
  length = @length_in(cause)
  if not @gap.shortest <= length <= @gap.longest { return false }
  if cause.step == placed_step {
    1 <= cause.axle <= @axles.size and can_place_at(cause.position, @bridge_length)
  } else {
    0 <= cause.step <= @last_step_at(length)
  }
}

// Returns the train with its offsets measured from axle number `axle`, which is about to be placed.
// They're added up outward from that axle, so that a long spacing only rounds those beyond it.
pub fn Train.measured_from(self, axle: Int) -> Train {
  require 1 <= axle <= @axles.size
  claim never panics
  claim identical(result, Train { ..self, axles: result.axles })
  claim @has_measured(result.axles, axle, 0, @axles.size)

  var axles = copy @axles, behind = Distance {}, ahead = Distance {}
  axles[axle - 1].offset = 0.0
  for i in axle..axles.size {
    invariant identical(behind, distance_between(@spacings, axle - 1, i - 1))
    invariant @has_measured(axles, axle, axle - 1, i)

    behind = behind.plus(@spacings[i - 1])
    axles[i].offset = behind.value
  }

  for i in reverse 0..axle - 1 {
    invariant identical(ahead, distance_between(@spacings, axle - 1, i))

    ahead = ahead.plus(@spacings[i])
    axles[i].offset = -ahead.value
  }

  Train { ..self, axles }
}

// Each stance is worked out from the step's number, so that rounding doesn't build up.
pub fn Train.at_step(self, is_backward: Bool, step: Int) -> Stance {
  origin = if is_backward { @bridge_length } else { 0.0 }
  Stance { is_backward, origin, lead: F64(step) * @step_length }
}

pub spec fn Train.is_measured_from(self, axle: Int) -> Bool {
  1 <= axle <= @axles.size
    and every i, one in @axles { identical(one.offset, offset_from(@spacings, axle - 1, i)) }
}

pub spec fn Train.can_pose(self, cause: Cause) -> Bool {
  if cause.step == placed_step { @is_measured_from(cause.axle) } else { cause.step >= 0 }
}

pub fn Train.pose_of(self, cause: Cause) -> Pose {
  proved require @can_pose(cause)

  length = @length_in(cause)
  if cause.step != placed_step {
    // Each whole step in the gap puts the rear part exactly where it was one step earlier.
    steps = @gap.steps_within(length)
    rear = @at_step(cause.is_backward, cause.step - steps)
    return Pose {
      front: @at_step(cause.is_backward, cause.step),
      rear: Stance { ..rear, lag: length - @gap.after(steps) },
    }
  }

  // The part that has the placed axle stays put, however long the gap is.
  placed = Stance { is_backward: cause.is_backward, origin: cause.position, lead: 0.0 }
  extra = length - @gap.shortest
  if cause.axle <= @front_count {
    Pose { front: placed, rear: Stance { ..placed, lag: extra } }
  } else {
    Pose { front: Stance { ..placed, lag: 0.0 - extra }, rear: placed }
  }
}

// `placed` has an axle of the front part at its position. This gives it the gap that also puts
// `other`, an axle of the rear part, at `target`. That length may be out of range.
pub fn Train.stretched_to(self, placed: Cause, other: Axle, target: F64) -> Cause {
  proved require @is_measured_from(placed.axle)

  // Each of these is a distance ahead of the placed axle.
  wanted = if placed.is_backward { placed.position - target } else { target - placed.position }
  at_shortest = 0.0 - other.offset
  Cause { ..placed, gap_length: @gap.shortest + (at_shortest - wanted) }
}

pub fn Train.parts(self) -> Parts {
  Parts { front: @axles[..@front_count], rear: @axles[@front_count..] }
}

// Returns the effect of the axles, standing where the cause says.
pub fn Train.effect_of(self, line: Line, cause: Cause) -> F64 {
  proved require @has(cause)

  if cause.step != placed_step { return @parts().axle_effect(line, @pose_of(cause)) }
  measured = @measured_from(cause.axle)
  measured.parts().axle_effect(line, measured.pose_of(cause))
}
