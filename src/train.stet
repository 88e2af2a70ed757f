// A vehicle that's ready to cross one bridge.

part proofs/train

import ./axles { Axle, Parts, Pose, with_first }
import ./distance { is_past }
import ./gap { Gap }
import ./line { Line }
import ./margins { can_place_at }
import ./posing { Placing, Stepping }
import ./problem { is_magnitude, max_steps }
import ./refusals { crosses_in_time, is_good_vehicle, is_size }
import ./steps {
  axle_position, effect_of_axles, has_left, is_in_range, is_train_of, traveled, traveled_by,
}
import ./traffic { Cause, Vehicle, placed_step }

pub type Step = Int where 0 <= it <= max_steps + 1

// At step 0 a train is just entering, and by `last_step` it has left. That and the axles' offsets
// are for the gap at its shortest.
pub data Train {
  // Their offsets are from the front axle.
  axles: List<Axle>,
  // A `Placing` measures from another axle. It adds these up again, since the difference of two
  // offsets would be lost to rounding if a very long spacing were ahead of both.
  spacings: List<F64>,
  // How many axles are ahead of the gap, which is all of them if it doesn't vary.
  front_count: Size,
  gap: Gap,
  spread_load: F64,
  step_length: F64,
  bridge_length: F64,
  last_step: Step,
}
  where front_count <= axles.size == spacings.size + 1,
    gap.is_sound(),
    gap.step_length == step_length,
    spread_load >= 0.0,
    is_magnitude(step_length),
    0.0 <= bridge_length <= 1e40

// Returns none if the vehicle would need too many steps.
pub fn train_of(vehicle: Vehicle, step_length: F64, bridge_length: F64) -> Train? {
  require vehicle.is_valid(), is_magnitude(step_length), 0.0 <= bridge_length <= 1e40
  claim (result is not none) == crosses_in_time(vehicle, step_length, bridge_length)
  claim if result is some(train) { is_train_of(train, vehicle, step_length, bridge_length) }
  claim if result is some(train) and 1e-30 <= bridge_length { train.is_left_by_last_step(vehicle) }

  offsets = vehicle.offsets()
  length = offsets[offsets.size - 1]
  gap = vehicle.gap(step_length, bridge_length)
  prove 0.0 <= gap.last - gap.shortest <= 1e50
  _ = try steps_over(bridge_length + (length + (gap.last - gap.shortest)), step_length)
  proof shorter_is_sooner(bridge_length, length, gap.last - gap.shortest, step_length)
  steps = try steps_over(bridge_length + length, step_length)
  proof the_gap_is_sound(vehicle, step_length, bridge_length)

  train = Train {
    axles: List.filled_by(offsets.size, i => Axle {
      weight: vehicle.weights[i],
      offset: offsets[i],
      floor: if vehicle.omits_relieving_axles { 0.0 } else { -F64.infinity() },
    }),
    spacings: vehicle.spacings,
    front_count: if vehicle.varying_gap == 0 { offsets.size } else { vehicle.varying_gap },
    gap,
    spread_load: vehicle.spread_load,
    step_length,
    bridge_length,
    last_step: steps + 1,
  }

  prove if 1e-30 <= bridge_length { train.is_left_by_last_step(vehicle) } by {
    train.leaves_by_last_step(vehicle)
  }

  train
}

fn steps_over(distance: F64, step_length: F64) -> Int? {
  claim if distance >= 0.0 and step_length > 0.0 {
    (result is not none) == (distance / step_length <= 1e9)
  }

  claim if result is some(steps) {
    0 <= steps <= max_steps and F64(steps) >= distance / step_length
  }

  exact = distance / step_length
  prove if distance >= 0.0 and step_length > 0.0 { not exact < 0.0 }
  exact.ceil().to_int(0, max_steps)
}

pub fn Train.varies(self) -> Bool { @front_count < @axles.size }

fn Train.length_in(self, cause: Cause) -> F64 {
  if @varies() { cause.gap_length } else { @gap.shortest }
}

pub fn Train.last_step_at(self, gap_length: F64) -> Int { @last_step + @gap.steps_to(gap_length) }

pub fn Train.has(self, cause: Cause) -> Bool {
  length = @length_in(cause)
  if not @gap.shortest <= length <= @gap.longest { return false }
  if cause.step == placed_step {
    1 <= cause.axle <= @axles.size and can_place_at(cause.position, @bridge_length)
  } else {
    0 <= cause.step <= @last_step_at(length)
  }
}

pub fn Train.parts(self) -> Parts {
  Parts { front: @axles[..@front_count], rear: @axles[@front_count..] }
}

// Returns the effect of the axles, standing where the cause says.
pub fn Train.axle_effect(self, line: Line, cause: Cause) -> F64 {
  proved require @has(cause)

  if cause.step == placed_step {
    @placing_for(cause).axle_effect(line, @length_in(cause))
  } else {
    @stepping_for(cause).axle_effect(line, cause.step)
  }
}

pub fn Train.placing_for(self, cause: Cause) -> Placing {
  require 1 <= cause.axle <= @axles.size

  Placing(self, cause.is_backward, cause.axle, cause.position)
}

fn Train.stepping_for(self, cause: Cause) -> Stepping {
  Stepping { train: self, is_backward: cause.is_backward, gap_length: @length_in(cause) }
}
