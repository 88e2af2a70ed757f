// Why a train has left by its last step, and has the effect of its vehicle's axles.

part of train

proof fn the_gap_is_sound(vehicle: Vehicle, step_length: F64, bridge_length: F64) {
  require is_good_vehicle(vehicle), is_size(step_length), 0.0 <= bridge_length <= 1e40
  require crosses_in_time(vehicle, step_length, bridge_length)
  claim vehicle.gap(step_length, bridge_length).is_sound()

  gap = vehicle.gap(step_length, bridge_length)
  offsets = vehicle.offsets()
  length = offsets[vehicle.spacings.size]
  prove gap.shortest <= gap.last <= gap.longest
  parts_fit_the_whole(bridge_length, length, gap.last - gap.shortest, step_length)
  if vehicle.varying_gap > 0 {
    prove is_past(offsets[vehicle.varying_gap], offsets[vehicle.varying_gap - 1], gap.shortest)
    a_spacing_fits(
      offsets[vehicle.varying_gap],
      offsets[vehicle.varying_gap - 1],
      gap.shortest,
      gap.last,
      length,
      step_length,
    )
  }
}

proof fn shorter_is_sooner(bridge_length: F64, length: F64, extra: F64, step_length: F64) {
  require 0.0 <= bridge_length <= 1e40, 0.0 <= length, 0.0 <= extra <= 1e50, is_size(step_length)
  claim (bridge_length + length) / step_length <= (bridge_length + (length + extra)) / step_length

  prove length <= length + extra
  prove bridge_length + length <= bridge_length + (length + extra)
}

pub proof fn parts_fit_the_whole(bridge_length: F64, length: F64, extra: F64, step_length: F64) {
  require 0.0 <= bridge_length <= 1e40, 0.0 <= length, 0.0 <= extra, is_size(step_length)
  require (bridge_length + (length + extra)) / step_length <= 1e9
  claim length + extra <= 1.1e9 * step_length and length <= 1e40
  claim bridge_length <= 1.1e9 * step_length

  prove bridge_length + (length + extra) <= 1e41
}

proof fn a_spacing_fits(
  end: F64,
  start: F64,
  shortest: F64,
  last: F64,
  length: F64,
  step_length: F64,
) {
  require 0.0 <= start <= length, 0.0 <= end <= length <= 1e40, is_past(end, start, shortest)
  require 0.0 <= shortest <= 1e30, shortest <= last <= 1e50, is_size(step_length)
  require length + (last - shortest) <= 1.1e9 * step_length
  claim last <= 2e9 * step_length
}

pub spec fn Train.is_left_by_last_step(self, vehicle: Vehicle) -> Bool {
  every cause: Cause {
    if is_in_range(vehicle, cause.gap_length)
        and @last_step_at(@length_in(cause)) <= cause.step <= 1_000_000_000_000 {
      has_left(vehicle, cause, @step_length, @bridge_length)
    }
  }
}

proof fn Train.leaves_by_last_step(self, vehicle: Vehicle) {
  require is_good_vehicle(vehicle), is_train_of(self, vehicle, @step_length, @bridge_length)
  require 1e-30 <= @bridge_length <= 1e40, @last_step >= 1
  require (@bridge_length + vehicle.offsets()[vehicle.spacings.size]) / @step_length
    <= F64(@last_step - 1)
  claim @is_left_by_last_step(vehicle)

  prove every cause: Cause {
    if is_in_range(vehicle, cause.gap_length)
        and @last_step_at(@length_in(cause)) <= cause.step <= 1_000_000_000_000 {
      has_left(vehicle, cause, @step_length, @bridge_length)
    }
  } by {
    prove every i, offset in vehicle.offsets() {
      traveled_by(vehicle, i, offset, cause, @step_length, @bridge_length)
        > @bridge_length + 1e-11 * @bridge_length
    } by {
      @an_axle_leaves(vehicle, cause, i)
    }
  }
}

proof fn Train.an_axle_leaves(self, vehicle: Vehicle, cause: Cause, index: Int) {
  require is_good_vehicle(vehicle), is_train_of(self, vehicle, @step_length, @bridge_length)
  require 1e-30 <= @bridge_length <= 1e40, @last_step >= 1, 0 <= index < @axles.size

  spec length = vehicle.offsets()[vehicle.spacings.size]
  spec offset = vehicle.offsets()[index]

  require (@bridge_length + length) / @step_length <= F64(@last_step - 1)
  require is_in_range(vehicle, cause.gap_length)
  require @last_step_at(@length_in(cause)) <= cause.step <= 1_000_000_000_000

  claim traveled_by(vehicle, index, offset, cause, @step_length, @bridge_length)
    > @bridge_length + 1e-11 * @bridge_length

  one_more_step_clears(@bridge_length, length, @step_length, F64(@last_step - 1))
  if index < @front_count {
    later_is_further(@last_step, cause.step, @step_length, length, offset)
    return
  }

  steps = @gap.steps_within(cause.gap_length)
  over = cause.gap_length - @gap.after(steps)
  prove identical(
    traveled_by(vehicle, index, offset, cause, @step_length, @bridge_length),
    traveled(cause.step - steps, @step_length, offset) - over,
  )
  @gap.leaves_about_a_step_over(cause.gap_length)
  if @gap.after(steps) < cause.gap_length {
    two_more_steps_clear(@bridge_length, length, @step_length, F64(@last_step - 1), over)
    later_is_further(@last_step + 1, cause.step - steps, @step_length, length, offset)
    taking_keeps_order(
      traveled(@last_step + 1, @step_length, length),
      traveled(cause.step - steps, @step_length, offset),
      over,
    )
  } else {
    prove over == 0.0
    later_is_further(@last_step, cause.step - steps, @step_length, length, offset)
    prove traveled(cause.step - steps, @step_length, offset) - over
      == traveled(cause.step - steps, @step_length, offset)
  }
}

proof fn taking_keeps_order(near: F64, far: F64, over: F64) {
  require near <= far, 0.0 <= over <= 1e40
  claim near - over <= far - over
}

proof fn two_more_steps_clear(
  bridge_length: F64,
  length: F64,
  step_length: F64,
  steps: F64,
  over: F64,
) {
  require 1e-30 <= bridge_length <= 1e40, 0.0 <= length <= 1e41, 1e-30 <= step_length <= 1e30
  require 0.0 <= steps <= 1e9, (bridge_length + length) / step_length <= steps
  require 0.0 <= over <= 1.5 * step_length
  claim ((steps + 2.0) * step_length - length) - over > bridge_length + 1e-11 * bridge_length

  prove bridge_length + length <= (steps + 0.01) * step_length
}

// A step is at least a billionth of the way, which is far more than rounding and the margin.
proof fn one_more_step_clears(bridge_length: F64, length: F64, step_length: F64, steps: F64) {
  require 1e-30 <= bridge_length <= 1e40, 0.0 <= length, 1e-30 <= step_length <= 1e30
  require 0.0 <= steps <= 1e9, (bridge_length + length) / step_length <= steps
  claim length <= 1e41
  claim (steps + 1.0) * step_length - length > bridge_length + 1e-11 * bridge_length

  prove bridge_length + length <= (steps + 0.01) * step_length
}

proof fn later_is_further(early: Int, late: Int, step_length: F64, behind: F64, ahead: F64) {
  require 0 <= early <= late <= Int.max_value(),
    1e-30 <= step_length <= 1e30,
    0.0 <= ahead <= behind <= 1e41
  claim traveled(late, step_length, ahead) >= traveled(early, step_length, behind)
}

// The axles that `axle_effect` adds up for a cause.
pub spec fn Train.axles_for(self, cause: Cause) -> [Axle] {
  is_placed = cause.step == placed_step and 1 <= cause.axle <= @axles.size
  if is_placed { @placing_for(cause).axles } else { @axles }
}

// The pose that it puts them in.
pub spec fn Train.pose_for(self, cause: Cause) -> Pose {
  require @has(cause)

  if cause.step == placed_step {
    @placing_for(cause).pose_at(@length_in(cause))
  } else {
    @stepping_for(cause).pose_at(cause.step)
  }
}

// The effect of the first `count` axles, counting on from the front part into the rear one.
spec fn Train.effect_of_first(self, count: Int, line: Line, cause: Cause) -> F64 {
  require @has(cause)

  (axles, pose) = (@axles_for(cause), @pose_for(cause))
  front = with_first(0.0, axles[..@front_count], min(count, @front_count), line, pose.front)
  with_first(front, axles[@front_count..], count - @front_count, line, pose.rear)
}

pub proof fn Train.carries_its_vehicle(
  self,
  vehicle: Vehicle,
  line: Line,
  cause: Cause,
  count: Int,
) {
  require is_train_of(self, vehicle, @step_length, @bridge_length)
  require @has(cause), 0 <= count <= @axles.size
  claim identical(
    @effect_of_first(count, line, cause),
    effect_of_axles(line, vehicle, vehicle.offsets(), count, cause, @step_length, @bridge_length),
  )

  decreases count

  if count == 0 { return }
  @carries_its_vehicle(vehicle, line, cause, count - 1)
  @stands_as_its_vehicle(vehicle, cause, count - 1)
}

proof fn Train.stands_as_its_vehicle(self, vehicle: Vehicle, cause: Cause, index: Int) {
  require is_train_of(self, vehicle, @step_length, @bridge_length)
  require @has(cause), 0 <= index < @axles.size

  spec stance = if index < @front_count { @pose_for(cause).front } else { @pose_for(cause).rear }

  claim identical(
    stance.position_of(@axles_for(cause)[index]),
    axle_position(vehicle, vehicle.offsets(), index, cause, @step_length, @bridge_length),
  )

  if cause.step != placed_step {
    distance = F64(cause.step) * @step_length - @axles[index].offset
    prove identical(distance - 0.0, distance)
  }
}
