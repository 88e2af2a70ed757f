// Why a train has left by its last step, and has the effect of its vehicle's axles.

part of traffic

pub spec fn Train.is_left_by_last_step(self, vehicle: Vehicle) -> Bool {
  every cause: Cause {
    if is_in_range(vehicle, cause.gap_length)
        and @last_step_at(@length_in(cause)) <= cause.step <= 1_000_000_000_000 {
      has_left(vehicle, cause, @step_length, @bridge_length)
    }
  }
}

// A step is at least a billionth of the way, which is far more than rounding and the margin.
proof fn one_more_step_clears(bridge_length: F64, length: F64, step_length: F64, steps: F64) {
  require 1e-30 <= bridge_length <= 1e40, 0.0 <= length, 1e-30 <= step_length <= 1e30
  require 0.0 <= steps <= 1e9, (bridge_length + length) / step_length <= steps
  claim length <= 1e41
  claim (steps + 1.0) * step_length - length > bridge_length + 1e-11 * bridge_length

  prove bridge_length + length <= (steps + 0.01) * step_length
}

proof fn later_is_further(early: Int, late: Int, step_length: F64, behind: F64, ahead: F64) {
  require 0 <= early <= late <= Int.max_value(),
    1e-30 <= step_length <= 1e30,
    0.0 <= ahead <= behind <= 1e41
  claim traveled(late, step_length, ahead) >= traveled(early, step_length, behind)
}

// The effect of the first `count` axles, counting on from the front part into the rear one.
spec fn Train.effect_of_first(self, count: Int, line: Line, pose: Pose) -> F64 {
  front = with_first(0.0, @front(), min(count, @front_count), line, pose.front)
  with_first(front, @rear(), count - @front_count, line, pose.rear)
}

pub proof fn Train.carries_its_vehicle(
  self,
  vehicle: Vehicle,
  line: Line,
  cause: Cause,
  count: Int,
) {
  require is_train_of(self, vehicle, @step_length, @bridge_length)
  require @has(cause), 0 <= count <= @axles.size
  claim identical(
    @effect_of_first(count, line, @pose_of(cause)),
    effect_of_axles(line, vehicle, vehicle.offsets(), count, cause, @step_length, @bridge_length),
  )
  decreases count

  if count > 0 { @carries_its_vehicle(vehicle, line, cause, count - 1) }
}
