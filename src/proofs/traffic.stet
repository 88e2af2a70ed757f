// Why a train's effect stays under its ceiling.

part of traffic

pub spec fn Train.effect_of_first(self, count: Int, line: Line, stance: Stance) -> F64 {
  decreases count

  if not 0 < count <= @axles.size { return 0.0 }
  axle = @axles[count - 1]
  @effect_of_first(count - 1, line, stance) + axle.weight * line.at(stance.position_of(axle))
}

proof fn Train.moves_one_way(self, axle: Axle, is_backward: Bool, early: Step, late: Step) {
  require early <= late

  spec start = @at_step(is_backward, early).position_of(axle)
  spec end = @at_step(is_backward, late).position_of(axle)

  claim if is_backward { start >= end } else { start <= end }

  prove F64(early) * @step_length <= F64(late) * @step_length
  (near, far) = (F64(early) * @step_length - axle.offset, F64(late) * @step_length - axle.offset)
  prove near <= far
  prove @bridge_length - near >= @bridge_length - far
  prove 0.0 + near <= 0.0 + far
}

proof fn Train.next_axle_keeps_order(
  self,
  i: Size,
  line: Line,
  stance: Stance,
  ceiling: F64,
  highest: F64,
) {
  require i < @axles.size
  require not @effect_of_first(i, line, stance) > ceiling
  require not line.at(stance.position_of(@axles[i])) > highest
  claim not @effect_of_first(i + 1, line, stance) > ceiling + @axles[i].weight * highest

  weight = @axles[i].weight
  ordinate = line.at(stance.position_of(@axles[i]))
  scaling_keeps_order(weight, ordinate, highest)
  sums_keep_order(@effect_of_first(i, line, stance), weight * ordinate, ceiling, weight * highest)
}

// A step is at least a billionth of the way, which is far more than rounding and the margin.
proof fn one_more_step_clears(bridge_length: F64, length: F64, step_length: F64, steps: F64) {
  require 1e-30 <= bridge_length <= 1e40, 0.0 <= length, 1e-30 <= step_length <= 1e30
  require 0.0 <= steps <= 1e9, (bridge_length + length) / step_length <= steps
  claim length <= 1e41
  claim (steps + 1.0) * step_length - length > bridge_length + 1e-11 * bridge_length

  prove bridge_length + length <= (steps + 0.01) * step_length
}

proof fn later_is_further(early: Int, late: Int, step_length: F64, behind: F64, ahead: F64) {
  require 0 <= early <= late <= Int.max_value(),
    1e-30 <= step_length <= 1e30,
    0.0 <= ahead <= behind <= 1e41
  claim traveled(late, step_length, ahead) >= traveled(early, step_length, behind)
}

pub proof fn Train.carries_its_vehicle(
  self,
  vehicle: Vehicle,
  line: Line,
  cause: Cause,
  count: Int,
) {
  require is_train_of(self, vehicle, @step_length, @bridge_length)
  require @has(cause), 0 <= count <= @axles.size
  claim identical(
    @effect_of_first(count, line, @stance_of(cause)),
    effect_of_axles(line, vehicle, vehicle.offsets(), count, cause, @step_length, @bridge_length),
  )
  decreases count

  if count > 0 { @carries_its_vehicle(vehicle, line, cause, count - 1) }
}
