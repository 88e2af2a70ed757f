// Why a train's effect stays under its ceiling.

part of traffic

pub spec fn Train.effect_of_first(
  self,
  count: Int,
  line: Line,
  is_backward: Bool,
  step: Step,
) -> F64 {
  decreases count

  if not 0 < count <= @axles.size { return 0.0 }
  axle = @axles[count - 1]
  @effect_of_first(count - 1, line, is_backward, step)
    + axle.weight * line.at(@position(axle, is_backward, step))
}

proof fn Train.moves_one_way(self, axle: Axle, is_backward: Bool, early: Step, late: Step) {
  require early <= late
  claim if is_backward {
    @position(axle, is_backward, early) >= @position(axle, is_backward, late)
  } else {
    @position(axle, is_backward, early) <= @position(axle, is_backward, late)
  }

  prove F64(early) * @step_length <= F64(late) * @step_length
  prove F64(early) * @step_length - axle.offset <= F64(late) * @step_length - axle.offset
}

proof fn Train.next_axle_keeps_order(
  self,
  i: Size,
  line: Line,
  is_backward: Bool,
  step: Step,
  ceiling: F64,
  highest: F64,
) {
  require i < @axles.size
  require not @effect_of_first(i, line, is_backward, step) > ceiling
  require not line.at(@position(@axles[i], is_backward, step)) > highest
  claim not @effect_of_first(i + 1, line, is_backward, step) > ceiling + @axles[i].weight * highest

  weight = @axles[i].weight
  ordinate = line.at(@position(@axles[i], is_backward, step))
  scaling_keeps_order(weight, ordinate, highest)
  sums_keep_order(
    @effect_of_first(i, line, is_backward, step),
    weight * ordinate,
    ceiling,
    weight * highest,
  )
}
