// Why each part of a train moves only one way, as the step or the gap's length grows.

part of posing

// Says that `axles` are the train's own, with those in `start..end` measured from number `axle`.
spec fn are_around(axles: [Axle], train: Train, axle: Int, start: Int, end: Int) -> Bool {
  axles.size == train.axles.size and every i, one in axles {
    identical(one.weight, train.axles[i].weight)
      and identical(one.floor, train.axles[i].floor)
      and (not start <= i < end or identical(one.offset, offset_from(train.spacings, axle - 1, i)))
  }
}

pub proof fn steps_move_on(train: Train, is_backward: Bool, early: Int, late: Int) {
  require Int.min_value() <= early <= late <= Int.max_value()
  claim stance_at(train, is_backward, early).trails(stance_at(train, is_backward, late))
}

pub proof fn Stepping.later_is_further_on(self, early: Size, late: Size) {
  require early <= late, @train.gap.shortest <= @gap_length <= @train.gap.last
  claim @pose_at(early).front.trails(@pose_at(late).front)
  claim @pose_at(early).rear.trails(@pose_at(late).rear)

  steps = @train.gap.steps_within(@gap_length)
  @train.gap.more_steps_are_longer(steps, steps)
  steps_move_on(@train, @is_backward, early, late)
  steps_move_on(@train, @is_backward, early - steps, late - steps)
}

pub proof fn Placing.longer_is_further_apart(self, short: F64, long: F64) {
  require @position.is_finite(), @gap.shortest <= short <= long <= @gap.last
  claim @pose_at(short).front.trails(@pose_at(long).front)
  claim @pose_at(long).rear.trails(@pose_at(short).rear)

  prove 0.0 <= short - @gap.shortest <= long - @gap.shortest <= 1e40
}
