// Why the rows and the blocks of pairs cover every cause that's tried.

part of search

spec fn Crossing.can_vary(self, row: Cause) -> Bool {
  row.step != placed_step
    or (@train.is_measured_from(row.axle) and can_place_at(row.position, @train.bridge_length))
}

spec fn Crossing.is_row(self, row: Cause) -> Bool {
  @can_vary(row) and @train.gap.shortest <= row.gap_length <= @train.gap.last
}

proof fn Crossing.moves_one_way(self, row: Cause, first: Size, index: Size, last: Size) {
  require @is_row(row), first <= index <= last
  claim @train.pose_of(@cause_at(row, index))
    .is_between(@train.pose_of(@cause_at(row, first)), @train.pose_of(@cause_at(row, last)))

  gap = @train.gap
  if row.step == placed_step {
    gap.lengths_grow(first, index)
    gap.lengths_grow(index, last)
    @train.longer_is_further_apart(@cause_at(row, first), @cause_at(row, index))
    @train.longer_is_further_apart(@cause_at(row, index), @cause_at(row, last))
  } else {
    @train.later_is_further_on(@cause_at(row, first), @cause_at(row, index))
    @train.later_is_further_on(@cause_at(row, index), @cause_at(row, last))
  }
}

spec fn Crossing.agrees_with(self, other: Crossing, cause: Cause, peaks: [F64]) -> Bool {
  @tries(cause, peaks) == other.tries(cause, peaks)
    and identical(@effect_of(cause), other.effect_of(cause))
}

proof fn Crossing.measuring_changes_nothing(self, placing: Crossing, cause: Cause, peaks: [F64]) {
  require cause.step == placed_step, 1 <= cause.axle <= @train.axles.size
  require identical(placing, Crossing { ..self, train: @train.measured_from(cause.axle) })
  claim placing.agrees_with(self, cause, peaks)

  placing.train.needs_measuring_once(cause.axle)
}

spec fn Block.has(self, pair: Pair) -> Bool {
  @front.first <= pair.front <= @front.last
    and @rear.first <= pair.rear <= @rear.last
    and 0 <= pair.front - pair.rear <= @slack
}

spec fn Block.is_trimmed(self) -> Bool {
  0 <= @front.first - @rear.first <= @slack and 0 <= @front.last - @rear.last <= @slack
}

spec fn Block.is_part_of(self, whole: Block) -> Bool {
  @is_trimmed()
    and @slack == whole.slack
    and @front.first >= whole.front.first
    and @rear.last <= whole.rear.last
}

proof fn Crossing.stays_between(self, block: Block, pair: Pair) {
  require block.has(pair)
  claim @pose_at(pair).is_between(
    @pose_at(Pair { front: block.front.first, rear: block.rear.first }),
    @pose_at(Pair { front: block.front.last, rear: block.rear.last }),
  )

  @train.steps_move_on(@is_backward, block.front.first, pair.front)
  @train.steps_move_on(@is_backward, pair.front, block.front.last)
  @train.steps_move_on(@is_backward, block.rear.first, pair.rear)
  @train.steps_move_on(@is_backward, pair.rear, block.rear.last)
}

// Says that the block has only steps of this crossing, at whole lengths that are tried.
spec fn Crossing.holds(self, block: Block) -> Bool {
  @train.varies()
    and block.is_trimmed()
    and block.slack == @train.gap.steps_within(@train.gap.last)
    and block.front.first >= 0
    and block.rear.last <= @train.last_step
}

spec fn Crossing.is_front_of(self, whole: Crossing) -> Bool {
  identical(@line, whole.line)
    and @is_backward == whole.is_backward
    and identical(@spread, 0.0)
    and not @train.varies()
    and identical(@train.parts().front, whole.train.parts().front)
    and identical(@train.step_length, whole.train.step_length)
    and identical(@train.bridge_length, whole.train.bridge_length)
}

spec fn Crossing.front_effect(self, step: Int) -> F64 {
  with_first(
    0.0,
    @train.parts().front,
    @train.front_count,
    @line,
    @train.at_step(@is_backward, step),
  )
}

proof fn Crossing.is_its_front_effect(self, step: Size) {
  require not @train.varies(), identical(@spread, 0.0)
  claim identical(@at(@entry(0), step).effect, @front_effect(step) + 0.0)
}

proof fn Crossing.a_pair_is_a_cause(self, pair: Pair) {
  require @train.varies(), 0 <= pair.front, pair.rear <= @train.last_step
  require 0 <= pair.front - pair.rear <= @train.gap.steps_within(@train.gap.last)

  spec cause = Cause { ..@entry(pair.front - pair.rear), step: pair.front }

  claim @tries(cause, [])
  claim identical(@effect_of(cause), @effect_at(pair))

  @train.gap.gives_back(pair.front - pair.rear)
}

// Says that no pair in the block is worse than `limit`.
spec fn Crossing.covers(self, block: Block, limit: F64) -> Bool {
  every pair: Pair {
    if block.has(pair) { not @effect_at(pair) > limit }
  }
}

proof fn Crossing.the_worst_front_covers(self, block: Block, step: Int, limit: F64) {
  require block.is_full(), block.front.first <= step <= block.front.last
  require every other in block.front.first..block.front.last + 1 {
    is_at_most(@front_effect(other), @front_effect(step))
  }

  require @covers(Block { ..block, front: Run { first: step, last: step } }, limit)
  claim @covers(block, limit)

  prove every pair: Pair {
    if block.has(pair) { not @effect_at(pair) > limit }
  } by {
    @a_worse_front_is_worse(pair, step)
  }
}

proof fn Crossing.a_worse_front_is_worse(self, pair: Pair, step: Int) {
  require is_at_most(@front_effect(pair.front), @front_effect(step))
  claim is_at_most(@effect_at(pair), @effect_at(Pair { ..pair, front: step }))

  (mild, worse) = (@front_effect(pair.front), @front_effect(step))
  (rear, stance) = (@train.parts().rear, @train.at_step(@is_backward, pair.rear))
  a_higher_sum_stays_higher(mild, worse, rear, rear.size, @line, stance)
  adding_keeps_order(
    with_first(mild, rear, rear.size, @line, stance),
    with_first(worse, rear, rear.size, @line, stance),
    @spread,
  )
}

// A step at a length that's tried is in the row at the last length, or else is one of the pairs.
proof fn Crossing.every_step_is_covered(self, cause: Cause, limit: F64) {
  require @train.varies(), @tries(cause, []), cause.step != placed_step
  require @covers_steps(@train.gap.last_index(), limit), @covers(@all_pairs(), limit)
  claim not @effect_of(cause) > limit

  gap = @train.gap
  prove every index in 0..gap.last_index() + 1 {
    if identical(cause.gap_length, gap.length_at(index)) { not @effect_of(cause) > limit }
  } by {
    @a_step_is_covered(cause, index, limit)
  }
}

proof fn Crossing.a_step_is_covered(self, cause: Cause, index: Int, limit: F64) {
  require @train.varies(), @tries(cause, []), cause.step != placed_step
  require @covers_steps(@train.gap.last_index(), limit), @covers(@all_pairs(), limit)
  require 0 <= index <= @train.gap.last_index()
  require identical(cause.gap_length, @train.gap.length_at(index))
  claim not @effect_of(cause) > limit

  if index == @train.gap.last_index() { return }
  @train.gap.gives_back(index)
  pair = Pair { front: cause.step, rear: cause.step - index }
  prove @all_pairs().has(pair)
  prove identical(@train.pose_of(cause), @pose_at(pair))
}

// Says that no step is worse than `limit`, at one of the lengths that are tried.
spec fn Crossing.covers_steps(self, length_index: Int, limit: F64) -> Bool {
  every other: Cause {
    if @tries(other, [])
        and other.step != placed_step
        and (not @train.varies()
          or identical(other.gap_length, @train.gap.length_at(length_index))) {
      not @effect_of(other) > limit
    }
  }
}
