// Why the blocks of pairs cover every step at every whole length that's tried.

part of search

spec fn Block.has(self, pair: Pair) -> Bool {
  @front.first <= pair.front <= @front.last
    and @rear.first <= pair.rear <= @rear.last
    and 0 <= pair.front - pair.rear <= @slack
}

spec fn Block.is_trimmed(self) -> Bool {
  0 <= @front.first - @rear.first <= @slack and 0 <= @front.last - @rear.last <= @slack
}

spec fn Block.is_part_of(self, whole: Block) -> Bool {
  @is_trimmed()
    and @slack == whole.slack
    and @front.first >= whole.front.first
    and @rear.last <= whole.rear.last
}

proof fn Crossing.stays_between(self, block: Block, pair: Pair) {
  require block.has(pair)
  claim @pose_at(pair).is_between(
    @pose_at(Pair { front: block.front.first, rear: block.rear.first }),
    @pose_at(Pair { front: block.front.last, rear: block.rear.last }),
  )

  steps_move_on(@train, @is_backward, block.front.first, pair.front)
  steps_move_on(@train, @is_backward, pair.front, block.front.last)
  steps_move_on(@train, @is_backward, block.rear.first, pair.rear)
  steps_move_on(@train, @is_backward, pair.rear, block.rear.last)
}

// Says that the block has only steps of this crossing, at whole lengths that are tried.
spec fn Crossing.holds(self, block: Block) -> Bool {
  @train.varies()
    and block.is_trimmed()
    and block.slack == @train.gap.steps_within(@train.gap.last)
    and block.front.first >= 0
    and block.rear.last <= @train.last_step
}

// The effect of just the axles that are ahead of the gap.
spec fn Crossing.front_part_effect(self, step: Int) -> F64 {
  with_first(
    0.0,
    @train.parts().front,
    @train.front_count,
    @line,
    stance_at(@train, @is_backward, step),
  )
}

proof fn Crossing.a_pair_is_a_cause(self, pair: Pair) {
  require @train.varies(), 0 <= pair.front, pair.rear <= @train.last_step
  require 0 <= pair.front - pair.rear <= @train.gap.steps_within(@train.gap.last)

  spec cause = @cause_of(pair)

  claim @tries(cause, [])
  claim identical(@total_effect(cause), @total_effect_at(pair))

  @train.gap.gives_back(pair.front - pair.rear)
}

// Says that no pair in the block is worse than `limit`.
spec fn Crossing.covers(self, block: Block, limit: F64) -> Bool {
  every pair: Pair {
    if block.has(pair) { not @total_effect_at(pair) > limit }
  }
}

proof fn Crossing.the_worst_front_covers(self, block: Block, step: Int, limit: F64) {
  require block.is_full(), block.front.first <= step <= block.front.last
  require every other in block.front.first..block.front.last + 1 {
    is_at_most(@front_part_effect(other), @front_part_effect(step))
  }

  require @covers(Block { ..block, front: Run { first: step, last: step } }, limit)
  claim @covers(block, limit)

  prove every pair: Pair {
    if block.has(pair) { not @total_effect_at(pair) > limit }
  } by {
    @a_worse_front_is_worse(pair, step)
  }
}

proof fn Crossing.a_worse_front_is_worse(self, pair: Pair, step: Int) {
  require is_at_most(@front_part_effect(pair.front), @front_part_effect(step))
  claim is_at_most(@total_effect_at(pair), @total_effect_at(Pair { ..pair, front: step }))

  (mild, worse) = (@front_part_effect(pair.front), @front_part_effect(step))
  (rear, stance) = (@train.parts().rear, stance_at(@train, @is_backward, pair.rear))
  a_higher_sum_stays_higher(mild, worse, rear, rear.size, @line, stance)
  adding_keeps_order(
    with_first(mild, rear, rear.size, @line, stance),
    with_first(worse, rear, rear.size, @line, stance),
    @spread,
  )
}

// A step at a length that's tried is at the last length, or else is one of the pairs.
proof fn Crossing.every_step_is_covered(self, cause: Cause, limit: F64) {
  require @train.varies(), @tries(cause, []), cause.step != placed_step
  require @covers_steps(@train.gap.last_index(), limit), @covers(@all_pairs(), limit)
  claim not @total_effect(cause) > limit

  gap = @train.gap
  prove every index in 0..gap.last_index() + 1 {
    if identical(cause.gap_length, gap.length_at(index)) { not @total_effect(cause) > limit }
  } by {
    @a_step_is_covered(cause, index, limit)
  }
}

proof fn Crossing.a_step_is_covered(self, cause: Cause, index: Int, limit: F64) {
  require @train.varies(), @tries(cause, []), cause.step != placed_step
  require @covers_steps(@train.gap.last_index(), limit), @covers(@all_pairs(), limit)
  require 0 <= index <= @train.gap.last_index()
  require identical(cause.gap_length, @train.gap.length_at(index))
  claim not @total_effect(cause) > limit

  if index == @train.gap.last_index() { return }
  @train.gap.gives_back(index)
  pair = Pair { front: cause.step, rear: cause.step - index }
  prove @all_pairs().has(pair)
  prove identical(@train.pose_for(cause), @pose_at(pair))
}

// Says that no step is worse than `limit`, at one of the lengths that are tried.
spec fn Crossing.covers_steps(self, length_index: Int, limit: F64) -> Bool {
  every other: Cause {
    if @tries(other, [])
        and other.step != placed_step
        and (not @train.varies()
          or identical(other.gap_length, @train.gap.length_at(length_index))) {
      not @total_effect(other) > limit
    }
  }
}
