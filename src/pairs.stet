// Searches pairs of steps, which covers every step at every whole length of a varying gap.
//
// At a whole length both parts of the train stand at steps of their own, and the rear one is as
// many steps behind as the gap has grown. So this looks for the worst pair of steps, by halving
// blocks of pairs. Once all of a block's pairs are in range, the two parts don't depend on each
// other, and only the front one's worst step is kept. That's what keeps the work from growing with
// the lengths.

part of search

// A step of each part. The rear one's are negative until it's due at the bridge.
data Pair { front: Int, rear: Int }

// The steps from `first` to `last`.
data Run { first: Int, last: Int } where -(1 << 40) <= first <= last <= 1 << 40

// Each step of the front part, paired with each step of the rear one that's from 0 to `slack` less.
data Block { front: Run, rear: Run, slack: Size }

fn Run.width(self) -> Int { @last - @first }

fn Run.halves(self) -> (Run, Run) {
  middle = @first + @width() / 2
  (Run { ..self, last: middle }, Run { ..self, first: middle + 1 })
}

// Leaves out the steps that aren't in any pair.
fn Block.trimmed(self) -> Block {
  Block {
    front: Run {
      first: max(@front.first, @rear.first),
      last: min(@front.last, @rear.last + @slack),
    },
    rear: Run {
      first: max(@rear.first, @front.first - @slack),
      last: min(@rear.last, @front.last),
    },
    slack: @slack,
  }
}

// A block of one pair has a size of 0.
fn Block.size(self) -> Int { @front.width() + @rear.width() }

fn Block.halves(self) -> (Block, Block) {
  require @size() > 0
  proved require @is_trimmed()
  claim result.0.is_part_of(self) and result.1.is_part_of(self)
  claim every pair: Pair {
    if @has(pair) { result.0.has(pair) or result.1.has(pair) }
  }

  claim result.0.size() < @size() and result.1.size() < @size()

  if @front.width() > @rear.width() {
    (early, late) = @front.halves()
    (Block { ..self, front: early }.trimmed(), Block { ..self, front: late }.trimmed())
  } else {
    (early, late) = @rear.halves()
    (Block { ..self, rear: early }.trimmed(), Block { ..self, rear: late }.trimmed())
  }
}

// Returns true if each front step pairs with each rear one.
fn Block.is_full(self) -> Bool {
  @front.first >= @rear.last and @front.last - @rear.first <= @slack
}

fn Crossing.all_pairs(self) -> Block {
  claim if @train.varies() { @holds(result) }

  slack = @train.gap.steps_within(@train.gap.last)
  Block {
    front: Run { first: 0, last: @train.last_step + slack },
    rear: Run { first: -slack, last: @train.last_step },
    slack,
  }
}

// Updates `worst` with every step at every whole length that's tried.
fn Crossing.step_across_at_each_length(self, edit worst: Candidate) {
  proved require @train.varies()
  claim @covers(@all_pairs(), worst.effect)
  claim @updates(old worst, worst, [])

  @explore_block(@all_pairs(), edit worst)
}

fn Crossing.cause_of(self, pair: Pair) -> Cause {
  @stepped(pair.front, @train.gap.length_at(pair.front - pair.rear))
}

fn Crossing.pose_at(self, pair: Pair) -> Pose {
  Pose {
    front: stance_at(@train, @is_backward, pair.front),
    rear: stance_at(@train, @is_backward, pair.rear),
  }
}

fn Crossing.total_effect_at(self, pair: Pair) -> F64 {
  @train.parts().axle_effect(@line, @pose_at(pair)) + @spread
}

fn Crossing.block_ceiling(self, block: Block) -> F64 {
  claim @covers(block, result)

  start = @pose_at(Pair { front: block.front.first, rear: block.rear.first })
  end = @pose_at(Pair { front: block.front.last, rear: block.rear.last })
  axles = @train.parts().axle_ceiling(@line, start, end)
  prove every pair: Pair {
    if block.has(pair) { not @total_effect_at(pair) > axles + @spread }
  } by {
    @stays_between(block, pair)
    sums_keep_order(@train.parts().axle_effect(@line, @pose_at(pair)), @spread, axles, @spread)
  }

  axles + @spread
}

// Returns the step at which the front part's own axles have the most effect.
fn Crossing.worst_front_step(self, run: Run) -> Int {
  proved require run.first >= 0
  claim run.first <= result <= run.last
  claim every step in run.first..run.last + 1 {
    is_at_most(@front_part_effect(step), @front_part_effect(result))
  }

  front = sweep.of_front_steps(@line, @train, @is_backward)
  step = front.worst_above(-F64.infinity(), run.first, run.last)?.index else run.first
  prove every other in run.first..run.last + 1 {
    is_at_most(@front_part_effect(other), @front_part_effect(step))
  } by {
    prove identical(front.total_effect(other), @front_part_effect(other) + 0.0)
    prove identical(front.total_effect(step), @front_part_effect(step) + 0.0)
  }

  step
}

// Updates `worst` with a trimmed block's pairs.
fn Crossing.explore_block(self, block: Block, edit worst: Candidate) {
  proved require @holds(block)
  claim @covers(block, worst.effect)
  claim @updates(old worst, worst, [])
  decreases block.size()

  if block.size() == 0 {
    pair = Pair { front: block.front.first, rear: block.rear.first }
    proof @a_pair_is_a_cause(pair)
    cause = @cause_of(pair)
    effect = @total_effect_at(pair)
    if effect > worst.effect { worst = Candidate { cause, effect } }
    return
  }

  if block.front.width() > 0 and block.is_full() {
    step = @worst_front_step(block.front)

    // allow(deep-input): a run of a billion steps is halved 30 times, so this goes under 64 deep.
    @explore_block(Block { ..block, front: Run { first: step, last: step } }, edit worst)
    proof @the_worst_front_covers(block, step, worst.effect)
    return
  }

  (one, other) = block.halves()
  (early, late) = (@block_ceiling(one), @block_ceiling(other))
  if late > early {
    if not worst.rules_out(late) { @explore_block(other, edit worst) }
    if not worst.rules_out(early) { @explore_block(one, edit worst) }
  } else {
    if not worst.rules_out(early) { @explore_block(one, edit worst) }
    if not worst.rules_out(late) { @explore_block(other, edit worst) }
  }
}
