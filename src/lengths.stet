// Searches every step at every whole length of a varying gap.
//
// At a whole length both parts of the train stand at steps of their own, and the rear one is as
// many steps behind as the gap has grown. So this looks for the worst pair of steps, by halving
// blocks of pairs. Once all of a block's pairs are in range, the two parts don't depend on each
// other, and only the front one's worst step is kept. That's what keeps the work from growing with
// the lengths.

part of search

// A step of each part. The rear one's are negative until it's due at the bridge.
data Pair { front: Int, rear: Int }

// The steps from `first` to `last`.
data Run { first: Int, last: Int } where -(1 << 40) <= first <= last <= 1 << 40

// Each step of the front part, paired with each step of the rear one that's from 0 to `slack` less.
data Block { front: Run, rear: Run, slack: Size }

fn Run.width(self) -> Int { @last - @first }

fn Run.halves(self) -> (Run, Run) {
  middle = @first + @width() / 2
  (Run { ..self, last: middle }, Run { ..self, first: middle + 1 })
}

// Leaves out the steps that aren't in any pair.
fn Block.trimmed(self) -> Block {
  Block {
    front: Run {
      first: max(@front.first, @rear.first),
      last: min(@front.last, @rear.last + @slack),
    },
    rear: Run {
      first: max(@rear.first, @front.first - @slack),
      last: min(@rear.last, @front.last),
    },
    slack: @slack,
  }
}

// A block of one pair has a size of 0.
fn Block.size(self) -> Int { @front.width() + @rear.width() }

fn Block.halves(self) -> (Block, Block) {
  require @size() > 0
  proved require @is_trimmed()
  claim result.0.is_part_of(self) and result.1.is_part_of(self)
  claim every pair: Pair {
    if @has(pair) { result.0.has(pair) or result.1.has(pair) }
  }

  claim result.0.size() < @size() and result.1.size() < @size()

  if @front.width() > @rear.width() {
    (early, late) = @front.halves()
    (Block { ..self, front: early }.trimmed(), Block { ..self, front: late }.trimmed())
  } else {
    (early, late) = @rear.halves()
    (Block { ..self, rear: early }.trimmed(), Block { ..self, rear: late }.trimmed())
  }
}

// Returns true if each front step pairs with each rear one.
fn Block.is_full(self) -> Bool {
  @front.first >= @rear.last and @front.last - @rear.first <= @slack
}

fn Crossing.all_pairs(self) -> Block {
  claim if @train.varies() { @holds(result) }

  slack = @train.gap.steps_within(@train.gap.last)
  Block {
    front: Run { first: 0, last: @train.last_step + slack },
    rear: Run { first: -slack, last: @train.last_step },
    slack,
  }
}

// Updates `worst` with every step at every whole length that's tried.
fn Crossing.step_across_at_each_length(self, edit worst: Candidate) {
  proved require @train.varies()
  claim @covers(@all_pairs(), worst.effect)
  claim @updates(old worst, worst, [])

  front_part = Train { ..@train, axles: copy @train.parts().front }
  alone = Crossing { ..self, train: front_part, spread: 0.0 }
  @explore_block(alone, @all_pairs(), edit worst)
}

fn Crossing.pose_at(self, pair: Pair) -> Pose {
  Pose {
    front: @train.at_step(@is_backward, pair.front),
    rear: @train.at_step(@is_backward, pair.rear),
  }
}

fn Crossing.effect_at(self, pair: Pair) -> F64 {
  @train.parts().axle_effect(@line, @pose_at(pair)) + @spread
}

fn Crossing.block_ceiling(self, block: Block) -> F64 {
  claim @covers(block, result)

  start = @pose_at(Pair { front: block.front.first, rear: block.rear.first })
  end = @pose_at(Pair { front: block.front.last, rear: block.rear.last })
  axles = @train.parts().axle_ceiling(@line, start, end)
  prove every pair: Pair {
    if block.has(pair) { not @effect_at(pair) > axles + @spread }
  } by {
    @stays_between(block, pair)
    sums_keep_order(@train.parts().axle_effect(@line, @pose_at(pair)), @spread, axles, @spread)
  }

  axles + @spread
}

fn Crossing.worst_step(self, run: Run) -> Int {
  proved require run.first >= 0, not @train.varies(), identical(@spread, 0.0)
  claim run.first <= result <= run.last
  claim every step in run.first..run.last + 1 {
    is_at_most(@front_effect(step), @front_effect(result))
  }

  proof @train.gap.lengths_grow(0, 0)
  row = @entry(0)
  var worst = Candidate { cause: @cause_at(row, run.first), effect: -F64.infinity() }
  @explore(row, run.first, run.last, edit worst)
  prove every step in run.first..run.last + 1 {
    is_at_most(@front_effect(step), @front_effect(worst.cause.step))
  } by {
    @is_its_front_effect(step)
    @is_its_front_effect(worst.cause.step)
  }

  worst.cause.step
}

// Updates `worst` with a trimmed block's pairs. `alone` is the same crossing by the front part
// only.
fn Crossing.explore_block(self, alone: Crossing, block: Block, edit worst: Candidate) {
  proved require @holds(block), alone.is_front_of(self)
  claim @covers(block, worst.effect)
  claim @updates(old worst, worst, [])
  decreases block.size()

  if block.size() == 0 {
    pair = Pair { front: block.front.first, rear: block.rear.first }
    proof @a_pair_is_a_cause(pair)
    cause = Cause { ..@entry(pair.front - pair.rear), step: pair.front }
    effect = @effect_at(pair)
    if effect > worst.effect { worst = Candidate { cause, effect } }
    return
  }

  if block.front.width() > 0 and block.is_full() {
    step = alone.worst_step(block.front)

    // allow(deep-input): a run of a billion steps is halved 30 times, so this goes under 64 deep.
    @explore_block(alone, Block { ..block, front: Run { first: step, last: step } }, edit worst)
    proof @the_worst_front_covers(block, step, worst.effect)
    return
  }

  (one, other) = block.halves()
  (early, late) = (@block_ceiling(one), @block_ceiling(other))
  if late > early {
    if not worst.rules_out(late) { @explore_block(alone, other, edit worst) }
    if not worst.rules_out(early) { @explore_block(alone, one, edit worst) }
  } else {
    if not worst.rules_out(early) { @explore_block(alone, one, edit worst) }
    if not worst.rules_out(late) { @explore_block(alone, other, edit worst) }
  }
}
