// Searches every step at every whole length of a varying gap.
//
// At a whole length both parts of the train stand at steps of their own, and the rear one is as
// many steps behind as the gap has grown. So this looks for the worst pair of steps, by halving
// blocks of pairs. Once all of a block's pairs are in range, the two parts don't depend on each
// other, and only the front one's worst step is kept. That's what keeps the work from growing with
// the lengths.

part of search

// The steps from `first` to `last`. The rear part's are negative until it's due at the bridge.
data Run { first: Int, last: Int } where first <= last

// Each step of the front part, paired with each step of the rear one that's from 0 to `slack` less.
data Block { front: Run, rear: Run, slack: Int }

fn Run.width(self) -> Int { @last - @first }

fn Run.halves(self) -> (Run, Run) {
  middle = @first + @width() / 2
  (Run { ..self, last: middle }, Run { ..self, first: middle + 1 })
}

// Leaves out the steps that aren't in any pair.
fn Block.trimmed(self) -> Block {
  Block {
    front: Run {
      first: max(@front.first, @rear.first),
      last: min(@front.last, @rear.last + @slack),
    },
    rear: Run {
      first: max(@rear.first, @front.first - @slack),
      last: min(@rear.last, @front.last),
    },
    slack: @slack,
  }
}

// A block of one pair has a size of 0.
fn Block.size(self) -> Int { @front.width() + @rear.width() }

fn Block.halves(self) -> (Block, Block) {
  require @size() > 0
  claim result.0.size() < @size() and result.1.size() < @size()

  if @front.width() > @rear.width() {
    (early, late) = @front.halves()
    (Block { ..self, front: early }.trimmed(), Block { ..self, front: late }.trimmed())
  } else {
    (early, late) = @rear.halves()
    (Block { ..self, rear: early }.trimmed(), Block { ..self, rear: late }.trimmed())
  }
}

// Returns true if each front step pairs with each rear one.
fn Block.is_full(self) -> Bool {
  @front.first >= @rear.last and @front.last - @rear.first <= @slack
}

// Updates `worst` with every step at every whole length that's tried.
fn Crossing.step_across_at_each_length(self, edit worst: Candidate) {
  slack = @train.gap.steps_within(@train.gap.last)
  block = Block {
    front: Run { first: 0, last: @train.last_step + slack },
    rear: Run { first: -slack, last: @train.last_step },
    slack,
  }

  front_part = Train { ..@train, axles: copy @train.front() }
  alone = Crossing { ..self, train: front_part, spread: 0.0 }
  @explore_block(alone, block, edit worst)
}

fn Crossing.pose_at(self, front: Int, rear: Int) -> Pose {
  Pose { front: @train.at_step(@is_backward, front), rear: @train.at_step(@is_backward, rear) }
}

fn Crossing.at_pair(self, front: Int, rear: Int) -> Candidate {
  Candidate {
    cause: Cause { ..@entry(front - rear), step: front },
    effect: @train.axle_effect(@line, @pose_at(front, rear)) + @spread,
  }
}

fn Crossing.block_ceiling(self, block: Block) -> F64 {
  start = @pose_at(block.front.first, block.rear.first)
  end = @pose_at(block.front.last, block.rear.last)
  @train.axle_ceiling(@line, start, end) + @spread
}

fn Crossing.worst_step(self, run: Run) -> Int {
  row = @entry(0)
  var worst = Candidate { cause: @cause_at(row, run.first), effect: -F64.infinity() }
  @explore(row, run.first, run.last, edit worst)
  worst.cause.step
}

// Updates `worst` with a trimmed block's pairs. `alone` is the same crossing by the front part
// only.
fn Crossing.explore_block(self, alone: Crossing, block: Block, edit worst: Candidate) {
  decreases block.size()

  if block.size() == 0 {
    found = @at_pair(block.front.first, block.rear.first)
    if found.effect > worst.effect { worst = found }
    return
  }

  if block.front.width() > 0 and block.is_full() {
    step = alone.worst_step(block.front)

    // allow(deep-input): a run of a billion steps is halved 30 times, so this goes under 64 deep.
    @explore_block(alone, Block { ..block, front: Run { first: step, last: step } }, edit worst)
    return
  }

  (one, other) = block.halves()
  (early, late) = (@block_ceiling(one), @block_ceiling(other))
  if late > early {
    if not worst.rules_out(late) { @explore_block(alone, other, edit worst) }
    if not worst.rules_out(early) { @explore_block(alone, one, edit worst) }
  } else {
    if not worst.rules_out(early) { @explore_block(alone, one, edit worst) }
    if not worst.rules_out(late) { @explore_block(alone, other, edit worst) }
  }
}
