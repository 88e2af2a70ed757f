// Finds the worst of a numbered series of poses, along which each part of a train moves one way.
//
// The answer is that of trying every pose, but most are never tried. The two ends of a run give a
// ceiling on all of its effects. The run is passed over if that's no higher than the worst so far,
// and is otherwise cut in half.

import ./axles { Parts, Pose }
import ./line { Line }
import ./posing { Placing, Stepping }
import ./rounding { sums_keep_order }
import ./train { Train }

// What a sweep's index counts.
pub type Motion =
  | steps(Stepping)        // The train's whole steps.
  | lengths(read Placing)  // The lengths that its gap is tried at, while one axle stays put.

// `spread` is the effect of the spread load, which is the same in every pose.
pub data Sweep { line: read Line, parts: Parts, motion: Motion, spread: F64 }

pub fn of_steps(line: Line, stepping: Stepping, spread: F64) -> Sweep {
  Sweep { line, parts: stepping.train.parts(), motion: :steps(stepping), spread }
}

// This leaves out the rear part and the spread load, so the gap's length makes no difference.
pub fn of_front_steps(line: Line, train: Train, is_backward: Bool) -> Sweep {
  stepping = Stepping { train, is_backward, gap_length: train.gap.shortest }
  Sweep { line, parts: Parts { ..train.parts(), rear: [] }, motion: :steps(stepping), spread: 0.0 }
}

pub fn of_lengths(line: Line, placing: Placing, spread: F64) -> Sweep {
  Sweep { line, parts: placing.parts(), motion: :lengths(placing), spread }
}

fn Sweep.pose_at(self, index: Size) -> Pose {
  match @motion {
    :steps(stepping) => stepping.pose_at(index)
    :lengths(placing) => placing.pose_at(placing.gap.length_at(index))
  }
}

pub fn Sweep.total_effect(self, index: Size) -> F64 {
  @parts.axle_effect(@line, @pose_at(index)) + @spread
}

// Says that no pose has an infinite length or position.
pub spec fn Sweep.is_finite(self) -> Bool {
  match @motion {
    :steps(stepping) =>
      stepping.train.gap.shortest <= stepping.gap_length <= stepping.train.gap.last
    :lengths(placing) => placing.position.is_finite()
  }
}

pub data Found { index: Size, effect: F64 }

// Returns the worst pose from `first` to `last`, or none if no effect there is above `limit`.
pub fn Sweep.worst_above(self, limit: F64, first: Size, last: Size) -> Found? {
  require first <= last
  proved require @is_finite()
  claim if result is some(found) {
    first <= found.index <= last
      and identical(found.effect, @total_effect(found.index))
      and found.effect > limit
      and every index in first..last + 1 { not @total_effect(index) > found.effect }
  } else {
    every index in first..last + 1 { not @total_effect(index) > limit }
  }

  var worst = Found { index: first, effect: limit }
  @explore(first, last, edit worst)
  if worst.effect > limit { worst } else { none }
}

// Updates `worst` with the poses from `first` to `last`. It recurses at most 31 deep.
fn Sweep.explore(self, first: Size, last: Size, edit worst: Found) {
  require first <= last
  proved require @is_finite()
  claim every index in first..last + 1 { not @total_effect(index) > worst.effect }
  claim identical(worst, old worst)
    or (worst.effect > (old worst).effect
      and first <= worst.index <= last
      and identical(worst.effect, @total_effect(worst.index)))
  decreases last - first

  if first == last {
    effect = @total_effect(first)
    if effect > worst.effect { worst = Found { index: first, effect } }
    return
  }

  middle = (first + last) / 2
  early = @ceiling(first, middle)
  late = @ceiling(middle + 1, last)

  // The likelier half goes first, since what it finds may rule out the other.
  if late > early {
    if not worst.rules_out(late) { @explore(middle + 1, last, edit worst) }
    if not worst.rules_out(early) { @explore(first, middle, edit worst) }
  } else {
    if not worst.rules_out(early) { @explore(first, middle, edit worst) }
    if not worst.rules_out(late) { @explore(middle + 1, last, edit worst) }
  }
}

fn Found.rules_out(self, ceiling: F64) -> Bool { ceiling <= @effect }

fn Sweep.ceiling(self, first: Size, last: Size) -> F64 {
  require first <= last
  proved require @is_finite()
  claim every index in first..last + 1 { not @total_effect(index) > result }

  axles = @parts.axle_ceiling(@line, @pose_at(first), @pose_at(last))
  prove every index in first..last + 1 { not @total_effect(index) > axles + @spread } by {
    @moves_one_way(first, index, last)
    sums_keep_order(@parts.axle_effect(@line, @pose_at(index)), @spread, axles, @spread)
  }

  axles + @spread
}

proof fn Sweep.moves_one_way(self, first: Size, index: Size, last: Size) {
  require @is_finite(), first <= index <= last
  claim @pose_at(index).is_between(@pose_at(first), @pose_at(last))

  match @motion {
    :steps(stepping) => {
      stepping.later_is_further_on(first, index)
      stepping.later_is_further_on(index, last)
    }
    :lengths(placing) => {
      gap = placing.gap
      gap.lengths_grow(first, index)
      gap.lengths_grow(index, last)
      placing.longer_is_further_apart(gap.length_at(first), gap.length_at(index))
      placing.longer_is_further_apart(gap.length_at(index), gap.length_at(last))
    }
  }
}
