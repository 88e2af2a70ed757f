// Finds the vehicle, direction and step at which an influence line gives the highest effect.
//
// A vehicle's whole steps are swept, and each axle is then placed right on each of the line's
// peaks, which counts as a further step. If a gap varies, both are done at each of its lengths.
// It's also stretched to put an axle of each part on a peak.
//
// An `axle_effect` never counts the spread load, and a `total_effect` always does.

part pairs, proofs/pairs

import ./axles { Pose, a_higher_sum_stays_higher, with_first }
import ./fleet { Fleet }
import ./line { Line }
import ./margins { can_place_at }
import ./posing { Placing, Stepping, stance_at, steps_move_on }
import ./rounding { adding_keeps_order, is_at_most, sums_keep_order }
import ./sweep
import ./traffic { Cause, placed_step }
import ./train { Train }

// A cause, and its total effect.
data Candidate { cause: Cause, effect: F64 }

fn Candidate.rules_out(self, ceiling: F64) -> Bool { ceiling <= @effect }

// One vehicle's trip in one direction. `spread` is the effect of its spread load.
data Crossing { line: read Line, train: read Train, vehicle: Int, is_backward: Bool, spread: F64 }

pub spec fn total_effect(line: Line, fleet: Fleet, cause: Cause) -> F64 {
  if not fleet.has(cause) { return 0.0 }
  train = fleet.trains[cause.vehicle]
  train.axle_effect(line, cause) + train.spread_load * line.positive_area()
}

pub spec fn is_tried(cause: Cause, fleet: Fleet, peaks: [F64]) -> Bool {
  fleet.has(cause) and is_tried_on(fleet.trains[cause.vehicle], cause, peaks)
}

// Says that the cause is a whole step of a crossing or places an axle on one of the peaks, and that
// any varying gap has a length that's tried, or one that puts a second axle on a peak.
pub spec fn is_tried_on(train: Train, cause: Cause, peaks: [F64]) -> Bool {
  (cause.step != placed_step or any peak in peaks { identical(peak, cause.position) })
    and (not train.varies()
      or train.gap.is_tried(cause.gap_length)
      or is_stretched(train, cause, peaks))
}

pub spec fn is_stretched(train: Train, cause: Cause, peaks: [F64]) -> Bool {
  if cause.step != placed_step or not 1 <= cause.axle <= train.front_count { return false }
  placing = train.placing_for(cause)
  any peak in peaks {
    any other in placing.parts().rear {
      identical(placing.length_to_put(other, peak), cause.gap_length)
    }
  }
}

// Of causes that tie, this returns the earlier vehicle, and then the forward direction.
pub fn worst_cause(line: Line, peaks: [F64], fleet: Fleet) -> Cause {
  proved require fleet.reaches(peaks)
  claim is_tried(result, fleet, peaks)
  claim every other: Cause {
    if is_tried(other, fleet, peaks) {
      not total_effect(line, fleet, other) > total_effect(line, fleet, result)
    }
  }

  area = line.positive_area()
  first = crossing_of(line, area, fleet, 0, false)
  proof first.train.gap.gives_back(0)
  entry = first.stepped(0, first.train.gap.length_at(0))
  var worst = Candidate {
    cause: entry,
    effect: first.train.axle_effect(line, entry) + first.spread,
  }

  for vehicle in 0..fleet.trains.size {
    invariant is_tried(worst.cause, fleet, peaks)
      and identical(worst.effect, total_effect(line, fleet, worst.cause))
    invariant every other: Cause {
      if is_tried(other, fleet, peaks) and other.vehicle < vehicle {
        not total_effect(line, fleet, other) > worst.effect
      }
    }

    crossing_of(line, area, fleet, vehicle, false).search(peaks, edit worst)
    crossing_of(line, area, fleet, vehicle, true).search(peaks, edit worst)
  }

  worst.cause
}

fn crossing_of(line: Line, area: F64, fleet: Fleet, vehicle: Size, is_backward: Bool) -> Crossing {
  train = fleet.trains[vehicle]
  Crossing { line, train, vehicle, is_backward, spread: train.spread_load * area }
}

fn Crossing.stepped(self, step: Int, gap_length: F64) -> Cause {
  Cause { vehicle: @vehicle, is_backward: @is_backward, step, gap_length }
}

fn Crossing.placed(self, placing: Placing, gap_length: F64) -> Cause {
  Cause { ..@stepped(placed_step, gap_length), axle: placing.axle, position: placing.position }
}

spec fn Crossing.total_effect(self, cause: Cause) -> F64 {
  if @train.has(cause) { @train.axle_effect(@line, cause) + @spread } else { 0.0 }
}

spec fn Crossing.tries(self, cause: Cause, peaks: [F64]) -> Bool {
  cause.vehicle == @vehicle
    and cause.is_backward == @is_backward
    and @train.has(cause)
    and is_tried_on(@train, cause, peaks)
}

// Says that `after` is `before`, or else something worse from this crossing.
spec fn Crossing.updates(self, before: Candidate, after: Candidate, peaks: [F64]) -> Bool {
  identical(after, before)
    or (after.effect > before.effect
      and @tries(after.cause, peaks)
      and identical(after.effect, @total_effect(after.cause)))
}

// Updates `worst` with the whole steps, and then with each axle on each peak. The steps at a
// varying gap's other lengths come last, since by then most of them can be ruled out.
fn Crossing.search(self, peaks: [F64], edit worst: Candidate) {
  proved require every peak in peaks { can_place_at(peak, @train.bridge_length) }
  claim every other: Cause {
    if @tries(other, peaks) { not @total_effect(other) > worst.effect }
  }

  claim @updates(old worst, worst, peaks)

  @step_across(0, edit worst)
  for peak in peaks { @place_each_axle(peak, peaks, edit worst) }
  if not @train.varies() { return }

  @step_across(@train.gap.last_index(), edit worst)
  @step_across_at_each_length(edit worst)
  prove every other: Cause {
    if @tries(other, peaks) and other.step != placed_step {
      not @total_effect(other) > worst.effect
    }
  } by {
    @every_step_is_covered(other, worst.effect)
  }
}

fn Crossing.step_across(self, length_index: Int, edit worst: Candidate) {
  proved require length_index == 0 or (@train.varies() and length_index == @train.gap.last_index())
  claim @covers_steps(length_index, worst.effect)
  claim @updates(old worst, worst, [])

  proof @train.gap.lengths_grow(length_index, length_index)
  proof @train.gap.gives_back(0)
  gap_length = @train.gap.length_at(length_index)
  stepping = Stepping { train: @train, is_backward: @is_backward, gap_length }
  steps = sweep.of_steps(@line, stepping, @spread)
  if steps.worst_above(worst.effect, 0, @train.last_step_at(gap_length)) is some(found) {
    worst = Candidate { cause: @stepped(found.index, gap_length), effect: found.effect }
  }

  prove every other: Cause {
    if @tries(other, [])
        and other.step != placed_step
        and (not @train.varies() or identical(other.gap_length, gap_length)) {
      not @total_effect(other) > worst.effect
    }
  } by {
    prove not steps.total_effect(other.step) > worst.effect
  }
}

fn Crossing.place_each_axle(self, position: F64, peaks: [F64], edit worst: Candidate) {
  proved require can_place_at(position, @train.bridge_length)
  proved require any peak in peaks { identical(peak, position) }
  claim every other: Cause {
    if @tries(other, peaks) and other.step == placed_step and identical(other.position, position) {
      not @total_effect(other) > worst.effect
    }
  }

  claim @updates(old worst, worst, peaks)

  for axle in 1..@train.axles.size + 1 {
    invariant every other: Cause {
      if @tries(other, peaks)
          and other.step == placed_step
          and identical(other.position, position)
          and other.axle < axle {
        not @total_effect(other) > worst.effect
      }
    }

    placing = Placing(@train, @is_backward, axle, position)
    @place_at_each_length(placing, peaks, edit worst)
    if axle <= @train.front_count { @stretch_to_each_peak(placing, peaks, edit worst) }
  }
}

// Says that the placing is of this crossing's train, and has an axle on a peak.
spec fn Crossing.places(self, placing: Placing, peaks: [F64]) -> Bool {
  1 <= placing.axle <= @train.axles.size
    and identical(placing, Placing(@train, @is_backward, placing.axle, placing.position))
    and can_place_at(placing.position, @train.bridge_length)
    and any peak in peaks { identical(peak, placing.position) }
}

// Says that the cause is the placing's, at some length.
spec fn Crossing.is_cause_of(self, cause: Cause, placing: Placing) -> Bool {
  identical(cause, @placed(placing, cause.gap_length))
}

fn Crossing.place_at_each_length(self, placing: Placing, peaks: [F64], edit worst: Candidate) {
  proved require @places(placing, peaks)
  claim every other: Cause {
    if @is_cause_of(other, placing)
        and (not @train.varies() or @train.gap.is_tried(other.gap_length)) {
      not @total_effect(other) > worst.effect
    }
  }

  claim @updates(old worst, worst, peaks)

  gap = @train.gap
  proof gap.has_few_steps_within(gap.last)
  prove every index in 0..gap.last_index() + 1 {
    @tries(@placed(placing, gap.length_at(index)), peaks)
  } by {
    gap.lengths_grow(index, index)
  }

  lengths = sweep.of_lengths(@line, placing, @spread)
  if lengths.worst_above(worst.effect, 0, gap.last_index()) is some(found) {
    worst = Candidate { cause: @placed(placing, gap.length_at(found.index)), effect: found.effect }
  }

  prove not lengths.total_effect(0) > worst.effect
}

// The placed axle is in the front part. This tries each of the rear part's on a peak too.
fn Crossing.stretch_to_each_peak(self, placing: Placing, peaks: [F64], edit worst: Candidate) {
  proved require @places(placing, peaks), placing.axle <= @train.front_count
  claim every other: Cause {
    if @is_cause_of(other, placing) and @train.has(other) and is_stretched(@train, other, peaks) {
      not @total_effect(other) > worst.effect
    }
  }

  claim @updates(old worst, worst, peaks)

  for other in placing.parts().rear {
    for peak in peaks {
      cause = @placed(placing, placing.length_to_put(other, peak))
      if not @train.has(cause) { continue }

      effect = placing.axle_effect(@line, cause.gap_length) + @spread
      if effect > worst.effect { worst = Candidate { cause, effect } }
    }
  }

  prove every other in placing.parts().rear {
    every peak in peaks {
      if @train.has(@placed(placing, placing.length_to_put(other, peak))) {
        not @total_effect(@placed(placing, placing.length_to_put(other, peak))) > worst.effect
      }
    }
  }
}
