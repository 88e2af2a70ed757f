// Finds the vehicle, direction and step at which an influence line gives the highest effect.
//
// The answer is that of trying every step, but most are never tried. A run of steps is passed over
// if a ceiling on its effects is no higher than the worst so far, and is otherwise cut in half.
// Each axle is then placed right on each of the line's peaks, which counts as a further step.
//
// A gap that varies is searched in the same way, with runs of lengths in place of runs of steps.
// It's also stretched to put an axle of each part on a peak.

part lengths, proofs/search

import ./axles { Pose, a_higher_sum_stays_higher, with_first }
import ./fleet { Fleet }
import ./line { Line }
import ./margins { can_place_at }
import ./rounding { adding_keeps_order, is_at_most, sums_keep_order }
import ./traffic { Cause, placed_step }
import ./train { Train }

data Candidate { cause: Cause, effect: F64 }

// One vehicle's trip in one direction. `spread` is the effect of its spread load.
data Crossing { line: read Line, train: read Train, vehicle: Int, is_backward: Bool, spread: F64 }

// The effect of a vehicle's axles and its spread load together.
pub spec fn effect_of(line: Line, fleet: Fleet, cause: Cause) -> F64 {
  if not fleet.has(cause) { return 0.0 }
  train = fleet.trains[cause.vehicle]
  train.effect_of(line, cause) + train.spread_load * line.positive_area()
}

pub spec fn is_tried(cause: Cause, fleet: Fleet, peaks: [F64]) -> Bool {
  fleet.has(cause) and is_tried_on(fleet.trains[cause.vehicle], cause, peaks)
}

// Says that the cause is a whole step of a crossing or places an axle on one of the peaks, and that
// any varying gap has a length that's tried, or one that puts a second axle on a peak.
pub spec fn is_tried_on(train: Train, cause: Cause, peaks: [F64]) -> Bool {
  (cause.step != placed_step or any peak in peaks { identical(peak, cause.position) })
    and (not train.varies()
      or train.gap.is_tried(cause.gap_length)
      or is_stretched(train, cause, peaks))
}

pub spec fn is_stretched(train: Train, cause: Cause, peaks: [F64]) -> Bool {
  if cause.step != placed_step or not 1 <= cause.axle <= train.front_count { return false }
  measured = train.measured_from(cause.axle)
  any peak in peaks {
    any other in measured.parts().rear {
      identical(measured.stretched_to(cause, other, peak), cause)
    }
  }
}

// Of causes that tie, this returns the earlier vehicle, and then the forward direction.
pub fn worst_cause(line: Line, peaks: [F64], fleet: Fleet) -> Cause {
  proved require fleet.reaches(peaks)
  claim is_tried(result, fleet, peaks)
  claim every other: Cause {
    if is_tried(other, fleet, peaks) {
      not effect_of(line, fleet, other) > effect_of(line, fleet, result)
    }
  }

  area = line.positive_area()
  first = crossing_of(line, area, fleet, 0, false)
  proof first.train.gap.gives_back(0)
  var worst = first.at(first.entry(0), 0)
  for vehicle in 0..fleet.trains.size {
    invariant is_tried(worst.cause, fleet, peaks)
      and identical(worst.effect, effect_of(line, fleet, worst.cause))
    invariant every other: Cause {
      if is_tried(other, fleet, peaks) and other.vehicle < vehicle {
        not effect_of(line, fleet, other) > worst.effect
      }
    }

    crossing_of(line, area, fleet, vehicle, false).search(peaks, edit worst)
    crossing_of(line, area, fleet, vehicle, true).search(peaks, edit worst)
  }

  worst.cause
}

fn crossing_of(line: Line, area: F64, fleet: Fleet, vehicle: Size, is_backward: Bool) -> Crossing {
  train = fleet.trains[vehicle]
  Crossing { line, train, vehicle, is_backward, spread: train.spread_load * area }
}

// Returns step 0, with the gap at one of the lengths that are tried.
fn Crossing.entry(self, length_index: Int) -> Cause {
  gap_length = @train.gap.length_at(length_index)
  Cause { vehicle: @vehicle, is_backward: @is_backward, step: 0, gap_length }
}

// A row is the causes that differ from `row` only in their step. If `row` places an axle, they
// differ only in their gap's length instead. Either way, each part of the train moves one way along
// a row.
fn Crossing.cause_at(self, row: Cause, index: Size) -> Cause {
  if row.step == placed_step {
    Cause { ..row, gap_length: @train.gap.length_at(index) }
  } else {
    Cause { ..row, step: index }
  }
}

fn Crossing.at(self, row: Cause, index: Size) -> Candidate {
  proved require @can_vary(row)

  @candidate(@cause_at(row, index))
}

fn Crossing.candidate(self, cause: Cause) -> Candidate {
  proved require @train.can_pose(cause)

  Candidate { cause, effect: @train.parts().axle_effect(@line, @train.pose_of(cause)) + @spread }
}

spec fn Crossing.effect_of(self, cause: Cause) -> F64 {
  if @train.has(cause) { @train.effect_of(@line, cause) + @spread } else { 0.0 }
}

spec fn Crossing.tries(self, cause: Cause, peaks: [F64]) -> Bool {
  cause.vehicle == @vehicle
    and cause.is_backward == @is_backward
    and @train.has(cause)
    and is_tried_on(@train, cause, peaks)
}

// Says that `after` is `before`, or else something worse from this crossing.
spec fn Crossing.updates(self, before: Candidate, after: Candidate, peaks: [F64]) -> Bool {
  identical(after, before)
    or (after.effect > before.effect
      and @tries(after.cause, peaks)
      and identical(after.effect, @effect_of(after.cause)))
}

// Updates `worst` with the whole steps, and then with each axle on each peak. The steps at a
// varying gap's other lengths come last, since by then most of them can be ruled out.
fn Crossing.search(self, peaks: [F64], edit worst: Candidate) {
  proved require every peak in peaks { can_place_at(peak, @train.bridge_length) }
  claim every other: Cause {
    if @tries(other, peaks) { not @effect_of(other) > worst.effect }
  }

  claim @updates(old worst, worst, peaks)

  @step_across(0, edit worst)
  for peak in peaks { @place_each_axle(peak, peaks, edit worst) }
  if not @train.varies() { return }

  @step_across(@train.gap.last_index(), edit worst)
  @step_across_at_each_length(edit worst)
  prove every other: Cause {
    if @tries(other, peaks) and other.step != placed_step { not @effect_of(other) > worst.effect }
  } by {
    @every_step_is_covered(other, worst.effect)
  }
}

fn Crossing.step_across(self, length_index: Int, edit worst: Candidate) {
  proved require length_index == 0 or (@train.varies() and length_index == @train.gap.last_index())
  claim @covers_steps(length_index, worst.effect)
  claim @updates(old worst, worst, [])

  proof @train.gap.lengths_grow(length_index, length_index)
  proof @train.gap.gives_back(0)
  row = @entry(length_index)
  @explore(row, 0, @train.last_step_at(row.gap_length), edit worst)
  prove every other: Cause {
    if @tries(other, [])
        and other.step != placed_step
        and (not @train.varies() or identical(other.gap_length, row.gap_length)) {
      not @effect_of(other) > worst.effect
    }
  } by {
    prove not @at(row, other.step).effect > worst.effect
  }
}

fn Crossing.place_each_axle(self, position: F64, peaks: [F64], edit worst: Candidate) {
  proved require can_place_at(position, @train.bridge_length)
  proved require any peak in peaks { identical(peak, position) }
  claim every other: Cause {
    if @tries(other, peaks) and other.step == placed_step and identical(other.position, position) {
      not @effect_of(other) > worst.effect
    }
  }

  claim @updates(old worst, worst, peaks)

  proof @train.gap.lengths_grow(0, 0)
  for axle in 1..@train.axles.size + 1 {
    invariant every other: Cause {
      if @tries(other, peaks)
          and other.step == placed_step
          and identical(other.position, position)
          and other.axle < axle {
        not @effect_of(other) > worst.effect
      }
    }

    train = @train.measured_from(axle)
    placing = Crossing { ..self, train }
    prove every other: Cause {
      if other.step == placed_step and other.axle == axle {
        placing.agrees_with(self, other, peaks)
      }
    } by {
      @measuring_changes_nothing(placing, other, peaks)
    }

    row = Cause { ..@entry(0), step: placed_step, axle, position }
    placing.place_at_each_length(row, peaks, edit worst)
    if axle <= @train.front_count { placing.stretch_to_each_peak(row, peaks, edit worst) }
  }
}

// Says that the cause is of this crossing and puts an axle on a peak, whatever its gap's length.
spec fn Crossing.places(self, cause: Cause, peaks: [F64]) -> Bool {
  cause.vehicle == @vehicle
    and cause.is_backward == @is_backward
    and cause.step == placed_step
    and @is_row(cause)
    and any peak in peaks { identical(peak, cause.position) }
}

fn Crossing.place_at_each_length(self, placed: Cause, peaks: [F64], edit worst: Candidate) {
  proved require @places(placed, peaks)
  claim every other: Cause {
    if is_same_placing(other, placed)
        and (not @train.varies() or @train.gap.is_tried(other.gap_length)) {
      not @effect_of(other) > worst.effect
    }
  }

  claim @updates(old worst, worst, peaks)
  claim identical(worst, old worst) or is_same_placing(worst.cause, placed)

  proof @train.needs_measuring_once(placed.axle)
  proof @train.gap.has_few_steps_within(@train.gap.last)
  prove every index in 0..@train.gap.last_index() + 1 {
    @tries(@cause_at(placed, index), peaks)
  } by {
    @train.gap.lengths_grow(index, index)
  }

  @explore(placed, 0, @train.gap.last_index(), edit worst)
  prove not @at(placed, 0).effect > worst.effect
}

spec fn is_same_placing(one: Cause, other: Cause) -> Bool {
  identical(one, Cause { ..other, gap_length: one.gap_length })
}

// `placed` has an axle of the front part on a peak. This tries each of the rear part's on one too.
fn Crossing.stretch_to_each_peak(self, placed: Cause, peaks: [F64], edit worst: Candidate) {
  proved require @places(placed, peaks), placed.axle <= @train.front_count
  claim every other: Cause {
    if is_same_placing(other, placed) and @train.has(other) and is_stretched(@train, other, peaks) {
      not @effect_of(other) > worst.effect
    }
  }

  claim @updates(old worst, worst, peaks)
  claim identical(worst, old worst) or is_same_placing(worst.cause, placed)

  proof @train.needs_measuring_once(placed.axle)
  for other in @train.parts().rear {
    for peak in peaks {
      cause = @train.stretched_to(placed, other, peak)
      if not @train.has(cause) { continue }

      prove identical(@train.stretched_to(cause, other, peak), cause)
      found = @candidate(cause)
      if found.effect > worst.effect { worst = found }
    }
  }

  prove every other in @train.parts().rear {
    every peak in peaks {
      if @train.has(@train.stretched_to(placed, other, peak)) {
        not @effect_of(@train.stretched_to(placed, other, peak)) > worst.effect
      }
    }
  }
}

fn Crossing.ceiling(self, row: Cause, first: Size, last: Size) -> F64 {
  require first <= last
  proved require @is_row(row)
  claim every index in first..last + 1 { not @at(row, index).effect > result }

  (start, end) = (@train.pose_of(@cause_at(row, first)), @train.pose_of(@cause_at(row, last)))
  axles = @train.parts().axle_ceiling(@line, start, end)
  prove every index in first..last + 1 { not @at(row, index).effect > axles + @spread } by {
    @moves_one_way(row, first, index, last)
    sums_keep_order(
      @train.parts().axle_effect(@line, @train.pose_of(@cause_at(row, index))),
      @spread,
      axles,
      @spread,
    )
  }

  axles + @spread
}

// Updates `worst` with a row's causes from `first` to `last`. It recurses at most 31 deep.
fn Crossing.explore(self, row: Cause, first: Size, last: Size, edit worst: Candidate) {
  require first <= last
  proved require @is_row(row)
  claim every index in first..last + 1 { not @at(row, index).effect > worst.effect }
  claim identical(worst, old worst)
    or (worst.effect > (old worst).effect
      and any index in first..last + 1 { identical(worst, @at(row, index)) })
  decreases last - first

  if first == last {
    found = @at(row, first)
    if found.effect > worst.effect { worst = found }
    return
  }

  middle = (first + last) / 2
  early = @ceiling(row, first, middle)
  late = @ceiling(row, middle + 1, last)

  // The likelier half goes first, since what it finds may rule out the other.
  if late > early {
    if not worst.rules_out(late) { @explore(row, middle + 1, last, edit worst) }
    if not worst.rules_out(early) { @explore(row, first, middle, edit worst) }
  } else {
    if not worst.rules_out(early) { @explore(row, first, middle, edit worst) }
    if not worst.rules_out(late) { @explore(row, middle + 1, last, edit worst) }
  }
}

fn Candidate.rules_out(self, ceiling: F64) -> Bool { ceiling <= @effect }
