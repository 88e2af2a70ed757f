// Why adding a vehicle, freeing a gap or marking a vehicle never narrows a range. In each case, the
// cause of the earlier extreme is still tried, and its effect is no milder.

import ../axles
import ../extremes { Loading, is_worst_on }
import ../fleet { Fleet }
import ../influence { Sense }
import ../line { Line }
import ../refusals { is_good_vehicle, is_size }
import ../rounding { adding_keeps_order, is_at_most }
import ../search
import ../steps { is_same_or_fixed, is_same_or_marked }
import ../traffic { Cause, Vehicle }
import ../train { Train, train_of }

pub proof fn a_shared_train_is_covered(
  line: Line,
  peaks: [F64],
  sense: Sense,
  few: Fleet,
  before: Loading,
  many: Fleet,
  after: Loading,
) {
  require is_worst_on(line, peaks, sense, few, before), is_worst_on(line, peaks, sense, many, after)
  require any train in many.trains { identical(train, few.trains[before.cause.vehicle]) }
  claim not sense.is_worse(before.value, after.value)

  vehicle =
    many.trains.find_where(train => identical(train, few.trains[before.cause.vehicle])) else return
  same = Cause { ..before.cause, vehicle }
  prove search.is_tried(same, many, peaks)
}

// Says that `train` is `fixed` with a gap that may vary.
pub spec fn frees(train: Train, fixed: Train) -> Bool {
  not fixed.varies()
    and identical(fixed, Train { ..train, front_count: fixed.front_count, gap: fixed.gap })
}

proof fn the_shortest_gap_changes_nothing(
  line: Line,
  peaks: [F64],
  fixed: Train,
  train: Train,
  cause: Cause,
) {
  require frees(train, fixed), fixed.has(cause), search.is_tried_on(fixed, cause, peaks)

  spec same = Cause { ..cause, gap_length: train.gap.length_at(0) }

  claim train.has(same) and search.is_tried_on(train, same, peaks)
  claim identical(train.axle_effect(line, same), fixed.axle_effect(line, cause))

  train.gap.gives_back(0)
  fixed.gap.gives_back(0)
  prove identical(train.gap.after(0) - train.gap.shortest, 0.0)
  prove identical(0.0 - (same.gap_length - train.gap.shortest), 0.0)
  all = train.axles_for(same)
  prove identical(all, fixed.axles_for(cause))
  prove identical(train.pose_for(same).front.lag, 0.0)
  axles.adds_in_two_parts(all, train.front_count, all.size, line, fixed.pose_for(cause).front)
}

pub proof fn a_freed_train_is_covered(
  line: Line,
  peaks: [F64],
  sense: Sense,
  few: Fleet,
  before: Loading,
  many: Fleet,
  after: Loading,
) {
  require is_worst_on(line, peaks, sense, few, before), is_worst_on(line, peaks, sense, many, after)

  spec index = before.cause.vehicle

  require few.trains.size == many.trains.size
  require identical(many.trains[index], few.trains[index])
    or frees(many.trains[index], few.trains[index])

  claim not sense.is_worse(before.value, after.value)

  if identical(many.trains[index], few.trains[index]) { return }

  the_shortest_gap_changes_nothing(line, peaks, few.trains[index], many.trains[index], before.cause)
}

pub proof fn fixing_a_gap_fixes_the_train(
  fixed: Vehicle,
  vehicle: Vehicle,
  step_length: F64,
  bridge_length: F64,
  few: Train,
  many: Train,
) {
  require is_same_or_fixed(fixed, vehicle), is_good_vehicle(fixed), is_good_vehicle(vehicle)
  require is_size(step_length), 0.0 <= bridge_length <= 1e40
  require identical(train_of(fixed, step_length, bridge_length), some(few))
  require identical(train_of(vehicle, step_length, bridge_length), some(many))
  claim identical(many, few) or frees(many, few)
}

// Says that `marked` is `train`, but that it may leave out more of the axles that relieve.
pub spec fn marks(marked: Train, train: Train) -> Bool {
  axles.marks(marked.axles, train.axles)
    and identical(marked, Train { ..train, axles: marked.axles })
}

pub proof fn marking_a_vehicle_marks_its_train(
  vehicle: Vehicle,
  marked: Vehicle,
  step_length: F64,
  bridge_length: F64,
  few: Train,
  many: Train,
) {
  require is_same_or_marked(marked, vehicle), is_good_vehicle(vehicle), is_good_vehicle(marked)
  require is_size(step_length), 0.0 <= bridge_length <= 1e40
  require identical(train_of(vehicle, step_length, bridge_length), some(few))
  require identical(train_of(marked, step_length, bridge_length), some(many))
  claim marks(many, few)
}

proof fn a_marked_train_is_tried_alike(peaks: [F64], train: Train, marked: Train, cause: Cause) {
  require marks(marked, train), train.has(cause), search.is_tried_on(train, cause, peaks)
  claim marked.has(cause) and search.is_tried_on(marked, cause, peaks)
  claim axles.marks(marked.axles_for(cause), train.axles_for(cause))
  claim identical(marked.pose_for(cause), train.pose_for(cause))
}

proof fn a_marked_train_is_no_milder(line: Line, train: Train, marked: Train, cause: Cause) {
  require marks(marked, train), train.has(cause), marked.has(cause)
  require axles.marks(marked.axles_for(cause), train.axles_for(cause))
  require identical(marked.pose_for(cause), train.pose_for(cause))
  claim is_at_most(train.axle_effect(line, cause), marked.axle_effect(line, cause))

  (plain, floored, pose) = (train.axles_for(cause), marked.axles_for(cause), train.pose_for(cause))
  split = train.front_count
  axles.marked_axles_add_no_less(
    0.0,
    0.0,
    plain[..split],
    floored[..split],
    split,
    line,
    pose.front,
  )
  axles.marked_axles_add_no_less(
    axles.with_first(0.0, plain[..split], split, line, pose.front),
    axles.with_first(0.0, floored[..split], split, line, pose.front),
    plain[split..],
    floored[split..],
    plain.size - split,
    line,
    pose.rear,
  )
}

pub proof fn a_marked_train_is_covered(
  line: Line,
  peaks: [F64],
  sense: Sense,
  few: Fleet,
  before: Loading,
  many: Fleet,
  after: Loading,
) {
  require is_worst_on(line, peaks, sense, few, before), is_worst_on(line, peaks, sense, many, after)
  require few.trains.size == many.trains.size

  spec train = few.trains[before.cause.vehicle]
  spec marked = many.trains[before.cause.vehicle]

  require marks(marked, train)

  claim not sense.is_worse(before.value, after.value)

  a_marked_train_is_tried_alike(peaks, train, marked, before.cause)
  a_marked_train_is_no_milder(line, train, marked, before.cause)
  adding_keeps_order(
    train.axle_effect(line, before.cause),
    marked.axle_effect(line, before.cause),
    train.spread_load * line.positive_area(),
  )
  a_milder_effect_is_no_worse(
    sense,
    search.total_effect(line, few, before.cause),
    search.total_effect(line, many, before.cause),
    after.value,
  )
}

proof fn a_milder_effect_is_no_worse(sense: Sense, mild: F64, effect: F64, limit: F64) {
  require is_at_most(mild, effect), not sense.is_worse(sense.orient(effect), limit)
  claim not sense.is_worse(sense.orient(mild), limit)
}
