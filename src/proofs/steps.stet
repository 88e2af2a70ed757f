// Why a vehicle that has left has no effect, why a placed axle is right where it was put, and why
// the search tries the causes that it should.

part of steps

proof fn axles_that_left_add_nothing(
  line: Line,
  vehicle: Vehicle,
  count: Int,
  cause: Cause,
  step_length: F64,
  bridge_length: F64,
) {
  require 1e-30 <= bridge_length <= 1e40, line.is_zero_outside(bridge_length)
  require cause.step >= 0, is_good_vehicle(vehicle)
  require has_left(vehicle, cause, step_length, bridge_length)
  claim effect_of_axles(line, vehicle, vehicle.offsets(), count, cause, step_length, bridge_length)
    == 0.0
  decreases count

  if not 0 < count <= vehicle.weights.size { return }
  axles_that_left_add_nothing(line, vehicle, count - 1, cause, step_length, bridge_length)
  distance =
    traveled_by(vehicle, count - 1, vehicle.offsets()[count - 1], cause, step_length, bridge_length)
  is_off_from_either_end(distance, bridge_length)

  earlier =
    effect_of_axles(line, vehicle, vehicle.offsets(), count - 1, cause, step_length, bridge_length)
  position = axle_position(vehicle, vehicle.offsets(), count - 1, cause, step_length, bridge_length)
  adds_nothing(vehicle, earlier, vehicle.weights[count - 1], line.at(position))
}

proof fn is_off_from_either_end(distance: F64, bridge_length: F64) {
  require 1e-30 <= bridge_length <= 1e40, distance > bridge_length + 1e-11 * bridge_length
  claim 0.0 + distance > bridge_length + 1e-12 * bridge_length
  claim bridge_length - distance < -(1e-12 * bridge_length)

  edge = bridge_length + 1e-11 * bridge_length
  prove bridge_length - distance <= bridge_length - edge
  prove bridge_length - edge < -(1e-12 * bridge_length)
}

pub proof fn just_off_a_tip_adds_nothing(line: Line, position: F64, bridge: Bridge) {
  spec length = length_of(bridge.spans, bridge.spans.size)

  require 1e-30 <= length <= 1e40, line.is_zero_outside(length), is_just_off_a_tip(position, bridge)

  claim line.at(position) == 0.0

  is_beyond_the_margin(length)
}

proof fn is_beyond_the_margin(length: F64) {
  require 1e-30 <= length <= 1e40
  claim -(1e-11 * length) < -(1e-12 * length)
  claim length + 1e-11 * length > length + 1e-12 * length
}

pub proof fn the_last_step_reaches_zero(
  line: Line,
  peaks: [F64],
  sense: Sense,
  fleet: Fleet,
  found: Loading,
  vehicle: Vehicle,
) {
  require is_worst_on(line, peaks, sense, fleet, found), is_good_vehicle(vehicle)

  spec train = fleet.trains[found.cause.vehicle]

  require 1e-30 <= train.bridge_length <= 1e40, line.is_zero_outside(train.bridge_length)
  require is_train_of(train, vehicle, train.step_length, train.bridge_length)
  require train.is_left_by_last_step(vehicle)

  claim not sense.is_worse(0.0, found.value)

  last = Cause { ..found.cause, step: train.last_step, gap_length: train.gap.length_at(0) }
  train.gap.gives_back(0)
  prove search.is_tried(last, fleet, peaks)
  train.carries_its_vehicle(vehicle, line, last, train.axles.size)
  axles_that_left_add_nothing(
    line, vehicle, train.axles.size, last, train.step_length, train.bridge_length,
  )
  spread = train.spread_load * line.positive_area()
  prove not sense.is_worse(sense.orient(search.total_effect(line, fleet, last)), found.value)
  beats_spread_alone(
    sense,
    train.axle_effect(line, found.cause),
    train.axle_effect(line, last),
    spread,
  )
}

proof fn adds_nothing(vehicle: Vehicle, sum: F64, weight: F64, height: F64) {
  require sum == 0.0, 0.0 <= weight <= 1e30, height == 0.0
  claim sum + counted(vehicle, weight * height) == 0.0
}

proof fn beats_spread_alone(sense: Sense, axles: F64, zero: F64, spread: F64) {
  require zero == 0.0, not spread < 0.0
  require not sense.is_worse(sense.orient(zero + spread), sense.orient(axles + spread))
  claim not sense.is_worse(0.0, sense.orient(axles + spread))
}

pub proof fn a_placed_axle_stays_put(train: Train, vehicle: Vehicle, cause: Cause) {
  require is_train_of(train, vehicle, train.step_length, train.bridge_length), train.has(cause)
  claim if cause.step == placed_step {
    axle_position(
      vehicle,
      vehicle.offsets(),
      cause.axle - 1,
      cause,
      train.step_length,
      train.bridge_length,
    ) == cause.position
  }
}

// `distance_between` shares its addition with the code, so this says that it really adds up the
// spacings. What rounding can do depends on how far the axle is from the placed one, and no more.
pub proof fn each_spacing_adds_its_length(spacings: [F64], placed: Int, index: Int) {
  require 0 <= placed <= spacings.size, 0 <= index <= spacings.size, index != placed
  require every spacing in spacings { 0.0 <= spacing <= 1e30 }

  spec nearer = if index > placed { index - 1 } else { index + 1 }
  spec start = distance_between(spacings, placed, nearer)
  spec end = distance_between(spacings, placed, index)

  require end.value <= 1e40

  claim is_past(end.value, start.value, spacings[min(index, nearer)]) and end.is_close()

  decreases (index - placed).abs()

  if nearer != placed { each_spacing_adds_its_length(spacings, placed, nearer) }
  start.moves_on(spacings[min(index, nearer)])
}

// `reaches` shares its formula with the code, so this says that the second axle gets there, closely
// enough to count as right on it. How long the rest of the vehicle is doesn't matter.
pub proof fn a_stretched_gap_reaches(
  vehicle: Vehicle,
  cause: Cause,
  index: Int,
  target: F64,
  step_length: F64,
  bridge_length: F64,
) {
  require is_good_vehicle(vehicle), reaches(vehicle, cause, index, target)
  require 1e-30 <= bridge_length <= 1e40
  require is_by_the_bridge(cause.position, bridge_length), is_by_the_bridge(target, bridge_length)
  require is_in_range(vehicle, cause.gap_length), cause.gap_length <= 2.0 * bridge_length

  spec offsets = vehicle.offsets()
  spec ahead = 0.0 - offset_from(vehicle.spacings, cause.axle - 1, index)

  require ahead.abs() <= 2.0 * bridge_length

  claim (axle_position(vehicle, offsets, index, cause, step_length, bridge_length) - target).abs()
    <= 1e-13 * bridge_length

  shortest = vehicle.spacings[vehicle.varying_gap - 1]
  wanted = if cause.is_backward { cause.position - target } else { target - cause.position }
  stretches_as_wanted(shortest, ahead, wanted, bridge_length)
  lands_near(
    cause.is_backward,
    cause.position,
    target,
    ahead - (cause.gap_length - shortest),
    bridge_length,
  )
}

proof fn stretches_as_wanted(shortest: F64, ahead: F64, wanted: F64, size: F64) {
  require 1e-30 <= size <= 1e40, 0.0 <= shortest <= 2.0 * size
  require ahead.abs() <= 2.0 * size, wanted.abs() <= 1.1 * size

  spec extra = (shortest + (ahead - wanted)) - shortest

  claim ((ahead - extra) - wanted).abs() <= 4e-14 * size
  claim (ahead - extra).abs() <= 8.0 * size

  prove (ahead - wanted).abs() <= 4.0 * size
  prove (extra - (ahead - wanted)).abs() <= 1e-14 * size by { cases ahead - wanted >= 0.0 }
  prove extra.abs() <= 5.0 * size
  undoes(ahead, wanted, extra, size)
}

proof fn undoes(ahead: F64, wanted: F64, extra: F64, size: F64) {
  require 1e-30 <= size <= 1e40, ahead.abs() <= 2.0 * size, wanted.abs() <= 1.1 * size
  require extra.abs() <= 5.0 * size, (extra - (ahead - wanted)).abs() <= 1e-14 * size
  claim ((ahead - extra) - wanted).abs() <= 4e-14 * size by {
    cases ahead - wanted >= 0.0
    cases ahead - extra >= 0.0
    cases extra - (ahead - wanted) >= 0.0
    cases (ahead - extra) - wanted >= 0.0
  }
}

proof fn lands_near(is_backward: Bool, position: F64, target: F64, distance: F64, size: F64) {
  require 1e-30 <= size <= 1e40,
    is_by_the_bridge(position, size),
    is_by_the_bridge(target, size),
    distance.abs() <= 8.0 * size

  spec wanted = if is_backward { position - target } else { target - position }
  spec end = if is_backward { position - distance } else { position + distance }

  require (distance - wanted).abs() <= 4e-14 * size

  claim (end - target).abs() <= 1e-13 * size by {
    cases is_backward
    cases wanted >= 0.0
    cases end >= 0.0
    cases distance - wanted >= 0.0
    cases end - target >= 0.0
  }
}

pub proof fn a_tried_length_is_tried(train: Train, vehicle: Vehicle, length: F64) {
  require is_good_vehicle(vehicle),
    is_train_of(train, vehicle, train.step_length, train.bridge_length)
  require train.varies(), is_in_range(vehicle, length), 0.0 <= train.bridge_length <= 1e40
  require crosses_in_time(vehicle, train.step_length, train.bridge_length)
  require is_tried_length(vehicle, length, train.step_length, train.bridge_length)
  claim train.gap.is_tried(length)

  gap = train.gap
  reach = train.bridge_length + 1e-11 * train.bridge_length
  parts_fit_the_whole(
    train.bridge_length,
    vehicle.offsets()[vehicle.spacings.size],
    gap.last - gap.shortest,
    train.step_length,
  )
  prove 0.0 <= reach <= 2e9 * train.step_length
  prove gap.shortest <= length <= gap.longest
  if gap.shortest > reach {
    prove gap.after(0) == gap.shortest and gap.last == gap.shortest
    prove not reach < gap.after(0) < length
    prove length <= gap.last
  } else {
    gap.has_few_steps_within(reach)
    apart = gap.after(gap.steps_within(reach) + 1)
    prove reach < apart
    prove not reach < apart < length
    prove identical(gap.last, min(apart, gap.longest))
    prove length <= gap.last
  }

  prove length <= gap.last
  if gap.shortest < length == vehicle.longest_gap {
    gap.tries_the_last_length()
  } else {
    prove every steps: Size {
      if identical(length, gap.after(steps)) { gap.is_tried(length) }
    } by {
      gap.tries_each_whole_length(steps)
    }
  }
}

pub spec fn has_each_peak(peaks: [F64], bridge: Bridge, station: Station) -> Bool {
  opaque
  every position: F64 {
    if is_peak(position, bridge, station) {
      any peak in peaks { identical(peak, position) }
    }
  }
}

pub proof fn each_peak_is_tried(bridge: Bridge, beam: Beam, station: Station) {
  require Beam(bridge) returns built and identical(built, beam)
  require station.is_within(beam.members.size)
  claim has_each_peak(influence.peaks_for(beam, station), bridge, station)
}

pub proof fn a_tried_cause_is_tried(
  traffic: Traffic,
  cause: Cause,
  bridge: Bridge,
  station: Station,
  train: Train,
  peaks: [F64],
) {
  require 0 <= cause.vehicle < traffic.vehicles.size, is_tried(traffic, cause, bridge, station)

  spec vehicle = traffic.vehicles[cause.vehicle]
  spec bridge_length = length_of(bridge.spans, bridge.spans.size)

  require is_good_vehicle(vehicle), is_train_of(train, vehicle, traffic.step_length, bridge_length)
  require train.has(cause),
    0.0 <= bridge_length <= 1e40,
    crosses_in_time(vehicle, traffic.step_length, bridge_length)
  require has_each_peak(peaks, bridge, station)

  claim search.is_tried_on(train, cause, peaks)

  if not train.varies() { return }
  if is_tried_length(vehicle, cause.gap_length, traffic.step_length, bridge_length) {
    a_tried_length_is_tried(train, vehicle, cause.gap_length)
    return
  }
}

// Says that `train` is `fixed` with a gap that may vary.
pub spec fn frees(train: Train, fixed: Train) -> Bool {
  not fixed.varies()
    and identical(fixed, Train { ..train, front_count: fixed.front_count, gap: fixed.gap })
}

pub proof fn the_shortest_gap_changes_nothing(
  line: Line,
  peaks: [F64],
  fixed: Train,
  train: Train,
  cause: Cause,
) {
  require frees(train, fixed), fixed.has(cause), search.is_tried_on(fixed, cause, peaks)

  spec same = Cause { ..cause, gap_length: train.gap.length_at(0) }

  claim train.has(same) and search.is_tried_on(train, same, peaks)
  claim identical(train.axle_effect(line, same), fixed.axle_effect(line, cause))

  train.gap.gives_back(0)
  fixed.gap.gives_back(0)
  prove identical(train.gap.after(0) - train.gap.shortest, 0.0)
  prove identical(0.0 - (same.gap_length - train.gap.shortest), 0.0)
  all = train.axles_for(same)
  prove identical(all, fixed.axles_for(cause))
  prove identical(train.pose_for(same).front.lag, 0.0)
  axles.adds_in_two_parts(all, train.front_count, all.size, line, fixed.pose_for(cause).front)
}

pub proof fn a_freed_train_is_covered(
  line: Line,
  peaks: [F64],
  sense: Sense,
  few: Fleet,
  before: Loading,
  many: Fleet,
  after: Loading,
) {
  require is_worst_on(line, peaks, sense, few, before), is_worst_on(line, peaks, sense, many, after)

  spec index = before.cause.vehicle

  require few.trains.size == many.trains.size
  require identical(many.trains[index], few.trains[index])
    or frees(many.trains[index], few.trains[index])

  claim not sense.is_worse(before.value, after.value)

  if identical(many.trains[index], few.trains[index]) { return }

  the_shortest_gap_changes_nothing(line, peaks, few.trains[index], many.trains[index], before.cause)
}

pub proof fn fixing_a_gap_fixes_the_train(
  fixed: Vehicle,
  vehicle: Vehicle,
  step_length: F64,
  bridge_length: F64,
  few: Train,
  many: Train,
) {
  require is_same_or_fixed(fixed, vehicle), is_good_vehicle(fixed), is_good_vehicle(vehicle)
  require is_size(step_length), 0.0 <= bridge_length <= 1e40
  require identical(train_of(fixed, step_length, bridge_length), some(few))
  require identical(train_of(vehicle, step_length, bridge_length), some(many))
  claim identical(many, few) or frees(many, few)

  if identical(fixed, vehicle) { return }
}

pub proof fn marked_axles_never_help(
  line: Line,
  sense: Sense,
  vehicle: Vehicle,
  cause: Cause,
  step_length: F64,
  bridge_length: F64,
) {
  require vehicle.weights.size == vehicle.spacings.size + 1

  spec offsets = vehicle.offsets()
  spec count = vehicle.weights.size
  spec effect = effect_of_axles(line, vehicle, offsets, count, cause, step_length, bridge_length)

  claim if vehicle.omits_relieving_axles { not sense.is_worse(0.0, sense.orient(effect)) }

  marked_axles_never_relieve(line, vehicle, offsets, count, cause, step_length, bridge_length)
}

proof fn marked_axles_never_relieve(
  line: Line,
  vehicle: Vehicle,
  offsets: [F64],
  count: Int,
  cause: Cause,
  step_length: F64,
  bridge_length: F64,
) {
  claim if vehicle.omits_relieving_axles {
    not effect_of_axles(line, vehicle, offsets, count, cause, step_length, bridge_length) < 0.0
  }

  decreases count

  if count <= 0 { return }
  marked_axles_never_relieve(line, vehicle, offsets, count - 1, cause, step_length, bridge_length)
}

// Says that `marked` is `train`, but that it may leave out more of the axles that relieve.
pub spec fn marks(marked: Train, train: Train) -> Bool {
  axles.marks(marked.axles, train.axles)
    and identical(marked, Train { ..train, axles: marked.axles })
}

pub proof fn marking_a_vehicle_marks_its_train(
  vehicle: Vehicle,
  marked: Vehicle,
  step_length: F64,
  bridge_length: F64,
  few: Train,
  many: Train,
) {
  require is_same_or_marked(marked, vehicle), is_good_vehicle(vehicle), is_good_vehicle(marked)
  require is_size(step_length), 0.0 <= bridge_length <= 1e40
  require identical(train_of(vehicle, step_length, bridge_length), some(few))
  require identical(train_of(marked, step_length, bridge_length), some(many))
  claim marks(many, few)
}

proof fn a_marked_train_is_tried_alike(peaks: [F64], train: Train, marked: Train, cause: Cause) {
  require marks(marked, train), train.has(cause), search.is_tried_on(train, cause, peaks)
  claim marked.has(cause) and search.is_tried_on(marked, cause, peaks)
  claim axles.marks(marked.axles_for(cause), train.axles_for(cause))
  claim identical(marked.pose_for(cause), train.pose_for(cause))
}

proof fn a_marked_train_is_no_milder(line: Line, train: Train, marked: Train, cause: Cause) {
  require marks(marked, train), train.has(cause), marked.has(cause)
  require axles.marks(marked.axles_for(cause), train.axles_for(cause))
  require identical(marked.pose_for(cause), train.pose_for(cause))
  claim is_at_most(train.axle_effect(line, cause), marked.axle_effect(line, cause))

  (plain, floored, pose) = (train.axles_for(cause), marked.axles_for(cause), train.pose_for(cause))
  split = train.front_count
  axles.marked_axles_add_no_less(
    0.0,
    0.0,
    plain[..split],
    floored[..split],
    split,
    line,
    pose.front,
  )
  axles.marked_axles_add_no_less(
    axles.with_first(0.0, plain[..split], split, line, pose.front),
    axles.with_first(0.0, floored[..split], split, line, pose.front),
    plain[split..],
    floored[split..],
    plain.size - split,
    line,
    pose.rear,
  )
}

pub proof fn a_marked_train_is_covered(
  line: Line,
  peaks: [F64],
  sense: Sense,
  few: Fleet,
  before: Loading,
  many: Fleet,
  after: Loading,
) {
  require is_worst_on(line, peaks, sense, few, before), is_worst_on(line, peaks, sense, many, after)
  require few.trains.size == many.trains.size

  spec train = few.trains[before.cause.vehicle]
  spec marked = many.trains[before.cause.vehicle]

  require marks(marked, train)

  claim not sense.is_worse(before.value, after.value)

  a_marked_train_is_tried_alike(peaks, train, marked, before.cause)
  a_marked_train_is_no_milder(line, train, marked, before.cause)
  adding_keeps_order(
    train.axle_effect(line, before.cause),
    marked.axle_effect(line, before.cause),
    train.spread_load * line.positive_area(),
  )
  a_milder_effect_is_no_worse(
    sense,
    search.total_effect(line, few, before.cause),
    search.total_effect(line, many, before.cause),
    after.value,
  )
}

proof fn a_milder_effect_is_no_worse(sense: Sense, mild: F64, effect: F64, limit: F64) {
  require is_at_most(mild, effect), not sense.is_worse(sense.orient(effect), limit)
  claim not sense.is_worse(sense.orient(mild), limit)
}
