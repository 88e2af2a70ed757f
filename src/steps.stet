// Says what a step means, in terms of the caller's own vehicle. Only claims use this.
//
// The margins are written out here. They mustn't share the code's constants, or one slip would
// change both.

import ./bridge { Bridge, length_of }
import ./distance { Distance }
import ./extremes { Loading }
import ./influence { Sense, Station }
import ./line { Line }
import ./traffic { Cause, Traffic, Vehicle, placed_step }
import ./train { Train }

// How far an axle is past the end where its vehicle entered.
pub spec fn traveled(step: Int, step_length: F64, offset: F64) -> F64 {
  F64(step) * step_length - offset
}

// Says that `weights[index]` is behind the vehicle's varying gap.
pub spec fn is_in_rear(vehicle: Vehicle, index: Int) -> Bool { 0 < vehicle.varying_gap <= index }

// How far `weights[index]` is past that end at the cause's step. If it's behind the gap, it's held
// back by the whole steps in that gap, and then by what's left over.
pub spec fn traveled_by(
  vehicle: Vehicle,
  index: Int,
  offset: F64,
  cause: Cause,
  step_length: F64,
  bridge_length: F64,
) -> F64 {
  if not is_in_rear(vehicle, index) { return traveled(cause.step, step_length, offset) }
  gap = vehicle.gap(step_length, bridge_length)
  steps = gap.steps_within(cause.gap_length)
  traveled(cause.step - steps, step_length, offset) - (cause.gap_length - gap.after(steps))
}

// Says that every axle is beyond the far end, and well clear of counting as right on it.
pub spec fn has_left(vehicle: Vehicle, cause: Cause, step_length: F64, bridge_length: F64) -> Bool {
  vehicle.weights.size == vehicle.spacings.size + 1 and every i, offset in vehicle.offsets() {
    traveled_by(vehicle, i, offset, cause, step_length, bridge_length)
      > bridge_length + 1e-11 * bridge_length
  }
}

// Says that the vehicle's varying gap can have this length, or else that it has no such gap.
pub spec fn is_in_range(vehicle: Vehicle, length: F64) -> Bool {
  shortest = vehicle.spacings.get(vehicle.varying_gap - 1) else return true
  shortest <= length <= vehicle.longest_gap
}

// Says that the position is on the bridge, or up to a billionth of its length off either end.
pub spec fn is_by_the_bridge(position: F64, bridge_length: F64) -> Bool {
  -(1e-9 * bridge_length) <= position <= bridge_length + 1e-9 * bridge_length
}

// Says that the cause names one of the vehicles, either at a step from its entry until it has left,
// or with one of its axles placed by the bridge. Only a gap far longer than any that's tried can
// keep a vehicle from leaving by the limit on the step.
pub spec fn is_real(traffic: Traffic, cause: Cause, bridge_length: F64) -> Bool {
  vehicle = traffic.vehicles.get(cause.vehicle) else return false
  if not is_in_range(vehicle, cause.gap_length) { return false }
  if cause.step == placed_step {
    1 <= cause.axle <= vehicle.weights.size and is_by_the_bridge(cause.position, bridge_length)
  } else {
    0 <= cause.step <= 1_000_000_000_000
      and not has_left(vehicle, cause, traffic.step_length, bridge_length)
  }
}

// Says that the position is 1e-11 of the bridge's length beyond an end that nothing holds.
pub spec fn is_just_off_a_tip(position: F64, bridge: Bridge) -> Bool {
  length = length_of(bridge.spans, bridge.spans.size)
  (bridge.supports.first() == some(:free) and identical(position, -(1e-11 * length)))
    or (bridge.supports.last() == some(:free) and identical(position, length + 1e-11 * length))
}

// Says that the position is that of the station, or is on or just off an end of the bridge that
// nothing holds.
pub spec fn is_peak(position: F64, bridge: Bridge, station: Station) -> Bool {
  Bridge { spans, supports } = bridge
  span = spans.get(station.span) else return false
  along = length_of(spans, station.span) + station.fraction * span.length
  identical(position, min(along, length_of(spans, station.span + 1)))
    or (supports.first() == some(:free) and identical(position, 0.0))
    or (supports.last() == some(:free) and identical(position, length_of(spans, spans.size)))
    or is_just_off_a_tip(position, bridge)
}

// Says that the length is the shortest plus some whole steps, or is the longest, and that no
// shorter whole length keeps the two parts from being on the bridge together. It may still be out
// of range.
pub spec fn is_tried_length(
  vehicle: Vehicle,
  length: F64,
  step_length: F64,
  bridge_length: F64,
) -> Bool {
  shortest = vehicle.spacings.get(vehicle.varying_gap - 1) else return true
  is_whole = any steps: Size { identical(length, shortest + F64(steps) * step_length) }
  (is_whole or shortest < length == vehicle.longest_gap) and every steps: Size {
    not bridge_length + 1e-11 * bridge_length < shortest + F64(steps) * step_length < length
  }
}

// Adds up the spacings between two axles, and no others, starting from `weights[from]`.
pub spec fn distance_between(spacings: [F64], from: Int, to: Int) -> Distance {
  claim result.value >= 0.0
  decreases (to - from).abs()

  if 0 <= from < to <= spacings.size {
    distance_between(spacings, from, to - 1).plus(spacings[to - 1])
  } else if 0 <= to < from <= spacings.size {
    distance_between(spacings, from, to + 1).plus(spacings[to])
  } else {
    Distance {}
  }
}

// How far `weights[index]` is behind `weights[from]`, with any varying gap at its shortest.
pub spec fn offset_from(spacings: [F64], from: Int, index: Int) -> F64 {
  distance = distance_between(spacings, from, index).value
  if index < from { -distance } else { distance }
}

// Says that the cause places an axle of the front part, and that its gap has the length that it
// takes to put `weights[index]`, in the rear part, at `target`.
pub spec fn reaches(vehicle: Vehicle, cause: Cause, index: Int, target: F64) -> Bool {
  shortest = vehicle.spacings.get(vehicle.varying_gap - 1) else return false
  if vehicle.weights.size != vehicle.spacings.size + 1 { return false }
  if not 1 <= cause.axle <= vehicle.varying_gap <= index < vehicle.weights.size { return false }

  wanted = if cause.is_backward { cause.position - target } else { target - cause.position }
  ahead = 0.0 - offset_from(vehicle.spacings, cause.axle - 1, index)
  cause.step == placed_step and identical(cause.gap_length, shortest + (ahead - wanted))
}

// Says that the cause is one of those that README.md says are tried, if it's real.
pub spec fn is_tried(traffic: Traffic, cause: Cause, bridge: Bridge, station: Station) -> Bool {
  vehicle = traffic.vehicles.get(cause.vehicle) else return true
  bridge_length = length_of(bridge.spans, bridge.spans.size)
  (cause.step != placed_step or is_peak(cause.position, bridge, station))
    and (is_tried_length(vehicle, cause.gap_length, traffic.step_length, bridge_length)
      or any index in 0..vehicle.weights.size {
        any target: F64 {
          is_peak(target, bridge, station) and reaches(vehicle, cause, index, target)
        }
      })
}

// How much further `weights[index]` is behind the placed axle than it is with the shortest gap.
pub spec fn lag_of(vehicle: Vehicle, index: Int, cause: Cause) -> F64 {
  shortest = vehicle.spacings.get(vehicle.varying_gap - 1) else return 0.0
  if is_in_rear(vehicle, index) == is_in_rear(vehicle, cause.axle - 1) { return 0.0 }
  extra = cause.gap_length - shortest
  if is_in_rear(vehicle, index) { extra } else { 0.0 - extra }
}

// Where the cause puts the axle that's `offsets[index]` behind the front one at the shortest gap.
// If the cause places an axle, only the spacings between the two matter.
pub spec fn axle_position(
  vehicle: Vehicle,
  offsets: [F64],
  index: Int,
  cause: Cause,
  step_length: F64,
  bridge_length: F64,
) -> F64 {
  offset = offsets.get(index) else return 0.0
  if cause.step == placed_step {
    behind = offset_from(vehicle.spacings, cause.axle - 1, index)
    ahead = (0.0 - behind) - lag_of(vehicle, index, cause)
    if cause.is_backward { cause.position - ahead } else { cause.position + ahead }
  } else {
    distance = traveled_by(vehicle, index, offset, cause, step_length, bridge_length)
    if cause.is_backward { bridge_length - distance } else { 0.0 + distance }
  }
}

// Says that the cause places one of a vehicle's axles, and that no rounding moves it.
pub spec fn is_right_on(traffic: Traffic, cause: Cause, bridge_length: F64) -> Bool {
  vehicle = traffic.vehicles.get(cause.vehicle) else return false
  cause.step == placed_step
    and is_real(traffic, cause, bridge_length)
    and vehicle.weights.size == vehicle.spacings.size + 1
    and axle_position(
      vehicle,
      vehicle.offsets(),
      cause.axle - 1,
      cause,
      traffic.step_length,
      bridge_length,
    ) == cause.position
}

// What an axle adds, given its own effect on a line where higher is worse.
pub spec fn counted(vehicle: Vehicle, own_effect: F64) -> F64 {
  if vehicle.omits_relieving_axles and own_effect < 0.0 { 0.0 } else { own_effect }
}

// The effect of a vehicle's first `count` axles: each one's weight, times the line's height where
// it stands, unless it's left out.
pub spec fn effect_of_axles(
  line: Line,
  vehicle: Vehicle,
  offsets: [F64],
  count: Int,
  cause: Cause,
  step_length: F64,
  bridge_length: F64,
) -> F64 {
  decreases count

  if not 0 < count <= min(vehicle.weights.size, offsets.size) { return 0.0 }
  position = axle_position(vehicle, offsets, count - 1, cause, step_length, bridge_length)
  effect_of_axles(line, vehicle, offsets, count - 1, cause, step_length, bridge_length)
    + counted(vehicle, vehicle.weights[count - 1] * line.at(position))
}

// Says that `found` is the effect of the cause's own axles and spread load. `line` has to have been
// drawn for `sense`.
pub spec fn is_loading_of(
  found: Loading,
  line: Line,
  sense: Sense,
  traffic: Traffic,
  cause: Cause,
  bridge_length: F64,
) -> Bool {
  vehicle = traffic.vehicles.get(cause.vehicle) else return false
  count = vehicle.weights.size
  if count != vehicle.spacings.size + 1 { return false }

  axles = effect_of_axles(
    line,
    vehicle,
    vehicle.offsets(),
    count,
    cause,
    traffic.step_length,
    bridge_length,
  )
  spread = vehicle.spread_load * line.positive_area()
  identical(found.cause, cause)
    and identical(found.from_axles, sense.orient(axles))
    and identical(found.from_spread, sense.orient(spread))
    and identical(found.value, sense.orient(axles + spread))
}

// Says that `fixed` is `vehicle` with its gap fixed at the shortest, or just as it is.
pub spec fn is_same_or_fixed(fixed: Vehicle, vehicle: Vehicle) -> Bool {
  identical(fixed, vehicle)
    or identical(fixed, Vehicle { ..vehicle, varying_gap: 0, longest_gap: 0.0 })
}

// Says that `marked` is `vehicle` with its relieving axles left out, or just as it is.
pub spec fn is_same_or_marked(marked: Vehicle, vehicle: Vehicle) -> Bool {
  identical(marked, vehicle)
    or identical(marked, Vehicle { ..vehicle, omits_relieving_axles: true })
}

// Says that the train has the vehicle's own loads, and none other.
pub spec fn is_train_of(
  train: Train,
  vehicle: Vehicle,
  step_length: F64,
  bridge_length: F64,
) -> Bool {
  vehicle.weights.size == vehicle.spacings.size + 1
    and train.axles.size == vehicle.weights.size
    and (every i, axle in train.axles {
      identical(axle.weight, vehicle.weights[i])
        and identical(axle.offset, vehicle.offsets()[i])
        and identical(axle.floor, if vehicle.omits_relieving_axles { 0.0 } else { -F64.infinity() })
    })
    and identical(train.spacings, vehicle.spacings)
    and train.front_count
      == (if vehicle.varying_gap == 0 { train.axles.size } else { vehicle.varying_gap })
    and identical(train.gap, vehicle.gap(step_length, bridge_length))
    and identical(train.spread_load, vehicle.spread_load)
    and identical(train.step_length, step_length)
    and identical(train.bridge_length, bridge_length)
}
