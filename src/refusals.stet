// Says what each refusal means, in terms of the caller's own input. Only claims use this.
//
// The limits are written out as README.md gives them. They mustn't share the code's constants or
// tests, or one slip would change both.

import ./bridge { Bridge, Span, Support, length_of }
import ./influence { Station }
import ./problem { Problem }
import ./traffic { Traffic, Vehicle }

pub spec fn is_size(number: F64) -> Bool { 1e-30 <= number <= 1e30 }

spec fn is_load(number: F64) -> Bool { 0.0 <= number <= 1e30 }

pub spec fn is_good_span(span: Span) -> Bool { is_size(span.length) and is_size(span.stiffness) }

pub spec fn is_sliver(span: Span, bridge: Bridge) -> Bool {
  span.length < 1e-9 * length_of(bridge.spans, bridge.spans.size)
}

pub spec fn stands(supports: [Support]) -> Bool {
  (any support in supports { support == :fixed }) or any i, one in supports {
    one == :pinned and any other in supports[..i] { other == :pinned }
  }
}

// Says that the beam is held at `joint`, and that its section changes before it's next held.
pub spec fn starts_mixed_bay(supports: [Support], joint: Int) -> Bool {
  0 <= joint < supports.size - 2
    and supports[joint] != :free
    and supports[joint + 1] == :free
    and any later in joint + 2..supports.size { supports[later] != :free }
}

pub spec fn is_good_bridge(bridge: Bridge) -> Bool {
  bridge.spans.size > 0
    and bridge.supports.size == bridge.spans.size + 1
    and stands(bridge.supports)
    and every span in bridge.spans { is_good_span(span) and not is_sliver(span, bridge) }
}

pub spec fn bridge_has(bridge: Bridge, problem: Problem) -> Bool {
  match problem {
    :no_spans => bridge.spans.size == 0
    :wrong_support_count => bridge.supports.size != bridge.spans.size + 1
    :unstable => not stands(bridge.supports)
    :bad_span(i) => bridge.spans.find_where(span => not is_good_span(span)) == some(i)
    :span_too_short(i) => (every span in bridge.spans { is_good_span(span) })
      and bridge.spans.find_where(span => is_sliver(span, bridge)) == some(i)
    :nearly_hinged(i) => is_good_bridge(bridge) and starts_mixed_bay(bridge.supports, i)
    else => false
  }
}

pub spec fn is_good_vehicle(vehicle: Vehicle) -> Bool {
  vehicle.weights.size == vehicle.spacings.size + 1
    and (every weight in vehicle.weights { is_load(weight) })
    and (every spacing in vehicle.spacings { is_load(spacing) })
    and is_load(vehicle.spread_load)
    and has_good_gap(vehicle)
}

spec fn has_good_gap(vehicle: Vehicle) -> Bool {
  longest = vehicle.longest_gap
  if vehicle.varying_gap == 0 { return longest == 0.0 }
  shortest = vehicle.spacings.get(vehicle.varying_gap - 1) else return false
  shortest <= longest and (longest <= 1e30 or not longest.is_finite())
}

pub spec fn crosses_in_time(vehicle: Vehicle, step_length: F64, bridge_length: F64) -> Bool {
  if vehicle.weights.size != vehicle.spacings.size + 1 { return false }
  gap = vehicle.gap(step_length, bridge_length)
  length = vehicle.offsets()[vehicle.spacings.size] + (gap.last - gap.shortest)
  (bridge_length + length) / step_length <= 1e9
}

pub spec fn is_good_traffic(traffic: Traffic, bridge_length: F64) -> Bool {
  traffic.vehicles.size > 0 and is_size(traffic.step_length) and every vehicle in traffic.vehicles {
    is_good_vehicle(vehicle) and crosses_in_time(vehicle, traffic.step_length, bridge_length)
  }
}

pub spec fn traffic_has(traffic: Traffic, bridge_length: F64, problem: Problem) -> Bool {
  match problem {
    :no_vehicles => traffic.vehicles.size == 0
    :bad_step_length => not is_size(traffic.step_length)
    :bad_vehicle(i) =>
      traffic.vehicles.find_where(vehicle => not is_good_vehicle(vehicle)) == some(i)
    :step_too_short(i) => is_size(traffic.step_length)
      and 0 <= i < traffic.vehicles.size
      and is_good_vehicle(traffic.vehicles[i])
      and traffic.vehicles.find_where(
        vehicle => not crosses_in_time(vehicle, traffic.step_length, bridge_length)
      ) == some(i)
    else => false
  }
}

pub spec fn is_good_station(station: Station, bridge: Bridge) -> Bool {
  0 <= station.span < bridge.spans.size and 0.0 <= station.fraction <= 1.0
}

// A job is a bridge, its traffic and the stations that are asked about.
pub spec fn is_good_job(bridge: Bridge, traffic: Traffic, stations: [Station]) -> Bool {
  is_good_bridge(bridge)
    and is_good_traffic(traffic, length_of(bridge.spans, bridge.spans.size))
    and every station in stations { is_good_station(station, bridge) }
}

pub spec fn job_has(
  bridge: Bridge,
  traffic: Traffic,
  stations: [Station],
  problem: Problem,
) -> Bool {
  if problem is :bad_station(i) {
    return stations.find_where(station => not is_good_station(station, bridge)) == some(i)
  }

  bridge_has(bridge, problem)
    or traffic_has(traffic, length_of(bridge.spans, bridge.spans.size), problem)
}
