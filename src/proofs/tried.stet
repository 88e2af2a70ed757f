// Why the search tries every cause that steps.stet says it should.

import ../beam { Beam }
import ../bridge { Bridge, length_of }
import ../influence { Station }
import ../refusals { crosses_in_time, is_good_vehicle }
import ../search
import ../steps { is_in_range, is_peak, is_train_of, is_tried, is_tried_length }
import ../traffic { Cause, Traffic, Vehicle }
import ../train { Train, parts_fit_the_whole }

proof fn a_tried_length_is_tried(train: Train, vehicle: Vehicle, length: F64) {
  require is_good_vehicle(vehicle),
    is_train_of(train, vehicle, train.step_length, train.bridge_length)
  require train.varies(), is_in_range(vehicle, length), 0.0 <= train.bridge_length <= 1e40
  require crosses_in_time(vehicle, train.step_length, train.bridge_length)
  require is_tried_length(vehicle, length, train.step_length, train.bridge_length)
  claim train.gap.is_tried(length)

  gap = train.gap
  reach = train.bridge_length + 1e-11 * train.bridge_length
  parts_fit_the_whole(
    train.bridge_length,
    vehicle.offsets()[vehicle.spacings.size],
    gap.last - gap.shortest,
    train.step_length,
  )
  prove 0.0 <= reach <= 2e9 * train.step_length
  prove gap.shortest <= length <= gap.longest
  if gap.shortest > reach {
    prove gap.after(0) == gap.shortest and gap.last == gap.shortest
    prove not reach < gap.after(0) < length
    prove length <= gap.last
  } else {
    gap.has_few_steps_within(reach)
    apart = gap.after(gap.steps_within(reach) + 1)
    prove reach < apart
    prove not reach < apart < length
    prove identical(gap.last, min(apart, gap.longest))
    prove length <= gap.last
  }

  prove length <= gap.last
  if gap.shortest < length == vehicle.longest_gap {
    gap.tries_the_last_length()
  } else {
    prove every steps: Size {
      if identical(length, gap.after(steps)) { gap.is_tried(length) }
    } by {
      gap.tries_each_whole_length(steps)
    }
  }
}

pub spec fn has_each_peak(peaks: [F64], bridge: Bridge, station: Station) -> Bool {
  opaque
  every position: F64 {
    if is_peak(position, bridge, station) {
      any peak in peaks { identical(peak, position) }
    }
  }
}

pub proof fn each_peak_is_tried(bridge: Bridge, beam: Beam, station: Station) {
  require Beam(bridge) returns built and identical(built, beam)
  require station.is_within(beam.members.size)
  claim has_each_peak(influence.peaks_for(beam, station), bridge, station)
}

pub proof fn a_tried_cause_is_tried(
  traffic: Traffic,
  cause: Cause,
  bridge: Bridge,
  station: Station,
  train: Train,
  peaks: [F64],
) {
  require 0 <= cause.vehicle < traffic.vehicles.size, is_tried(traffic, cause, bridge, station)

  spec vehicle = traffic.vehicles[cause.vehicle]
  spec bridge_length = length_of(bridge.spans, bridge.spans.size)

  require is_good_vehicle(vehicle), is_train_of(train, vehicle, traffic.step_length, bridge_length)
  require train.has(cause),
    0.0 <= bridge_length <= 1e40,
    crosses_in_time(vehicle, traffic.step_length, bridge_length)
  require has_each_peak(peaks, bridge, station)

  claim search.is_tried_on(train, cause, peaks)

  // A gap that's fixed or stretched needs no lemma.
  if train.varies()
      and is_tried_length(vehicle, cause.gap_length, traffic.step_length, bridge_length) {
    a_tried_length_is_tried(train, vehicle, cause.gap_length)
  }
}
