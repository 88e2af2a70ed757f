// Checks the caller's traffic, and readies it to cross one bridge.

import ./margins { can_place_at }
import ./problem { Problem, is_magnitude }
import ./refusals { is_good_traffic, traffic_has }
import ./steps { is_real }
import ./traffic { Cause, Traffic }
import ./train { Train, train_of }

// Traffic that has been checked, with a train for each vehicle.
pub data Fleet { trains: List<Train> } where trains.size > 0

pub fn Fleet.new(traffic: Traffic, bridge_length: F64) -> Fleet fails Problem {
  proved require 0.0 <= bridge_length <= 1e40
  claim succeeds == is_good_traffic(traffic, bridge_length)
  claim if fails problem { traffic_has(traffic, bridge_length, problem) }
  claim if succeeds and bridge_length >= 1e-30 {
    every cause: Cause {
      if is_real(traffic, cause, bridge_length) { result.has(cause) }
    }
  }

  claim if succeeds {
    result.trains.size == traffic.vehicles.size and every i, vehicle in traffic.vehicles {
      identical(train_of(vehicle, traffic.step_length, bridge_length), some(result.trains[i]))
    }
  }

  if traffic.vehicles.is_empty() { fail :no_vehicles }
  if not is_magnitude(traffic.step_length) { fail :bad_step_length }

  var trains = List<Train>()
  for i, vehicle in traffic.vehicles {
    if not vehicle.is_valid() { fail :bad_vehicle(i) }
    train = train_of(vehicle, traffic.step_length, bridge_length) else fail :step_too_short(i)
    trains.push(train)
  }

  Fleet { trains }
}

pub fn Fleet.has(self, cause: Cause) -> Bool {
  0 <= cause.vehicle < @trains.size and @trains[cause.vehicle].has(cause)
}

pub spec fn Fleet.crosses(self, bridge_length: F64) -> Bool {
  every train in @trains { identical(train.bridge_length, bridge_length) }
}

// Says that each train's axles can be placed at each position.
pub spec fn Fleet.reaches(self, positions: [F64]) -> Bool {
  every train in @trains {
    every position in positions { can_place_at(position, train.bridge_length) }
  }
}
