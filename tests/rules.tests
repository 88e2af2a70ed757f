// Tries the rules in NOTES.md on generated bridges and traffic, through the exported functions.

import /girder
import /src/bridge { Bridge }
import /src/influence { Effect, Sense, Station }
import /src/traffic { Traffic }
import ./model
import ./samples { BridgeDraw, OwnedVehicle, StationDraw, TrafficDraw, VehicleDraw, job_of }

data Question { station: StationDraw, effect: Effect, sense: Sense }

fn sign_of(sense: Sense) -> F64 {
  if sense == :maximum { 1.0 } else { -1.0 }
}

// `ordinates` has the model's answer for a load at each multiple of 0.5 along the bridge.
fn axle_effect(ordinates: [F64], vehicle: OwnedVehicle, is_backward: Bool, traveled: F64) -> F64 {
  var effect = 0.0, distance = traveled
  for i, weight in vehicle.weights {
    if i > 0 { distance -= vehicle.spacings[i - 1] }
    halves = (2.0 * distance).to_int() else panic("a small number")
    if 0 <= halves < ordinates.size {
      effect += weight * ordinates[if is_backward { ordinates.size - 1 - halves } else { halves }]
    }
  }

  effect
}

test "an extreme is the worst step of all, and its cause gives it in the model" (
  draw: BridgeDraw,
  traffic: TrafficDraw,
  question: Question,
) {
  var job = job_of(draw, traffic) else return
  for edit vehicle in job.vehicles { vehicle.spread_load = 0.0 }
  bridge = job.bridge()
  (station, effect, sense) = (question.station.on(bridge), question.effect, question.sense)
  found = job.extreme(station, effect, sense)

  halves = 2 * draw.spans.sum(span => Int(span.length))
  ordinates =
    List.filled_by(halves + 1, i => model.ordinate(bridge, station, effect, sense, F64(i) / 2.0))
  traveled = F64(found.cause.step) * job.step_length
  wanted =
    axle_effect(ordinates, job.vehicles[found.cause.vehicle], found.cause.is_backward, traveled)
  expect found.value.is_near(wanted, 1e-6)

  // No vehicle here is longer than 48 halves.
  for vehicle in job.vehicles {
    for is_backward in [false, true] {
      for step in 0..halves + 50 {
        other = axle_effect(ordinates, vehicle, is_backward, F64(step) * job.step_length)
        expect sign_of(sense) * (other - found.value) <= 1e-6
      }
    }
  }
}

// Returns the model's area on the harmful side of 0, and on both sides. The two-point Gauss rule is
// exact, except on a strip where the line changes sign.
fn areas(bridge: Bridge, station: Station, effect: Effect, sense: Sense) -> (F64, F64) {
  var harmful = 0.0, whole = 0.0
  for i, span in bridge.spans {
    width = span.length / 48.0
    for strip in 0..48 {
      for within in [0.5 - 0.5 / 3.0.sqrt(), 0.5 + 0.5 / 3.0.sqrt()] {
        load = model.start_of(bridge, i) + (F64(strip) + within) * width
        ordinate = model.ordinate(bridge, station, effect, sense, load)
        if sign_of(sense) * ordinate > 0.0 { harmful += ordinate * width / 2.0 }
        whole += ordinate.abs() * width / 2.0
      }
    }
  }

  (harmful, whole)
}

test "spread load covers what's harmful in the model, and nothing else" (
  draw: BridgeDraw,
  traffic: TrafficDraw,
  question: Question,
) {
  job = job_of(draw, traffic) else return
  station = question.station.on(job.bridge())
  found = job.extreme(station, question.effect, question.sense)
  (harmful, whole) = areas(job.bridge(), station, question.effect, question.sense)

  load = job.vehicles[found.cause.vehicle].spread_load
  expect found.from_spread.is_near(load * harmful, 1e-3 * load * whole + 1e-6)
  expect sign_of(question.sense) * found.from_spread >= 0.0
  expect found.value == found.from_axles + found.from_spread
}

test "replaying an extreme's cause gives it again exactly" (
  draw: BridgeDraw,
  traffic: TrafficDraw,
  question: Question,
) {
  job = job_of(draw, traffic) else return
  station = question.station.on(job.bridge())
  found = job.extreme(station, question.effect, question.sense)

  same = Traffic { vehicles: job.vehicle_list(), step_length: job.step_length }
  expect girder.replay(job.bridge(), same, station, question.effect, question.sense, found.cause)
    == found
}

test "adding a vehicle, anywhere in the list, never narrows the range" (
  draw: BridgeDraw,
  traffic: TrafficDraw,
  question: Question,
  added: VehicleDraw,
  place: u8,
) {
  var job = job_of(draw, traffic) else return
  station = question.station.on(job.bridge())
  before = job.extreme(station, question.effect, question.sense)

  job.vehicles.insert(Int(place) % (job.vehicles.size + 1), added.vehicle())
  after = job.extreme(station, question.effect, question.sense)
  expect sign_of(question.sense) * (after.value - before.value) >= 0.0
}
