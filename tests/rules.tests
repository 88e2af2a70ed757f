// Tries the rules in NOTES.md on generated bridges and traffic, through the exported functions.

import /src/bridge { Span }
import /src/influence { Effect, Sense, Station }
import ./helpers/beam_model
import ./helpers/jobs { Job, OwnedVehicle }
import ./helpers/samples {
  BridgeDraw, GapDraw, StationDraw, TrafficDraw, VehicleDraw, job_of, with_gaps,
}
import ./helpers/traffic_model { Section, axle_effect, front_of, fronts_on_peaks, sign_of }

data Question { station: StationDraw, effect: Effect, sense: Sense }

test "an extreme is the worst step of all, and its cause gives it in the model" (
  draw: BridgeDraw,
  traffic: TrafficDraw,
  question: Question,
) {
  var job = job_of(draw, traffic) else return
  for edit vehicle in job.vehicles { vehicle.spread_load = 0.0 }
  bridge = job.bridge()
  (station, effect, sense) = (question.station.on(bridge), question.effect, question.sense)
  found = job.extreme(station, effect, sense)

  halves = 2 * draw.spans.sum(span => Int(span.length))
  modeled = beam_model.line_of(bridge, station, effect)
  traveled = front_of(job, found.cause)
  wanted = axle_effect(
    job,
    modeled,
    sense,
    job.vehicles[found.cause.vehicle],
    found.cause.is_backward,
    traveled,
  )
  expect found.value.is_near(wanted, 1e-6)

  section = Section {
    span: station.span,
    distance: station.fraction * job.spans[station.span].length,
  }

  // No vehicle here is longer than 48 halves.
  for vehicle in job.vehicles {
    for is_backward in [false, true] {
      steps = List.filled_by(halves + 50, step => F64(step) * job.step_length)
      for front in steps + fronts_on_peaks(job, vehicle, is_backward, section) {
        other = axle_effect(job, modeled, sense, vehicle, is_backward, front)
        expect sign_of(sense) * (other - found.value) <= 1e-6
      }
    }
  }
}

// The tolerance is a part of the line's whole area, and a little more for a line that's all 0.
fn compare_spread(job: Job, station: Station, effect: Effect) {
  modeled = beam_model.line_of(job.bridge(), station, effect)
  tolerance = 1e-10 * (modeled.area(1.0) - modeled.area(-1.0)) + 1e-8
  for sense in Sense.all {
    found = job.extreme(station, effect, sense)
    load = job.vehicles[found.cause.vehicle].spread_load
    expect found.from_spread.is_near(load * modeled.area(sign_of(sense)), load * tolerance)
    expect sign_of(sense) * found.from_spread >= 0.0
    expect found.value == found.from_axles + found.from_spread
  }
}

test "spread load covers what's harmful in the model, and nothing else" (
  draw: BridgeDraw,
  traffic: TrafficDraw,
  at: StationDraw,
) {
  job = job_of(draw, traffic) else return
  for effect in Effect.all { compare_spread(job, at.on(job.bridge()), effect) }
}

// Near a pier or a fixed end, a moment's line changes sign inside a span. Moving the station along
// takes that crossing from one end of the span to the other, and leaves slivers of each sign.
test "spread load follows a change of sign through a span" {
  job = Job {
    spans: [
      Span { length: 3.15, stiffness: 2.0 },
      Span { length: 24.37, stiffness: 8.3 },
      Span { length: 6.1, stiffness: 11.9 },
      Span { length: 17.85, stiffness: 7.7 },
    ],
    supports: [each(:free, :fixed), :pinned, each(:free, :pinned), :pinned, each(:pinned, :fixed)],
    vehicles: [OwnedVehicle { weights: [0.0], spacings: [], spread_load: 9.3 }],
    step_length: 100.0,
  }

  for span in 0..4 {
    for hundredths in 0..=100 {
      compare_spread(job, Station { span, fraction: F64(hundredths) / 100.0 }, :moment)
    }
  }
}

test "replaying an extreme's cause gives it again exactly" (
  draw: BridgeDraw,
  traffic: TrafficDraw,
  question: Question,
) {
  job = job_of(draw, traffic) else return
  station = question.station.on(job.bridge())
  found = job.extreme(station, question.effect, question.sense)
  expect job.replay(station, question.effect, question.sense, found.cause) == found
}

test "adding a vehicle, anywhere in the list, never narrows the range" (
  draw: BridgeDraw,
  traffic: TrafficDraw,
  question: Question,
  added: VehicleDraw,
  place: u8,
) {
  var job = job_of(draw, traffic) else return
  station = question.station.on(job.bridge())
  before = job.extreme(station, question.effect, question.sense)

  job.vehicles.insert(Int(place) % (job.vehicles.size + 1), added.vehicle())
  after = job.extreme(station, question.effect, question.sense)
  expect sign_of(question.sense) * (after.value - before.value) >= 0.0
}

test "letting gaps vary never narrows the range, even by a bit" (
  draw: BridgeDraw,
  traffic: TrafficDraw,
  gaps: [GapDraw; 3],
  question: Question,
) {
  var job = job_of(draw, traffic) else return
  job.step_length *= 0.1
  station = question.station.on(job.bridge())
  before = job.extreme(station, question.effect, question.sense)
  after = with_gaps(job, gaps).extreme(station, question.effect, question.sense)
  expect sign_of(question.sense) * (after.value - before.value) >= 0.0
}

test "an extreme's gap is in range, and its cause gives it again, even with the gap fixed there" (
  draw: BridgeDraw,
  traffic: TrafficDraw,
  gaps: [GapDraw; 3],
  marks: [Bool; 3],
  question: Question,
) {
  var job = with_gaps(job_of(draw, traffic) else return, gaps).with_marks(marks)
  job.step_length *= 0.1
  (station, effect, sense) = (question.station.on(job.bridge()), question.effect, question.sense)
  found = job.extreme(station, effect, sense)
  expect job.replay(station, effect, sense, found.cause) == found

  vehicle = job.vehicles[found.cause.vehicle]
  expect vehicle.shortest_gap() <= found.cause.gap_length <= vehicle.longest_gap

  job.vehicles[found.cause.vehicle] = vehicle.fixed_at(found.cause.gap_length)
  expect job.replay(station, effect, sense, found.cause).value.is_near(found.value, 1e-9)
}

test "marking a vehicle never narrows the range, even by a bit" (
  draw: BridgeDraw,
  traffic: TrafficDraw,
  gaps: [GapDraw; 2],
  marks: [Bool; 3],
  which: u8,
  question: Question,
) {
  var job = with_gaps(job_of(draw, traffic) else return, gaps).with_marks(marks)
  job.step_length *= 0.1
  station = question.station.on(job.bridge())
  before = job.extreme(station, question.effect, question.sense)

  job.vehicles[Int(which) % job.vehicles.size].omits_relieving_axles = true
  after = job.extreme(station, question.effect, question.sense)
  expect sign_of(question.sense) * (after.value - before.value) >= 0.0
}

test "a marked vehicle's axles never help, whatever its cause is replayed for" (
  draw: BridgeDraw,
  traffic: TrafficDraw,
  gaps: [GapDraw; 2],
  question: Question,
  other: Question,
) {
  job = with_gaps(job_of(draw, traffic) else return, gaps).with_marks([true; 3])
  found = job.extreme(question.station.on(job.bridge()), question.effect, question.sense)
  expect sign_of(question.sense) * found.from_axles >= 0.0

  again = job.replay(other.station.on(job.bridge()), other.effect, other.sense, found.cause)
  expect sign_of(other.sense) * again.from_axles >= 0.0
}

// Returns a vehicle for each subset of the axles, in which the others weigh nothing.
fn subsets_of(vehicle: OwnedVehicle) -> List<OwnedVehicle> {
  var subsets: List<OwnedVehicle> = [vehicle]
  for i in 0..vehicle.weights.size {
    var without = copy subsets
    for edit subset in without { subset.weights[i] = 0.0 }
    subsets.append(without)
  }

  subsets
}

test "a marked vehicle gives exactly the worst of all the subsets of its axles" (
  draw: BridgeDraw,
  traffic: TrafficDraw,
  gaps: [GapDraw; 1],
  question: Question,
) {
  job = with_gaps(job_of(draw, traffic) else return, gaps)
  station = question.station.on(job.bridge())
  subsets = Job { ..job, vehicles: job.vehicles.flat_map(vehicle => subsets_of(vehicle)) }
  expect job.with_marks([true; 3]).extreme(station, question.effect, question.sense).value
    == subsets.extreme(station, question.effect, question.sense).value
}
