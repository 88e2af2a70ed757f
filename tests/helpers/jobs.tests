// The input that tests give the library, and the calls that they make with it.

import /girder
import /src/bridge { Bridge, Span, Support }
import /src/extremes { Loading, Range }
import /src/influence { Effect, Sense, Station }
import /src/traffic { Cause, Traffic, Vehicle }

// A bridge and its traffic, which own what the library's arguments borrow.
pub data Job {
  spans: List<Span>,
  supports: List<Support>,
  vehicles: List<OwnedVehicle>,
  step_length: F64,
}

pub data OwnedVehicle {
  weights: List<F64>,
  spacings: List<F64>,
  spread_load: F64 = 0.0,
  varying_gap: Int = 0,
  longest_gap: F64 = 0.0,
  omits_relieving_axles: Bool = false,
}

pub fn OwnedVehicle.borrowed(self) -> Vehicle {
  Vehicle {
    weights: @weights,
    spacings: @spacings,
    spread_load: @spread_load,
    varying_gap: @varying_gap,
    longest_gap: @longest_gap,
    omits_relieving_axles: @omits_relieving_axles,
  }
}

// Returns how far `weights[index]` is behind the front axle.
pub fn OwnedVehicle.offset_of(self, index: Int) -> F64 {
  var offset = 0.0
  for spacing in @spacings[..index] { offset += spacing }
  offset
}

// Returns 0 if no gap varies.
pub fn OwnedVehicle.shortest_gap(self) -> F64 { @spacings.get(@varying_gap - 1) else 0.0 }

// Returns the same vehicle, with any varying gap fixed at this length.
pub fn OwnedVehicle.fixed_at(self, gap_length: F64) -> OwnedVehicle {
  var fixed = OwnedVehicle { ..self, varying_gap: 0, longest_gap: 0.0 }
  if @varying_gap > 0 { fixed.spacings[@varying_gap - 1] = gap_length }
  fixed
}

pub fn job_with(
  lengths: [F64],
  supports: [Support],
  vehicles: [OwnedVehicle],
  step_length: F64,
) -> Job {
  Job {
    spans: lengths.map(length => Span { length, stiffness: 1.0 }),
    supports,
    vehicles,
    step_length,
  }
}

// Sets the first vehicles to leave out the axles that relieve, or not.
pub fn Job.with_marks(self, marks: [Bool]) -> Job {
  var job = copy self
  for i, edit vehicle in job.vehicles { vehicle.omits_relieving_axles = marks.get(i) else break }
  job
}

pub fn Job.bridge(self) -> Bridge { Bridge { spans: @spans, supports: @supports } }

pub fn Job.vehicle_list(self) -> List<Vehicle> {
  var vehicles = List<Vehicle>()
  for owned in @vehicles { vehicles.push(owned.borrowed()) }
  vehicles
}

pub fn Job.length(self) -> F64 {
  var length = 0.0
  for span in @spans { length += span.length }
  length
}

pub fn Job.replay(self, station: Station, effect: Effect, sense: Sense, cause: Cause) -> Loading {
  traffic = Traffic { vehicles: @vehicle_list(), step_length: @step_length }
  girder.replay(@bridge(), traffic, station, effect, sense, cause)
}

// Returns the height of a station's influence line at one position.
pub fn Job.ordinate(self, station: Station, effect: Effect, position: F64) -> F64 {
  var ordinates = [F64.nan()]
  girder.influence_line(@bridge(), station, effect, [position], edit ordinates)
  ordinates[0]
}

pub fn Job.envelope(self, stations: [Station], edit moments: [Range], edit shears: [Range]) {
  traffic = Traffic { vehicles: @vehicle_list(), step_length: @step_length }
  girder.envelope(@bridge(), traffic, stations, edit moments, edit shears)
}

pub fn Job.extreme(self, station: Station, effect: Effect, sense: Sense) -> Loading {
  traffic = Traffic { vehicles: @vehicle_list(), step_length: @step_length }
  (moment, shear) = ranges_at(@bridge(), traffic, station)
  range = if effect == :moment { moment } else { shear }
  if sense == :maximum { range.maximum } else { range.minimum }
}

const unwritten = Loading {
  value: 99.0,
  from_axles: 99.0,
  from_spread: 99.0,
  cause: Cause { vehicle: -1, is_backward: true, step: -1 },
}

pub const blank = Range { minimum: unwritten, maximum: unwritten }

// Returns the ranges of moment and shear at one station.
pub fn ranges_at(bridge: Bridge, traffic: Traffic, station: Station) -> (Range, Range) {
  var moments = [blank], shears = [blank]
  girder.envelope(bridge, traffic, [station], edit moments, edit shears)
  (moments[0], shears[0])
}
