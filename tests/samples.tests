// Small generated inputs. Their numbers are exact in binary, so loads often land right on stations
// and supports.

import /girder
import /src/bridge { Bridge, Span, Support, is_stable }
import /src/extremes { Loading, Range }
import /src/influence { Effect, Sense, Station }
import /src/traffic { Cause, Traffic, Vehicle, placed_step }
import ./model

pub type Small = Int where 1 <= it <= 12
pub type Eighths = Int where 0 <= it <= 8

pub data SpanDraw { length: Small, stiffness: Small, support_after: Support }

pub data BridgeDraw { first_support: Support, spans: List<SpanDraw> } where 1 <= spans.size <= 5

pub fn BridgeDraw.span_list(self) -> List<Span> {
  @spans.map(span => Span { length: F64(span.length), stiffness: F64(span.stiffness) })
}

pub fn BridgeDraw.support_list(self) -> List<Support> {
  var supports: List<Support> = [@first_support]
  for span in @spans { supports.push(span.support_after) }
  supports
}

pub data StationDraw { span: u8, eighths: Eighths }

pub fn StationDraw.on(self, bridge: Bridge) -> Station {
  Station { span: Int(@span) % bridge.spans.size, fraction: F64(@eighths) / 8.0 }
}

pub type Amount = Int where 0 <= it <= 12

// `rest` has the spacing, in halves, and the weight of each axle after the first.
pub data VehicleDraw { front: Amount, rest: List<(Amount, Amount)>, spread_load: Amount }
  where rest.size <= 4

pub data TrafficDraw { vehicles: List<VehicleDraw>, step_in_halves: Small }
  where 1 <= vehicles.size <= 3

// A bridge and its traffic, which own what the library's arguments borrow.
pub data Job {
  spans: List<Span>,
  supports: List<Support>,
  vehicles: List<OwnedVehicle>,
  step_length: F64,
}

pub data OwnedVehicle {
  weights: List<F64>,
  spacings: List<F64>,
  spread_load: F64,
  varying_gap: Int = 0,
  longest_gap: F64 = 0.0,
  omits_relieving_axles: Bool = false,
}

// Returns how far `weights[index]` is behind the front axle.
pub fn OwnedVehicle.offset_of(self, index: Int) -> F64 {
  var offset = 0.0
  for spacing in @spacings[..index] { offset += spacing }
  offset
}

// Returns the same vehicle, with any varying gap fixed at this length.
pub fn OwnedVehicle.fixed_at(self, gap_length: F64) -> OwnedVehicle {
  var fixed = OwnedVehicle { ..self, varying_gap: 0, longest_gap: 0.0 }
  if @varying_gap > 0 { fixed.spacings[@varying_gap - 1] = gap_length }
  fixed
}

pub fn VehicleDraw.vehicle(self) -> OwnedVehicle {
  OwnedVehicle {
    weights: [F64(@front)] + @rest.map(axle => F64(axle.1)),
    spacings: @rest.map(axle => F64(axle.0) / 2.0),
    spread_load: F64(@spread_load) / 4.0,
  }
}

// Returns none if the bridge is unstable.
pub fn job_of(bridge: BridgeDraw, traffic: TrafficDraw) -> Job? {
  if not is_stable(bridge.support_list()) { return none }
  Job {
    spans: bridge.span_list(),
    supports: bridge.support_list(),
    vehicles: traffic.vehicles.map(draw => draw.vehicle()),
    step_length: F64(traffic.step_in_halves) / 2.0,
  }
}

pub fn job_with(
  lengths: [F64],
  supports: [Support],
  vehicles: [OwnedVehicle],
  step_length: F64,
) -> Job {
  Job {
    spans: lengths.map(length => Span { length, stiffness: 1.0 }),
    supports,
    vehicles,
    step_length,
  }
}

// A gap that may be some quarters longer than its spacing, or any amount if that's none.
pub data GapDraw { which: u8, quarters: Int? } where 0 <= (quarters else 0) <= 60

// Lets a gap vary in as many of the vehicles as `gaps` has items for.
pub fn Job.with_gaps(self, gaps: [GapDraw]) -> Job {
  var job = copy self
  for i, edit vehicle in job.vehicles {
    gap = gaps.get(i) else break
    if vehicle.spacings.is_empty() { continue }

    index = Int(gap.which) % vehicle.spacings.size
    extra = gap.quarters.map(count => F64(count) / 4.0) else F64.infinity()
    (vehicle.varying_gap, vehicle.longest_gap) = (index + 1, vehicle.spacings[index] + extra)
  }

  job
}

// Sets the first vehicles to leave out the axles that relieve, or not.
pub fn Job.with_marks(self, marks: [Bool]) -> Job {
  var job = copy self
  for i, edit vehicle in job.vehicles { vehicle.omits_relieving_axles = marks.get(i) else break }
  job
}

pub fn Job.bridge(self) -> Bridge { Bridge { spans: @spans, supports: @supports } }

pub fn Job.length(self) -> F64 { model.start_of(@spans, @spans.size) }

// Returns the positions of the section that's `distance` along `spans[span]`, and those on and just
// off the free tips.
pub fn Job.peaks(self, span: Int, distance: F64) -> List<F64> {
  // The model doesn't allow for rounding, so this is the nearest power of 2.
  just_off = 2.0.pow((1e-11 * @length()).log2().round())

  var peaks: List<F64> = [model.start_of(@spans, span) + distance]
  if @supports[0] == :free { peaks.extend([0.0, -just_off]) }
  if @supports[@spans.size] == :free { peaks.extend([@length(), @length() + just_off]) }
  peaks
}

// Returns how far the front axle is past the end where it entered, for each axle on each peak.
pub fn Job.fronts_on_peaks(
  self,
  vehicle: OwnedVehicle,
  is_backward: Bool,
  span: Int,
  distance: F64,
) -> List<F64> {
  var fronts = List<F64>()
  for peak in @peaks(span, distance) {
    traveled = if is_backward { @length() - peak } else { peak }
    for i in 0..vehicle.weights.size { fronts.push(traveled + vehicle.offset_of(i)) }
  }

  fronts
}

// Returns how far the front axle is past the end where it entered, in the way that README.md gives.
pub fn Job.front_of(self, cause: Cause) -> F64 {
  if cause.step != placed_step { return F64(cause.step) * @step_length }
  traveled = if cause.is_backward { @length() - cause.position } else { cause.position }
  traveled + @vehicles[cause.vehicle].fixed_at(cause.gap_length).offset_of(cause.axle - 1)
}

// Returns the model's effect of a vehicle's axles, when the front one is `front` past the end where
// it entered.
pub fn axle_effect(
  job: Job,
  line: model.Line,
  sense: Sense,
  vehicle: OwnedVehicle,
  is_backward: Bool,
  front: F64,
) -> F64 {
  var effect = 0.0
  for i, weight in vehicle.weights {
    traveled = front - vehicle.offset_of(i)
    position = if is_backward { job.length() - traveled } else { traveled }
    own = weight * line.ordinate(sense, position)
    relieves = if sense == :maximum { own < 0.0 } else { own > 0.0 }
    if not (vehicle.omits_relieving_axles and relieves) { effect += own }
  }

  effect
}

pub fn Job.replay(self, station: Station, effect: Effect, sense: Sense, cause: Cause) -> Loading {
  traffic = Traffic { vehicles: @vehicle_list(), step_length: @step_length }
  girder.replay(@bridge(), traffic, station, effect, sense, cause)
}

// Returns the height of a station's influence line at one position.
pub fn Job.ordinate(self, station: Station, effect: Effect, position: F64) -> F64 {
  var ordinates = [F64.nan()]
  girder.influence_line(@bridge(), station, effect, [position], edit ordinates)
  ordinates[0]
}

pub fn Job.vehicle_list(self) -> List<Vehicle> {
  var vehicles = List<Vehicle>()
  for owned in @vehicles {
    vehicles.push(Vehicle {
      weights: owned.weights,
      spacings: owned.spacings,
      spread_load: owned.spread_load,
      varying_gap: owned.varying_gap,
      longest_gap: owned.longest_gap,
      omits_relieving_axles: owned.omits_relieving_axles,
    })
  }

  vehicles
}

pub fn Job.extreme(self, station: Station, effect: Effect, sense: Sense) -> Loading {
  traffic = Traffic { vehicles: @vehicle_list(), step_length: @step_length }
  (moment, shear) = ranges_at(@bridge(), traffic, station)
  range = if effect == :moment { moment } else { shear }
  if sense == :maximum { range.maximum } else { range.minimum }
}

const unwritten = Loading {
  value: 99.0,
  from_axles: 99.0,
  from_spread: 99.0,
  cause: Cause { vehicle: -1, is_backward: true, step: -1 },
}

pub const blank = Range { minimum: unwritten, maximum: unwritten }

// Returns the ranges of moment and shear at one station.
pub fn ranges_at(bridge: Bridge, traffic: Traffic, station: Station) -> (Range, Range) {
  var moments = [blank], shears = [blank]
  girder.envelope(bridge, traffic, [station], edit moments, edit shears)
  (moments[0], shears[0])
}
