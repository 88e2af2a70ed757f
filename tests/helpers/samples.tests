// Small generated inputs. Their numbers are exact in binary, so loads often land right on stations
// and supports.

import /src/bridge { Bridge, Span, Support, is_stable }
import /src/influence { Station }
import ./jobs { Job, OwnedVehicle }

pub type Small = Int where 1 <= it <= 12
pub type Eighths = Int where 0 <= it <= 8

pub data SpanDraw { length: Small, stiffness: Small, support_after: Support }

pub data BridgeDraw { first_support: Support, spans: List<SpanDraw> } where 1 <= spans.size <= 5

pub fn BridgeDraw.span_list(self) -> List<Span> {
  @spans.map(span => Span { length: F64(span.length), stiffness: F64(span.stiffness) })
}

pub fn BridgeDraw.support_list(self) -> List<Support> {
  var supports: List<Support> = [@first_support]
  for span in @spans { supports.push(span.support_after) }
  supports
}

pub data StationDraw { span: u8, eighths: Eighths }

pub fn StationDraw.on(self, bridge: Bridge) -> Station {
  Station { span: Int(@span) % bridge.spans.size, fraction: F64(@eighths) / 8.0 }
}

pub type Amount = Int where 0 <= it <= 12

// `rest` has the spacing, in halves, and the weight of each axle after the first.
pub data VehicleDraw { front: Amount, rest: List<(Amount, Amount)>, spread_load: Amount }
  where rest.size <= 4

pub data TrafficDraw { vehicles: List<VehicleDraw>, step_in_halves: Small }
  where 1 <= vehicles.size <= 3

pub fn VehicleDraw.vehicle(self) -> OwnedVehicle {
  OwnedVehicle {
    weights: [F64(@front)] + @rest.map(axle => F64(axle.1)),
    spacings: @rest.map(axle => F64(axle.0) / 2.0),
    spread_load: F64(@spread_load) / 4.0,
  }
}

// Returns none if the bridge is unstable.
pub fn job_of(bridge: BridgeDraw, traffic: TrafficDraw) -> Job? {
  if not is_stable(bridge.support_list()) { return none }
  Job {
    spans: bridge.span_list(),
    supports: bridge.support_list(),
    vehicles: traffic.vehicles.map(draw => draw.vehicle()),
    step_length: F64(traffic.step_in_halves) / 2.0,
  }
}

// A gap that may be some quarters longer than its spacing, or any amount if that's none.
pub data GapDraw { which: u8, quarters: Int? } where 0 <= (quarters else 0) <= 60

// Lets a gap vary in as many of the vehicles as `gaps` has items for.
pub fn with_gaps(take job: Job, gaps: [GapDraw]) -> Job {
  for i, edit vehicle in job.vehicles {
    gap = gaps.get(i) else break
    if vehicle.spacings.is_empty() { continue }

    index = Int(gap.which) % vehicle.spacings.size
    extra = gap.quarters.map(count => F64(count) / 4.0) else F64.infinity()
    (vehicle.varying_gap, vehicle.longest_gap) = (index + 1, vehicle.spacings[index] + extra)
  }

  job
}
