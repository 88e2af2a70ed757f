// Real sizes such as 24.37, 4.3 and 0.1 aren't exact in binary, so an axle that belongs right on a
// station or a tip is rounded to one side of it. A probe gives the library meters, while the models
// work in whole millimeters, where nothing is rounded.

import /src/bridge { Span }
import /src/extremes { Loading }
import /src/influence { Effect, Sense, Station }
import /src/traffic { Cause }
import ./beam_model
import ./jobs { Job, OwnedVehicle }
import ./traffic_model { Section, axle_effect, front_of, sign_of, worst_axle_effect }

// An axle on the wrong side of a station changes the shear by its weight, which is at least 0.1.
pub const tolerance = 1e-5

// Each quotient is the double that its decimal would be read as.
pub fn in_meters(job: Job) -> Job {
  Job {
    spans: job.spans.map(span => Span { ..span, length: span.length / 1000.0 }),
    supports: job.supports,
    vehicles: job.vehicles.map(vehicle => OwnedVehicle {
      ..vehicle,
      spacings: vehicle.spacings.map(spacing => spacing / 1000.0),
      longest_gap: vehicle.longest_gap / 1000.0,
    }),
    step_length: job.step_length / 1000.0,
  }
}

// One effect at one section. The models have `job` and `section`, and the library has `real` and
// `station`. The methods take lengths in millimeters, and return effects in the library's units.
pub data Probe {
  job: Job,
  section: Section,
  line: beam_model.Line,
  real: Job,
  station: Station,
  effect: Effect,
}

pub fn Probe.new(job: Job, section: Section, effect: Effect) -> Probe {
  Section { span, distance } = section
  Probe {
    job,
    section,
    line: beam_model.line_at(job.bridge(), span, distance, effect),
    real: in_meters(job),
    station: Station { span, fraction: distance / job.spans[span].length },
    effect,
  }
}

pub fn Probe.extreme(self, sense: Sense) -> Loading { @real.extreme(@station, @effect, sense) }

pub fn Probe.replay(self, sense: Sense, cause: Cause) -> Loading {
  same = Cause { ..cause, position: cause.position / 1000.0, gap_length: cause.gap_length / 1000.0 }
  @real.replay(@station, @effect, sense, same)
}

fn Probe.converted(self, modeled: F64) -> F64 {
  if @effect == :moment { modeled / 1000.0 } else { modeled }
}

pub fn Probe.modeled_ordinate(self, sense: Sense, position: F64) -> F64 {
  @converted(@line.ordinate(sense, position))
}

// Returns the effect of the axles, standing where the cause says.
pub fn Probe.modeled_axles(self, sense: Sense, cause: Cause) -> F64 {
  fixed = @job.vehicles[cause.vehicle].fixed_at(cause.gap_length)
  front = front_of(@job, cause)
  @converted(axle_effect(@job, @line, sense, fixed, cause.is_backward, front))
}

// A spread load is a weight per meter.
pub fn Probe.modeled_spread(self, sense: Sense, vehicle: OwnedVehicle) -> F64 {
  @converted(vehicle.spread_load * @line.area(sign_of(sense)) / 1000.0)
}

pub fn Probe.modeled_extreme(self, sense: Sense) -> F64 {
  var worst = 0.0
  for vehicle in @job.vehicles {
    axles = @converted(worst_axle_effect(@job, @line, sense, vehicle, @section))
    worst = max(worst, sign_of(sense) * (axles + @modeled_spread(sense, vehicle)))
  }

  sign_of(sense) * worst
}
