// Generated inputs in whole millimeters, which aren't exact in binary once they're in meters.

import /src/bridge { Span, Support, is_stable }
import ./jobs { Job, OwnedVehicle }
import ./samples { Small }
import ./traffic_model { Section }

// Many lengths are a whole number of steps, so that axles often belong right on a station or a tip.
// The others have some odd centimeters too.
pub data LengthDraw { steps: Int, odd: Small? } where 0 <= steps <= 40

pub fn LengthDraw.millimeters(self, step_length: F64) -> F64 {
  F64(@steps) * step_length + 10.0 * F64(@odd else 0)
}

pub type Tenths = Int where 1 <= it <= 200

pub data DecimalSpanDraw { length: LengthDraw, stiffness: Small, support_after: Support }

// A bridge and one vehicle.
pub data DecimalJobDraw {
  step_in_centimeters: Int,
  first_support: Support,
  spans: List<DecimalSpanDraw>,
  front: Tenths,
  rest: List<(LengthDraw, Tenths)>,
  spread_load: Tenths,
} where 1 <= step_in_centimeters <= 99, 1 <= spans.size <= 4, rest.size <= 4

// Returns none if the bridge is unstable.
pub fn DecimalJobDraw.job(self) -> Job? {
  step_length = 10.0 * F64(@step_in_centimeters)
  vehicle = OwnedVehicle {
    weights: [F64(@front) / 10.0] + @rest.map(axle => F64(axle.1) / 10.0),
    spacings: @rest.map(axle => axle.0.millimeters(step_length)),
    spread_load: F64(@spread_load) / 10.0,
  }

  // The model loses accuracy on a very short span, so each has a few steps more.
  spans = @spans.map(span => Span {
    length: span.length.millimeters(step_length) + 5.0 * step_length,
    stiffness: F64(span.stiffness) * 1.1,
  })

  supports = [@first_support] + @spans.map(span => span.support_after)
  if not is_stable(supports) { return none }
  Job { spans, supports, vehicles: [vehicle], step_length }
}

// `extra` is how much longer than its spacing the gap may be, or none if it has no limit.
pub data DecimalGapDraw { which: u8, extra: LengthDraw? }

// Returns none if the bridge is unstable or the vehicle has only one axle.
pub fn DecimalJobDraw.job_with_gap(self, gap: DecimalGapDraw) -> Job? {
  var job = try @job()
  if @rest.is_empty() { return none }

  index = Int(gap.which) % @rest.size
  extra = gap.extra.map(length => length.millimeters(job.step_length)) else F64.infinity()
  job.vehicles[0].varying_gap = index + 1
  job.vehicles[0].longest_gap = job.vehicles[0].spacings[index] + extra
  job
}

pub data SectionDraw { which: u8, along: LengthDraw }

// A distance that's too long for the span stops at its right end.
pub fn SectionDraw.on(self, job: Job) -> Section {
  span = Int(@which) % job.spans.size
  Section { span, distance: min(@along.millimeters(job.step_length), job.spans[span].length) }
}

// A distance that's too long for the span starts again from its left end.
pub fn SectionDraw.inside(self, job: Job) -> Section {
  span = Int(@which) % job.spans.size
  Section { span, distance: @along.millimeters(job.step_length) % job.spans[span].length }
}

// Returns a section inside a span, and one at each of that span's ends.
pub fn SectionDraw.inside_and_ends(self, job: Job) -> List<Section> {
  inside = @inside(job)
  length = job.spans[inside.span].length
  [Section { ..inside, distance: 0.0 }, inside, Section { ..inside, distance: length }]
}
