// Spoils a good call in each way that's refused, and reads the words that the caller would show.

import /girder
import /src/bridge { Span }
import /src/influence { Station }
import /src/problem { Problem }
import /src/traffic { Cause, placed_step }
import ./helpers/fixtures { one_axle }
import ./helpers/jobs { Job, OwnedVehicle, blank, job_with }

const middle = Station { span: 1, fraction: 0.5 }

fn good_job() -> Job {
  Job {
    spans: List.filled(4, Span { length: 10.0, stiffness: 1.0 }),
    supports: [:pinned, :fixed, :free, :free, :fixed],
    vehicles: List.filled(2, OwnedVehicle {
      weights: [1.0, 2.0],
      spacings: [3.0],
      spread_load: 1.0,
    }),
    step_length: 1.0,
  }
}

fn envelope_words(job: Job, stations: [Station] = [middle; 2]) -> Text {
  var moments = [blank; 2], shears = [blank; 2]
  job.envelope(stations, edit moments, edit shears) catch problem {
    return girder.describe(problem)
  }

  "accepted"
}

fn with_third_span(length: F64, stiffness: F64) -> Job {
  var job = good_job()
  job.spans[2] = Span { length, stiffness }
  job
}

fn with_second_spacing(spacing: F64) -> Job {
  var job = good_job()
  job.vehicles[1].spacings = [spacing]
  job
}

expect envelope_words(good_job()) == "accepted"

test "a refused bridge is told what's wrong with it" {
  expect envelope_words(Job { ..good_job(), spans: [] }) == "the bridge has no spans"
  expect envelope_words(Job { ..good_job(), supports: [:fixed] })
    == "there must be one more support than there are spans"
  expect envelope_words(Job { ..good_job(), supports: [:free, :free, :pinned, :free, :free] })
    == "the beam is unstable: it needs a fixed support or two pinned ones"
  expect envelope_words(with_third_span(10.0, 0.0))
    == "spans[2] needs a length and a stiffness from 1e-30 to 1e30"
  expect envelope_words(with_third_span(1e-8, 1.0))
    == "spans[2] is under a billionth of the bridge's length"
  expect envelope_words(with_third_span(1e-4, 1e-20))
    == "between spans[1] and the next support, the beam is too like a hinge to solve accurately"
}

test "refused traffic is told what's wrong with it" {
  expect envelope_words(Job { ..good_job(), vehicles: [] }) == "there are no vehicles"
  expect envelope_words(Job { ..good_job(), step_length: 0.0 })
    == "the step length must be from 1e-30 to 1e30"
  expect envelope_words(with_second_spacing(-1.0))
    == "vehicles[1] needs one more weight than spacings, and numbers from 0 to 1e30. "
      + "A gap that varies must exist, with a longest from its spacing to 1e30, or infinity"
  expect envelope_words(with_second_spacing(1e9))
    == "vehicles[1] would need over a billion steps to cross"
}

test "a refused station or output array is told what's wrong with it" {
  expect envelope_words(good_job(), [middle, Station { span: 4, fraction: 0.0 }])
    == "station 1 needs one of the bridge's spans, and a fraction from 0 to 1"
  expect envelope_words(good_job(), [middle])
    == "an output array doesn't have one item for each station or position"
}

fn run_envelope(job: Job, station: Station, moment_count: Size) {
  var moments = List.filled(moment_count, blank), shears = [blank]
  job.envelope([station], edit moments, edit shears)
}

test "a call with several faults is told of them one at a time, in a fixed order" {
  var job = job_with([0.0], [:pinned, :free], [one_axle(-1.0)], 0.0)
  expect run_envelope(job, middle, 0) fails :unstable

  job.supports[1] = :pinned
  expect run_envelope(job, middle, 0) fails :bad_span(0)

  job.spans[0].length = 10.0
  expect run_envelope(job, middle, 0) fails :bad_step_length

  job.step_length = 1.0
  expect run_envelope(job, middle, 0) fails :bad_vehicle(0)

  job.vehicles[0].weights[0] = 1.0
  expect run_envelope(job, middle, 0) fails :bad_station(0)

  on_the_span = Station { ..middle, span: 0 }
  expect run_envelope(job, on_the_span, 0) fails :wrong_output_size
  expect run_envelope(job, on_the_span, 1) succeeds
}

fn replay_words(job: Job, cause: Cause) -> Text {
  _ = job.replay(middle, :moment, :maximum, cause) catch problem { return girder.describe(problem) }

  "accepted"
}

expect replay_words(good_job(), Cause { vehicle: 2, is_backward: false, step: 0 })
  == "the cause names a vehicle, a step, an axle or a gap length that this traffic doesn't have "
    + "(axles count from 1), or a position that isn't on the bridge or within a billionth of "
    + "its length from an end"

// Every field is named here, so that one that's added later can't be left out.
test "a cause that's refused for one of its fields is told about that field" (drawn: Cause) {
  var job = good_job()
  job.vehicles[0] = OwnedVehicle { ..job.vehicles[0], varying_gap: 1, longest_gap: 5.0 }
  Cause { vehicle, is_backward, step, axle, position, gap_length } = drawn
  good = Cause {
    vehicle: 0,
    is_backward,
    step: placed_step,
    axle: 1,
    position: 7.0,
    gap_length: 4.0,
  }

  expect replay_words(job, good) == "accepted"

  (name, cause) = each(
    ("vehicle", Cause { ..good, vehicle }),
    ("step", Cause { ..good, step }),
    ("axle", Cause { ..good, axle }),
    ("position", Cause { ..good, position }),
    ("gap length", Cause { ..good, gap_length }),
  )
  words = replay_words(job, cause)
  expect words == "accepted" or words.contains(name)
}

fn line_words(job: Job, positions: [F64]) -> Text {
  var ordinates = List.filled(positions.size, 0.0)
  girder.influence_line(job.bridge(), middle, :moment, positions, edit ordinates) catch problem {
    return girder.describe(problem)
  }

  "accepted"
}

expect line_words(good_job(), [0.0, 1.0, F64.nan()]) == "positions[2] isn't a number"

// This also covers a kind of problem that's added later.
test "no two problems have the same words" (one: Problem, other: Problem) {
  expect (girder.describe(one) == girder.describe(other)) == (one == other)
}
