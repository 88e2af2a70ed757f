// The rules that relate several calls. Each function here makes the calls that a C program would,
// and its claim is proved for every input. None is part of the library.

import ./girder
import ./src/beam { Beam }
import ./src/bridge { Bridge, length_of }
import ./src/extremes { Loading, Range, is_extreme }
import ./src/fleet { Fleet }
import ./src/influence { Effect, Sense, Station }
import ./src/search
import ./src/steps
import ./src/traffic { Cause, Traffic }

// One of the four extremes at `stations[index]`.
pub data Question { bridge: Bridge, stations: [Station], index: Size, effect: Effect, sense: Sense }
  where index < stations.size

// The caller's output arrays, which may hold anything beforehand.
pub data Outputs { moments: List<Range>, shears: List<Range> }

// Returns none if the call is refused.
inline fn Question.ask(self, traffic: Traffic, edit outputs: Outputs) -> Loading? {
  girder.envelope(@bridge, traffic, @stations, edit outputs.moments, edit outputs.shears) catch _ {
    return none
  }

  range = if @effect == :moment { outputs.moments[@index] } else { outputs.shears[@index] }
  if @sense == :maximum { range.maximum } else { range.minimum }
}

inline fn Question.replay(self, traffic: Traffic, cause: Cause) -> Loading? {
  girder.replay(@bridge, traffic, @stations[@index], @effect, @sense, cause) catch _ { none }
}

pub fn a_cause_reproduces_its_extreme(
  question: Question,
  traffic: Traffic,
  edit outputs: Outputs,
) -> ProofOnly<Bool> {
  claim result

  extreme = question.ask(traffic, edit outputs) else return proof_only(true)

  spec beam = Beam(question.bridge)
  spec fleet = Fleet(traffic, beam.length)
  spec station = question.stations[question.index]
  prove is_extreme(beam, fleet, station, question.effect, question.sense, extreme)

  again = question.replay(traffic, extreme.cause)
  proof_only(identical(again, some(extreme)))
}

// Every step from a vehicle's entry until it has left can be replayed, and none beats the extreme.
// That includes the further steps that put an axle on the station, or on or just off a free tip,
// each length of a varying gap that's tried, and the lengths that put a second axle on one of those
// peaks.
pub fn no_step_is_worse(
  question: Question,
  traffic: Traffic,
  cause: Cause,
  edit outputs: Outputs,
) -> ProofOnly<Bool> {
  proved require steps.is_tried(traffic, cause, question.bridge, question.stations[question.index])
  claim result

  extreme = question.ask(traffic, edit outputs) else return proof_only(true)
  spec length = length_of(question.bridge.spans, question.bridge.spans.size)
  other = question.replay(traffic, cause)
    else return proof_only(not steps.is_real(traffic, cause, length))

  spec beam = Beam(question.bridge)
  spec fleet = Fleet(traffic, beam.length)
  spec station = question.stations[question.index]
  spec peaks = influence.peaks_for(beam, station)
  prove is_extreme(beam, fleet, station, question.effect, question.sense, extreme)
  proof steps.each_peak_is_tried(question.bridge, beam, station)
  proof steps.a_tried_cause_is_tried(
    traffic,
    cause,
    question.bridge,
    station,
    fleet.trains[cause.vehicle],
    peaks,
  )
  prove search.is_tried(cause, fleet, peaks)
  proof_only(not question.sense.is_worse(other.value, extreme.value))
}

pub fn spread_load_never_helps(
  question: Question,
  traffic: Traffic,
  edit outputs: Outputs,
) -> ProofOnly<Bool> {
  claim result

  extreme = question.ask(traffic, edit outputs) else return proof_only(true)
  proof_only(
    not question.sense.is_worse(extreme.from_axles, extreme.value)
      and not question.sense.is_worse(0.0, extreme.from_spread)
  )
}

// A vehicle's steps take it right off the bridge, so no extreme is milder than an empty bridge.
pub fn every_range_includes_zero(
  question: Question,
  traffic: Traffic,
  edit outputs: Outputs,
) -> ProofOnly<Bool> {
  claim result

  extreme = question.ask(traffic, edit outputs) else return proof_only(true)

  spec beam = Beam(question.bridge)
  spec fleet = Fleet(traffic, beam.length)
  spec station = question.stations[question.index]
  prove is_extreme(beam, fleet, station, question.effect, question.sense, extreme)
  proof steps.the_last_step_reaches_zero(
    influence.line_for(beam, station, question.effect, question.sense),
    influence.peaks_for(beam, station),
    question.sense,
    fleet,
    extreme,
    traffic.vehicles[extreme.cause.vehicle],
  )
  proof_only(not question.sense.is_worse(0.0, extreme.value))
}

// `more` has every vehicle of `fewer`, in any order, and any others.
pub fn more_vehicles_never_narrow_the_range(
  question: Question,
  fewer: Traffic,
  more: Traffic,
  edit outputs: Outputs,
) -> ProofOnly<Bool> {
  proved require identical(fewer.step_length, more.step_length)
  proved require every vehicle in fewer.vehicles {
    any other in more.vehicles { identical(other, vehicle) }
  }

  claim result

  before = question.ask(fewer, edit outputs) else return proof_only(true)
  after = question.ask(more, edit outputs) else return proof_only(true)

  // The cause of the earlier extreme is still a candidate, under its vehicle's new index.
  spec beam = Beam(question.bridge)
  spec few = Fleet(fewer, beam.length)
  spec many = Fleet(more, beam.length)
  spec station = question.stations[question.index]
  prove is_extreme(beam, few, station, question.effect, question.sense, before)

  // That vehicle is somewhere in the longer list.
  prove any i in 0..more.vehicles.size {
    identical(more.vehicles[i], fewer.vehicles[before.cause.vehicle])
  }

  proof extremes.a_shared_train_is_covered(
    influence.line_for(beam, station, question.effect, question.sense),
    influence.peaks_for(beam, station),
    question.sense,
    few,
    before,
    many,
    after,
  )
  proof_only(not question.sense.is_worse(before.value, after.value))
}

// `fixed` has the vehicles of `varying`, but any of their gaps may be fixed at its shortest.
pub fn a_varying_gap_never_narrows_the_range(
  question: Question,
  fixed: Traffic,
  varying: Traffic,
  edit outputs: Outputs,
) -> ProofOnly<Bool> {
  proved require identical(fixed.step_length, varying.step_length)
  proved require fixed.vehicles.size == varying.vehicles.size
  proved require every i, vehicle in fixed.vehicles {
    steps.is_same_or_fixed(vehicle, varying.vehicles[i])
  }

  claim result

  before = question.ask(fixed, edit outputs) else return proof_only(true)
  after = question.ask(varying, edit outputs) else return proof_only(true)

  // The cause of the earlier extreme is still a candidate, at the shortest length.
  spec beam = Beam(question.bridge)
  spec few = Fleet(fixed, beam.length)
  spec many = Fleet(varying, beam.length)
  spec station = question.stations[question.index]
  prove is_extreme(beam, few, station, question.effect, question.sense, before)

  spec i = before.cause.vehicle

  // That vehicle's two trains differ only in their gap.
  proof steps.fixing_a_gap_fixes_the_train(
    fixed.vehicles[i],
    varying.vehicles[i],
    fixed.step_length,
    beam.length,
    few.trains[i],
    many.trains[i],
  )
  proof steps.a_freed_train_is_covered(
    influence.line_for(beam, station, question.effect, question.sense),
    influence.peaks_for(beam, station),
    question.sense,
    few,
    before,
    many,
    after,
  )
  proof_only(not question.sense.is_worse(before.value, after.value))
}

pub fn a_marked_vehicles_axles_never_help(
  question: Question,
  traffic: Traffic,
  edit outputs: Outputs,
) -> ProofOnly<Bool> {
  claim result

  extreme = question.ask(traffic, edit outputs) else return proof_only(true)

  // Its cause gives the extreme again, and `replay` claims this of any cause.
  spec beam = Beam(question.bridge)
  spec fleet = Fleet(traffic, beam.length)
  spec station = question.stations[question.index]
  prove is_extreme(beam, fleet, station, question.effect, question.sense, extreme)

  again = question.replay(traffic, extreme.cause)
  prove identical(again, some(extreme))
  proof_only(
    not traffic.vehicles[extreme.cause.vehicle].omits_relieving_axles
      or not question.sense.is_worse(0.0, extreme.from_axles)
  )
}

// `marked` has the vehicles of `traffic`, but more of them may leave out the axles that relieve.
pub fn marking_never_narrows_the_range(
  question: Question,
  traffic: Traffic,
  marked: Traffic,
  edit outputs: Outputs,
) -> ProofOnly<Bool> {
  proved require identical(traffic.step_length, marked.step_length)
  proved require traffic.vehicles.size == marked.vehicles.size
  proved require every i, vehicle in traffic.vehicles {
    steps.is_same_or_marked(marked.vehicles[i], vehicle)
  }

  claim result

  before = question.ask(traffic, edit outputs) else return proof_only(true)
  after = question.ask(marked, edit outputs) else return proof_only(true)

  // The cause of the earlier extreme is still a candidate, and its effect is no milder.
  spec beam = Beam(question.bridge)
  spec few = Fleet(traffic, beam.length)
  spec many = Fleet(marked, beam.length)
  spec station = question.stations[question.index]
  prove is_extreme(beam, few, station, question.effect, question.sense, before)

  spec i = before.cause.vehicle

  // That vehicle's two trains differ only in their axles' floors.
  proof steps.marking_a_vehicle_marks_its_train(
    traffic.vehicles[i],
    marked.vehicles[i],
    traffic.step_length,
    beam.length,
    few.trains[i],
    many.trains[i],
  )
  proof steps.a_marked_train_is_covered(
    influence.line_for(beam, station, question.effect, question.sense),
    influence.peaks_for(beam, station),
    question.sense,
    few,
    before,
    many,
    after,
  )
  proof_only(not question.sense.is_worse(before.value, after.value))
}
