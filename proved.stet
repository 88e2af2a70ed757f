// The promises in README.md that aren't claims on the exports. Nothing calls these, and none is
// part of the library, but each is proved for every input.
//
// First come the rules that relate several calls. Each of those makes the calls that a C program
// would. The lemmas at the end say that the claims' own terms mean what README.md says they do.

import ./girder
import ./src/beam { Beam }
import ./src/bridge { Bridge, Span, distance_over, joints_are_in_order, length_of }
import ./src/distance { is_past }
import ./src/extremes { Loading, Range, is_extreme }
import ./src/fleet { Fleet }
import ./src/influence { Effect, Sense, Station }
import ./src/line { Line }
import ./src/proofs/leaving
import ./src/proofs/positions { is_beyond_the_margin, lands_near, stretches_as_wanted }
import ./src/proofs/tried
import ./src/proofs/widening
import ./src/refusals { is_good_vehicle }
import ./src/search
import ./src/steps {
  axle_position, distance_between, is_by_the_bridge, is_in_range, is_just_off_a_tip, offset_from,
  reaches,
}
import ./src/traffic { Cause, Traffic, Vehicle }

// One of the four extremes at `stations[index]`.
pub data Question { bridge: Bridge, stations: [Station], index: Size, effect: Effect, sense: Sense }
  where index < stations.size

// The caller's output arrays, which may hold anything beforehand.
pub data Outputs { moments: List<Range>, shears: List<Range> }

// Returns none if the call is refused.
inline fn Question.ask(self, traffic: Traffic, edit outputs: Outputs) -> Loading? {
  girder.envelope(@bridge, traffic, @stations, edit outputs.moments, edit outputs.shears) catch _ {
    return none
  }

  range = if @effect == :moment { outputs.moments[@index] } else { outputs.shears[@index] }
  if @sense == :maximum { range.maximum } else { range.minimum }
}

inline fn Question.replay(self, traffic: Traffic, cause: Cause) -> Loading? {
  girder.replay(@bridge, traffic, @stations[@index], @effect, @sense, cause) catch _ { none }
}

pub fn a_cause_reproduces_its_extreme(
  question: Question,
  traffic: Traffic,
  edit outputs: Outputs,
) -> ProofOnly<Bool> {
  claim result

  extreme = question.ask(traffic, edit outputs) else return proof_only(true)

  spec beam = Beam(question.bridge)
  spec fleet = Fleet(traffic, beam.length)
  spec station = question.stations[question.index]
  prove is_extreme(beam, fleet, station, question.effect, question.sense, extreme)

  again = question.replay(traffic, extreme.cause)
  proof_only(identical(again, some(extreme)))
}

// Every step from a vehicle's entry until it has left can be replayed, and none beats the extreme.
// That includes the further steps that put an axle on the station, or on or just off a free tip,
// each length of a varying gap that's tried, and the lengths that put a second axle on one of those
// peaks.
pub fn no_step_is_worse(
  question: Question,
  traffic: Traffic,
  cause: Cause,
  edit outputs: Outputs,
) -> ProofOnly<Bool> {
  proved require steps.is_tried(traffic, cause, question.bridge, question.stations[question.index])
  claim result

  extreme = question.ask(traffic, edit outputs) else return proof_only(true)
  spec length = length_of(question.bridge.spans, question.bridge.spans.size)
  other = question.replay(traffic, cause)
    else return proof_only(not steps.is_real(traffic, cause, length))

  spec beam = Beam(question.bridge)
  spec fleet = Fleet(traffic, beam.length)
  spec station = question.stations[question.index]
  spec peaks = influence.peaks_for(beam, station)
  prove is_extreme(beam, fleet, station, question.effect, question.sense, extreme)
  proof tried.each_peak_is_tried(question.bridge, beam, station)
  proof tried.a_tried_cause_is_tried(
    traffic,
    cause,
    question.bridge,
    station,
    fleet.trains[cause.vehicle],
    peaks,
  )
  prove search.is_tried(cause, fleet, peaks)
  proof_only(not question.sense.is_worse(other.value, extreme.value))
}

pub fn spread_load_never_helps(
  question: Question,
  traffic: Traffic,
  edit outputs: Outputs,
) -> ProofOnly<Bool> {
  claim result

  extreme = question.ask(traffic, edit outputs) else return proof_only(true)
  proof_only(
    not question.sense.is_worse(extreme.from_axles, extreme.value)
      and not question.sense.is_worse(0.0, extreme.from_spread)
  )
}

// A vehicle's steps take it right off the bridge, so no extreme is milder than an empty bridge.
pub fn every_range_includes_zero(
  question: Question,
  traffic: Traffic,
  edit outputs: Outputs,
) -> ProofOnly<Bool> {
  claim result

  extreme = question.ask(traffic, edit outputs) else return proof_only(true)

  spec beam = Beam(question.bridge)
  spec fleet = Fleet(traffic, beam.length)
  spec station = question.stations[question.index]
  prove is_extreme(beam, fleet, station, question.effect, question.sense, extreme)
  proof leaving.the_last_step_reaches_zero(
    influence.line_for(beam, station, question.effect, question.sense),
    influence.peaks_for(beam, station),
    question.sense,
    fleet,
    extreme,
    traffic.vehicles[extreme.cause.vehicle],
  )
  proof_only(not question.sense.is_worse(0.0, extreme.value))
}

// `more` has every vehicle of `fewer`, in any order, and any others.
pub fn more_vehicles_never_narrow_the_range(
  question: Question,
  fewer: Traffic,
  more: Traffic,
  edit outputs: Outputs,
) -> ProofOnly<Bool> {
  proved require identical(fewer.step_length, more.step_length)
  proved require every vehicle in fewer.vehicles {
    any other in more.vehicles { identical(other, vehicle) }
  }

  claim result

  before = question.ask(fewer, edit outputs) else return proof_only(true)
  after = question.ask(more, edit outputs) else return proof_only(true)

  // The cause of the earlier extreme is still a candidate, under its vehicle's new index.
  spec beam = Beam(question.bridge)
  spec few = Fleet(fewer, beam.length)
  spec many = Fleet(more, beam.length)
  spec station = question.stations[question.index]
  prove is_extreme(beam, few, station, question.effect, question.sense, before)

  // That vehicle is somewhere in the longer list.
  prove any i in 0..more.vehicles.size {
    identical(more.vehicles[i], fewer.vehicles[before.cause.vehicle])
  }

  proof widening.a_shared_train_is_covered(
    influence.line_for(beam, station, question.effect, question.sense),
    influence.peaks_for(beam, station),
    question.sense,
    few,
    before,
    many,
    after,
  )
  proof_only(not question.sense.is_worse(before.value, after.value))
}

// `fixed` has the vehicles of `varying`, but any of their gaps may be fixed at its shortest.
pub fn a_varying_gap_never_narrows_the_range(
  question: Question,
  fixed: Traffic,
  varying: Traffic,
  edit outputs: Outputs,
) -> ProofOnly<Bool> {
  proved require identical(fixed.step_length, varying.step_length)
  proved require fixed.vehicles.size == varying.vehicles.size
  proved require every i, vehicle in fixed.vehicles {
    steps.is_same_or_fixed(vehicle, varying.vehicles[i])
  }

  claim result

  before = question.ask(fixed, edit outputs) else return proof_only(true)
  after = question.ask(varying, edit outputs) else return proof_only(true)

  // The cause of the earlier extreme is still a candidate, at the shortest length.
  spec beam = Beam(question.bridge)
  spec few = Fleet(fixed, beam.length)
  spec many = Fleet(varying, beam.length)
  spec station = question.stations[question.index]
  prove is_extreme(beam, few, station, question.effect, question.sense, before)

  spec i = before.cause.vehicle

  // That vehicle's two trains differ only in their gap.
  proof widening.fixing_a_gap_fixes_the_train(
    fixed.vehicles[i],
    varying.vehicles[i],
    fixed.step_length,
    beam.length,
    few.trains[i],
    many.trains[i],
  )
  proof widening.a_freed_train_is_covered(
    influence.line_for(beam, station, question.effect, question.sense),
    influence.peaks_for(beam, station),
    question.sense,
    few,
    before,
    many,
    after,
  )
  proof_only(not question.sense.is_worse(before.value, after.value))
}

pub fn a_marked_vehicles_axles_never_help(
  question: Question,
  traffic: Traffic,
  edit outputs: Outputs,
) -> ProofOnly<Bool> {
  claim result

  extreme = question.ask(traffic, edit outputs) else return proof_only(true)

  // Its cause gives the extreme again, and `replay` claims this of any cause.
  spec beam = Beam(question.bridge)
  spec fleet = Fleet(traffic, beam.length)
  spec station = question.stations[question.index]
  prove is_extreme(beam, fleet, station, question.effect, question.sense, extreme)

  again = question.replay(traffic, extreme.cause)
  prove identical(again, some(extreme))
  proof_only(
    not traffic.vehicles[extreme.cause.vehicle].omits_relieving_axles
      or not question.sense.is_worse(0.0, extreme.from_axles)
  )
}

// `marked` has the vehicles of `traffic`, but more of them may leave out the axles that relieve.
pub fn marking_never_narrows_the_range(
  question: Question,
  traffic: Traffic,
  marked: Traffic,
  edit outputs: Outputs,
) -> ProofOnly<Bool> {
  proved require identical(traffic.step_length, marked.step_length)
  proved require traffic.vehicles.size == marked.vehicles.size
  proved require every i, vehicle in traffic.vehicles {
    steps.is_same_or_marked(marked.vehicles[i], vehicle)
  }

  claim result

  before = question.ask(traffic, edit outputs) else return proof_only(true)
  after = question.ask(marked, edit outputs) else return proof_only(true)

  // The cause of the earlier extreme is still a candidate, and its effect is no milder.
  spec beam = Beam(question.bridge)
  spec few = Fleet(traffic, beam.length)
  spec many = Fleet(marked, beam.length)
  spec station = question.stations[question.index]
  prove is_extreme(beam, few, station, question.effect, question.sense, before)

  spec i = before.cause.vehicle

  // That vehicle's two trains differ only in their axles' floors.
  proof widening.marking_a_vehicle_marks_its_train(
    traffic.vehicles[i],
    marked.vehicles[i],
    traffic.step_length,
    beam.length,
    few.trains[i],
    many.trains[i],
  )
  proof widening.a_marked_train_is_covered(
    influence.line_for(beam, station, question.effect, question.sense),
    influence.peaks_for(beam, station),
    question.sense,
    few,
    before,
    many,
    after,
  )
  proof_only(not question.sense.is_worse(before.value, after.value))
}

// `is_just_off_a_tip` only gives a position, so this says that an axle there has no effect.
pub proof fn just_off_a_tip_adds_nothing(line: Line, position: F64, bridge: Bridge) {
  spec length = length_of(bridge.spans, bridge.spans.size)

  require 1e-30 <= length <= 1e40, line.is_zero_outside(length), is_just_off_a_tip(position, bridge)

  claim line.at(position) == 0.0

  is_beyond_the_margin(length)
}

// `length_of` shares its addition with the code, so this says that it really adds up the spans.
pub proof fn each_span_adds_its_length(spans: [Span], count: Int) {
  require 0 < count <= spans.size, every span in spans { 0.0 < span.length <= 1e30 }
  require length_of(spans, count) <= 1e40
  claim is_past(length_of(spans, count), length_of(spans, count - 1), spans[count - 1].length)
  claim distance_over(spans, count).is_close()
  decreases count

  joints_are_in_order(spans, count - 1, count)
  if count > 1 { each_span_adds_its_length(spans, count - 1) }
  distance_over(spans, count - 1).moves_on(spans[count - 1].length)
}

// `distance_between` shares its addition with the code, so this says that it really adds up the
// spacings. What rounding can do depends on how far the axle is from the placed one, and no more.
pub proof fn each_spacing_adds_its_length(spacings: [F64], placed: Int, index: Int) {
  require 0 <= placed <= spacings.size, 0 <= index <= spacings.size, index != placed
  require every spacing in spacings { 0.0 <= spacing <= 1e30 }

  spec nearer = if index > placed { index - 1 } else { index + 1 }
  spec start = distance_between(spacings, placed, nearer)
  spec end = distance_between(spacings, placed, index)

  require end.value <= 1e40

  claim is_past(end.value, start.value, spacings[min(index, nearer)]) and end.is_close()

  decreases (index - placed).abs()

  if nearer != placed { each_spacing_adds_its_length(spacings, placed, nearer) }
  start.moves_on(spacings[min(index, nearer)])
}

// `reaches` shares its formula with the code, so this says that the second axle gets there, closely
// enough to count as right on it. How long the rest of the vehicle is doesn't matter.
pub proof fn a_stretched_gap_reaches(
  vehicle: Vehicle,
  cause: Cause,
  index: Int,
  target: F64,
  step_length: F64,
  bridge_length: F64,
) {
  require is_good_vehicle(vehicle), reaches(vehicle, cause, index, target)
  require 1e-30 <= bridge_length <= 1e40
  require is_by_the_bridge(cause.position, bridge_length), is_by_the_bridge(target, bridge_length)
  require is_in_range(vehicle, cause.gap_length), cause.gap_length <= 2.0 * bridge_length

  spec offsets = vehicle.offsets()
  spec ahead = 0.0 - offset_from(vehicle.spacings, cause.axle - 1, index)

  require ahead.abs() <= 2.0 * bridge_length

  claim (axle_position(vehicle, offsets, index, cause, step_length, bridge_length) - target).abs()
    <= 1e-13 * bridge_length

  shortest = vehicle.spacings[vehicle.varying_gap - 1]
  wanted = if cause.is_backward { cause.position - target } else { target - cause.position }
  stretches_as_wanted(shortest, ahead, wanted, bridge_length)
  lands_near(
    cause.is_backward,
    cause.position,
    target,
    ahead - (cause.gap_length - shortest),
    bridge_length,
  )
}
