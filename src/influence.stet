// Draws the influence line of one effect at one station.

import ./beam { BayPart, Beam, Member }
import ./cubic { Cubic }
import ./line { Line, Piece }
import ./margins { can_place_at, closeness, just_off }

// A section of the beam, `fraction` of the way along `spans[span]`. It's always inside that span,
// so 1 in one span and 0 in the next give the shear on each side of the support between them.
pub data Station { span: Int, fraction: F64 }

pub fn Station.is_within(self, span_count: Size) -> Bool {
  0 <= @span < span_count and 0.0 <= @fraction <= 1.0
}

// Returns the station's distance from the bridge's left end.
fn Station.position_on(self, beam: Beam) -> F64 {
  require @is_within(beam.members.size)
  claim 0.0 <= beam.members[@span].start <= result <= beam.members[@span].end <= beam.length

  home = beam.members[@span]
  min(home.start + @fraction * home.length, home.end)
}

// Returns the positions where the station's lines can jump or come to a point, which are its own
// and those of the free tips. A whole step may never put an axle there. A line drops to 0 beyond a
// tip, which is the worse side for an axle that relieves, so that's a peak too.
pub fn peaks_for(beam: Beam, station: Station) -> List<F64> {
  require station.is_within(beam.members.size)
  claim every peak in result { can_place_at(peak, beam.length) }

  beyond = just_off * beam.length
  on_tips = beam.free_tips.map(tip => if tip == :left { 0.0 } else { beam.length })
  off_tips = beam.free_tips.map(tip => if tip == :left { -beyond } else { beam.length + beyond })
  [station.position_on(beam)] + on_tips + off_tips
}

// A moment is positive if it sags the beam. Shear is positive if the forces to the left of the
// station add up to a push upward.
pub type Effect = moment | shear

// Which end of an effect's range is wanted.
pub type Sense = maximum | minimum

// Turns a value into one for which higher is worse, or back. Subtracting avoids making -0.
pub fn Sense.orient(self, value: F64) -> F64 {
  if self == :maximum { value } else { 0.0 - value }
}

pub spec fn Sense.is_worse(self, one: F64, other: F64) -> Bool {
  if self == :maximum { one > other } else { one < other }
}

pub proof fn Sense.orienting_keeps_order(self, value: F64, limit: F64) {
  require not value > limit
  claim not @is_worse(@orient(value), @orient(limit))
}

// Returns the influence line, turned over for a minimum, so that higher is always worse. A load
// that's right on the station counts as being on its worse side.
pub fn line_for(beam: Beam, station: Station, effect: Effect, sense: Sense) -> Line {
  require station.is_within(beam.members.size)
  claim never panics
  claim result.is_zero_outside(beam.length)

  position = station.position_on(beam)
  margin = closeness * beam.length
  sign = sense.orient(1.0)
  Sides { lefts, rights } = sides_of(beam, station, position, effect)

  prove 0.0 <= margin <= 1e40
  prove -margin <= position - margin <= position + margin <= beam.length + margin

  var pieces: List<Piece> = [Piece {}], breaks = List<F64>()
  for i, curve in lefts {
    invariant breaks.size == i and breaks.is_sorted()
    invariant identical(pieces[0], Piece {}) and (i == 0 or identical(breaks[0], -margin))
    invariant i == 0
      or (breaks[i - 1] <= beam.members[i - 1].start and breaks[i - 1] <= position - margin)

    member = beam.members[i]
    to = if i == station.span { station.fraction } else { 1.0 }
    breaks.push(if i == 0 { -margin } else { min(member.start, position - margin) })
    pieces.push(piece_of(member, curve.times(sign), 0.0, to))
  }

  just_left = sense.orient(lefts[station.span].at(station.fraction))
  just_right = sense.orient(rights[0].at(station.fraction))
  breaks.push(position - margin)
  pieces.push(Piece { curve: Cubic { constant: max(just_left, just_right) } })

  for i, curve in rights {
    invariant breaks.size > 0 and breaks.is_sorted()
    invariant identical(pieces[0], Piece {}) and identical(breaks[0], -margin)
    invariant breaks[breaks.size - 1] <= beam.length + margin
    invariant breaks[breaks.size - 1] <= position + margin
      or (i > 0 and breaks[breaks.size - 1] <= beam.members[station.span + i - 1].start)

    member = beam.members[station.span + i]
    from = if i == 0 { station.fraction } else { 0.0 }
    breaks.push(max(member.start, position + margin))
    pieces.push(piece_of(member, curve.times(sign), from, 1.0))
  }

  breaks.push(beam.length + margin)
  pieces.push(Piece {})
  line = Line { pieces, breaks }
  proof line.is_zero_on_the_road(beam.length)
  line
}

fn piece_of(member: Member, curve: Cubic, from: F64, to: F64) -> Piece {
  Piece { curve, span_start: member.start, span_length: member.length, from, to }
}

// The line's cubics for the spans up to the station, and for those from it on. The station's own
// span has one in each list.
data Sides { lefts: List<Cubic>, rights: List<Cubic> }

fn sides_of(beam: Beam, station: Station, position: F64, effect: Effect) -> Sides {
  require station.is_within(beam.members.size)
  claim result.lefts.size == station.span + 1
  claim result.rights.size == beam.members.size - station.span

  before = beam.members[..station.span + 1]
  after = beam.members[station.span..]

  // On an overhang, only a load between the station and the tip has any effect.
  match beam.members[station.span].role {
    :left_overhang(_) => Sides {
      lefts: before.map(member => hanging_left(member, position, effect)),
      rights: after.map(_ => Cubic {}),
    }
    :right_overhang(_) => Sides {
      lefts: before.map(_ => Cubic {}),
      rights: after.map(member => hanging_left(member, position, effect).times(-1.0)),
    }
    :in_bay(home) => sides_in_bay(beam, station, home, effect)
  }
}

// Returns the effect of a load that hangs to the left of `position`. One that hangs to the right
// has the same formula with the other sign.
fn hanging_left(member: Member, position: F64, effect: Effect) -> Cubic {
  match effect {
    :moment => cubic.straight(member.start - position, member.end - position)
    :shear => Cubic { constant: -1.0 }
  }
}

// In a bay, the effect is a mix of the two end moments, plus what it would be on simple supports.
fn sides_in_bay(beam: Beam, station: Station, home: BayPart, effect: Effect) -> Sides {
  require station.is_within(beam.members.size), home.row + 1 < beam.row_count()
  claim result.lefts.size == station.span + 1
  claim result.rights.size == beam.members.size - station.span

  at = home.segment.from + station.fraction * (home.segment.to - home.segment.from)
  (left, right) = match effect {
    :moment => (1.0 - at, at)
    :shear => (-1.0 / home.bay_length, 1.0 / home.bay_length)
  }

  var lefts = List<Cubic>(), rights = List<Cubic>()
  for i, curve in beam.end_moment_line(home.row, left, right) {
    invariant lefts.size == min(i, station.span + 1) and rights.size == max(i - station.span, 0)

    var simple_left = Cubic {}, simple_right = Cubic {}
    if beam.members[i].role is :in_bay(part) and part.row == home.row {
      (from, to) = (part.segment.from, part.segment.to)
      simple_left = cubic.straight(from, to).times(left * home.bay_length)
      simple_right = cubic.straight(1.0 - from, 1.0 - to).times(right * home.bay_length)
    }

    if i <= station.span { lefts.push(curve.plus(simple_left)) }
    if i >= station.span { rights.push(curve.plus(simple_right)) }
  }

  Sides { lefts, rights }
}
