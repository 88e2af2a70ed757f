// A continuous beam, solved by the three-moment equations.
//
// The unknowns are the bending moments at the ends of the bays, and each equation says that the
// beam has no kink at one support. Bays that meet on a pinned support share an unknown, and those
// that meet on a fixed one don't. Unlike the stiffness method, this stays accurate when a short
// span adjoins a long one.

import ./bay { Bay, Segment }
import ./bridge { Bridge, Span }
import ./cubic { Cubic }
import ./problem { Problem }
import ./tridiagonal { Factors, Row }

// The moment at the bay's left end is unknown number `row`, and the one at its right end is the
// next.
pub data BayPart { bay_length: F64, row: Size, segment: Segment }

// An overhang holds the position of the support that it hangs from.
pub type Role = left_overhang(F64) | in_bay(BayPart) | right_overhang(F64)

// A span, and its place in the beam.
pub data Member { start: F64, length: F64, role: Role }

pub fn Member.end(self) -> F64 { @start + @length }

// An outermost support that's pinned. The moment there comes from the overhang alone, so its row
// is left out of the equations. `across` is its bay's flexibility from one end to the other.
data PinnedEnd { row: Size, inner_row: Size, across: F64 }

pub type Beam {
  pub readonly members: List<Member>,
  pub readonly length: F64,
  factors: Factors,
  left_end: PinnedEnd?,
  right_end: PinnedEnd?,
}

// Checks a bridge, and factors its equations.
pub fn Beam.new(bridge: Bridge) -> Beam fails Problem {
  bridge.check()

  var held = List<Size>()
  for joint, support in bridge.supports {
    if support != :free { held.push(joint) }
  }

  (first, last) = (held[0], held[held.size - 1])

  // `List.filled` would read a case's unused bytes, which a caller's Valgrind reports.
  left_root = bridge.position_of(first)
  var roles = List.filled_by(first, _ => Role.left_overhang(left_root))
  var rows = List<Row>()
  for i in 1..held.size {
    joint = held[i - 1]
    bay = Bay(bridge.spans[joint..held[i]])
    if bay.is_nearly_hinged() { fail :nearly_hinged(joint) }

    if i == 1 or bridge.supports[joint] == :fixed { rows.push(Row { left: 0.0, diagonal: 0.0 }) }
    row = rows.size - 1
    rows[row].diagonal += bay.flexibility.left
    rows.push(Row { left: bay.flexibility.across, diagonal: bay.flexibility.right })
    for segment in bay.segments {
      roles.push(:in_bay(BayPart { bay_length: bay.length, row, segment }))
    }
  }

  right_root = bridge.position_of(last)
  for _ in last..bridge.spans.size { roles.push(:right_overhang(right_root)) }

  // A stable beam with a pinned end has a bay, and so at least two rows.
  left_end = if bridge.supports[first] == :pinned { pinned_end(rows, 0, 1) } else { none }
  right_end = if bridge.supports[last] == :pinned {
    pinned_end(rows, rows.size - 1, rows.size - 2)
  } else {
    none
  }

  for end in [left_end, right_end] {
    if end is some(pinned) { rows[max(pinned.row, pinned.inner_row)].left = 0.0 }
  }

  Beam {
    members: lay_out(bridge.spans, roles),
    length: bridge.length(),
    factors: tridiagonal.factor(rows),
    left_end,
    right_end,
  }
}

fn pinned_end(rows: [Row], row: Size, inner_row: Size) -> PinnedEnd? {
  PinnedEnd { row, inner_row, across: rows[max(row, inner_row)].left }
}

fn lay_out(spans: [Span], roles: [Role]) -> List<Member> {
  var members = List<Member>(), start = 0.0
  for i, span in spans {
    members.push(Member { start, length: span.length, role: roles[i] })
    start += span.length
  }

  members
}

// Returns the influence line of `left` times the moment at a bay's left end plus `right` times the
// moment at its right end, as a cubic for each span.
//
// The equations are symmetric, so one solve with those weights serves for a load anywhere.
pub fn Beam.end_moment_line(self, row: Size, left: F64, right: F64) -> List<Cubic> {
  var weights = List.filled(@factors.size(), 0.0)
  (weights[row], weights[row + 1]) = (left, right)

  var solution = copy weights
  for end in [@left_end, @right_end] {
    if end is some(pinned) { solution[pinned.row] = 0.0 }
  }

  @factors.solve(edit solution)

  left_carry = carry_over(@left_end, weights, solution)
  right_carry = carry_over(@right_end, weights, solution)
  @members.map(member => match member.role {
    :left_overhang(root) =>
      cubic.straight(member.start - root, member.end() - root).times(left_carry)
    :right_overhang(root) =>
      cubic.straight(root - member.start, root - member.end()).times(right_carry)
    :in_bay(part) => {
      from_left = part.segment.left_shape.times(-solution[part.row])
      from_left.plus(part.segment.right_shape.times(-solution[part.row + 1]))
    }
  })
}

// Returns the effect of a unit moment that an overhang puts on its support. A fixed one absorbs it.
fn carry_over(end: PinnedEnd?, weights: [F64], solution: [F64]) -> F64 {
  pinned = end else return 0.0
  weights[pinned.row] - pinned.across * solution[pinned.inner_row]
}
