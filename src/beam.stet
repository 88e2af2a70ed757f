// A continuous beam, solved by the three-moment equations.
//
// The unknowns are the bending moments at the ends of the bays, and each equation says that the
// beam has no kink at one support. Bays that meet on a pinned support share an unknown, and those
// that meet on a fixed one don't. Unlike the stiffness method, this stays accurate when a short
// span adjoins a long one.

import ./bay { Bay, Segment }
import ./bridge { Bridge, End, Span, Support, distance_over, joints_are_in_order, length_of }
import ./cubic { Cubic }
import ./distance { Distance }
import ./problem { Problem }
import ./refusals { bridge_has, is_good_bridge }
import ./tridiagonal { Factors, Row }

// The moment at the bay's left end is unknown number `row`, and the one at its right end is the
// next.
pub data BayPart { bay_length: F64, row: Size, segment: Segment }

// An overhang holds the position of the support that it hangs from.
pub type Role = left_overhang(F64) | in_bay(BayPart) | right_overhang(F64)

// A span, and its place in the beam. `start` and `end` are rounded, so the gap between them can
// differ a little from `length`.
pub data Member { start: F64, end: F64, length: F64, role: Role }

// An outermost support that's pinned. The moment there comes from the overhang alone, so its row
// is left out of the equations. `across` is its bay's flexibility from one end to the other.
data PinnedEnd { row: Size, inner_row: Size, across: F64 }

pub type Beam {
  pub readonly members: List<Member>,
  pub readonly length: F64,
  pub readonly free_tips: List<End>,
  factors: Factors,
  left_end: PinnedEnd?,
  right_end: PinnedEnd?,
}
  claim is_laid_out(@members, @length)
  claim every member in @members { member.role.fits(@factors.size()) }
  claim end_fits(@left_end, @factors.size()) and end_fits(@right_end, @factors.size())

// Says that the members go from left to right, within a finite length.
pub spec fn is_laid_out(members: [Member], length: F64) -> Bool {
  0.0 <= length <= 1e40
    and (every member in members {
      0.0 < member.length <= 1e30 and 0.0 <= member.start <= member.end <= length
    })
    and every i in 1..members.size { members[i - 1].start <= members[i].start }
}

spec fn Role.fits(self, row_count: Int) -> Bool {
  if self is :in_bay(part) { part.row + 1 < row_count } else { true }
}

spec fn end_fits(end: PinnedEnd?, row_count: Int) -> Bool {
  if end is some(pinned) { pinned.row < row_count and pinned.inner_row < row_count } else { true }
}

// Checks a bridge, and factors its equations.
pub fn Beam.new(bridge: Bridge) -> Beam fails Problem {
  claim never panics
  claim if fails problem { bridge_has(bridge, problem) }
  claim if succeeds {
    is_good_bridge(bridge)
      and result.length >= 1e-30
      and result.members.size == bridge.spans.size
      and identical(result.length, length_of(bridge.spans, bridge.spans.size))
      and identical(result.free_tips, bridge.free_tips())
      and every i, member in result.members {
        identical(member.start, length_of(bridge.spans, i))
          and identical(member.end, length_of(bridge.spans, i + 1))
          and identical(member.length, bridge.spans[i].length)
      }
  }

  bridge.check()

  held = held_joints(bridge.supports)
  (first, last) = (held[0], held[held.size - 1])

  // `List.filled` would read a case's unused bytes, which a caller's Valgrind reports.
  left_root = bridge.position_of(first)
  var roles = List.filled_by(first, _ => Role.left_overhang(left_root))
  var rows = List<Row>()
  for i in 1..held.size {
    invariant roles.size == held[i - 1] and rows.size <= 2 * (i - 1) and (i == 1 or rows.size >= 2)
    invariant every role in roles { role.fits(rows.size) }

    joint = held[i - 1]
    bay = Bay(bridge.spans[joint..held[i]])
    if bay.is_nearly_hinged() { fail :nearly_hinged(joint) }

    if i == 1 or bridge.supports[joint] == :fixed { rows.push(Row { left: 0.0, diagonal: 0.0 }) }
    row = rows.size - 1
    rows[row].diagonal += bay.flexibility.left
    rows.push(Row { left: bay.flexibility.across, diagonal: bay.flexibility.right })
    for segment in bay.segments {
      roles.push(:in_bay(BayPart { bay_length: bay.length, row, segment }))
    }
  }

  right_root = bridge.position_of(last)
  for _ in last..bridge.spans.size { roles.push(:right_overhang(right_root)) }

  // A stable beam with a pinned end has a bay, and so at least two rows.
  left_end = if bridge.supports[first] == :pinned { pinned_end(rows, 0, 1) } else { none }
  right_end = if bridge.supports[last] == :pinned {
    pinned_end(rows, rows.size - 1, rows.size - 2)
  } else {
    none
  }

  for end in [left_end, right_end] {
    if end is some(pinned) { rows[max(pinned.row, pinned.inner_row)].left = 0.0 }
  }

  members = lay_out(bridge.spans, roles)
  proof joints_are_in_order(bridge.spans, 1, bridge.spans.size)
  prove every i, member in members {
    0.0 <= member.start <= member.end <= length_of(bridge.spans, members.size)
  } by {
    joints_are_in_order(bridge.spans, i, i + 1)
    joints_are_in_order(bridge.spans, i + 1, members.size)
  }

  Beam {
    members,
    length: bridge.length(),
    free_tips: bridge.free_tips(),
    factors: tridiagonal.factor(rows),
    left_end,
    right_end,
  }
}

// Returns the joints whose supports aren't free.
fn held_joints(supports: [Support]) -> List<Size> {
  claim every joint in result { joint < supports.size and supports[joint] != :free }
  claim every i in 1..result.size { result[i - 1] < result[i] }
  claim every joint, support in supports { support == :free or result.has(joint) }

  var held = List<Size>()
  for joint, support in supports {
    if support != :free { held.push(joint) }
  }

  held
}

fn pinned_end(rows: [Row], row: Size, inner_row: Size) -> PinnedEnd? {
  PinnedEnd { row, inner_row, across: rows[max(row, inner_row)].left }
}

fn lay_out(spans: [Span], roles: [Role]) -> List<Member> {
  require roles.size == spans.size
  claim result.size == spans.size
  claim every i, member in result {
    identical(member, Member {
      start: length_of(spans, i),
      end: length_of(spans, i + 1),
      length: spans[i].length,
      role: roles[i],
    })
  }

  var members = List<Member>(), start = Distance {}
  for i, span in spans {
    invariant identical(start, distance_over(spans, i))

    end = start.plus(span.length)
    members.push(Member { start: start.value, end: end.value, length: span.length, role: roles[i] })
    start = end
  }

  members
}

pub fn Beam.row_count(self) -> Size { @factors.size() }

// Returns the influence line of `left` times the moment at a bay's left end plus `right` times the
// moment at its right end, as a cubic for each span.
//
// The equations are symmetric, so one solve with those weights serves for a load anywhere.
pub fn Beam.end_moment_line(self, row: Size, left: F64, right: F64) -> List<Cubic> {
  require row + 1 < @row_count()
  claim never panics
  claim result.size == @members.size

  var weights = List.filled(@row_count(), 0.0)
  (weights[row], weights[row + 1]) = (left, right)

  var solution = copy weights
  for end in [@left_end, @right_end] {
    if end is some(pinned) { solution[pinned.row] = 0.0 }
  }

  @factors.solve(edit solution)

  left_carry = carry_over(@left_end, weights, solution)
  right_carry = carry_over(@right_end, weights, solution)
  @members.map(member => match member.role {
    :left_overhang(root) => cubic.straight(member.start - root, member.end - root).times(left_carry)
    :right_overhang(root) =>
      cubic.straight(root - member.start, root - member.end).times(right_carry)
    :in_bay(part) => {
      from_left = part.segment.left_shape.times(-solution[part.row])
      from_left.plus(part.segment.right_shape.times(-solution[part.row + 1]))
    }
  })
}

// Returns the effect of a unit moment that an overhang puts on its support. A fixed one absorbs it.
fn carry_over(end: PinnedEnd?, weights: [F64], solution: [F64]) -> F64 {
  pinned = end else return 0.0
  weights[pinned.row] - pinned.across * solution[pinned.inner_row]
}
