// Why the effect of a row of axles stays under its ceiling.

part of axles

pub spec fn with_first(sum: F64, axles: [Axle], count: Int, line: Line, stance: Stance) -> F64 {
  decreases count

  if not 0 < count <= axles.size { return sum }
  axle = axles[count - 1]
  with_first(sum, axles, count - 1, line, stance)
    + axle.effect_at(line.at(stance.position_of(axle)))
}

spec fn ceiling_with_first(
  limit: F64,
  axles: [Axle],
  count: Int,
  line: Line,
  one: Stance,
  other: Stance,
) -> F64 {
  decreases count

  if not 0 < count <= axles.size { return limit }
  axle = axles[count - 1]
  ceiling_with_first(limit, axles, count - 1, line, one, other)
    + axle.effect_at(highest_under(axle, line, one, other))
}

spec fn Parts.ceiling_between(self, line: Line, one: Pose, other: Pose) -> F64 {
  front = ceiling_with_first(0.0, @front, @front.size, line, one.front, other.front)
  ceiling_with_first(front, @rear, @rear.size, line, one.rear, other.rear)
}

proof fn Parts.stay_under_ceiling(self, line: Line, pose: Pose, one: Pose, other: Pose) {
  require pose.is_between(one, other)
  claim not @axle_effect(line, pose) > @ceiling_between(line, one, other)

  stays_under_ceiling(0.0, 0.0, @front, @front.size, line, pose.front, one.front, other.front)
  sum = with_first(0.0, @front, @front.size, line, pose.front)
  limit = ceiling_with_first(0.0, @front, @front.size, line, one.front, other.front)
  stays_under_ceiling(sum, limit, @rear, @rear.size, line, pose.rear, one.rear, other.rear)
}

proof fn stays_under_ceiling(
  sum: F64,
  limit: F64,
  axles: [Axle],
  count: Int,
  line: Line,
  stance: Stance,
  one: Stance,
  other: Stance,
) {
  require not sum > limit, stance.is_between(one, other)
  claim not with_first(sum, axles, count, line, stance)
    > ceiling_with_first(limit, axles, count, line, one, other)
  decreases count

  if not 0 < count <= axles.size { return }
  stays_under_ceiling(sum, limit, axles, count - 1, line, stance, one, other)

  axle = axles[count - 1]
  (ordinate, highest) = (line.at(stance.position_of(axle)), highest_under(axle, line, one, other))
  stays_under_highest(axle, line, stance, one, other)
  axle.effect_keeps_order(ordinate, highest)
  sums_keep_order(
    with_first(sum, axles, count - 1, line, stance),
    axle.effect_at(ordinate),
    ceiling_with_first(limit, axles, count - 1, line, one, other),
    axle.effect_at(highest),
  )
}

proof fn Axle.effect_keeps_order(self, height: F64, limit: F64) {
  require not height > limit
  claim not @effect_at(height) > @effect_at(limit)

  // The weight keeps the two in order, and then so does the floor.
  scaling_keeps_order(@weight, height, limit)
}

proof fn stays_under_highest(axle: Axle, line: Line, stance: Stance, one: Stance, other: Stance) {
  require stance.is_between(one, other)
  claim not line.at(stance.position_of(axle)) > highest_under(axle, line, one, other)

  (behind, ahead) = if one.trails(stance) and stance.trails(other) {
    (one, other)
  } else {
    (other, one)
  }

  // The axle has passed where it was at one end.
  moves_one_way(axle, behind, stance)

  // It hasn't passed where it will be at the other.
  moves_one_way(axle, stance, ahead)
}

proof fn moves_one_way(axle: Axle, behind: Stance, ahead: Stance) {
  require behind.trails(ahead)

  spec start = behind.position_of(axle)
  spec end = ahead.position_of(axle)

  claim if behind.is_backward { start >= end } else { start <= end }

  near = (behind.lead - axle.offset) - behind.lag
  far = (ahead.lead - axle.offset) - ahead.lag
  prove behind.lead - axle.offset <= ahead.lead - axle.offset
  prove near <= (ahead.lead - axle.offset) - behind.lag
  prove (ahead.lead - axle.offset) - behind.lag <= far
  prove near <= far
  prove behind.origin - near >= behind.origin - far
  prove behind.origin + near <= behind.origin + far
}

pub proof fn a_higher_sum_stays_higher(
  low: F64,
  high: F64,
  axles: [Axle],
  count: Int,
  line: Line,
  stance: Stance,
) {
  require is_at_most(low, high)
  claim is_at_most(
    with_first(low, axles, count, line, stance),
    with_first(high, axles, count, line, stance),
  )
  decreases count

  if not 0 < count <= axles.size { return }
  a_higher_sum_stays_higher(low, high, axles, count - 1, line, stance)
  axle = axles[count - 1]
  adding_keeps_order(
    with_first(low, axles, count - 1, line, stance),
    with_first(high, axles, count - 1, line, stance),
    axle.effect_at(line.at(stance.position_of(axle))),
  )
}

pub proof fn adds_in_two_parts(axles: [Axle], split: Int, count: Int, line: Line, stance: Stance) {
  require 0 <= split <= axles.size, 0 <= count <= axles.size

  spec front = with_first(0.0, axles[..split], min(count, split), line, stance)

  claim identical(
    with_first(front, axles[split..], count - split, line, stance),
    with_first(0.0, axles, count, line, stance),
  )

  decreases count

  if count > 0 { adds_in_two_parts(axles, split, count - 1, line, stance) }
}

// Says that `marked` has the same axles as `axles`, but that any of them may have a floor of 0.
pub spec fn marks(marked: [Axle], axles: [Axle]) -> Bool {
  marked.size == axles.size and every i, axle in axles {
    identical(marked[i], axle) or identical(marked[i], Axle { ..axle, floor: 0.0 })
  }
}

pub proof fn marked_axles_add_no_less(
  low: F64,
  high: F64,
  axles: [Axle],
  marked: [Axle],
  count: Int,
  line: Line,
  stance: Stance,
) {
  require is_at_most(low, high), marks(marked, axles)
  claim is_at_most(
    with_first(low, axles, count, line, stance),
    with_first(high, marked, count, line, stance),
  )
  decreases count

  if not 0 < count <= axles.size { return }
  marked_axles_add_no_less(low, high, axles, marked, count - 1, line, stance)
  height = line.at(stance.position_of(axles[count - 1]))
  a_higher_term_keeps_order(
    with_first(low, axles, count - 1, line, stance),
    with_first(high, marked, count - 1, line, stance),
    axles[count - 1].effect_at(height),
    marked[count - 1].effect_at(height),
  )
}

proof fn a_higher_term_keeps_order(low: F64, high: F64, term: F64, raised: F64) {
  require is_at_most(low, high), identical(raised, term) or (term <= 0.0 and raised == 0.0)
  claim is_at_most(low + term, high + raised)

  adding_keeps_order(low, high, term)
}
