// Why an influence line stays under its ceiling, and is 0 off the bridge.

part of line

proof fn Piece.stays_under_ceiling(self, low: F64, position: F64, high: F64) {
  require low <= position <= high
  claim not @at(position) > @ceiling(low, high)

  @t_keeps_order(low, position)
  @t_keeps_order(position, high)
  @curve.stays_under_ceiling(@t_at(low), @t_at(position), @t_at(high))
}

proof fn Piece.t_keeps_order(self, low: F64, high: F64) {
  require low <= high
  claim not @t_at(low) > @t_at(high)

  prove not low - @span_start > high - @span_start
  prove not (low - @span_start) / @span_length > (high - @span_start) / @span_length
}

proof fn Line.stays_under(self, low: F64, position: F64, high: F64, ceiling: F64) {
  require low <= position <= high
  require every i in @index_at(low)..@index_at(high) + 1 {
    @pieces[i].ceiling(low, high) <= ceiling or ceiling.is_nan()
  }

  claim not @at(position) > ceiling

  // The pieces are in the same order as the positions.
  @index_keeps_order(low, position)

  // So the position's piece is one of those that the ceiling covers.
  @index_keeps_order(position, high)
  @pieces[@index_at(position)].stays_under_ceiling(low, position, high)
}

proof fn Line.index_keeps_order(self, low: F64, high: F64) {
  require low <= high
  claim @index_at(low) <= @index_at(high)
}

pub proof fn Line.is_zero_on_the_road(self, length: F64) {
  require 0.0 <= length <= 1e40, @breaks.size > 0
  require identical(@pieces[0], Piece {}), identical(@breaks[0], -(1e-12 * length))
  require identical(@pieces[@breaks.size], Piece {})
  require identical(@breaks[@breaks.size - 1], length + 1e-12 * length)
  claim @is_zero_outside(length)
}
