// An influence line, which gives the effect at one station of a unit load at any position.

part proofs/line

import ./cubic { Cubic }

// The part of a span from t = `from` to t = `to`, over which the line is one cubic.
pub data Piece {
  curve: Cubic = Cubic {},
  span_start: F64 = 0.0,
  span_length: F64 = 1.0,
  from: F64 = 0.0,
  to: F64 = 0.0,
} where span_length > 0.0, 0.0 <= from <= to

// A position that has been rounded to just outside the piece counts as its nearest end.
fn Piece.t_at(self, position: F64) -> F64 {
  min(max((position - @span_start) / @span_length, @from), @to)
}

fn Piece.at(self, position: F64) -> F64 { @curve.at(@t_at(position)) }

fn Piece.ceiling(self, low: F64, high: F64) -> F64 { @curve.ceiling(@t_at(low), @t_at(high)) }

// `pieces[i]` holds from `breaks[i - 1]` until just before `breaks[i]`. The first and last go on
// forever, and are the road on each side of the bridge.
pub data Line { pieces: List<Piece>, breaks: List<F64> }
  where pieces.size == breaks.size + 1, breaks.is_sorted()

fn Line.index_at(self, position: F64) -> Size { @breaks.partition_point(at => at <= position) }

pub fn Line.at(self, position: F64) -> F64 { @pieces[@index_at(position)].at(position) }

// Says that a load has no effect if it's off a bridge of this length, and not right on an end.
pub spec fn Line.is_zero_outside(self, length: F64) -> Bool {
  every position: F64 {
    if position < -(1e-12 * length) or position > length + 1e-12 * length { @at(position) == 0.0 }
  }
}

// Returns a number that `at` never exceeds from position `low` to `high`.
pub fn Line.ceiling(self, low: F64, high: F64) -> F64 {
  claim every position: F64 {
    if low <= position <= high { not @at(position) > result }
  }

  (first, last) = (@index_at(low), @index_at(high))
  var ceiling = -F64.infinity()
  for i in first..last + 1 { ceiling = max(ceiling, @pieces[i].ceiling(low, high)) }

  prove every position: F64 {
    if low <= position <= high { not @at(position) > ceiling }
  } by {
    @stays_under(low, position, high, ceiling)
  }

  ceiling
}

// Returns the effect of a unit spread load that covers just where the line is above 0.
pub fn Line.positive_area(self) -> F64 {
  claim not result < 0.0

  var area = 0.0
  for piece in @pieces {
    invariant not area < 0.0

    area += piece.span_length * piece.curve.positive_area(piece.from, piece.to)
  }

  area
}
