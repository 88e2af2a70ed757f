// Why a cubic stays under its ceiling.

part of cubic

pub proof fn Cubic.stays_under_ceiling(self, from: F64, t: F64, to: F64) {
  require not from < 0.0, not t < 0.0, not from > t, not t > to
  claim not @at(t) > @ceiling(from, to)

  inner = @square + highest_product(from, to, @cube)
  middle = @linear + highest_product(from, to, inner)
  term_keeps_order(from, t, to, @square, @cube, @cube)
  term_keeps_order(from, t, to, @linear, @square + t * @cube, inner)
  term_keeps_order(from, t, to, @constant, @linear + t * (@square + t * @cube), middle)
}

proof fn term_keeps_order(from: F64, t: F64, to: F64, term: F64, factor: F64, limit: F64) {
  require not from < 0.0, not t < 0.0, not from > t, not t > to, not factor > limit
  claim not term + t * factor > term + highest_product(from, to, limit)

  prove not t * factor > t * limit
  prove not t * limit > highest_product(from, to, limit)
  prove not t * factor > highest_product(from, to, limit)

  sums_keep_order(term, t * factor, term, highest_product(from, to, limit))
}
