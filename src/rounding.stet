// Lemmas that rounding never swaps the order of two results.
//
// Here and in the claims that use them, "a doesn't exceed b" is written `not a > b`. Unlike
// `a <= b`, that also holds of a NaN, so no proof has to rule one out.

pub proof fn sums_keep_order(a: F64, b: F64, a_limit: F64, b_limit: F64) {
  require not a > a_limit, not b > b_limit
  claim not a + b > a_limit + b_limit

  // Raise one term at a time.
  prove not a + b > a_limit + b

  // Then the other.
  prove not a_limit + b > a_limit + b_limit
}

pub proof fn scaling_keeps_order(weight: F64, a: F64, limit: F64) {
  require weight >= 0.0, not a > limit
  claim not weight * a > weight * limit
}

// Says that `a` doesn't exceed `b`, counting a NaN as the lowest of all. Unlike `not a > b`, this
// passes on a limit of `b`'s to `a`.
pub spec fn is_at_most(a: F64, b: F64) -> Bool { a <= b or not a > -F64.infinity() }

pub proof fn adding_keeps_order(a: F64, b: F64, term: F64) {
  require is_at_most(a, b)
  claim is_at_most(a + term, b + term)
}
