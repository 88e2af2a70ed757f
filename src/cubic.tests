expect straight(2.0, 6.0).at(0.25) == 3.0
expect straight(2.0, 6.0).plus(sag(8.0, 8.0)).times(3.0).at(0.5) == 15.0

test "a sag is 0 at both ends, and has the given curvature there" (start: i8, end: i8) {
  curve = sag(F64(start), F64(end))
  expect curve.at(0.0) == 0.0 and curve.at(1.0).is_near(0.0, 1e-12)

  // A cubic's second difference is exactly its second derivative.
  expect (curve.at(-1.0) - 2.0 * curve.at(0.0) + curve.at(1.0)).is_near(-F64(start), 1e-10)
  expect (curve.at(0.0) - 2.0 * curve.at(1.0) + curve.at(2.0)).is_near(-F64(end), 1e-10)
}
