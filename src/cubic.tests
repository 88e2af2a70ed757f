expect straight(2.0, 6.0).at(0.25) == 3.0
expect straight(2.0, 6.0).plus(sag(8.0, 8.0)).times(3.0).at(0.5) == 15.0

test "a sag is 0 at both ends, and has the given curvature there" (start: i8, end: i8) {
  curve = sag(F64(start), F64(end))
  expect curve.at(0.0) == 0.0 and curve.at(1.0).is_near(0.0, 1e-12)

  // A cubic's second difference is exactly its second derivative.
  expect (curve.at(-1.0) - 2.0 * curve.at(0.0) + curve.at(1.0)).is_near(-F64(start), 1e-10)
  expect (curve.at(0.0) - 2.0 * curve.at(1.0) + curve.at(2.0)).is_near(-F64(end), 1e-10)
}

test "the positive area of a flat, straight or square curve" {
  expect Cubic {}.positive_area(0.0, 1.0) == 0.0
  expect Cubic { constant: -1.0 }.positive_area(0.0, 1.0) == 0.0
  expect Cubic { constant: 3.0 }.positive_area(0.5, 0.5) == 0.0
  expect straight(-1.0, 3.0).positive_area(0.0, 1.0).is_near(1.125, 1e-15)
  expect sag(12.0, 12.0).positive_area(0.0, 1.0).is_near(1.0, 1e-15)
}

test "a curve that crosses three times has both of its positive parts counted" {
  // (4 t - 1) (4 t - 2) (4 t - 3)
  curve = Cubic { constant: -6.0, linear: 44.0, square: -96.0, cube: 64.0 }
  expect curve.positive_area(0.0, 1.0).is_near(0.625, 1e-14)
  expect curve.times(-1.0).positive_area(0.0, 1.0).is_near(0.625, 1e-14)
}

test "the positive area is that of many thin strips" (terms: [i8; 4], cuts: [u8; 2]) {
  curve =
    straight(F64(terms[0]) / 16.0, F64(terms[1]) / 16.0).plus(sag(F64(terms[2]), F64(terms[3])))
  (from, to) = (F64(min(cuts[0], cuts[1])) / 255.0, F64(max(cuts[0], cuts[1])) / 255.0)
  width = (to - from) / 2000.0
  var strips = 0.0
  for i in 0..2000 {
    strips += width * max(curve.at(from + (F64(i) + 0.5) * width), 0.0)
  }

  expect curve.positive_area(from, to).is_near(strips, 1e-5)
}
