test "a uniform bay bends as the textbooks say, however it's cut into spans" {
  lengths: List<F64> = each([12.0], [6.0, 6.0], [1.0, 5.0, 0.001, 5.999])
  bay = Bay(lengths.map(length => Span { length, stiffness: 2.0 }))
  expect bay.flexibility.left.is_near(2.0, 1e-12)    // L / 3 EI
  expect bay.flexibility.across.is_near(1.0, 1e-12)  // L / 6 EI
  expect bay.flexibility.right.is_near(2.0, 1e-12)

  t = each(0.0, 0.3, 1.0)
  for segment in bay.segments {
    x = segment.from + t * (segment.to - segment.from)
    expect segment.right_shape.at(t).is_near(12.0 * x * (1.0 - x * x), 1e-12)
    expect segment.left_shape.at(t).is_near(12.0 * x * (1.0 - x) * (2.0 - x), 1e-12)
  }
}

test "a rigid half adds nothing to the flexibility" {
  bay = Bay([Span { length: 12.0, stiffness: 1.0 }, Span { length: 12.0, stiffness: 1e30 }])
  expect bay.flexibility.left.is_near(7.0, 1e-12)
  expect bay.flexibility.across.is_near(2.0, 1e-12)
  expect bay.flexibility.right.is_near(1.0, 1e-12)
}

fn is_hinged_by(length: F64, stiffness: F64) -> Bool {
  girder = Span { length: 10.0, stiffness: 1.0 }
  Bay([girder, Span { length, stiffness }, girder]).is_nearly_hinged()
}

test "only a span that's both tiny and limp counts as a hinge" {
  expect is_hinged_by(1e-4, 1e-20)
  expect not is_hinged_by(1e-4, 1e-9) and not is_hinged_by(0.1, 1e-30)
}
