import ./bridge { Support }

const uniform = Span { length: 16.0, stiffness: 3.0 }

// Returns the moment at the right end of the first bay, under a unit load in the middle of each
// span.
fn first_bay_moments(supports: [Support]) -> List<F64> {
  beam = Beam(Bridge { spans: List.filled(supports.size - 1, uniform), supports })
  beam.end_moment_line(0, 0.0, 1.0).map(curve => curve.at(0.5).round_to(10))
}

test "support moments match the textbook formulas" {
  expect first_bay_moments([:pinned, :pinned]) == [0.0]
  expect first_bay_moments([:fixed, :fixed]) == [-2.0]                   // L / 8
  expect first_bay_moments([:pinned, :fixed]) == [-3.0]                  // 3 L / 16
  expect first_bay_moments([:pinned, :pinned, :pinned]) == [-1.5, -1.5]  // 3 L / 32
  expect first_bay_moments([:pinned, :pinned, :pinned, :pinned]) == [-1.6, -1.2, 0.4]
}

test "an overhang's moment passes over a pinned support, but not a fixed one" {
  expect first_bay_moments([:pinned, :pinned, :free]) == [0.0, -8.0]
  expect first_bay_moments([:free, :pinned, :fixed]) == [4.0, -3.0]
  expect first_bay_moments([:free, :fixed, :fixed, :free]) == [0.0, -2.0, 0.0]
}

test "a fixed support keeps its two bays apart" {
  expect first_bay_moments([:pinned, :fixed, :pinned]) == [-3.0, 0.0]
}

test "a bay that's nearly hinged is refused, by its first span" {
  spans = [uniform, uniform, Span { length: 1e-4, stiffness: 1e-20 }, uniform]
  supports: [Support; 5] = [:pinned, :fixed, :free, :free, :fixed]
  expect Beam(Bridge { spans, supports }) fails :nearly_hinged(1)
}
