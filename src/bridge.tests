const plain = Span { length: 10.0, stiffness: 1.0 }

fn check(spans: [Span], supports: [Support]) { Bridge { spans, supports }.check() }

test "a bridge needs spans, and a support at each end of each" {
  expect check([], [:fixed]) fails :no_spans
  expect check([plain], [:fixed]) fails :wrong_support_count
  expect check([plain], [:pinned, :pinned, :pinned]) fails :wrong_support_count
}

test "supports are unstable exactly when a rigid beam could move on them" {
  supports = [each(Support.all), each(Support.all), each(Support.all), each(Support.all)]

  // A rigid beam can only move along a straight line. These drop it, or tip it about each joint.
  motions = [(1, 0), (0, 1), (-1, 1), (-2, 1), (-3, 1)]
  var can_move = false
  for (drop, slope) in motions {
    var is_held = false
    for joint, support in supports {
      if support != :free and drop + slope * joint != 0 { is_held = true }
      if support == :fixed and slope != 0 { is_held = true }
    }

    if not is_held { can_move = true }
  }

  if can_move {
    expect check([plain; 3], supports) fails :unstable
  } else {
    check([plain; 3], supports)
  }
}

test "a span with a bad number is named" {
  bad = each(0.0, -1.0, 1e-31, 1e31, F64.infinity(), F64.nan())
  span = each(Span { ..plain, length: bad }, Span { ..plain, stiffness: bad })
  expect check([plain, span], [:pinned, :pinned, :pinned]) fails :bad_span(1)
}

test "a span is refused only if positions can't resolve it" {
  supports: [Support; 3] = [:pinned, :free, :pinned]
  check([plain, Span { ..plain, length: 1.1e-8 }], supports)
  expect check([plain, Span { ..plain, length: 0.9e-8 }], supports) fails :span_too_short(1)
}
