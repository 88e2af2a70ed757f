import math

test "each offset is the sum of the spacings before it, to the last bit or two" (
  centimeters: List<u16>,
  repeats: u8,
) {
  var gaps = List<F64>()
  for _ in 0..=repeats % 32 { gaps.append(centimeters.map(gap => F64(gap) / 100.0)) }
  offsets = Vehicle { weights: List.filled(gaps.size + 1, 1.0), spacings: gaps }.offsets()
  expect offsets.size == gaps.size + 1

  var sum = math.ExactSum.new()
  for i, offset in offsets {
    if i > 0 { sum.add(gaps[i - 1]) }
    expect offset.is_near(sum.value(), 2.0 * F64.epsilon() * sum.value())
  }
}
