test "the last length is the longest, or else the first that's longer than the bridge" {
  expect Gap(6.0, 7.25, 0.5, 20.0).last == 7.25
  expect Gap(6.0, 6.0, 0.5, 20.0).last == 6.0
  expect Gap(6.0, 20.25, 0.5, 20.0).last == 20.25
  expect Gap(6.0, each(20.5, 20.75, 1e30, F64.infinity()), 0.5, 20.0).last == 20.5
  expect Gap(21.0, F64.infinity(), 0.5, 20.0).last == 21.0
}

test "a length that only rounding makes longer than the bridge isn't the last" {
  gap = Gap(4.3, F64.infinity(), 0.1, 9.1)
  expect gap.after(48) > 9.1 and gap.last == gap.after(49)
}

data WholeLengthDraw { shortest: u16, step_length: Int, steps: Int }
  where 1 <= step_length <= 9_999, 0 <= steps <= 1_000_000_000

test "a whole length gives back its steps, and so does any length short of the next" (
  draw: WholeLengthDraw,
) {
  gap = Gap(F64(draw.shortest) / 100.0, F64.infinity(), F64(draw.step_length) / 1e6, 1.0)
  next = gap.after(draw.steps + 1)
  expect gap.steps_within(gap.after(draw.steps)) == draw.steps
  expect gap.steps_within(F64.from_bits(next.bits() - 1)) == draw.steps
}
