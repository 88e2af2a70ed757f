test "an empty system has an empty solution" {
  var values = List<F64>()
  factor([]).solve(edit values)
  expect values.is_empty()
}

test "solving undoes multiplying" (draws: List<(i8, u8, i8)>) {
  // Each diagonal outweighs the rest of its row, which makes the matrix positive definite.
  rows = draws.map(draw => Row { left: F64(draw.0), diagonal: 257.0 + F64(draw.1) })
  wanted = draws.map(draw => F64(draw.2))

  var values = List.filled_by(rows.size, i => rows[i].diagonal * wanted[i])
  for i in 1..rows.size {
    values[i] += rows[i].left * wanted[i - 1]
    values[i - 1] += rows[i].left * wanted[i]
  }

  factor(rows).solve(edit values)
  for i, value in values { expect value.is_near(wanted[i], 1e-10) }
}
