// Factors a symmetric tridiagonal matrix once, and then solves it for any number of right sides.

// The matrix as L * D * transpose(L), where L has ones on its diagonal.
pub type Factors {
  pivots: List<F64>,       // The diagonal of D.
  multipliers: List<F64>,  // The entry of L to the left of each row's one. The first is 0.
} where multipliers.size == pivots.size

// One row of the matrix. `left` is its entry before the diagonal, which the first row doesn't have.
pub data Row { left: F64, diagonal: F64 }

// The matrix has to be positive definite, since rows are never exchanged.
pub fn factor(rows: [Row]) -> Factors {
  claim result.size() == rows.size

  var pivots = List<F64>(), multipliers = List<F64>()
  for row in rows {
    multiplier = if pivots.last() is some(above) { row.left / above } else { 0.0 }
    pivots.push(row.diagonal - multiplier * row.left)
    multipliers.push(multiplier)
  }

  Factors { pivots, multipliers }
}

pub fn Factors.size(self) -> Size { @pivots.size }

// Replaces a right side with its solution.
pub fn Factors.solve(self, edit values: [F64]) {
  require values.size == @size()

  for i in 1..values.size { values[i] -= @multipliers[i] * values[i - 1] }
  for i in 0..values.size { values[i] /= @pivots[i] }
  for i in reverse 1..values.size { values[i - 1] -= @multipliers[i] * values[i] }
}
