// Weighted linear least squares for `n` unknowns, by the normal equations. That's accurate enough
// for a few unknowns whose inputs are all near 1 in size.

// The sums over the equations so far. The last column of `sums` is the right-hand side.
pub type Problem<n> { sums: [[F64; n + 1]; n] }

pub fn Problem.new<n>() -> Problem<n> { Problem { sums: [[0.0; n + 1]; n] } }

// Asks that `inputs`, multiplied by the unknowns and added up, come close to `target`.
pub fn Problem.add(edit self, inputs: [F64; n], target: F64, weight: F64) {
  for row in 0..n {
    for column in 0..n { @sums[row][column] += weight * inputs[row] * inputs[column] }
    @sums[row][n] += weight * inputs[row] * target
  }
}

// Returns none if the equations don't determine every unknown.
pub fn Problem.solve(self) -> [F64; n]? {
  // The matrix is symmetric and positive, so elimination needs no search for pivots.
  var rows = @sums
  for step in 0..n {
    pivot = rows[step]
    if not (pivot[step] > 1e-9 * @sums[step][step]) { return none }
    for row in 0..n {
      if row == step { continue }
      factor = rows[row][step] / pivot[step]
      for column in step..=n { rows[row][column] -= factor * pivot[column] }
    }
  }

  var unknowns = [0.0; n]
  for row in 0..n { unknowns[row] = rows[row][n] / rows[row][row] }
  unknowns
}
