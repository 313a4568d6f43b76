// Chow and Lin's formulas as they're printed, with whole matrices. It's slow, and is only here to
// check the real code, with which it must share nothing.

pub type Matrix = List<List<F64>>

fn matrix(rows: Size, columns: Size, cell: fn(Int, Int) -> F64) -> Matrix {
  List.filled_by(rows, i => List.filled_by(columns, j => cell(i, j)))
}

pub fn column(values: [F64]) -> Matrix { matrix(values.size, 1, (i, _) => values[i]) }
pub fn values(a: Matrix) -> List<F64> { a.map(row => row[0]) }
fn transposed(a: Matrix) -> Matrix { matrix(a[0].size, a.size, (i, j) => a[j][i]) }

pub fn times(a: Matrix, b: Matrix) -> Matrix {
  matrix(a.size, b[0].size, (i, j) => List.filled_by(b.size, k => a[i][k] * b[k][j]).sum())
}

// Gauss-Jordan elimination of a positive definite matrix. Returns its inverse and log determinant.
pub fn invert(a: Matrix) -> (Matrix, F64) {
  n = a.size
  var rows =
    matrix(n, 2 * n, (i, j) => if j < n { a[i][j] } else if j - n == i { 1.0 } else { 0.0 })
  var log_determinant = 0.0
  for i in 0..n {
    pivot = rows[i][i]
    log_determinant += pivot.ln()
    for j in 0..2 * n { rows[i][j] /= pivot }
    for other in 0..n {
      if other == i { continue }
      factor = rows[other][i]
      for j in 0..2 * n { rows[other][j] -= factor * rows[i][j] }
    }
  }

  (matrix(n, n, (i, j) => rows[i][n + j]), log_determinant)
}

// C, which adds months up into quarters.
fn aggregation(quarters: Size, months: Size) -> Matrix {
  matrix(quarters, months, (quarter, month) => if month / 3 == quarter { 1.0 } else { 0.0 })
}

// V C', where V is the correlation of the months.
pub fn cross_covariance(rho: F64, quarters: Size, months: Size) -> Matrix {
  v = matrix(months, months, (i, j) => rho.powi((i - j).abs()))
  times(v, transposed(aggregation(quarters, months)))
}

// C V C'.
pub fn covariance(rho: F64, quarters: Size) -> Matrix {
  times(aggregation(quarters, 3 * quarters), cross_covariance(rho, quarters, 3 * quarters))
}

// 1 - R² for the ordinary least squares fit of y to x, whose coefficients are (x' x)^-1 x' y.
pub fn unexplained_share(y: [F64], x: Matrix) -> F64 {
  b = times(invert(times(transposed(x), x)).0, times(transposed(x), column(y)))
  fitted = values(times(x, b))
  mean = y.sum() / F64(y.size)
  List.filled_by(y.size, i => (y[i] - fitted[i]).powi(2)).sum()
    / y.sum(value => (value - mean).powi(2))
}

pub data Answer { coefficients: List<F64>, estimates: List<F64>, log_likelihood: F64 }

// x has a row for each month. With X = C x and W = (C V C')^-1, the coefficients are
// b = (X' W X)^-1 X' W y, and the estimates are x b + V C' W (y - X b).
pub fn chow_lin(y: [F64], x: Matrix, rho: F64) -> Answer {
  quarterly = times(aggregation(y.size, x.size), x)
  (w, log_determinant) = invert(covariance(rho, y.size))
  weighted = times(transposed(quarterly), w)
  b = times(invert(times(weighted, quarterly)).0, times(weighted, column(y)))
  fitted = times(quarterly, b)
  u = matrix(y.size, 1, (i, _) => y[i] - fitted[i][0])
  explained = times(x, b)
  spread = times(cross_covariance(rho, y.size, x.size), times(w, u))
  variance = times(transposed(u), times(w, u))[0][0] / F64(y.size)
  Answer {
    coefficients: values(b),
    estimates: List.filled_by(x.size, i => explained[i][0] + spread[i][0]),
    log_likelihood: -F64(y.size) / 2.0 * variance.ln() - log_determinant / 2.0,
  }
}
