// Ordinary least squares by modified Gram-Schmidt. It avoids the normal equations, which would
// square the condition number, and tourism indicators are close to collinear.

fn dot(left: [F64], right: [F64]) -> F64 {
  require left.size == right.size

  var sum = 0.0
  for at, value in left { sum += value * right[at] }
  sum
}

pub fn sum_of_squares(values: [F64]) -> F64 { dot(values, values) }

// A vector as a weight for each vector of an orthonormal basis, and the part that's left over.
data Projection { weights: List<F64>, residuals: List<F64> }

fn project(values: [F64], basis: [List<F64>]) -> Projection {
  var weights = List<F64>(), residuals = copy values
  for direction in basis {
    weight = dot(direction, residuals)
    for at, value in direction { residuals[at] -= weight * value }
    weights.push(weight)
  }

  Projection { weights, residuals }
}

pub data Solution { coefficients: List<F64>, residuals: List<F64> }

// The columns have to be independent, which `explains` can tell.
pub fn solve(columns: [List<F64>], target: [F64]) -> Solution {
  // Column j is the sum of basis[i] * triangle[j][i], for i up to j.
  var basis = List<List<F64>>(), triangle = List<List<F64>>()
  for column in columns {
    part = project(column, basis)
    length = sum_of_squares(part.residuals).sqrt()
    basis.push(part.residuals.map(value => value / length))
    triangle.push(part.weights + [length])
  }

  Projection { weights, residuals } = project(target, basis)
  var coefficients = copy weights
  for j in reverse 0..columns.size {
    coefficients[j] /= triangle[j][j]
    for i in 0..j { coefficients[i] -= triangle[j][i] * coefficients[j] }
  }

  Solution { coefficients, residuals }
}

// What's left of a vector counts as nothing below this share of its length. R's lm uses the same.
const negligible_share = 1e-7

// Returns true if the target is a combination of the columns, apart from rounding.
pub fn explains(columns: [List<F64>], target: [F64]) -> Bool {
  unexplained = sum_of_squares(solve(columns, target).residuals)
  unexplained <= negligible_share * negligible_share * sum_of_squares(target)
}
