// Chow-Lin's model of the spending that the indicators don't explain. Two months that are k apart
// have a correlation of rho^k, and only each quarter's sum is seen.
//
// The textbook inverts the covariance matrix of those sums, which takes cubic time. But once rho^3
// times each quarter is taken from the next, only neighbors are still correlated. Their covariance
// is tridiagonal, so everything here takes linear time.

// The correlation between one month and the next.
pub type Rho = Decimal(3) where 0 <= it <= 0.999, "must be from 0 to 0.999"

pub type Noise {
  rho: F64,
  // The Cholesky factor of that tridiagonal matrix. below[q] is to the left of diagonal[q].
  diagonal: List<F64>,
  below: List<F64>,
}

pub fn Noise.new(correlation: Rho, quarters: Size) -> Noise {
  rho = F64(correlation.units) / 1000.0
  carry = rho.powi(3)

  // A quarter's variance, and its covariance with the next, before the subtraction and after it.
  variance = 3.0 + 4.0 * rho + 2.0 * rho * rho
  covariance = rho * (1.0 + rho + rho * rho).powi(2)
  filtered_variance = (1.0 + carry * carry) * variance - 2.0 * carry * covariance
  filtered_covariance = covariance - carry * variance

  var diagonal = List.filled(quarters, variance.sqrt()), below = List.filled(quarters, 0.0)
  for at in 1..quarters {
    below[at] = filtered_covariance / diagonal[at - 1]
    diagonal[at] = (filtered_variance - below[at] * below[at]).sqrt()
  }

  Noise { rho, diagonal, below }
}

// The logarithm of the determinant of the quarters' covariance matrix.
pub fn Noise.log_determinant(self) -> F64 { 2.0 * @diagonal.sum(value => value.ln()) }

// Transforms a quarterly series so that its noise is uncorrelated, as least squares assumes.
pub fn Noise.whiten(self, quarterly: [F64]) -> List<F64> {
  require quarterly.size == @diagonal.size

  carry = @rho.powi(3)
  var whitened = List<F64>(), previous = 0.0, previous_whitened = 0.0
  for at, value in quarterly {
    previous_whitened = (value - carry * previous - @below[at] * previous_whitened) / @diagonal[at]
    previous = value
    whitened.push(previous_whitened)
  }

  whitened
}

// Given the whitened residuals of the quarters, returns the likeliest residual of each month. A
// quarter's three add up to its own, and after the last quarter they fade by rho each month.
pub fn Noise.spread(self, whitened: [F64], months: Size) -> List<F64> {
  require whitened.size == @diagonal.size and months >= 3 * whitened.size

  // The transpose of `whiten`, with each quarter's result repeated for its months.
  carry = @rho.powi(3)
  var weights = List.filled(months, 0.0), next = 0.0, next_below = 0.0
  for at, residual in reverse whitened {
    solved = (residual - next_below * next) / @diagonal[at]
    for month in 3 * at..3 * at + 3 { weights[month] = solved - carry * next }
    next = solved
    next_below = @below[at]
  }

  // Each month gets rho^k of a weight that's k months away, first from the past and then the
  // future.
  var monthly = List<F64>(), past = 0.0, future = 0.0
  for weight in weights {
    past = weight + @rho * past
    monthly.push(past)
  }

  for at, weight in reverse weights {
    monthly[at] += future
    future = @rho * (weight + future)
  }

  monthly
}
