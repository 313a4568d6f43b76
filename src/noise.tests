import ./samples { is_close }
import ./textbook

fn spread(rho: Rho, quarterly: [F64], months: Size) -> List<F64> {
  noise = Noise(rho, quarterly.size)
  noise.spread(noise.whiten(quarterly), months)
}

test "with no correlation, each quarter is spread evenly" {
  expect is_close(spread(0, [3.0, -6.0], 7), [1.0, 1.0, 1.0, -2.0, -2.0, -2.0, 0.0], 1e-12)
}

test "with a high correlation, a step between quarters becomes a ramp" {
  // These were worked out separately, in exact fractions.
  expected = [-6.3048, -1.7465, 8.0513, 23.1975, 32.0613, 34.7412, 31.2671, 28.1404]
  expect is_close(spread(0.9, [0.0, 90.0], 8), expected, 1e-4)
}

type Few = Int where 0 <= it <= 5

test "the spread residuals and the determinant match the textbook's" (
  rho: Rho,
  residuals: [i8; 7],
  size: Few,
  later: Few,
) {
  quarterly = residuals[..size + 1].map(residual => F64(residual))
  months = 3 * quarterly.size + later
  correlation = F64(rho.units) / 1000.0
  (inverse, log_determinant) = textbook.invert(textbook.covariance(correlation, quarterly.size))
  weights = textbook.times(inverse, textbook.column(quarterly))
  expected = textbook.times(textbook.cross_covariance(correlation, quarterly.size, months), weights)
  expect is_close(spread(rho, quarterly, months), textbook.values(expected), 1e-8)
  expect is_close([Noise(rho, quarterly.size).log_determinant()], [log_determinant], 1e-9)
}
