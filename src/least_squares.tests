import ./samples { is_close }

const ones: List<F64> = [1.0, 1.0, 1.0, 1.0]
const steps: List<F64> = [1.0, 2.0, 3.0, 4.0]

test "least squares fits a line" {
  solution = solve([ones, steps], [6.0, 5.0, 7.0, 10.0])
  expect is_close(solution.coefficients, [3.5, 1.4], 1e-12)
  expect is_close(solution.residuals, [1.1, -1.3, -0.7, 0.9], 1e-12)
}

test "columns that are nearly collinear keep their precision" {
  large = steps.map(step => 1e6 + step)
  squares = steps.map(step => 1e6 + step * step)
  target = List.filled_by(4, at => 5.0 + 2.0 * large[at] - 3.0 * squares[at])
  expect is_close(solve([ones, large, squares], target).coefficients, [5.0, 2.0, -3.0], 1e-3)
}

expect explains([ones], [0.0, 0.0, 0.0, 0.0])
expect explains([ones], [7.0, 7.0, 7.0, 7.0])
expect explains([ones, steps], [13.0, 16.0, 19.0, 22.0])
expect not explains([ones], [100_000.0, 100_000.0, 100_001.0, 100_000.0])
