// Whether an indicator says anything that others don't. It's worked out in whole numbers, so that
// rounding can't move a case across the limit.
import big { Integer }

// An indicator has to have more than one part in this many of its variation to itself.
const parts = 10_000

fn dot(left: [Integer], right: [Integer]) -> Integer {
  require left.size == right.size

  var sum = Integer.from_int(0)
  for at, value in left { sum = sum.add(value.mul(right[at])) }
  sum
}

// The determinant of these rows and columns of the matrix. There are at most four of each.
fn minor(matrix: [List<Integer>], rows: [Int], columns: [Int]) -> Integer {
  row = rows.first() else return Integer.from_int(1)
  var sum = Integer.from_int(0)
  for at, column in columns {
    rest = minor(matrix, rows[1..], columns.filter(other => other != column))
    term = matrix[row][column].mul(rest)
    sum = if at % 2 == 0 { sum.add(term) } else { sum.sub(term) }
  }

  sum
}

data Fraction { numerator: Integer, denominator: Integer }

// The sum of the squared residuals, when the last series is fitted to the first `count` by ordinary
// least squares. That's the determinant of their dot products with it, over the one without it.
fn squared_residuals(products: [List<Integer>], count: Size) -> Fraction {
  fitted_to = List.filled_by(count, at => Int(at))
  with_last = fitted_to + [products.size - 1]
  Fraction {
    numerator: minor(products, with_last, with_last),
    denominator: minor(products, fitted_to, fitted_to),
  }
}

// Whether a constant and the kept series leave at most 1/10,000 of the candidate's variation about
// its mean. None of the kept series may be redundant itself.
pub fn is_redundant(candidate: [Integer], kept: [List<Integer>]) -> Bool {
  var series: List<List<Integer>> = [List.filled(candidate.size, Integer.from_int(1))]
  series.extend(kept)
  series.push(candidate)
  products = series.map(left => series.map(right => dot(left, right)))
  unexplained = squared_residuals(products, 1 + kept.size)
  variation = squared_residuals(products, 1)
  scaled = unexplained.numerator.mul_int(parts).mul(variation.denominator)
  scaled.compare(variation.numerator.mul(unexplained.denominator)) <= 0
}
