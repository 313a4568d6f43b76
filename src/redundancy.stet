// Whether an indicator tells the regression anything that the columns before it don't.
import big { Integer }
import ./history { Activity, Count, History }
import ./least_squares

// The quarterly sums of a monthly count. The regression uses `rounded`, which is added up in
// floats. Past 2^53 that isn't the same as rounding `exact`, so neither is made from the other.
pub type Column { pub readonly rounded: List<F64>, exact: List<i128> }

pub fn Column.new(history: History, count: fn(Activity) -> Count) -> Column {
  quarters = history.surveys.size
  Column {
    rounded: List.filled_by(quarters, at => history.months_of(at).sum(month => F64(count(month)))),
    exact: List.filled_by(quarters, at => history.months_of(at).sum(month => i128(count(month)))),
  }
}

// `kept` begins with the constant's column, and none of them may be redundant itself.
//
// Both tests are needed, since each leaves out an indicator that the other would keep. They measure
// what `kept` can't explain, the first against the candidate's size and the second against its
// variation:
// - Arrivals of a billion, give or take four, have all their variation to themselves. But it's too
//   slight to solve for in floats, which only the first test sees.
// - Nights of 4.4 times the arrivals, rounded, differ from them by plenty for floats. But the
//   regression would be fitting the rounding, which only the second test sees.
pub fn is_redundant(candidate: Column, kept: [Column]) -> Bool {
  least_squares.explains(kept.map(column => column.rounded), candidate.rounded)
    or has_too_little_of_its_own(candidate, kept)
}

// An indicator has to have more than one part in this many of its variation to itself.
const parts = 10_000

fn dot(left: [i128], right: [i128]) -> Integer {
  require left.size == right.size

  var sum = Integer.from_int(0)
  for at, value in left {
    sum = sum.add(Integer.from_i128(value).mul(Integer.from_i128(right[at])))
  }

  sum
}

// The determinant of these rows and columns of the matrix. There are at most four of each.
fn minor(matrix: [List<Integer>], rows: [Int], columns: [Int]) -> Integer {
  row = rows.first() else return Integer.from_int(1)
  var sum = Integer.from_int(0)
  for at, column in columns {
    rest = minor(matrix, rows[1..], columns.filter(other => other != column))
    term = matrix[row][column].mul(rest)
    sum = if at % 2 == 0 { sum.add(term) } else { sum.sub(term) }
  }

  sum
}

data Fraction { numerator: Integer, denominator: Integer }

// The sum of the squared residuals, when the last series is fitted to the first `count` by ordinary
// least squares. That's the determinant of their dot products with it, over the one without it.
fn squared_residuals(products: [List<Integer>], count: Size) -> Fraction {
  fitted_to = List.filled_by(count, at => Int(at))
  with_last = fitted_to + [products.size - 1]
  Fraction {
    numerator: minor(products, with_last, with_last),
    denominator: minor(products, fitted_to, fitted_to),
  }
}

// Whether the kept columns leave at most 1/10,000 of the candidate's variation about its mean. It's
// worked out in whole numbers, so that rounding can't move a case across the limit.
fn has_too_little_of_its_own(candidate: Column, kept: [Column]) -> Bool {
  series = kept.map(column => column.exact) + [candidate.exact]
  products = series.map(left => series.map(right => dot(left, right)))
  unexplained = squared_residuals(products, kept.size)
  variation = squared_residuals(products, 1)
  scaled = unexplained.numerator.mul_int(parts).mul(variation.denominator)
  scaled.compare(variation.numerator.mul(unexplained.denominator)) <= 0
}
