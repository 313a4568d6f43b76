import ./calendar { Quarter, month_at }
import ./samples { history_of, january_2020 }

// Months from 2020-01, of which the first three are surveyed.
fn figures_of(amounts: [Amount]) -> List<Figure> {
  List.filled_by(amounts.size, at => Figure {
    month: month_at(january_2020 + at),
    spending: amounts[at],
    status: if at < 3 { :surveyed } else { :provisional },
  })
}

fn spending(
  fresh: [Amount],
  published: [Amount],
  tolerance: Amount,
  reopen: Quarter? = none,
) -> List<Int> {
  history = history_of([fresh[..3].sum()], List.filled(fresh.size, (0, 0, 0)))
  previous = Published(figures_of(published))
  figures = apply(history, figures_of(fresh), previous, Request { reopen }, tolerance)
  figures.map(figure => figure.spending)
}

test "a provisional month is left if it moves by the tolerance or less, up or down" {
  expect spending([1, 2, 3, 50, 50, 50, 50, 50], [1, 2, 3, 55, 45, 56, 44], 5)
    == [1, 2, 3, 55, 45, 50, 50, 50]
}

test "a quarter is left if all its months are within the tolerance, and its total is the same" {
  expect spending([10, 20, 30], [15, 18, 27], 5) == [15, 18, 27]
  expect spending([10, 20, 30], [15, 18, 28], 5) == [10, 20, 30]
}

test "a month within the tolerance is revised if its quarter wouldn't add up" {
  expect spending([10, 20, 30], [16, 18, 26], 5) == [10, 20, 30]
  expect spending([10, 20, 30], [11, 29, 20], 5) == [10, 20, 30]
}

test "two months whose changes cancel out are left, whatever the third does" {
  third = each(7, 19)
  expect spending([10, 10, 10], [12, 8, third], 5) == [12, 8, 10]
  expect spending([10, 10, 10], [12, third, 8], 5) == [12, 10, 8]
  expect spending([10, 10, 10], [third, 12, 8], 5) == [10, 12, 8]
  expect spending([10, 10, 10], [12, 8], 5) == [12, 8, 10]
}

test "of two pairs that would do, the earlier is left" {
  expect spending([10, 10, 10], [12, 8, 12], 5) == [12, 8, 10]
  expect spending([10, 10, 10], [12, 8, 8], 5) == [12, 8, 10]
  expect spending([10, 10, 10], [12, 12, 8], 5) == [12, 10, 8]
}

test "nothing is left from the reopened quarter on" {
  (year, number, expected) = each(
    (2019, 4, [10, 20, 30, 40]),
    (2020, 1, [10, 20, 30, 40]),
    (2020, 2, [11, 19, 30, 40]),
    (2020, 3, [11, 19, 30, 41]),
  )
  expect spending([10, 20, 30, 40], [11, 19, 30, 41], 5, Quarter { year, number }) == expected
}

test "published months may add up past 64 bits" {
  most = Int.max_value()
  expect spending([most, 0, 0, 0], [most, most, most, most], most) == [most, 0, 0, most]
  expect spending([most, 0, 0], [0, most, most], most) == [0, most, 0]
}
