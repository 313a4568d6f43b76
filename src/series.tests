import ./samples { history_of }

expect split(600, [1, 2, 3]) == [100, 200, 300]
expect split(100, [1, 1, 1]) == [34, 33, 33]
expect split(10, [1, 2, 4]) == [1, 3, 6]
expect split(5, [0, 0, 0]) == [2, 2, 1]
expect split(0, [5, 6, 7]) == [0, 0, 0]
expect split(Int.max_value(), [0, Int.max_value(), Int.max_value()]) == [0, 1 << 62, (1 << 62) - 1]

test "any total can be split by any weights" (total: Amount, weights: [Count; 3]) {
  shares = split(total, weights)
  expect shares[0] + shares[1] + shares[2] == total
}

test "surveyed months share their totals, and all later months are provisional" {
  history = history_of([100, 60], List.filled(10, (0, 0, 0)))
  allocation = Allocation {
    method: :chow_lin,
    weights: [1, 1, 1, 1, 2, 3],
    provisional: [7, 8, 9, 6],
  }

  series = figures(history, allocation)
  expect series.map(figure => figure.spending) == [34, 33, 33, 10, 20, 30, 7, 8, 9, 6]
  expect series.filter(figure => figure.status is :provisional).map(figure => "{figure.month}")
    == ["2020-07", "2020-08", "2020-09", "2020-10"]
}

test "a figure's method is read back, and is unknown if it's missing or anything else" {
  (heading, cell, method) = each(
    (",method", ",chow-lin", MethodName.chow_lin),
    (",method", ",proportional", MethodName.proportional),
    (",method", ",Chow-Lin", MethodName.unknown),
    (",method", ",by hand", MethodName.unknown),
    (",method", ",", MethodName.unknown),
    ("", "", MethodName.unknown),
  )
  rows = csv.decode<Figure>("month,spending,status{heading}\n2026-01,5,surveyed{cell}\n", ',')
  expect rows.map(row => row.method) == [method]
}
