import ./samples { Counts, history_of }

fn spending(totals: [Amount], counts: [Counts]) -> List<Int> {
  figures(history_of(totals, counts)).map(figure => figure.spending)
}

test "spending follows hotel nights" {
  expect spending([600], [(9, 1, 10), (1, 5, 20), (4, 2, 30)]) == [100, 200, 300]
}

test "a quarter with no hotel nights follows arrivals, then cruise calls, and then is even" {
  no_nights: List<Counts> = [(3, 9, 0), (2, 0, 0), (1, 0, 0)]
  only_ships: List<Counts> = [(0, 0, 0), (0, 1, 0), (0, 2, 0)]
  expect spending([60, 60, 60], no_nights + only_ships + List.filled(3, (0, 0, 0)))
    == [30, 20, 10, 0, 20, 40, 20, 20, 20]
}

test "later months are valued at the last survey's spending per night" {
  counts: List<Counts> = List.filled(6, (7, 7, 10)) + [(1, 1, 15), (1, 1, 14), (1, 1, 0)]
  expect spending([900, 45], counts)[6..] == [23, 21, 0]
}

test "after a closed quarter, later months use the last one that was open" {
  counts: List<Counts> = List.filled(3, (5, 5, 10)) + List.filled(3, (1, 0, 0)) + [(9, 9, 20)]
  expect spending([900, 0], counts) == [300, 300, 300, 0, 0, 0, 600]
}

test "with no hotel nights in any survey, later months follow what there is" {
  expect spending([60], [(1, 0, 0), (2, 0, 0), (3, 0, 0), (4, 0, 9)]) == [10, 20, 30, 40]
  expect spending([60], [(0, 0, 0), (0, 0, 0), (0, 0, 0), (4, 0, 9)]) == [20, 20, 20, 20]
}

test "the largest numbers don't overflow" {
  most = Int.max_value()
  expect spending([most], List.filled(4, (most, most, most)))[3] == most / 3
  expect spending([most], [(0, 0, 1), (0, 0, 0), (0, 0, 0), (0, 0, 2)]) fails TooLarge { .. }
}
