// The rules for the tolerance, on the text of saved releases. It uses none of the code in
// tolerance.stet, and tries every set of a quarter's months.
import ./release_file { Row }

// Larger sets come first, and then earlier ones.
const month_sets: List<List<Int>> = [[0, 1, 2], [0, 1], [0, 2], [1, 2], [0], [1], [2]]

// The rows that should be saved, given those that are saved without the option.
pub fn expected_rows(fresh: [Row], previous: [Row], reopen: Text?, tolerance: Int) -> List<Row> {
  // What leaving each month would add to it, or 0 if it can't be left.
  offsets = fresh.map(row => {
    before = previous.first_where(before => before.month == row.month) else return 0
    if reopen is some(first) and row.quarter() >= first { return 0 }
    offset = before.spending - row.spending
    if -tolerance <= offset <= tolerance { offset } else { 0 }
  })

  var rows = copy fresh
  for at, row in fresh {
    if row.status == "provisional" {
      rows[at].spending += offsets[at]
    } else if at % 3 == 0 {
      places = month_sets.first_where(set => {
        set.all(place => offsets[at + place] != 0) and set.sum(place => offsets[at + place]) == 0
      }) else continue

      for place in places { rows[at + place].spending += offsets[at + place] }
    }
  }

  rows
}
