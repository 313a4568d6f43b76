// Short ways for tests to write a history.
import ./calendar { month_at, quarter_of }
import ./history { Activity, Amount, Count, History, Survey }

pub const january_2020 = 2020 * 12

// One month's air arrivals, cruise calls and hotel nights.
pub type Counts = (Count, Count, Count)

// Consecutive surveys from 2020-Q1.
pub fn surveys_of(totals: [Amount]) -> List<Survey> {
  List.filled_by(totals.size, at => Survey {
    quarter: quarter_of(month_at(january_2020 + 3 * at)),
    spending: totals[at],
  })
}

// Consecutive months from 2020-01.
pub fn months_of(counts: [Counts]) -> List<Activity> {
  List.filled_by(counts.size, at => {
    (air_arrivals, cruise_calls, hotel_nights) = counts[at]
    Activity { month: month_at(january_2020 + at), air_arrivals, cruise_calls, hotel_nights }
  })
}

pub fn history_of(totals: [Amount], counts: [Counts]) -> History {
  History(surveys_of(totals), months_of(counts))
}

pub fn is_close(left: [F64], right: [F64], tolerance: F64) -> Bool {
  if left.size != right.size { return false }
  for at, value in left {
    if not ((value - right[at]).abs() <= tolerance) { return false }
  }

  true
}
