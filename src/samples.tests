// Short ways for tests to write a history or a figure.
import random
import ./calendar { month_at, quarter_of }
import ./history { Activity, Amount, Count, History, Survey }
import ./series { Figure, Status }

pub const january_2020 = 2020 * 12

// One month's air arrivals, cruise calls and hotel nights.
pub type Counts = (Count, Count, Count)

// Consecutive surveys from 2020-Q1.
pub fn surveys_of(totals: [Amount]) -> List<Survey> {
  List.filled_by(totals.size, at => Survey {
    quarter: quarter_of(month_at(january_2020 + 3 * at)),
    spending: totals[at],
  })
}

// Consecutive months from 2020-01.
pub fn months_of(counts: [Counts]) -> List<Activity> {
  List.filled_by(counts.size, at => {
    (air_arrivals, cruise_calls, hotel_nights) = counts[at]
    Activity { month: month_at(january_2020 + at), air_arrivals, cruise_calls, hotel_nights }
  })
}

pub fn history_of(totals: [Amount], counts: [Counts]) -> History {
  History(surveys_of(totals), months_of(counts))
}

// The figure for the month at this position, counting from 2020-01.
pub fn figure(at: Size, spending: Amount, status: Status = :surveyed) -> Figure {
  Figure { month: month_at(january_2020 + at), spending, status }
}

pub fn is_close(left: [F64], right: [F64], margin: F64) -> Bool {
  if left.size != right.size { return false }
  for at, value in left {
    if not ((value - right[at]).abs() <= margin) { return false }
  }

  true
}

// Spending that follows the indicators, apart from a drift that no indicator shows.
pub fn island(seed: u64, quarters: Size, later: Size) -> History {
  var rng = random.new(seed), counts = List<Counts>(), spending = List<Int>(), drift = 0
  for _ in 0..3 * quarters + later {
    arrivals = 5000 + rng.below(5000)
    calls = rng.below(20)
    nights = 4 * arrivals + rng.below(10_000)
    drift = drift * 9 / 10 + rng.below(200_001) - 100_000
    counts.push((arrivals, calls, nights))
    spending.push(1_000_000 + 300 * arrivals + 40_000 * calls + 120 * nights + drift)
  }

  history_of(List.filled_by(quarters, at => spending[3 * at..3 * at + 3].sum()), counts)
}
