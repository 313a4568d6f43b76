// Proportional allocation, which needs no regression and can't give a negative month.
import ./history { Activity, Amount, Count, History, Indicator }
import ./series { Allocation, TooLarge }

// Spending follows the first of these that was counted at all.
const preferred: [Indicator; 3] = [:hotel_nights, :air_arrivals, :cruise_calls]

fn is_counted(indicator: Indicator, months: [Activity]) -> Bool {
  months.any(month => month.count(indicator) > 0)
}

// The weight of the month at this position. It's 0 throughout a quarter with no activity.
fn weight(history: History, at: Size) -> Count {
  quarter = history.months_of(at / 3)
  basis = preferred.first_where(indicator => is_counted(indicator, quarter)) else return 0
  history.months[at].count(basis)
}

// What later months are valued at: a survey's spending, for each unit of an indicator.
data Rate { indicator: Indicator, spending: Amount, units: i128 }

// This skips quarters with no hotel nights, since a closed island says nothing about what visitors
// will spend when it opens again.
fn latest_rate(history: History) -> Rate? {
  for indicator in preferred {
    for at, survey in reverse history.surveys {
      units = history.months_of(at).sum(month => i128(month.count(indicator)))
      if units > 0 { return Rate { indicator, spending: survey.spending, units } }
    }
  }

  none
}

// Rounds to the nearest unit, and a half up.
fn Rate.value(self, month: Activity) -> Amount {
  spending = (i128(@spending) * month.count(@indicator) + @units / 2) / @units
  Int.of(spending) else fail TooLarge { month: month.month }
}

pub fn allocate(history: History) -> Allocation {
  claim if succeeds { result.fits(history) }

  surveyed = 3 * history.surveys.size
  later = history.months[surveyed..]
  provisional: List<Amount> = if latest_rate(history) is some(rate) {
    later.map(month => rate.value(month))
  } else {
    List.filled(later.size, history.surveys[history.surveys.size - 1].spending / 3)
  }

  Allocation { weights: List.filled_by(surveyed, at => weight(history, at)), provisional }
}
