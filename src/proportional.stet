// Proportional allocation, which needs no regression and can't give a negative month.
import ./history { Activity, Amount, Count, History, Indicator }
import ./series {
  Allocation, Figure, TooLarge, are_shares, keeps_totals, marks_provisional, quarter_spending,
}

// The counts by which the survey at this position is shared. Like the other spec functions here, it
// uses none of the code below.
spec fn basis(history: History, at: Int) -> [Count; 3] {
  (a, b, c) = (history.months[3 * at], history.months[3 * at + 1], history.months[3 * at + 2])
  if a.hotel_nights + b.hotel_nights + c.hotel_nights > 0 {
    [a.hotel_nights, b.hotel_nights, c.hotel_nights]
  } else if a.air_arrivals + b.air_arrivals + c.air_arrivals > 0 {
    [a.air_arrivals, b.air_arrivals, c.air_arrivals]
  } else {
    [a.cruise_calls, b.cruise_calls, c.cruise_calls]
  }
}

// The hotel nights of the survey at this position.
spec fn nights(history: History, at: Int) -> Int {
  months = history.months
  months[3 * at].hotel_nights + months[3 * at + 1].hotel_nights + months[3 * at + 2].hotel_nights
}

spec fn last_nights(history: History) -> Int { nights(history, history.surveys.size - 1) }

// The amount is the nearest whole number to the fraction, and a half goes up.
spec fn is_nearest(amount: Int, numerator: Int, denominator: Int) -> Bool {
  -denominator < 2 * (amount * denominator - numerator) <= denominator
}

// The amount is the month's hotel nights at the last survey's spending per night. This allows any
// amount if that quarter had no nights.
spec fn is_at_last_rate(amount: Int, month: Activity, history: History) -> Bool {
  spending = history.surveys[history.surveys.size - 1].spending
  last_nights(history) == 0
    or is_nearest(amount, spending * month.hotel_nights, last_nights(history))
}

// No total times any count is too large to hold.
pub spec fn is_modest(history: History) -> Bool {
  every survey in history.surveys {
    every month in history.months {
      survey.spending * max(month.hotel_nights, max(month.air_arrivals, month.cruise_calls))
        <= Int.max_value()
    }
  }
}

pub spec fn is_proportional(figures: [Figure], history: History) -> Bool {
  figures.size == history.months.size
    and (every at, survey in history.surveys {
      are_shares(quarter_spending(figures, at), survey.spending, basis(history, at))
    })
    and every at in 3 * history.surveys.size..figures.size {
      is_at_last_rate(figures[at].spending, history.months[at], history)
    }
}

// A provisional month is never more than the best surveyed quarter, unless it has more hotel nights
// than any quarter had, or none had any.
pub spec fn is_in_scale(figures: [Figure], history: History) -> Bool {
  every at in 3 * history.surveys.size..figures.size {
    needed = max(1, history.months[at].hotel_nights)
    if any quarter in 0..history.surveys.size { nights(history, quarter) >= needed } {
      any survey in history.surveys { figures[at].spending <= survey.spending }
    }
  }
}

// Spending follows the first of these that was counted at all.
const preferred: [Indicator; 3] = [:hotel_nights, :air_arrivals, :cruise_calls]

fn is_counted(indicator: Indicator, months: [Activity]) -> Bool {
  months.any(month => month.count(indicator) > 0)
}

// The weight of the month at this position. It's 0 throughout a quarter with no activity.
fn weight(history: History, at: Size) -> Count {
  quarter = history.months_of(at / 3)
  basis = preferred.first_where(indicator => is_counted(indicator, quarter)) else return 0
  history.months[at].count(basis)
}

// What later months are valued at: a survey's spending, for each unit of an indicator.
data Rate { indicator: Indicator, spending: Amount, units: i128 }

// This skips quarters with no hotel nights, since a closed island says nothing about what visitors
// will spend when it opens again.
fn latest_rate(history: History) -> Rate? {
  claim if result is some(rate) {
    rate.units > 0 and any survey in history.surveys { survey.spending == rate.spending }
  }

  claim if last_nights(history) > 0 {
    result is some(rate)
      and rate.indicator == :hotel_nights
      and rate.units == last_nights(history)
      and rate.spending == history.surveys[history.surveys.size - 1].spending
  }

  for indicator in preferred {
    for at, survey in reverse history.surveys {
      units = history.months_of(at).sum(month => i128(month.count(indicator)))
      if units > 0 { return Rate { indicator, spending: survey.spending, units } }
    }
  }

  none
}

// Rounds to the nearest unit, and a half up.
fn Rate.value(self, month: Activity) -> Amount {
  require @units > 0
  claim if succeeds {
    is_nearest(result, @spending * month.count(@indicator), @units)
  }

  claim if fails { @spending * month.count(@indicator) > Int.max_value() }

  spending = (i128(@spending) * month.count(@indicator) + @units / 2) / @units
  Int.of(spending) else fail TooLarge { month: month.month }
}

fn allocate(history: History) -> Allocation {
  claim if is_modest(history) { succeeds }
  claim if succeeds { result.fits(history) }
  claim if succeeds {
    every at in 0..history.surveys.size {
      [result.weights[3 * at], result.weights[3 * at + 1], result.weights[3 * at + 2]]
        == basis(history, at)
    }
  }

  claim if succeeds {
    every at, amount in result.provisional {
      is_at_last_rate(amount, history.months[3 * history.surveys.size + at], history)
    }
  }

  surveyed = 3 * history.surveys.size
  later = history.months[surveyed..]
  provisional: List<Amount> = if latest_rate(history) is some(rate) {
    later.map(month => rate.value(month))
  } else {
    List.filled(later.size, history.surveys[history.surveys.size - 1].spending / 3)
  }

  Allocation { weights: List.filled_by(surveyed, at => weight(history, at)), provisional }
}

pub fn figures(history: History) -> List<Figure> {
  claim if is_modest(history) { succeeds }
  claim if succeeds { is_proportional(result, history) }
  claim if succeeds { is_in_scale(result, history) }
  claim if succeeds {
    keeps_totals(result, history) and marks_provisional(result, history)
  }

  series.figures(history, allocate(history))
}
