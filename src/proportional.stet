// Proportional allocation, which needs no regression and can't give a negative month.
import ./finality { FinalQuarter, is_carried }
import ./history { Activity, Amount, Count, History, Indicator }
import ./series {
  Allocation, Figure, TooLarge, are_shares, keeps_totals, marks_provisional, quarter_spending,
}

// The counts by which the survey at this position is shared. Like the other spec functions here, it
// uses none of the code below.
spec fn basis(history: History, at: Int) -> [Count; 3] {
  (a, b, c) = (history.months[3 * at], history.months[3 * at + 1], history.months[3 * at + 2])
  if a.hotel_nights + b.hotel_nights + c.hotel_nights > 0 {
    [a.hotel_nights, b.hotel_nights, c.hotel_nights]
  } else if a.air_arrivals + b.air_arrivals + c.air_arrivals > 0 {
    [a.air_arrivals, b.air_arrivals, c.air_arrivals]
  } else {
    [a.cruise_calls, b.cruise_calls, c.cruise_calls]
  }
}

// The hotel nights of the survey at this position.
spec fn nights(history: History, at: Int) -> Int {
  months = history.months
  months[3 * at].hotel_nights + months[3 * at + 1].hotel_nights + months[3 * at + 2].hotel_nights
}

// The survey had hotel nights, and as many as any later month, or else as many as any survey.
spec fn is_busy_enough(history: History, at: Int) -> Bool {
  nights(history, at) > 0
    and ((every later in 3 * history.surveys.size..history.months.size {
      history.months[later].hotel_nights <= nights(history, at)
    }) or every other in 0..history.surveys.size { nights(history, other) <= nights(history, at) })
}

spec fn sets_rate(history: History, at: Int) -> Bool {
  is_busy_enough(history, at)
    and every later in at + 1..history.surveys.size { not is_busy_enough(history, later) }
}

spec fn has_nights(history: History) -> Bool {
  any at in 0..history.surveys.size { nights(history, at) > 0 }
}

// The amount is the nearest whole number to the fraction, and a half goes up.
spec fn is_nearest(amount: Int, numerator: Int, denominator: Int) -> Bool {
  -denominator < 2 * (amount * denominator - numerator) <= denominator
}

// The amount is the month's hotel nights at the spending per night of the latest survey that was
// busy enough. This allows any amount if no survey had any nights.
spec fn is_at_latest_rate(amount: Int, month: Activity, history: History) -> Bool {
  not has_nights(history) or any at, survey in history.surveys {
    sets_rate(history, at)
      and is_nearest(amount, survey.spending * month.hotel_nights, nights(history, at))
  }
}

// No total times any count is too large to hold.
pub spec fn is_modest(history: History) -> Bool {
  every survey in history.surveys {
    every month in history.months {
      survey.spending * max(month.hotel_nights, max(month.air_arrivals, month.cruise_calls))
        <= Int.max_value()
    }
  }
}

// This says nothing of the quarters in `finals` that are carried over.
pub spec fn is_proportional(figures: [Figure], history: History, finals: [FinalQuarter]) -> Bool {
  figures.size == history.months.size
    and (every at, survey in history.surveys {
      is_carried(finals, at)
        or are_shares(quarter_spending(figures, at), survey.spending, basis(history, at))
    })
    and every at in 3 * history.surveys.size..figures.size {
      is_at_latest_rate(figures[at].spending, history.months[at], history)
    }
}

// A provisional month is never more than the best surveyed quarter, unless it has more hotel nights
// than any quarter had, or none had any.
pub spec fn is_at_most_largest_total(figures: [Figure], history: History) -> Bool {
  every at in 3 * history.surveys.size..figures.size {
    needed = max(1, history.months[at].hotel_nights)
    if any quarter in 0..history.surveys.size { nights(history, quarter) >= needed } {
      any survey in history.surveys { figures[at].spending <= survey.spending }
    }
  }
}

// Spending follows the first of these that was counted at all.
const preferred: [Indicator; 3] = [:hotel_nights, :air_arrivals, :cruise_calls]

fn is_counted(indicator: Indicator, months: [Activity]) -> Bool {
  months.any(month => month.count(indicator) > 0)
}

// The weight of the month at this position. It's 0 throughout a quarter with no activity.
fn weight(history: History, at: Size) -> Count {
  quarter = history.months_of(at / 3)
  basis = preferred.first_where(indicator => is_counted(indicator, quarter)) else return 0
  history.months[at].count(basis)
}

// What later months are valued at: a survey's spending, for each unit of an indicator.
data Rate { indicator: Indicator, spending: Amount, units: i128 }

// A quarter is skipped if a single later month outdoes it, since a closed or nearly closed island
// says nothing about what visitors will spend when it opens again. The busiest is never skipped.
fn rate_by(indicator: Indicator, history: History) -> Rate? {
  claim if result is some(rate) {
    rate.units > 0 and any survey in history.surveys { survey.spending == rate.spending }
  }

  claim if indicator == :hotel_nights and has_nights(history) {
    result is some(rate) and rate.indicator == :hotel_nights and any at, survey in history.surveys {
      sets_rate(history, at)
        and rate.units == nights(history, at)
        and rate.spending == survey.spending
    }
  }

  units = List.filled_by(history.surveys.size, at => {
    history.months_of(at).sum(month => i128(month.count(indicator)))
  })

  later = history.months[3 * history.surveys.size..].map(month => i128(month.count(indicator)))
  needed = max(1, min(later.max() else 0, units.max() else panic("there's a survey")))
  prove if indicator == :hotel_nights {
    every at, count in units { count == nights(history, at) }
  }

  prove if indicator == :hotel_nights {
    every at, count in units { (count >= needed) == is_busy_enough(history, at) }
  }

  at = try units.find_last_where(count => count >= needed)
  Rate { indicator, spending: history.surveys[at].spending, units: units[at] }
}

fn latest_rate(history: History) -> Rate? {
  for indicator in preferred {
    if rate_by(indicator, history) is some(rate) { return rate }
  }

  none
}

// Rounds to the nearest unit, and a half up.
fn Rate.value(self, month: Activity) -> Amount {
  require @units > 0
  claim if succeeds {
    is_nearest(result, @spending * month.count(@indicator), @units)
  }

  claim if fails { @spending * month.count(@indicator) > Int.max_value() }

  spending = (i128(@spending) * month.count(@indicator) + @units / 2) / @units
  Int.of(spending) else fail TooLarge { month: month.month }
}

fn allocate(history: History) -> Allocation {
  claim if is_modest(history) { succeeds }
  claim if succeeds { result.fits(history) and result.method is :proportional }
  claim if succeeds {
    every at in 0..history.surveys.size {
      [result.weights[3 * at], result.weights[3 * at + 1], result.weights[3 * at + 2]]
        == basis(history, at)
    }
  }

  claim if succeeds {
    every at, amount in result.provisional {
      is_at_latest_rate(amount, history.months[3 * history.surveys.size + at], history)
    }
  }

  surveyed = 3 * history.surveys.size
  later = history.months[surveyed..]
  provisional: List<Amount> = if latest_rate(history) is some(rate) {
    later.map(month => rate.value(month))
  } else {
    List.filled(later.size, history.surveys[history.surveys.size - 1].spending / 3)
  }

  weights = List.filled_by(surveyed, at => weight(history, at))
  Allocation { method: :proportional, weights, provisional }
}

pub fn figures(history: History) -> List<Figure> {
  claim if is_modest(history) { succeeds }
  claim if succeeds { is_proportional(result, history, []) }
  claim if succeeds { is_at_most_largest_total(result, history) }
  claim if succeeds {
    every figure in result {
      figure.method is :proportional and figure.status is not :final
    }
  }

  claim if succeeds {
    keeps_totals(result, history) and marks_provisional(result, history)
  }

  series.figures(history, allocate(history))
}
