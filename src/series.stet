// The monthly figures. Every method's figures are made here, so that all of them keep the totals.
import csv
import time { YearMonth }
import ./history { Amount, Count, History }

pub type Status = surveyed | provisional | final

pub table MethodName | label: Str {
  chow_lin           | "chow-lin"
  proportional       | "proportional"
  unknown            | "unknown"
}

pub MethodName is Shown {
  fn text(self) -> Text { @label }
}

// A previous release may have been made by other means, so no name is refused.
pub MethodName is FromText {
  fn read(text: Str) -> MethodName? {
    MethodName.all.first_where(method => method.label == text) else :unknown
  }
}

pub data Figure {
  month: YearMonth,
  spending: Amount,
  status: Status,
  method: MethodName = :unknown,
}

pub Figure is csv.Csv { is_saved = true }

// There's a figure for each month of the history, and each survey's three add up to its total.
pub spec fn keeps_totals(figures: [Figure], history: History) -> Bool {
  figures.size == history.months.size
    and (every at, figure in figures { figure.month == history.months[at].month })
    and every at, survey in history.surveys {
      figures[3 * at].spending + figures[3 * at + 1].spending + figures[3 * at + 2].spending
        == survey.spending
    }
}

// This goes by the calendar, and not by a figure's position as the code does.
pub spec fn marks_provisional(figures: [Figure], history: History) -> Bool {
  last = history.surveys[history.surveys.size - 1].quarter
  every figure in figures {
    (figure.status is :provisional)
      == (figure.month.year > last.year
        or (figure.month.year == last.year and figure.month.month > 3 * last.number))
  }
}

// What a method decides. Each surveyed month has a weight, by which it shares its quarter's total,
// and each later month has an amount.
pub data Allocation { method: MethodName, weights: List<Count>, provisional: List<Amount> }

pub fn Allocation.fits(self, history: History) -> Bool {
  @weights.size == 3 * history.surveys.size
    and @provisional.size == history.months.size - @weights.size
}

// Each month is less than one unit from its exact share of the total. If no month has any weight,
// the shares are thirds.
pub spec fn are_shares(amounts: [Amount; 3], total: Amount, weights: [Count; 3]) -> Bool {
  whole = weights[0] + weights[1] + weights[2]
  every at in 0..3 {
    if whole > 0 {
      (amounts[at] - 1) * whole < total * weights[at] < (amounts[at] + 1) * whole
    } else {
      (amounts[at] - 1) * 3 < total < (amounts[at] + 1) * 3
    }
  }
}

// The three figures of the survey at this position.
pub spec fn quarter_spending(figures: [Figure], at: Int) -> [Amount; 3] {
  [figures[3 * at].spending, figures[3 * at + 1].spending, figures[3 * at + 2].spending]
}

type Units = Decimal(0)

// Splits a total by the largest remainder method. If no month has any weight, they share equally.
pub fn split(total: Amount, weights: [Count; 3]) -> [Amount; 3] {
  claim result[0] + result[1] + result[2] == total
  claim are_shares(result, total, weights)
  claim if weights[0] + weights[1] + weights[2] == total {
    result[0] == weights[0] and result[1] == weights[1] and result[2] == weights[2]
  }

  usable: [Int; 3] = if weights == [0, 0, 0] {
    [1, 1, 1]
  } else {
    [weights[0], weights[1], weights[2]]
  }

  shares = Units.units(total).split_by_weights(usable) else panic("a weight is positive")
  [shares[0].units, shares[1].units, shares[2].units]
}

pub fn figures(history: History, allocation: Allocation) -> List<Figure> {
  require allocation.fits(history)
  claim keeps_totals(result, history)
  claim marks_provisional(result, history)
  claim every figure in result {
    figure.method == allocation.method and figure.status is not :final
  }

  claim every at, survey in history.surveys {
    are_shares(quarter_spending(result, at), survey.spending, [
      allocation.weights[3 * at],
      allocation.weights[3 * at + 1],
      allocation.weights[3 * at + 2],
    ])
  }

  claim every at, amount in allocation.provisional {
    result[3 * history.surveys.size + at].spending == amount
  }

  (method, weights) = (allocation.method, allocation.weights)
  shares = List.filled_by(history.surveys.size, at => {
    split(history.surveys[at].spending, [weights[3 * at], weights[3 * at + 1], weights[3 * at + 2]])
  })

  List.filled_by(history.months.size, at => {
    month = history.months[at].month
    if at < weights.size {
      Figure { month, spending: shares[at / 3][at % 3], status: :surveyed, method }
    } else {
      spending = allocation.provisional[at - weights.size]
      Figure { month, spending, status: :provisional, method }
    }
  })
}

// A month's estimate is more than an Amount can hold.
pub data TooLarge { month: YearMonth }

pub TooLarge is Shown {
  fn text(self) -> Text { "the estimate for {@month} is too large to hold" }
}
