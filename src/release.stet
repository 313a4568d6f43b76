// Chooses the method, and makes the figures that are published.
import csv
import time { YearMonth }
import ./chow_lin { Fit, Model }
import ./history { Amount, Count, History }
import ./noise { Rho }
import ./proportional
import ./series { Allocation, Figure, TooLarge, keeps_totals, marks_provisional }

pub type Method = chow_lin(Model) | proportional(Reason)

// Why Chow-Lin wasn't used.
pub type Reason = too_few_quarters | negative_month(month: YearMonth, estimate: F64)

pub data Release { method: Method, figures: List<Figure> }

// This goes by the whole units that would be printed, so that a rounding error in a month of 0
// doesn't change the method.
fn is_negative(estimate: F64) -> Bool { estimate <= -0.5 }

// A quarter's rounded estimates can miss its total by a unit, which using them as weights mends.
fn rounded(history: History, estimates: [F64]) -> Allocation {
  require estimates.size == history.months.size
  claim if succeeds { result.fits(history) }

  var amounts = List<Amount>()
  for at, estimate in estimates {
    amount = estimate.round().to_int(low: 0) else fail TooLarge { month: history.months[at].month }
    amounts.push(amount)
  }

  surveyed = 3 * history.surveys.size
  Allocation {
    weights: amounts[..surveyed].map(amount => Count(amount)),
    provisional: amounts[surveyed..],
  }
}

fn fall_back(history: History, reason: Reason) -> Release {
  Release { method: :proportional(reason), figures: proportional.figures(history) }
}

fn from_fit(history: History, fit: Fit) -> Release {
  require fit.estimates.size == history.months.size
  claim if succeeds {
    if fit.estimates.any(estimate => estimate <= -0.5) {
      result.method is :proportional(:negative_month(_, _))
        and result.figures == proportional.figures(history)
    } else {
      result.method is :chow_lin(_)
    }
  }

  claim if succeeds { keeps_totals(result.figures, history) }
  claim if succeeds { marks_provisional(result.figures, history) }

  if fit.estimates.find_where(estimate => is_negative(estimate)) is some(at) {
    return fall_back(history, :negative_month(history.months[at].month, fit.estimates[at]))
  }

  figures = series.figures(history, rounded(history, fit.estimates))
  Release { method: :chow_lin(fit.model), figures }
}

// If `fixed_rho` is none, it's estimated.
pub fn Release.new(history: History, fixed_rho: Rho?) -> Release {
  claim if succeeds { keeps_totals(result.figures, history) }
  claim if succeeds { marks_provisional(result.figures, history) }

  if history.surveys.size < chow_lin.min_quarters { return fall_back(history, :too_few_quarters) }
  from_fit(history, chow_lin.fit(history, fixed_rho))
}

// Each row names the method too, so that a switch shows in a file that's passed on by itself.
pub fn Release.csv_text(self) -> Text {
  method = match @method {
    :chow_lin(_) => "chow-lin"
    :proportional(_) => "proportional"
  }

  var writer = csv.Writer.for_programs(',', line_ending: :lf)
  writer.write_row(["month", "spending", "status", "method"])
  for figure in @figures {
    writer.write_row(["{figure.month}", "{figure.spending}", figure.status.name, method])
  }

  writer.take_text()
}
