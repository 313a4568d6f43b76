// The Chow-Lin method. Quarterly spending is regressed on a constant and the indicators' quarterly
// sums, by generalized least squares. A month's estimate is that relation applied to its own
// indicators, plus its part of the residuals.
import ./history { Activity, History, Indicator }
import ./least_squares
import ./noise { Noise, Rho }
import ./redundancy { Column, is_redundant }

// One more than there are coefficients. With fewer, any totals at all would fit perfectly.
pub const min_quarters = 5

// The spending that goes with one more of an indicator.
pub data Term { indicator: Indicator, coefficient: F64 }

pub data Model { rho: Rho, constant: F64, terms: List<Term> }

// There's an estimate for each month of the history. They aren't rounded, and may be negative.
pub data Fit { model: Model, estimates: List<F64> }

fn Model.predict(self, month: Activity) -> F64 {
  @constant + @terms.sum(term => term.coefficient * F64(month.count(term.indicator)))
}

// The quarterly data. The first column is the constant's, and then there's one for each indicator.
data Design { totals: List<F64>, columns: List<List<F64>>, indicators: List<Indicator> }

// Leaves out an indicator that adds next to nothing to those before it, as when no cruise ship ever
// calls, or hotel nights were worked out from arrivals.
fn Design.new(history: History) -> Design {
  var columns: List<Column> = [Column(history, _ => 1)], indicators = List<Indicator>()
  for indicator in Indicator.all {
    column = Column(history, month => month.count(indicator))
    if is_redundant(column, columns) { continue }
    columns.push(column)
    indicators.push(indicator)
  }

  Design {
    totals: history.surveys.map(survey => F64(survey.spending)),
    columns: columns.map(column => column.rounded),
    indicators,
  }
}

// The solution's residuals are whitened.
fn Design.regress(self, noise: Noise) -> least_squares.Solution {
  least_squares.solve(@columns.map(column => noise.whiten(column)), noise.whiten(@totals))
}

// This leaves out the terms that don't depend on rho.
fn Design.log_likelihood(self, rho: Rho) -> F64 {
  noise = Noise(rho, @totals.size)
  unexplained = least_squares.sum_of_squares(@regress(noise).residuals)
  -0.5 * (F64(@totals.size) * unexplained.ln() + noise.log_determinant())
}

// Tries every value, since the likelihood can have more than one peak.
fn Design.likeliest_rho(self) -> Rho {
  // A perfect fit leaves only rounding errors, whose correlation means nothing.
  if least_squares.explains(@columns, @totals) { return 0 }

  candidates: List<Rho> = List.filled_by(1000, thousandths => Rho.units(thousandths))
  likelihoods = candidates.map(rho => @log_likelihood(rho))
  candidates[likelihoods.find_max_by(likelihood => likelihood) else panic("there are candidates")]
}

// If `fixed_rho` is none, it's estimated by maximum likelihood.
pub fn fit(history: History, fixed_rho: Rho?) -> Fit {
  require history.surveys.size >= min_quarters
  claim result.estimates.size == history.months.size

  design = Design(history)
  rho = fixed_rho else design.likeliest_rho()
  noise = Noise(rho, history.surveys.size)
  solution = design.regress(noise)
  terms = List.filled_by(design.indicators.size, at => {
    Term { indicator: design.indicators[at], coefficient: solution.coefficients[at + 1] }
  })

  model = Model { rho, constant: solution.coefficients[0], terms }
  residuals = noise.spread(solution.residuals, history.months.size)
  estimates =
    List.filled_by(history.months.size, at => { model.predict(history.months[at]) + residuals[at] })

  Fit { model, estimates }
}
