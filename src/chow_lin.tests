import ./history { Amount }
import ./samples { Counts, history_of, is_close, island }
import ./textbook

fn by_the_book(history: History, rho: Rho) -> textbook.Answer {
  x: textbook.Matrix = history.months.map(month => {
    [1.0, F64(month.air_arrivals), F64(month.cruise_calls), F64(month.hotel_nights)]
  })

  textbook.chow_lin(history.surveys.map(survey => F64(survey.spending)), x, F64(rho.units) / 1000.0)
}

fn coefficients(model: Model) -> List<F64> {
  [model.constant] + model.terms.map(term => term.coefficient)
}

type Quarters = Int where 8 <= it <= 14
type Later = Int where 0 <= it <= 4

// The months are around ten million.
test "it matches the textbook" (seed: u64, quarters: Quarters, later: Later, rho: Rho) {
  history = island(seed, quarters, later)
  expected = by_the_book(history, rho)
  found = fit(history, rho)
  expect is_close(found.estimates, expected.estimates, 0.01)
  expect is_close(coefficients(found.model), expected.coefficients, 0.01)
}

test "by the textbook's likelihood, no other rho is better" {
  history = island(each(1, 2, 3, 4), each(5, 12), 0)
  best = by_the_book(history, fit(history, none).model.rho).log_likelihood
  for thousandths in 0..1000 {
    expect by_the_book(history, Rho.units(thousandths)).log_likelihood <= best + 1e-6
  }
}

test "a long history gives back the relation that made it" {
  model = fit(island(7, 400, 0), none).model
  expect 0.85 <= model.rho <= 0.95
  truth = [1_000_000.0, 300.0, 40_000.0, 120.0]
  found = coefficients(model)
  expect is_close(List.filled_by(4, at => found[at] / truth[at]), [1.0, 1.0, 1.0, 1.0], 0.1)
}

// Twenty months whose spending is exactly 50 + 3 × arrivals + 2 × nights.
fn check_exact_relation(calls: fn(Int) -> Int, kept: [Indicator]) {
  counts: List<Counts> = List.filled_by(20, at => (at * at % 17, calls(at), at * 7 % 11))
  spending = counts.map(((arrivals, _, nights)) => 50 + 3 * arrivals + 2 * nights)
  totals: List<Amount> = List.filled_by(6, at => spending[3 * at..3 * at + 3].sum())
  found = fit(history_of(totals, counts), none)
  expect is_close(found.estimates, spending.map(amount => F64(amount)), 1e-9)
  expect found.model.terms.map(term => term.indicator) == kept
  expect found.model.rho == 0
}

test "an exact relation gives back the true months" {
  check_exact_relation(at => at % 4, [:air_arrivals, :cruise_calls, :hotel_nights])
}

test "an indicator that adds nothing is left out" {
  others: [Indicator; 2] = [:air_arrivals, :hotel_nights]
  check_exact_relation(_ => 0, others)
  check_exact_relation(at => at % 3, others)  // It varies, but every quarter's sum is the same.
  check_exact_relation(at => 2 * (at * at % 17) + 1, others)  // It follows arrivals.
}
