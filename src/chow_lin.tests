import random
import ./history { Amount }
import ./samples { Counts, history_of, is_close, island }
import ./textbook

fn by_the_book(history: History, rho: Rho) -> textbook.Answer {
  x: textbook.Matrix = history.months.map(month => {
    [1.0, F64(month.air_arrivals), F64(month.cruise_calls), F64(month.hotel_nights)]
  })

  textbook.chow_lin(history.surveys.map(survey => F64(survey.spending)), x, F64(rho.units) / 1000.0)
}

fn coefficients(model: Model) -> List<F64> {
  [model.constant] + model.terms.map(term => term.coefficient)
}

type Quarters = Int where 8 <= it <= 14
type Later = Int where 0 <= it <= 4

// The months are around ten million.
test "it matches the textbook" (seed: u64, quarters: Quarters, later: Later, rho: Rho) {
  history = island(seed, quarters, later)
  expected = by_the_book(history, rho)
  found = fit(history, rho)
  expect is_close(found.estimates, expected.estimates, 0.01)
  expect is_close(coefficients(found.model), expected.coefficients, 0.01)
}

test "by the textbook's likelihood, no other rho is better" {
  history = island(each(1, 2, 3, 4), each(5, 12), 0)
  best = by_the_book(history, fit(history, none).model.rho).log_likelihood
  for thousandths in 0..1000 {
    expect by_the_book(history, Rho.units(thousandths)).log_likelihood <= best + 1e-6
  }
}

test "a long history gives back the relation that made it" {
  model = fit(island(7, 400, 0), none).model
  expect 0.85 <= model.rho <= 0.95
  truth = [1_000_000.0, 300.0, 40_000.0, 120.0]
  found = coefficients(model)
  expect is_close(List.filled_by(4, at => found[at] / truth[at]), [1.0, 1.0, 1.0, 1.0], 0.1)
}

// Twenty months whose spending is exactly 50 + 3 × arrivals + 2 × nights.
fn check_exact_relation(calls: fn(Int) -> Int, kept: [Indicator]) {
  counts: List<Counts> = List.filled_by(20, at => (at * at % 17, calls(at), at * 7 % 11))
  spending = counts.map(((arrivals, _, nights)) => 50 + 3 * arrivals + 2 * nights)
  totals: List<Amount> = List.filled_by(6, at => spending[3 * at..3 * at + 3].sum())
  found = fit(history_of(totals, counts), none)
  expect is_close(found.estimates, spending.map(amount => F64(amount)), 1e-9)
  expect found.model.terms.map(term => term.indicator) == kept
  expect found.model.rho == 0
}

test "an exact relation gives back the true months" {
  check_exact_relation(at => at % 4, [:air_arrivals, :cruise_calls, :hotel_nights])
}

test "an indicator that adds nothing is left out" {
  others: [Indicator; 2] = [:air_arrivals, :hotel_nights]
  check_exact_relation(_ => 0, others)
  check_exact_relation(at => at % 3, others)  // It varies, but every quarter's sum is the same.
  check_exact_relation(at => 2 * (at * at % 17) + 1, others)  // It follows arrivals.
}

// The same totals, with each month's counts replaced.
fn with_counts(history: History, counts: fn(Activity) -> Counts) -> History {
  history_of(history.surveys.map(survey => survey.spending), history.months.map(counts))
}

type Fitted = Int where 5 <= it <= 20
type Tenths = Int where 10 <= it <= 100

// How an office might estimate a count that it doesn't collect. The result is rounded.
data Recipe { base: u16, per_arrival: Tenths, per_call: u16 }

fn Recipe.count(self, arrivals: Int, calls: Int) -> Int {
  Int(@base) + (@per_arrival * arrivals + Int(@per_call) * calls + 5) / 10
}

test "an indicator that was worked out from those before it moves no month" (
  seed: u64,
  quarters: Fitted,
  recipe: Recipe,
  rho: Rho,
) {
  are_calls_derived = each(false, true)
  counted = island(seed, quarters, 2)
  derived = with_counts(counted, month => if are_calls_derived {
    (month.air_arrivals, recipe.count(month.air_arrivals, 0), month.hotel_nights)
  } else {
    (month.air_arrivals, month.cruise_calls, recipe.count(month.air_arrivals, month.cruise_calls))
  })

  without = with_counts(counted, month => if are_calls_derived {
    (month.air_arrivals, 0, month.hotel_nights)
  } else {
    (month.air_arrivals, month.cruise_calls, 0)
  })

  expect fit(derived, rho).estimates == fit(without, rho).estimates
}

fn kept_indicators(history: History) -> List<Indicator> {
  fit(history, Rho.units(0)).model.terms.map(term => term.indicator)
}

// The limit falls at a scatter of about 200.
test "an indicator is kept just if over 1/10,000 of its variation is its own" (
  seed: u64,
  quarters: Fitted,
) {
  (calls_scatter, nights_scatter) = (each(50, 200, 800), each(50, 200, 800))
  var rng = random.new(seed)
  history = with_counts(island(seed, quarters, 0), month => {
    calls = 4 * month.air_arrivals + rng.below(calls_scatter)
    (month.air_arrivals, calls, calls + rng.below(nights_scatter))
  })

  var x: textbook.Matrix = List.filled(quarters, [1.0]), expected = List<Indicator>()
  for indicator in Indicator.all {
    sums = List.filled_by(quarters, at => {
      F64(history.months[3 * at..3 * at + 3].sum(month => month.count(indicator)))
    })

    if textbook.unexplained_share(sums, x) <= 0.0001 { continue }
    expected.push(indicator)
    for at, edit row in x { row.push(sums[at]) }
  }

  expect kept_indicators(history) == expected
}

// The nights' squared residuals add up to 2 × scale², and their squared distances from their mean
// to 20,000 × scale². At the largest scale, a quarter's sum doesn't fit in 64 bits.
test "an indicator that's just on the limit is left out, and one night past it is kept" {
  scale = each(1, 3, 7, 1000, 123_456_789, 50_000_000_000_000_000)
  extra_night = each(0, 1)
  (arrivals, residuals) = ([154, 154, 1, 49, 142], [1, -1, 0, 0, 0])
  var counts: List<Counts> = List.filled_by(15, at => {
    (scale * arrivals[at / 3], 0, scale * (arrivals[at / 3] + residuals[at / 3]))
  })

  counts[0].2 += extra_night
  kept = kept_indicators(history_of([5, 4, 1, 2, 3], counts))
  expect kept.has(:hotel_nights) == (extra_night == 1)
}

test "an indicator that varies by under one part in ten million is left out" {
  counts: List<Counts> = List.filled_by(15, at => (1_000_000_000 + at, 0, 0))
  expect kept_indicators(history_of([5, 4, 1, 2, 3], counts)).is_empty()
}
