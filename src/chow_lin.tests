import random
import server/scenarios { CommandResult, run_command, write_file }
import ./command { example_months, example_quarters, months_header, with_example, with_tool }
import ./history { Amount }
import ./printed
import ./samples { Counts, history_of, is_close, island }
import ./textbook

fn by_the_book(history: History, rho: Rho) -> textbook.Answer {
  x: textbook.Matrix = history.months.map(month => {
    [1.0, F64(month.air_arrivals), F64(month.cruise_calls), F64(month.hotel_nights)]
  })

  textbook.chow_lin(history.surveys.map(survey => F64(survey.spending)), x, F64(rho.units) / 1000.0)
}

fn coefficients(model: Model) -> List<F64> {
  [model.constant] + model.terms.map(term => term.coefficient)
}

type Quarters = Int where 8 <= it <= 14
type Later = Int where 0 <= it <= 4

// The months are around ten million.
test "the estimates and coefficients match the textbook's" (
  seed: u64,
  quarters: Quarters,
  later: Later,
  rho: Rho,
) {
  history = island(seed, quarters, later)
  expected = by_the_book(history, rho)
  found = fit(history, rho)
  expect is_close(found.estimates, expected.estimates, 0.01)
  expect is_close(coefficients(found.model), expected.coefficients, 0.01)
}

test "by the textbook's likelihood, no other rho is better" {
  history = island(each(1, 2, 3, 4), each(5, 12), 0)
  best = by_the_book(history, fit(history, none).model.rho).log_likelihood
  for thousandths in 0..1000 {
    expect by_the_book(history, Rho.units(thousandths)).log_likelihood <= best + 1e-6
  }
}

test "a long history gives back the relation that made it" {
  model = fit(island(7, 400, 0), none).model
  expect 0.85 <= model.rho <= 0.95
  truth = [1_000_000.0, 300.0, 40_000.0, 120.0]
  found = coefficients(model)
  expect is_close(List.filled_by(4, at => found[at] / truth[at]), [1.0, 1.0, 1.0, 1.0], 0.1)
}

// Twenty months whose spending is exactly 50 + 3 × arrivals + 2 × nights.
fn check_exact_relation(calls: fn(Int) -> Int, kept: [Indicator]) {
  counts: List<Counts> = List.filled_by(20, at => (at * at % 17, calls(at), at * 7 % 11))
  spending = counts.map(((arrivals, _, nights)) => 50 + 3 * arrivals + 2 * nights)
  totals: List<Amount> = List.filled_by(6, at => spending[3 * at..3 * at + 3].sum())
  found = fit(history_of(totals, counts), none)
  expect is_close(found.estimates, spending.map(amount => F64(amount)), 1e-9)
  expect found.model.terms.map(term => term.indicator) == kept
  expect found.model.rho == 0
}

test "an exact relation gives back the true months" {
  check_exact_relation(at => at % 4, [:air_arrivals, :cruise_calls, :hotel_nights])
}

test "an indicator that adds nothing is left out" {
  others: [Indicator; 2] = [:air_arrivals, :hotel_nights]
  check_exact_relation(_ => 0, others)
  check_exact_relation(at => at % 3, others)  // It varies, but every quarter's sum is the same.
  check_exact_relation(at => 2 * (at * at % 17) + 1, others)  // It follows arrivals.
}

// The same totals, with each month's counts replaced.
fn with_counts(history: History, counts: fn(Activity) -> Counts) -> History {
  history_of(history.surveys.map(survey => survey.spending), history.months.map(counts))
}

type Fitted = Int where 5 <= it <= 20
type Tenths = Int where 10 <= it <= 100

// How an office might estimate a count that it doesn't collect. The result is rounded.
data Recipe { base: u16, per_arrival: Tenths, per_call: u16 }

fn Recipe.count(self, arrivals: Int, calls: Int) -> Int {
  Int(@base) + (@per_arrival * arrivals + Int(@per_call) * calls + 5) / 10
}

test "an indicator that was worked out from those before it moves no month" (
  seed: u64,
  quarters: Fitted,
  recipe: Recipe,
  rho: Rho,
) {
  are_calls_derived = each(false, true)
  counted = island(seed, quarters, 2)
  derived = with_counts(counted, month => if are_calls_derived {
    (month.air_arrivals, recipe.count(month.air_arrivals, 0), month.hotel_nights)
  } else {
    (month.air_arrivals, month.cruise_calls, recipe.count(month.air_arrivals, month.cruise_calls))
  })

  without = with_counts(counted, month => if are_calls_derived {
    (month.air_arrivals, 0, month.hotel_nights)
  } else {
    (month.air_arrivals, month.cruise_calls, 0)
  })

  expect fit(derived, rho).estimates == fit(without, rho).estimates
}

fn kept_indicators(history: History) -> List<Indicator> {
  fit(history, Rho.units(0)).model.terms.map(term => term.indicator)
}

// The limit falls at a scatter of about 200.
test "an indicator is kept just if over 1/10,000 of its variation is its own" (
  seed: u64,
  quarters: Fitted,
) {
  (calls_scatter, nights_scatter) = (each(50, 200, 800), each(50, 200, 800))
  var rng = random.new(seed)
  history = with_counts(island(seed, quarters, 0), month => {
    calls = 4 * month.air_arrivals + rng.below(calls_scatter)
    (month.air_arrivals, calls, calls + rng.below(nights_scatter))
  })

  var x: textbook.Matrix = List.filled(quarters, [1.0]), expected = List<Indicator>()
  for indicator in Indicator.all {
    sums = List.filled_by(quarters, at => {
      F64(history.months[3 * at..3 * at + 3].sum(month => month.count(indicator)))
    })

    if textbook.unexplained_share(sums, x) <= 0.0001 { continue }
    expected.push(indicator)
    for at, edit row in x { row.push(sums[at]) }
  }

  expect kept_indicators(history) == expected
}

// The nights' squared residuals add up to 2 × scale², and their squared distances from their mean
// to 20,000 × scale². At the largest scale, a quarter's sum doesn't fit in 64 bits.
test "an indicator that's just on the limit is left out, and one night past it is kept" {
  scale = each(1, 3, 7, 1000, 123_456_789, 50_000_000_000_000_000)
  extra_night = each(0, 1)
  (arrivals, residuals) = ([154, 154, 1, 49, 142], [1, -1, 0, 0, 0])
  var counts: List<Counts> = List.filled_by(15, at => {
    (scale * arrivals[at / 3], 0, scale * (arrivals[at / 3] + residuals[at / 3]))
  })

  counts[0].2 += extra_night
  kept = kept_indicators(history_of([5, 4, 1, 2, 3], counts))
  expect kept.has(:hotel_nights) == (extra_night == 1)
}

test "an indicator that varies by under one part in ten million is left out" {
  counts: List<Counts> = List.filled_by(15, at => (1_000_000_000 + at, 0, 0))
  expect kept_indicators(history_of([5, 4, 1, 2, 3], counts)).is_empty()
}

// The expected numbers come from a separate program, which used whole matrices and 50 digits.
test "the example is fitted by Chow-Lin" with scenarios {
  method = """
    Method: Chow-Lin
    constant      477,529.38  a month
    air arrivals      381.31  each
    cruise calls   93,422.24  each
    hotel nights      135.10  each
    rho                0.081  (the unexplained part's correlation from month to month)

    Monthly spending
    Month      Spending  Quarter  Survey total
    2022-01  19,383,829
    2022-02  21,464,718
    2022-03  20,003,376  2022-Q1    60,851,923

    """
  provisional = """
    2026-10  11,887,395  2026-Q4  provisional
    2026-11  19,169,851  2026-Q4  provisional

    Revisions since the previous release
    No previous release was given (see --previous).

    """
  with_example(() => {
    output = run_command("q m").stdout
    expect output.starts_with(method)
    expect output.ends_with(provisional)
  })
}

test "rho can be fixed, within its range" with scenarios {
  with_example(() => {
    expect run_command("q m --rho 0.081") == run_command("q m")
    expect run_command("q m --rho 0.9").stdout.contains(" 0.900  (the unexplained")
    expect run_command("q m --rho {each("1", "-0.1", "high")}").exit_code == 2
  })
}

test "a short history gets a caution, and an unused indicator is named" with scenarios {
  with_example(() => {
    write_file("q", example_quarters.utf8_lossy().lines()[..12].join("\n"))
    expect run_command("q m").stdout.contains("Caution: with under 12 quarters")
    rows = example_months.utf8_lossy().lines()[1..].map(row => "{row},0\n")
    write_file("m", "month,air_arrivals,unused,hotel_nights,cruise_calls\n" + rows.join(""))
    expect run_command("q m").stdout.lines()[3].words().list()[..4]
      == ["cruise", "calls", "left", "out"]
  })
}

test "twelve quarters need no caution" with scenarios {
  with_example(() => {
    write_file("q", example_quarters.utf8_lossy().lines()[..13].join("\n"))
    report = run_command("q m").stdout
    expect report.starts_with("Method: Chow-Lin\n") and not report.contains("Caution")
  })
}

// Keeps the example's first six quarters, and a month for each of these hotel nights.
fn write_six_quarters(nights: [Int]) {
  write_file("q", example_quarters.utf8_lossy().cut_text("2023-Q3").0)
  rows = example_months.utf8_lossy().lines()[1..]
  months = List.filled_by(nights.size, at => "{rows[at].cut_last(',').0},{nights[at]}\n")
  write_file("m", months_header + months.join(""))
}

test "hotel nights that were worked out from arrivals are left out" with scenarios {
  report = """
    Method: Chow-Lin
    constant      -1,491,290.35  a month
    air arrivals       1,127.79  each
    cruise calls     117,950.64  each
    hotel nights       left out  (it doesn't vary, or only as the lines above do)
    rho                   0.205  (the unexplained part's correlation from month to month)
    Caution: with under 12 quarters, the fit is uncertain.

    Monthly spending
    Month      Spending  Quarter  Survey total
    2022-01  19,467,933
    2022-02  21,290,889
    2022-03  20,093,101  2022-Q1    60,851,923
    2022-04  16,714,679
    2022-05  11,210,756
    2022-06  10,937,205  2022-Q2    38,862,640
    2022-07  14,329,541
    2022-08  14,156,081
    2022-09   7,771,740  2022-Q3    36,257,362
    2022-10  10,140,733
    2022-11  14,901,959
    2022-12  23,416,930  2022-Q4    48,459,622
    2023-01  23,253,867
    2023-02  22,508,161
    2023-03  23,722,868  2023-Q1    69,484,896
    2023-04  18,854,947
    2023-05  13,612,201
    2023-06  12,673,927  2023-Q2    45,141,075

    Provisional figures
    None: every month has been surveyed.

    Revisions since the previous release
    No previous release was given (see --previous).

    """
  arrivals =
    example_months.utf8_lossy().lines()[1..19].map(row => printed.number(row.split(',').list()[1]))
  with_example(() => {
    write_six_quarters(arrivals.map(count => (44 * count + 5) / 10))
    expect run_command("q m") == CommandResult { stdout: report }
  })
}

test "hotel nights that say just a little more than arrivals are kept" with scenarios {
  report = """
    Method: Chow-Lin
    constant      450,652.31  a month
    air arrivals  -13,184.44  each
    cruise calls   93,596.94  each
    hotel nights    3,219.07  each
    rho                0.500  (the unexplained part's correlation from month to month)
    Caution: with under 12 quarters, the fit is uncertain.

    Monthly spending
    Month      Spending  Quarter  Survey total
    2022-01  19,377,171
    2022-02  21,463,537
    2022-03  20,011,215  2022-Q1    60,851,923
    2022-04  15,380,874
    2022-05  11,866,882
    2022-06  11,614,884  2022-Q2    38,862,640
    2022-07  14,054,648
    2022-08  14,104,671
    2022-09   8,098,043  2022-Q3    36,257,362
    2022-10  11,084,221
    2022-11  15,110,577
    2022-12  22,264,824  2022-Q4    48,459,622
    2023-01  23,035,927
    2023-02  23,806,978
    2023-03  22,641,991  2023-Q1    69,484,896
    2023-04  17,226,803
    2023-05  14,915,395
    2023-06  12,998,877  2023-Q2    45,141,075

    Provisional figures
    Month      Spending  Quarter  Status
    2023-07  15,172,239  2023-Q3  provisional

    Revisions since the previous release
    No previous release was given (see --previous).

    """
  nights = [
    72538, 81810, 78328, 69716, 50697, 49380, 60490, 59117, 34007, 39885,
    54881, 85398, 87351, 87289, 91003, 73491, 57494, 53969, 63010,
  ]
  with_example(() => {
    write_six_quarters(nights)
    expect run_command("q m --rho 0.5") == CommandResult { stdout: report }
  })
}

// Their variation is their own, so the 1/10,000 rule alone would keep them.
test "arrivals that barely vary beside their size are left out, and the report says so"
    with scenarios {
  quarters = """
    quarter,spending
    2024-Q1,15200
    2024-Q2,9100
    2024-Q3,10300
    2024-Q4,17900
    2025-Q1,14800

    """
  months = """
    month,air_arrivals,cruise_calls,hotel_nights
    2024-01,1000000000,0,400
    2024-02,1000000001,0,500
    2024-03,1000000004,0,600
    2024-04,1000000002,0,300
    2024-05,1000000002,0,250
    2024-06,1000000004,0,350
    2024-07,1000000001,0,200
    2024-08,1000000000,0,300
    2024-09,1000000001,0,450
    2024-10,1000000004,0,500
    2024-11,1000000002,0,600
    2024-12,1000000002,0,700
    2025-01,1000000004,0,600
    2025-02,1000000001,0,500
    2025-03,1000000000,0,400
    2025-04,1000000001,0,350

    """
  report = """
    Method: Chow-Lin
    constant        319.92  a month
    air arrivals  left out  (it doesn't vary, or only as the lines above do)
    cruise calls  left out  (it doesn't vary, or only as the lines above do)
    hotel nights      9.40  each
    rho              0.500  (the unexplained part's correlation from month to month)
    Caution: with under 12 quarters, the fit is uncertain.

    Monthly spending
    Month    Spending  Quarter  Survey total
    2024-01     4,148
    2024-02     5,082
    2024-03     5,970  2024-Q1        15,200
    2024-04     3,030
    2024-05     2,535
    2024-06     3,535  2024-Q2         9,100
    2024-07     2,298
    2024-08     3,302
    2024-09     4,700  2024-Q3        10,300
    2024-10     5,076
    2024-11     5,962
    2024-12     6,862  2024-Q4        17,900
    2025-01     5,878
    2025-02     4,925
    2025-03     3,997  2025-Q1        14,800

    Provisional figures
    Month    Spending  Quarter  Status
    2025-04     3,568  2025-Q2  provisional

    Revisions since the previous release
    No previous release was given (see --previous).

    """
  with_tool(() => {
    write_file("q", quarters)
    write_file("m", months)
    expect run_command("q m --rho 0.5") == CommandResult { stdout: report }
  })
}
