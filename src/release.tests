import server/scenarios { read_file, run_command, write_file }
import ./command { example_quarters, four_months, refused, saved_release, with_example, with_tool }
import ./samples { Counts, history_of, is_close, island }

fn spending(release: Release) -> List<Int> { release.figures.map(figure => figure.spending) }

const any_model = Model { rho: 0, constant: 0.0, terms: [] }

// One quarter of 600, whose proportional figures are 100, 200, 300 and a provisional 400.
fn given_estimates(take estimates: List<F64>) -> Release {
  history = history_of([600], [(0, 0, 1), (0, 0, 2), (0, 0, 3), (0, 0, 4)])
  from_fit(history, Fit { model: any_model, estimates })
}

test "the largest month takes up the unit that rounding loses or gains" {
  expect spending(given_estimates([100.3, 300.4, 199.3, 7.5])) == [100, 301, 199, 8]
  expect spending(given_estimates([100.6, 299.7, 199.7, 7.4])) == [101, 299, 200, 7]
}

test "of two largest months, the earlier gains a unit and the later loses one" {
  expect spending(given_estimates([250.3, 250.4, 99.3, 0.0])) == [251, 250, 99, 0]
  expect spending(given_estimates([249.6, 249.9, 100.5, 0.0])) == [250, 249, 101, 0]
}

test "in any small quarter, only a largest month takes up the unit" {
  weights: List<Int> = [each(0..5), each(0..5), each(0..5)]
  miss = each(-1, 0, 1)
  total = Amount.of(weights.sum() + miss) else return
  largest = [0, 1, 2].filter(at => weights[at] == weights.max())
  var expected = copy weights
  expected[if miss > 0 { largest[0] } else { largest[largest.size - 1] }] += miss

  history = history_of([total], List.filled(3, (0, 0, 0)))
  estimates = weights.map(weight => F64(weight))
  expect spending(from_fit(history, Fit { model: any_model, estimates })) == expected
}

test "any negative month switches the whole series, even a provisional one" {
  var estimates: List<F64> = [250.0, 250.0, 100.0, 50.0]
  at = each(0..4)
  estimates[at] = each(-0.5, -1.0, -1e30)
  release = given_estimates(estimates)
  expect spending(release) == [100, 200, 300, 400]
  expect release.method is :proportional(:negative_month(month, _)) and month.month == at + 1
}

test "a month that rounds to 0 isn't negative" {
  release = given_estimates([-1e-9, 300.0, 300.0, -0.49])
  expect release.method is :chow_lin(_)
  expect spending(release) == [0, 300, 300, 0]
}

test "an estimate that's too large is refused" {
  expect given_estimates([200.0, 200.0, 200.0, 1e19]) fails TooLarge { .. }
}

// The first quarter is carried over as 1, 2 and 57, and the second is final but isn't carried. Its
// proportional figures are 100, 200, 300 and a provisional 400.
fn after_carried_quarter(take estimates: List<F64>) -> Release {
  history = history_of([60, 600], [1, 1, 1, 1, 2, 3, 4].map(nights => (0, 0, Count(nights))))
  carried = [
    Figure { month: history.months[0].month, spending: 1, status: :final },
    Figure { month: history.months[1].month, spending: 2, status: :final },
    Figure { month: history.months[2].month, spending: 57, status: :final },
  ]
  finals = [
    FinalQuarter { survey: history.surveys[0], carried },
    FinalQuarter { survey: history.surveys[1], carried: none },
  ]
  from_fit(history, Fit { model: any_model, estimates }, finals)
}

test "a carried month's estimate is ignored, even if it's negative or too large" {
  var estimates: List<F64> = [20.0, 20.0, 20.0, 250.0, 250.0, 100.0, 50.0]
  estimates[each(0..3)] = each(-0.5, -1e30, 1e19)
  release = after_carried_quarter(estimates)
  expect release.method is :chow_lin(_)
  expect spending(release) == [1, 2, 57, 250, 250, 100, 50]
}

test "the first negative month that isn't carried is quoted, and switches all that aren't" {
  var estimates: List<F64> = [-9.0, 20.0, 49.0, 250.0, 250.0, 100.0, -7.0]
  at = each(3..7)
  estimates[at] = -1.0
  release = after_carried_quarter(estimates)
  expect spending(release) == [1, 2, 57, 100, 200, 300, 400]
  expect release.method is :proportional(:negative_month(month, estimate))
    and month.month == at + 1
    and estimate == -1.0
}

test "the regression needs five quarters" {
  expect Release(island(1, each(1..5), 2), none).method is :proportional(:too_few_quarters)
  expect Release(island(1, 5, 2), none).method is :chow_lin(_)
}

test "each figure is within a unit of Chow-Lin's" (seed: u64, rho: Rho) {
  history = island(seed, 12, 2)
  release = Release(history, rho)
  expect release.method is :chow_lin(_)
  figures = spending(release).map(amount => F64(amount))
  expect is_close(figures, chow_lin.fit(history, rho).estimates, 1.0001)
}

// Nothing ties the totals to the indicators here, so the fits are wild and the columns degenerate.
fn check_any_history(totals: [Amount], counts: [Counts], rho: Rho?) {
  history = history_of(totals, counts)
  estimates = chow_lin.fit(history, rho).estimates
  expect estimates.all(estimate => estimate.is_finite())
  release = Release(history, rho) catch TooLarge(_) {
    // It takes an enormous number in the input to get one in the output.
    expect totals.any(total => total > 1 << 32)
      or counts.any(((a, b, c)) => max(a, max(b, c)) > 1 << 16)
    return
  }

  for at, total in totals { expect spending(release)[3 * at..3 * at + 3].sum() == total }
  expect (release.method is :proportional(_)) == estimates.any(estimate => estimate.round() < 0.0)
}

test "any numbers give a release" (totals: [Amount; 6], counts: [Counts; 20], rho: Rho?) {
  check_any_history(totals, counts, rho)
}

type Tiny = Int where 0 <= it <= 2

test "tiny totals and counts give a release" (
  totals: [Tiny; 5],
  counts: [(Tiny, Tiny, Tiny); 17],
  rho: Rho?,
) {
  check_any_history(
    totals.map(total => Amount(total)),
    counts.map(((a, b, c)) => (Count(a), Count(b), Count(c))),
    rho,
  )
}

test "an island with no visitors spends nothing" {
  release = Release(history_of(List.filled(6, 0), List.filled(19, (0, 0, 0))), none)
  expect spending(release) == List.filled(19, 0)
}

test "a negative month switches the method, and the report says so" with scenarios {
  notice = """
    Method: proportional allocation
    Switched from Chow-Lin, because the regression gave a negative month (-3,375,171 in 2023-09).
    """
  with_example(() => {
    rows = example_quarters.utf8_lossy().lines().map(row => {
      if row.starts_with("2023-Q3") { "2023-Q3,100000\n" } else { "{row}\n" }
    })

    write_file("q", rows.join(""))
    outcome = run_command("q m")
    expect outcome.exit_code == 0 and outcome.stdout.starts_with(notice)
    expect outcome.stdout.contains("2023-Q3       100,000\n")
  })
}

test "an estimate that's too large is refused, and the saved release is kept" with scenarios {
  with_tool(() => {
    write_file("m", four_months.replace(",40", ",{Int.max_value()}"))
    write_file("out", saved_release)
    expect run_command("q m --save out")
      == refused(1, "the estimate for 2026-04 is too large to hold")
    expect read_file("out") == saved_release
  })
}
