import io
import random
import server/scenarios { CommandResult, read_file, run_command, write_file }
import ./calendar { Quarter }
import ./command {
  four_months, months_with_nights, saved_release, saved_rows, too_few_notice, two_quarters,
  with_tool,
}
import ./generated { Command, Few, Step, Vintage, publish }
import ./plain_tolerance
import ./printed
import ./release_file { Row }
import ./samples { figure, history_of }

// Months from 2020-01, of which the first three are surveyed.
fn figures_of(amounts: [Amount]) -> List<Figure> {
  List.filled_by(
    amounts.size,
    at => figure(at, amounts[at], if at < 3 { :surveyed } else { :provisional }),
  )
}

fn spending(
  fresh: [Amount],
  published: [Amount],
  tolerance: Amount,
  reopen: Quarter? = none,
) -> List<Int> {
  history = history_of([fresh[..3].sum()], List.filled(fresh.size, (0, 0, 0)))
  previous = Published(figures_of(published))
  figures = leave_trifles(history, figures_of(fresh), previous, Request { reopen }, tolerance)
  figures.map(figure => figure.spending)
}

test "a provisional month is left if it moves by the tolerance or less, up or down" {
  expect spending([1, 2, 3, 50, 50, 50, 50, 50], [1, 2, 3, 55, 45, 56, 44], 5)
    == [1, 2, 3, 55, 45, 50, 50, 50]
}

test "a quarter is left if all its months are within the tolerance, and its total is the same" {
  expect spending([10, 20, 30], [15, 18, 27], 5) == [15, 18, 27]
  expect spending([10, 20, 30], [15, 18, 28], 5) == [10, 20, 30]
}

test "a month within the tolerance is revised if its quarter wouldn't add up" {
  expect spending([10, 20, 30], [16, 18, 26], 5) == [10, 20, 30]
  expect spending([10, 20, 30], [11, 29, 20], 5) == [10, 20, 30]
}

test "two months whose changes cancel out are left, whatever the third does" {
  third = each(7, 19)
  expect spending([10, 10, 10], [12, 8, third], 5) == [12, 8, 10]
  expect spending([10, 10, 10], [12, third, 8], 5) == [12, 10, 8]
  expect spending([10, 10, 10], [third, 12, 8], 5) == [10, 12, 8]
  expect spending([10, 10, 10], [12, 8], 5) == [12, 8, 10]
}

test "of two pairs that would do, the earlier is left" {
  expect spending([10, 10, 10], [12, 8, 12], 5) == [12, 8, 10]
  expect spending([10, 10, 10], [12, 8, 8], 5) == [12, 8, 10]
  expect spending([10, 10, 10], [12, 12, 8], 5) == [12, 10, 8]
}

test "nothing is left from the reopened quarter on" {
  (year, number, expected) = each(
    (2019, 4, [10, 20, 30, 40]),
    (2020, 1, [10, 20, 30, 40]),
    (2020, 2, [11, 19, 30, 40]),
    (2020, 3, [11, 19, 30, 41]),
  )
  expect spending([10, 20, 30, 40], [11, 19, 30, 41], 5, Quarter { year, number }) == expected
}

test "published months may add up past 64 bits" {
  most = Int.max_value()
  expect spending([most, 0, 0, 0], [most, most, most, most], most) == [most, 0, 0, most]
  expect spending([most, 0, 0], [0, most, most], most) == [0, most, 0]
}

test "--tolerance needs a previous release, and a whole number that isn't negative" with scenarios {
  (options, message) = each(
    ("--tolerance 500", "--tolerance needs --previous"),
    ("--tolerance 0", "--tolerance needs --previous"),
    (
      "--previous p --tolerance {each("0.5", "-1", "5,000", "1e3", "1%", "9223372036854775808")}",
      "--tolerance",
    ),
    ("--previous p --tolerance", "--tolerance"),
  )
  with_tool(() => {
    write_file("p", saved_release)
    outcome = run_command("q m --save out {options}")
    expect outcome.exit_code == 2 and outcome.stdout == "" and read_file("out") is none
    expect outcome.stderr.lines()[0].contains(message)
  })
}

// Two quarters, whose proportional figures are 100, 200 and 300 thousand, and 240, 300 and 360. The
// months after them are 180, 120, 210 and 150 thousand. The previous release is written to p.
fn write_tolerance_inputs(months: Size, surveyed: [Int], provisional: [Int]) {
  write_file("q", "quarter,spending\n2025-Q1,600000\n2025-Q2,900000\n")
  nights = [1000, 2000, 3000, 1600, 2000, 2400, 1200, 800, 1400, 1000]
  write_file("m", months_with_nights(nights[..months]))
  write_file("p", release_file.text(release_file.rows_from(2025, [], surveyed, provisional)))
}

test "months within the tolerance are printed and saved as they were published" with scenarios {
  report = """
    Monthly spending
    Month    Spending  Quarter  Survey total
    2025-01   100,400
    2025-02   199,750
    2025-03   299,850  2025-Q1       600,000
    2025-04   240,000
    2025-05   300,000
    2025-06   360,000  2025-Q2       900,000

    Provisional figures
    Month    Spending  Quarter  Status
    2025-07   180,300  2025-Q3  provisional
    2025-08   120,000  2025-Q3  provisional
    2025-09   210,000  2025-Q3  provisional

    Revisions since the previous release
    Month    Previous      Now  Change  Percent  Status
    2025-04   243,000  240,000  -3,000   -1.23%  surveyed
    2025-05   295,000  300,000  +5,000   +1.69%  surveyed
    2025-06   362,000  360,000  -2,000   -0.55%  surveyed
    2025-08   124,000  120,000  -4,000   -3.23%  provisional
    Months revised: 4, unchanged: 4, new: 1.
    Months left as published, within the tolerance of 500: 4.

    """
  next_report = """
    Monthly spending
    Month    Spending  Quarter  Survey total
    2025-01   100,000
    2025-02   200,000
    2025-03   300,000  2025-Q1       600,000
    2025-04   240,000
    2025-05   300,000
    2025-06   360,000  2025-Q2       900,000

    Provisional figures
    Month    Spending  Quarter  Status
    2025-07   180,000  2025-Q3  provisional
    2025-08   120,000  2025-Q3  provisional
    2025-09   210,000  2025-Q3  provisional

    Revisions since the previous release
    Month    Previous      Now  Change  Percent  Status
    2025-01   100,400  100,000    -400   -0.40%  surveyed
    2025-02   199,750  200,000    +250   +0.13%  surveyed
    2025-03   299,850  300,000    +150   +0.05%  surveyed
    2025-07   180,300  180,000    -300   -0.17%  provisional
    Months revised: 4, unchanged: 5, new: 0.

    """
  with_tool(() => {
    write_tolerance_inputs(
      9,
      [100_400, 199_750, 299_850, 243_000, 295_000, 362_000],
      [180_300, 124_000],
    )
    expect run_command("q m --previous p --tolerance 500 --save r1")
      == CommandResult { stdout: too_few_notice + report }
    expect run_command("q m --previous r1")
      == CommandResult { stdout: too_few_notice + next_report }
  })
}

test "a change of just the tolerance is left, up or down, and one more unit isn't" with scenarios {
  report = """
    Monthly spending
    Month    Spending  Quarter  Survey total
    2025-01   100,000
    2025-02   200,000
    2025-03   300,000  2025-Q1       600,000
    2025-04   240,000
    2025-05   300,000
    2025-06   360,000  2025-Q2       900,000

    Provisional figures
    Month    Spending  Quarter  Status
    2025-07   181,000  2025-Q3  provisional
    2025-08   119,000  2025-Q3  provisional
    2025-09   210,000  2025-Q3  provisional
    2025-10   150,000  2025-Q4  provisional

    Revisions since the previous release
    Month    Previous      Now  Change  Percent  Status
    2025-09   211,001  210,000  -1,001   -0.47%  provisional
    2025-10   148,999  150,000  +1,001   +0.67%  provisional
    Months revised: 2, unchanged: 8, new: 0.
    Months left as published, within the tolerance of 1,000: 2.

    """
  with_tool(() => {
    write_tolerance_inputs(
      10,
      [100_000, 200_000, 300_000, 240_000, 300_000, 360_000],
      [181_000, 119_000, 211_001, 148_999],
    )
    expect run_command("q m --previous p --tolerance 1000")
      == CommandResult { stdout: too_few_notice + report }
  })
}

test "the report revises months within the tolerance whose changes don't cancel out"
    with scenarios {
  months = """
    month,air_arrivals,cruise_calls,hotel_nights
    2025-01,5,1,10
    2025-02,5,1,20
    2025-03,5,1,30
    2025-04,5,1,30
    2025-05,5,1,20
    2025-06,5,1,10

    """
  report = """
    Monthly spending
    Month    Spending  Quarter  Survey total
    2025-01     1,020
    2025-02     1,980
    2025-03     3,000  2025-Q1         6,000
    2025-04     4,500
    2025-05     3,000
    2025-06     1,500  2025-Q2         9,000

    Provisional figures
    None: every month has been surveyed.

    Revisions since the previous release
    Month    Previous    Now  Change  Percent  Status
    2025-03     3,020  3,000     -20   -0.66%  surveyed
    2025-04     4,560  4,500     -60   -1.32%  surveyed
    2025-05     2,970  3,000     +30   +1.01%  surveyed
    2025-06     1,470  1,500     +30   +2.04%  surveyed
    Months revised: 4, unchanged: 2, new: 0.
    Months left as published, within the tolerance of 50: 2.

    """
  previous = release_file.rows_from(2025, [], [1020, 1980, 3020, 4560, 2970, 1470], [])
  with_tool(() => {
    write_file("q", two_quarters)
    write_file("m", months)
    write_file("p", release_file.text(previous))
    expect run_command("q m --previous p --tolerance 50")
      == CommandResult { stdout: too_few_notice + report }
  })
}

test "a month that's left is still listed if its status changed" with scenarios {
  report = """
    Monthly spending
    Month    Spending  Quarter  Survey total
    2025-01   100,000
    2025-02   200,000
    2025-03   300,000  2025-Q1       600,000
    2025-04   240,200
    2025-05   299,900
    2025-06   359,900  2025-Q2       900,000

    Provisional figures
    Month    Spending  Quarter  Status
    2025-07   180,000  2025-Q3  provisional

    Revisions since the previous release
    Month    Previous      Now  Change  Percent  Status
    2025-04   240,200  240,200       0    0.00%  surveyed, was provisional
    2025-05   299,900  299,900       0    0.00%  surveyed, was provisional
    2025-06   359,900  359,900       0    0.00%  surveyed, was provisional
    Months revised: 3, unchanged: 3, new: 1.
    Months left as published, within the tolerance of 250: 3.

    """
  with_tool(() => {
    write_tolerance_inputs(7, [100_000, 200_000, 300_000], [240_200, 299_900, 359_900])
    expect run_command("q m --previous p --tolerance 250")
      == CommandResult { stdout: too_few_notice + report }
  })
}

test "the tolerance doesn't apply from the reopened quarter on" with scenarios {
  report = """
    Monthly spending
    Month    Spending  Quarter  Survey total
    2025-01   100,040
    2025-02   199,975
    2025-03   299,985  2025-Q1       600,000
    2025-04   240,000
    2025-05   300,000
    2025-06   360,000  2025-Q2       900,000

    Provisional figures
    Month    Spending  Quarter  Status
    2025-07   180,000  2025-Q3  provisional

    Revisions since the previous release
    Month    Previous      Now  Change  Percent  Status
    2025-04   240,020  240,000     -20   -0.01%  surveyed
    2025-05   299,990  300,000     +10   +0.00%  surveyed
    2025-06   359,990  360,000     +10   +0.00%  surveyed
    2025-07   180,030  180,000     -30   -0.02%  provisional
    Months revised: 4, unchanged: 3, new: 0.
    Months left as published, within the tolerance of 50: 3.

    """
  with_tool(() => {
    write_tolerance_inputs(7, [100_040, 199_975, 299_985, 240_020, 299_990, 359_990], [180_030])
    expect run_command("q m --previous p --tolerance 50 --reopen 2025-Q2")
      == CommandResult { stdout: too_few_notice + report }
  })
}

test "small changes don't pile up unpublished over several releases" with scenarios {
  with_tool(() => {
    write_file("r0", saved_release)
    for at, (nights, spending) in [(41, 4000), (42, 4000), (43, 4300), (44, 4300)] {
      write_file("m", four_months.replace(",40", ",{nights}"))
      expect run_command("q m --previous r{at} --tolerance 200 --save r{at + 1}").exit_code == 0
      expect read_file("r{at + 1}") == saved_release.replace("4000", "{spending}")
    }
  })
}

test "the tolerance leaves Chow-Lin's months too, and doesn't affect the fit" with scenarios {
  quarters = """
    quarter,spending
    2024-Q1,66215130
    2024-Q2,48671032
    2024-Q3,39481755
    2024-Q4,52550392
    2025-Q1,67486163
    2025-Q2,48400432
    2025-Q3,41504352
    2025-Q4,53014584

    """
  months = """
    month,air_arrivals,cruise_calls,hotel_nights
    2024-01,21831,20,95970
    2024-02,20536,21,95569
    2024-03,19549,18,95750
    2024-04,18578,15,82343
    2024-05,18041,3,87299
    2024-06,12912,5,64126
    2024-07,14953,1,63140
    2024-08,16189,0,64845
    2024-09,11231,10,51122
    2024-10,13269,10,63716
    2024-11,17214,18,81785
    2024-12,18263,25,86576
    2025-01,21465,28,101041
    2025-02,22916,22,89456
    2025-03,22382,19,100678
    2025-04,19744,10,98668
    2025-05,15668,5,68271
    2025-06,13075,2,61082
    2025-07,14740,0,65906
    2025-08,14931,0,76315
    2025-09,12571,4,54190
    2025-10,13513,10,65138
    2025-11,17466,16,86901
    2025-12,18161,22,95691
    2026-01,21812,22,94599
    2026-02,21023,19,97153

    """
  previous = """
    month,spending,status,method
    2024-01,22742061,final,chow-lin
    2024-02,22223842,final,chow-lin
    2024-03,21249227,final,chow-lin
    2024-04,18527020,final,chow-lin
    2024-05,17335159,final,chow-lin
    2024-06,12808853,final,chow-lin
    2024-07,13502914,final,chow-lin
    2024-08,14285979,final,chow-lin
    2024-09,11692862,final,chow-lin
    2024-10,14013324,final,chow-lin
    2024-11,18479570,final,chow-lin
    2024-12,20057498,final,chow-lin
    2025-01,23068122,surveyed,chow-lin
    2025-02,21885091,surveyed,chow-lin
    2025-03,22532950,surveyed,chow-lin
    2025-04,20417979,surveyed,chow-lin
    2025-05,15060755,surveyed,chow-lin
    2025-06,12921698,surveyed,chow-lin
    2025-07,14090972,surveyed,chow-lin
    2025-08,15234572,surveyed,chow-lin
    2025-09,12178808,surveyed,chow-lin
    2025-10,14043740,surveyed,chow-lin
    2025-11,18575245,surveyed,chow-lin
    2025-12,20395599,surveyed,chow-lin
    2026-01,22095681,provisional,chow-lin

    """
  report = """
    Method: Chow-Lin
    constant      291,313.20  a month
    air arrivals      463.14  each
    cruise calls  100,412.26  each
    hotel nights      101.63  each
    rho                0.500  (the unexplained part's correlation from month to month)
    Caution: with under 12 quarters, the fit is uncertain.

    Final through 2024-Q4. Months carried over: 12, of which proportional: 0.

    Monthly spending
    Month      Spending  Quarter  Survey total
    2024-01  22,742,061
    2024-02  22,223,842
    2024-03  21,249,227  2024-Q1    66,215,130
    2024-04  18,527,020
    2024-05  17,335,159
    2024-06  12,808,853  2024-Q2    48,671,032
    2024-07  13,502,914
    2024-08  14,285,979
    2024-09  11,692,862  2024-Q3    39,481,755
    2024-10  14,013,324
    2024-11  18,479,570
    2024-12  20,057,498  2024-Q4    52,550,392
    2025-01  23,068,122
    2025-02  21,885,091
    2025-03  22,532,950  2025-Q1    67,486,163
    2025-04  20,417,979
    2025-05  15,060,755
    2025-06  12,921,698  2025-Q2    48,400,432
    2025-07  14,090,972
    2025-08  15,234,572
    2025-09  12,178,808  2025-Q3    41,504,352
    2025-10  14,043,740
    2025-11  18,575,245
    2025-12  20,395,599  2025-Q4    53,014,584

    Provisional figures
    Month      Spending  Quarter  Status
    2026-01  22,095,681  2026-Q1  provisional
    2026-02  21,748,760  2026-Q1  provisional

    Revisions since the previous release
    Months revised: 0, unchanged: 25, new: 1.
    Months left as published, within the tolerance of 5,000: 13.

    """
  with_tool(() => {
    write_file("q", quarters)
    write_file("m", months)
    write_file("p", previous)
    expect run_command("q m --previous p --tolerance 5000 --rho 0.5")
      == CommandResult { stdout: report }
  })
}

// Runs the step with and without the tolerance, and checks that they differ just as the plain model
// says. Returns the rows that were saved with it.
fn check_tolerance(step: Step, seed: u64, previous: [Row], tolerance: Int) -> List<Row>? {
  write_file("p", release_file.text(previous))
  Command { line, history, reopen, .. } = step.prepare(seed, "p")

  // An earlier release under these names may have final months, which can't be saved over.
  io.remove("fresh")
  io.remove("out")
  without = run_command("{line} --save fresh")
  outcome = run_command("{line} --save out --tolerance {tolerance}")
  if without.exit_code != 0 {
    expect outcome == without
    return none
  }

  expect outcome.exit_code == 0 and outcome.stderr == ""
  fresh = saved_rows("fresh")
  saved = saved_rows("out")
  expect saved == plain_tolerance.expected_rows(fresh, previous, reopen, tolerance)

  var left = 0
  for at, row in saved {
    expect (row.spending - fresh[at].spending).abs() <= tolerance
    if row.spending != fresh[at].spending { left += 1 }
  }

  last_line =
    "Months left as published, within the tolerance of {tolerance.with_commas()}: {left}.\n"
  report = outcome.stdout.strip_suffix(last_line) else panic("the count is the last line")
  expect report.cut_text("Monthly spending").0 == without.stdout.cut_text("Monthly spending").0
  printed.check_tables(report, history, saved)
  printed.check_revisions(report, previous, saved)
  saved
}

test "any series of releases keeps the rules for the tolerance" (
  seed: u64,
  first: Vintage,
  steps: [(Step, Few); 3],
) with scenarios {
  with_tool(() => {
    var previous = publish(first, seed, "first", "").rows
    for (step, size) in steps {
      tolerance = [0, 5000, 50_000, 500_000, Int.max_value()][size]
      previous = check_tolerance(step, seed, previous, tolerance) else continue
    }
  })
}

// Real revisions seldom cancel in pairs, tie, or fall just on the tolerance.
test "a release that's a few units from the previous one keeps the rules for the tolerance" (
  step: Step,
  seed: u64,
  tolerance: Few,
) with scenarios {
  with_tool(() => {
    var previous = publish(step.vintage, 1, "first", "").rows
    var rng = random.new(seed)
    for edit row in previous { row.spending = (row.spending + rng.below(7) - 3).abs() }
    _ = check_tolerance(Step { ..step, is_restated: false }, 1, previous, tolerance)
  })
}
