// Final months, corrections and reopening, tested through the whole command.
import server/scenarios { CommandResult, read_file, run_command, write_file }
import ./command {
  months_header, months_with_nights, one_quarter, refused, saved_release, saved_rows,
  too_few_notice, two_quarters, with_tool,
}
import ./generated { Command, Step, check_method }
import ./plain_finality { Run }
import ./printed
import ./release_file { Row }

// Saves r1, in which 2025-Q1 is final.
fn first_release() -> CommandResult {
  write_file("q", two_quarters)
  write_file("m", months_with_nights([100, 200, 300, 300, 200, 100, 200]))
  run_command("q m --final 2025-Q1 --save r1")
}

test "--final makes quarters final, at this run's figures" with scenarios {
  report = """
    Final through 2025-Q1. Months carried over: 0, of which proportional: 0.

    Monthly spending
    Month    Spending  Quarter  Survey total
    2025-01     1,000
    2025-02     2,000
    2025-03     3,000  2025-Q1         6,000
    2025-04     4,500
    2025-05     3,000
    2025-06     1,500  2025-Q2         9,000

    Provisional figures
    Month    Spending  Quarter  Status
    2025-07     3,000  2025-Q3  provisional

    Revisions since the previous release
    No previous release was given (see --previous).

    """
  saved = """
    month,spending,status,method
    2025-01,1000,final,proportional
    2025-02,2000,final,proportional
    2025-03,3000,final,proportional
    2025-04,4500,surveyed,proportional
    2025-05,3000,surveyed,proportional
    2025-06,1500,surveyed,proportional
    2025-07,3000,provisional,proportional

    """
  with_tool(() => {
    expect first_release() == CommandResult { stdout: too_few_notice + report }
    expect read_file("r1") == saved
  })
}

test "only a surveyed quarter can be made final" with scenarios {
  quarter = each("2024-Q4", "2025-Q3", "9999-Q4")
  with_tool(() => {
    write_file("q", two_quarters)
    write_file("m", months_with_nights([100, 200, 300, 300, 200, 100, 200, 200, 200]))
    expect run_command("q m --final {quarter} --save out")
      == refused(2, "{quarter} can't be final, because it isn't a surveyed quarter")
    expect run_command("q m --final 2025-03 --save out").exit_code == 2
    expect read_file("out") is none
  })
}

// Saves r2, after a new survey and new indicators for 2025-Q1.
fn second_release() -> CommandResult {
  expect first_release().exit_code == 0
  write_file("q", two_quarters + "2025-Q3,8000\n")
  write_file("m", months_with_nights([200, 200, 200, 200, 200, 100, 200, 100, 100]))
  run_command("q m --previous r1 --save r2")
}

test "a final quarter stays final, and keeps its figures" with scenarios {
  report = """
    Final through 2025-Q1. Months carried over: 3, of which proportional: 3.

    Monthly spending
    Month    Spending  Quarter  Survey total
    2025-01     1,000
    2025-02     2,000
    2025-03     3,000  2025-Q1         6,000
    2025-04     3,600
    2025-05     3,600
    2025-06     1,800  2025-Q2         9,000
    2025-07     4,000
    2025-08     2,000
    2025-09     2,000  2025-Q3         8,000

    Provisional figures
    None: every month has been surveyed.

    Revisions since the previous release
    Month    Previous    Now  Change  Percent  Status
    2025-04     4,500  3,600    -900  -20.00%  surveyed
    2025-05     3,000  3,600    +600  +20.00%  surveyed
    2025-06     1,500  1,800    +300  +20.00%  surveyed
    2025-07     3,000  4,000  +1,000  +33.33%  surveyed, was provisional
    Months revised: 4, unchanged: 3, new: 2.

    """
  with_tool(() => {
    expect second_release() == CommandResult { stdout: too_few_notice + report }
  })
}

test "a quarter with a month that's missing or provisional isn't carried over" with scenarios {
  rows = each(
    "2026-01,7,surveyed\n2026-02,7,surveyed\n",
    "2026-02,7,surveyed\n2026-03,7,surveyed\n",
    "2026-01,7,surveyed\n2026-02,7,provisional\n2026-03,7,surveyed\n",
  )
  with_tool(() => {
    write_file("p", "month,spending,status\n{rows}")
    expect run_command("q m --previous p --final 2026-Q1 --save out").stdout
      .contains("Months carried over: 0,")
    expect read_file("out") == saved_release.replace("surveyed", "final")
  })
}

test "quarters that are added to the front become final, but no later month does" with scenarios {
  with_tool(() => {
    write_file("p", "month,spending,status\n2026-10,1,final\n2026-11,1,final\n2026-12,1,final\n")
    expect run_command("q m --previous p --reopen 2026-Q4 --save out").exit_code == 0
    expect read_file("out") == saved_release.replace("surveyed", "final")
  })
}

test "once a closure is final, it no longer keeps the other months proportional" with scenarios {
  quarters = """
    quarter,spending
    2024-Q1,14000
    2024-Q2,1500
    2024-Q3,7801
    2024-Q4,17110
    2025-Q1,13930
    2025-Q2,11005
    """
  nights = [
    400, 500, 600, 300, 0, 0, 200, 300, 400, 500, 600, 700, 600, 500, 400, 300, 400, 500, 600,
  ]
  months =
    List.filled_by(nights.size, at => "{calendar.month_at(2024 * 12 + at)},100,2,{nights[at]}\n")
  first_report = """
    Method: proportional allocation
    Switched from Chow-Lin, because the regression gave a negative month (-539 in 2024-05).
    Spending follows hotel nights, or failing those, air arrivals and then cruise calls.

    Monthly spending
    Month    Spending  Quarter  Survey total
    2024-01     3,733
    2024-02     4,667
    2024-03     5,600  2024-Q1        14,000
    2024-04     1,500
    2024-05         0
    2024-06         0  2024-Q2         1,500
    2024-07     1,734
    2024-08     2,600
    2024-09     3,467  2024-Q3         7,801
    2024-10     4,753
    2024-11     5,703
    2024-12     6,654  2024-Q4        17,110
    2025-01     5,572
    2025-02     4,643
    2025-03     3,715  2025-Q1        13,930
    2025-04     2,751
    2025-05     3,668
    2025-06     4,586  2025-Q2        11,005

    Provisional figures
    Month    Spending  Quarter  Status
    2025-07     5,503  2025-Q3  provisional

    Revisions since the previous release
    No previous release was given (see --previous).

    """
  previous = """
    month,spending,status,method
    2024-01,3733,final,proportional
    2024-02,4667,final,proportional
    2024-03,5600,final,proportional
    2024-04,1500,final,proportional
    2024-05,0,final,proportional
    2024-06,0,final,proportional

    """
  report = """
    Method: Chow-Lin
    constant       -523.75  a month
    air arrivals  left out  (it doesn't vary, or only as the lines above do)
    cruise calls  left out  (it doesn't vary, or only as the lines above do)
    hotel nights     10.39  each
    rho              0.000  (the unexplained part's correlation from month to month)
    Caution: with under 12 quarters, the fit is uncertain.

    Final through 2024-Q2. Months carried over: 6, of which proportional: 6.

    Monthly spending
    Month    Spending  Quarter  Survey total
    2024-01     3,733
    2024-02     4,667
    2024-03     5,600  2024-Q1        14,000
    2024-04     1,500
    2024-05         0
    2024-06         0  2024-Q2         1,500
    2024-07     1,562
    2024-08     2,600
    2024-09     3,639  2024-Q3         7,801
    2024-10     4,665
    2024-11     5,703
    2024-12     6,742  2024-Q4        17,110
    2025-01     5,682
    2025-02     4,643
    2025-03     3,605  2025-Q1        13,930
    2025-04     2,630
    2025-05     3,668
    2025-06     4,707  2025-Q2        11,005

    Provisional figures
    Month    Spending  Quarter  Status
    2025-07     5,707  2025-Q3  provisional

    Revisions since the previous release
    Months revised: 0, unchanged: 6, new: 13.

    """
  with_tool(() => {
    write_file("q", quarters)
    write_file("m", months_header + months.join(""))
    write_file("p", previous)
    expect run_command("q m --rho 0") == CommandResult { stdout: first_report }
    expect run_command("q m --previous p --rho 0 --save out") == CommandResult { stdout: report }
    expect (read_file("out") else "").starts_with(previous + "2024-07,1562,surveyed,chow-lin\n")
  })
}

// Saves r3, in which 2025-Q1 is corrected and 2025-Q2 becomes final.
fn third_release() -> CommandResult {
  expect second_release().exit_code == 0
  write_file("q", "quarter,spending\n2025-Q1,6603\n2025-Q2,9000\n2025-Q3,8000\n")
  write_file("m", months_with_nights([200, 200, 200, 100, 100, 100, 200, 100, 100]))
  run_command("q m --previous r2 --final 2025-Q2 --save r3")
}

test "a carried quarter whose total has changed is corrected" with scenarios {
  report = """
    Final through 2025-Q2. Months carried over: 6, of which proportional: 6.
    Corrected 2025-Q1: its total was 6,000 and is now 6,603.

    Monthly spending
    Month    Spending  Quarter  Survey total
    2025-01     1,101
    2025-02     2,201
    2025-03     3,301  2025-Q1         6,603
    2025-04     3,600
    2025-05     3,600
    2025-06     1,800  2025-Q2         9,000
    2025-07     4,000
    2025-08     2,000
    2025-09     2,000  2025-Q3         8,000

    Provisional figures
    None: every month has been surveyed.

    Revisions since the previous release
    Month    Previous    Now  Change  Percent  Status
    2025-01     1,000  1,101    +101  +10.10%  final
    2025-02     2,000  2,201    +201  +10.05%  final
    2025-03     3,000  3,301    +301  +10.03%  final
    2025-04     3,600  3,600       0    0.00%  final, was surveyed
    2025-05     3,600  3,600       0    0.00%  final, was surveyed
    2025-06     1,800  1,800       0    0.00%  final, was surveyed
    Months revised: 6, unchanged: 3, new: 0.

    """
  with_tool(() => {
    expect third_release() == CommandResult { stdout: too_few_notice + report }
    expect run_command("q m --previous r3 --final 2025-Q1") == run_command("q m --previous r3")
  })
}

test "a correction is made in full, even within the tolerance" with scenarios {
  with_tool(() => {
    expect third_release().exit_code == 0
    expect run_command("q m --previous r2 --final 2025-Q2 --tolerance 1000").stdout
      == run_command("q m --previous r2 --final 2025-Q2").stdout
        + "Months left as published, within the tolerance of 1,000: 0.\n"
  })
}

test "equal months are corrected evenly, even if they were 0 or add up past 64 bits"
    with scenarios {
  (amount, old_total) = each((0, "0"), (Int.max_value(), "27,670,116,110,564,327,421"))
  saved = """
    month,spending,status,method
    2026-01,2001,final,chow-lin
    2026-02,2000,final,unknown
    2026-03,2000,final,proportional

    """
  with_tool(() => {
    write_file("q", one_quarter.replace("6000", "6001"))
    write_file("p", saved.replace("2001", "2000").replace("2000", "{amount}"))
    expect run_command("q m --previous p --save out").stdout.lines()[4..6] == [
      "Final through 2026-Q1. Months carried over: 3, of which proportional: 1.",
      "Corrected 2026-Q1: its total was {old_total} and is now 6,001.",
    ]
    expect read_file("out") == saved + "2026-04,4001,provisional,proportional\n"
  })
}

test "a final month that's no longer surveyed is refused, and nothing is saved" with scenarios {
  (surveys, month) = each(("2025-Q1,6603\n", "2025-04"), ("2025-Q3,8000\n", "2025-01"))
  with_tool(() => {
    expect third_release().exit_code == 0
    write_file("q", "quarter,spending\n{surveys}")
    expect run_command("q m --previous r3 --save out") == refused(
      1,
      "{month} is final in the previous release, but is no longer in a surveyed quarter",
    )
    expect read_file("out") is none
  })
}

test "a reopened quarter is worked out afresh, and --final can make it final again" with scenarios {
  report = """
    Final through 2025-Q1. Months carried over: 3, of which proportional: 3.

    Monthly spending
    Month    Spending  Quarter  Survey total
    2025-01     1,101
    2025-02     2,201
    2025-03     3,301  2025-Q1         6,603
    2025-04     3,000
    2025-05     3,000
    2025-06     3,000  2025-Q2         9,000
    2025-07     4,000
    2025-08     2,000
    2025-09     2,000  2025-Q3         8,000

    Provisional figures
    None: every month has been surveyed.

    Revisions since the previous release
    Month    Previous    Now  Change  Percent  Status
    2025-04     3,600  3,000    -600  -16.67%  surveyed, was final
    2025-05     3,600  3,000    -600  -16.67%  surveyed, was final
    2025-06     1,800  3,000  +1,200  +66.67%  surveyed, was final
    Months revised: 3, unchanged: 6, new: 0.

    """
  with_tool(() => {
    expect third_release().exit_code == 0
    expect run_command("q m --previous r3 --reopen 2025-Q2")
      == CommandResult { stdout: too_few_notice + report }
    expect run_command("q m --previous r3 --reopen 2025-Q2 --final 2025-Q2").stdout
      .contains("\nFinal through 2025-Q2. Months carried over: 3, of which proportional: 3.\n")
  })
}

test "any quarter can be reopened, surveyed or not" with scenarios {
  with_tool(() => {
    expect third_release().exit_code == 0
    expect run_command("q m --previous r3 --reopen 9999-Q4") == run_command("q m --previous r3")
    expect run_command("q m --previous r3 --reopen 0000-Q1").stdout
      .starts_with(too_few_notice + "Monthly spending\n")

    write_file("q", "quarter,spending\n2025-Q1,6603\n")
    expect run_command("q m --previous r3 --reopen 2025-Q3").exit_code == 1
    expect run_command("q m --previous r3 --reopen 2025-Q2").stdout
      .contains("provisional, was final")
  })
}

test "--reopen needs a previous release, and doesn't excuse a broken one" with scenarios {
  with_tool(() => {
    outcome = run_command("q m --reopen 2026-Q1 --save out")
    expect outcome.exit_code == 2 and outcome.stdout == ""
    expect outcome.stderr.contains("--reopen needs --previous")

    write_file("p", "month,spending,status\n2026-01,1,final\n")
    expect run_command("q m --previous p --reopen 2026-Q1 --save out") == refused(
      1,
      "p: the final months aren't whole quarters, running unbroken from the first month",
    )
    expect read_file("out") is none
  })
}

test "any series of releases keeps the rules for final months" (seed: u64, steps: [Step; 4])
    with scenarios {
  with_tool(() => {
    var previous = List<Row>(), previous_name: Text? = none
    for at, step in steps {
      Command { line, history, final, reopen } = step.prepare(seed, previous_name)
      outcome = run_command("{line} --save r{at}")
      run = Run { surveys: history.surveys, previous, final, reopen }
      if run.refusal() is some((exit_code, named)) {
        expect outcome.exit_code == exit_code and outcome.stderr.contains(named)
        expect outcome.stdout == "" and read_file("r{at}") is none
        continue
      }

      expect outcome.exit_code == 0 and outcome.stderr == ""
      saved = saved_rows("r{at}")
      printed.check_tables(outcome.stdout, history, saved)
      run.check(outcome.stdout, saved)
      check_method(outcome.stdout, history, step.vintage.rho, saved, row => run.is_carried(row))
      if not previous.is_empty() { printed.check_revisions(outcome.stdout, previous, saved) }

      previous = saved
      previous_name = "r{at}"
    }
  })
}
