// The cautions for provisional months that are out of scale, tested through the whole command.
import server/scenarios { CommandResult, read_file, run_command, write_file }
import ./command { example_months, months_with_nights, too_few_notice, with_example, with_tool }
import ./generated { Few, write_inputs }
import ./printed
import ./release_file
import ./samples

test "a wild provisional figure gets a caution, and is saved as it is" with scenarios {
  ending = """
    Provisional figures
    Month         Spending  Quarter  Status
    2026-10     11,887,395  2026-Q4  provisional
    2026-11  7,695,581,583  2026-Q4  provisional
    Caution: 2026-11 is out of scale with the surveyed months (8,113,203 to 27,661,143).

    Revisions since the previous release
    No previous release was given (see --previous).

    """
  with_example(() => {
    usual = run_command("q m").stdout.cut_text("Provisional figures").0
    write_file("m", example_months.utf8_lossy().replace("16186,15,82303", "16186,82303,15"))
    expect run_command("q m --save out") == CommandResult { stdout: usual + ending }
    expect (read_file("out") else "").ends_with("\n2026-11,7695581583,provisional,chow-lin\n")
  })
}

test "just twice the largest month or half the smallest is in scale, and no further"
    with scenarios {
  report = """
    Monthly spending
    Month    Spending  Quarter  Survey total
    2025-04     1,000
    2025-05     2,000
    2025-06     3,000  2025-Q2         6,000

    Provisional figures
    Month    Spending  Quarter  Status
    2025-07     6,000  2025-Q3  provisional
    2025-08     6,001  2025-Q3  provisional
    2025-09       500  2025-Q3  provisional
    2025-10       499  2025-Q4  provisional
    Caution: 2025-08 is out of scale with the surveyed months (1,000 to 3,000).
    Caution: 2025-10 is out of scale with the surveyed months (1,000 to 3,000).

    Revisions since the previous release
    No previous release was given (see --previous).

    """
  with_tool(() => {
    write_file("q", "quarter,spending\n2025-Q2,6000\n")
    write_file("m", months_with_nights([0, 0, 0, 1000, 2000, 3000, 6000, 6001, 500, 499]))
    expect run_command("q m") == CommandResult { stdout: too_few_notice + report }
  })
}

// The previous release sets every figure: 2020-Q1 is carried over, and the tolerance leaves the
// rest as published. So the cautions can't go by the method's own figures.
fn check_cautions(surveyed: [Int], provisional: [Int]) {
  totals: List<Amount> = [surveyed[..3].sum(), surveyed[3..].sum()]
  history = samples.history_of(totals, List.filled(6 + provisional.size, (1, 1, 1)))
  rows = release_file.rows_from(2020, surveyed[..3], surveyed[3..], provisional)
  with_tool(() => {
    write_inputs(history, 1)
    write_file("p", release_file.text_without_methods(rows))
    outcome = run_command("q m --previous p --tolerance {Int.max_value()}")
    expect outcome.exit_code == 0 and outcome.stderr == ""
    printed.check_tables(outcome.stdout, history, rows)
  })
}

test "every provisional month that's out of scale gets a caution, and no other" (
  least: Few,
  extra: [Few; 6],
) with scenarios {
  check_cautions(extra.map(units => least + units), List.filled_by(18, at => Int(at)))
}

test "the cautions are right even where twice a figure doesn't fit in 64 bits" with scenarios {
  (half, most) = (Int.max_value() / 2, Int.max_value())
  largest = each(half, half + 1, most)
  check_cautions([0, largest, 0, 1, 2, 3], [0, half, half + 1, most - 1, most])
}
