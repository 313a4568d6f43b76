// These tests run the real main on a simulated machine.
import server/scenarios { CommandResult, read_file, run_command, start_command, write_file }
import ./command {
  example_months, four_months, months_with_nights, refused, too_few_notice, with_example,
  with_final_release, with_tool,
}
import ./generated { Few, Vintage, publish, write_inputs }
import ./printed
import ./release_file
import ./samples

test "it prints the monthly series and the provisional figures" with scenarios {
  expected = """
    Method: proportional allocation
    Switched from Chow-Lin, because it needs at least 5 surveyed quarters.
    Spending follows hotel nights, or failing those, air arrivals and then cruise calls.

    Monthly spending
    Month    Spending  Quarter  Survey total
    2026-01     1,000
    2026-02     2,000
    2026-03     3,000  2026-Q1         6,000

    Provisional figures
    Month    Spending  Quarter  Status
    2026-04     4,000  2026-Q2  provisional

    Revisions since the previous release
    No previous release was given (see --previous).

    """
  with_tool(() => {
    expect run_command("q m") == CommandResult { stdout: expected }
  })
}

test "it says when nothing is provisional" with scenarios {
  with_tool(() => {
    write_file("m", four_months.replace("2026-04,8,1,40\n", ""))
    expect run_command("q m").stdout
      .contains("Provisional figures\nNone: every month has been surveyed.\n\n")
  })
}

test "a reader that goes away ends the tool with 141" with scenarios {
  with_tool(() => {
    process = start_command("q m")
    process.close_output()
    expect process.wait_for_exit(1m) == 141
  })
}

test "it lists the revisions since the previous release" with scenarios {
  previous = """
    month,spending,status
    2025-12,900,surveyed
    2026-01,0,provisional
    2026-02,2500,provisional
    2026-03,3000,provisional
    2026-04,3200,provisional
    """
  expected = """
    Revisions since the previous release
    Month    Previous    Now  Change  Percent  Status
    2025-12       900                          withdrawn
    2026-01         0  1,000  +1,000      n/a  surveyed, was provisional
    2026-02     2,500  2,000    -500  -20.00%  surveyed, was provisional
    2026-03     3,000  3,000       0    0.00%  surveyed, was provisional
    2026-04     3,200  4,000    +800  +25.00%  provisional
    Months revised: 5, unchanged: 0, new: 1.

    """
  with_tool(() => {
    write_file("m", four_months + "2026-05,1,1,1\n")
    write_file("previous", previous)
    expect run_command("q m --previous previous").stdout.ends_with(expected)
  })
}

test "a saved release reads back with no revisions" with scenarios {
  with_example(() => {
    expect run_command("q m --save out").exit_code == 0
    expect (read_file("out") else "").ends_with("2026-11,19169851,provisional,chow-lin\n")
    expect run_command("q m --previous out").stdout
      .ends_with("previous release\nMonths revised: 0, unchanged: 59, new: 0.\n")
  })
}

test "a previous release that's empty, has a gap or is malformed is refused" with scenarios {
  (rows, message) = each(
    ("", "there are no figures"),
    ("2026-01,1,surveyed\n2026-03,1,surveyed\n", "there is no figure for 2026-02"),
    ("2026-01,-1,surveyed\n", "spending: can't be negative, on line 2"),
    ("2026-01,,surveyed\n", "spending: is empty, but must be a whole number, on line 2"),
    (
      "2026-01,1,settled\n",
      "status: must be one of the allowed values (surveyed, provisional, final), on line 2",
    ),
    (
      "2025-01,1000,final\n2025-02,2000,final\n2025-03,3000,surveyed\n",
      "the final months aren't whole quarters, running unbroken from the first month",
    ),
  )
  with_tool(() => {
    write_file("previous", "month,spending,status\n{rows}")
    expect run_command("q m --previous previous") == refused(1, "previous: {message}")
  })
}

test "any two releases keep the rules, as printed and as saved" (
  seed: u64,
  first: Vintage,
  second: Vintage,
) with scenarios {
  with_tool(() => {
    previous = publish(first, seed, "first", "")
    current = publish(second, seed, "second", " --previous first")
    printed.check_revisions(current.report, previous.rows, current.rows)
  })
}

type Edit = keep | add_one | replace(history.Amount) | change_status

// Two real releases seldom differ by just a unit, or in just a status.
test "every difference from the previous release is printed" (vintage: Vintage, edits: [Edit; 5])
    with scenarios {
  with_tool(() => {
    var previous = publish(vintage, 1, "first", "").rows
    for at, edit row in previous {
      match edits[at % 5] {
        :keep => {}
        :add_one => row.spending += 1
        :replace(amount) => row.spending = amount
        :change_status => row.status = if row.status == "surveyed" {
          "provisional"
        } else {
          "surveyed"
        }
      }
    }

    write_file("edited", release_file.text_without_methods(previous.reversed()))
    current = publish(vintage, 1, "second", " --previous edited")
    printed.check_revisions(current.report, previous, current.rows)
  })
}

test "a wild provisional figure gets a caution, and is saved as it is" with scenarios {
  ending = """
    Provisional figures
    Month         Spending  Quarter  Status
    2026-10     11,887,395  2026-Q4  provisional
    2026-11  7,695,581,583  2026-Q4  provisional
    Caution: 2026-11 is out of scale with the surveyed months (8,113,203 to 27,661,143).

    Revisions since the previous release
    No previous release was given (see --previous).

    """
  with_example(() => {
    usual = run_command("q m").stdout.cut_text("Provisional figures").0
    write_file("m", example_months.utf8_lossy().replace("16186,15,82303", "16186,82303,15"))
    expect run_command("q m --save out") == CommandResult { stdout: usual + ending }
    expect (read_file("out") else "").ends_with("\n2026-11,7695581583,provisional,chow-lin\n")
  })
}

test "just twice the largest month or half the smallest is in scale, and no further"
    with scenarios {
  report = """
    Monthly spending
    Month    Spending  Quarter  Survey total
    2025-04     1,000
    2025-05     2,000
    2025-06     3,000  2025-Q2         6,000

    Provisional figures
    Month    Spending  Quarter  Status
    2025-07     6,000  2025-Q3  provisional
    2025-08     6,001  2025-Q3  provisional
    2025-09       500  2025-Q3  provisional
    2025-10       499  2025-Q4  provisional
    Caution: 2025-08 is out of scale with the surveyed months (1,000 to 3,000).
    Caution: 2025-10 is out of scale with the surveyed months (1,000 to 3,000).

    Revisions since the previous release
    No previous release was given (see --previous).

    """
  with_tool(() => {
    write_file("q", "quarter,spending\n2025-Q2,6000\n")
    write_file("m", months_with_nights([0, 0, 0, 1000, 2000, 3000, 6000, 6001, 500, 499]))
    expect run_command("q m") == CommandResult { stdout: too_few_notice + report }
  })
}

// The previous release sets every figure: 2020-Q1 is carried over, and the tolerance leaves the
// rest as published. So the cautions can't go by the method's own figures.
fn check_cautions(surveyed: [Int], provisional: [Int]) {
  totals: List<Amount> = [surveyed[..3].sum(), surveyed[3..].sum()]
  history = samples.history_of(totals, List.filled(6 + provisional.size, (1, 1, 1)))
  rows = release_file.rows_from(2020, surveyed[..3], surveyed[3..], provisional)
  with_tool(() => {
    write_inputs(history, 1)
    write_file("p", release_file.text_without_methods(rows))
    outcome = run_command("q m --previous p --tolerance {Int.max_value()}")
    expect outcome.exit_code == 0 and outcome.stderr == ""
    printed.check_tables(outcome.stdout, history, rows)
  })
}

test "every provisional month that's out of scale gets a caution, and no other" (
  least: Few,
  extra: [Few; 6],
) with scenarios {
  check_cautions(extra.map(units => least + units), List.filled_by(18, at => Int(at)))
}

test "that holds where twice a figure doesn't fit in 64 bits" with scenarios {
  (half, most) = (Int.max_value() / 2, Int.max_value())
  largest = each(half, half + 1, most)
  check_cautions([0, largest, 0, 1, 2, 3], [0, half, half + 1, most - 1, most])
}

test "any option that's given twice is refused, and nothing is saved" with scenarios {
  options = [
    ("--previous", "r", "draft"),
    ("--save", "out", "other"),
    ("--final", "2025-Q1", "2025-Q2"),
    ("--reopen", "2025-Q1", "2025-Q2"),
    ("--tolerance", "0", "500"),
    ("--rho", "0", "0.5"),
  ]
  (name, value, other_value) = options[each(0..options.size)]
  again = "{name}{each(" ", "=")}{each(value, other_value)}"
  once = options.map(option => "{option.0} {option.1}").join(" ")
  with_final_release(() => {
    outcome = run_command(each("q m {once} {again}", "{again} q m {once}"))
    expect outcome.exit_code == 2 and outcome.stdout == ""
    expect outcome.stderr.contains("{name} was given twice")
    expect read_file("out") is none and read_file("other") is none
    expect run_command("q m {once}").exit_code == 0
  })
}
