// The command as a whole: its report, its command line and its output. The tests of each subject,
// such as saving or final months, are beside that subject's module.
import server/scenarios { CommandResult, read_file, run_command, start_command, write_file }
import ./command { four_months, with_final_release, with_tool }
import ./generated { Vintage, publish }
import ./printed

test "the report has the monthly series and the provisional figures" with scenarios {
  expected = """
    Method: proportional allocation
    Switched from Chow-Lin, because it needs at least 5 surveyed quarters.
    Spending follows hotel nights, or failing those, air arrivals and then cruise calls.

    Monthly spending
    Month    Spending  Quarter  Survey total
    2026-01     1,000
    2026-02     2,000
    2026-03     3,000  2026-Q1         6,000

    Provisional figures
    Month    Spending  Quarter  Status
    2026-04     4,000  2026-Q2  provisional

    Revisions since the previous release
    No previous release was given (see --previous).

    """
  with_tool(() => {
    expect run_command("q m") == CommandResult { stdout: expected }
  })
}

test "the report says when nothing is provisional" with scenarios {
  with_tool(() => {
    write_file("m", four_months.replace("2026-04,8,1,40\n", ""))
    expect run_command("q m").stdout
      .contains("Provisional figures\nNone: every month has been surveyed.\n\n")
  })
}

test "a reader that goes away ends the tool with 141" with scenarios {
  with_tool(() => {
    process = start_command("q m")
    process.close_output()
    expect process.wait_for_exit(1m) == 141
  })
}

test "any two releases keep the rules, as printed and as saved" (
  seed: u64,
  first: Vintage,
  second: Vintage,
) with scenarios {
  with_tool(() => {
    previous = publish(first, seed, "first", "")
    current = publish(second, seed, "second", " --previous first")
    printed.check_revisions(current.report, previous.rows, current.rows)
  })
}

test "any option that's given twice is refused, and nothing is saved" with scenarios {
  options = [
    ("--previous", "r", "draft"),
    ("--save", "out", "other"),
    ("--final", "2025-Q1", "2025-Q2"),
    ("--reopen", "2025-Q1", "2025-Q2"),
    ("--tolerance", "0", "500"),
    ("--rho", "0", "0.5"),
  ]
  (name, value, other_value) = options[each(0..options.size)]
  again = "{name}{each(" ", "=")}{each(value, other_value)}"
  once = options.map(option => "{option.0} {option.1}").join(" ")
  with_final_release(() => {
    outcome = run_command(each("q m {once} {again}", "{again} q m {once}"))
    expect outcome.exit_code == 2 and outcome.stdout == ""
    expect outcome.stderr.contains("{name} was given twice")
    expect read_file("out") is none and read_file("other") is none
    expect run_command("q m {once}").exit_code == 0
  })
}
