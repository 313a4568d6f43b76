// These tests run the real main on a simulated machine.
import server/scenarios { CommandResult, run_command, start_command, write_file }

const one_quarter = "quarter,spending\n2026-Q1,6000\n"
const months_header = "month,air_arrivals,cruise_calls,hotel_nights\n"

const four_months =
  months_header + "2026-01,5,1,10\n2026-02,6,0,20\n2026-03,7,2,30\n2026-04,8,1,40\n"

fn with_tool(scene: fn()) {
  scenarios.run(main, autostart: false, files: [("q", one_quarter), ("m", four_months)], scene)
}

fn refused(exit_code: u8, message: Str) -> CommandResult {
  CommandResult { exit_code, stderr: "visitor-spending: {message}\n" }
}

test "it prints the monthly series and the provisional figures" with scenarios {
  expected = """
    Monthly spending
    Month    Spending  Quarter  Survey total
    2026-01     1,000
    2026-02     2,000
    2026-03     3,000  2026-Q1         6,000

    Provisional figures
    Month    Spending  Quarter  Status
    2026-04     4,000  2026-Q2  provisional

    """
  with_tool(() => {
    expect run_command("q m") == CommandResult { stdout: expected }
  })
}

test "it says when nothing is provisional" with scenarios {
  with_tool(() => {
    write_file("m", four_months.replace("2026-04,8,1,40\n", ""))
    expect run_command("q m").stdout.ends_with("None: every month has been surveyed.\n")
  })
}

test "a spreadsheet's export is read like any other" with scenarios {
  with_tool(() => {
    plain = run_command("q m")
    write_file(
      "q",
      "\u{feff}spending,source,quarter\r\n 6000 ,\"exit survey, airport\",2026-Q1\r\n",
    )
    expect run_command("q m") == plain
  })
}

test "a bad total is refused, with its line" with scenarios {
  (row, message) = each(
    ("2026-Q1,-5", "spending: can't be negative"),
    ("2026-Q1,60.5", "spending: must be a whole number"),
    ("2026-Q1,", "spending: is empty, but must be a whole number"),
    ("2026-Q1,6,000", "a row has a different number of cells than the header"),
    ("2026-Q1,\"6,000\"", "spending: must be a whole number"),
    ("2026-Q1,9223372036854775808", "spending: must be a whole number"),
    ("2026-Q5,6000", "quarter: must be a quarter, such as 2026-Q1"),
  )
  with_tool(() => {
    write_file("q", "quarter,spending\n{row}\n")
    expect run_command("q m") == refused(1, "q: {message}, on line 2")
  })
}

test "missing indicators are refused, and aren't taken as 0" with scenarios {
  with_tool(() => {
    write_file("m", four_months.replace(",40", ","))
    expect run_command("q m")
      == refused(1, "m: hotel_nights: is empty, but must be a whole number, on line 5")
    write_file("m", four_months.replace("2026-02,6,0,20\n", ""))
    expect run_command("q m") == refused(1, "there are no indicators for 2026-02")
  })
}

test "files that can't be read, or are the wrong way round, are refused" with scenarios {
  with_tool(() => {
    expect run_command("q x") == refused(2, "\"x\": no such file or folder")
    write_file("binary", [0xff])
    expect run_command("q binary") == refused(1, "binary: the text isn't UTF-8")
    swapped = run_command("m q")
    expect swapped.exit_code == 1 and swapped.stdout == ""
    expect swapped.stderr.contains("m: quarter: there's no column with this name")
  })
}

test "a reader that goes away ends the tool with 141" with scenarios {
  with_tool(() => {
    process = start_command("q m")
    process.close_output()
    expect process.wait_for_exit(1m) == 141
  })
}
