// These tests run the real main on a simulated machine.
import file_details
import server/scenarios {
  CommandResult, check_all_or_nothing, check_concurrent, read_file, run_command, start_command,
  write_file,
}
import ./command {
  example_months, example_previous, final_release, four_months, months_with_nights, one_quarter,
  refused, saved_release, too_few_notice, two_quarters, with_example, with_final_release, with_tool,
}
import ./generated { Few, Step, Vintage, publish, write_inputs }
import ./plain_finality
import ./printed
import ./release_file
import ./samples

test "it prints the monthly series and the provisional figures" with scenarios {
  expected = """
    Method: proportional allocation
    Switched from Chow-Lin, because it needs at least 5 surveyed quarters.
    Spending follows hotel nights, or failing those, air arrivals and then cruise calls.

    Monthly spending
    Month    Spending  Quarter  Survey total
    2026-01     1,000
    2026-02     2,000
    2026-03     3,000  2026-Q1         6,000

    Provisional figures
    Month    Spending  Quarter  Status
    2026-04     4,000  2026-Q2  provisional

    Revisions since the previous release
    No previous release was given (see --previous).

    """
  with_tool(() => {
    expect run_command("q m") == CommandResult { stdout: expected }
  })
}

test "it says when nothing is provisional" with scenarios {
  with_tool(() => {
    write_file("m", four_months.replace("2026-04,8,1,40\n", ""))
    expect run_command("q m").stdout
      .contains("Provisional figures\nNone: every month has been surveyed.\n\n")
  })
}

test "a reader that goes away ends the tool with 141" with scenarios {
  with_tool(() => {
    process = start_command("q m")
    process.close_output()
    expect process.wait_for_exit(1m) == 141
  })
}

test "a saved release has each month's status and method" with scenarios {
  with_tool(() => {
    expect run_command("q m --save out") == run_command("q m")
    expect read_file("out") == saved_release
  })
}

test "saving never overwrites an input" with scenarios {
  with_tool(() => {
    expect run_command("q m --save ./q") == refused(2, "--save would overwrite the input q")
    expect run_command("q m --save m") == refused(2, "--save would overwrite the input m")
    expect read_file("q") == one_quarter and read_file("m") == four_months
  })
}

test "if the release can't be saved, no report is printed" with scenarios {
  with_tool(() => {
    outcome = run_command("q m --save nowhere/out")
    expect outcome.exit_code == 3 and outcome.stdout == ""
    expect outcome.stderr.contains("the release wasn't saved")
  })
}

test "whatever fails, a saved release is the old one or the new one" with scenarios {
  with_tool(() => {
    write_file("out", "an older release\n")
    check_all_or_nothing("q m --save out")
  })
}

test "two runs that save at once leave one whole release" with scenarios {
  with_tool(() => {
    write_file("other", one_quarter.replace("6000", "12"))
    check_concurrent("q m --save out", "other m --save out")
  })
}

test "it lists the revisions since the previous release" with scenarios {
  previous = """
    month,spending,status
    2025-12,900,surveyed
    2026-01,0,provisional
    2026-02,2500,provisional
    2026-03,3000,provisional
    2026-04,3200,provisional
    """
  expected = """
    Revisions since the previous release
    Month    Previous    Now  Change  Percent  Status
    2025-12       900                          withdrawn
    2026-01         0  1,000  +1,000      n/a  surveyed, was provisional
    2026-02     2,500  2,000    -500  -20.00%  surveyed, was provisional
    2026-03     3,000  3,000       0    0.00%  surveyed, was provisional
    2026-04     3,200  4,000    +800  +25.00%  provisional
    Months revised: 5, unchanged: 0, new: 1.

    """
  with_tool(() => {
    write_file("m", four_months + "2026-05,1,1,1\n")
    write_file("previous", previous)
    expect run_command("q m --previous previous").stdout.ends_with(expected)
  })
}

test "a saved release reads back with no revisions" with scenarios {
  with_example(() => {
    expect run_command("q m --save out").exit_code == 0
    expect (read_file("out") else "").ends_with("2026-11,19169851,provisional,chow-lin\n")
    expect run_command("q m --previous out").stdout
      .ends_with("previous release\nMonths revised: 0, unchanged: 59, new: 0.\n")
  })
}

test "the previous release is never overwritten" with scenarios {
  with_tool(() => {
    previous = saved_release.replace("4000", "1")
    write_file("previous", previous)
    expect run_command("q m --previous previous --save previous")
      == refused(2, "--save would overwrite the input previous")
    expect read_file("previous") == previous
  })
}

test "if the previous release is missing or damaged, nothing is saved" with scenarios {
  with_tool(() => {
    line = "q m --previous previous --save out"
    expect run_command(line) == refused(2, "\"previous\": no such file or folder")
    write_file("previous", saved_release.replace("2026-02", "2026-01"))
    expect run_command(line) == refused(1, "previous: there is more than one figure for 2026-01")
    expect read_file("out") is none
  })
}

test "a previous release that's empty, has a gap or is malformed is refused" with scenarios {
  (rows, message) = each(
    ("", "there are no figures"),
    ("2026-01,1,surveyed\n2026-03,1,surveyed\n", "there is no figure for 2026-02"),
    ("2026-01,-1,surveyed\n", "spending: can't be negative, on line 2"),
    ("2026-01,,surveyed\n", "spending: is empty, but must be a whole number, on line 2"),
    (
      "2026-01,1,settled\n",
      "status: must be one of the allowed values (surveyed, provisional, final), on line 2",
    ),
    (
      "2025-01,1000,final\n2025-02,2000,final\n2025-03,3000,surveyed\n",
      "the final months aren't whole quarters, running unbroken from the first month",
    ),
  )
  with_tool(() => {
    write_file("previous", "month,spending,status\n{rows}")
    expect run_command("q m --previous previous") == refused(1, "previous: {message}")
  })
}

test "any two releases keep the rules, as printed and as saved" (
  seed: u64,
  first: Vintage,
  second: Vintage,
) with scenarios {
  with_tool(() => {
    previous = publish(first, seed, "first", "")
    current = publish(second, seed, "second", " --previous first")
    printed.check_revisions(current.report, previous.rows, current.rows)
  })
}

type Edit = keep | add_one | replace(history.Amount) | change_status

// Two real releases seldom differ by just a unit, or in just a status.
test "every difference from the previous release is printed" (vintage: Vintage, edits: [Edit; 5])
    with scenarios {
  with_tool(() => {
    var previous = publish(vintage, 1, "first", "").rows
    for at, edit row in previous {
      match edits[at % 5] {
        :keep => {}
        :add_one => row.spending += 1
        :replace(amount) => row.spending = amount
        :change_status => row.status = if row.status == "surveyed" {
          "provisional"
        } else {
          "surveyed"
        }
      }
    }

    write_file("edited", release_file.text_without_methods(previous.reversed()))
    current = publish(vintage, 1, "second", " --previous edited")
    printed.check_revisions(current.report, previous, current.rows)
  })
}

fn loses_final(name: Str, month: Str) -> CommandResult {
  refused(
    2,
    "--save would lose or change {month}, which is final in {name}. Save under another name",
  )
}

test "a run that forgets --previous doesn't replace the routine's release" with scenarios {
  with_example(() => {
    write_file("p", example_previous)
    expect run_command("q m --previous p --final 2025-Q3 --save out").exit_code == 0
    published = read_file("out")
    expect run_command("q m --save out") == loses_final("out", "2022-01")
    expect read_file("out") == published
  })
}

test "a refused save names the first final month that would be lost or changed" with scenarios {
  (options, month) = each(
    ("q m --final 2025-Q1", "2025-02"),
    ("q m --previous r --reopen 2025-Q1", "2025-01"),
    ("q m --previous r --reopen 2025-Q1 --final 2025-Q1", "2025-02"),
    ("corrected m --previous r", "2025-03"),
    ("shortened m --final 2025-Q2", "2025-01"),
  )
  with_final_release(() => {
    write_file("corrected", two_quarters.replace("6000", "6001"))
    write_file("shortened", two_quarters.replace("2025-Q1,6000\n", ""))
    expect run_command("{options} --save draft") == loses_final("draft", month)
    expect read_file("draft") == final_release
  })
}

test "a release can be saved over, if its final months stay as they are" with scenarios {
  report = """
    Final through 2025-Q2. Months carried over: 6, of which proportional: 6.

    Monthly spending
    Month    Spending  Quarter  Survey total
    2025-01     1,000
    2025-02     2,100
    2025-03     2,900  2025-Q1         6,000
    2025-04     4,400
    2025-05     3,100
    2025-06     1,500  2025-Q2         9,000

    Provisional figures
    None: every month has been surveyed.

    Revisions since the previous release
    Month    Previous    Now  Change  Percent  Status
    2025-04     4,400  4,400       0    0.00%  final, was surveyed
    2025-05     3,100  3,100       0    0.00%  final, was surveyed
    2025-06     1,500  1,500       0    0.00%  final, was surveyed
    Months revised: 3, unchanged: 3, new: 0.

    """
  with_final_release(() => {
    expect run_command("q m --previous r --final 2025-Q2 --save draft")
      == CommandResult { stdout: too_few_notice + report }
    expect read_file("draft") == final_release.replace("surveyed", "final")
  })
}

// Each run starts from any earlier release or none, and is saved both under a new name and to
// `out`.
test "in any series of saves to one file, just those that would undo a final month are refused" (
  seed: u64,
  steps: [(Step, Few); 4],
) with scenarios {
  with_tool(() => {
    var saved: Text? = none
    for at, (step, back) in steps {
      earlier = "r{at - back}"
      line = step.prepare(seed, if read_file(earlier) is none { none } else { earlier }).line
      elsewhere = run_command("{line} --save r{at}")
      release = read_file("r{at}")
      outcome = run_command("{line} --save out")
      if saved is some(before)
          and release is some(after)
          and plain_finality.first_undone(release_file.parse(before), release_file.parse(after))
            is some(month) {
        expect outcome == loses_final("out", month)
      } else {
        expect outcome == elsewhere
        saved = release else saved
      }

      expect read_file("out") == saved
    }
  })
}

test "a file's final months are spared just if --previous would accept it" with scenarios {
  (contents, is_release) = each(
    (final_release.replace("\n", "\r\n"), true),
    ("\u{feff}" + final_release.replace(",", " , "), true),
    ("status,month,spending\nfinal,2025-03,1\nfinal,2025-02,1\nfinal,2025-01,1", true),
    (final_release.replace("2025-05", "2025-04"), false),
    (final_release.replace("2900,final", "2900,surveyed"), false),
    (final_release.replace("4400", "4,400"), false),
    (final_release.replace("status", "state"), false),
    (final_release.replace("method", ""), false),
    ("month,spending,status\n", false),
    ("", false),
  )
  with_final_release(() => {
    write_file("draft", contents)
    expect run_command("q m --previous draft").exit_code == if is_release { 0 } else { 1 }
    elsewhere = run_command("q m --save new")
    outcome = run_command("q m --save draft")
    if is_release {
      expect outcome == loses_final("draft", "2025-01") and read_file("draft") == contents
    } else {
      expect outcome == elsewhere and read_file("draft") == read_file("new")
    }
  })
}

test "a file that can't be read isn't replaced, since it may have final months" with scenarios {
  with_final_release(() => {
    file_details.chmod("draft", 0o200)
    expect run_command("q m --save draft")
      == refused(3, "the release wasn't saved: \"draft\": access is denied")
    expect read_file("draft") == final_release
  })
}

test "of two runs that save at once, neither undoes the other's final months" with scenarios {
  is_new = each(true, false)
  commands: List<Text> = ["q m --final 2026-Q1 --save out", "q m --save out"]
  first = each(0, 1)
  with_tool(() => {
    if not is_new { write_file("out", saved_release) }
    check_concurrent(commands[first], commands[1 - first])
  })
}

test "whatever fails, a release with final months is the old one or the new one" with scenarios {
  with_final_release(() => check_all_or_nothing("q m --previous r --final 2025-Q2 --save draft"))
}

test "a wild provisional figure gets a caution, and is saved as it is" with scenarios {
  ending = """
    Provisional figures
    Month         Spending  Quarter  Status
    2026-10     11,887,395  2026-Q4  provisional
    2026-11  7,695,581,583  2026-Q4  provisional
    Caution: 2026-11 is out of scale with the surveyed months (8,113,203 to 27,661,143).

    Revisions since the previous release
    No previous release was given (see --previous).

    """
  with_example(() => {
    usual = run_command("q m").stdout.cut_text("Provisional figures").0
    write_file("m", example_months.utf8_lossy().replace("16186,15,82303", "16186,82303,15"))
    expect run_command("q m --save out") == CommandResult { stdout: usual + ending }
    expect (read_file("out") else "").ends_with("\n2026-11,7695581583,provisional,chow-lin\n")
  })
}

test "just twice the largest month or half the smallest is in scale, and no further"
    with scenarios {
  report = """
    Monthly spending
    Month    Spending  Quarter  Survey total
    2025-04     1,000
    2025-05     2,000
    2025-06     3,000  2025-Q2         6,000

    Provisional figures
    Month    Spending  Quarter  Status
    2025-07     6,000  2025-Q3  provisional
    2025-08     6,001  2025-Q3  provisional
    2025-09       500  2025-Q3  provisional
    2025-10       499  2025-Q4  provisional
    Caution: 2025-08 is out of scale with the surveyed months (1,000 to 3,000).
    Caution: 2025-10 is out of scale with the surveyed months (1,000 to 3,000).

    Revisions since the previous release
    No previous release was given (see --previous).

    """
  with_tool(() => {
    write_file("q", "quarter,spending\n2025-Q2,6000\n")
    write_file("m", months_with_nights([0, 0, 0, 1000, 2000, 3000, 6000, 6001, 500, 499]))
    expect run_command("q m") == CommandResult { stdout: too_few_notice + report }
  })
}

// The previous release sets every figure: 2020-Q1 is carried over, and the tolerance leaves the
// rest as published. So the cautions can't go by the method's own figures.
fn check_cautions(surveyed: [Int], provisional: [Int]) {
  totals: List<Amount> = [surveyed[..3].sum(), surveyed[3..].sum()]
  history = samples.history_of(totals, List.filled(6 + provisional.size, (1, 1, 1)))
  rows = release_file.rows_from(2020, surveyed[..3], surveyed[3..], provisional)
  with_tool(() => {
    write_inputs(history, 1)
    write_file("p", release_file.text_without_methods(rows))
    outcome = run_command("q m --previous p --tolerance {Int.max_value()}")
    expect outcome.exit_code == 0 and outcome.stderr == ""
    printed.check_tables(outcome.stdout, history, rows)
  })
}

test "every provisional month that's out of scale gets a caution, and no other" (
  least: Few,
  extra: [Few; 6],
) with scenarios {
  check_cautions(extra.map(units => least + units), List.filled_by(18, at => Int(at)))
}

test "that holds where twice a figure doesn't fit in 64 bits" with scenarios {
  (half, most) = (Int.max_value() / 2, Int.max_value())
  largest = each(half, half + 1, most)
  check_cautions([0, largest, 0, 1, 2, 3], [0, half, half + 1, most - 1, most])
}

test "any option that's given twice is refused, and nothing is saved" with scenarios {
  options = [
    ("--previous", "r", "draft"),
    ("--save", "out", "other"),
    ("--final", "2025-Q1", "2025-Q2"),
    ("--reopen", "2025-Q1", "2025-Q2"),
    ("--tolerance", "0", "500"),
    ("--rho", "0", "0.5"),
  ]
  (name, value, other_value) = options[each(0..options.size)]
  again = "{name}{each(" ", "=")}{each(value, other_value)}"
  once = options.map(option => "{option.0} {option.1}").join(" ")
  with_final_release(() => {
    outcome = run_command(each("q m {once} {again}", "{again} q m {once}"))
    expect outcome.exit_code == 2 and outcome.stdout == ""
    expect outcome.stderr.contains("{name} was given twice")
    expect read_file("out") is none and read_file("other") is none
    expect run_command("q m {once}").exit_code == 0
  })
}
