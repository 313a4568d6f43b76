// What --save writes and what it spares, tested through the whole command.
import file_details
import server/scenarios {
  CommandResult, check_all_or_nothing, check_concurrent, read_file, run_command, write_file,
}
import ./command {
  example_previous, final_release, four_months, one_quarter, refused, saved_release, too_few_notice,
  two_quarters, with_example, with_final_release, with_tool,
}
import ./generated { Few, Step }
import ./plain_finality
import ./release_file

test "a saved release has each month's status and method" with scenarios {
  with_tool(() => {
    expect run_command("q m --save out") == run_command("q m")
    expect read_file("out") == saved_release
  })
}

test "if the release can't be saved, no report is printed" with scenarios {
  with_tool(() => {
    outcome = run_command("q m --save nowhere/out")
    expect outcome.exit_code == 3 and outcome.stdout == ""
    expect outcome.stderr.contains("the release wasn't saved")
  })
}

test "if the previous release is missing or damaged, nothing is saved" with scenarios {
  with_tool(() => {
    line = "q m --previous previous --save out"
    expect run_command(line) == refused(2, "\"previous\": no such file or folder")
    write_file("previous", saved_release.replace("2026-02", "2026-01"))
    expect run_command(line) == refused(1, "previous: there is more than one figure for 2026-01")
    expect read_file("out") is none
  })
}

test "saving never overwrites an input" with scenarios {
  with_tool(() => {
    expect run_command("q m --save ./q") == refused(2, "--save would overwrite the input q")
    expect run_command("q m --save m") == refused(2, "--save would overwrite the input m")
    expect read_file("q") == one_quarter and read_file("m") == four_months
  })
}

test "the previous release is never overwritten" with scenarios {
  with_tool(() => {
    previous = saved_release.replace("4000", "1")
    write_file("previous", previous)
    expect run_command("q m --previous previous --save previous")
      == refused(2, "--save would overwrite the input previous")
    expect read_file("previous") == previous
  })
}

fn loses_final(name: Str, month: Str) -> CommandResult {
  refused(
    2,
    "--save would lose or change {month}, which is final in {name}. Save under another name",
  )
}

test "a run that forgets --previous doesn't replace the routine's release" with scenarios {
  with_example(() => {
    write_file("p", example_previous)
    expect run_command("q m --previous p --final 2025-Q3 --save out").exit_code == 0
    published = read_file("out")
    expect run_command("q m --save out") == loses_final("out", "2022-01")
    expect read_file("out") == published
  })
}

test "a refused save names the first final month that would be lost or changed" with scenarios {
  (options, month) = each(
    ("q m --final 2025-Q1", "2025-02"),
    ("q m --previous r --reopen 2025-Q1", "2025-01"),
    ("q m --previous r --reopen 2025-Q1 --final 2025-Q1", "2025-02"),
    ("corrected m --previous r", "2025-03"),
    ("shortened m --final 2025-Q2", "2025-01"),
  )
  with_final_release(() => {
    write_file("corrected", two_quarters.replace("6000", "6001"))
    write_file("shortened", two_quarters.replace("2025-Q1,6000\n", ""))
    expect run_command("{options} --save draft") == loses_final("draft", month)
    expect read_file("draft") == final_release
  })
}

test "a release can be saved over, if its final months stay as they are" with scenarios {
  report = """
    Final through 2025-Q2. Months carried over: 6, of which proportional: 6.

    Monthly spending
    Month    Spending  Quarter  Survey total
    2025-01     1,000
    2025-02     2,100
    2025-03     2,900  2025-Q1         6,000
    2025-04     4,400
    2025-05     3,100
    2025-06     1,500  2025-Q2         9,000

    Provisional figures
    None: every month has been surveyed.

    Revisions since the previous release
    Month    Previous    Now  Change  Percent  Status
    2025-04     4,400  4,400       0    0.00%  final, was surveyed
    2025-05     3,100  3,100       0    0.00%  final, was surveyed
    2025-06     1,500  1,500       0    0.00%  final, was surveyed
    Months revised: 3, unchanged: 3, new: 0.

    """
  with_final_release(() => {
    expect run_command("q m --previous r --final 2025-Q2 --save draft")
      == CommandResult { stdout: too_few_notice + report }
    expect read_file("draft") == final_release.replace("surveyed", "final")
  })
}

test "a file's final months are spared just if --previous would accept it" with scenarios {
  (contents, is_release) = each(
    (final_release.replace("\n", "\r\n"), true),
    ("\u{feff}" + final_release.replace(",", " , "), true),
    ("status,month,spending\nfinal,2025-03,1\nfinal,2025-02,1\nfinal,2025-01,1", true),
    (final_release.replace("2025-05", "2025-04"), false),
    (final_release.replace("2900,final", "2900,surveyed"), false),
    (final_release.replace("4400", "4,400"), false),
    (final_release.replace("status", "state"), false),
    (final_release.replace("method", ""), false),
    ("month,spending,status\n", false),
    ("", false),
  )
  with_final_release(() => {
    write_file("draft", contents)
    expect run_command("q m --previous draft").exit_code == if is_release { 0 } else { 1 }
    elsewhere = run_command("q m --save new")
    outcome = run_command("q m --save draft")
    if is_release {
      expect outcome == loses_final("draft", "2025-01") and read_file("draft") == contents
    } else {
      expect outcome == elsewhere and read_file("draft") == read_file("new")
    }
  })
}

test "a damaged release is replaced, and its replacement is spared as an input" with scenarios {
  damaged = """
    month,spending,status,method
    2025-01,1500,final,proportional
    2025-02,1500,final,proportional
    2025-03,3000,surveyed,proportional

    """
  report = """
    Monthly spending
    Month    Spending  Quarter  Survey total
    2025-01     1,000
    2025-02     2,000
    2025-03     3,000  2025-Q1         6,000

    Provisional figures
    Month    Spending  Quarter  Status
    2025-04     4,000  2025-Q2  provisional

    Revisions since the previous release

    """
  with_tool(() => {
    write_file("q", one_quarter.replace("2026", "2025"))
    write_file("m", four_months.replace("2026", "2025"))
    write_file("r", damaged)
    expect run_command("q m --save r") == CommandResult {
      stdout: too_few_notice + report + "No previous release was given (see --previous).\n",
    }

    expect run_command("q m --previous r --save ./r")
      == refused(2, "--save would overwrite the input r")
    expect read_file("r") == saved_release.replace("2026", "2025")
    expect run_command("q m --previous r") == CommandResult {
      stdout: too_few_notice + report + "Months revised: 0, unchanged: 4, new: 0.\n",
    }
  })
}

test "a file that can't be read isn't replaced, since it may have final months" with scenarios {
  with_final_release(() => {
    file_details.chmod("draft", 0o200)
    expect run_command("q m --save draft")
      == refused(3, "the release wasn't saved: \"draft\": access is denied")
    expect read_file("draft") == final_release
  })
}

// Each run starts from any earlier release or none, and is saved both under a new name and to
// `out`.
test "in any series of saves to one file, just those that would undo a final month are refused" (
  seed: u64,
  steps: [(Step, Few); 4],
) with scenarios {
  with_tool(() => {
    var saved: Text? = none
    for at, (step, back) in steps {
      earlier = "r{at - back}"
      line = step.prepare(seed, if read_file(earlier) is none { none } else { earlier }).line
      elsewhere = run_command("{line} --save r{at}")
      release = read_file("r{at}")
      outcome = run_command("{line} --save out")
      if saved is some(before)
          and release is some(after)
          and plain_finality.first_undone(release_file.parse(before), release_file.parse(after))
            is some(month) {
        expect outcome == loses_final("out", month)
      } else {
        expect outcome == elsewhere
        saved = release else saved
      }

      expect read_file("out") == saved
    }
  })
}

test "whatever fails, a saved release is the old one or the new one" with scenarios {
  with_tool(() => {
    write_file("out", "an older release\n")
    check_all_or_nothing("q m --save out")
  })
}

test "whatever fails, a release with final months is the old one or the new one" with scenarios {
  with_final_release(() => check_all_or_nothing("q m --previous r --final 2025-Q2 --save draft"))
}

test "two runs that save at once leave one whole release" with scenarios {
  with_tool(() => {
    write_file("other", one_quarter.replace("6000", "12"))
    check_concurrent("q m --save out", "other m --save out")
  })
}

test "of two runs that save at once, neither undoes the other's final months" with scenarios {
  is_new = each(true, false)
  commands: List<Text> = ["q m --final 2026-Q1 --save out", "q m --save out"]
  first = each(0, 1)
  with_tool(() => {
    if not is_new { write_file("out", saved_release) }
    check_concurrent(commands[first], commands[1 - first])
  })
}
