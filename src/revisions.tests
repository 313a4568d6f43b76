import server/scenarios { CommandResult, read_file, run_command, write_file }
import ./command { four_months, one_quarter, too_few_notice, with_example, with_tool }
import ./generated { Vintage, publish }
import ./history { Amount }
import ./printed
import ./release_file
import ./samples { figure }

test "a release that's repeated has no revisions" {
  release = Published([figure(0, 5), figure(1, 6, :provisional)])
  expect compare(release, release) == Comparison { revisions: [], unchanged: 2, added: 0 }
}

test "a change of spending or of status is a revision, and a new month isn't" {
  previous = Published([figure(2, 7, :provisional), figure(1, 6), figure(0, 5)])
  current = Published([figure(0, 5), figure(1, 9), figure(2, 7), figure(3, 8, :provisional)])
  revisions = [
    Revision { before: figure(1, 6), after: figure(1, 9) },
    Revision { before: figure(2, 7, :provisional), after: figure(2, 7) },
  ]
  expect compare(previous, current) == Comparison { revisions, unchanged: 1, added: 1 }
}

test "a change of method alone isn't a revision" {
  previous = Published([Figure { ..figure(0, 5), method: :proportional }])
  current = Published([Figure { ..figure(0, 5), method: :chow_lin }])
  expect compare(previous, current) == Comparison { revisions: [], unchanged: 1, added: 0 }
}

test "months that have gone from either end are listed" {
  previous = Published([figure(0, 5), figure(1, 6), figure(2, 7)])
  gone = [figure(0, 5), figure(2, 7)].map(before => Revision { before, after: none })
  expect compare(previous, Published([figure(1, 6)]))
    == Comparison { revisions: gone, unchanged: 1, added: 0 }
}

test "the report lists the revisions since the previous release" with scenarios {
  previous = """
    month,spending,status
    2025-12,900,surveyed
    2026-01,0,provisional
    2026-02,2500,provisional
    2026-03,3000,provisional
    2026-04,3200,provisional
    """
  expected = """
    Revisions since the previous release
    Month    Previous    Now  Change  Percent  Status
    2025-12       900                          withdrawn
    2026-01         0  1,000  +1,000      n/a  surveyed, was provisional
    2026-02     2,500  2,000    -500  -20.00%  surveyed, was provisional
    2026-03     3,000  3,000       0    0.00%  surveyed, was provisional
    2026-04     3,200  4,000    +800  +25.00%  provisional
    Months revised: 5, unchanged: 0, new: 1.

    """
  with_tool(() => {
    write_file("m", four_months + "2026-05,1,1,1\n")
    write_file("previous", previous)
    expect run_command("q m --previous previous").stdout.ends_with(expected)
  })
}

test "the report lists months withdrawn from either end, and only counts an unchanged one"
    with scenarios {
  previous = """
    month,spending,status,method
    2024-12,900,surveyed,proportional
    2025-01,0,provisional,proportional
    2025-02,2500,provisional,proportional
    2025-03,3000,provisional,proportional
    2025-04,4000,provisional,proportional
    2025-05,700,provisional,proportional

    """
  report = """
    Monthly spending
    Month    Spending  Quarter  Survey total
    2025-01     1,000
    2025-02     2,000
    2025-03     3,000  2025-Q1         6,000

    Provisional figures
    Month    Spending  Quarter  Status
    2025-04     4,000  2025-Q2  provisional

    Revisions since the previous release
    Month    Previous    Now  Change  Percent  Status
    2024-12       900                          withdrawn
    2025-01         0  1,000  +1,000      n/a  surveyed, was provisional
    2025-02     2,500  2,000    -500  -20.00%  surveyed, was provisional
    2025-03     3,000  3,000       0    0.00%  surveyed, was provisional
    2025-05       700                          withdrawn
    Months revised: 5, unchanged: 1, new: 0.

    """
  with_tool(() => {
    write_file("q", one_quarter.replace("2026", "2025"))
    write_file("m", four_months.replace("2026", "2025"))
    write_file("p", previous)
    expect run_command("q m --previous p") == CommandResult { stdout: too_few_notice + report }
  })
}

test "a saved release reads back with no revisions" with scenarios {
  with_example(() => {
    expect run_command("q m --save out").exit_code == 0
    expect (read_file("out") else "").ends_with("2026-11,19169851,provisional,chow-lin\n")
    expect run_command("q m --previous out").stdout
      .ends_with("previous release\nMonths revised: 0, unchanged: 59, new: 0.\n")
  })
}

type Edit = keep | add_one | replace(Amount) | change_status

// Two real releases seldom differ by just a unit, or in just a status.
test "every difference from the previous release is printed" (vintage: Vintage, edits: [Edit; 5])
    with scenarios {
  with_tool(() => {
    var previous = publish(vintage, 1, "first", "").rows
    for at, edit row in previous {
      match edits[at % 5] {
        :keep => {}
        :add_one => row.spending += 1
        :replace(amount) => row.spending = amount
        :change_status => row.status = if row.status == "surveyed" {
          "provisional"
        } else {
          "surveyed"
        }
      }
    }

    write_file("edited", release_file.text_without_methods(previous.reversed()))
    current = publish(vintage, 1, "second", " --previous edited")
    printed.check_revisions(current.report, previous, current.rows)
  })
}
