import server/scenarios { run_command, write_file }
import ./command { refused, with_tool }
import ./samples { figure }
import ./series { Status }

test "a damaged release is refused" {
  expect Published([]) fails :no_figures
  expect Published([figure(0, 5), figure(0, 5)]) fails :repeated_month(_)
  expect Published([figure(0, 5), figure(2, 5)]) fails :missing_month(YearMonth { month: 2, .. })
}

test "final months have to be whole quarters, unbroken from the first month" {
  start = each(0..4)
  marks = List.filled_by(each(1..=7), _ => each(Status.final, Status.surveyed))
  rows = List.filled_by(marks.size, at => figure(start + at, 5, marks[at]))
  finals = List.filled_by(marks.size, at => at).filter(at => marks[at] is :final)
  if finals.is_empty()
      or (start is 0 | 3 and (finals == [0, 1, 2] or finals == [0, 1, 2, 3, 4, 5])) {
    expect Published(rows.reversed()).final_months == finals.size
  } else {
    expect Published(rows.reversed()) fails :broken_final_months
  }
}

test "a previous release that's empty, has a gap or is malformed is refused" with scenarios {
  (rows, message) = each(
    ("", "there are no figures"),
    ("2026-01,1,surveyed\n2026-03,1,surveyed\n", "there is no figure for 2026-02"),
    ("2026-01,-1,surveyed\n", "spending: can't be negative, on line 2"),
    ("2026-01,,surveyed\n", "spending: is empty, but must be a whole number, on line 2"),
    (
      "2026-01,1,settled\n",
      "status: must be one of the allowed values (surveyed, provisional, final), on line 2",
    ),
    (
      "2025-01,1000,final\n2025-02,2000,final\n2025-03,3000,surveyed\n",
      "the final months aren't whole quarters, running unbroken from the first month",
    ),
  )
  with_tool(() => {
    write_file("previous", "month,spending,status\n{rows}")
    expect run_command("q m --previous previous") == refused(1, "previous: {message}")
  })
}
