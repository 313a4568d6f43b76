import ./history { Amount }
import ./samples { january_2020 }
import ./series { Status }

fn figure(at: Size, spending: Amount, status: Status = :surveyed) -> Figure {
  Figure { month: month_at(january_2020 + at), spending, status }
}

test "a release that's repeated has no revisions" {
  release = Published([figure(0, 5), figure(1, 6, :provisional)])
  expect compare(release, release) == Comparison { revisions: [], unchanged: 2, added: 0 }
}

test "a change of spending or of status is a revision, and a new month isn't" {
  previous = Published([figure(2, 7, :provisional), figure(1, 6), figure(0, 5)])
  current = Published([figure(0, 5), figure(1, 9), figure(2, 7), figure(3, 8, :provisional)])
  revisions = [
    Revision { before: figure(1, 6), after: figure(1, 9) },
    Revision { before: figure(2, 7, :provisional), after: figure(2, 7) },
  ]
  expect compare(previous, current) == Comparison { revisions, unchanged: 1, added: 1 }
}

test "a change of method alone isn't a revision" {
  previous = Published([Figure { ..figure(0, 5), method: :proportional }])
  current = Published([Figure { ..figure(0, 5), method: :chow_lin }])
  expect compare(previous, current) == Comparison { revisions: [], unchanged: 1, added: 0 }
}

test "months that have gone from either end are listed" {
  previous = Published([figure(0, 5), figure(1, 6), figure(2, 7)])
  gone = [figure(0, 5), figure(2, 7)].map(before => Revision { before, after: none })
  expect compare(previous, Published([figure(1, 6)]))
    == Comparison { revisions: gone, unchanged: 1, added: 0 }
}

test "a damaged release is refused" {
  expect Published([]) fails :no_figures
  expect Published([figure(0, 5), figure(0, 5)]) fails :repeated_month(_)
  expect Published([figure(0, 5), figure(2, 5)]) fails :missing_month(YearMonth { month: 2, .. })
}

test "final months have to be whole quarters, unbroken from the first month" {
  start = each(0..4)
  marks = List.filled_by(each(1..=7), _ => each(Status.final, Status.surveyed))
  rows = List.filled_by(marks.size, at => figure(start + at, 5, marks[at]))
  finals = List.filled_by(marks.size, at => at).filter(at => marks[at] is :final)
  if finals.is_empty()
      or (start is 0 | 3 and (finals == [0, 1, 2] or finals == [0, 1, 2, 3, 4, 5])) {
    expect Published(rows.reversed()).final_months == finals.size
  } else {
    expect Published(rows.reversed()) fails :broken_final_months
  }
}
