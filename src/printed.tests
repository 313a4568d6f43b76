// Reads the command's output back, as its user would, and checks the rules on that text alone.
import ./history { History }
import ./release_file { Row }

pub fn number(cell: Str) -> Int { cell.replace(",", "").to_int() else panic("it's a number") }

// The words of each line of the report's section with this title.
fn section(report: Str, title: Str) -> List<List<Text>> {
  found = report.split_text("\n\n").filter(part => part.starts_with("{title}\n"))
  expect found.size == 1
  found[0].lines()[1..].map(line => line.words().map(word => "{word}"))
}

// The lines that have to follow the provisional table.
fn cautions(rows: [Row]) -> List<Text> {
  surveyed = rows.filter(row => row.status != "provisional").map(row => row.spending).sorted()
  range = "{surveyed[0].with_commas()} to {surveyed[surveyed.size - 1].with_commas()}"
  wild = rows.filter(row => {
    surveyed.all(other => row.spending > 2 * i128(other))
      or surveyed.all(other => 2 * i128(row.spending) < other)
  })

  wild.map(row => "Caution: {row.month} is out of scale with the surveyed months ({range}).")
}

// Checks that the two tables show just these rows, with the right totals, marks and cautions.
pub fn check_tables(report: Str, history: History, rows: [Row]) {
  surveyed = section(report, "Monthly spending")[1..]
  expect surveyed.size == 3 * history.surveys.size
  for at, survey in history.surveys {
    quarter = surveyed[3 * at..3 * at + 3]
    expect quarter.map(words => words.size) == [2, 2, 4]
    expect quarter.sum(words => number(words[1])) == survey.spending
    expect quarter[2][2] == "{survey.quarter}" and number(quarter[2][3]) == survey.spending
  }

  // The first line is the header, or else says that there are none.
  below_header = section(report, "Provisional figures")[1..]
  provisional = below_header[..history.months.size - surveyed.size]
  expect below_header[provisional.size..].map(words => words.join(" ")) == cautions(rows)

  expect rows.map(row => row.month) == history.months.map(activity => "{activity.month}")
  for at, words in surveyed + provisional {
    row = rows[at]
    expect words[0] == row.month and number(words[1]) == row.spending and row.spending >= 0
    expect (row.status == "provisional") == (at >= surveyed.size)
    if at >= surveyed.size { expect words[2..] == [row.quarter(), "provisional"] }
  }
}

fn check_revision(words: [Text], before: Row, after: Row) {
  expect number(words[2]) == after.spending
  change = after.spending - before.spending
  expect number(words[3]) == change and words[3].starts_with("+") == (change > 0)
  if before.spending == 0 {
    expect words[4] == "n/a"
  } else {
    percent =
      words[4].strip_suffix("%")?.replace(",", "").to_float() else panic("it's a percentage")
    exact = 100.0 * F64(change) / F64(before.spending)
    expect (percent - exact).abs() <= 0.005 + 1e-12 * exact.abs()
  }

  was = if after.status == before.status { "" } else { ", was {before.status}" }
  expect words[5..].join(" ") == after.status + was
}

// Both releases are in calendar order.
pub fn check_revisions(report: Str, previous: [Row], current: [Row]) {
  lines = section(report, "Revisions since the previous release")
  revised = previous.filter(row => not row.is_repeated_in(current))
  unchanged = previous.size - revised.size
  added = current.count(row => previous.all(before => before.month != row.month))
  expect lines[lines.size - 1].join(" ")
    == "Months revised: {revised.size}, unchanged: {unchanged}, new: {added}."

  expect lines.size == if revised.is_empty() { 1 } else { revised.size + 2 }
  for at, before in revised {
    words = lines[1 + at]
    expect words[0] == before.month and number(words[1]) == before.spending
    if current.first_where(row => row.month == before.month) is some(after) {
      check_revision(words, before, after)
    } else {
      expect words[2..] == ["withdrawn"]
    }
  }
}
