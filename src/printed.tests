// Reads the command's output back, as its user would, and checks the rules on that text alone.
import ./history { Activity, Survey }

// A row of a release. It holds text, so that it relies on none of the program's readers.
pub data Row { month: Text, spending: Int, status: Text }

pub fn number(cell: Str) -> Int { cell.replace(",", "").to_int() else panic("it's a number") }

// The words of each line of the report's section with this title.
fn section(report: Str, title: Str) -> List<List<Text>> {
  found = report.split_text("\n\n").filter(part => part.starts_with("{title}\n"))
  expect found.size == 1
  found[0].lines()[1..].map(line => line.words().map(word => "{word}"))
}

pub fn saved_rows(saved: Str, method: Str) -> List<Row> {
  expect saved.starts_with("month,spending,status,method\n") and saved.ends_with("\n")
  saved.lines()[1..].map(line => {
    cells = line.split(',').list()
    expect cells.size == 4 and cells[3] == method
    Row { month: cells[0], spending: number(cells[1]), status: cells[2] }
  })
}

// The lines that have to follow the provisional table.
fn cautions(rows: [Row]) -> List<Text> {
  surveyed = rows.filter(row => row.status != "provisional").map(row => row.spending).sorted()
  range = "{surveyed[0].with_commas()} to {surveyed[surveyed.size - 1].with_commas()}"
  wild = rows.filter(row => {
    surveyed.all(other => row.spending > 2 * i128(other))
      or surveyed.all(other => 2 * i128(row.spending) < other)
  })

  wild.map(row => "Caution: {row.month} is out of scale with the surveyed months ({range}).")
}

// Returns the rows of both tables, after checking their totals, months, marks and cautions.
pub fn checked_rows(report: Str, surveys: [Survey], months: [Activity]) -> List<Row> {
  surveyed = section(report, "Monthly spending")[1..]
  expect surveyed.size == 3 * surveys.size
  for at, survey in surveys {
    quarter = surveyed[3 * at..3 * at + 3]
    expect quarter.map(words => words.size) == [2, 2, 4]
    expect quarter.sum(words => number(words[1])) == survey.spending
    expect quarter[2][2] == "{survey.quarter}" and number(quarter[2][3]) == survey.spending
  }

  var rows = surveyed.map(words => {
    Row { month: words[0], spending: number(words[1]), status: "surveyed" }
  })

  // The first line is the header, or else says that there are none.
  provisional = section(report, "Provisional figures")[1..]
  later = months.size - surveyed.size
  for words in provisional[..later] {
    month_number = number(words[0][5..])
    expect words[2..] == ["{words[0][..4]}-Q{(month_number - 1) / 3 + 1}", "provisional"]
    rows.push(Row { month: words[0], spending: number(words[1]), status: "provisional" })
  }

  expect rows.map(row => row.month) == months.map(activity => "{activity.month}")
  expect rows.all(row => row.spending >= 0)
  expect provisional[later..].map(words => words.join(" ")) == cautions(rows)
  rows
}

fn check_revision(words: [Text], before: Row, after: Row) {
  expect number(words[2]) == after.spending
  change = after.spending - before.spending
  expect number(words[3]) == change and words[3].starts_with("+") == (change > 0)
  if before.spending == 0 {
    expect words[4] == "n/a"
  } else {
    percent =
      words[4].strip_suffix("%")?.replace(",", "").to_float() else panic("it's a percentage")
    exact = 100.0 * F64(change) / F64(before.spending)
    expect (percent - exact).abs() <= 0.005 + 1e-12 * exact.abs()
  }

  was = if after.status == before.status { "" } else { ", was {before.status}" }
  expect words[5..].join(" ") == after.status + was
}

// Both releases are in calendar order.
pub fn check_revisions(report: Str, previous: [Row], current: [Row]) {
  lines = section(report, "Revisions since the previous release")
  revised = previous.filter(row => not current.has(row))
  unchanged = previous.size - revised.size
  added = current.count(row => previous.all(before => before.month != row.month))
  expect lines[lines.size - 1].join(" ")
    == "Months revised: {revised.size}, unchanged: {unchanged}, new: {added}."

  expect lines.size == if revised.is_empty() { 1 } else { revised.size + 2 }
  for at, before in revised {
    words = lines[1 + at]
    expect words[0] == before.month and number(words[1]) == before.spending
    if current.first_where(row => row.month == before.month) is some(after) {
      check_revision(words, before, after)
    } else {
      expect words[2..] == ["withdrawn"]
    }
  }
}
