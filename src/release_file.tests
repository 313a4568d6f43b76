// A saved release, as the tests see it. It's plain text, and relies on none of the program's own
// readers.

pub data Row { month: Text, spending: Int, status: Text, method: Text }

const header = "month,spending,status,method\n"

fn number(cell: Str) -> Int { cell.to_int() else panic("it's a number") }

// Such names sort in calendar order.
pub fn Row.quarter(self) -> Text { "{@month[..4]}-Q{(number(@month[5..]) + 2) / 3}" }

// Whether the rows have this month, with the same spending and status, by whatever method.
pub fn Row.is_repeated_in(self, rows: [Row]) -> Bool {
  rows.any(row => row.month == @month and row.spending == @spending and row.status == @status)
}

pub fn parse(saved: Str) -> List<Row> {
  expect saved.starts_with(header) and saved.ends_with("\n")
  saved.lines()[1..].map(line => {
    [month, spending, status, method] = line.split(',').list() else panic("it has four cells")
    Row { month, spending: number(spending), status, method }
  })
}

pub fn text(rows: [Row]) -> Text {
  header + rows.map(row => "{row.month},{row.spending},{row.status},{row.method}\n").join("")
}

// Just the three columns that --previous needs.
pub fn text_without_methods(rows: [Row]) -> Text {
  "month,spending,status\n" + rows.map(row => "{row.month},{row.spending},{row.status}\n").join("")
}

// Consecutive months from January of this year, with these amounts.
pub fn rows_from(year: Int, final: [Int], surveyed: [Int], provisional: [Int]) -> List<Row> {
  var rows = List<Row>()
  for (status, amounts) in [
    ("final", final),
    ("surveyed", surveyed),
    ("provisional", provisional),
  ] {
    for spending in amounts {
      month = "{year + rows.size / 12}-{(rows.size % 12 + 1).zero_pad(2)}"
      rows.push(Row { month, spending, status, method: "proportional" })
    }
  }

  rows
}
