// Turns a CSV file's contents into rows, or says what's wrong with them.
import csv
import error { Sentence }

const blanks = ascii_set(" \t")

pub data NotUtf8 {}

pub NotUtf8 is Shown {
  fn text(self) -> Text { "the text isn't UTF-8" }
}

pub data StrayValue { column: Int, line: Int }

pub StrayValue is Shown {
  fn text(self) -> Text {
    "column {@column} has a value but no heading, on line {@line}"
  }
}

// A value with no heading may be the rest of a number that was split at its commas, as in 82,303.
// Nothing can spill into the columns before the first heading, which often number the rows.
fn refuse_stray_values(text: Str) {
  var reader = csv.named_reader(text, ',')
  first = reader.names.find_where(name => not name.is_blank()) else return
  while reader.next() {
    for at in first..reader.names.size {
      if reader.names[at].is_blank() and not reader.row[at].is_blank() {
        fail StrayValue { column: at + 1, line: reader.line }
      }
    }
  }
}

// Why a cell was refused as not being a whole number, if it is one. The library reads digits with
// any sign, and allows zeros after a decimal point if the number is below 10^15.
fn range_problem(cell: Str) -> Sentence? {
  (number, fraction) = cell.cut('.')
  digits = number.strip_prefix("-") else number.trim_prefix("+")
  if digits.is_empty() or not digits.bytes.all(byte => byte.is_digit()) { return none }
  if fraction is some(zeros) and (zeros.is_empty() or zeros.count("0") < zeros.size) { return none }
  if number.starts_with("-") { return "can't be negative" }
  if number.to_int() is none { return "is too large" }
  "is too large to be written with a decimal point"
}

// The library has one message for a cell that isn't a whole number and for one that's out of range.
fn with_true_reason(problem: csv.RecordError, text: Str) -> csv.RecordError {
  if problem.message != "must be a whole number" { return problem }
  var reader = csv.named_reader(text, ',')
  while reader.next() and reader.line < problem.line {}
  cell = reader.get(problem.column) else panic("the refused cell is in that column")
  csv.RecordError {
    ..problem,
    message: range_problem(cell.trim_chars(blanks)) else problem.message,
  }
}

pub fn parse_rows<Row: csv.Csv + Owned>(contents: [u8]) -> List<Row> {
  text = contents.utf8() else fail NotUtf8 {}
  refuse_stray_values(text)
  csv.decode<Row>(text, ',', csv.RecordOptions { trim_cells: true }) catch csv.RecordError(e) {
    fail with_true_reason(e, text)
  }
}
