// Turns a CSV file's contents into rows, or says what's wrong with them.
import csv

pub data NotUtf8 {}

pub NotUtf8 is Shown {
  fn text(self) -> Text { "the text isn't UTF-8" }
}

pub data StrayValue { column: Int, line: Int }

pub StrayValue is Shown {
  fn text(self) -> Text {
    "column {@column} has a value but no heading, on line {@line}"
  }
}

// A value with no heading may be the rest of a number that was split at its commas, as in 82,303.
// Nothing can spill into the columns before the first heading, which often number the rows.
fn refuse_stray_values(text: Str) {
  var reader = csv.named_reader(text, ',')
  first = reader.names.find_where(name => not name.is_blank()) else return
  while reader.next() {
    for at in first..reader.names.size {
      if reader.names[at].is_blank() and not reader.row[at].is_blank() {
        fail StrayValue { column: at + 1, line: reader.line }
      }
    }
  }
}

pub fn parse_rows<Row: csv.Csv + Owned>(contents: [u8]) -> List<Row> {
  text = contents.utf8() else fail NotUtf8 {}
  refuse_stray_values(text)
  csv.decode<Row>(text, ',', csv.RecordOptions { trim_cells: true })
}
