// Reading the input files, tested through the whole command.
import server/scenarios { run_command, write_file }
import ./command { four_months, months_with_nights, one_quarter, refused, saved_release, with_tool }

test "a spreadsheet's export is read like any other" with scenarios {
  with_tool(() => {
    plain = run_command("q m")
    write_file(
      "q",
      "\u{feff}spending,source,quarter\r\n 6000 ,\"exit survey, airport\",2026-Q1\r\n",
    )
    expect run_command("q m") == plain
  })
}

test "files that can't be read, or are the wrong way round, are refused" with scenarios {
  with_tool(() => {
    expect run_command("q x") == refused(2, "\"x\": no such file or folder")
    write_file("binary", [0xff])
    expect run_command("q binary") == refused(1, "binary: the text isn't UTF-8")
    swapped = run_command("m q")
    expect swapped.exit_code == 1 and swapped.stdout == ""
    expect swapped.stderr.contains("m: quarter: there's no column with this name")
  })
}

test "a bad total is refused, with its line" with scenarios {
  (row, message) = each(
    ("2026-Q1,-5", "spending: can't be negative"),
    ("2026-Q1,60.5", "spending: must be a whole number"),
    ("2026-Q1,", "spending: is empty, but must be a whole number"),
    ("2026-Q1,6,000", "a row has a different number of cells than the header"),
    ("2026-Q1,\"6,000\"", "spending: must be a whole number"),
    ("2026-Q1,9223372036854775808", "spending: is too large"),
    ("2026-Q5,6000", "quarter: must be a quarter, such as 2026-Q1"),
  )
  with_tool(() => {
    write_file("q", "quarter,spending\n{row}\n")
    expect run_command("q m") == refused(1, "q: {message}, on line 2")
  })
}

test "missing indicators are refused, and aren't taken as 0" with scenarios {
  with_tool(() => {
    write_file("m", four_months.replace(",40", ","))
    expect run_command("q m")
      == refused(1, "m: hotel_nights: is empty, but must be a whole number, on line 5")
    write_file("m", four_months.replace("2026-02,6,0,20\n", ""))
    expect run_command("q m") == refused(1, "there are no indicators for 2026-02")
  })
}

test "each indicator has to be a whole number that isn't negative" with scenarios {
  at = each(0..3)
  column = ["air_arrivals", "cruise_calls", "hotel_nights"][at]
  (cell, message) = each(
    ("", "is empty, but must be a whole number"),
    ("-1", "can't be negative"),
    ("1.5", "must be a whole number"),
    ("n/a", "must be a whole number"),
  )
  cells = List.filled_by(3, place => if place == at { "{cell}" } else { "1" })
  with_tool(() => {
    write_file("m", four_months + "2026-05,{cells.join(",")}\n")
    expect run_command("q m") == refused(1, "m: {column}: {message}, on line 6")
  })
}

// A spreadsheet's export often has empty columns at the end, which such a number spills into.
test "a number with thousands separators is refused, even beside spare columns" with scenarios {
  with_tool(() => {
    write_file("q", "quarter,spending,,\n2026-Q1,42,952,884\n")
    expect run_command("q m") == refused(1, "q: column 3 has a value but no heading, on line 2")
  })
}

// The line with one more cell, which is put at this position.
fn with_cell(line: Str, at: Int, cell: Str) -> Text {
  var cells = line.split(',').map(part => "{part}")
  cells.insert(at, cell)
  cells.join(",")
}

test "in any file, a column with no heading changes nothing or is refused" with scenarios {
  (name, contents) = each(("q", one_quarter), ("m", four_months), ("previous", saved_release))
  lines = contents.lines()
  column = each(0..=lines[0].split(',').count())
  heading = each("", " ")
  row = each(1..lines.size)
  cell = each("", " ", "000")
  widened = List.filled_by(lines.size, at => {
    with_cell(lines[at], column, if at == 0 { heading } else if at == row { cell } else { "" })
  })

  with_tool(() => {
    write_file("previous", saved_release)
    plain = run_command("q m --previous previous")
    write_file(name, widened.join("\n"))

    // R and pandas number their rows in a first column, which no number can spill into.
    expect run_command("q m --previous previous")
      == if cell.is_blank() or column == 0 {
        plain
      } else {
        refused(1, "{name}: column {column + 1} has a value but no heading, on line {row + 1}")
      }
  })
}

// Puts the cell in each column of numbers of each input, and expects that it's refused for this
// reason, or else read. It's on line 4, after a note of two lines, and beside a huge unused number.
fn check_number(cell: Str, reason: Str?) {
  (name, at) = each(("q", 1), ("m", 1), ("m", 2), ("m", 3), ("p", 1))
  quarters = "quarter, spending\n2025-Q1,1\n2025-Q2,1\n"
  months = months_with_nights([4, 4, 4, 4, 4, 4])
  files = Map.of_pairs([("q", "{quarters}"), ("m", months), ("p", "{saved_release}")])
  var rows = files[name].lines().map(line => line.split(',').map(part => "{part}"))
  rows[2][at] = cell
  for line, edit row in rows {
    row.push(if line == 0 { "note" } else if line == 1 { "\"two\nlines\"" } else { "9".repeat(30) })
  }

  with_tool(() => {
    for file, contents in files { write_file(file, contents) }
    write_file(name, rows.map(row => row.join(",")).join("\n"))
    outcome = run_command("q m --previous p")
    if reason is some(message) {
      expect outcome == refused(1, "{name}: {rows[0][at]}: {message}, on line 4")
    } else {
      expect outcome.exit_code == 0
    }
  })
}

type Shift = Int where 0 <= it <= 20

test "a number is refused just if it's out of range, and for its true reason" (
  digits: u64,
  shift: Shift,
) with scenarios {
  number = "{digits}" + "0".repeat(shift)
  fits = number.to_int() is not none
  check_number(number, if fits { none } else { "is too large" })
}

test "a number at the limits is refused for its true reason, however it's spelled" with scenarios {
  (cell, reason): (Str, Str?) = each(
    ("9223372036854775807", none),
    ("0009223372036854775807", none),
    ("9223372036854775808", "is too large"),
    (" +09223372036854775808\t", "is too large"),
    ("\"18446744073709551616\"", "is too large"),
    ("9223372036854775808.00", "is too large"),
    ("999999999999999.0", none),
    ("1000000000000000.0", "is too large to be written with a decimal point"),
    ("-9223372036854775808", "can't be negative"),
    ("-9223372036854775809", "can't be negative"),
    ("-1000000000000000.0", "can't be negative"),
    ("9223372036854775808.5", "must be a whole number"),
    ("9223372036854775808x", "must be a whole number"),
    ("+-9223372036854775808", "must be a whole number"),
    ("1e19", "must be a whole number"),
    ("1e3", "must be a whole number"),
    ("5.", "must be a whole number"),
    ("-", "must be a whole number"),
  )
  check_number(cell, reason)
}

test "no number is too long to be called too large" with scenarios {
  check_number("9".repeat(6000), "is too large")
}

test "a large number isn't called too large where a date belongs" with scenarios {
  with_tool(() => {
    write_file("q", "quarter,spending\n9223372036854775808,1\n")
    expect run_command("q m")
      == refused(1, "q: quarter: must be a quarter, such as 2026-Q1, on line 2")
  })
}
