// Calendar quarters, and serial numbers that line them up with months.
import time { YearMonth }

pub type QuarterNumber = Int where 1 <= it <= 4

// A quarter, written as 2026-Q1. The first runs from January to March.
pub data Quarter { year: time.Year, number: QuarterNumber }

pub Quarter is Shown {
  fn text(self) -> Text { "{@year.zero_pad(4)}-Q{@number}" }
}

pub Quarter is FromText {
  misfit = "must be a quarter, such as 2026-Q1"

  fn read(text: Str) -> Quarter? {
    (year, some(number)) = text.cut_text("-Q") else return none
    if year.size != 4 or number.size != 1 { return none }
    Quarter {
      year: try time.Year.of(try year.parse_digits(10)),
      number: try QuarterNumber.of(try number.parse_digits(10)),
    }
  }
}

// Counts quarters from the start of year 0. Quarter n holds the months 3n, 3n + 1 and 3n + 2.
pub fn Quarter.serial(self) -> Int { @year * 4 + @number - 1 }

// Counts months from the start of year 0.
pub fn month_serial(month: YearMonth) -> Int { month.year * 12 + month.month - 1 }

pub fn month_at(serial: Int) -> YearMonth {
  require 0 <= serial < 120_000
  claim month_serial(result) == serial

  YearMonth { year: serial / 12, month: serial % 12 + 1 }
}

pub fn quarter_of(month: YearMonth) -> Quarter {
  claim result.year == month.year and 3 * result.number - 2 <= month.month <= 3 * result.number

  Quarter { year: month.year, number: (month.month + 2) / 3 }
}

// Other modules' claims use the serial numbers as their code does, so these tie them to the
// calendar.
pub proof fn months_count_up(month: YearMonth, next: YearMonth) {
  claim (month_serial(next) == month_serial(month) + 1)
    == if month.month == 12 {
      next.year == month.year + 1 and next.month == 1
    } else {
      next.year == month.year and next.month == month.month + 1
    }
}

pub proof fn quarters_hold_their_months(quarter: Quarter, month: YearMonth) {
  claim (0 <= month_serial(month) - 3 * quarter.serial() < 3) == (quarter_of(month) == quarter)
}

test "a quarter reads back" (quarter: Quarter) { expect Quarter.read("{quarter}") == quarter }

test "anything else isn't a quarter" {
  text = each("", "2026", "2026-Q0", "2026-Q5", "26-Q1", "2026-Q01", "+026-Q1", "2026-01")
  expect Quarter.read(text) is none
}
