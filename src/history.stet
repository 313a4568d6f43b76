// The surveys and the monthly indicators, read from CSV and checked against each other.
import csv
import time { YearMonth }
import ./calendar { Quarter, month_at, month_serial, quarter_of }

// Whole currency units.
pub type Amount = Int where it >= 0, "can't be negative"
pub type Count = Int where it >= 0, "can't be negative"

pub data Survey { quarter: Quarter, spending: Amount }
pub Survey is csv.Csv

// What was counted in one month.
pub data Activity {
  month: YearMonth,
  air_arrivals: Count,
  cruise_calls: Count,
  hotel_nights: Count,
}

pub Activity is csv.Csv

pub table Indicator | title: Str {
  air_arrivals      | "air arrivals"
  cruise_calls      | "cruise calls"
  hotel_nights      | "hotel nights"
}

pub fn Activity.count(self, indicator: Indicator) -> Count {
  match indicator {
    :air_arrivals => @air_arrivals
    :cruise_calls => @cruise_calls
    :hotel_nights => @hotel_nights
  }
}

// Consecutive quarters and consecutive months that start together. The months cover every survey,
// and may run on past the last.
pub type History { pub readonly surveys: List<Survey>, pub readonly months: List<Activity> }
  claim @surveys.size >= 1 and @months.size >= 3 * @surveys.size
  claim every at, survey in @surveys {
    survey.quarter.serial() == @surveys[0].quarter.serial() + at
  }
  claim every at, activity in @months {
    month_serial(activity.month) == 3 * @surveys[0].quarter.serial() + at
  }

pub type Problem =
  | no_surveys
  | repeated_quarter(Quarter)
  | missing_quarter(Quarter)
  | repeated_month(YearMonth)
  | missing_month(YearMonth)

pub Problem is Shown {
  fn text(self) -> Text {
    match self {
      :no_surveys => "there are no quarterly totals"
      :repeated_quarter(quarter) => "there is more than one total for {quarter}"
      :missing_quarter(quarter) => "there is no total for {quarter}"
      :repeated_month(month) => "there is more than one row of indicators for {month}"
      :missing_month(month) => "there are no indicators for {month}"
    }
  }
}

// The history has just these rows, each as often as it was given, apart from any earlier months.
pub spec fn History.is_made_of(self, survey_rows: [Survey], month_rows: [Activity]) -> Bool {
  start = 3 * @surveys[0].quarter.serial()
  is_permutation(@surveys, survey_rows)
    and is_permutation(@months, month_rows.filter(row => month_serial(row.month) >= start))
}

// The rows may come in any order. Months before the first survey are left out.
pub fn History.new(survey_rows: [Survey], month_rows: [Activity]) -> History {
  claim if succeeds { result.is_made_of(survey_rows, month_rows) }

  // Rows are only refused if no history could be made of them.
  claim every history: History {
    if history.is_made_of(survey_rows, month_rows) { succeeds }
  }

  surveys = survey_rows.sorted_by(survey => survey.quarter.serial())
  if surveys.is_empty() { fail Problem.no_surveys }
  start = surveys[0].quarter.serial()
  for at, survey in surveys {
    if survey.quarter.serial() < start + at { fail Problem.repeated_quarter(survey.quarter) }
    if survey.quarter.serial() > start + at {
      fail Problem.missing_quarter(quarter_of(month_at(3 * (start + at))))
    }
  }

  var months = month_rows.filter(row => month_serial(row.month) >= 3 * start)
  months.sort_by(row => month_serial(row.month))
  for at, row in months {
    expected = 3 * start + at
    if month_serial(row.month) < expected { fail Problem.repeated_month(row.month) }
    if month_serial(row.month) > expected { fail Problem.missing_month(month_at(expected)) }
  }

  if months.size < 3 * surveys.size {
    fail Problem.missing_month(month_at(3 * start + months.size))
  }

  History { surveys, months }
}

// The three months of the survey at this position.
pub fn History.months_of(self, survey: Int) -> [Activity] {
  require 0 <= survey < @surveys.size

  @months[3 * survey..3 * survey + 3]
}

pub fn History.has_survey(self, quarter: Quarter) -> Bool {
  claim result == any survey in @surveys { survey.quarter == quarter }

  at = quarter.serial() - @surveys[0].quarter.serial()
  prove if 0 <= at < @surveys.size { @surveys[at].quarter == quarter }
  0 <= at < @surveys.size
}
