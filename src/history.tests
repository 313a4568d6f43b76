import ./samples { months_of, surveys_of }

fn some_months(size: Size) -> List<Activity> { months_of(List.filled_by(size, at => (at, 1, 2))) }

fn refusal(surveys: [Survey], months: [Activity]) -> Text {
  _ = History(surveys, months) catch problem { return "{problem}" }
  "accepted"
}

test "rows may come in any order, and months may run on" {
  surveys = surveys_of([10, 20])
  months = some_months(each(6, 7, 13))
  history = History(surveys.reversed(), months.reversed())
  expect history.surveys == surveys
  expect history.months == months
}

test "months before the first survey are left out" {
  months = some_months(6)
  expect History(surveys_of([10, 20])[1..], months).months == months[3..]
}

test "a missing or repeated quarter is refused" {
  [first, second, third] = surveys_of([10, 20, 30]) else panic("there are three")
  months = some_months(9)
  expect refusal([], months) == "there are no quarterly totals"
  expect refusal([first, third], months) == "there is no total for 2020-Q2"
  expect refusal([first, second, first], months) == "there is more than one total for 2020-Q1"
}

test "a missing month is refused, even one after the last survey" {
  var months = some_months(8)
  gone = months.remove(each(0..7))
  expect refusal(surveys_of([10, 20]), months) == "there are no indicators for {gone.month}"
}

test "the months have to cover the last survey" {
  expect refusal(surveys_of([10, 20]), some_months(5)) == "there are no indicators for 2020-06"
  expect refusal(surveys_of([10]), []) == "there are no indicators for 2020-01"
}

test "a repeated month is refused" {
  months = some_months(4)
  twice = months[each(0..4)]
  expect refusal(surveys_of([10]), months + [twice])
    == "there is more than one row of indicators for {twice.month}"
}
