// Which quarters are final, and what their figures are.
import time { YearMonth }
import ./calendar { Quarter, quarter_of }
import ./history { History, Survey }
import ./revisions { Published }
import ./series { Figure, keeps_totals, marks_provisional }

// `carried` has the quarter's months in the previous release, or is none if it takes this run's.
pub data FinalQuarter { survey: Survey, carried: [Figure; 3]? }

// The final quarters are the history's first ones.
pub spec fn fits(finals: [FinalQuarter], history: History) -> Bool {
  finals.size <= history.surveys.size
    and every at, quarter in finals { quarter.survey == history.surveys[at] }
}

// Whether the survey at this position is carried over.
pub fn is_carried(finals: [FinalQuarter], at: Int) -> Bool {
  claim result == any place, quarter in finals { place == at and quarter.carried is not none }

  0 <= at < finals.size and finals[at].carried is not none
}

// What the published months added up to, if that's no longer the survey's total.
pub fn FinalQuarter.corrected_from(self) -> i128? {
  months = try @carried
  old_total = months.sum(month => i128(month.spending))
  if old_total == @survey.spending { none } else { old_total }
}

pub type Problem = not_surveyed(Quarter) | lost_month(YearMonth)

pub Problem is Shown {
  fn text(self) -> Text {
    match self {
      :not_surveyed(quarter) => "{quarter} can't be final, because it isn't a surveyed quarter"
      :lost_month(month) =>
        "{month} is final in the previous release, but is no longer in a surveyed quarter"
    }
  }
}

// The previous release's figures for the survey at this position, unless one of them is missing or
// provisional.
fn carried_months(history: History, at: Int, previous: Published?) -> [Figure; 3]? {
  release = try previous
  months = history.months_of(at)
  figures = [
    try release.get(months[0].month),
    try release.get(months[1].month),
    try release.get(months[2].month),
  ]
  if figures.any(figure => figure.status is :provisional) { none } else { figures }
}

// The quarters that --final and --reopen name.
pub data Request { final: Quarter? = none, reopen: Quarter? = none }

fn Request.reopens(self, quarter: Quarter) -> Bool {
  @reopen is some(first) and quarter.serial() >= first.serial()
}

fn is_through(quarter: Quarter, end: Quarter?) -> Bool {
  end is some(last) and quarter.serial() <= last.serial()
}

fn is_final(quarter: Quarter, last_final: Quarter?, request: Request) -> Bool {
  is_through(quarter, request.final)
    or (is_through(quarter, last_final) and not request.reopens(quarter))
}

pub fn final_quarters(
  history: History,
  previous: Published?,
  request: Request,
) -> List<FinalQuarter> {
  claim if succeeds { fits(result, history) }

  if request.final is some(last) and not history.has_survey(last) {
    fail Problem.not_surveyed(last)
  }

  var last_final: Quarter? = none
  if previous is some(release) {
    for figure in release.figures[..release.final_months] {
      quarter = quarter_of(figure.month)
      if not request.reopens(quarter) and not history.has_survey(quarter) {
        fail Problem.lost_month(figure.month)
      }

      last_final = quarter
    }
  }

  first_open =
    history.surveys.find_where(survey => not is_final(survey.quarter, last_final, request))
  List.filled_by(first_open else history.surveys.size, at => {
    survey = history.surveys[at]
    carried = if request.reopens(survey.quarter) {
      none
    } else {
      carried_months(history, at, previous)
    }

    FinalQuarter { survey, carried }
  })
}

// The figure for the quarter's month at this position, from 0 to 2. Sharing a total by figures
// that already add up to it leaves them as they are.
fn FinalQuarter.figure(self, at: Int, draft: Figure) -> Figure {
  months = @carried else return Figure { ..draft, status: :final }
  shares =
    series.split(@survey.spending, [months[0].spending, months[1].spending, months[2].spending])
  Figure { month: draft.month, spending: shares[at], status: :final, method: months[at].method }
}

// The figures to publish, given this run's own.
pub fn settle(history: History, finals: [FinalQuarter], drafts: [Figure]) -> List<Figure> {
  proved require fits(finals, history)
  proved require keeps_totals(drafts, history) and marks_provisional(drafts, history)
  claim keeps_totals(result, history) and marks_provisional(result, history)
  claim every at, figure in result {
    is_carried(finals, at / 3)
      or (figure.spending == drafts[at].spending and figure.method == drafts[at].method)
  }

  List.filled_by(drafts.size, at => {
    if at < 3 * finals.size { finals[at / 3].figure(at % 3, drafts[at]) } else { drafts[at] }
  })
}
