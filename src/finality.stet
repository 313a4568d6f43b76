// Which quarters are final, and what their figures are.
import time { YearMonth }
import ./calendar { Quarter, month_serial, quarter_of }
import ./history { Count, History, Survey }
import ./published { Published }
import ./series { Figure, are_shares, keeps_totals, marks_provisional, quarter_spending }

// `carried` has the quarter's months in the previous release, or is none if it takes this run's.
pub data FinalQuarter { survey: Survey, carried: [Figure; 3]? }

// The final quarters are the history's first ones.
pub spec fn fits(finals: [FinalQuarter], history: History) -> Bool {
  finals.size <= history.surveys.size
    and every at, quarter in finals { quarter.survey == history.surveys[at] }
}

// Whether the survey at this position is carried over.
pub fn is_carried(finals: [FinalQuarter], at: Int) -> Bool {
  claim result == any place, quarter in finals { place == at and quarter.carried is not none }

  0 <= at < finals.size and finals[at].carried is not none
}

pub spec fn published_total(months: [Figure; 3]) -> Int {
  months[0].spending + months[1].spending + months[2].spending
}

pub spec fn is_corrected(quarter: FinalQuarter) -> Bool {
  quarter.carried is some(months) and published_total(months) != quarter.survey.spending
}

// What the published months added up to, if that's no longer the survey's total.
pub fn FinalQuarter.corrected_from(self) -> i128? {
  claim (result is not none) == is_corrected(self)
  claim if result is some(total) {
    @carried is some(months) and total == published_total(months)
  }

  months = try @carried
  old_total = months.sum(month => i128(month.spending))
  if old_total == @survey.spending { none } else { old_total }
}

pub type Problem = not_surveyed(Quarter) | lost_month(YearMonth)

pub Problem is Shown {
  fn text(self) -> Text {
    match self {
      :not_surveyed(quarter) => "{quarter} can't be final, because it isn't a surveyed quarter"
      :lost_month(month) =>
        "{month} is final in the previous release, but is no longer in a surveyed quarter"
    }
  }
}

// The previous release's figures for the survey at this position, unless one of them is missing or
// provisional.
fn carried_months(history: History, at: Int, previous: Published?) -> [Figure; 3]? {
  release = try previous
  months = history.months_of(at)
  figures = [
    try release.get(months[0].month),
    try release.get(months[1].month),
    try release.get(months[2].month),
  ]
  if figures.any(figure => figure.status is :provisional) { none } else { figures }
}

// The quarters that --final and --reopen name.
pub data Request { final: Quarter? = none, reopen: Quarter? = none }

pub fn Request.reopens(self, quarter: Quarter) -> Bool {
  @reopen is some(first) and quarter.serial() >= first.serial()
}

fn is_through(quarter: Quarter, end: Quarter?) -> Bool {
  end is some(last) and quarter.serial() <= last.serial()
}

fn is_final(quarter: Quarter, last_final: Quarter?, request: Request) -> Bool {
  is_through(quarter, request.final)
    or (is_through(quarter, last_final) and not request.reopens(quarter))
}

// These spec functions go by the calendar, and use none of the code above.
spec fn is_by(quarter: Quarter, last: Quarter) -> Bool {
  quarter.year < last.year or (quarter.year == last.year and quarter.number <= last.number)
}

pub spec fn is_reopened(quarter: Quarter, request: Request) -> Bool {
  request.reopen is some(first) and is_by(first, quarter)
}

spec fn stays_final(figure: Figure, request: Request) -> Bool {
  figure.status is :final and not is_reopened(quarter_of(figure.month), request)
}

spec fn is_surveyed(quarter: Quarter, history: History) -> Bool {
  any survey in history.surveys { survey.quarter == quarter }
}

spec fn is_lost(figure: Figure, history: History, request: Request) -> Bool {
  stays_final(figure, request) and not is_surveyed(quarter_of(figure.month), history)
}

spec fn must_be_final(quarter: Quarter, previous: Published?, request: Request) -> Bool {
  (request.final is some(last) and is_by(quarter, last))
    or (not is_reopened(quarter, request)
      and previous is some(release)
      and any figure in release.figures {
        figure.status is :final and is_by(quarter, quarter_of(figure.month))
      })
}

spec fn is_published(month: YearMonth, previous: Published?) -> Bool {
  previous is some(release) and any figure in release.figures {
    figure.month == month and figure.status is not :provisional
  }
}

// Just the right quarters are final, and just the right ones are carried over, as published.
pub spec fn are_as_asked(
  finals: [FinalQuarter],
  history: History,
  previous: Published?,
  request: Request,
) -> Bool {
  fits(finals, history)
    and (every at, survey in history.surveys {
      (at < finals.size) == must_be_final(survey.quarter, previous, request)
    })
    and (every at, quarter in finals {
      (quarter.carried is not none)
        == (not is_reopened(quarter.survey.quarter, request)
          and is_published(history.months[3 * at].month, previous)
          and is_published(history.months[3 * at + 1].month, previous)
          and is_published(history.months[3 * at + 2].month, previous))
    })
    and every at, quarter in finals {
      if quarter.carried is some(months) {
        previous is some(release) and every place, figure in months {
          release.figures.has(figure) and figure.month == history.months[3 * at + place].month
        }
      }
    }
}

pub fn final_quarters(
  history: History,
  previous: Published?,
  request: Request,
) -> List<FinalQuarter> {
  claim if succeeds { are_as_asked(result, history, previous, request) }
  claim fails
    == ((request.final is some(last) and not is_surveyed(last, history))
      or (previous is some(release)
        and any figure in release.figures { is_lost(figure, history, request) }))

  if request.final is some(last) and not history.has_survey(last) {
    fail Problem.not_surveyed(last)
  }

  var last_final: Quarter? = none
  if previous is some(release) {
    for at, figure in release.figures[..release.final_months] {
      invariant if at == 0 {
        last_final is none
      } else {
        last_final == some(quarter_of(release.figures[at - 1].month))
      }

      quarter = quarter_of(figure.month)
      if not request.reopens(quarter) and not history.has_survey(quarter) {
        fail Problem.lost_month(figure.month)
      }

      last_final = quarter
    }
  }

  first_open =
    history.surveys.find_where(survey => not is_final(survey.quarter, last_final, request))
  List.filled_by(first_open else history.surveys.size, at => {
    survey = history.surveys[at]
    carried = if request.reopens(survey.quarter) {
      none
    } else {
      carried_months(history, at, previous)
    }

    FinalQuarter { survey, carried }
  })
}

// The figure for the quarter's month at this position, from 0 to 2. Sharing a total by figures
// that already add up to it leaves them as they are.
fn FinalQuarter.figure(self, at: Int, draft: Figure) -> Figure {
  months = @carried else return Figure { ..draft, status: :final }
  shares =
    series.split(@survey.spending, [months[0].spending, months[1].spending, months[2].spending])
  Figure { month: draft.month, spending: shares[at], status: :final, method: months[at].method }
}

// Just the months of those quarters are final. A carried quarter keeps its methods, and its figures
// if they add up to its total. Otherwise the total is shared by them.
pub spec fn is_settled(figures: [Figure], finals: [FinalQuarter]) -> Bool {
  3 * finals.size <= figures.size
    and (every at, figure in figures { (figure.status is :final) == (at < 3 * finals.size) })
    and every at, quarter in finals {
      if quarter.carried is some(months) {
        published: [Count; 3] = [months[0].spending, months[1].spending, months[2].spending]
        are_shares(quarter_spending(figures, at), quarter.survey.spending, published)
          and every place, month in months {
            figures[3 * at + place].method == month.method
              and (is_corrected(quarter) or figures[3 * at + place].spending == month.spending)
          }
      }
    }
}

// The figures to publish, given this run's own.
pub fn settle(history: History, finals: [FinalQuarter], drafts: [Figure]) -> List<Figure> {
  proved require fits(finals, history)
  proved require keeps_totals(drafts, history) and marks_provisional(drafts, history)
  proved require every draft in drafts { draft.status is not :final }
  claim keeps_totals(result, history) and marks_provisional(result, history)
  claim is_settled(result, finals)
  claim every at, figure in result {
    is_carried(finals, at / 3)
      or (figure.spending == drafts[at].spending and figure.method == drafts[at].method)
  }

  List.filled_by(drafts.size, at => {
    if at < 3 * finals.size { finals[at / 3].figure(at % 3, drafts[at]) } else { drafts[at] }
  })
}

// What a hotelier relies on: a final month that isn't reopened is still final, and has the same
// figure unless its quarter was corrected.
pub spec fn keeps_final(
  previous: Published,
  request: Request,
  figures: [Figure],
  finals: [FinalQuarter],
) -> Bool {
  every before in previous.figures {
    if stays_final(before, request) { is_kept(before, figures, finals) }
  }
}

spec fn is_kept(before: Figure, figures: [Figure], finals: [FinalQuarter]) -> Bool {
  any after in figures {
    after.month == before.month
      and after.status is :final
      and (after.spending == before.spending or any quarter in finals {
        quarter.survey.quarter == quarter_of(before.month) and is_corrected(quarter)
      })
  }
}

proof fn month_is_kept(
  history: History,
  previous: Published,
  request: Request,
  figures: [Figure],
  finals: [FinalQuarter],
  at: Int,
) {
  require are_as_asked(finals, history, previous, request)
  require keeps_totals(figures, history) and is_settled(figures, finals)
  require 0 <= at < previous.figures.size

  spec before = previous.figures[at]

  require stays_final(before, request) and not is_lost(before, history, request)

  claim is_kept(before, figures, finals)

  spec now = month_serial(before.month) - 3 * history.surveys[0].quarter.serial()
  spec (survey, place) = (now / 3, now % 3)
  prove 0 <= now < 3 * history.surveys.size
    and history.surveys[survey].quarter == quarter_of(before.month)
  prove survey < finals.size
  prove place == at % 3
  prove every other in 0..3 {
    previous.figures[at - place + other].month == history.months[3 * survey + other].month
  }

  // Final months are whole quarters, so all three were published, and the quarter is carried over.
  prove is_published(history.months[3 * survey].month, previous)

  // The prover can do without the second, but the argument takes all three.
  prove is_published(history.months[3 * survey + 1].month, previous)

  // With the third, the carried figure in this month's place has to be this one.
  prove is_published(history.months[3 * survey + 2].month, previous)
}

pub proof fn final_months_are_kept(
  history: History,
  previous: Published,
  request: Request,
  figures: [Figure],
  finals: [FinalQuarter],
) {
  require are_as_asked(finals, history, previous, request)
  require every figure in previous.figures { not is_lost(figure, history, request) }
  require keeps_totals(figures, history) and is_settled(figures, finals)
  claim keeps_final(previous, request, figures, finals)

  prove every at, before in previous.figures {
    if stays_final(before, request) { is_kept(before, figures, finals) }
  } by {
    if stays_final(before, request) {
      month_is_kept(history, previous, request, figures, finals, at)
    }
  }
}
