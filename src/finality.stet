// Which quarters are final, and what their figures are.
import ./calendar { Quarter }
import ./history { History, Survey }
import ./series { Figure, keeps_totals, marks_provisional }

pub data FinalQuarter { survey: Survey }

// The final quarters are the history's first ones.
pub spec fn fits(finals: [FinalQuarter], history: History) -> Bool {
  finals.size <= history.surveys.size
    and every at, quarter in finals { quarter.survey == history.surveys[at] }
}

// The quarter that --final names has no survey.
pub data NotSurveyed { quarter: Quarter }

pub NotSurveyed is Shown {
  fn text(self) -> Text {
    "{@quarter} can't be final, because it isn't a surveyed quarter"
  }
}

pub fn final_quarters(history: History, through: Quarter?) -> List<FinalQuarter> {
  claim if succeeds { fits(result, history) }

  last = through else return []
  if not history.has_survey(last) { fail NotSurveyed { quarter: last } }
  count = last.serial() - history.surveys[0].quarter.serial() + 1
  history.surveys[..count].map(survey => FinalQuarter { survey })
}

// The figures to publish, given this run's own.
pub fn settle(history: History, finals: [FinalQuarter], drafts: [Figure]) -> List<Figure> {
  proved require fits(finals, history)
  proved require keeps_totals(drafts, history) and marks_provisional(drafts, history)
  claim keeps_totals(result, history) and marks_provisional(result, history)
  claim every at, figure in result {
    if at < 3 * finals.size { figure.status is :final }
  }

  List.filled_by(drafts.size, at => {
    if at < 3 * finals.size { Figure { ..drafts[at], status: :final } } else { drafts[at] }
  })
}
