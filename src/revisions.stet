// What has changed since the previous release.
import time { YearMonth }
import ./calendar { month_at, month_serial }
import ./series { Figure }

// A release's figures: at least one, in order, with no month missing or repeated. The final months
// come first, and are whole quarters.
pub type Published { pub readonly figures: List<Figure>, pub readonly final_months: Size }
  claim @figures.size >= 1
  claim every at, figure in @figures {
    month_serial(figure.month) == month_serial(@figures[0].month) + at
  }
  claim every at, figure in @figures { (figure.status is :final) == (at < @final_months) }
  claim @final_months <= @figures.size and @final_months % 3 == 0
  claim @final_months == 0 or @figures[0].month.month % 3 == 1

pub type Problem =
  | no_figures
  | repeated_month(YearMonth)
  | missing_month(YearMonth)
  | broken_final_months

pub Problem is Shown {
  fn text(self) -> Text {
    match self {
      :no_figures => "there are no figures"
      :repeated_month(month) => "there is more than one figure for {month}"
      :missing_month(month) => "there is no figure for {month}"
      :broken_final_months =>
        "the final months aren't whole quarters, running unbroken from the first month"
    }
  }
}

// The rows may come in any order.
pub fn Published.new(rows: [Figure]) -> Published {
  claim if succeeds { is_permutation(result.figures, rows) }

  // Rows are only refused if no release could be made of them.
  claim every published: Published {
    if is_permutation(published.figures, rows) { succeeds }
  }

  figures = rows.sorted_by(figure => month_serial(figure.month))
  if figures.is_empty() { fail Problem.no_figures }
  for at, figure in figures {
    expected = month_serial(figures[0].month) + at
    if month_serial(figure.month) < expected { fail Problem.repeated_month(figure.month) }
    if month_serial(figure.month) > expected { fail Problem.missing_month(month_at(expected)) }
  }

  final_months = figures.find_where(figure => figure.status is not :final) else figures.size
  prove every published: Published {
    if published.figures == figures { published.final_months == final_months }
  }

  are_whole_quarters =
    final_months % 3 == 0 and (final_months == 0 or figures[0].month.month % 3 == 1)
  if not are_whole_quarters or figures[final_months..].any(figure => figure.status is :final) {
    fail Problem.broken_final_months
  }

  Published { figures, final_months }
}

pub fn Published.get(self, month: YearMonth) -> Figure? {
  claim if result is some(figure) {
    @figures.has(figure) and figure.month == month
  } else {
    every figure in @figures { figure.month != month }
  }

  @figures.get(month_serial(month) - month_serial(@figures[0].month))
}

// `after` is none if the new release doesn't have that month.
pub data Revision { before: Figure, after: Figure? }

pub data Comparison { revisions: List<Revision>, unchanged: Int, added: Int }

// The release has that month, with the same spending and status, by whatever method.
spec fn Published.repeats(self, figure: Figure) -> Bool {
  any own in @figures {
    own.month == figure.month and own.spending == figure.spending and own.status == figure.status
  }
}

fn is_revised(before: Figure, after: Figure?) -> Bool {
  now = after else return true
  now.spending != before.spending or now.status != before.status
}

// A month is revised if its spending or its status differs, or it has gone.
pub fn compare(previous: Published, current: Published) -> Comparison {
  // Nothing changes or disappears unannounced.
  claim every figure in previous.figures {
    current.repeats(figure) or any revision in result.revisions { revision.before == figure }
  }

  // Each revision is a real one, and quotes both releases correctly.
  claim every revision in result.revisions {
    previous.figures.has(revision.before)
      and if revision.after is some(after) {
        current.figures.has(after)
          and after.month == revision.before.month
          and (after.spending != revision.before.spending or after.status != revision.before.status)
      } else {
        every figure in current.figures { figure.month != revision.before.month }
      }
  }

  // The revisions are in calendar order, so none comes twice.
  claim every at in 1..result.revisions.size {
    month_serial(result.revisions[at - 1].before.month)
      < month_serial(result.revisions[at].before.month)
  }

  claim result.unchanged == previous.figures.count(figure => current.repeats(figure))
  claim result.revisions.size + result.unchanged == previous.figures.size
  claim result.added == current.figures.count(
    figure => not previous.figures.any(before => before.month == figure.month)
  )

  pairs = previous.figures.map(before => Revision { before, after: current.get(before.month) })
  revisions = pairs.filter(pair => is_revised(pair.before, pair.after))
  Comparison {
    unchanged: pairs.size - revisions.size,
    added: current.figures.count(figure => previous.get(figure.month) is none),
    revisions,
  }
}

// The release has that month as final, with the same spending.
spec fn has_as_final(figures: [Figure], before: Figure) -> Bool {
  any after in figures {
    after.month == before.month and after.spending == before.spending and after.status is :final
  }
}

pub spec fn has_final_months_of(figures: [Figure], replaced: Published) -> Bool {
  every before in replaced.figures {
    if before.status is :final { has_as_final(figures, before) }
  }
}

// The first final month that would be lost or changed, if `current` took the other's place.
pub fn first_undone(replaced: Published, current: Published) -> YearMonth? {
  claim (result is none) == has_final_months_of(current.figures, replaced)
  claim if result is some(month) {
    any at, before in replaced.figures {
      before.month == month
        and before.status is :final
        and not has_as_final(current.figures, before)
        and every earlier in 0..at { has_as_final(current.figures, replaced.figures[earlier]) }
    }
  }

  finals = replaced.figures[..replaced.final_months]
  finals.first_where(before => is_revised(before, current.get(before.month)))?.month
}
