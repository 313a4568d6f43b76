// A release as it's read back from its file.
import time { YearMonth }
import ./calendar { month_at, month_serial }
import ./parsing { parse_rows }
import ./series { Figure }

// A release's figures: at least one, in order, with no month missing or repeated. The final months
// come first, and are whole quarters.
pub type Published { pub readonly figures: List<Figure>, pub readonly final_months: Size }
  claim @figures.size >= 1
  claim every at, figure in @figures {
    month_serial(figure.month) == month_serial(@figures[0].month) + at
  }
  claim every at, figure in @figures { (figure.status is :final) == (at < @final_months) }
  claim @final_months <= @figures.size and @final_months % 3 == 0
  claim @final_months == 0 or @figures[0].month.month % 3 == 1

pub type Problem =
  | no_figures
  | repeated_month(YearMonth)
  | missing_month(YearMonth)
  | broken_final_months

pub Problem is Shown {
  fn text(self) -> Text {
    match self {
      :no_figures => "there are no figures"
      :repeated_month(month) => "there is more than one figure for {month}"
      :missing_month(month) => "there is no figure for {month}"
      :broken_final_months =>
        "the final months aren't whole quarters, running unbroken from the first month"
    }
  }
}

// The rows may come in any order.
pub fn Published.new(rows: [Figure]) -> Published {
  claim if succeeds { is_permutation(result.figures, rows) }

  // Rows are only refused if no release could be made of them.
  claim every published: Published {
    if is_permutation(published.figures, rows) { succeeds }
  }

  figures = rows.sorted_by(figure => month_serial(figure.month))
  if figures.is_empty() { fail Problem.no_figures }
  for at, figure in figures {
    expected = month_serial(figures[0].month) + at
    if month_serial(figure.month) < expected { fail Problem.repeated_month(figure.month) }
    if month_serial(figure.month) > expected { fail Problem.missing_month(month_at(expected)) }
  }

  final_months = figures.find_where(figure => figure.status is not :final) else figures.size
  prove every published: Published {
    if published.figures == figures { published.final_months == final_months }
  }

  are_whole_quarters =
    final_months % 3 == 0 and (final_months == 0 or figures[0].month.month % 3 == 1)
  if not are_whole_quarters or figures[final_months..].any(figure => figure.status is :final) {
    fail Problem.broken_final_months
  }

  Published { figures, final_months }
}

// This alone decides which files are releases, both for --previous and for the guard on --save.
pub fn Published.parse(contents: [u8]) -> Published {
  claim if succeeds {
    any parse_rows<Figure>(parsed) returned rows {
      parsed == contents and result == Published(rows)
    }
  }

  Published(parse_rows<Figure>(contents))
}

pub fn Published.get(self, month: YearMonth) -> Figure? {
  claim if result is some(figure) {
    @figures.has(figure) and figure.month == month
  } else {
    every figure in @figures { figure.month != month }
  }

  @figures.get(month_serial(month) - month_serial(@figures[0].month))
}
