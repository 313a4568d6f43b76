// The text that the command prints.
import unicode
import ./calendar { quarter_of }
import ./chow_lin { Model }
import ./history { History, Indicator }
import ./release { Reason, Release }
import ./revisions { Comparison, Revision }
import ./series { Figure }

fn section(title: Str, rows: [List<Text>], alignments: [unicode.Align]) -> Text {
  "{title}\n{unicode.format_table(rows, alignments)}"
}

// Adding 0 turns -0 into 0.
fn decimal_text(value: F64, places: Int) -> Text {
  (value.round_to(places) + 0.0).to_fixed(places).with_commas()
}

// Below three years, four coefficients and rho are easily fitted to chance.
const reliable_quarters = 12

fn model_text(model: Model, quarters: Size) -> Text {
  var rows: List<List<Text>> = [["constant", decimal_text(model.constant, 2), "a month"]]
  for indicator in Indicator.all {
    rows.push(
      if model.terms.first_where(term => term.indicator == indicator) is some(term) {
        [indicator.title, decimal_text(term.coefficient, 2), "each"]
      } else {
        [indicator.title, "left out", "(it doesn't vary, or only as the lines above do)"]
      }
    )
  }

  rows.push(["rho", "{model.rho}", "(the unexplained part's correlation from month to month)"])
  var lines = section("Method: Chow-Lin", rows, [:left, :right])
  if quarters < reliable_quarters {
    lines.add("Caution: with under {reliable_quarters} quarters, the fit is uncertain.\n")
  }

  lines
}

fn reason_text(reason: Reason) -> Text {
  match reason {
    :too_few_quarters => "it needs at least {chow_lin.min_quarters} surveyed quarters"
    :negative_month(month, estimate) =>
      "the regression gave a negative month ({decimal_text(estimate, 0)} in {month})"
  }
}

fn method_section(history: History, release: Release) -> Text {
  match release.method {
    :chow_lin(model) => model_text(model, history.surveys.size)
    :proportional(reason) => """
      Method: proportional allocation
      Switched from Chow-Lin, because {reason_text(reason)}.
      Spending follows hotel nights, or failing those, air arrivals and then cruise calls.

      """
  }
}

// A quarter's published total is shown beside its last month.
fn surveyed_section(history: History, figures: [Figure]) -> Text {
  var rows: List<List<Text>> = [["Month", "Spending", "Quarter", "Survey total"]]
  for at, figure in figures {
    if figure.status is :provisional { continue }
    var row: List<Text> = ["{figure.month}", figure.spending.with_commas()]
    if at % 3 == 2 {
      survey = history.surveys[at / 3]
      row.append(["{survey.quarter}", survey.spending.with_commas()])
    }

    rows.push(row)
  }

  section("Monthly spending", rows, [:left, :right, :left, :right])
}

fn provisional_section(figures: [Figure]) -> Text {
  later = figures.filter(figure => figure.status is :provisional)
  if later.is_empty() {
    return "Provisional figures\nNone: every month has been surveyed.\n"
  }

  var rows: List<List<Text>> = [["Month", "Spending", "Quarter", "Status"]]
  for figure in later {
    quarter = quarter_of(figure.month)
    rows.push(["{figure.month}", figure.spending.with_commas(), "{quarter}", figure.status.name])
  }

  section("Provisional figures", rows, [:left, :right])
}

fn sign(change: Int) -> Str {
  if change > 0 { "+" } else if change < 0 { "-" } else { "" }
}

fn revision_row(revision: Revision) -> List<Text> {
  before = revision.before
  var row: List<Text> = ["{before.month}", before.spending.with_commas()]
  after = revision.after else return row + ["", "", "", "withdrawn"]
  change = after.spending - before.spending
  percent = if before.spending == 0 {
    "n/a"
  } else {
    "{sign(change)}{decimal_text(100.0 * F64(change.abs()) / F64(before.spending), 2)}%"
  }

  row.append([after.spending.with_commas(), "{sign(change)}{change.abs().with_commas()}", percent])
  if after.status != before.status {
    row.push("{after.status.name}, was {before.status.name}")
  } else {
    row.push(after.status.name)
  }

  row
}

fn revisions_section(comparison: Comparison?) -> Text {
  title = "Revisions since the previous release"
  found = comparison else return "{title}\nNo previous release was given (see --previous).\n"
  counts =
    "Months revised: {found.revisions.size}, unchanged: {found.unchanged}, new: {found.added}.\n"
  if found.revisions.is_empty() { return "{title}\n{counts}" }

  var rows: List<List<Text>> = [["Month", "Previous", "Now", "Change", "Percent", "Status"]]
  for revision in found.revisions { rows.push(revision_row(revision)) }
  section(title, rows, [:left, :right, :right, :right, :right]) + counts
}

pub fn text(history: History, release: Release, comparison: Comparison?) -> Text {
  sections = [
    method_section(history, release),
    surveyed_section(history, release.figures),
    provisional_section(release.figures),
    revisions_section(comparison),
  ]
  sections.join("\n")
}
