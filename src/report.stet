// The text that the command prints.
import time { YearMonth }
import unicode
import ./calendar { quarter_of }
import ./chow_lin { Model }
import ./finality { FinalQuarter, is_corrected }
import ./history { History, Indicator }
import ./release { LeftAsPublished, Method, Reason, Release }
import ./revisions { Comparison, Revision }
import ./scale { Scale }
import ./series { Figure, keeps_totals, marks_provisional }

fn section(title: Str, rows: [List<Text>], alignments: [unicode.Align]) -> Text {
  "{title}\n{unicode.format_table(rows, alignments)}"
}

// Adding 0 turns -0 into 0.
fn decimal_text(value: F64, places: Int) -> Text {
  (value.round_to(places) + 0.0).to_fixed(places).with_commas()
}

// Below three years, four coefficients and rho are easily fitted to chance.
const reliable_quarters = 12

fn model_text(model: Model, quarters: Size) -> Text {
  var rows: List<List<Text>> = [["constant", decimal_text(model.constant, 2), "a month"]]
  for indicator in Indicator.all {
    rows.push(
      if model.terms.first_where(term => term.indicator == indicator) is some(term) {
        [indicator.title, decimal_text(term.coefficient, 2), "each"]
      } else {
        [indicator.title, "left out", "(it doesn't vary, or only as the lines above do)"]
      }
    )
  }

  rows.push(["rho", "{model.rho}", "(the unexplained part's correlation from month to month)"])
  var lines = section("Method: Chow-Lin", rows, [:left, :right])
  if quarters < reliable_quarters {
    lines.add("Caution: with under {reliable_quarters} quarters, the fit is uncertain.\n")
  }

  lines
}

fn reason_text(reason: Reason) -> Text {
  match reason {
    :too_few_quarters => "it needs at least {chow_lin.min_quarters} surveyed quarters"
    :negative_month(month, estimate) =>
      "the regression gave a negative month ({decimal_text(estimate, 0)} in {month})"
  }
}

// The text begins by naming the method, and after a switch, the reason for it.
pub spec fn names_method(text: [u8], method: Method) -> Bool {
  switched = "Method: proportional allocation\nSwitched from Chow-Lin, because "
  match method {
    :chow_lin(_) => text.starts_with("Method: Chow-Lin\n")
    :proportional(:too_few_quarters) => text.starts_with(switched + "it needs at least")
    :proportional(:negative_month(_, _)) =>
      text.starts_with(switched + "the regression gave a negative month")
  }
}

fn method_section(history: History, release: Release) -> Text {
  claim names_method(result, release.method)

  match release.method {
    :chow_lin(model) => model_text(model, history.surveys.size)
    :proportional(reason) => """
      Method: proportional allocation
      Switched from Chow-Lin, because {reason_text(reason)}.
      Spending follows hotel nights, or failing those, air arrivals and then cruise calls.

      """
  }
}

fn correction_line(quarter: FinalQuarter) -> Text {
  claim if is_corrected(quarter) {
    result.starts_with("Corrected {quarter.survey.quarter}: its total was ")
      and result.ends_with(" and is now " + decimal_with_commas(quarter.survey.spending) + ".\n")
  } else {
    result == ""
  }

  old_total = quarter.corrected_from() else return ""
  (was, now) = (old_total.text().with_commas(), quarter.survey.spending.with_commas())
  "Corrected {quarter.survey.quarter}: its total was {was} and is now {now}.\n"
}

// This includes the blank line above it, and is empty if no month is final.
fn final_section(finals: [FinalQuarter]) -> Text {
  claim if finals.last() is some(last) {
    result.starts_with("\nFinal through {last.survey.quarter}. ")
      and result.ends_with(finals.map(correction_line).join(""))
  } else {
    result == ""
  }

  last = finals.last() else return ""
  carried = finals.filter_map(quarter => quarter.carried)
  proportional = carried.sum(months => months.count(month => month.method is :proportional))
  counts = "Months carried over: {3 * carried.size}, of which proportional: {proportional}"
  "\nFinal through {last.survey.quarter}. {counts}.\n" + finals.map(correction_line).join("")
}

// The row begins with the figure's month and spending.
spec fn shows(row: [Text], figure: Figure) -> Bool {
  row.size >= 2 and row[0] == "{figure.month}" and row[1] == decimal_with_commas(figure.spending)
}

// A quarter's published total is shown beside its last month.
fn surveyed_rows(history: History, figures: [Figure]) -> List<List<Text>> {
  proved require keeps_totals(figures, history) and marks_provisional(figures, history)
  claim result.size == 3 * history.surveys.size
  claim every at, row in result {
    shows(row, figures[at]) and figures[at].status is not :provisional
  }

  claim every at, survey in history.surveys {
    result[3 * at + 2].size == 4
      and result[3 * at + 2][2] == "{survey.quarter}"
      and result[3 * at + 2][3] == decimal_with_commas(survey.spending)
  }

  List.filled_by(3 * history.surveys.size, at => {
    var row: List<Text> = ["{figures[at].month}", figures[at].spending.with_commas()]
    if at % 3 == 2 {
      survey = history.surveys[at / 3]
      row.append(["{survey.quarter}", survey.spending.with_commas()])
    }

    row
  })
}

fn provisional_rows(history: History, figures: [Figure]) -> List<List<Text>> {
  proved require keeps_totals(figures, history) and marks_provisional(figures, history)
  spec surveyed = 3 * history.surveys.size
  claim result.size == figures.size - surveyed
  claim every at, row in result {
    shows(row, figures[surveyed + at]) and row.size == 4 and row[3] == "provisional"
  }

  figures[3 * history.surveys.size..].map(figure => {
    [
      "{figure.month}",
      figure.spending.with_commas(),
      "{quarter_of(figure.month)}",
      figure.status.name,
    ]
  })
}

fn surveyed_section(rows: [List<Text>]) -> Text {
  header: List<Text> = ["Month", "Spending", "Quarter", "Survey total"]
  section("Monthly spending", [header] + rows, [:left, :right, :left, :right])
}

fn provisional_section(rows: [List<Text>]) -> Text {
  if rows.is_empty() {
    return "Provisional figures\nNone: every month has been surveyed.\n"
  }

  header: List<Text> = ["Month", "Spending", "Quarter", "Status"]
  section("Provisional figures", [header] + rows, [:left, :right])
}

fn caution_line(month: YearMonth, scale: Scale) -> Text {
  claim result
    == "Caution: {month} is out of scale with the surveyed months ("
      + decimal_with_commas(scale.smallest)
      + " to "
      + decimal_with_commas(scale.largest)
      + ").\n"

  range = "{scale.smallest.with_commas()} to {scale.largest.with_commas()}"
  "Caution: {month} is out of scale with the surveyed months ({range}).\n"
}

fn caution_lines(scale: Scale) -> Text {
  claim result == scale.outliers.map(month => caution_line(month, scale)).join("")

  scale.outliers.map(month => caution_line(month, scale)).join("")
}

fn sign(change: Int) -> Str {
  if change > 0 { "+" } else if change < 0 { "-" } else { "" }
}

// The row has the month, both figures, the change between them and the new status. A month that has
// gone is marked withdrawn.
spec fn shows_revision(row: [Text], revision: Revision) -> Bool {
  row.size == 6
    and shows(row, revision.before)
    and if revision.after is some(after) {
      change = after.spending - revision.before.spending
      row[2] == decimal_with_commas(after.spending)
        and row[3]
          == (if change > 0 { "+" } else if change < 0 { "-" } else { "" })
            + decimal_with_commas(change.abs())
        and row[5].starts_with(after.status.name)
    } else {
      row[2] == "" and row[5] == "withdrawn"
    }
}

fn revision_row(revision: Revision) -> List<Text> {
  claim shows_revision(result, revision)

  before = revision.before
  var row: List<Text> = ["{before.month}", before.spending.with_commas()]
  after = revision.after else return row + ["", "", "", "withdrawn"]
  change = after.spending - before.spending
  percent = if before.spending == 0 {
    "n/a"
  } else {
    "{sign(change)}{decimal_text(100.0 * F64(change.abs()) / F64(before.spending), 2)}%"
  }

  row.append([after.spending.with_commas(), "{sign(change)}{change.abs().with_commas()}", percent])
  if after.status != before.status {
    row.push("{after.status.name}, was {before.status.name}")
  } else {
    row.push(after.status.name)
  }

  row
}

const revisions_title = "Revisions since the previous release"
const revision_columns: [unicode.Align; 5] = [:left, :right, :right, :right, :right]

fn revisions_table(revisions: [Revision]) -> List<List<Text>> {
  claim result.size == 1 + revisions.size
  claim every at, revision in revisions { shows_revision(result[1 + at], revision) }

  header: List<Text> = ["Month", "Previous", "Now", "Change", "Percent", "Status"]
  [header] + revisions.map(revision_row)
}

fn revisions_section(comparison: Comparison?) -> Text {
  claim if comparison is some(found) {
    result.ends_with(
      "Months revised: {found.revisions.size}, unchanged: {found.unchanged}, new: {found.added}.\n"
    )
  }

  claim if comparison is some(found) and not found.revisions.is_empty() {
    result.starts_with(section(revisions_title, revisions_table(found.revisions), revision_columns))
  }

  found =
    comparison else return "{revisions_title}\nNo previous release was given (see --previous).\n"
  counts =
    "Months revised: {found.revisions.size}, unchanged: {found.unchanged}, new: {found.added}.\n"
  if found.revisions.is_empty() { return "{revisions_title}\n{counts}" }
  section(revisions_title, revisions_table(found.revisions), revision_columns) + counts
}

fn tolerance_line(count: LeftAsPublished?) -> Text {
  claim if count is some(found) {
    result
      == "Months left as published, within the tolerance of "
        + decimal_with_commas(found.tolerance)
        + ": {found.months}.\n"
  } else {
    result == ""
  }

  LeftAsPublished { tolerance, months } = count else return ""
  "Months left as published, within the tolerance of {tolerance.with_commas()}: {months}.\n"
}

pub fn text(history: History, release: Release, comparison: Comparison?) -> Text {
  proved require keeps_totals(release.figures, history)
    and marks_provisional(release.figures, history)
  claim names_method(result, release.method)

  // No section is left out or cut short, so the claims on their rows are about the report.
  claim result
    == method_section(history, release)
      + final_section(release.finals)
      + "\n"
      + surveyed_section(surveyed_rows(history, release.figures))
      + "\n"
      + provisional_section(provisional_rows(history, release.figures))
      + caution_lines(Scale(release.figures))
      + "\n"
      + revisions_section(comparison)
      + tolerance_line(release.left_as_published)

  sections = [
    method_section(history, release) + final_section(release.finals),
    surveyed_section(surveyed_rows(history, release.figures)),
    provisional_section(provisional_rows(history, release.figures))
      + caution_lines(Scale(release.figures)),
    revisions_section(comparison) + tolerance_line(release.left_as_published),
  ]
  sections.join("\n")
}
