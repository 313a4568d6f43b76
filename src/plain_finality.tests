// The rules for final months, a month at a time, on the text of saved releases. It uses none of the
// code in finality.stet.
import ./history { Survey }
import ./release_file { Row }

// The first final month of one saved release that isn't final, at that figure, in another.
pub fn first_undone(before: [Row], after: [Row]) -> Text? {
  before.first_where(row => row.status == "final" and not row.is_repeated_in(after))?.month
}

pub data Run { surveys: List<Survey>, previous: List<Row>, final: Text?, reopen: Text? }

fn Run.is_surveyed(self, quarter: Str) -> Bool {
  @surveys.any(survey => "{survey.quarter}" == quarter)
}

fn Run.is_reopened(self, quarter: Str) -> Bool { @reopen is some(first) and quarter >= first }

// The exit code, and what the message has to name.
pub fn Run.refusal(self) -> (u8, Text)? {
  if @final is some(last) and not @is_surveyed(last) { return (2, last) }
  for row in @previous {
    quarter = row.quarter()
    if row.status == "final" and not @is_reopened(quarter) and not @is_surveyed(quarter) {
      return (1, row.month)
    }
  }

  none
}

fn Run.is_final(self, quarter: Str) -> Bool {
  was_final = @previous.any(row => row.status == "final" and row.quarter() >= quarter)
  @is_surveyed(quarter)
    and ((was_final and not @is_reopened(quarter)) or (@final is some(last) and quarter <= last))
}

// The quarter's published rows if it's carried over, and otherwise no rows.
fn Run.carried(self, quarter: Str) -> List<Row> {
  rows = @previous.filter(row => row.quarter() == quarter and row.status != "provisional")
  if @is_final(quarter) and not @is_reopened(quarter) and rows.size == 3 { rows } else { [] }
}

pub fn Run.is_carried(self, row: Row) -> Bool { not @carried(row.quarter()).is_empty() }

fn largest_remainder(total: Int, published: [Int]) -> List<Int> {
  weights = if published.sum() == 0 { published.map(_ => 1) } else { copy published }
  var shares = weights.map(weight => total * weight / weights.sum())
  order = [0, 1, 2].sorted_by(at => (-(total * weights[at] % weights.sum()), at))
  for at in order[..total - shares.sum()] { shares[at] += 1 }
  shares
}

// Checks every status, the carried months, and the report's lines about them.
pub fn Run.check(self, report: Str, saved: [Row]) {
  for row in saved {
    quarter = row.quarter()
    expect (row.status == "final") == @is_final(quarter)
    expect (row.status == "provisional") == not @is_surveyed(quarter)
  }

  var corrections = "", all_carried = List<Row>()
  for at, survey in @surveys {
    carried = @carried("{survey.quarter}")
    if carried.is_empty() { continue }
    var amounts = carried.map(row => row.spending)
    if amounts.sum() != survey.spending {
      (was, now) = (amounts.sum().with_commas(), survey.spending.with_commas())
      corrections.add("\nCorrected {survey.quarter}: its total was {was} and is now {now}.")
      amounts = largest_remainder(survey.spending, amounts)
    }

    for place, row in carried {
      expect saved[3 * at + place] == Row { ..row, spending: amounts[place], status: "final" }
    }

    all_carried.extend(carried)
  }

  section = report.split_text("\n\n").list()[1]
  if saved.last_where(row => row.status == "final") is some(last) {
    proportional = all_carried.count(row => row.method == "proportional")
    counts = "Months carried over: {all_carried.size}, of which proportional: {proportional}"
    expect section == "Final through {last.quarter()}. {counts}.{corrections}"
  } else {
    expect section.starts_with("Monthly spending\n")
  }
}
