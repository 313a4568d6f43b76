// The text that the command prints.
import unicode
import ./calendar { quarter_of }
import ./history { History }
import ./series { Figure }

fn section(title: Str, rows: [List<Text>], alignments: [unicode.Align]) -> Text {
  "{title}\n{unicode.format_table(rows, alignments)}"
}

// A quarter's published total is shown beside its last month.
fn surveyed_section(history: History, figures: [Figure]) -> Text {
  var rows: List<List<Text>> = [["Month", "Spending", "Quarter", "Survey total"]]
  for at, figure in figures {
    if figure.status is :provisional { continue }
    var row: List<Text> = ["{figure.month}", figure.spending.with_commas()]
    if at % 3 == 2 {
      survey = history.surveys[at / 3]
      row.append(["{survey.quarter}", survey.spending.with_commas()])
    }

    rows.push(row)
  }

  section("Monthly spending", rows, [:left, :right, :left, :right])
}

fn provisional_section(figures: [Figure]) -> Text {
  later = figures.filter(figure => figure.status is :provisional)
  if later.is_empty() {
    return "Provisional figures\nNone: every month has been surveyed.\n"
  }

  var rows: List<List<Text>> = [["Month", "Spending", "Quarter", "Status"]]
  for figure in later {
    quarter = quarter_of(figure.month)
    rows.push(["{figure.month}", figure.spending.with_commas(), "{quarter}", figure.status.name])
  }

  section("Provisional figures", rows, [:left, :right])
}

pub fn text(history: History, figures: [Figure]) -> Text {
  [surveyed_section(history, figures), provisional_section(figures)].join("\n")
}
