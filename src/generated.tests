// Generated releases and series of them, for tests that run the whole command.
import random
import server/scenarios { run_command, write_file }
import ./calendar
import ./chow_lin
import ./command { months_header, saved_rows }
import ./history { History }
import ./noise { Rho }
import ./printed
import ./proportional
import ./release { Release }
import ./release_file { Row }
import ./samples { island }

pub type Few = Int where 0 <= it <= 4
pub type Quarters = Int where 1 <= it <= 13

// The part of an island's history that one release is made from. `skipped` quarters are left off
// the front, and in a slump the last quarter's spending all but stops, which upsets the regression.
pub data Vintage { skipped: Few, quarters: Quarters, later: Few, is_slump: Bool, rho: Rho? }

fn Vintage.history(self, seed: u64) -> History {
  whole = island(seed, 17, 4)
  var surveys = copy whole.surveys[@skipped..@skipped + @quarters]
  if @is_slump { surveys[@quarters - 1].spending = 7 }
  History(surveys, whole.months[..3 * (@skipped + @quarters) + @later])
}

fn Vintage.rho_option(self) -> Text { @rho.map(rho => " --rho {rho}") else "" }

// The files' rows are shuffled.
pub fn write_inputs(history: History, seed: u64) {
  var rng = random.new(seed)
  var surveys = history.surveys.map(survey => "{survey.quarter},{survey.spending}\n")
  var months = history.months.map(row => {
    "{row.month},{row.air_arrivals},{row.cruise_calls},{row.hotel_nights}\n"
  })

  rng.shuffle(edit surveys)
  rng.shuffle(edit months)
  write_file("q", "quarter,spending\n" + surveys.join(""))
  write_file("m", months_header + months.join(""))
}

// Checks that the report names the right method, and that the months that aren't carried over are
// that method's.
pub fn check_method(
  report: Str,
  history: History,
  rho: Rho?,
  saved: [Row],
  is_carried: fn(Row) -> Bool,
) {
  own = List.filled_by(saved.size, at => at).filter(at => not is_carried(saved[at]))
  var reason: Text = "it needs at least 5 surveyed quarters"
  if history.surveys.size >= 5 {
    estimates = chow_lin.fit(history, rho).estimates
    negative = own.first_where(at => estimates[at].round() < 0.0) else {
      expect report.starts_with("Method: Chow-Lin\n") and not report.contains("Switched")
      expect report.contains("Caution: with under") == (history.surveys.size < 12)
      for at in own {
        expect saved[at].method == "chow-lin"
        expect (F64(saved[at].spending) - estimates[at]).abs() <= 1.0001
      }

      return
    }

    amount = estimates[negative].round().to_fixed(0).with_commas()
    reason = "the regression gave a negative month ({amount} in {saved[negative].month})"
  }

  expect report.starts_with(
    "Method: proportional allocation\nSwitched from Chow-Lin, because {reason}.\n"
  )
  figures = proportional.figures(history)
  for at in own {
    expect saved[at].method == "proportional" and saved[at].spending == figures[at].spending
  }
}

// What a run printed, and the rows that it saved.
pub data Outcome { report: Text, rows: List<Row> }

// Saves the release under this name, with no final months, and checks what was printed and saved.
pub fn publish(vintage: Vintage, seed: u64, name: Str, options: Str) -> Outcome {
  history = vintage.history(seed)
  write_inputs(history, seed)
  outcome = run_command("q m --save {name}{options}{vintage.rho_option()}")
  expect outcome.exit_code == 0 and outcome.stderr == ""
  report = outcome.stdout
  rows = saved_rows(name)
  printed.check_tables(report, history, rows)
  expect rows.all(row => row.status is "surveyed" | "provisional")
  expect rows.map(row => row.spending)
    == Release(history, vintage.rho).figures.map(figure => figure.spending)

  check_method(report, history, vintage.rho, rows, _ => false)
  Outcome { report, rows }
}

// One release in a series. The options count quarters from the island's first.
pub data Step { vintage: Vintage, is_restated: Bool, final: Quarters?, reopen: Quarters? }

// A step's command line, without --save, and the history and the quarters that it names.
pub data Command { line: Text, history: History, final: Text?, reopen: Text? }

fn nth_quarter(count: Quarters) -> Text {
  "{calendar.quarter_of(calendar.month_at(samples.january_2020 + 3 * (count - 1)))}"
}

// Writes the step's inputs. `previous` names the previous release, without which nothing is
// reopened.
pub fn Step.prepare(self, seed: u64, previous: Str?) -> Command {
  history = @vintage.history(if @is_restated { seed ^ 1 } else { seed })
  write_inputs(history, seed)
  final = @final.map(nth_quarter)
  reopen = if previous is none { none } else { @reopen.map(nth_quarter) }
  var line = "q m{@vintage.rho_option()}"
  if previous is some(name) { line.add(" --previous {name}") }
  if final is some(quarter) { line.add(" --final {quarter}") }
  if reopen is some(quarter) { line.add(" --reopen {quarter}") }
  Command { line, history, final, reopen }
}
