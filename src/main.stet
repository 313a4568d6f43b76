// The command itself: it reads the options and the files, makes the release and prints the report.
import cli
import csv
import file_changes { Snapshot }
import io
import system
import time { YearMonth }
import ./calendar { Quarter }
import ./finality { Request, are_as_asked, is_settled, keeps_final }
import ./history { Activity, Amount, History, Survey }
import ./noise { Rho }
import ./parsing { parse_rows }
import ./published { Published }
import ./release { Release }
import ./report
import ./revisions { Comparison }
import ./series { Figure }

part saving

// There's no other way to write a file, so the claims below cover every write.
claim never uses files except [files.read, io.save_or_print, Snapshot.replace_if_unchanged]
claim never uses io.save_or_print except [write_sparing_final_months]
claim never uses Snapshot.replace_if_unchanged except [write_sparing_final_months]
claim never uses write_sparing_final_months except [run]

// Turns quarterly visitor spending into monthly estimates that keep every quarterly total.
data Options {
  quarters: cli.File,   // CSV with the columns quarter, spending
  months: cli.File,     // CSV with the columns month, air_arrivals, cruise_calls, hotel_nights
  previous: cli.File?,  // keep this saved release's final months, and list the revisions since
  save: cli.File?,      // write this release as CSV
  final: Quarter?,      // make every quarter through this one final
  reopen: Quarter?,     // work out this quarter and all later ones afresh, even if they were final
  tolerance: Amount?,   // leave months as published if they move by N or less, and totals allow
  rho: Rho?,            // fix the month-to-month correlation (0 to 0.999), and don't estimate it
}
  where reopen is none or previous is not none, "--reopen needs --previous",
    tolerance is none or previous is not none, "--tolerance needs --previous"

Options is cli.Cli {
  quarters as "QUARTERS",
  months as "MONTHS",
  previous as "--previous FILE",
  save as "--save FILE",
  final as "--final QUARTER",
  reopen as "--reopen QUARTER",
  tolerance as "--tolerance N",
  rho as "--rho R"
}

fn Options.inputs(self) -> List<cli.File> {
  claim result.has(@quarters) and result.has(@months)
  claim if @previous is some(file) { result.has(file) }

  var files: List<cli.File> = [@quarters, @months]
  if @previous is some(file) { files.push(file) }
  files
}

// The ways that a run can fail. Each one holds the message for the user.
type Failure =
  | bad_data(Text)
  | read_failed(Text)
  | not_surveyed(Text)
  | overwrites_input(Text)
  | undoes_final(Text)
  | write_failed(Text)

fn read_input(file: cli.File) -> List<u8> {
  io.read(file.path()) catch e { fail Failure.read_failed("{e}") }
}

fn read_rows<Row: csv.Csv + Owned>(file: cli.File) -> List<Row> {
  contents = read_input(file)
  parse_rows<Row>(contents) catch e { fail Failure.bad_data("{file.text()}: {e}") }
}

fn read_release(file: cli.File) -> Published {
  claim if succeeds {
    any read_input(source) returned contents {
      source == file
        and any Published.parse(parsed) returned found { parsed == contents and found == result }
    }
  }

  contents = read_input(file)
  Published.parse(contents) catch e { fail Failure.bad_data("{file.text()}: {e}") }
}

fn as_published(release: Release) -> Published {
  claim result == Published(release.figures)

  Published(release.figures) catch _ { panic("a release is one that can be read back") }
}

fn compare_with(previous: Published, release: Release) -> Comparison {
  claim result == revisions.compare(previous, Published(release.figures))

  revisions.compare(previous, as_published(release))
}

fn print(output: Str) {
  claim if succeeds { io.printed() == output }

  io.with_stdout(add => add(output)) catch e {
    fail Failure.write_failed("the output is incomplete: {e}")
  }
}

// Only --tolerance changes the release that the method made, and then just as it should.
spec fn follows_tolerance(
  release: Release,
  made: Release,
  history: History,
  options: Options,
) -> Bool {
  request = Request { final: options.final, reopen: options.reopen }
  if options.tolerance is some(tolerance) {
    any read_release(source) returned previous {
      options.previous == some(source)
        and release.is_tolerant_of(made, history, previous, request, tolerance)
    }
  } else {
    identical(made, release) and release.left_as_published is none
  }
}

// The release was made from the rows of the two files, with the rho and the tolerance that were
// asked for.
spec fn is_from_inputs(release: Release, history: History, options: Options) -> Bool {
  (any Release.new(given, rho, _) returned made {
    given == history and rho == options.rho and follows_tolerance(release, made, history, options)
  })
    and any read_rows<Survey>(quarters) returned survey_rows {
      any read_rows<Activity>(months) returned month_rows {
        quarters == options.quarters
          and months == options.months
          and history.is_made_of(survey_rows, month_rows)
      }
    }
}

// The final months are those that the options and the previous release call for, and none of that
// release's has moved unless it was reopened or corrected.
spec fn keeps_finality(release: Release, history: History, options: Options) -> Bool {
  request = Request { final: options.final, reopen: options.reopen }
  is_settled(release.figures, release.finals)
    and if options.previous is some(file) {
      any read_release(source) returned previous {
        source == file
          and are_as_asked(release.finals, history, previous, request)
          and keeps_final(previous, request, release.figures, release.finals)
      }
    } else {
      are_as_asked(release.finals, history, none, request)
    }
}

fn run(options: Options) {
  // The report is about the inputs, and has the revisions if they were asked for.
  claim before report.text(history, release, comparison) {
    is_from_inputs(release, history, options)
      and if options.previous is some(file) {
        any read_release(source) returned read {
          any compare_with(before, compared) returned found {
            source == file
              and before == read
              and identical(compared, release)
              and comparison == some(found)
          }
        }
      } else {
        comparison is none
      }
  }

  claim before report.text(history, release, _) { keeps_finality(release, history, options) }

  // Whatever was published before, a reader is never more than the tolerance from the method's own
  // figures, and every quarter still adds up.
  claim before report.text(history, release, _) {
    series.keeps_totals(release.figures, history)
      and any Release.new(_, _, _) returned made {
        made.figures.size == release.figures.size and every at, figure in release.figures {
          (figure.spending - made.figures[at].spending).abs() <= (options.tolerance else 0)
        }
      }
  }

  // That report is printed, once, and its release is the one that's saved, before that.
  claim before print(output) { last report.text returned text and text == output }
  claim before save_sparing_inputs(saved, _, _) {
    any report.text(_, release, _) returned _ { identical(saved, release) }
  }

  claim before print(_) {
    if options.save is some(file) {
      any save_sparing_inputs(_, output, _) returned _ { output == file }
    }
  }

  claim report.text.calls.size <= 1 and print.calls.size <= 1
  claim if succeeds { print returned _ }
  claim never uses Stdout except [print, save_sparing_inputs]

  // Only the file that --save names is written, and only once it's known not to be an input.
  claim before write_sparing_final_months(_, file) {
    options.save == some(file)
      and is_other_file(file.path(), options.quarters)
      and is_other_file(file.path(), options.months)
      and if options.previous is some(previous) { is_other_file(file.path(), previous) }
  }

  surveys = read_rows<Survey>(options.quarters)
  months = read_rows<Activity>(options.months)
  history = History(surveys, months) catch e { fail Failure.bad_data("{e}") }
  previous = options.previous.map(file => read_release(file))
  request = Request { final: options.final, reopen: options.reopen }
  finals = finality.final_quarters(history, previous, request) catch e {
    fail match e {
      :not_surveyed(_) => Failure.not_surveyed("{e}")
      :lost_month(_) => Failure.bad_data("{e}")
    }
  }

  var release = Release(history, options.rho, finals) catch e { fail Failure.bad_data("{e}") }
  if options.tolerance is some(tolerance) and previous is some(before) {
    release.apply_tolerance(history, before, request, tolerance)
  }

  if previous is some(before) {
    proof finality.final_months_are_kept(history, before, request, release.figures, finals)
  }

  comparison = previous.map(before => compare_with(before, release))
  output = report.text(history, release, comparison)
  if options.save is some(file) { save_sparing_inputs(release, file, options.inputs()) }
  print(output)
}

// Prints the message on standard error, with any control characters escaped, and returns the code.
fn report_error(exit_code: u8, message: Str) -> u8 {
  io.report(exit_code, "visitor-spending: {system.unquoted_line(message)}")
}

pub fn main() -> u8 {
  options = cli.read<Options>("visitor-spending", reject_repeats: true) catch e {
    return cli.report(e)
  }

  run(options) catch failure {
    return match failure {
      :bad_data(message) => report_error(1, message)
      :read_failed(message) | :not_surveyed(message) => report_error(2, message)
      :overwrites_input(message) | :undoes_final(message) => report_error(2, message)
      :write_failed(message) => report_error(3, message)
    }
  }

  0
}
