// Sets up a simulated machine on which tests run the real main, and has the inputs and outputs that
// several subjects share. Each subject's tests are beside its module.
import server/scenarios { CommandResult, read_file, write_file }
import ./calendar
import ./main
import ./release_file { Row }

pub const one_quarter = "quarter,spending\n2026-Q1,6000\n"
pub const months_header = "month,air_arrivals,cruise_calls,hotel_nights\n"

pub const four_months =
  months_header + "2026-01,5,1,10\n2026-02,6,0,20\n2026-03,7,2,30\n2026-04,8,1,40\n"

// The release that `one_quarter` and `four_months` give.
pub const saved_release = """
  month,spending,status,method
  2026-01,1000,surveyed,proportional
  2026-02,2000,surveyed,proportional
  2026-03,3000,surveyed,proportional
  2026-04,4000,provisional,proportional

  """

// The file q holds `one_quarter`, and m holds `four_months`.
pub fn with_tool(scene: fn()) {
  scenarios.run(main.main, autostart: false, files: [("q", one_quarter), ("m", four_months)], scene)
}

pub const example_quarters: [u8] = embed "../example/quarters.csv"
pub const example_months: [u8] = embed "../example/months.csv"
pub const example_previous: [u8] = embed "../example/previous.csv"

// The files q and m hold the example's quarters and months.
pub fn with_example(scene: fn()) {
  files = [("q", example_quarters), ("m", example_months)]
  scenarios.run(main.main, autostart: false, files: files, scene)
}

pub const two_quarters = "quarter,spending\n2025-Q1,6000\n2025-Q2,9000\n"

// Months from 2025-01, each with two cruise calls, and one air arrival for four hotel nights.
pub fn months_with_nights(nights: [Int]) -> Text {
  rows = List.filled_by(nights.size, at => {
    "{calendar.month_at(2025 * 12 + at)},{nights[at] / 4},2,{nights[at]}\n"
  })

  months_header + rows.join("")
}

pub const final_release = """
  month,spending,status,method
  2025-01,1000,final,proportional
  2025-02,2100,final,proportional
  2025-03,2900,final,proportional
  2025-04,4400,surveyed,proportional
  2025-05,3100,surveyed,proportional
  2025-06,1500,surveyed,proportional

  """

// Both r and draft hold `final_release`. This run's own figures for 2025-Q1 are 1, 2 and 3
// thousand.
pub fn with_final_release(scene: fn()) {
  with_tool(() => {
    write_file("q", two_quarters)
    write_file("m", months_with_nights([100, 200, 300, 300, 200, 100]))
    write_file("r", final_release)
    write_file("draft", final_release)
    scene()
  })
}

// How a report begins when there are under five quarters.
pub const too_few_notice = """
  Method: proportional allocation
  Switched from Chow-Lin, because it needs at least 5 surveyed quarters.
  Spending follows hotel nights, or failing those, air arrivals and then cruise calls.


  """

pub fn refused(exit_code: u8, message: Str) -> CommandResult {
  CommandResult { exit_code, stderr: "visitor-spending: {message}\n" }
}

pub fn saved_rows(name: Str) -> List<Row> {
  release_file.parse(read_file(name) else panic("it was saved"))
}
