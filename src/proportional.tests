import server/scenarios { CommandResult, run_command, write_file }
import ./command { example_months, example_quarters, too_few_notice, with_example, with_tool }
import ./samples { Counts, history_of, island }

fn spending(totals: [Amount], counts: [Counts]) -> List<Int> {
  figures(history_of(totals, counts)).map(figure => figure.spending)
}

test "spending follows hotel nights" {
  expect spending([600], [(9, 1, 10), (1, 5, 20), (4, 2, 30)]) == [100, 200, 300]
}

test "a quarter with no hotel nights follows arrivals, then cruise calls, and then is even" {
  no_nights: List<Counts> = [(3, 9, 0), (2, 0, 0), (1, 0, 0)]
  only_ships: List<Counts> = [(0, 0, 0), (0, 1, 0), (0, 2, 0)]
  expect spending([60, 60, 60], no_nights + only_ships + List.filled(3, (0, 0, 0)))
    == [30, 20, 10, 0, 20, 40, 20, 20, 20]
}

test "later months are valued at the last survey's spending per night" {
  counts: List<Counts> = List.filled(6, (7, 7, 10)) + [(1, 1, 15), (1, 1, 14), (1, 1, 0)]
  expect spending([900, 45], counts)[6..] == [23, 21, 0]
}

test "after a closed quarter, later months use the last one that was open" {
  counts: List<Counts> = List.filled(3, (5, 5, 10)) + List.filled(3, (1, 0, 0)) + [(9, 9, 20)]
  expect spending([900, 0], counts) == [300, 300, 300, 0, 0, 0, 600]
}

test "a quarter is skipped once a later month has more nights, unless it's the busiest" {
  counts: List<Counts> = List.filled(3, (0, 0, 20)) + List.filled(3, (0, 0, 10)) + [(0, 0, 1)]
  expect spending([600, 900], counts + [(0, 0, 30)])[6..] == [30, 900]
  expect spending([600, 900], counts + [(0, 0, 31)])[6..] == [10, 310]
  expect spending([600, 900], counts + [(0, 0, 61)])[6..] == [10, 610]
}

// An open month has at least 20,000 hotel nights.
type Handful = Int where 0 <= it <= 1000
type Closure = Int where 1 <= it <= 3

test "whatever a closure's surveys found, the months after it are valued like open ones" (
  seed: u64,
  closure: Closure,
  closed_totals: [Amount; 3],
  closed_counts: [(Handful, Handful, Handful); 9],
) {
  open = island(seed, 4, 3)
  totals: List<Amount> = open.surveys.map(survey => survey.spending)
  counts: List<Counts> = open.months.map(m => (m.air_arrivals, m.cruise_calls, m.hotel_nights))
  closed: List<Counts> =
    closed_counts[..3 * closure].map(((a, b, c)) => (Count(a), Count(b), Count(c)))
  found = spending(totals + closed_totals[..closure], counts[..12] + closed + counts[12..])

  for at, month in open.months[12..] {
    at_open_rates = List.filled_by(4, quarter => {
      totals[quarter] * month.hotel_nights / open.months_of(quarter).sum(m => m.hotel_nights)
    })

    amount = found[12 + closed.size + at]
    expect at_open_rates.any(low => low <= amount) and at_open_rates.any(high => amount <= high + 1)
  }
}

test "with no hotel nights in any survey, later months follow what there is" {
  expect spending([60], [(1, 0, 0), (2, 0, 0), (3, 0, 0), (4, 0, 9)]) == [10, 20, 30, 40]
  expect spending([60], [(0, 0, 0), (0, 0, 0), (0, 0, 0), (4, 0, 9)]) == [20, 20, 20, 20]
}

test "the largest numbers don't overflow" {
  most = Int.max_value()
  expect spending([most], List.filled(4, (most, most, most)))[3] == most / 3
  expect spending([most], [(0, 0, 1), (0, 0, 0), (0, 0, 0), (0, 0, 2)]) fails TooLarge { .. }
}

// The rule for a provisional month, from README.md and NOTES.md. The claims leave out a history
// with no hotel nights.
fn later_by_the_rule(totals: [Amount], counts: [Counts], month: Counts) -> Int {
  for choice in 0..3 {
    of_month = [month.2, month.0, month.1][choice]
    column = counts.map(((arrivals, calls, nights)) => [nights, arrivals, calls][choice])
    units = column.chunks(3).map(quarter => quarter.sum())
    if units.sum() == 0 { continue }
    at = units.find_last_where(count => count > 0 and count >= of_month)
      else units.find_last_where(count => count == units.max())
      else panic("some quarter is the busiest")
    return (2 * totals[at] * of_month + units[at]) / (2 * units[at])
  }

  totals[totals.size - 1] / 3
}

test "whichever quarters were closed, a later month has the documented rate" {
  totals: List<Amount> = [1001, 703, 500]
  var counts = List<Counts>()
  for quarter in 0..3 {
    counted = (each(0, 2 + quarter), each(0, 5 + quarter), each(0, 8 + quarter))
    counts += List.filled_by(3, at => if at == quarter { counted } else { (0, 0, 0) })
  }

  month: Counts = (3, 11, 17)
  expect spending(totals, counts + [month])[9] == later_by_the_rule(totals, counts, month)
}

type Small = Int where 0 <= it <= 4

test "a later month has the documented rate, for any counts of one indicator" (
  quarters: [Small; 4],
  later: Small,
) {
  totals: List<Amount> = [1001, 703, 500, 97]
  (arrivals, calls, nights) = each((1, 0, 0), (0, 1, 0), (0, 0, 1))
  var counts = List<Counts>()
  for count in quarters {
    counts += [(0, 0, 0), (count * arrivals, count * calls, count * nights), (0, 0, 0)]
  }

  month: Counts = (later, later, later)
  expect spending(totals, counts + [month])[12] == later_by_the_rule(totals, counts, month)
}

// A hurricane shuts the hotels in July, and they reopen in October. The quarter before had 243.62
// of spending for each night.
test "a nearly closed quarter doesn't set the rate for the months after it" with scenarios {
  storm = "2026-07,40,6,30\n2026-08,0,0,0\n2026-09,0,0,0\n"
  reopened = "2026-10,10346,6,51139\n2026-11,16186,15,82303\n"
  total = each(300_000, 0)
  provisional = """
    2026-10  12,458,405  2026-Q4  provisional
    2026-11  20,050,531  2026-Q4  provisional
    """
  with_example(() => {
    write_file("q", example_quarters.utf8_lossy().cut_text("2026-Q3").0 + "2026-Q3,{total}\n")
    write_file("m", example_months.utf8_lossy().cut_text("2026-07").0 + storm + reopened)
    report = run_command("q m").stdout
    expect report.starts_with("Method: proportional allocation\n")
    expect report.split_text("\n\n").list()[2].lines()[2..] == provisional.lines()
  })
}

test "the report shares each quarter by the first indicator that it has, or else evenly"
    with scenarios {
  quarters = """
    spending,source,quarter
    100,,2025-Q4
     900 ,"exit survey, airport",2025-Q1
    60,,2025-Q3
    600,,2025-Q2

    """
  months = """
    month,air_arrivals,cruise_calls,hotel_nights
    2025-01,5,1,10
    2025-02,5,1,20
    2025-03,5,1,30
    2025-04,3,9,0
    2025-05,2,0,0
    2025-06,1,0,0
    2025-07,0,0,0
    2025-08,0,1,0
    2025-09,0,2,0
    2025-10,0,0,0
    2025-11,0,0,0
    2025-12,0,0,0
    2026-01,4,1,25

    """
  report = """
    Monthly spending
    Month    Spending  Quarter  Survey total
    2025-01       150
    2025-02       300
    2025-03       450  2025-Q1           900
    2025-04       300
    2025-05       200
    2025-06       100  2025-Q2           600
    2025-07         0
    2025-08        20
    2025-09        40  2025-Q3            60
    2025-10        34
    2025-11        33
    2025-12        33  2025-Q4           100

    Provisional figures
    Month    Spending  Quarter  Status
    2026-01       375  2026-Q1  provisional

    Revisions since the previous release
    No previous release was given (see --previous).

    """
  with_tool(() => {
    write_file("q", quarters.replace("\n", "\r\n"))
    write_file("m", months)
    expect run_command("q m") == CommandResult { stdout: too_few_notice + report }
  })
}
