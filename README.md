# Monthly Visitor Spending

Turns quarterly visitor spending into monthly estimates by the Chow-Lin method, using air arrivals,
cruise calls and hotel nights. It prints the fit, the monthly series, provisional figures for months
after the last survey, and the revisions since the previous release. If the regression gives a
negative month, it allocates in proportion to hotel nights instead, and says so at the top.

## Running it
Build it with `stet release -o out/visitor-spending`, and try the made-up data in example/:

    out/visitor-spending example/quarters.csv example/months.csv --previous example/previous.csv

The two inputs are CSV with these columns, in any order. Each number is whole and not negative.

    quarter,spending          month,air_arrivals,cruise_calls,hotel_nights
    2026-Q1,70127815          2026-01,21000,19,96000

The quarters have to be consecutive. So do the months, which have to cover every quarter and may run
on past the last. Leave a month out until all three of its indicators are in.

| Option | What it does |
|-|-|
| `--save FILE` | Writes this release as CSV: `month,spending,status,method`. It can't be an input. |
| `--previous FILE` | Lists the revisions since a saved release. Only the first three columns are needed. |
| `--rho R` | Fixes the unexplained part's correlation from month to month, from 0 to 0.999. Higher is smoother. By default it's estimated, by maximum likelihood. |

The exit code is 1 for bad data, 2 for a wrong command line or a file that can't be read, and 3 if
output couldn't be written. NOTES.md has the finer rules.

## Precision
The quarters add up exactly at any size. But the regression uses floating point, so the months are
within a unit of exact Chow-Lin only for quarterly totals up to about 10^12. Past that the error
grows with the totals: we measured 1.1 units near 7 × 10^13, 13 near 7 × 10^15 and about 1,000 near
7 × 10^17. The limit is lower if one indicator almost repeats another. With hotel nights always
within two of four times the arrivals, it's about 10^10 for under 10,000 arrivals a month. With more
arrivals we measured 1.4 units there. These limits are measured, not proved.

## What's proved, and what's tested
Proved of the figures, whenever there are any, and whatever the regression returns:
- They come from just the rows that were read. No total or month is made up, repeated or dropped,
  apart from months before the first survey.
- The three months of each surveyed quarter add up exactly to its total, and no month is negative.
- Every month after the last survey is marked provisional, and no other is.
- The method is proportional allocation if there are under five quarters, or if one of the
  regression's estimates is -0.5 or less. Otherwise it's Chow-Lin.
- With Chow-Lin, each surveyed month is less than a unit from its share of the total by the rounded
  estimates, and each provisional month is its rounded estimate.
- With proportional allocation, each surveyed month is less than a unit from its share by hotel
  nights (or if there were none, by air arrivals, then cruise calls, then evenly).
- With proportional allocation, if any surveyed quarter had hotel nights, provisional months are
  valued at one quarter's spending per night. It's the latest with as many nights as each of those
  months, or failing that the busiest. So a provisional month is never more than the best quarter,
  unless it has more nights than any quarter had.
- The revisions are just the months of the previous release that changed or went, each once and in
  order. The counts of unchanged and new months are right.

Proved of what's accepted and what's written:
- Rows that were read pass the checks, in any order, if they're complete and have no repeats. They
  give figures if every total times every count fits in 64 bits and every estimate is below
  9 × 10^18. That the regression always finishes, and that the command refuses nothing else, is
  only tested.
- A run that succeeds prints the report on those figures, once. It begins with the method, and after
  a switch, with the reason.
- The tables are given one row for each month, with its figure and any provisional mark, and one for
  each revision, with both figures and the change. The proof stops at those cells.
- The text for `--save` has exactly those months, figures and marks, and the method.
- No file is written but the one that `--save` names, and only after a check that it's none of the
  inputs. That check is made on every run. It can't see a file that's swapped in just after it, or
  one that reaches the command through a pipe.

Only tested:
- That the regression is Chow-Lin's. It's compared with the textbook's matrix formulas on generated
  data, both in floating point and to 90 digits. The choice of rho and of indicators is tested too.
- Which month gets a unit that's left over, and proportional provisional months if no surveyed
  quarter had hotel nights.
- Turning the command line and the files into rows, refusing malformed ones, and the exit codes.
- Laying the cells out as tables, spelling months and quarters, the percentages and earlier statuses
  in the revisions, the month and amount quoted for a switch, and the description of the fit.
  Generated releases are run through the whole command, and the rules are checked on the text that
  it prints and saves. So is the longest possible history.
- That the text for `--save` reaches its file, all or nothing.
