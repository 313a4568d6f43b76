# Monthly Visitor Spending

Turns quarterly visitor spending into monthly estimates by the Chow-Lin method, using air arrivals,
cruise calls and hotel nights. It prints the fit, the monthly series, provisional figures for months
after the last survey, and the revisions since the previous release. If the regression gives a
negative month, it allocates in proportion to hotel nights instead, and says so at the top.

## Running it
Build it with `stet release -o out/visitor-spending`, and try the made-up data in example/:

    out/visitor-spending example/quarters.csv example/months.csv --previous example/previous.csv

The two inputs are CSV with these columns, in any order. Each number is whole and not negative.

    quarter,spending          month,air_arrivals,cruise_calls,hotel_nights
    2026-Q1,70127815          2026-01,21000,19,96000

The quarters have to be consecutive. So do the months, which have to cover every quarter and may run
on past the last. Leave a month out until all three of its indicators are in.

| Option | What it does |
|-|-|
| `--save FILE` | Writes this release as CSV: `month,spending,status,method`. It can't be an input. |
| `--previous FILE` | Lists the revisions since a saved release. Only the first three columns are needed. |
| `--rho R` | Fixes the unexplained part's correlation from month to month, from 0 to 0.999. Higher is smoother. By default it's estimated, by maximum likelihood. |

The exit code is 1 for bad data, 2 for a wrong command line or a file that can't be read, and 3 if
output couldn't be written. NOTES.md has the finer rules.

## Precision
The quarters add up exactly at any size. But the regression uses floating point, so the months are
within a unit of exact Chow-Lin only for quarterly totals up to about 10^12. Past that the error grows
with the totals: we measured 1.1 units near 7 × 10^13, 13 near 7 × 10^15 and about 1,000 near
7 × 10^17. The limit is lower if one indicator almost repeats another. With hotel nights always
within two of four times the arrivals, it's about 10^10. These limits are measured, not proved.

## What's proved, and what's tested
Proved, whenever figures are produced, and whatever the regression returns:
- The three months of each surveyed quarter add up exactly to its total, and no month is negative.
- Every month after the last survey is marked provisional, and no other is.
- If one of the regression's estimates rounds to a negative amount, the figures are proportional
  allocation's. If none does, the method stays Chow-Lin.
- Each month of the previous release is either unchanged or among the revisions, and each revision
  is a real difference between the two releases.

Only tested:
- That the regression is Chow-Lin's. It's compared with the textbook's matrix formulas on generated
  data, both in floating point and to 90 digits.
- Proportional allocation's choice of indicator, and its provisional figures.
- Reading the files, accepting good data, and printing and saving the figures, including the notice
  of a switch and the changes and percentages in the revisions.
- That a save is all or nothing. That it doesn't overwrite an input is checked on every run.
