# Monthly Visitor Spending

A tourism board surveys visitor spending once a quarter, but hoteliers want monthly figures. This
command estimates them by the Chow-Lin method, which relates spending to air arrivals, cruise calls
and hotel nights. Each quarter's months add up exactly to its total, and months after the last
survey are provisional. If the regression gives a negative month, the command shares the totals in
proportion to hotel nights instead, and says so.

## Running a quarter's release
There are two CSV files to keep up to date. One has the surveys:

    quarter,spending
    2022-Q1,60851923

The other has the monthly counts, which are called indicators:

    month,air_arrivals,cruise_calls,hotel_nights
    2022-01,16428,22,78360
    2022-02,18505,18,90664
    2022-03,17752,16,83331

Add the new survey and months. Then name the last release and the last quarter that you want to make
final, and save under a new name. These commands build the program, and do that with made-up data:

    stet release -o out/visitor-spending
    out/visitor-spending example/quarters.csv example/months.csv \
      --previous example/previous.csv --final 2025-Q3 --save 2026-Q3.csv

Here is part of the report:

    Method: Chow-Lin
    ...
    Final through 2025-Q3. Months carried over: 45, of which proportional: 0.

    Monthly spending
    Month      Spending  Quarter  Survey total
    ...
    2026-07  16,290,742
    2026-08  16,178,839
    2026-09  10,483,303  2026-Q3    42,952,884

    Provisional figures
    Month      Spending  Quarter  Status
    2026-10  11,887,395  2026-Q4  provisional
    2026-11  19,169,851  2026-Q4  provisional

    Revisions since the previous release
    Month      Previous         Now   Change  Percent  Status
    ...
    2026-06  13,553,813  13,549,611   -4,202   -0.03%  surveyed
    2026-07  16,358,691  16,290,742  -67,949   -0.42%  surveyed, was provisional
    2026-08  16,250,740  16,178,839  -71,901   -0.44%  surveyed, was provisional
    Months revised: 56, unchanged: 0, new: 3.

Each run fits the whole history again, so a new survey revises most months. But a final quarter is
*carried over*, and keeps its published figures, if the previous release has all three of its months
as surveyed or final. Otherwise it becomes final at this run's figures.

Read the revisions, publish, and keep the saved file. Next quarter, run with `--previous 2026-Q3.csv
--final 2025-Q4`. What was final stays final, even without `--final`.

| Option | What it does |
|-|-|
| `--save FILE` | Writes the release as CSV, with the columns `month,spending,status,method`. |
| `--previous FILE` | Keeps a saved release's final months, and lists the revisions since. Only its first three columns are needed. |
| `--final QUARTER` | Makes this surveyed quarter and all earlier ones final. |
| `--reopen QUARTER` | Works out this quarter and all later ones afresh. Add `--final` to make them final again. |
| `--tolerance N` | Leaves a month as published if it would move by N currency units or less. In the example, 5000 would leave nine months. |
| `--rho R` | Fixes how smoothly the unexplained spending is spread, from 0 to 0.999. By default it's estimated. |

`--reopen` and `--tolerance` need `--previous`, and no option may be given twice. The exit code is 1
for bad data, and 3 if output couldn't be written. It's 2 for a wrong command line, an input that
can't be read, or a `--save` that would harm a file. NOTES.md has the finer rules.

## What to watch for
### Preparing the inputs
- Rows and columns may come in any order, but no quarter or month may be missing or repeated. The
  months have to cover every survey. Leave a month out until all three of its counts are in.
- Numbers have to be whole, from 0 to 9,223,372,036,854,775,807. Exponents aren't read, so 1e19 is
  refused as not a whole number.
- Some damage gets no warning. A file that's cut short inside its last number gives a smaller
  number. `2026-Q3,42,952` under `quarter,spending,note` is read as 42. A last month whose year is
  mistyped as one before the first survey gets no figure. Ditto marks (`"`) in a column of notes
  hide the rows between them.
- Don't work one indicator out from another, but put 0 in every month. The regression leaves an
  indicator out if those before it (arrivals, then calls, then nights) explain all but 1/10,000 of
  how its quarterly sums vary. That drops a true count that follows them so closely. It misses a
  derived one that's coarsely rounded, or whose ratio changes, which can move a month by 10%.

### Reading the figures
- With under five surveyed quarters, or one negative month, even a provisional one, all the months
  that aren't carried over are proportional. If an old closure causes that, make it final. It stops
  switching the method once it's carried over, so the run after that can revise months with no new
  data.
- Proportional allocation trusts hotel nights even if there's only a handful, or the regression
  would leave them out. A quarter's only night gets its whole total. If any surveyed quarter had
  nights, a provisional month with none is 0.
- Proportional provisional months use the spending per night of the latest quarter that had some
  nights, and as many as each of those months. Failing that, they use the busiest quarter's, without
  saying so.
- A provisional month gets a caution if it's more than twice the largest surveyed month, or less
  than half the smallest. Check its counts, since a typo and sparse but true data look alike. It's
  still printed and saved, with exit code 0, and the saved file has no caution.
- No other wrong month gets a caution, whatever the season. One extreme surveyed month widens the
  bounds, and after a month of 0 nothing is too small.
- The months are within a unit of exact Chow-Lin for quarterly totals up to about 10^12. We measured
  errors of 13 units near 7 × 10^15, and about 1,000 near 7 × 10^17. The quarters always add up.

### Making quarters final
- The saved release is the only record of what's final. Nothing warns you if you forget
  `--previous`, or name an older release, and save under a new name.
- If the previous release has lost rows from either end, those months count as new. They take this
  run's figures even if they were final, and those lost from the end are no longer final.
- A run is refused if a final month has lost its survey and isn't reopened. It's also refused if the
  previous release's final months aren't whole quarters, unbroken from its first month.
- If a carried quarter's total changes, by any amount, the new total is shared in proportion to its
  published months, and the report has a "Corrected" line. Check each one, because a typo counts
  too, and correcting it back may not restore the months (after a total of 0, they're thirds). Mend
  the total, and run again from the same `--previous`. If the old total was never a survey's, the
  previous release is damaged, so restore it.
- `--final` silently keeps the published figures, even if an indicator has since been mended. To use
  the mended one, `--reopen` that quarter as well.
- `--reopen` takes any quarter, and the report doesn't name it. A slip in the year can free every
  final month or none, so check the "Final through" line, and that it's there.

### Using a tolerance
- A surveyed quarter still has to add up, so its months are only left as published if their changes
  cancel out. A correction is always made in full. Provisional months are judged one by one.
- A month that's left is still listed, with a change of 0, if its status changed.
- The tolerance doesn't apply in or after the quarter that `--reopen` names.
- It isn't saved, so give it on each run. Small changes show once they add up to more than N, unless
  the month is carried over.

### Saving
- `--save` won't replace an input, or lose or change a final month of the release that it replaces,
  even if that's a draft. So a second try needs a new name if it gives an earlier `--final` or none,
  reopens a final quarter, or mends something that moves a final month.
- Nothing else in the file is spared. Any file that `--previous` would refuse is replaced, even a
  release with one damaged row. So is a read-only file, if you're root. A file that can't be read
  isn't replaced, and the exit code is 3.
- It can't guard against the shell's `>`, or another program that writes at the same moment. Nor
  does it recognize an input that comes through a pipe, as with `--previous /dev/stdin`.
- An interrupted save leaves the release whole, but may leave a hidden file beside it.
- Saving through a link to standard output that's redirected to a file works, but logs "A save was
  denied". Plain `/dev/stdout` doesn't log it.

## What's proved, and what's only tested
The proofs start from the rows and options as they were read, and hold whatever the regression
estimates. These things are proved:

- **The figures.** A release uses just the rows that were read, apart from months before the first
  survey. Each surveyed quarter adds up exactly, and no month is negative. Just the months after the
  last survey are provisional.
- **The method.** It's proportional just if there are under five quarters, or the estimate for a
  month that isn't carried over is -0.5 or less. Each month that isn't carried over is labeled with
  it.
- **The shares,** for months that aren't carried over or left as published. To within a unit,
  Chow-Lin shares a total by the rounded estimates. Proportional allocation shares it by hotel
  nights, or failing those by arrivals, then cruise calls, and then evenly. A provisional Chow-Lin
  month is its rounded estimate. If any surveyed quarter had nights, a proportional one is valued
  per night as described above, and is never more than the largest total, unless it has more nights
  than any quarter had.
- **Final months.** Just the quarters that the options and the previous release call for are final,
  or carried over. Unless it's reopened, a final month stays final, and keeps its figure unless its
  quarter is corrected. Every carried month keeps its method, and has its published figure, or else
  its share of a corrected total to within a unit.
- **The tolerance.** A month has its new figure, or else its published one if that's within N and it
  isn't reopened. As many months are left as the totals allow, and the report's count of them is
  right. The statuses, the methods and the fit don't change.
- **The revisions.** They list just the months that have gone, or whose figure or status has
  changed, once and in order, with the right counts.
- **The report.** A run that succeeds prints it once. It names the method, the reason for any
  switch, the last final quarter and each corrected total. Before they're laid out, its tables have
  a row with the right figures for each month and each revision. Just the right months get a
  caution.
- **Saving.** The text for the file has exactly the release's rows, and no other file is written.
  Each save first checks that the file isn't an input, though it can't see one that's swapped in
  just afterward. If an ordinary file holds a release, the save also checks that none of its final
  months is undone. That check finds the first that would be, and none if there isn't one.
- **What's accepted.** The checks on the rows refuse only what's missing or repeated, and the final
  months described above. `--final` is only refused if its quarter isn't surveyed. No figure is too
  large if each total times each count is below 9 × 10^18, and so is each estimate that's used.

These are only tested:

- The regression is compared with the textbook's formulas, in floating point and to 90 digits. Tests
  also cover that it finishes, and its choice of rho and of indicators.
- Reading the options and files, the refusals' messages and the exit codes are tested, as is that
  the command refuses nothing else.
- So are which month gets a leftover unit, which of two pairs the tolerance leaves, and provisional
  months when no surveyed quarter had hotel nights.
- The printed text is read back and checked, for generated releases and the longest possible
  history. That covers the layout, the dates, the percentages and earlier statuses, the fit, the
  month quoted for a switch, the counts of carried months and the old total in a "Corrected" line.
- Tests show that a save reaches its file, all or nothing, that a refused run changes no file, and
  that two runs at once can't undo each other's final months. Telling that a file is an ordinary
  one, and that it's a release, is only tested too.

To run the proofs and the tests, use `stet prove --thorough` and `stet test --thorough --scripts`.
