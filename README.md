# Monthly Visitor Spending

Turns quarterly visitor spending into monthly estimates by the Chow-Lin method, using air arrivals,
cruise calls and hotel nights. It prints the fit, the monthly series, provisional figures for months
after the last survey, and the revisions since the previous release. If the regression gives a
negative month, it allocates in proportion to hotel nights instead, and says so at the top. Old
quarters can be made final, so that later releases leave their months alone, and a tolerance
can spare the other months a trifling revision.

## Running it
Build it with `stet release -o out/visitor-spending`, and try the made-up data in example/:

    out/visitor-spending example/quarters.csv example/months.csv --previous example/previous.csv

The two inputs are CSV with these columns, in any order. Each number is whole, not negative, and at
most 9,223,372,036,854,775,807.

    quarter,spending          month,air_arrivals,cruise_calls,hotel_nights
    2026-Q1,70127815          2026-01,21000,19,96000

The quarters have to be consecutive. So do the months, which have to cover every quarter and may run
on past the last. Leave a month out until all three of its indicators are in.

| Option | What it does |
|-|-|
| `--save FILE` | Writes this release as CSV: `month,spending,status,method`. It can't be an input, or a release whose final months would be lost or changed. |
| `--previous FILE` | Keeps a saved release's final months, and lists the revisions since it. Only the first three columns are needed. |
| `--final QUARTER` | Makes every quarter through this one final. It has to be a surveyed quarter. |
| `--reopen QUARTER` | Works out this quarter and all later ones afresh, even if they were final. It needs `--previous`. |
| `--tolerance N` | Leaves a month as published if it would move by N currency units or less, so long as its quarter still adds up. It needs `--previous`. |
| `--rho R` | Fixes the unexplained part's correlation from month to month, from 0 to 0.999. Higher is smoother. By default it's estimated, by maximum likelihood. |

An option that's given twice is refused, even with the same value. The exit code is 1 for bad data,
2 for a wrong command line, an input that can't be read or a `--save` that would harm a file, and 3
if output couldn't be written. NOTES.md has the finer rules.

## A quarter's routine
Add the new survey and the new months to the two inputs. Then run with the last release as
`--previous`, name the last quarter that you want to settle, and save under a new name:

    out/visitor-spending example/quarters.csv example/months.csv \
      --previous example/previous.csv --final 2025-Q3 --save 2026-Q3.csv

The report says, below the method:

    Final through 2025-Q3. Months carried over: 45, of which proportional: 0.

Those months keep the figures that were last published, and are saved with the status `final`. Read
the revisions, publish, and keep the saved file. Next quarter, run with `--previous 2026-Q3.csv
--final 2025-Q4`. Without `--final`, what was final stays final, and nothing more becomes so.

- **A second try needs a new name if it would undo a final month of the first,** even if that was
  only a draft. That's so if you now give an earlier `--final` or none, reopen a final quarter, or
  mend anything that moves a final month, such as a total. The run is refused with exit 2, and names
  the month. If every final month stays as it was, the same name will do, unless it's an input.
- A final quarter is carried over if the previous release has all three of its months as surveyed or
  final. Otherwise, as when its survey is new, it becomes final at this run's figures.
- If a carried quarter's total has changed, the new total is shared in proportion to its published
  months, and the report has a "Corrected" line for it.
- If an old closure keeps the series proportional, make it final. A negative estimate for a carried
  month doesn't switch the method, so the months after it can be Chow-Lin's. Each saved row has its
  own method, which is `unknown` if the previous release didn't give one that we know.
- For an overhaul, `--reopen 2025-Q2` frees that quarter and all later ones. Add `--final` to settle
  them again, at the new figures.
- A run is refused if a final month that isn't reopened has lost its survey, or if the previous
  release's final months aren't whole quarters, running unbroken from its first month.

## Trifling revisions
That run moves nine surveyed months by 0.03% or less. Add `--tolerance 5000`, and they're printed
and saved as they were published. The report then ends:

    Months revised: 47, unchanged: 9, new: 3.
    Months left as published, within the tolerance of 5,000: 9.

- **A surveyed quarter still adds up to its total, so a month within the tolerance may be revised
  after all.** Its months are only left if their changes cancel out. Usually that means that the
  total is the same, and all three are within the tolerance. No other month takes up a difference,
  and a correction to a final quarter is always made in full. Provisional months have no total, so
  each is left or revised by itself.
- A month that's left has the status and method that it would have had anyway. If its status
  changed, it's listed with a change of 0. The fit and the choice of method aren't affected.
- The tolerance doesn't apply to the quarter that `--reopen` names, or to any later month.
- It isn't saved, so give it on each run. Each run compares its own new figure with the published
  one, so small changes show once they add up to more than N, unless the month is carried over.

## Limits to know
- **The saved release is the only record of what's final.** A run without `--previous`, or with an
  older release, doesn't know of it.
- **`--save` only guards the final months of the file that it replaces.** It can't tell a draft from
  a published release.
  - Forget `--previous` and save under a new name, and nothing warns that the final months are gone.
  - A release's other months are replaced, and so is a release that has no final months.
  - So is any file that `--previous` would refuse, even a release with one damaged row. A file that
    can't be read is left alone, with exit 3.
  - It can't guard against the shell's `>`, or another program that writes at the same moment.
  - It doesn't know an input that comes through a pipe, so `cat a.csv | … --previous /dev/stdin
    --save a.csv` replaces a.csv if its final months are kept. Run as root, it replaces a read-only
    file too.
  - A save that's interrupted leaves the release whole, but may leave a hidden file beside it.
- Some damaged files are well formed, and are accepted with no warning:
  - A file that was cut short inside its last number, so that 42952884 is read as 42952.
  - A number split into a column with a heading that we don't use. `2026-Q3,42,952` under
    `quarter,spending,note` is read as 42.
  - A last month whose year is mistyped as one before the first survey. It gets no figure.
  - A previous release that has lost its last rows. Those months count as new, and any whole final
    quarters among them are no longer final. If it has lost its first quarters, they count as new
    too, and take this run's figures even if they were final.
  - Ditto marks (`"`) in a column of notes. CSV reads all that's between two of them as one note, so
    the last rows of a file can go unread.
- A mistyped total for a final quarter counts as a correction. Correcting it back may not restore
  the months, since each correction is shared by the one before: after a total of 0, they're thirds.
  No correction is too large to go through. So check every "Corrected" line, and if it's wrong, mend
  the total and run again from the same `--previous`, under a new name.
- A damaged final figure in the previous release counts as a correction too, and all three months of
  its quarter move. If a "Corrected" line's old total was never a survey's, restore that release.
- `--final` freezes the published figures, even if an indicator behind them has since been mended,
  and nothing shows the difference. To settle the mended figures, `--reopen` that quarter as well.
- `--reopen` takes any quarter, and the report doesn't name it. 2015-Q2, as a slip for 2025-Q2, frees
  every final month, and 2052-Q2 frees none. Check the "Final through" line, and that it's there.
- With fewer than five surveyed quarters, the figures are proportional. One negative month, even a
  provisional one, makes all the months proportional that aren't carried over.
- A closure only stops switching the method once it's carried over. If it's made final at this run's
  figures, the next run can turn the other months Chow-Lin, and revise them with no new data.
- Proportional allocation trusts even a handful of hotel nights. If a quarter has just one, its
  month gets the whole total. And if any surveyed quarter had nights, a provisional month with none
  is 0, whatever its arrivals.
- Proportional provisional months are valued at the latest quarter's spending per hotel night. A
  quarter is skipped if it had fewer nights than one of those months, as in a closure or a very
  quiet low season. If every quarter is that quiet, the busiest is used, without saying so.
- **The input can't show whether a wild provisional figure is a typo or true.** One that's more than
  twice the largest surveyed month, or less than half the smallest, gets a line under its table:

      Caution: 2026-11 is out of scale with the surveyed months (8,113,203 to 27,661,143).

  Check that month's counts. Sparse but true ones can do it too, such as a history with one cruise
  call, or a quarter with a handful of hotel nights.
  - It's only a caution. The figure is printed and saved as it is, the exit code is 0, and the saved
    file doesn't carry the line.
  - A wrong figure inside those bounds gets none, whatever the season, and nor does a surveyed month.
  - One extreme surveyed month widens the bounds. After a month of 0, nothing is too small.
- **The input can't show that an indicator was worked out from another.** One is left out of the
  regression if those before it explain all but 1/10,000 of how its quarterly sums vary, as when
  hotel nights are arrivals times an average stay.
  - A derived count is still kept if it's coarsely rounded, or the stay changes. In the example's
    first six quarters, nights of arrivals × 4.4 to the nearest 5,000 move 2022-09 by 10%. Don't
    give such counts: put 0 in every month.
  - A true count is left out if it follows the others that closely, whatever its months show.
  - Of two that agree, it's the later that goes, in the order air arrivals, cruise calls, hotel
    nights. Proportional allocation follows hotel nights even if they'd be left out.

## Precision
The quarters add up exactly at any size. But the regression uses floating point, so the months are
within a unit of exact Chow-Lin only for quarterly totals up to about 10^12. Past that the error
grows with the totals: we measured 1.1 units near 7 × 10^13, 13 near 7 × 10^15 and about 1,000 near
7 × 10^17. The limit is the same if an indicator so nearly repeats another that it's only just kept.
It's measured, not proved. A month that's left as published may be up to the tolerance further off.

## What's proved, and what's tested
The proofs start from the rows and options as they were read, and hold whatever the regression
estimates. **Reading the input, the regression itself and laying out the tables are only tested.**

Proved of every release:
- It uses just the rows that were read. No total or month is made up, repeated or dropped, apart
  from months before the first survey.
- The three months of each surveyed quarter, final or not, add up exactly to its current total.
- No month is negative.
- Every month after the last survey is marked provisional, and no other is.
- The method is proportional if there are under five quarters, or if the regression gives a negative
  month (-0.5 or less) that isn't carried over. Otherwise it's Chow-Lin. Every month that isn't
  carried over is labeled with that method.
- The revisions list every month of the previous release that has gone, or whose figure or status
  has changed, once and in order. They list no other, and the counts beside them are right.

Proved of final months:
- A final month of the previous release stays final unless it's reopened. It keeps its figure too,
  unless its quarter's total has changed.
- A quarter is final if `--final` covers it. It's also final if it isn't reopened, and it or a later
  quarter was final in the previous release. No other is.
- A final quarter is carried over exactly when it isn't reopened, and the previous release has all
  three of its months as surveyed or final.
- A carried month keeps its method and its figure. If its quarter's total has changed, the new total
  is shared in proportion to the published months, to within a unit.

Proved of `--tolerance N`:
- No month is more than N from the figure that it would have had without the option. It has either
  that figure or its published one.
- No month is left as published in or after the reopened quarter.
- Otherwise, every provisional month that's within N is left. In a surveyed quarter, as many are
  left as can be with the quarter still adding up.
- The statuses, the methods and the fit are the same as without the option.

Proved of the months that aren't carried over or left as published:
- With Chow-Lin, a quarter's total is shared in proportion to the regression's rounded estimates, to
  within a unit. A provisional month is its rounded estimate.
- With proportional allocation, a quarter's total is shared by hotel nights, to within a unit. If it
  had none, it's shared by air arrivals, or failing those by cruise calls, or else evenly.
- A proportional provisional month is its hotel nights times one quarter's spending per night, if
  any surveyed quarter had nights. That quarter is the latest that had some, and at least as many as
  each provisional month. Failing that, it's the busiest.
- Such a month is never more than the largest quarterly total, unless it has more nights than any
  whole quarter had.

Proved of what's printed and saved:
- A run that succeeds prints its report once. The report begins with the method, and the reason for
  any switch.
- If any month is final, it names the last final quarter, and each corrected quarter with its new
  total.
- With `--tolerance`, and only then, it ends with N and the right count of months that were left.
- Before they're laid out, the tables have a row for each month, with its figure and any provisional
  mark. They have one for each revision too, with both figures and the change.
- Straight under the provisional table, there's a caution for each provisional month that's more than
  twice the largest surveyed or final month, or less than half the smallest, and for no other. They
  come in month order, and quote those two figures.
- The text prepared for `--save` has exactly the release's months, figures, statuses and methods.
- No file is written but the one that `--save` names, and each run first checks that it isn't an
  input. The check can't see an input that comes through a pipe, or a file that's swapped in just
  afterward.
- Before `--save` writes to an ordinary file, it reads it. If that's a release, the new one has each
  of its final months as final, at the same figure. This is checked on every save, and the check
  finds the first month that would be lost or changed, and none if there isn't one. Telling that a
  file is ordinary, and that it's a release, is only tested.

Proved of what's accepted:
- Rows may come in any order, so long as none is missing or repeated. A previous release's final
  months also have to be whole quarters, unbroken from its first month.
- The rules for final quarters refuse only two more things: a `--final` quarter that isn't surveyed,
  and a final month that has lost its survey and isn't reopened.
- No figure is refused as too large if every total times every indicator is below 9 × 10^18, and so
  is the estimate for every month that isn't carried over.

Only tested:
- That the regression is Chow-Lin's, and always finishes. It's compared with the textbook's matrix
  formulas on generated data, both in floating point and to 90 digits. The choice of rho and of
  indicators is tested too, including indicators that are derived or just on the limit.
- Reading the command line and the files, refusing malformed ones and repeated options, the exit
  codes, the reason and the month that a refusal gives, and that the command refuses nothing else.
- Which month gets a unit that's left over, and proportional provisional months if no surveyed
  quarter had hotel nights.
- The counts of carried months, and the old total in a "Corrected" line. Generated series of
  releases are compared with a plain model of the rules for final months.
- Which pair of months the tolerance leaves, if two pairs would do. Generated releases are run with
  and without the option, and compared with a plain model.
- Laying out the tables, spelling months and quarters, the percentages and earlier statuses in the
  revisions, the month and amount quoted for a switch, and the description of the fit. Generated
  releases are run through the whole command, and the rules are checked on the text that it prints
  and saves. So is the longest possible history.
- That the text for `--save` reaches its file, all or nothing, that a refused run changes no file,
  and that two runs at once can't undo each other's final months. Generated series of saves to one
  file are compared with a plain model.
