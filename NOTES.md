# Notes

## Rules that must always hold
1. The three months of each surveyed quarter, final or not, add up exactly to its current total, in
   whole currency units. That outranks `--tolerance`: a month within it is revised if leaving it
   would break the total, and no other month takes up the difference.
2. Every month after the last survey is marked provisional, and is never final. No other month is
   provisional.
3. No month's spending is negative. If the regression gives a negative month that isn't carried
   over, all the months that aren't carried come from proportional allocation, and the report says
   so. Under `--tolerance`, a month may be left as published instead.
4. Otherwise those months are Chow-Lin's, apart from rounding, whose size README.md gives. Again,
   under `--tolerance` a month may be left as published instead.
5. No figure changes or disappears between two releases without showing in the revisions.
6. Missing, repeated or malformed data is refused and never guessed at, and no input is overwritten.
7. A final month stays final, at the same figure, from one release to the next, unless it's
   reopened, or its quarter's total was corrected and the report says so.
8. With `--tolerance N`, no month is more than N from the figure that it would have had without the
   option. Without it, no month is left as published for being close.
9. Saving over a release never loses or changes one of its final months, and a refused run leaves
   every file as it was.
10. Every provisional month that's out of scale gets a caution, and no other month does. That's one
    that's more than twice the largest surveyed month, or less than half the smallest.

## Other rules
### Final quarters
- `--final` has to name a surveyed quarter (exit 2), and makes every quarter through it final. So is
  each quarter that's final in the previous release, and any before it. An earlier `--final` undoes
  nothing.
- A quarter that's added before a final one becomes final, unless it's reopened itself. That holds
  even if every quarter that was final is reopened.
- A final quarter is carried over if the previous release has all three of its months as surveyed or
  final. Otherwise it takes this run's figures.
- A carried quarter keeps its published figures. If they miss its total, it's corrected: the total
  is shared in proportion to them (evenly, if all were 0), by largest remainder, with a tie to the
  earlier month.
- A carried month is saved with its previous method, or with `unknown` unless that was exactly
  `chow-lin` or `proportional`. Every other month has this run's method.
- The regression is fitted to every quarter, but its estimate for a carried month is ignored, even
  if it's negative or too large.
- `--reopen` needs `--previous` (exit 2), and may name any quarter. That one and all later ones lose
  their final status and aren't carried over, though `--final` makes them final again.
- A final month of the previous release that isn't reopened has to be in a surveyed quarter (exit 1,
  naming the first that isn't).
- The previous release's final months have to be whole quarters, unbroken from its first month, even
  if they're reopened (exit 1, naming the file).
- If any month is final, the report says through which quarter, counts the carried months (corrected
  ones too) and those of them that are proportional, and has a line for each corrected quarter.

### The tolerance
- `--tolerance` needs `--previous`, and N is a whole number, 0 or more, that fits in a signed 64-bit
  number as any amount does (exit 2).
- A month whose new figure is within N of its published one, up or down, is left as published,
  unless it's in or after the quarter that `--reopen` names.
- In a surveyed quarter, months are only left if their changes cancel out, so that it still adds up.
  As many are left as can be, and of two pairs that would do, the earlier. The rest take their new
  figures. So a correction to a carried quarter is always made in full, however small.
- A month that's left has the status and method that it would have had anyway, so it can become
  final at its published figure. The fit and the choice of method go by the new figures.
- With the option, the report's last line counts the months that were left, even if there are none.
  A month whose figure wouldn't have changed isn't counted.

### The figures
- The regression has a constant. Rho is the likeliest of 0, 0.001, … 0.999, or 0 if the fit is exact.
- An indicator is left out, and the report says so, if its quarterly sums don't vary or are a linear
  combination of those kept before it, in the order air arrivals, cruise calls, hotel nights.
- For those two rules, "exact" and "a linear combination" mean to one part in ten million.
- It's also left out, in the same words, if an ordinary least squares fit of its quarterly sums to a
  constant and those kept before it leaves squared residuals of at most 1/10,000 of the sums'
  squared distances from their mean. That's worked out exactly, and only affects the regression.
- With fewer than five quarters there's no regression. The figures are proportional, and the report
  says so.
- A fit to fewer than 12 quarters is printed with a caution.
- A month counts as negative if it rounds to -1 or less. One that rounds to 0 is 0. A negative
  provisional month switches the method too. The report quotes the first that isn't carried over.
- If a quarter's rounded estimates miss its total by a unit, the largest month takes that up. Of
  months that are equally large once rounded, the earliest gains a unit and the latest loses one.
- Proportional shares are rounded by largest remainder, and a tie goes to the earlier month.
- Proportional allocation follows hotel nights. A quarter with none follows air arrivals, or failing
  those cruise calls, and otherwise is split evenly.
- A proportional provisional month is its hotel nights times the spending per night in the latest
  surveyed quarter that had any, and as many as each provisional month. If none had that many, it's
  the latest of the busiest, without saying so. If none had any, the same goes for air arrivals and
  then cruise calls, and failing those it's a third of the last total, rounded down.
- The cautions for months that are out of scale go by the figures as printed, after any tolerance,
  and count final months as surveyed. They're in month order, straight under the provisional table,
  and change no figure, saved file or exit code.
- Indicators from before the first survey are ignored, and those months get no figures. Their rows
  have to be well formed, but may skip or repeat a month.
- Each run fits the whole history again, so a new survey usually revises every month that isn't
  carried over.
- A figure has to fit in a signed 64-bit number. A larger estimate is refused as bad data.

### Revisions and files
- A change of status alone is a revision, and so is a month that has gone ("withdrawn"). A change of
  method alone isn't. New months are only counted.
- Other columns are ignored. But one with no heading has to be empty, unless it's before the first
  heading, since its value may be the rest of a number such as 82,303.
- A whole number past 2^63 - 1, in any column of numbers that's read, is refused as "too large" (exit
  1, naming the file, column and line). So is one of 10^15 or more that's written with a decimal
  point. A negative one "can't be negative" at any size, and an exponent, as in 1e19, is never read.
- A previous release is refused if it's empty, or skips or repeats a month.
- The release is saved before the report is printed, and nothing is printed if saving fails.
- If `--save` names an ordinary file that `--previous` would accept, each of its final months has to
  be final at the same figure in the new release, even with `--reopen` or a correction (exit 2,
  naming the file and the first month that isn't). An ordinary file that can't be read isn't replaced
  (exit 3), since it may be such a release. Any other file is, unless it's an input of that run.
- Runs that save to one file at once take turns, and each is judged by what the last one saved.
- Doubtful but well-formed input is accepted with no warning: a last line with no line ending, a
  number split into a named column that isn't used, a last month whose year is mistyped as one
  before the first survey, and a previous release that has lost its last rows.
