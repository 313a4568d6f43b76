# Notes

## Rules that must always hold
1. The three months of each surveyed quarter, final or not, add up exactly to its current total, in
   whole currency units. That outranks `--tolerance`: a month within it is revised if leaving it
   would break the total, and no other month takes up the difference.
2. Every month after the last survey is marked provisional, and is never final. No other month is
   provisional.
3. No month's spending is negative. If the regression gives a negative month that isn't carried
   over, all the months that aren't carried come from proportional allocation, and the report says
   so. Under `--tolerance`, a month may be left as published instead.
4. Otherwise those months are Chow-Lin's, apart from rounding, whose size README.md gives. Again,
   under `--tolerance` a month may be left as published instead.
5. No figure changes or disappears between two releases without showing in the revisions.
6. Missing, repeated or malformed data is refused and never guessed at, and no input is overwritten.
7. A final month stays final, at the same figure, from one release to the next, unless it's
   reopened, or its quarter's total was corrected and the report says so.
8. With `--tolerance N`, no month is more than N from the figure that it would have had without the
   option. Without it, no month is left as published for being close.
9. Saving over a release never loses or changes one of its final months, and a refused run leaves
   every file as it was.
10. Every provisional month that's out of scale gets a caution, and no other month does. That's one
    that's more than twice the largest surveyed month, or less than half the smallest.

## Other rules
README.md gives the rules that a user needs day to day, and they aren't repeated here.

### The regression
- The regression has a constant. Rho is the likeliest of 0, 0.001, … 0.999, or 0 if the fit is exact
  to one part in ten million. A fit to fewer than 12 quarters is printed with a caution.
- An indicator is left out, and the report says so, if a constant and those kept before it explain
  its quarterly sums by either of two measures. One is README.md's: ordinary least squares leaves
  squared residuals of at most 1/10,000 of the sums' squared distances from their mean, worked out
  exactly. The other is that the residuals' length is at most one part in ten million of the sums'
  own.
- The fit covers every quarter, but its estimate for a carried month is ignored, even if it's
  negative or too large. Any other figure that doesn't fit in a signed 64-bit number is refused
  (exit 1).
- When the method switches, the report quotes the first negative month that isn't carried over.

### Rounding and shares
- If a quarter's rounded estimates miss its total by a unit, the largest month takes that up. Of
  months that are equally large once rounded, the earliest gains a unit and the latest loses one.
- Proportional shares and corrections are rounded by largest remainder, and a tie goes to the
  earlier month.
- If proportional provisional months are valued by the busiest quarter, and several are as busy,
  it's the latest. If no surveyed quarter had hotel nights, air arrivals take their place, and then
  cruise calls. Failing those, each month is a third of the last total, rounded down.
- The cautions for months that are out of scale go by the figures as printed, after any tolerance,
  and count final months as surveyed. They're in month order, straight under the provisional table.

### Final quarters
- A quarter that's added before a final one becomes final, unless it's reopened itself. That holds
  even if every quarter that was final is reopened.
- A carried month is saved with its previous method, or with `unknown` unless that was exactly
  `chow-lin` or `proportional`.
- The report's count of carried months includes corrected ones.
- A `--final` quarter that isn't surveyed is exit 2. A final month that has lost its survey is exit
  1, naming the first. So are final months that aren't whole, unbroken quarters, naming the file,
  even if they're reopened.

### The tolerance
- N is a whole number from 0 to 2^63 - 1 (exit 2 otherwise).
- If either of two pairs of a quarter's months could be left as published, it's the earlier.
- A month that's left can become final in the same run, at its published figure.
- With the option, the report's last line counts the months that were left, even if there are none.
  A month whose figure wouldn't have changed isn't counted.

### Revisions
- A month that has gone is listed as "withdrawn". A change of method alone isn't a revision, and new
  months are only counted.

### Files
- Columns that aren't used are ignored. But one with no heading has to be empty, unless it's before
  the first heading, since its value may be the rest of a number such as 82,303.
- A whole number past 2^63 - 1, in any column of numbers that's read, is refused as "too large"
  (exit 1, naming the file, column and line). So is one of 10^15 or more that's written with a
  decimal point. A negative one "can't be negative" at any size.
- Months before the first survey get no figures. Their rows have to be well formed, but may skip or
  repeat a month.
- A previous release is refused if it has no rows.
- The release is saved before the report is printed, and nothing is printed if saving fails.
- A save that would undo a final month is refused even if the cause is `--reopen` or a correction,
  and the message names the file and the first such month.
- Runs that save to one file at once take turns, and each is judged by what the last one saved.
