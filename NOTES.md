# Notes

## Open questions about the spec
- **Proportional to what?** The spec doesn't say. We use hotel nights, since they count how long
  visitors stay as well as how many came.
- **Which quarter values the provisional months, in proportional allocation?** The spec doesn't say.
  We use the latest, but skip any with fewer hotel nights than a single provisional month, since a
  nearly closed island's spending per night can be 0, or forty times the usual. A very quiet low
  season is skipped too. If every surveyed quarter is that quiet, we use the busiest, with no
  warning. The alternative is an average over the last year.
- **How much switches after a negative month?** We switch the whole series, even if the negative
  month is a provisional one, so that a release never mixes two methods.
- **What if there are too few quarters to fit the regression?** It has four coefficients, so it
  needs five. With fewer, we allocate proportionally and say so, and don't refuse.
- **Should doubtful but well-formed input be refused?** We accept each of these with no warning,
  since refusing it would turn away some good files too.
  - A last line with no line ending. If the file was cut short, 42952884 can be read as 42952.
  - A number split into a column with a heading that we don't use, as in `2026-Q3,42,952` under
    `quarter,spending,note`. It's read as 42.
  - A last month whose year is mistyped as one before the first survey. It gets no figure.
  - A previous release that has lost its last rows. Those months count as new, and not as revised.
- **May `--save` replace a published release?** It replaces any file that isn't an input of that
  run, and lists no revisions unless `--previous` is given. It could refuse a name that's taken.
- **Should an indicator that nearly repeats another be left out?** We keep it. So if hotel nights
  are worked out as arrivals times an average stay, the regression fits their rounding errors. In
  the example's first six quarters, that moves a month by 6%.

## Rules that must always hold
1. The three months of each surveyed quarter add up exactly to its total, in whole currency units.
2. Every month after the last survey is marked provisional, and no other month is.
3. No month's spending is negative. If the regression gives a negative month, the figures come from
   proportional allocation, and the report says so.
4. Otherwise the figures are Chow-Lin's, apart from rounding, whose size README.md gives.
5. No figure changes or disappears between two releases without showing in the revisions.
6. Missing, repeated or malformed data is refused and never guessed at, and no input is overwritten.

## Other rules
- The regression has a constant. Rho is the likeliest of 0, 0.001, … 0.999, or 0 if the fit is exact.
- An indicator is left out, and the report says so, if its quarterly sums don't vary or are a linear
  combination of those before it, in the order air arrivals, cruise calls, hotel nights.
- For those two rules, "exact" and "a linear combination" mean to one part in ten million.
- A fit to fewer than 12 quarters is printed with a caution.
- A month counts as negative if it rounds to -1 or less. One that rounds to 0 is 0.
- If a quarter's rounded estimates miss its total by a unit, the largest month takes that up. Of
  months that are equally large once rounded, the earliest gains a unit and the latest loses one.
- Proportional shares are rounded by largest remainder, and a tie goes to the earlier month.
- In proportional allocation, a quarter with no hotel nights follows air arrivals, or failing those
  cruise calls, and otherwise is split evenly.
- A proportional provisional month is its hotel nights times the spending per night in the latest
  surveyed quarter that had any, and as many as each provisional month. If none had that many, it's
  the latest of the busiest. If none had any, the same goes for air arrivals and then cruise calls,
  and failing those it's a third of the last total, rounded down.
- Indicators from before the first survey are ignored, and those months get no figures. Their rows
  have to be well formed, but may skip or repeat a month.
- Each run fits the whole history again, so a new survey usually revises every month a little.
- A change of status alone is a revision, and so is a month that has gone ("withdrawn"). New months
  are only counted.
- Other columns are ignored. But one with no heading has to be empty, unless it's before the first
  heading, since its value may be the rest of a number such as 82,303.
- A previous release is refused if it's empty, or skips or repeats a month.
- The release is saved before the report is printed, and nothing is printed if saving fails.
- A figure has to fit in a signed 64-bit number. A larger estimate is refused as bad data.
