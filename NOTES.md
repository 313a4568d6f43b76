# Notes

## Open questions about the spec
- **Proportional to what?** The spec doesn't say. We use hotel nights, since they count how long
  visitors stay as well as how many came.
- **How much switches after a negative month?** We switch the whole series, even if the negative
  month is a provisional one, so that a release never mixes two methods.
- **What if there are too few quarters to fit the regression?** It has four coefficients, so it
  needs five. With fewer, we allocate proportionally and say so, and don't refuse.

## Rules that must always hold
1. The three months of each surveyed quarter add up exactly to its total, in whole currency units.
2. Every month after the last survey is marked provisional, and no other month is.
3. No month's spending is negative. If the regression gives a negative month, the figures come from
   proportional allocation, and the report says so.
4. Otherwise the figures are Chow-Lin's, apart from rounding.
5. No figure changes or disappears between two releases without showing in the revisions.
6. Missing, repeated or malformed data is refused and never guessed at, and no input is overwritten.
