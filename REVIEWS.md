# Reviews

## 2027-01-07, at fd00f2f
**No bug found.**

### What was tried
- About 3,300 generated releases, in series, against an independent model with Chow-Lin to 60
  digits. They mixed `--final`, `--reopen` and `--tolerance` (at a month's change, and one below)
  with corrections, closures, ties, and quarters added or removed at either end. All agreed, and so
  did the 16 given cases. Totals near 8 × 10^11 were within a unit, for rho from 0 to 0.999.
- Odd numbers, dates, headings, quotes, encodings and line endings, and odd values for the options.
- Saving onto an input through links, a save that fails partway, a full or closed output, 20 saves
  at once, and piping a release back in.
- The longest history (3 s), 16,000 spare columns and a million empty rows (under 1 s each).

### For the owner to decide
Each of these follows NOTES.md, but could hurt a user. All exit with 0. They use example/ unless
they give their own data, and "the routine's release" is the one saved by README.md's routine.

1. **Should a run be refused, or warn, if it would lose final months?** Nothing shows these:
   - Without `--previous`, `--save` onto the routine's release replaces it, and all 45 final months
     are gone. With an older `--previous`, 2022-01 goes from 19,380,726 to 19,383,829.
   - If that release has lost its rows after 2024-12, then 2025-01 goes from 22,975,366 (final) to
     22,977,390 (surveyed), and the report says "Months revised: 0".
   - If it has lost its rows for 2022, those months are final again at other figures (2022-01 as
     above), also with "Months revised: 0". README.md didn't name this case.
2. **Should an indicator that nearly repeats another be left out, or get a warning?** Set hotel
   nights to arrivals × 4.4, rounded, in the first six quarters. Then 2022-09 is 10,139,041, against
   7,771,740 when hotel nights are left out. That's 30%, where README.md gave 6%. With all 19
   quarters and × 4.1, it's 9%, and there's no caution.
3. **Should proportional allocation trust a handful of hotel nights?** Take 2025-Q2 at 90,000, with
   100 arrivals and 5 cruise calls in each month.
   - With nights of 0, 1 and 0, the months are 0, 90,000 and 0. If that's the only survey, a July
     with 2,000 nights is 180,000,000, with no warning.
   - With no nights, they're 30,000 each. But if Q1 had nights, a July just like them is 0, although
     the report says that spending follows air arrivals failing hotel nights.
4. **Should these damaged inputs be refused?**
   - quarters.csv without its last four bytes: 2026-Q3 is 42,952, and every month turns
     proportional. The reason given is a negative month. `2026-Q3,42,952` under
     `quarter,spending,note` does the same, with a total of 42.
   - A ditto mark (`"`) in a note column, on the rows for 2026-Q2 and 2026-Q3. CSV reads that as one
     note of two lines, so the Q3 survey is dropped, and its months stay provisional. README.md
     didn't name this case.
   - 2026-11 mistyped as 2016-11: the month gets no figure.
5. **Should a very large correction to a final quarter need confirming?** With the routine's
   release, mistype 2024-Q1 as 0, save, and correct it back from that release. Its final months of
   20,520,448, 22,053,153 and 23,199,220 end up as equal thirds. Both runs do print "Corrected".
6. **Is it right that a month within the tolerance can be revised?** This is NOTES.md's open
   question. With `--previous example/previous.csv --tolerance 5000`, four such months are, one by
   only 1,766. The ticket would leave them, but their quarters would then miss SPEC.md's totals.
