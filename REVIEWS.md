# Reviews

## 2027-01-07, at fd00f2f
**No bug found.**

### What was tried
- About 3,300 generated releases, in series, against an independent model with Chow-Lin to 60
  digits. They mixed `--final`, `--reopen` and `--tolerance` (at a month's change, and one below)
  with corrections, closures, ties, and quarters added or removed at either end. All agreed, and so
  did the 16 given cases. Totals near 8 × 10^11 were within a unit, for rho from 0 to 0.999.
- Odd numbers, dates, headings, quotes, encodings and line endings, and odd values for the options.
- Saving onto an input through links, a save that fails partway, a full or closed output, 20 saves
  at once, and piping a release back in.
- The longest history (3 s), 16,000 spare columns and a million empty rows (under 1 s each).

### For the owner to decide
Each of these follows NOTES.md, but could hurt a user. All exit with 0. They use example/ unless
they give their own data, and "the routine's release" is the one saved by README.md's routine.

1. **Should a run be refused, or warn, if it would lose final months?** Nothing shows these:
   - Without `--previous`, `--save` onto the routine's release replaces it, and all 45 final months
     are gone. With an older `--previous`, 2022-01 goes from 19,380,726 to 19,383,829.
   - If that release has lost its rows after 2024-12, then 2025-01 goes from 22,975,366 (final) to
     22,977,390 (surveyed), and the report says "Months revised: 0".
   - If it has lost its rows for 2022, those months are final again at other figures (2022-01 as
     above), also with "Months revised: 0". README.md didn't name this case.
2. **Should an indicator that nearly repeats another be left out, or get a warning?** Set hotel
   nights to arrivals × 4.4, rounded, in the first six quarters. Then 2022-09 is 10,139,041, against
   7,771,740 when hotel nights are left out. That's 30%, where README.md gave 6%. With all 19
   quarters and × 4.1, it's 9%, and there's no caution.
3. **Should proportional allocation trust a handful of hotel nights?** Take 2025-Q2 at 90,000, with
   100 arrivals and 5 cruise calls in each month.
   - With nights of 0, 1 and 0, the months are 0, 90,000 and 0. If that's the only survey, a July
     with 2,000 nights is 180,000,000, with no warning.
   - With no nights, they're 30,000 each. But if Q1 had nights, a July just like them is 0, although
     the report says that spending follows air arrivals failing hotel nights.
4. **Should these damaged inputs be refused?**
   - quarters.csv without its last four bytes: 2026-Q3 is 42,952, and every month turns
     proportional. The reason given is a negative month. `2026-Q3,42,952` under
     `quarter,spending,note` does the same, with a total of 42.
   - A ditto mark (`"`) in a note column, on the rows for 2026-Q2 and 2026-Q3. CSV reads that as one
     note of two lines, so the Q3 survey is dropped, and its months stay provisional. README.md
     didn't name this case.
   - 2026-11 mistyped as 2016-11: the month gets no figure.
5. **Should a very large correction to a final quarter need confirming?** With the routine's
   release, mistype 2024-Q1 as 0, save, and correct it back from that release. Its final months of
   20,520,448, 22,053,153 and 23,199,220 end up as equal thirds. Both runs do print "Corrected".
6. **Is it right that a month within the tolerance can be revised?** This is NOTES.md's open
   question. With `--previous example/previous.csv --tolerance 5000`, four such months are, one by
   only 1,766. The ticket would leave them, but their quarters would then miss SPEC.md's totals.

## 2027-01-07, second review, at 68974ca
**No bug found.** This review used the program from `stet release`, and looked where the one above
didn't. That one's six questions are still open.

### What was tried
- 500 generated histories, each changed in ways whose answer is known: other dates, shuffled rows,
  time reversed, indicators swapped or rescaled, a smaller currency unit, more provisional months,
  and the printed rho given back as `--rho`. All agreed, apart from rounding.
- The example's shorter histories, closed months, a rare indicator, an estimate of exactly -0.5,
  mending an input between releases, and running again on a run's own release.
- The three inputs cut short at every byte, doubled, and with 7,500 one-character changes. There was
  no panic. Also exponents, dots for thousands, headings that differ by a space, and repeated options.
- Four kinds of signal during a save. The file was always the old release or the new one, though an
  interrupted save leaves a hidden `.saving~` file beside it. Also `--previous` being replaced during
  300 runs, a pipe that stalls, odd file names, and `--save` onto the standard streams.
- 120,000 months with one survey, with every quarter corrected, and all withdrawn (under 4 s each).

### For the owner to decide
As above, these all exit with 0, and use example/ and the routine's release.

7. **Should `--final` warn when it freezes figures that the inputs no longer support?** Mistype the
   hotel nights of 2025-08 as 7200, and save a release. Mend them to 72002, and run from that
   release with `--final 2025-Q3`. August becomes final at the mistaken 12,393,122, where the mended
   data gives 15,635,735. It's listed with a change of 0, and nothing shows the difference.
8. **Should a provisional Chow-Lin month that's far out of scale get a warning?** Only proportional
   months have a bound. The largest surveyed quarter is 74,831,826, and neither run has a caution:
   - Swap the cruise calls and hotel nights of 2026-11. It goes from 19,169,851 to 7,695,581,583.
   - It needs no typo, on an island that's new to cruises. Set the surveyed months' calls to 0, but
     for one in 2022-10. That call is valued at 2,941,701, so 2026-11, with 15, is 62,965,762. With
     the one call in 2025-01 instead, it's 1,590,054. With none, it's 18,958,070.
9. **Should a damaged final figure be taken for a corrected total?** In the routine's release, drop
   the last digit of 2023-02. With that as `--previous`, the final months of 2023-Q1 become
   33,281,234, 3,442,360 and 32,761,302, each of which was about 23 million. The report says "its
   total was 48,057,492", which no survey said. README.md's advice, to mend the total, doesn't fit.
10. **Should a repeated option be refused, and should the report say what was reopened?**
    - The last of two is used. `--reopen 2023-Q1 --reopen 2025-Q1` leaves 2023 and 2024 final, and
      `--previous a.csv --previous b.csv --save a.csv` ignores a.csv's final months and replaces it.
    - `--reopen 2015-Q2`, a slip for 2025-Q2, frees all 45 final months. They're listed as
      revisions, but the "Final through" line just goes. `--reopen 2052-Q2` does nothing.
11. **Should `--save` spare a release that's read-only, or that it's reading through a pipe?** It
    replaced a file of mode 444, though that was tried only as root. And
    `cat a.csv | … --previous /dev/stdin --save a.csv` replaces a.csv, as README.md warns.
12. **Should a closure stop switching the method in the run that makes it final?** Set 2022-Q2 to
    3,000,000, with April's counts at 5000, 3 and 20000, and May's and June's at 0. With
    `--final 2022-Q4` and no `--previous`, every month is proportional. Run again from that release,
    with no new data, and the other 47 months all turn Chow-Lin, and move by up to 7%.
