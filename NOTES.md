# Notes

## Rules that must always hold
1. Every lodging is in exactly one band.
2. Lodgings of equal size are in the same band.
3. The sample counts add up exactly to the budget.
4. No band is asked for more lodgings than it has, and no band goes unsurveyed.
5. The new design's calculated error is never worse than the old design's, to its last digit.
6. Each error that's printed is the Python module's, for the design that it's printed with.
7. A draw lists every lodging exactly once, in its band of the new design. It marks `survey` on
   exactly that band's sample, so on exactly the budget.
8. The same rows, seed and options give the same draw, in any order of rows.
9. A refusal exits with 2, and prints nothing on standard output.
10. Every band of the new design meets the minimum: its sample is at least `--min-sample`, or all of
    its lodgings. The one exception is where that would break rule 5. Then there's a warning,
    and a report has it too.
11. Unless the search stopped early, no design that meets the minimum has less error than the new
    design.
12. The old design and its error are the same whatever the minimum is.
13. A minimum of 1 gives the same report and draw as no `--min-sample`.
14. A warning changes no design, error or draw, and doesn't depend on the order of the rows.

Rules 1 to 4 hold for both designs.

## Other rules
- python/hotel_survey.py is the real old module, so its formula, cuts and rounding stay.
- Any gain replaces the old design, even one from rounding. The report then says "0.00% lower".
- An old design that misses the minimum doesn't win a tie. The report then says "0.00% lower" too,
  even if both errors are 0. But it's only a tie if the calculated errors agree to the last digit,
  so rounding can keep the old design, with its warning, over one that's equally good.
- The search stops after a fixed amount of work and not a fixed time, so the same list always gives
  the same design, in any order and on any machine. The printed total doesn't depend on the order
  either.
- A cut of the old design that falls among equal sizes moves to the nearer end of them, or to the
  upper end if both are as near.
- The old design's counts are as near to proportional as whole counts of at least 1 can be. In a
  tie, the band with the smaller sizes is the first to gain a spare sample, or to give one up.
- A list needn't be in UTF-8, but the headings of the columns that are read must be, or be plain
  ASCII. In a Latin-1 list, `--size-column tamaño` finds no column.
- A figure is from 0 to 10^15, and may have decimals. -0 is read as 0.
- A figure is blank if it has nothing but the white space that's ignored around a number: spaces,
  tabs, line breaks and form feeds. A no-break space isn't one of those.
- A filled figure isn't rounded to a whole number. If the given figures' sizes add up to 0, the
  refusal gives the first blank's line. Otherwise it gives the first that would pass 10^15.
- The word after `--draw` is the seed, even if it begins with one dash, as `-h` does. Its bytes are
  hashed as they were typed, spaces included. Two dashes are refused even in `--draw=--2027`.
- A draw leaves out every column that's named as one of its own four, with or without spaces around
  the name, and even if an option names that column. It also leaves out empty lines.
- If a draw's first heading itself begins with a byte order mark, and the list didn't, that heading
  is quoted, so that a reader doesn't drop the mark.
- A run that's refused gives its reason, and no warnings.
