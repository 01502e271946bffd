# Notes

## Rules that must always hold
1. In both designs, every lodging is in exactly one band, and lodgings of equal size are in the same
   band.
2. In both designs, the sample counts add up exactly to the budget. No band is asked for more
   lodgings than it has, and no band goes unsurveyed.
3. python/hotel_survey.py is the real old module, so its formula, cuts and rounding stay. The old
   design is its choice, whatever the minimum is, and each printed error is its answer for that
   design.
4. The new design's calculated error is never worse than the old design's, to its last digit. The
   search's design replaces the old one if it has less error, or if they tie and the old one misses
   the minimum. Otherwise the old one stands. The last digit decides, so rounding can settle a
   choice between equally good designs. A replacement that gains nothing, or only by rounding, is
   reported as "0.00% lower", even if both errors are 0.
5. Every band of the new design meets the minimum: its sample is at least `--min-sample`, or all of
   its lodgings. The one exception is an old design that stands by rule 4. Then there's a warning,
   and a report has it too.
6. Unless the search stopped early, no design that meets the minimum has less error than the new
   design.
7. A draw lists every lodging exactly once, in its band of the new design. It marks `survey` on
   exactly that band's sample, so on exactly the budget.
8. The same rows, options and seed give the same designs, totals, warnings and draw, in any order of
   rows and on any machine. So the search stops after a fixed amount of work, and not a fixed time.
9. A warning changes no design, error or draw.
10. A refusal exits with 2 and gives its reason. It prints no warnings, and nothing on standard
    output.

## Other rules
- A cut of the old design that falls among equal sizes moves to the nearer end of them, or to the
  upper end if both are as near.
- The old design's counts are as near to proportional as whole counts of at least 1 can be. In a
  tie, the band with the smaller sizes is the first to gain a spare sample, or to give one up.
- A list needn't be in UTF-8, but the headings of the columns that are read must be, or be plain
  ASCII. In a Latin-1 list, `--size-column tamaño` finds no column.
- A figure is from 0 to 10^15, and may have decimals. -0 is read as 0.
- A figure is blank if it has nothing but the white space that's ignored around a number: spaces,
  tabs, line breaks and form feeds. A no-break space isn't one of those.
- A filled figure isn't rounded to a whole number. If the given figures' sizes add up to 0, the
  refusal gives the first blank's line. Otherwise it gives the first that would pass 10^15.
- The word after `--draw` is the seed, even if it begins with one dash, as `-h` does. Its bytes are
  hashed as they were typed, spaces included. Two dashes are refused even in `--draw=--2027`.
- A draw leaves out every column that's named as one of its own four, with or without spaces around
  the name, and even if an option names that column. It also leaves out empty lines.
- If a draw's first heading itself begins with a byte order mark, and the list didn't, that heading
  is quoted, so that a reader doesn't drop the mark.
