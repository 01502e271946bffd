# Notes

## Open questions
- **Where is the old Python module?** It didn't come with the spec, so this project has a stand-in,
  written from the spec's words. Its formula, its cuts between equal sizes and its rounding are
  guesses. If the real one has another formula, the search has to change with it.
- **Is one sample in a band enough?** It is here, since the error comes from last year's figures. A
  unit that estimates the error from the survey's own answers would need two in each band.
- **What about a lodging with no figure for last year?** The list is refused, with the line's number.
  Leaving the lodging out, or reading a blank as 0, would change the design without anyone knowing.
- **Could a list have a row of totals, or points between thousands?** Every row is a lodging, and a
  point is a decimal point. So a last row of totals counts as one huge resort, and 1.200 is read as
  1.2, with no warning. Only the count and the total in the report's first line would show it.
  Guessing at either could refuse a good list.
- **Should a tiny gain replace the old design?** Any gain by the module's errors does, even one from
  rounding, and the report then says "0.00% lower". The old design could stand below some threshold.

## Rules that must always hold
1. Every lodging is in exactly one band.
2. Lodgings of equal size are in the same band.
3. The sample counts add up exactly to the budget.
4. No band is asked for more lodgings than it has, and no band goes unsurveyed.
5. The new design's error is never worse than the old design's.
6. Each error that's printed is the Python module's, for the design that it's printed with.

Rules 1 to 4 hold for both designs.

## Other rules
- The search stops after a fixed amount of work and not a fixed time, so the same list always gives
  the same design, in any order and on any machine. The printed total doesn't depend on the order
  either.
- A cut of the old design that falls among equal sizes moves to the nearer end of them, or to the
  upper end if both are as near.
- The old design's counts are as near to proportional as whole counts of at least 1 can be. In a
  tie, the band with the smaller sizes is the first to gain a spare sample, or to give one up.
- A list needn't be in UTF-8, but the headings of the two columns that are read must be, or be plain
  ASCII. In a Latin-1 list, `--size-column tamaño` finds no column.
- A figure is from 0 to 10^15, and may have decimals. -0 is read as 0.
