# Reviews

## 2027-01-09, at bc25ae1
One small bug, and five gaps for the owner to decide.

### What was tried
All of it was on the built program.
- About 4,000 generated lists of up to 500 lodgings, with 1 to 25 bands, minimums up to the budget,
  ties, decimals and blanks. Each was compared with a separate search of every design, and its
  printed errors with exact fractions. A quarter of the draws were repeated byte for byte. All
  agreed, except that five had more bands than they needed, where the whole error was rounding in
  filled figures (about 10^-15 or less).
- Small lists whose old design misses the minimum and ties exactly. That found the bug.
- About 300 runs on lists of up to a million lodgings, with up to 20,000 bands allowed and minimums
  up to 140,000. The worst took 36 s, and the largest 740 MB. Two stopped early, and said so.
- The edges of the options, seeds that look like options, odd numbers, byte order marks, bytes that
  aren't UTF-8, a list given twice, a draw piped back in, a full or closed output, and running
  through a link from a folder that has its own statistics.py.

### Bug: rounding lets an old design that misses the minimum win an exact tie
It's minor, since it takes an exact tie and there's a warning. It was only seen on tiny lists.

Run this list with `--budget 4 --bands 3 --min-sample 2`:
```
name,size,last_year
A,1,500
B,1,500
C,1,100
D,2,200
E,3,400
F,4,400
G,5,400
```
**The right answer** is one band with a sample of 4, "0.00% lower", and no warning. That design
meets the minimum, and its variance is exactly 120,000. So is the old design's (80,000 + 40,000),
and NOTES.md says that an old design which misses the minimum doesn't win a tie. The program gives
this answer if every figure is divided by 10 or by 100.

**The program** keeps the old design, with samples of 2, 1 and 1 from bands of 3, 2 and 2, and
`--draw 1` follows it. So two bands get a single answer. It warns that every design found to meet
the minimum "has more error", though `--bands 1` prints the same 346.4. The module's two answers are
346.41016151377545 and 346.4101615137755, so a fix has to settle whether that last digit is "worse"
under rule 5.

### For the owner to decide
README.md or NOTES.md names each of these, so they aren't counted as bugs. The likeliest to do harm
come first.
1. **Should a band be left short of `--min-sample`, with exit code 0?** This is the open question in
   NOTES.md, and it doesn't take a large minimum. Take 60 lodgings of sizes 1 to 60, with figures of
   200 times the size, and `--budget 7 --min-sample 2`. The "new" design is the old one, and its
   last band has 1 sample for 15 lodgings, which is what the ticket set out to prevent. The warning
   is only on standard error, so a saved report or draw doesn't have it. On the island, it was only
   seen with a minimum of the whole budget.
2. **Should points between thousands give a warning?** With the island's figures written as 1.221
   and so on, `--budget 16` surveys 1 of the 4 largest resorts, in place of all 11 of the largest.
   It reports a gain of 41.28%. Only the total of 15,120 shows the slip, and a draw has no total.
3. **Should a row of totals give a warning?** With `Total,3232,800987` after the island's rows, the
   draw marks "Total" as `survey`, so only 15 real lodgings are surveyed. The report gives the error
   as 0.66% of the total, where it's 1.17% for the real list.
4. **Should `--draw` take an option as its seed?** If the seed is forgotten, as in
   `--draw --fill-blanks`, the island gets a draw with the seed "--fill-blanks" and exit code 0. The
   draw doesn't show its seed, so nobody could check it against the one that was published.
5. **Should names that look alike be refused?** `Coral Inn`, `coral inn`, and `Coral Inn` with a
   no-break space after it are three lodgings. So a lodging that was entered twice can be surveyed
   twice.
