# Reviews

## 2027-01-09, at bc25ae1
One small bug, and five gaps for the owner to decide.

### What was tried
All of it was on the built program.
- About 4,000 generated lists of up to 500 lodgings, with 1 to 25 bands, minimums up to the budget,
  ties, decimals and blanks. Each was compared with a separate search of every design, and its
  printed errors with exact fractions. A quarter of the draws were repeated byte for byte. All
  agreed, except that five had more bands than they needed, where the whole error was rounding in
  filled figures (about 10^-15 or less).
- Small lists whose old design misses the minimum and ties exactly. That found the bug.
- About 300 runs on lists of up to a million lodgings, with up to 20,000 bands allowed and minimums
  up to 140,000. The worst took 36 s, and the largest 740 MB. Two stopped early, and said so.
- The edges of the options, seeds that look like options, odd numbers, byte order marks, bytes that
  aren't UTF-8, a list given twice, a draw piped back in, a full or closed output, and running
  through a link from a folder that has its own statistics.py.

### Bug: rounding lets an old design that misses the minimum win an exact tie
It's minor, since it takes an exact tie and there's a warning. It was only seen on tiny lists.

Run this list with `--budget 4 --bands 3 --min-sample 2`:
```
name,size,last_year
A,1,500
B,1,500
C,1,100
D,2,200
E,3,400
F,4,400
G,5,400
```
**The right answer** is one band with a sample of 4, "0.00% lower", and no warning. That design
meets the minimum, and its variance is exactly 120,000. So is the old design's (80,000 + 40,000),
and NOTES.md says that an old design which misses the minimum doesn't win a tie. The program gives
this answer if every figure is divided by 10 or by 100.

**The program** keeps the old design, with samples of 2, 1 and 1 from bands of 3, 2 and 2, and
`--draw 1` follows it. So two bands get a single answer. It warns that every design found to meet
the minimum "has more error", though `--bands 1` prints the same 346.4. The module's two answers are
346.41016151377545 and 346.4101615137755, so a fix has to settle whether that last digit is "worse"
under rule 5.

### For the owner to decide
README.md or NOTES.md names each of these, so they aren't counted as bugs. The likeliest to do harm
come first.
1. **Should a band be left short of `--min-sample`, with exit code 0?** This is the open question in
   NOTES.md, and it doesn't take a large minimum. Take 60 lodgings of sizes 1 to 60, with figures of
   200 times the size, and `--budget 7 --min-sample 2`. The "new" design is the old one, and its
   last band has 1 sample for 15 lodgings, which is what the ticket set out to prevent. The warning
   is only on standard error, so a saved report or draw doesn't have it. On the island, it was only
   seen with a minimum of the whole budget.
2. **Should points between thousands give a warning?** With the island's figures written as 1.221
   and so on, `--budget 16` surveys 1 of the 4 largest resorts, in place of all 11 of the largest.
   It reports a gain of 41.28%. Only the total of 15,120 shows the slip, and a draw has no total.
3. **Should a row of totals give a warning?** With `Total,3232,800987` after the island's rows, the
   draw marks "Total" as `survey`, so only 15 real lodgings are surveyed. The report gives the error
   as 0.66% of the total, where it's 1.17% for the real list.
4. **Should `--draw` take an option as its seed?** If the seed is forgotten, as in
   `--draw --fill-blanks`, the island gets a draw with the seed "--fill-blanks" and exit code 0. The
   draw doesn't show its seed, so nobody could check it against the one that was published.
5. **Should names that look alike be refused?** `Coral Inn`, `coral inn`, and `Coral Inn` with a
   no-break space after it are three lodgings. So a lodging that was entered twice can be surveyed
   twice.

## 2027-01-09, second review, at 78a6a57
No wrong design or draw was found. There's one small bug in the exit codes, and three more gaps for
the owner. The code hasn't changed since the first review, so its findings are still open.

### What was tried
All of it was on the built program, and aimed at what the first review doesn't list.
- 3,000 generated lists of up to 3,000 lodgings, with awkward figures: from 10^-6 to 10^15 in one
  list, all just under 10^15, near 10^-100, nearly all 0, or with a few huge outliers. Each new
  design was as good as a separate search of every design, and warned just when it missed the
  minimum.
- 2,000 seeds on the island, with `--budget 16 --min-sample 2`. The weighted totals averaged 801,193
  (the real one is 800,987), and their spread was 11,722 (the report says 11,513).
- The island's designs on simulated figures for the next year, and with figures left blank.
- Damaged and unusual CSV: stray, open and paired quotes, lone CRs, semicolons, UTF-16, Shift JIS,
  NULs, and characters that look like the draw's own escapes. Also a slow pipe, a link, and a list
  that was replaced during the search.
- The Python process killed while idle and while busy, short of memory, or missing. Also signals,
  misleading Python settings, a moved program, and 24 runs at once.
- About 380 timed runs, with up to 1,000 bands allowed, 40,000 different sizes, or 5 million
  lodgings (12 s). None stopped early, so an early stop's design wasn't checked.

### Bug: a Python module that can't start, or dies, doesn't give exit code 1
It's minor, since nothing goes to standard output and the message gives the reason. It could
mislead a script that goes by the exit code.

**The right answer** in both cases below is exit code 1. README.md gives 1 "if the Python module
fails", and 2 "for a bad option or list".
- Copy tmp/main to another folder without main.foreign, or rename it, and run it on the island with
  `--budget 16`. **The program** says that the module can't start, and exits with 2, as if the list
  were bad.
- On a list of 5 million lodgings with `--budget 50000`, kill the program's Python process while
  it's busy, as a machine that's out of memory would. **The program** panics with a stack trace, and
  exits with 101. So it does on that list if `STET_FOREIGN_MB=200` limits Python's memory.

### For the owner to decide
These follow what README.md or the CSV format says, so they aren't counted as bugs. The likeliest to
do harm come first.
1. **Should the report say that `--fill-blanks` can make the error look too small?** Filled figures
   of one size are all the same, so those lodgings seem not to vary. Blank the island's 36 figures
   for sizes under 10, as if small lodgings were new to the survey, and use
   `--budget 16 --fill-blanks`. The new design's error is printed as 6,796. On the real figures,
   that design's error is 9,882, which is 45% more. README.md says that the errors use the filled
   figures, but not that this can flatter them.
2. **Should a cell that holds what looks like another row give a warning?** In a list that's typed
   by hand, two ditto marks (`"`) in a column make one quoted cell of everything between them. Give
   the island a last column, `town`, with `"` for Breeze Resort and for the next row, Coral
   Cottages. `--budget 16` then reports 59 lodgings, with exit code 0. Coral Cottages can't be
   drawn, yet with `--draw 2027` its line ends in `survey`, which is Breeze Resort's status. A
   spreadsheet would save the marks safely.
3. **Are minutes of silence acceptable when most sizes differ?** That could happen if the size is
   turnover, and not rooms or beds. The list below takes 4 minutes with `--budget 2000`, and the
   early stop doesn't cut it short. With `--bands 1` it still takes 3 minutes 45 seconds, though
   there's only one possible design. With the sizes divided by 100, it takes 0.2 s, and the error
   is only 0.01% more.
   ```
   awk 'BEGIN { print "size,last_year"; for (i = 1; i <= 40000; i++) print i "," i * (150 + i * 37 % 101) }'
   ```
