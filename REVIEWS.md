# Reviews

## 2027-01-07, at ff18ec0
Two bugs, both in reading decimal commas. The first item for the owner to decide matters as much:
the true history of a daily mean can be left out.

### What was tried
- 10,000 values against 500 random sets of histories, with means, corrections, every scale and
  rounding, and odds from 1 to the largest. Verdicts, readings, ranges and margins all matched a new
  model in exact fractions. The candidates' order changed nothing, and `--plus-minus` only its columns.
- Forty made-up stations of twenty years, each against all forty histories. The true one was offered
  for every value in 37 of them, and for no value in three. The outer range always held.
- Some fifty odd files: separators, titles, footers, quotation marks, line endings, spellings of
  numbers, empty and cut short. Also a file twice over, a link, pipes, a full output device,
  `readings` fed its own output, and steps, corrections and counts at their limits. Nothing panicked.
- A century of hourly values against eight histories, and of daily values against 400. Each took
  under three seconds.

### Bugs
Give each input to `tmp/main readings - --histories examples/histories.txt`.

**1. A table with semicolons or bars is split at its decimal commas, with no warning.**

    printf 'Wien, Hohe Warte\n1871-01-01;12,2\n1871-01-02;-3,3\n'
    printf 'Datum;Temperatur, °C\n1871-01-01;12,2\n1871-01-02;-3,3\nQuelle: Jahrbuch, Wien\n'
    printf 'Datum;Temperatur, °C\n1871-01-01;12,2\n1871-01-02 -3,3\n1871-01-03;10,6\n'
    printf '|Temperatur, °C\n1871-01-01|12,2\n1871-01-02|-3,3\n'

These have a title in place of a header, a line that gives the source, one mistyped separator, and a
first column with no name.
- Right: read 12,2 and -3,3, or refuse the file, or at least warn. README.md promises a warning "if
  the commas may be decimal commas", and rule 4 of NOTES.md says that no value is changed.
- Seen: the labels are `1871-01-01;12` and `1871-01-02;-3`, and the values are 2 and 3, which are
  marked `fits`. So -3.3 °C gets the range 2.500 to 3.612. The exit code is 0, and standard error is
  empty, except that the second input's footer is counted as one unfit value.
- With 7,300 rows of 1F/0.1C, `periods` calls the first and fourth layouts 1C tied with 1F/1C. So it
  does the second if it has bars. With semicolons or tabs, the second is rightly refused at that length.

**2. A space after each value turns off the warning about decimal commas, and the refusal.**

    printf 'Temperatur, °C\n12,2 \n-3,3 \n'
    printf 'Temp,°C\n12,2 \n-3,3 \n'

- Right: refuse the first and warn of the second, as NOTES.md says, and as the program does without
  the spaces. A column that's copied from a padded table has such spaces.
- Seen: 12 and -3 become labels, and 2 and 3 are explained as the temperatures, with exit code 0 and
  nothing on standard error. 7,300 such values of 1F/0.1C are called 1C tied with 1F/1C.

### For the owner to decide
**1. A mean's true history can lose to a finer one, and then a fifth of the ranges miss the truth.**
This series is just the sums from 96F to 230.5F sent through 0.5F/mean3/0.1C, each twenty times:

    awk 'BEGIN { for (i = 0; i < 5400; i++) printf "%.1f\n", i % 270 * 5 / 54 }' |
      tmp/main periods - -H 0.5F/mean3/0.1C -H 0.1F/mean3/0.1C

It reports 0.1F/mean3/0.1C alone, with no warning, and puts the true history 3.5 billion to 1 behind.
Twenty years of made-up weather left it out too, in five trials of five, and 1,520 to 1,565 of the
7,300 ranges missed the true mean. `plus_minus` is measured from those ranges. Among forty candidates,
1F/mean8/0.1C (1,909 missed) and 0.5F/mean4/0.1C (1,106) were also left out. The outer range held.

It isn't listed as a bug only because the scores follow your rule. The true history's pattern is
2.5 °C long, so its frequencies don't count. Its rival's is 0.5 °C long and favors the same final
digits, so the rival gets the credit for them. Should a history be ruled out by frequencies that
aren't allowed to count for it?

The rest are gaps that README.md or NOTES.md names. None gives a warning.

2. **Readings that were converted and rounded before they were averaged** can't be described. Twenty
   years of such means of three, against the example histories and 1F/mean3/0.1C, made 53 periods.
   Of 7,300 ranges, 2,682 missed the truth, and so did 324 outer ranges.
3. **An undeclared -99 in Fahrenheit** is explained as weather. A week of it in each of twenty years
   of 1C/0.1F made 40 periods. A thermometer that stuck at 12.0 for two weeks made one period three.
4. **Of two columns, the second has the values.** `temp,flag` above `12.2,0` and `10.0,1` explains the
   flags as 0 °C and 1 °C.
5. **A first row `undated,illegible`** above dated rows is taken for a header, and isn't listed.
6. **An empty line in a plain list** gets no row, and isn't counted as missing. If it stood for a
   missing day, margins that are pasted back beside the list are a row out from there on.
7. **A margin hides a one-sided range.** 12.2 under 0.1C:floor means 12.200 to 12.300, and gets 0.100.

## 2027-01-08, at f5f65f7
Three more bugs. The first two give wrong ranges with no warning, on uncommon input, and the third is
small. The code is as the last review found it, so that review's bugs and questions still stand.

### What was tried
- 1,500 random reports from `periods`, against a new model in exact fractions: the best division, ties,
  odds behind, "may have begun", counts of strays and digits, and the warning. Also 312 windows of
  `values`. All matched. The model takes its scoring from NOTES.md, so it can't see bug 1.
- 414 made-up stations of twenty years without means, in archives of every scale, each among some 30
  to 90 candidates. The true history was offered for every value, and three stations got a false change.
- Practices that change each week, month or year, or are mixed. Slips of the pen, a narrow tropical
  climate, and a true history that isn't a candidate. 169 pairs that differ only in a first `:half-even`.
- Files and spellings of histories, options before and after the command, repeated options, spellings
  of gap markers, ditto marks and terminal escapes.
- 828 candidates with many ties, 876,000 values with `--change-odds 1`, two million lines of `values`,
  and a year of rows quoted into one cell. Each took six seconds or less. Nothing panicked.

### Bugs
**1. A history that fits exactly as well as the best is left out, if its first step is `:half-even`.**
This series is the readings from 0.0C to 19.8C, in fifths and over again, printed in half degrees:

    awk 'BEGIN { for (i = 0; i < 365; i++) printf "%.1f\n", int(i % 100 * 0.4 + 0.5) / 2 }' |
      tmp/main periods - -H 0.2C/0.5C -H 0.2C:half-up/0.5C -H 0.2C:half-even/0.5C

- Right: all three tie. They give each value from the same readings, with the same printed range, so
  no series can tell them apart. SPEC.md says "Histories that fit equally well are all reported", and
  so does rule 3 of NOTES.md. `values` shows that each one's pattern repeats after exactly 1 °C, so by
  README.md the frequencies count for all three.
- Seen: the first two tie, and the third isn't mentioned, even under "Also possible".
- It can cost the true range. Twenty made-up years of 0.2C:half-even/0.5C, against that and
  0.2C:floor/0.5C, were offered only the second, in five trials of five. About 1,470 of the 7,300
  ranges missed the truth. With `:half-up` as the candidate instead, none did.
- It broke 7 of the 169 pairs, all with a first step of 0.2C or 0.2F, as in 0.2F/0.5F and 0.2F/0.2C.
- The program does follow the line of NOTES.md that counts a half-even step at twice its size. For a
  first step, that line disagrees with the rules above.

**2. A file of histories with comments and CR line endings loses every history but the first.**

    printf '0.1C # tenths\r1F/0.1C # Fahrenheit\r' > tmp/histories
    printf '10.0\n10.6\n11.1\n11.7\n12.2\n' | tmp/main readings - --histories tmp/histories

- Right: use both, or refuse the file, as the program does without the comments, and as it does a
  series with these old Macintosh line endings. The outer range is meant to cover every candidate.
- Seen: every value `fits` 0.1C alone, with exit code 0 and nothing on standard error. Even the outer
  range of 12.2 is 12.150 to 12.250, where it should be 11.944 to 12.500.

**3. "Never seen" doesn't own up to leaving out values with more than six decimal places.**

    printf '10.0\n6.15\n12.199999809\n10.5\n' | tmp/main periods - -H 0.1C

- Right: "leaving out 2 values with more decimal places".
- Seen: "leaving out 1 value". Twenty years of tenths that were exported from 32-bit floats get
  "Never seen: 1 2 3 4 6 7 8 9" with no such remark, though 5,849 values were left out. They're still
  listed as unfit, and the period gets its warning.

### For the owner to decide
None of these gives a warning. Each is 7,300 made-up values against the example histories, except the last.

1. **A coarser practice that isn't a candidate looks like a perfect fit.** Whole Réaumur, 1R/0.1C, is
   called 0.5R/0.1C, in one period with no strays. Half of the ranges miss the truth, and so do 42% of
   the outer ranges. So it goes for 2F/0.1C and 1R/1F/0.1C. README.md only promises ranges for
   candidates, but half of the values that the winner can produce never appeared. Should that bring the
   warning that the true history may not be a candidate?
2. **Mixed practices get the finer one's range.** A Sunday observer in 1C among weekdays in 0.1C is
   one period of 0.1C, and about 940 of the 1,043 Sundays' ranges miss. An observer of tenths who rounds
   three readings in ten to half degrees has about 1,730 miss. The outer range held.
3. **One candidate in hundredths wipes out every table of digits.** With `-H 0.25C` added, a period of
   1F/0.1C shows 7,300 zeros and "Never seen: 1 2 3 4 5 6 7 8 9", and its missing 5 can't be seen.
   That follows NOTES.md's rule for the final digit.
4. **A candidate that wins nowhere can add false changes.** With a slip in one value of fifty, 1F/0.1C
   made 1 to 3 periods in five trials. With `-H 0.01C` added it made 3 to 7, and 0.01C was best in none.
5. **Unfit values between two periods count toward neither's warning.** 500 values of 1F/0.1C, 500 that
   fit nothing and 500 of 0.5C make two clean periods. The 500 are counted at the top, and listed.
