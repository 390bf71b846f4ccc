# Reviews

## 2027-01-07, at ff18ec0
Two bugs, both in reading decimal commas. The first item for the owner to decide matters as much:
the true history of a daily mean can be left out.

### What was tried
- 10,000 values against 500 random sets of histories, with means, corrections, every scale and
  rounding, and odds from 1 to the largest. Verdicts, readings, ranges and margins all matched a new
  model in exact fractions. The candidates' order changed nothing, and `--plus-minus` only its columns.
- Forty made-up stations of twenty years, each against all forty histories. The true one was offered
  for every value in 37 of them, and for no value in three. The outer range always held.
- Some fifty odd files: separators, titles, footers, quotation marks, line endings, spellings of
  numbers, empty and cut short. Also a file twice over, a link, pipes, a full output device,
  `readings` fed its own output, and steps, corrections and counts at their limits. Nothing panicked.
- A century of hourly values against eight histories, and of daily values against 400. Each took
  under three seconds.

### Bugs
Give each input to `tmp/main readings - --histories examples/histories.txt`.

**1. A table with semicolons or bars is split at its decimal commas, with no warning.**

    printf 'Wien, Hohe Warte\n1871-01-01;12,2\n1871-01-02;-3,3\n'
    printf 'Datum;Temperatur, °C\n1871-01-01;12,2\n1871-01-02;-3,3\nQuelle: Jahrbuch, Wien\n'
    printf 'Datum;Temperatur, °C\n1871-01-01;12,2\n1871-01-02 -3,3\n1871-01-03;10,6\n'
    printf '|Temperatur, °C\n1871-01-01|12,2\n1871-01-02|-3,3\n'

These have a title in place of a header, a line that gives the source, one mistyped separator, and a
first column with no name.
- Right: read 12,2 and -3,3, or refuse the file, or at least warn. README.md promises a warning "if
  the commas may be decimal commas", and rule 4 of NOTES.md says that no value is changed.
- Seen: the labels are `1871-01-01;12` and `1871-01-02;-3`, and the values are 2 and 3, which are
  marked `fits`. So -3.3 °C gets the range 2.500 to 3.612. The exit code is 0, and standard error is
  empty, except that the second input's footer is counted as one unfit value.
- With 7,300 rows of 1F/0.1C, `periods` calls the first and fourth layouts 1C tied with 1F/1C. So it
  does the second if it has bars. With semicolons or tabs, the second is rightly refused at that length.

**2. A space after each value turns off the warning about decimal commas, and the refusal.**

    printf 'Temperatur, °C\n12,2 \n-3,3 \n'
    printf 'Temp,°C\n12,2 \n-3,3 \n'

- Right: refuse the first and warn of the second, as NOTES.md says, and as the program does without
  the spaces. A column that's copied from a padded table has such spaces.
- Seen: 12 and -3 become labels, and 2 and 3 are explained as the temperatures, with exit code 0 and
  nothing on standard error. 7,300 such values of 1F/0.1C are called 1C tied with 1F/1C.

### For the owner to decide
**1. A mean's true history can lose to a finer one, and then a fifth of the ranges miss the truth.**
This series is just the sums from 96F to 230.5F sent through 0.5F/mean3/0.1C, each twenty times:

    awk 'BEGIN { for (i = 0; i < 5400; i++) printf "%.1f\n", i % 270 * 5 / 54 }' |
      tmp/main periods - -H 0.5F/mean3/0.1C -H 0.1F/mean3/0.1C

It reports 0.1F/mean3/0.1C alone, with no warning, and puts the true history 3.5 billion to 1 behind.
Twenty years of made-up weather left it out too, in five trials of five, and 1,520 to 1,565 of the
7,300 ranges missed the true mean. `plus_minus` is measured from those ranges. Among forty candidates,
1F/mean8/0.1C (1,909 missed) and 0.5F/mean4/0.1C (1,106) were also left out. The outer range held.

It isn't listed as a bug only because the scores follow your rule. The true history's pattern is
2.5 °C long, so its frequencies don't count. Its rival's is 0.5 °C long and favors the same final
digits, so the rival gets the credit for them. Should a history be ruled out by frequencies that
aren't allowed to count for it?

The rest are gaps that README.md or NOTES.md names. None gives a warning.

2. **Readings that were converted and rounded before they were averaged** can't be described. Twenty
   years of such means of three, against the example histories and 1F/mean3/0.1C, made 53 periods.
   Of 7,300 ranges, 2,682 missed the truth, and so did 324 outer ranges.
3. **An undeclared -99 in Fahrenheit** is explained as weather. A week of it in each of twenty years
   of 1C/0.1F made 40 periods. A thermometer that stuck at 12.0 for two weeks made one period three.
4. **Of two columns, the second has the values.** `temp,flag` above `12.2,0` and `10.0,1` explains the
   flags as 0 °C and 1 °C.
5. **A first row `undated,illegible`** above dated rows is taken for a header, and isn't listed.
6. **An empty line in a plain list** gets no row, and isn't counted as missing. If it stood for a
   missing day, margins that are pasted back beside the list are a row out from there on.
7. **A margin hides a one-sided range.** 12.2 under 0.1C:floor means 12.200 to 12.300, and gets 0.100.
