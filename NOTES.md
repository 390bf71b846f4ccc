# Notes

## Rules that must always hold
1. Every reading or sum that I'm offered gives my archived value exactly when it's sent through
   its history, and none that would is left out.
2. The range that I'm given for a value holds every temperature that could have been archived as
   that value, under every history that's offered for it, and is the narrowest that does. Under a
   mean, it holds the true mean, whatever the separate temperatures were. Corrections are taken to
   be right, so they move it by their total.
3. If histories fit equally well, I'm told of them all, whatever order I gave them in. Whatever the
   series and the odds, these pairs tie in every period that lists either, and a value that's offered
   one is offered the other:
   - two that give the same values and have the same coarsest step, where neither's frequencies
     count, such as 1C and 1F/1C
   - a mean and the finer step that it imitates, such as 1F/mean2/0.1C and 0.5F/0.1C
   - two that differ only in which way their first step rounds an exact half
4. A value that fits no history is listed as I wrote it. No value is changed or dropped.
5. Every value that fits a history is in exactly one period, and no other division of the series
   explains its digits better.
6. `values` lists every value in my window that a history can produce, and no other.
7. No value below -90 °C or above 60 °C is explained without a warning.
8. With `--plus-minus`, every value that has a range gets both margins, and its outer margin is never
   the smaller. My archived value ± a margin holds the whole of its range, and no smaller margin
   with three decimal places does. The option only adds its two columns: the rows, their other cells,
   the warnings and the exit code are the same with it as without it.
9. If most rows have decimal commas, in a list or between semicolons, tabs or bars, and I name no
   column, the file is never split at those commas in silence.
10. Every history in my file is a candidate, or the file is refused.

## Other rules
### The series
- The file is UTF-8, separated by commas, semicolons, tabs or bars. With more than one column it
  is refused if its first row looks like data. So is a file with a row of the wrong length.
- Rows are taken in the file's order. Labels are never read as dates, so a gap in time counts for
  nothing. Empty lines are skipped. A line of spaces is a row, with one blank cell.
- Of two columns, the second has the values, unless `--column` or `--label` says otherwise.
- Unless `--column` names it, the values' heading has to look like a name: no missing marker, not
  begun by a number, and with more letters than digits. In a plain list it can't have a digit at
  all, and any other first line is a value.
- A row that quotation marks run over several lines gets a warning. A ditto mark has to be written
  as CSV has it, `""""`, and a lone `"` is refused.
- Decimal commas:
  - A comma separates columns only if no other separator is inside the first line and on all the rest.
    A comma inside a value is a decimal comma, which a plain list has to quote.
  - "Most rows" is over half of them, leaving out the header and empty lines. A number with a decimal
    comma may have spaces of any kind around it, and any count of decimal places. `12, 2`, a bare `,2`
    and any other cell that isn't read as a number have no decimal comma.
  - If no column is named and the file would be split at commas, it's refused if most rows, when cut at
    their semicolons, tabs and bars, have a cell that's such a number, as `1871-01-01;12,2` does.
    Otherwise there's a warning if most rows are like that or end in such a number, as `12,2`,
    `1871,54` and `1871-01-01 12,2` do. Under a header such as `Temp, °C`, with its space, that warning
    becomes a refusal.
  - If a file is refused for its header or a row's length, and most rows are one such number, the
    message mentions decimal commas as well, even if a column is named.

### Values
- Archived digits are compared as numbers, so 12, 12.0 and 12.00 are one value, and so are -0.0 and
  0.0.
- A blank, NA and NaN are missing values.
- A value below absolute zero fits no history, so an undeclared -9999 is listed and not explained.
  So is one beyond a million degrees or with a nonzero digit past six decimal places.
- The limits of -90 °C and 60 °C apply to the archived value, converted exactly, and not to its
  range. So -130 F and 140 F get no warning. Strays are counted, but missing and unfit values aren't.
  The warning comes before any output, and changes neither that nor the exit code.

### Histories
- A step's size is above 0 and at most 1000, with up to six decimal places. So is a correction's,
  after its one sign. A correction is printed with its sign, and without trailing zeros.
- A history that breaks a rule is refused with no output, and a message that gives the history and
  one thing that's wrong with it.
- In a file of histories, a comment runs from `#` to the next LF. A CR with no LF after it gets the
  file refused, even in a comment.
- Candidates are sorted by their spelling, and repeats count once. Corrections are never merged or
  converted, so 1F/+0.9F/0.1C and 1F/+0.5C/0.1C are two candidates, which tie.
- A surplus or lack of zeros never counts for a history, so 1C and 1C:truncate tie.
- Ties are exact unless a step or an odds has two prime factors above 1000. Then a tie may show as
  1.0 to 1 behind.

### The output
- Missing and unfit values are in no period. A period gets a warning if over a tenth of the values in
  its stretch are unfit.
- The final digit is the one in the finest decimal place that any candidate ends with.
- "53.9F to 54.1F" means those two readings and every mark of the first step between them. A sum is
  written in the same way, with the first step's decimal places.
- `values` includes both ends of its window. Its digits that never appear are those of the window.
  It doesn't stop at absolute zero, so it lists -1K, which is unfit in a series.
