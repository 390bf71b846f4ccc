# Notes

## Rules that must always hold
1. Every reading or sum that I'm offered gives my archived value exactly when it's sent through
   its history, and none that would is left out.
2. The range that I'm given for a value holds every temperature that could have been archived as
   that value, under every history that's offered for it, and is the narrowest that does. Under a
   mean, it holds the true mean, whatever the separate temperatures were. Corrections are taken to
   be right, so they move it by their total.
3. If histories fit equally well, I'm told of them all, whatever order I gave them in.
4. A value that fits no history is listed as I wrote it. No value is changed or dropped.
5. Every value that fits a history is in exactly one period, and no other division of the series
   explains its digits better.
6. `values` lists every value in my window that a history can produce, and no other.
7. Whatever the series and the odds, 1C and 1F/1C tie in every period that lists either, and a value
   that's offered one is offered the other. The same goes for any two histories that give the same
   values and have the same coarsest step, where neither's frequencies count.
8. No value below -90 °C or above 60 °C is explained without a warning.
9. Whatever the series and the odds, a mean ties with the finer step that it imitates, as
   1F/mean2/0.1C does with 0.5F/0.1C, and a value that's offered one is offered the other.
10. With `--plus-minus`, every value that has a range gets both margins, and its outer margin is never
    the smaller. My archived value ± a margin holds the whole of its range, and no smaller margin
    with three decimal places does.
11. `--plus-minus` only adds its two columns. The rows, their other cells, the warnings and the exit
    code are the same with it as without it.
12. If most rows have decimal commas, in a list or between semicolons, tabs or bars, and I name no
    column, the file is never split at those commas in silence.
13. Whatever the series and the odds, histories that differ only in which way their first step rounds
    an exact half tie.
14. Every history in my file is a candidate, or the file is refused.

## Other rules
- Exact ties are always reported. So is whatever comes close, which means within 100 to 1 of the
  best, unless `--close-odds` gives other odds.
- Archived digits are compared as numbers, so 12, 12.0 and 12.00 are one value, and so are -0.0 and
  0.0.
- A value that fits a candidate, but none of its period's, is a stray. Strays are listed apart from
  the values that fit none, and are explained by every candidate that can produce them.
- `periods` prints the best division alone, even if one without a change comes close. Close ones
  show under "Also possible", and in each value's offer.
- Rows are taken in the file's order. Labels are never read as dates, so a gap in time counts for
  nothing. Empty lines are skipped. A line of spaces is a row, with one blank cell.
- The file is UTF-8, separated by commas, semicolons, tabs or bars. With more than one column it
  needs a header, and is refused if its first row looks like data. So is a row of the wrong length.
- Of two columns, the second has the values, unless `--column` or `--label` says otherwise.
- Unless `--column` names it, the values' heading has to look like a name: no missing marker, not
  begun by a number, and with more letters than digits. In a plain list it can't have a digit at
  all, and any other first line is a value.
- A word on the first line is a header, and standard error says so unless `--column` or `--label` is
  given. There's no warning if a table's first row has no digit and the next label has, as
  with `date,temp` or `undated,illegible` above dated rows.
- A row that quotation marks run over several lines gets a warning. A ditto mark has to be written
  as CSV has it, `""""`, and a lone `"` is refused.
- A comma separates columns only if no other separator is inside the first line and on all the rest.
- Unless a column is named, a file that would be split at commas is refused if most rows, when cut at
  their semicolons, tabs and bars, have a cell that's one number with a decimal comma.
- "Most rows" is over half of them, leaving out the header and empty lines.
- If most rows read as one number with a decimal comma, as `12,2` and `1871,54` do, and no column is
  named, there's a warning. Under a header such as `Temp, °C`, with its space, the file is refused.
  `1871-01-01;12,2` and `1871-01-01 12,2` count too, but `12, 2` and a bare `,2` don't. Spaces of any
  kind around the number make no difference, and nor do its decimal places. A cell that isn't read as
  a number has no decimal comma.
- If a file is refused for its header or a row's length, and most rows are one number with a decimal
  comma, the message mentions decimal commas as well, even if a column is named.
- A comma inside a value is a decimal comma, which a plain list has to quote.
- A blank, NA and NaN are missing values.
- A value below absolute zero fits no history, so an undeclared -9999 is listed and not explained.
  So is one beyond a million degrees or with a nonzero digit past six decimal places.
- The limits of -90 °C and 60 °C apply to the archived value, converted exactly, and not to its
  range. So -130 F and 140 F get no warning. Strays are counted, but missing and unfit values aren't.
  The warning comes before any output, and changes neither that nor the exit code.
- `values` includes both ends of its window. Its digits that never appear are those of the window.
  It doesn't stop at absolute zero, so it lists -1K, which is unfit in a series.
- A step's size is above 0 and at most 1000, with up to six decimal places. So is a correction's,
  after its one sign. A correction is printed with its sign, and without trailing zeros.
- A history that breaks a rule is refused with exit code 1, no output, and a message that gives the
  history and one thing that's wrong with it.
- A file of histories is refused if it has a CR with no LF after it, even in a comment. A comment runs
  from `#` to the next LF.
- Missing and unfit values are in no period, and speak for no history. A period gets a warning if
  over a tenth of the values in its stretch are unfit.
- Ties are exact unless a step or an odds has two prime factors above 1000. Then a tie may show as
  1.0 to 1 behind.
- Candidates are sorted by their spelling, and repeats count once. Corrections are never merged or
  converted, so 1F/+0.9F/0.1C and 1F/+0.5C/0.1C are two candidates, which tie.
- A value is offered every history that a close division gives it. If one of those can't produce it,
  it's offered every candidate that can.
- "53.9F to 54.1F" means those two readings and every mark of the first step between them. A sum is
  written in the same way, with the first step's decimal places.
- A margin is measured to the ends as they're printed, and rounded up if the archived value has more
  than three decimal places.
- The final digit is the one in the finest decimal place that any candidate ends with.
- A history's pattern is as long as the least common multiple of its steps. A surplus or lack of
  zeros never counts, so 1C and 1C:truncate tie.
- A half-even step counts at twice its size if some mark of the rounding step before it, plus any
  corrections between them, is exactly halfway between two of its own. So a first step never does.
  It looks only at that step, even if earlier ones keep the mark from ever occurring.
- If a history's coarsest step is at most 0.25 °C, a pattern longer than 1 °C counts as exactly 1 °C.
- For widths, patterns, coarsest steps and ties, a first step and its mean of N are one step of 1/N
  the size, with no rounding word.
- A correction adds nothing to a pattern's length, and is never the coarsest step.
