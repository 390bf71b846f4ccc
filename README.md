# Original Precision Detective

Old temperature records have often been rounded, converted and rounded again, and that leaves marks
in their digits. For example, whole Fahrenheit degrees that were printed in Celsius tenths never end
in 5. Such a record looks precise to a tenth of a degree, but each value may be out by about 0.3 °C.

This command is for researchers who need to know how precise such a record really is. You give it a
series of values and some candidate histories, which say how the values may have been read and
converted. It finds the periods in which each practice was likely used, and gives each value's
possible original readings and its range. It only reads your files.

## Getting started
Build the program in this folder, with the Stet toolchain.

    stet build -o tmp/detective

A history lists its steps, from the thermometer to the archive. `1F/0.1C` was read to whole
Fahrenheit degrees, then converted and rounded to Celsius tenths. `0.5C` was read to half Celsius
degrees and left as it was.

The `periods` command says which history was used when. Here it tries the eight histories in
[examples/histories.txt](examples/histories.txt) on a made-up station, whose file has a date and a
temperature on each row.

    $ tmp/detective periods examples/station.csv --histories examples/histories.txt
    Values that fit their period: 146. Strays: 1. Fit no history: 2. Missing: 1.

    Period 1: 1871-01-01 (line 2) to 1871-02-16 (line 48), 46 values
      0.5R/0.1C  best  can produce 46 of the values
      Also possible for some values: 1F/0.1C (2)
      Final digit  0  1  2  3  4  5   6  7  8  9
      Times seen   5  5  0  4  5  8  10  0  4  5
      Never seen: 2 7

    Period 2: 1871-02-17 (line 49) to 1871-04-15 (line 106), 57 values
      It may have begun anywhere from 1871-02-15 (line 47) to 1871-02-17 (line 49).
      1F/0.1C  best  can produce 56 of the values
      Also possible for some values: 0.1C (1), 0.1F/0.1C (1)
      Final digit  0  1  2  3  4  5  6  7   8  9
      Times seen   4  8  7  3  2  0  9  8  11  5
      Never seen: 5 (leaving out 1 value with more decimal places)

    Period 3: 1871-04-16 (line 107) to 1871-05-30 (line 151), 44 values
      0.5C  best  can produce 44 of the values
      Final digit   0  1  2  3  4   5  6  7  8  9
      Times seen   21  0  0  0  0  23  0  0  0  0
      Never seen: 1 2 3 4 6 7 8 9

    Strays, which fit some history but none of their period's:
      1871-03-12 (line 72)  4.3

    Values that fit no history:
      1871-03-22 (line 82)   6.15  no history produces it
      1871-05-11 (line 132)  1?.5  not a number

So this station was read in half Réaumur degrees, then in whole Fahrenheit degrees, and then in half
Celsius degrees. Three of its values need a look at the original page. One is a *stray*, which some
candidate can produce, but none of its own period's. The other two are *unfit*, since no candidate can
produce them. No value is ever altered to make it fit.

The `readings` command prints a CSV row for each row of the series, with its possible original
readings and its range. Here `-` reads the series from standard input, and each `-H` gives a history.

    $ printf '12.2\n12.8\n13.3\n10.0\n' | tmp/detective readings - -H 1F/0.1C -H 1C
    line,label,archived,status,period,low,high,outer_low,outer_high,readings
    1,,12.2,fits,1,11.944,12.500,11.944,12.500,54F by 1F/0.1C
    2,,12.8,fits,1,12.500,13.056,12.500,13.056,55F by 1F/0.1C
    3,,13.3,fits,1,13.055,13.612,13.055,13.612,56F by 1F/0.1C
    4,,10.0,fits,1,9.722,10.278,9.500,10.500,50F by 1F/0.1C

So 12.2 was most likely read as 54 °F, and stands for anything from 11.944 °C to 12.500 °C. The range
from `low` to `high` holds the true temperature if any history on that row is the true one. The outer
range, from `outer_low` to `outer_high`, holds it if any candidate is, and so doesn't depend on the
periods. Both are in the archive's scale. Read [Limits](#limits) before you rely on them.

## Writing histories
The scales are `C`, `F`, `R` (Réaumur) and `K`. A step rounds to the nearest mark, with halves away
from zero, unless it ends in `:half-up`, `:half-down`, `:half-even`, `:truncate`, `:floor` or
`:ceiling`, as in `0.5R/1F/0.1C:truncate`.

Give each history with `-H`, or give `--histories` a file that has one on each line. Both options can
be repeated. The histories all have to end in the archive's scale. A file's lines have to end in LF or
CRLF.

**Means.** `1F/mean3/0.1C` is three readings, each to whole Fahrenheit degrees, averaged exactly, then
converted and rounded to tenths. A history may have one mean, of 2 to 24 readings, straight after its
first step, which can't be `:truncate`. The digits can't give the separate readings, so you're offered
their sum: `sum 151F`, or `sum 19.9C to 20.1C` for those and every sum between. The range is for the
mean of the true temperatures. Every reading may have been rounded the same way, so averaging doesn't
narrow it: `sum 109F` of two readings means 54 °F to 55 °F.

**Corrections.** A step that begins with `+` or `-` adds that amount exactly, and rounds nothing, as in
`1F/+0.5F/0.1C` or `1F/0.1C/-0.3C/0.1C`. It's a difference, so `+0.9F`, `+0.5C` and `+0.5K` add the
same. Corrections are taken to be right, so the range moves by their total, while the reading or sum
stays what the observer wrote down. Under `1F/+0.5F/0.1C`, 12.5 comes from `54F`, and means 54 °F to
55 °F. A history may have several, and a mean too, but has to begin and end with a step that rounds.

## Preparing a series
A series is a CSV file with a header, and a label and a value on each row, or else a plain list of
values. For a wider file, name the values' column with `--column NAME`, and any columns that label a
row with `--label NAME`. You're warned if the header may be a value, unless you name a column with one
of those options.

Decimal commas are read in a table with semicolons, tabs or bars. In a plain list, write points. If
most rows look as if they would be split at their decimal commas, the file is refused or you're
warned. Naming a column turns that off too.

Declare a gap marker such as -99.9 with `--missing`, or it may be explained as weather. If any
explained value is below -90 °C or above 60 °C, `periods` and `readings` write a warning on standard
error, with how many there are and the first of them. Naming a column doesn't turn that off.

## Margins, lists of values and exit codes
With `--plus-minus`, `readings` also gives each range as `archived` ± a margin, in the archive's scale.
Missing and unfit values have none.

    $ printf '10.0\n12.2\n' | tmp/detective readings - -H 1F/0.1C --plus-minus
    line,label,archived,status,period,low,high,outer_low,outer_high,plus_minus,outer_plus_minus,readings
    1,,10.0,fits,1,9.722,10.278,9.722,10.278,0.278,0.278,50F by 1F/0.1C
    2,,12.2,fits,1,11.944,12.500,11.944,12.500,0.300,0.300,54F by 1F/0.1C

A margin reaches the farther end of its range, so that no possible temperature is left out. That's half
the width if the value is in the middle, as 10.0 is. Otherwise it's more, and goes past the nearer end.

The `values` command lists what each history can produce.

    $ tmp/detective values -H 1F/0.1C --from 10 --to 12
    1F/0.1C
         10.0C  from 50F
         10.6C  from 51F
         11.1C  from 52F
         11.7C  from 53F
      Final digits that never appear: 2 3 4 5 8 9

The exit code is 0 even if some values fit nothing. It's 1 for an unusable series or history, 2 for
a wrong option or an unreadable file, and 3 if output was lost. To see all of a command's options, add
`--help` after its name.

## How it decides
A value speaks for a history in proportion to the width of the temperatures that lead to it. A change
of practice has to overcome odds of 10,000 to 1 (`--change-odds`), and a stray 1,000 to 1
(`--stray-odds`). Each value is offered the histories of every explanation that's within 100 to 1 of
the best (`--close-odds`). `periods` shows only the best division, and "may have begun" moves one
change while the histories stay the same. Other close divisions show up as "Also possible".

Some histories lead to one value from a wider range than to the next, in a pattern that repeats. No
series can settle whether a favored degree comes from that or from the weather. So how often a value
appears counts for a history only if its pattern repeats within 1 °C, with exactly 1 °C included, and
the middle half of the explained values spans the pattern. Otherwise each value that it can produce
gets the width of its coarsest step. So `1C` and `1F/1C`, whose pattern is 5 °C long, always tie, and
so do `1F` and `0.5C/1F`. `0.1C` and `0.1F/0.1C`, whose pattern is 0.5 °C long, are told apart.

If a history's coarsest step is at most 0.25 °C, a longer pattern counts as exactly 1 °C long. So the
frequencies of `0.5F/mean3/0.1C` count once the middle half of the values spans 1 °C.

A pattern is as long as the least common multiple of its history's steps. A half-even step counts at
twice its size only if some mark of the rounding step just before it, plus any corrections between
them, falls exactly halfway between two of its own. So a first step never does, while
`0.5C/1C:half-even` has a pattern of 2 °C.

For widths, patterns, coarsest steps and ties, a first step and its mean of N count as one step of 1/N
the size, with no rounding word. A correction changes which values appear, but adds nothing to a
pattern's length, and is never the coarsest step. Neither costs a history any odds.

## Limits
**The ranges cover only the histories that you give.**
- A range covers rounding and the history's corrections. It doesn't cover any other fault of the
  thermometer, or a slip of the pen.
- A coarser practice that isn't a candidate can look like a perfect fit. `1R/0.1C` is called
  `0.5R/0.1C`, and about half of its ranges miss the truth. Its outer ranges can miss too.
- A history can't describe a weighted mean, or readings that were converted and rounded before they
  were averaged.

**The true history can lose, even if it's a candidate.** A value's range and margin can then miss the
truth, with no warning. Its outer range and outer margin still hold it, so use those where it matters.
- Mixed practices can get the finer one's range, as when a Sunday observer reads whole degrees and the
  weekday observer reads tenths.
- A history with a step above 0.25 °C and a long pattern can lose to a rival whose frequencies count.
  A long series of `0.4F/0.5C` loses to `0.2C/0.5C`.
- `0.2C/0.1C/0.2C:half-even/0.5C` can lose to `0.2C/0.1C/0.2C/0.5C`, though both give every value from
  the same readings. That's because a half-even step looks only at the step before it.
- A very fine candidate, such as `0.01C`, can add false changes where there are slips of the pen.
- The odds assume that values are independent, and that within a degree the weather favors no
  temperature over its neighbors. One value that's repeated very often, such as an undeclared gap
  marker, can sway the frequencies, and a stuck thermometer can look like a coarse scale.

**Some files are misread with no warning.**
- A first row with no digit above dated rows is taken for a header, even if it's `undated,illegible`.
  So give every table a header.
- Under a heading with a comma, a list that's mostly like `–3,3` (with an en dash) or `ca.12,2` is
  split at its commas. Those cells aren't read as numbers, so their commas aren't seen as decimal.
- An undeclared gap marker between -90 °C and 60 °C, such as -99 in Fahrenheit, goes unnoticed.
- An empty line in a plain list gets no row, and isn't counted as missing. Write `NA` for a missing day.

**The output leaves some things out.**
- One candidate in hundredths, such as `0.25C`, makes every final digit of a series in tenths a 0.
- "Leaving out", in the line of digits that were never seen, doesn't count values with over six
  decimal places.
- Unfit values between two periods count toward neither period's warning that the true history may not
  be a candidate. They're still listed.
- A margin hides that a range is one-sided. Under `0.1C:floor`, 12.2 means 12.200 to 12.300 and gets
  0.100, which doesn't show that the archive runs cold.

No real archive has been tried. A century of hourly values against eight histories takes about two
seconds and 500 MB.

## What's proved, and what's only tested
Stet's prover shows that the following hold for every input, in exact whole-number arithmetic, on
every run that finishes. `stet prove` checks the proofs again.
- **Reading the file.** Each row's value is kept as it was written, though the first row may be taken
  for a header. That's proved from the point where Stet's csv package has split the file into cells.
  Choosing the separator is only tested, and a wrong choice can turn `12,2` into `2`.
- **Headers.** Unless you give `--column` or `--label`, a header is marked for a warning, except in a
  table where it has no digit and the label below it has one. Values come from a `--label` column
  only if `--column` names it too.
- **Verdicts.** Each value that was read ends up as explained, unfit or missing, unchanged and in the
  file's order. A number is explained exactly when a candidate can produce it and it isn't below
  absolute zero. Every history that you give is a candidate, once it has been parsed.
- **Readings.** Each reading or sum that's offered gives the archived value through its history, and
  no other under that history does.
- **Ranges.** A value's range is the narrowest that holds every temperature that an offered history
  could archive as that value, and its outer range is the same for all the candidates. Under a mean,
  that's every true mean, whatever fractions the separate temperatures were. Ranges are counted in
  steps of 1/144,000,000 °C. Rounding for print widens each end by under a thousandth.
- **Margins.** The archived value ± its margin holds every temperature that an offered history could
  archive as that value. The outer margin does so for all the candidates, and is never the smaller.
  Each is the smallest, in thousandths, that reaches both ends of its range as rounded for print.
- **Periods.** Each explained value is in exactly one period. By the values' scores and the odds that
  were given, no other division of the series is better. A period lists exactly the histories that
  fit it best, tie or come close. Missing and unfit values have no effect on the scores.
- **Offers.** Each of a period's histories is offered for all of the period's values that it can
  produce, and a value is a stray exactly when none of them can. In all, a value is offered just the
  histories that close divisions give it, or every candidate that can produce it if one of those can't.
- **Ties.** Whatever the series and the odds, `1C` and `1F/1C` tie in every period that lists either,
  and a value that's offered one is offered the other. So do `1F` and `0.5C/1F`, and any two histories
  that give the same values and have the same coarsest step, where neither's frequencies count.
  A mean ties with the finer step that it imitates if the same steps follow both, as in
  `1F/mean2/0.1C` and `0.5F/0.1C`. Histories that differ only in their first step's rounding word tie too.
- **Gap markers.** A line is written on standard error exactly when some explained value is below
  -90 °C or above 60 °C, besides any other warnings. What that line says is only tested.
- **`values`.** It writes a line for every value in the window that a history can produce, and for no
  other. Each history's values rise, and each has exactly its readings.

Those proofs stop at the numbers. They don't cover the text that's printed, or that the command line
reaches them intact. Nor is it proved that the true history is offered, even if it's a candidate. The
proofs compare scores, and the scores can mislead, as [Limits](#limits) describes.

The rest is only tested, which `stet test --scripts` does.
- Tests cover finding the separator, telling it from a decimal comma, and noticing that quotation
  marks have joined several lines into one row. Generated tables and lists with decimal commas have to
  be read whole, refused or warned of.
- They cover which files are accepted, which spellings are numbers or missing values, and whether a
  table's first row looks like a header. They also cover labels, line numbers and the notation for
  histories, and check that every history in a file is a candidate, or the file is refused.
- They cover the options, the other warnings and all printing, including the counts of final digits.
  Generated lists go through the whole program, and every line has to come out as it was written.
- They check that `--plus-minus` prints both margins for every value that has a range, and changes
  nothing else.
- They compare the scores with measured widths. They check how the middle half of the values is
  measured, that frequencies do count for a short pattern or fine steps, and that equal odds give
  equal scores. It's proved that a history pays the stray odds for a value that it can't produce.
- They check that a later half-even step with no halves to round doesn't count double, and that no
  generated rival beats a fine mean on that mean's evenly spread sums.
- They check that `0.1C` ties with `0.1C/mean3/0.1C`, or any other count, where their frequencies count.
- They compare the places where a period "may have begun" with trying every place, and check that the
  candidates' order doesn't decide between divisions that tie.

The tests use made-up stations with known histories, and check the printed readings, sums, ranges,
margins and `values` against a separate implementation in exact fractions.

As it runs, the program checks for overflow and bad indexes, and that the scores and odds are fit for
the search. It isn't proved that those checks never fail. If one did, the program would stop with a
panic.
