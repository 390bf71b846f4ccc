# Original Precision Detective

Old temperature records have often been rounded, converted and rounded again, and that leaves marks
in their digits: whole Fahrenheit degrees printed in Celsius tenths never end in 5. Give this command
a series and some candidate histories. It finds the periods in which each practice was likely used,
and each value's possible original readings and range. It only reads your files.

    stet build -o tmp/detective

## Histories
A history is its steps, from the thermometer to the archive. `1F/0.1C` is read to whole Fahrenheit
degrees, then converted and rounded to Celsius tenths. The scales are `C`, `F`, `R` (Réaumur) and
`K`. A step rounds to the nearest mark, with halves away from zero, unless it ends in `:half-up`,
`:half-down`, `:half-even`, `:truncate`, `:floor` or `:ceiling`, as in `0.5R/1F/0.1C:truncate`.

Give each with `-H`, or list them in a file like [examples/histories.txt](examples/histories.txt).
They all have to end in the archive's scale.

## Commands
The series is a CSV file with a label and a value on each row, or a plain list of values, or `-` for
standard input. For a wider file, add `--column NAME`. Declare a marker such as -99.9 with
`--missing`. `tmp/detective periods --help` has the rest.

**`periods`** reports the likely periods, and lists the values that don't fit.

    $ tmp/detective periods examples/station.csv --histories examples/histories.txt
    ...
    Period 2: 1871-02-17 (line 49) to 1871-04-15 (line 106), 57 values
      It may have begun anywhere from 1871-02-15 (line 47) to 1871-02-17 (line 49).
      1F/0.1C  best  can produce 56 of the values
      Also possible for some values: 0.1C (1), 0.1F/0.1C (1)
      Final digit  0  1  2  3  4  5  6  7   8  9
      Times seen   4  8  7  3  2  0  9  8  11  5
      Never seen: 5 (leaving out 1 value with more decimal places)
    ...
    Strays, which fit some history but none of their period's:
      1871-03-12 (line 72)  4.3

    Values that fit no history:
      1871-03-22 (line 82)   6.15  no history produces it
      1871-05-11 (line 132)  1?.5  not a number

**`readings`** prints a CSV row for each row of the series.

    $ tmp/detective readings examples/station.csv --histories examples/histories.txt
    line,label,archived,status,period,low,high,outer_low,outer_high,readings
    ...
    48,1871-02-16,-0.6,fits,1,-0.938,-0.277,-0.938,-0.277,-0.5R by 0.5R/0.1C | 31F by 1F/0.1C
    ...
    52,1871-02-20,0.0,fits,2,-0.278,0.278,-0.500,0.500,32F by 1F/0.1C
    ...

`low` to `high` holds the true temperature if any history on that row is the true one. `outer_low`
to `outer_high` holds it if any candidate is, and so doesn't depend on the periods. Both are in the
archive's scale, and cover rounding alone, not a faulty thermometer or a slip of the pen.

**`values`** lists what each history can produce.

    $ tmp/detective values -H 1F/0.1C --from 10 --to 12
    1F/0.1C
         10.0C  from 50F
         10.6C  from 51F
         11.1C  from 52F
         11.7C  from 53F
      Final digits that never appear: 2 3 4 5 8 9

The exit code is 0 even if some values fit nothing. It's 1 for an unusable series or history, 2 for
a wrong option or an unreadable file, and 3 if output was lost.

## How it decides
A value speaks for a history in proportion to the width of the temperatures that lead to it. A change
of practice has to overcome odds of 10,000 to 1 (`--change-odds`), and a stray 1,000 to 1
(`--stray-odds`). Every explanation within 100 to 1 of the best is reported (`--close-odds`).

Those odds assume that values are independent, and that the weather favors no temperature over its
neighbors. A stuck thermometer can look like a coarse scale, and a sharply peaked climate can confuse
histories that give the same values, such as `1C` and `1F/1C`. Use the outer range where that matters.

## What's proved, and what's tested
Proved, in exact whole-number arithmetic, for every run that finishes:
- Each reading that's offered gives the archived value through its history, and no other reading
  under that history does.
- A value's range holds every temperature that an offered history would archive as that value, and
  its outer range does so for every candidate. Temperatures are counted in steps of 1/144,000,000 °C.
  Rounding a range to thousandths only widens it.
- A number is marked "no history produces it" only if no candidate can. Each row that was read ends
  up as explained, unfit or missing, unchanged.
- Given the scores, no division of the series beats the one that's found, and the search keeps the
  histories of every division that ties or comes close. Given a period's totals, every history
  that ties or comes close is kept.

Only tested: reading the files, printing the results, the scores themselves, and the joins between
them and the search, which include cutting its answer into periods, the leeway of each change, and
marking strays. The tests use made-up stations with known histories, and send the printed readings
back through a separate implementation in exact fractions. No real archive has been tried. A century
of hourly values against eight histories takes about two seconds and 500 MB.
