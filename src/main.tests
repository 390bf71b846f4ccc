// The helpers that run the real main on a simulated machine, and a test of the example station.
// The other tests of the whole program are in scenes/, by subject.

import csv
import server/scenarios { CommandResult, run_command, write_file }
import ./helpers { Cell, Tenths }
import ./scales { Degrees }

pub fn with_tool(scene: fn()) {
  files: [(Str, [u8])] = [("histories", "# The usual two\n1F/0.1C  # converted\n\n0.1C\n")]
  scenarios.run(main, autostart: false, files: files, scene)
}

pub fn refusal(message: Str) -> CommandResult {
  CommandResult { exit_code: 1, stderr: "detective: {message}\n" }
}

pub fn expect_refusal(outcome: CommandResult, words: Str) {
  expect outcome.exit_code == 1 and outcome.stdout == ""
  expect outcome.stderr.contains(words)
}

pub fn unfit_warning(count: Int) -> Text {
  "detective: values that fit no history, and are marked unfit: {count}\n"
}

pub fn archived_cells(table_text: Str) -> List<Text> {
  csv.rows(table_text, ',')[1..].map(row => row[2])
}

test "readings has a row for every row, with the value as it was written" with scenarios {
  input = "day,temp\na,12.2\nb,12.80\nc,NA\nd,12.25\ne,-0.6\nf,13\ng,\"1,2?\"\nh,-9999\n"
  stdout = """
    line,label,archived,status,period,low,high,outer_low,outer_high,readings
    2,a,12.2,fits,1,11.944,12.500,11.944,12.500,54F by 1F/0.1C
    3,b,12.80,fits,1,12.500,13.056,12.500,13.056,55F by 1F/0.1C
    4,c,NA,missing,,,,,,
    5,d,12.25,unfit: no history produces it,,,,,,
    6,e,-0.6,fits,1,-0.834,-0.277,-0.834,-0.277,31F by 1F/0.1C
    7,f,13,stray,1,12.950,13.050,12.950,13.050,13.0C by 0.1C
    8,g,"1,2?",unfit: not a number,,,,,,
    9,h,-9999,unfit: below absolute zero,,,,,,

    """
  stderr = unfit_warning(3)
  with_tool(() => {
    expect run_command(
      "readings - --column temp --histories histories --stray-odds 5 --close-odds 2",
      input: input,
    ) == CommandResult { stdout, stderr }
  })
}

test "tied histories each offer their readings, and the range holds them all" with scenarios {
  with_tool(() => {
    expect run_command("readings - -H 1F -H 1F:floor -H 0.5F/1F", input: "54").stdout.ends_with(
      "\n1,,54,fits,1,53.250,55.000,53.250,55.000,"
        + "53.5F to 54.0F by 0.5F/1F | 54F by 1F | 54F by 1F:floor\n"
    )
  })
}

fn extremes_warning(count: Int, line: Int, archived: Str) -> Text {
  "detective: explained values below -90 °C or above 60 °C: {count}, "
    + "first on line {line} ({archived}). Declare any gap marker with --missing\n"
}

test "an undeclared gap marker is explained, with a warning" with scenarios {
  stdout = """
    line,label,archived,status,period,low,high,outer_low,outer_high,readings
    2,1871-05-01,12.2,fits,1,12.150,12.250,12.150,12.250,12.2C by 0.1C
    3,1871-05-02,12.8,fits,1,12.750,12.850,12.750,12.850,12.8C by 0.1C
    4,1871-05-03,-99.9,fits,1,-99.950,-99.850,-99.950,-99.850,-99.9C by 0.1C
    5,1871-05-04,-99.9,fits,1,-99.950,-99.850,-99.950,-99.850,-99.9C by 0.1C
    6,1871-05-05,13.3,fits,1,13.250,13.350,13.250,13.350,13.3C by 0.1C

    """
  with_tool(() => {
    write_file(
      "station.csv",
      "date,temp\n1871-05-01,12.2\n1871-05-02,12.8\n1871-05-03,-99.9\n1871-05-04,-99.9\n1871-05-05,13.3\n",
    )
    expect run_command("readings station.csv -H 0.1C")
      == CommandResult { stdout, stderr: extremes_warning(2, 4, "-99.9") }
    expect run_command("readings station.csv -H 0.1C --missing -99.9").stderr == ""
  })
}

test "the warning leaves out the limits themselves and unfit values, even with --column"
    with scenarios {
  stdout = """
    line,label,archived,status,period,low,high,outer_low,outer_high,readings
    2,,-130,fits,1,-130.500,-129.500,-130.500,-129.500,-130F by 1F
    3,,140,fits,1,139.500,140.500,139.500,140.500,140F by 1F
    4,,-9999,unfit: below absolute zero,,,,,,
    5,,141,fits,1,140.500,141.500,140.500,141.500,141F by 1F

    """
  stderr = extremes_warning(1, 5, "141") + unfit_warning(1)
  with_tool(() => {
    expect run_command("readings - -H 1F --column temp", input: "temp\n-130\n140\n-9999\n141\n")
      == CommandResult { stdout, stderr }
  })
}

test "periods warns of an undeclared gap marker, which breaks no tie" with scenarios {
  stdout = """
    Values that fit their period: 6. Strays: 0. Fit no history: 0. Missing: 0.

    Period 1: line 1 to line 6, 6 values
      1C     tied for best  can produce 6 of the values
      1F/1C  tied for best  can produce 6 of the values
      Final digit  0  1  2  3  4  5  6  7  8  9
      Times seen   0  0  1  1  0  0  0  1  0  3
      Never seen: 0 1 4 5 6 8

    """
  with_tool(() => {
    expect run_command(
      "periods - -H 1C -H 1F/1C --close-odds 1",
      input: "22\n27\n-99\n-99\n23\n-99\n",
    ) == CommandResult { stdout, stderr: extremes_warning(3, 3, "-99") }
  })
}

test "a gap marker that's a stray gets the warning too" with scenarios {
  with_tool(() => {
    outcome = run_command("periods - --histories histories", input: "12.2\n".repeat(8) + "-99.9\n")
    expect outcome.stdout.contains("Strays: 1.")
      and outcome.stderr == extremes_warning(1, 9, "-99.9")
  })
}

// -90 °C and 60 °C, as each scale writes them.
table Limits | symbol: Str | coldest: Degrees | hottest: Degrees {
  celsius    | "C"         | -90              | 60
  fahrenheit | "F"         | -130             | 140
  reaumur    | "R"         | -72              | 48
  kelvin     | "K"         | 183.15           | 333.15
}

type Offset = Int where -3 <= it <= 3
type Row = near_coldest(Offset) | near_hottest(Offset) | far_too_hot | declared | impossible
type Rows = List<Row> where it.size <= 6

test "just the explained values beyond the limits are warned of, on any scale" (
  limits: Limits,
  rows: Rows,
) with scenarios {
  // An offset is in millionths of a degree, and the history produces only the even ones.
  var input = "temp\n", beyond = List<(Int, Text)>()
  for at, row in rows {
    (cell, is_counted): (Text, Bool) = match row {
      :near_coldest(offset) => ("{limits.coldest + Degrees.units(offset)}", offset == -2)
      :near_hottest(offset) => ("{limits.hottest + Degrees.units(offset)}", offset == 2)
      :far_too_hot => ("9999.00", true)
      :declared => ("888", false)
      :impossible => ("-9999", false)
    }

    input.add("{cell}\n")
    if is_counted { beyond.push((at + 2, cell)) }
  }

  command = "{each("periods", "readings")} - -H 0.000002{limits.symbol} --missing 888 {each("", "--column temp")}"
  expected = beyond.first().map(((line, cell)) => extremes_warning(beyond.size, line, cell)) else ""
  with_tool(() => {
    outcome = run_command(command.trim(), input: input)
    warnings = outcome.stderr.lines().filter(line => line.contains("--missing"))
    expect outcome.exit_code == 0 and warnings == expected.lines()
  })
}

// The example was made by another program: 45 days in half Reaumur degrees, 60 in whole Fahrenheit
// and 45 in half Celsius, with four values spoiled. So its practice changes at lines 47 and 107.
const station: [u8] = embed "../examples/station.csv"
const common_histories: [u8] = embed "../examples/histories.txt"

test "periods reports the example's three practices, and lists what doesn't fit" with scenarios {
  stdout = """
    Values that fit their period: 146. Strays: 1. Fit no history: 2. Missing: 1.

    Period 1: 1871-01-01 (line 2) to 1871-02-16 (line 48), 46 values
      0.5R/0.1C  best  can produce 46 of the values
      Also possible for some values: 1F/0.1C (2)
      Final digit  0  1  2  3  4  5   6  7  8  9
      Times seen   5  5  0  4  5  8  10  0  4  5
      Never seen: 2 7

    Period 2: 1871-02-17 (line 49) to 1871-04-15 (line 106), 57 values
      It may have begun anywhere from 1871-02-15 (line 47) to 1871-02-17 (line 49).
      1F/0.1C  best  can produce 56 of the values
      Also possible for some values: 0.1C (1), 0.1F/0.1C (1)
      Final digit  0  1  2  3  4  5  6  7   8  9
      Times seen   4  8  7  3  2  0  9  8  11  5
      Never seen: 5 (leaving out 1 value with more decimal places)

    Period 3: 1871-04-16 (line 107) to 1871-05-30 (line 151), 44 values
      0.5C  best  can produce 44 of the values
      Final digit   0  1  2  3  4   5  6  7  8  9
      Times seen   21  0  0  0  0  23  0  0  0  0
      Never seen: 1 2 3 4 6 7 8 9

    Strays, which fit some history but none of their period's:
      1871-03-12 (line 72)  4.3

    Values that fit no history:
      1871-03-22 (line 82)   6.15  no history produces it
      1871-05-11 (line 132)  1?.5  not a number

    """
  with_tool(() => {
    write_file("station", station)
    write_file("common", common_histories)
    expect run_command("periods station --histories common") == CommandResult { stdout }
  })
}

test "corrections move the range, and not the reading" with scenarios {
  stdout = """
    line,label,archived,status,period,low,high,outer_low,outer_high,readings
    1,,12.5,fits,1,12.200,12.778,12.200,12.778,54F by 1F/+0.5F/0.1C | 55F by 1F/0.1C/-0.3C/0.1C
    2,,-0.3,fits,1,-0.578,0.000,-0.578,0.000,31F by 1F/+0.5F/0.1C | 32F by 1F/0.1C/-0.3C/0.1C
    3,,10.3,fits,1,9.977,10.556,9.977,10.556,50F by 1F/+0.5F/0.1C | 51F by 1F/0.1C/-0.3C/0.1C

    """
  command = "readings - -H 1F/0.1C/-0.30C/0.1C -H 1F/+0.5F/0.1C"
  with_tool(() => {
    expect run_command(command, input: "12.5\n-0.3\n10.3\n") == CommandResult { stdout }
  })
}

test "a mean is offered with the finer step that it imitates" with scenarios {
  stdout = """
    line,label,archived,status,period,low,high,outer_low,outer_high,readings
    1,,12.5,fits,1,12.222,12.778,12.222,12.778,54.5F by 0.5F/0.1C | sum 109F by 1F/mean2/0.1C
    2,,12.2,fits,1,11.944,12.500,11.944,12.500,54.0F by 0.5F/0.1C | sum 108F by 1F/mean2/0.1C
    3,,-0.3,fits,1,-0.556,0.000,-0.556,0.000,31.5F by 0.5F/0.1C | sum 63F by 1F/mean2/0.1C
    4,,12.3,unfit: no history produces it,,,,,,
    5,,-18.1,fits,1,-18.334,-17.777,-18.334,-17.777,-0.5F by 0.5F/0.1C | sum -1F by 1F/mean2/0.1C

    """
  command = "readings - -H 1F/mean2/0.1C -H 0.5F/0.1C"
  with_tool(() => {
    expect run_command(command, input: "12.5\n12.2\n-0.3\n12.3\n-18.1\n")
      == CommandResult { stdout, stderr: unfit_warning(1) }
  })
}

test "a mean can be corrected" with scenarios {
  stdout = """
    line,label,archived,status,period,low,high,outer_low,outer_high,readings
    1,,10.3,fits,1,10.250,10.875,10.250,10.875,sum 24.0R by 0.5R:floor/mean3/+0.2R/0.1C
    2,,0.0,fits,1,0.041,0.667,0.041,0.667,sum -0.5R by 0.5R:floor/mean3/+0.2R/0.1C
    3,,-5.2,fits,1,-5.167,-4.541,-5.167,-4.541,sum -13.0R by 0.5R:floor/mean3/+0.2R/0.1C
    4,,10.4,unfit: no history produces it,,,,,,

    """
  command = "readings - -H 0.5R:floor/mean3/+0.2R/0.1C"
  with_tool(() => {
    expect run_command(command, input: "10.3\n0.0\n-5.2\n10.4\n")
      == CommandResult { stdout, stderr: unfit_warning(1) }
  })
}

test "a value in the middle of its range gets half the width as its margin" with scenarios {
  stdout = """
    line,label,archived,status,period,low,high,outer_low,outer_high,plus_minus,outer_plus_minus,readings
    1,,12.2,fits,1,12.150,12.250,12.150,12.250,0.050,0.050,12.2C by 0.1C
    2,,-0.3,fits,1,-0.350,-0.250,-0.350,-0.250,0.050,0.050,-0.3C by 0.1C
    3,,0.0,fits,1,-0.050,0.050,-0.050,0.050,0.050,0.050,0.0C by 0.1C

    """
  command = "readings - -H 0.1C --plus-minus"
  with_tool(() => {
    expect run_command(command, input: "12.2\n-0.3\n0.0\n") == CommandResult { stdout }
  })
}

test "missing and unfit values have no margins" with scenarios {
  stdout = """
    line,label,archived,status,period,low,high,outer_low,outer_high,plus_minus,outer_plus_minus,readings
    2,1871-05-01,10.0,fits,1,9.722,10.278,9.722,10.278,0.278,0.278,50F by 1F/0.1C
    3,1871-05-02,-99.9,missing,,,,,,,,
    4,1871-05-03,15.0,fits,1,14.722,15.278,14.722,15.278,0.278,0.278,59F by 1F/0.1C
    5,1871-05-04,12.3,unfit: no history produces it,,,,,,,,
    6,1871-05-05,1?.5,unfit: not a number,,,,,,,,
    7,1871-05-06,-5.0,fits,1,-5.278,-4.722,-5.278,-4.722,0.278,0.278,23F by 1F/0.1C

    """
  series = """
    date,temp
    1871-05-01,10.0
    1871-05-02,-99.9
    1871-05-03,15.0
    1871-05-04,12.3
    1871-05-05,1?.5
    1871-05-06,-5.0

    """
  stderr = unfit_warning(2)
  with_tool(() => {
    write_file("station.csv", series)
    expect run_command("readings station.csv -H 1F/0.1C --missing=-99.9 --plus-minus")
      == CommandResult { stdout, stderr }
  })
}

test "the outer margin is every candidate's" with scenarios {
  stdout = """
    line,label,archived,status,period,low,high,outer_low,outer_high,plus_minus,outer_plus_minus,readings
    1,,10.1,fits,1,10.050,10.150,10.050,10.150,0.050,0.050,10.1C by 0.1C
    2,,12.0,fits,1,11.950,12.050,11.500,12.500,0.050,0.500,12.0C by 0.1C
    3,,11.3,fits,1,11.250,11.350,11.250,11.350,0.050,0.050,11.3C by 0.1C
    4,,12.5,fits,1,12.450,12.550,12.250,12.750,0.050,0.250,12.5C by 0.1C
    5,,9.8,fits,1,9.750,9.850,9.750,9.850,0.050,0.050,9.8C by 0.1C

    """
  command = "readings - -H 0.1C -H 0.5C -H 1C --plus-minus"
  with_tool(() => {
    expect run_command(command, input: "10.1\n12.0\n11.3\n12.5\n9.8\n") == CommandResult { stdout }
  })
}

test "a stray gets margins too" with scenarios {
  stdout = """
    line,label,archived,status,period,low,high,outer_low,outer_high,plus_minus,outer_plus_minus,readings
    1,,10,fits,1,9.500,10.500,9.500,10.500,0.500,0.500,10C by 1C
    2,,12,fits,1,11.500,12.500,11.500,12.500,0.500,0.500,12C by 1C
    3,,11,fits,1,10.500,11.500,10.500,11.500,0.500,0.500,11C by 1C
    4,,13,fits,1,12.500,13.500,12.500,13.500,0.500,0.500,13C by 1C
    5,,12.3,stray,1,12.250,12.350,12.250,12.350,0.050,0.050,12.3C by 0.1C
    6,,14,fits,1,13.500,14.500,13.500,14.500,0.500,0.500,14C by 1C
    7,,9,fits,1,8.500,9.500,8.500,9.500,0.500,0.500,9C by 1C
    8,,8,fits,1,7.500,8.500,7.500,8.500,0.500,0.500,8C by 1C
    9,,11,fits,1,10.500,11.500,10.500,11.500,0.500,0.500,11C by 1C

    """
  command = "readings - -H 1C -H 0.1C --plus-minus"
  with_tool(() => {
    expect run_command(command, input: "10\n12\n11\n13\n12.3\n14\n9\n8\n11\n")
      == CommandResult { stdout }
  })
}

test "means and corrections get margins" with scenarios {
  stdout = """
    line,label,archived,status,period,low,high,outer_low,outer_high,plus_minus,outer_plus_minus,readings
    1,,12.5,fits,1,12.222,12.778,12.222,12.778,0.278,0.278,54.5F by 0.5F/0.1C | 54F by 1F/+0.5F/0.1C | sum 109F by 1F/mean2/0.1C
    2,,7.5,fits,1,7.222,7.778,7.222,7.778,0.278,0.278,45.5F by 0.5F/0.1C | 45F by 1F/+0.5F/0.1C | sum 91F by 1F/mean2/0.1C
    3,,-2.5,fits,1,-2.778,-2.222,-2.778,-2.222,0.278,0.278,27.5F by 0.5F/0.1C | 27F by 1F/+0.5F/0.1C | sum 55F by 1F/mean2/0.1C

    """
  command = "readings - -H 1F/mean2/0.1C -H 0.5F/0.1C -H 1F/+0.5F/0.1C --plus-minus"
  with_tool(() => {
    expect run_command(command, input: "12.5\n7.5\n-2.5\n") == CommandResult { stdout }
  })
}

test "a margin is in the archive's scale" with scenarios {
  stdout = """
    line,label,archived,status,period,low,high,outer_low,outer_high,plus_minus,outer_plus_minus,readings
    1,,51.8,fits,1,50.900,52.700,50.900,52.700,0.900,0.900,11C by 1C/0.1F
    2,,34.25,fits,1,33.125,35.375,33.125,35.375,1.125,1.125,1R by 1R/0.01F
    3,,50.0,fits,1,48.875,51.125,48.875,51.125,1.125,1.125,10C by 1C/0.1F | 8R by 1R/0.01F

    """
  command = "readings - -H 1C/0.1F -H 1R/0.01F --plus-minus"
  with_tool(() => {
    expect run_command(command, input: "51.8\n34.25\n50.0\n") == CommandResult { stdout }
  })
}

test "a margin reaches the farther end of a range that's off center" with scenarios {
  (history, archived, range, margin) = each(
    ("1F/0.1C", "12.2", "11.944,12.500", "0.300"),
    ("1F/0.1C", "-0.6", "-0.834,-0.277", "0.323"),
    ("1F/1C", "12", "11.388,12.500", "0.612"),
    ("0.1C:floor", "12.2", "12.200,12.300", "0.100"),
    ("1C:truncate", "-3", "-4.000,-3.000", "1.000"),
    // These ranges don't hold the archived value at all.
    ("1F:floor/1C:floor", "12", "12.222,13.334", "1.334"),
    ("1F:ceiling/1C:ceiling", "13", "11.666,12.778", "1.334"),
    // These values have more decimal places than their margins.
    ("0.0625C", "12.0625", "12.031,12.094", "0.032"),
    ("0.0015C", "0.0015", "0.000,0.003", "0.002"),
    ("0.000001C", "0.000001", "0.000,0.001", "0.001"),
  )
  with_tool(() => {
    expect run_command("readings - -H {history} --plus-minus", input: archived).stdout
      .contains("\n1,,{archived},fits,1,{range},{range},{margin},{margin},")
  })
}

test "only readings takes --plus-minus" with scenarios {
  command = each("periods - -H 0.1C", "values -H 0.1C")
  with_tool(() => {
    outcome = run_command("{command} --plus-minus", input: "12.2\n")
    expect outcome.exit_code == 2 and outcome.stdout == ""
    expect outcome.stderr.contains("unknown option --plus-minus")
    expect not run_command("{command} --help").stdout.contains("--plus-minus")
    expect run_command("readings --help").stdout.contains("--plus-minus")
  })
}

type Transcribed = number(Tenths) | other(Cell)
type Transcript = List<Transcribed> where it.size <= 12

test "--plus-minus only adds its two columns" (transcript: Transcript) with scenarios {
  lines = transcript.map(line => match line {
    :number(tenths) => "{Degrees.units(tenths * 100_000)}"
    :other(cell) => "{cell.written}"
  })

  input = each("", "temp\n-99.9\n") + lines.join("\n")
  command = "readings - " + each(
    "-H 1F/0.1C -H 0.5C:floor",
    "--histories histories -H 1C --stray-odds 2 --close-odds 1 --change-odds 10",
    "-H 1F/mean3/-0.3C/0.1C --column temp --label temp --missing -99.9",
  )
  with_tool(() => {
    plain = run_command(command, input: input)
    added = run_command("{command} --plus-minus", input: input)
    expect added.exit_code == plain.exit_code and added.stderr == plain.stderr

    rows = csv.rows(added.stdout, ',')
    expect rows.map(row => row[..9] + row[11..]) == csv.rows(plain.stdout, ',')
    for row in rows {
      has_range = row[5] != ""
      expect (row[9] != "") == has_range and (row[10] != "") == has_range
    }
  })
}
