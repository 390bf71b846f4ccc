// The warning about values that are too cold or too hot for weather.

import server/scenarios { CommandResult, run_command, write_file }
import ../main { unfit_warning, with_tool }
import ../scales { Degrees }

fn extremes_warning(count: Int, line: Int, archived: Str) -> Text {
  "detective: explained values below -90 °C or above 60 °C: {count}, "
    + "first on line {line} ({archived}). Declare any gap marker with --missing\n"
}

test "an undeclared gap marker is explained, with a warning" with scenarios {
  stdout = """
    line,label,archived,status,period,low,high,outer_low,outer_high,readings
    2,1871-05-01,12.2,fits,1,12.150,12.250,12.150,12.250,12.2C by 0.1C
    3,1871-05-02,12.8,fits,1,12.750,12.850,12.750,12.850,12.8C by 0.1C
    4,1871-05-03,-99.9,fits,1,-99.950,-99.850,-99.950,-99.850,-99.9C by 0.1C
    5,1871-05-04,-99.9,fits,1,-99.950,-99.850,-99.950,-99.850,-99.9C by 0.1C
    6,1871-05-05,13.3,fits,1,13.250,13.350,13.250,13.350,13.3C by 0.1C

    """
  with_tool(() => {
    write_file(
      "station.csv",
      "date,temp\n1871-05-01,12.2\n1871-05-02,12.8\n1871-05-03,-99.9\n1871-05-04,-99.9\n1871-05-05,13.3\n",
    )
    expect run_command("readings station.csv -H 0.1C")
      == CommandResult { stdout, stderr: extremes_warning(2, 4, "-99.9") }
    expect run_command("readings station.csv -H 0.1C --missing -99.9").stderr == ""
  })
}

test "the warning leaves out the limits themselves and unfit values, even with --column"
    with scenarios {
  stdout = """
    line,label,archived,status,period,low,high,outer_low,outer_high,readings
    2,,-130,fits,1,-130.500,-129.500,-130.500,-129.500,-130F by 1F
    3,,140,fits,1,139.500,140.500,139.500,140.500,140F by 1F
    4,,-9999,unfit: below absolute zero,,,,,,
    5,,141,fits,1,140.500,141.500,140.500,141.500,141F by 1F

    """
  stderr = extremes_warning(1, 5, "141") + unfit_warning(1)
  with_tool(() => {
    expect run_command("readings - -H 1F --column temp", input: "temp\n-130\n140\n-9999\n141\n")
      == CommandResult { stdout, stderr }
  })
}

test "periods warns of an undeclared gap marker, which breaks no tie" with scenarios {
  stdout = """
    Values that fit their period: 6. Strays: 0. Fit no history: 0. Missing: 0.

    Period 1: line 1 to line 6, 6 values
      1C     tied for best  can produce 6 of the values
      1F/1C  tied for best  can produce 6 of the values
      Final digit  0  1  2  3  4  5  6  7  8  9
      Times seen   0  0  1  1  0  0  0  1  0  3
      Never seen: 0 1 4 5 6 8

    """
  with_tool(() => {
    expect run_command(
      "periods - -H 1C -H 1F/1C --close-odds 1",
      input: "22\n27\n-99\n-99\n23\n-99\n",
    ) == CommandResult { stdout, stderr: extremes_warning(3, 3, "-99") }
  })
}

test "a gap marker that's a stray gets the warning too" with scenarios {
  with_tool(() => {
    outcome = run_command("periods - --histories histories", input: "12.2\n".repeat(8) + "-99.9\n")
    expect outcome.stdout.contains("Strays: 1.")
      and outcome.stderr == extremes_warning(1, 9, "-99.9")
  })
}

// -90 °C and 60 °C, as each scale writes them.
table Limits | symbol: Str | coldest: Degrees | hottest: Degrees {
  celsius    | "C"         | -90              | 60
  fahrenheit | "F"         | -130             | 140
  reaumur    | "R"         | -72              | 48
  kelvin     | "K"         | 183.15           | 333.15
}

type Offset = Int where -3 <= it <= 3
type Row = near_coldest(Offset) | near_hottest(Offset) | far_too_hot | declared | impossible
type Rows = List<Row> where it.size <= 6

test "just the explained values beyond the limits are warned of, on any scale" (
  limits: Limits,
  rows: Rows,
) with scenarios {
  // An offset is in millionths of a degree, and the history produces only the even ones.
  var input = "temp\n", beyond = List<(Int, Text)>()
  for at, row in rows {
    (cell, is_counted): (Text, Bool) = match row {
      :near_coldest(offset) => ("{limits.coldest + Degrees.units(offset)}", offset == -2)
      :near_hottest(offset) => ("{limits.hottest + Degrees.units(offset)}", offset == 2)
      :far_too_hot => ("9999.00", true)
      :declared => ("888", false)
      :impossible => ("-9999", false)
    }

    input.add("{cell}\n")
    if is_counted { beyond.push((at + 2, cell)) }
  }

  command = "{each("periods", "readings")} - -H 0.000002{limits.symbol} --missing 888 {each("", "--column temp")}"
  expected = beyond.first().map(((line, cell)) => extremes_warning(beyond.size, line, cell)) else ""
  with_tool(() => {
    outcome = run_command(command.trim(), input: input)
    warnings = outcome.stderr.lines().filter(line => line.contains("--missing"))
    expect outcome.exit_code == 0 and warnings == expected.lines()
  })
}
