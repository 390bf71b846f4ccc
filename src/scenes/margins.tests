// `readings --plus-minus`.

import csv
import server/scenarios { CommandResult, run_command, write_file }
import ../helpers { Cell, Tenths }
import ../main { unfit_warning, with_tool }
import ../scales { Degrees }

test "a value in the middle of its range gets half the width as its margin" with scenarios {
  stdout = """
    line,label,archived,status,period,low,high,outer_low,outer_high,plus_minus,outer_plus_minus,readings
    1,,12.2,fits,1,12.150,12.250,12.150,12.250,0.050,0.050,12.2C by 0.1C
    2,,-0.3,fits,1,-0.350,-0.250,-0.350,-0.250,0.050,0.050,-0.3C by 0.1C
    3,,0.0,fits,1,-0.050,0.050,-0.050,0.050,0.050,0.050,0.0C by 0.1C

    """
  command = "readings - -H 0.1C --plus-minus"
  with_tool(() => {
    expect run_command(command, input: "12.2\n-0.3\n0.0\n") == CommandResult { stdout }
  })
}

test "a margin reaches the farther end of a range that's off center" with scenarios {
  (history, archived, range, margin) = each(
    ("1F/0.1C", "12.2", "11.944,12.500", "0.300"),
    ("1F/0.1C", "-0.6", "-0.834,-0.277", "0.323"),
    ("1F/1C", "12", "11.388,12.500", "0.612"),
    ("0.1C:floor", "12.2", "12.200,12.300", "0.100"),
    ("1C:truncate", "-3", "-4.000,-3.000", "1.000"),
    // These ranges don't hold the archived value at all.
    ("1F:floor/1C:floor", "12", "12.222,13.334", "1.334"),
    ("1F:ceiling/1C:ceiling", "13", "11.666,12.778", "1.334"),
    // These values have more decimal places than their margins.
    ("0.0625C", "12.0625", "12.031,12.094", "0.032"),
    ("0.0015C", "0.0015", "0.000,0.003", "0.002"),
    ("0.000001C", "0.000001", "0.000,0.001", "0.001"),
  )
  with_tool(() => {
    expect run_command("readings - -H {history} --plus-minus", input: archived).stdout
      .contains("\n1,,{archived},fits,1,{range},{range},{margin},{margin},")
  })
}

test "a margin is in the archive's scale" with scenarios {
  stdout = """
    line,label,archived,status,period,low,high,outer_low,outer_high,plus_minus,outer_plus_minus,readings
    1,,51.8,fits,1,50.900,52.700,50.900,52.700,0.900,0.900,11C by 1C/0.1F
    2,,34.25,fits,1,33.125,35.375,33.125,35.375,1.125,1.125,1R by 1R/0.01F
    3,,50.0,fits,1,48.875,51.125,48.875,51.125,1.125,1.125,10C by 1C/0.1F | 8R by 1R/0.01F

    """
  command = "readings - -H 1C/0.1F -H 1R/0.01F --plus-minus"
  with_tool(() => {
    expect run_command(command, input: "51.8\n34.25\n50.0\n") == CommandResult { stdout }
  })
}

test "the outer margin is every candidate's" with scenarios {
  stdout = """
    line,label,archived,status,period,low,high,outer_low,outer_high,plus_minus,outer_plus_minus,readings
    1,,10.1,fits,1,10.050,10.150,10.050,10.150,0.050,0.050,10.1C by 0.1C
    2,,12.0,fits,1,11.950,12.050,11.500,12.500,0.050,0.500,12.0C by 0.1C
    3,,11.3,fits,1,11.250,11.350,11.250,11.350,0.050,0.050,11.3C by 0.1C
    4,,12.5,fits,1,12.450,12.550,12.250,12.750,0.050,0.250,12.5C by 0.1C
    5,,9.8,fits,1,9.750,9.850,9.750,9.850,0.050,0.050,9.8C by 0.1C

    """
  command = "readings - -H 0.1C -H 0.5C -H 1C --plus-minus"
  with_tool(() => {
    expect run_command(command, input: "10.1\n12.0\n11.3\n12.5\n9.8\n") == CommandResult { stdout }
  })
}

test "a stray gets margins too" with scenarios {
  stdout = """
    line,label,archived,status,period,low,high,outer_low,outer_high,plus_minus,outer_plus_minus,readings
    1,,10,fits,1,9.500,10.500,9.500,10.500,0.500,0.500,10C by 1C
    2,,12,fits,1,11.500,12.500,11.500,12.500,0.500,0.500,12C by 1C
    3,,11,fits,1,10.500,11.500,10.500,11.500,0.500,0.500,11C by 1C
    4,,13,fits,1,12.500,13.500,12.500,13.500,0.500,0.500,13C by 1C
    5,,12.3,stray,1,12.250,12.350,12.250,12.350,0.050,0.050,12.3C by 0.1C
    6,,14,fits,1,13.500,14.500,13.500,14.500,0.500,0.500,14C by 1C
    7,,9,fits,1,8.500,9.500,8.500,9.500,0.500,0.500,9C by 1C
    8,,8,fits,1,7.500,8.500,7.500,8.500,0.500,0.500,8C by 1C
    9,,11,fits,1,10.500,11.500,10.500,11.500,0.500,0.500,11C by 1C

    """
  command = "readings - -H 1C -H 0.1C --plus-minus"
  with_tool(() => {
    expect run_command(command, input: "10\n12\n11\n13\n12.3\n14\n9\n8\n11\n")
      == CommandResult { stdout }
  })
}

test "means and corrections get margins" with scenarios {
  stdout = """
    line,label,archived,status,period,low,high,outer_low,outer_high,plus_minus,outer_plus_minus,readings
    1,,12.5,fits,1,12.222,12.778,12.222,12.778,0.278,0.278,54.5F by 0.5F/0.1C | 54F by 1F/+0.5F/0.1C | sum 109F by 1F/mean2/0.1C
    2,,7.5,fits,1,7.222,7.778,7.222,7.778,0.278,0.278,45.5F by 0.5F/0.1C | 45F by 1F/+0.5F/0.1C | sum 91F by 1F/mean2/0.1C
    3,,-2.5,fits,1,-2.778,-2.222,-2.778,-2.222,0.278,0.278,27.5F by 0.5F/0.1C | 27F by 1F/+0.5F/0.1C | sum 55F by 1F/mean2/0.1C

    """
  command = "readings - -H 1F/mean2/0.1C -H 0.5F/0.1C -H 1F/+0.5F/0.1C --plus-minus"
  with_tool(() => {
    expect run_command(command, input: "12.5\n7.5\n-2.5\n") == CommandResult { stdout }
  })
}

test "missing and unfit values have no margins" with scenarios {
  stdout = """
    line,label,archived,status,period,low,high,outer_low,outer_high,plus_minus,outer_plus_minus,readings
    2,1871-05-01,10.0,fits,1,9.722,10.278,9.722,10.278,0.278,0.278,50F by 1F/0.1C
    3,1871-05-02,-99.9,missing,,,,,,,,
    4,1871-05-03,15.0,fits,1,14.722,15.278,14.722,15.278,0.278,0.278,59F by 1F/0.1C
    5,1871-05-04,12.3,unfit: no history produces it,,,,,,,,
    6,1871-05-05,1?.5,unfit: not a number,,,,,,,,
    7,1871-05-06,-5.0,fits,1,-5.278,-4.722,-5.278,-4.722,0.278,0.278,23F by 1F/0.1C

    """
  series = """
    date,temp
    1871-05-01,10.0
    1871-05-02,-99.9
    1871-05-03,15.0
    1871-05-04,12.3
    1871-05-05,1?.5
    1871-05-06,-5.0

    """
  stderr = unfit_warning(2)
  with_tool(() => {
    write_file("station.csv", series)
    expect run_command("readings station.csv -H 1F/0.1C --missing=-99.9 --plus-minus")
      == CommandResult { stdout, stderr }
  })
}

test "only readings takes --plus-minus" with scenarios {
  command = each("periods - -H 0.1C", "values -H 0.1C")
  with_tool(() => {
    outcome = run_command("{command} --plus-minus", input: "12.2\n")
    expect outcome.exit_code == 2 and outcome.stdout == ""
    expect outcome.stderr.contains("unknown option --plus-minus")
    expect not run_command("{command} --help").stdout.contains("--plus-minus")
    expect run_command("readings --help").stdout.contains("--plus-minus")
  })
}

type Transcribed = number(Tenths) | other(Cell)
type Transcript = List<Transcribed> where it.size <= 12

test "--plus-minus only adds its two columns" (transcript: Transcript) with scenarios {
  lines = transcript.map(line => match line {
    :number(tenths) => "{Degrees.units(tenths * 100_000)}"
    :other(cell) => "{cell.written}"
  })

  input = each("", "temp\n-99.9\n") + lines.join("\n")
  command = "readings - " + each(
    "-H 1F/0.1C -H 0.5C:floor",
    "--histories histories -H 1C --stray-odds 2 --close-odds 1 --change-odds 10",
    "-H 1F/mean3/-0.3C/0.1C --column temp --label temp --missing -99.9",
  )
  with_tool(() => {
    plain = run_command(command, input: input)
    added = run_command("{command} --plus-minus", input: input)
    expect added.exit_code == plain.exit_code and added.stderr == plain.stderr

    rows = csv.rows(added.stdout, ',')
    expect rows.map(row => row[..9] + row[11..]) == csv.rows(plain.stdout, ',')
    for row in rows {
      has_range = row[5] != ""
      expect (row[9] != "") == has_range and (row[10] != "") == has_range
    }
  })
}
