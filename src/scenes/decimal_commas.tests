// What a user is told when commas may be decimal commas.

import server/scenarios { CommandResult, run_command }
import ../helpers { Tenths, written }
import ../main { archived_cells, expect_refusal, refusal, with_tool }

type FewTenths = List<Tenths> where 1 <= it.size <= 4

type FewWhole = List<u8> where it.size <= 4

test "a comma in a heading doesn't split the values at their decimal commas" with scenarios {
  with_tool(() => {
    expect run_command(
      "readings - -H 0.1C",
      input: "Datum|Temperatur, °C\n1871-01-01|12,2\n",
    ).stdout.contains("\n2,1871-01-01,\"12,2\",fits,")
    expect run_command("readings - -H 0.1C", input: "Temperatur, °C\n12,2\n12,8\n") == refusal(
      "-: the commas look like decimal commas, so write points. If they separate columns, give --column"
    )
  })
}

test "a table's values come out whole, whatever commas it has" (values: FewTenths) with scenarios {
  separator = each(";", "\t", "|")
  (label_heading, label) = each(("Jahr", "1871"), ("Tag, Zeit", "1871-01-01, 07:00"))
  heading = each("Temp", "Temp, °C", "Temp, °C, Mittel")
  cells = written(values, each(".", ","))
  input = "{label_heading}{separator}{heading}\n"
    + cells.map(cell => "{label}{separator}{cell}\n").join("")
  with_tool(() => {
    outcome = run_command("readings - -H 0.1C", input: input)
    expect outcome.stderr == "" and archived_cells(outcome.stdout) == cells
  })
}

test "a table isn't split at its decimal commas because one line is unlike the rest"
    with scenarios {
  input = each(
    "Wien, Hohe Warte\n1871-01-01;12,2\n1871-01-02;-3,3\n",
    "Datum;Temperatur, °C\n1871-01-01;12,2\n1871-01-02;-3,3\nQuelle: Jahrbuch, Wien\n",
    "Datum;Temperatur, °C\n1871-01-01;12,2\n1871-01-02 -3,3\n1871-01-03;10,6\n",
    "|Temperatur, °C\n1871-01-01|12,2\n1871-01-02|-3,3\n",
    "|Temperatur, °C\n1871-01-01| 12,2 \n1871-01-02| -3,3 \n",
  )
  command = "{each("periods", "readings")} - -H 0.1C"
  with_tool(() => expect_refusal(run_command(command, input: input), "decimal commas"))
}

test "the lines inside a quoted label aren't rows with decimal commas" with scenarios {
  label = "\"Jan 1\nb;1,2\nc;3,4\nd;5,6\ne\""
  stdout = """
    line,label,archived,status,period,low,high,outer_low,outer_high,readings
    2,{label},7.0,fits,1,6.950,7.050,6.950,7.050,7.0C by 0.1C

    """
  stderr = "detective: quotation marks join line 2 to later lines, as one row\n"
  with_tool(() => {
    expect run_command("readings - -H 0.1C", input: "day,temp\n{label},7.0\n")
      == CommandResult { stdout, stderr }
  })
}

test "a list is never split at its decimal commas without a word" (values: FewTenths)
    with scenarios {
  heading = each("", "Temp\n", "Temp, °C\n", "Temp,C\n", "Temp (Wien,Stadt)\n")
  label = each("", "1871-01-01 ")
  lines = written(values, ",").map(cell => "{label}{cell}")
  with_tool(() => {
    outcome = run_command("readings - -H 0.1C", input: heading + lines.join("\n"))
    expect outcome.stderr != "" or archived_cells(outcome.stdout) == lines
  })
}

test "a space after each value doesn't hide its decimal comma" with scenarios {
  stdout = """
    line,label,archived,status,period,low,high,outer_low,outer_high,readings
    2,12,2 ,fits,1,1.950,2.050,1.950,2.050,2.0C by 0.1C
    3,-3,3 ,fits,1,2.950,3.050,2.950,3.050,3.0C by 0.1C

    """
  stderr = "detective: the commas were taken to separate columns, and not for decimal commas\n"
  command = "readings - -H 0.1C"
  with_tool(() => {
    expect_refusal(run_command(command, input: "Temperatur, °C\n12,2 \n-3,3 \n"), "decimal commas")
    expect run_command(command, input: "Temp,°C\n12,2 \n-3,3 \n")
      == CommandResult { stdout, stderr }
  })
}

test "a table's rows and a list's are counted together, across an empty line" with scenarios {
  input = "Temp, °C\n1871-01-01;12,2\n\n1871-01-02 -3,3\n"
  with_tool(() => expect_refusal(run_command("readings - -H 0.1C", input: input), "decimal commas"))
}

test "commas aren't doubted if just half of the rows could be one number" with scenarios {
  stdout = """
    line,label,archived,status,period,low,high,outer_low,outer_high,readings
    2,1871,54,fits,1,53.750,54.250,53.750,54.250,54.0F by 0.5F
    3,1872,55.5,fits,1,55.250,55.750,55.250,55.750,55.5F by 0.5F

    """
  with_tool(() => {
    expect run_command("readings - -H 0.5F", input: "year, temp\n1871,54\n1872,55.5\n")
      == CommandResult { stdout }
  })
}

test "a list that's refused for its decimal commas is told so" with scenarios {
  (input, message) = each(
    ("12,2\n12,8\n", "the first line has to name the columns. If it does, give --column"),
    ("temp\n12,2\n12,8\n", "line 2 doesn't have as many cells as the first line"),
  )
  with_tool(() => {
    expect run_command("readings - -H 0.1C", input: input)
      == refusal("-: {message}. If the commas are decimal commas, write points")
  })
}

test "a refused list is told of decimal commas just when most of its rows have them" (
  values: FewTenths,
  whole: FewWhole,
) with scenarios {
  (heading, options) =
    each(("", ""), ("Temp\n", ""), ("Temp\n", " --column Temp"), ("Temp, °C, Wien\n", ""))
  padding = each("", " ")
  rows = (written(values, ",") + whole.map(degrees => "{degrees}")).sorted()
  input = heading + rows.map(row => "{padding}{row}{padding}\n\n").join("")
  with_tool(() => {
    outcome = run_command("readings - -H 0.1C{options}", input: input)
    expect outcome.exit_code == 1 and outcome.stdout == ""
    expect outcome.stderr.contains("decimal commas") == (values.size > whole.size)
  })
}
