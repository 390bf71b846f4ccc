// Reading a series: its columns, its header and its quotation marks.

import csv
import server/scenarios { CommandResult, run_command, write_file }
import ../helpers { Cell }
import ../main { archived_cells, refusal, with_tool }

type Cells = List<Cell> where it.size <= 12

test "each line of a list reaches the output as it was written" (cells: Cells) with scenarios {
  input = cells.map(cell => "{cell.written}\n").join("")
  var rows = List<Text>(), unfit = List<Text>()
  for at, cell in cells {
    rows.push("{at + 1}  {cell.written} {cell.status}")
    if cell.status.strip_prefix("unfit: ") is some(reason) {
      unfit.push("line {at + 1} {cell.written} {reason}")
    }
  }

  with_tool(() => {
    table_text = run_command("readings - -H 1F/0.1C", input: input).stdout
    expect csv.rows(table_text, ',')[1..].map(row => row[..4].join(" ")) == rows

    report = run_command("periods - -H 1F/0.1C", input: input).stdout
    (_, listed) = report.cut_text("Values that fit no history:\n")
    expect (listed else "").lines().map(line => line.words().list().join(" ")) == unfit
  })
}

test "the options choose the columns and the missing values" with scenarios {
  with_tool(() => {
    write_file("wide", "y;m;min;max\n1850;1;-99,9;4\n")
    expect run_command(
      "readings wide -H 1C --column min --label y --label m --missing -99.9"
    ).stdout.ends_with("\n2,1850 1,\"-99,9\",missing,,,,,,\n")
  })
}

test "a wide table is read with its decimal commas, its labels and its gap marker" with scenarios {
  stdout = """
    line,label,archived,status,period,low,high,outer_low,outer_high,readings
    2,1871 1,"\u{2212}3,3",fits,1,-3.612,-3.055,-3.612,-3.055,26F by 1F/0.1C
    3,1871 2,-99.90,missing,,,,,,
    4,1871 3,"12,20",fits,1,11.944,12.500,11.944,12.500,54F by 1F/0.1C

    """
  command =
    "readings station.csv -H 1F/0.1C --column min --label Jahr --label Monat --missing=-99,9"
  with_tool(() => {
    write_file(
      "station.csv",
      "Jahr;Monat;min;max\r\n1871;1;\u{2212}3,3;4,4\r\n1871;2;-99.90;5,0\r\n1871;3;12,20;15,0\r\n",
    )
    expect run_command(command) == CommandResult { stdout }
  })
}

test "a header that may be a value is never skipped without a word" with scenarios {
  (input, name) = each(
    ("illegible\n12.2\n", "illegible"),
    ("Jan,lO.2\nFeb,12.2\n", "lO.2"),
    ("Jan,illegible\nFeb,12.2\n", "illegible"),
    ("Jan 1,illegible\n2,12.2\n", "illegible"),
  )
  command = "{each("periods", "readings")} - -H 1F/0.1C"
  with_tool(() => {
    guessed = run_command(command, input: input)
    expect guessed.stderr == "detective: line 1 was taken for a header, and not a value: {name}\n"
    expect run_command("{command} --column {name}", input: input)
      == CommandResult { stdout: guessed.stdout }
  })
}

test "a first row with no digit is a header, if the rows below it are dated" with scenarios {
  with_tool(() => {
    outcome = run_command("readings - -H 1C", input: "undated,illegible\n1871-01-01,12\n")
    expect outcome.stderr == "" and archived_cells(outcome.stdout) == ["12"]
  })
}

test "two ditto marks don't swallow the row between them" with scenarios {
  input = "day,temp,sky\n1,12.2,fog\n2,12.8,\"\n3,13.3,\"\n4,13.9,rain\n"
  with_tool(() => {
    expect run_command("readings - -H 1F/0.1C --column temp", input: input)
      == refusal("-: line 3 has a lone quotation mark, which would join it to later lines")
  })
}

table Remark | written: Str {
  word       | "fog"
  quoted     | "\"fog, rain\""
  ditto      | "\""
  opened     | "\"fog"
  closed     | "rain\""
}

type Remarks = List<Remark> where it.size <= 5

test "no line is lost without a word, whatever its quotation marks" (remarks: Remarks)
    with scenarios {
  row = each("#,12.2,-", "1,#,-", "1,12.2,#")
  lines = remarks.map(remark => row.replace("#", remark.written))
  with_tool(() => {
    outcome = run_command("readings - -H 0.1C --column t", input: "day,t,sky\n{lines.join("\n")}")
    is_complete = outcome.exit_code == 0 and archived_cells(outcome.stdout).size == lines.size
    expect is_complete or outcome.stderr.contains("quot")
    expect is_complete or remarks.any(remark => remark is :ditto | :opened | :closed)
  })
}

test "an unusable series is refused" with scenarios {
  with_tool(() => {
    write_file("wide", "a,b,c\n")
    write_file("latin", [0xb0])
    expect run_command("readings wide -H 1C")
      == refusal("wide: there are more than two columns, so name the values' with --column")
    expect run_command("readings - -H 1C", input: "Jan,l2.2\nFeb,12.2\n")
      == refusal("-: the first line has to name the columns. If it does, give --column")
    expect run_command("readings latin -H 1C") == refusal("latin: the text isn't UTF-8")
    expect run_command("readings - -H 1C", input: "t\n\"1\n").exit_code == 1
    expect run_command("readings absent -H 1C").exit_code == 2
    expect run_command("readings wide -H 1C --close-odds 0").exit_code == 2
  })
}
