// Giving the candidate histories, in options and in files.

import server/scenarios { CommandResult, run_command, write_file }
import ../main { expect_refusal, refusal, with_tool }

test "histories come from a file too" with scenarios {
  with_tool(() => {
    listing = run_command("values --histories histories").stdout
    expect listing.contains("appear: none\n\n1F/0.1C\n") and listing.ends_with("appear: 5\n")
  })
}

test "means and corrections come from a file too" with scenarios {
  with_tool(() => {
    write_file("daily", "1F/mean3/-1F/0.1C  # the thermometer read high\n")
    expect run_command("values --histories daily").stdout.contains("10.0C  from sum 153F\n")
  })
}

test "a second file of histories adds to the first" with scenarios {
  with_tool(() => {
    write_file("more", "1C\n")
    report = run_command("periods - --histories histories --histories more", input: "12.2").stdout
    expect report.contains("1F/0.1C  best")
  })
}

test "a history that's in a file and in an option counts once" with scenarios {
  stdout = """
    Values that fit their period: 6. Strays: 0. Fit no history: 0. Missing: 0.

    Period 1: line 1 to line 6, 6 values
      0.5C/1C:half-even  tied for best  can produce 6 of the values
      1C                 tied for best  can produce 6 of the values
      Final digit  0  1  2  3  4  5  6  7  8  9
      Times seen   2  0  1  0  1  0  1  0  1  0
      Never seen: 1 3 5 7 9

    """
  command = "periods - --histories histories.txt -H 1.0C"
  with_tool(() => {
    write_file("histories.txt", "# Whole degrees\r\n1C\r\n\r\n0.5C/1C:half-even  # from halves\r\n")
    expect run_command(command, input: "10\n12\n14\n16\n18\n20\n") == CommandResult { stdout }
  })
}

type InFiles = List<Bool> where 1 <= it.size <= 5

test "every history is a candidate, however it's given" (in_files: InFiles) with scenarios {
  with_tool(() => {
    var command = "values", given = List<Text>()
    for at, is_in_file in in_files {
      history = "{at + 1}C"
      given.push(history)
      write_file("file{at}", history)
      command.add(if is_in_file { " --histories file{at}" } else { " -H {history}" })
    }

    headings = run_command(command).stdout
      .lines()
      .filter(line => line.ends_with("C") and not line.starts_with(" "))
    expect headings.join(" ") == given.join(" ")
  })
}

test "a file of histories with a lone CR is refused, even if that's in a comment" with scenarios {
  with_tool(() => {
    write_file("mac", "0.1C # tenths\r1F/0.1C # Fahrenheit\r")
    expect_refusal(run_command("readings - --histories mac", input: "12.2\n"), "LF or CRLF")
  })
}

table Ending | text: Str | is_allowed: Bool {
  lf         | "\n"      | true
  crlf       | "\r\n"    | true
  blank_line | "\n \r\n" | true
  cr         | "\r"      | false
  doubled_cr | "\r\r\n"  | false
  reversed   | "\n\r"    | false
}

type HistoryLine { has_comment: Bool, ending: Ending }
type HistoryLines = List<HistoryLine> where 1 <= it.size <= 5

test "every history in a file is a candidate, or the file is refused" (lines: HistoryLines)
    with scenarios {
  var text = each("", "\u{feff}"), options = ""
  for at, line in lines {
    comment = if line.has_comment { " # whole degrees" } else { "" }
    text.add("{at + 1}C{comment}{line.ending.text}")
    options.add(" -H {at + 1}C")
  }

  with_tool(() => {
    write_file("given", text)
    outcome = run_command("values --histories given")
    if lines.all(line => line.ending.is_allowed) {
      expect outcome == CommandResult { stdout: run_command("values{options}").stdout }
    } else {
      expect_refusal(outcome, "LF or CRLF")
    }
  })
}

test "unusable histories are refused" with scenarios {
  with_tool(() => {
    write_file("bad", "1C\n\n1X\n")
    expect run_command("values --histories bad")
      == refusal("bad: line 3: 1X: each step is a size and then C, F, R or K, as in 1F/0.1C")
    expect run_command("values") == refusal("there are no histories: give --history or --histories")
    expect run_command("values -H 1F -H 1C")
      == refusal("every history has to end in the same scale, which is the archive's")
    expect run_command("values --histories absent").exit_code == 2
    expect run_command("values -H 1C --from 2 --to 1").exit_code == 2
  })
}

test "a history with a mean or a correction out of place is refused" with scenarios {
  with_tool(() => {
    expect run_command("readings - -H 0.1C -H 1F/0.1C/+0.3C", input: "12.2\n")
      == refusal("--history: \"1F/0.1C/+0.3C\": a history has to end with a step that rounds")
    expect run_command("readings - -H 0.1C -H 1F/0.1C/mean2/0.1C", input: "12.2\n") == refusal(
      "--history: 1F/0.1C/mean2/0.1C: a history has at most one mean, straight after its first step"
    )
    expect run_command("values -H -0.3C/0.1C")
      == refusal("--history: -0.3C/0.1C: a history has to begin with a step that rounds")
  })
}
