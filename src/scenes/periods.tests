// The `periods` command: where it divides a series, and what it lists.

import server/scenarios { CommandResult, run_command }
import ../main { with_tool }

test "a change may lie anywhere among the values that fit both of its periods" with scenarios {
  input = "12.2\n12.8\n13.3\n10.0\n15.0\n12.5\n13.5\n14.5\n"
  stdout = """
    Values that fit their period: 8. Strays: 0. Fit no history: 0. Missing: 0.

    Period 1: line 1 to line 5, 5 values
      1F/0.1C  best  can produce 5 of the values
      Also possible for some values: 0.5C (2)
      Final digit  0  1  2  3  4  5  6  7  8  9
      Times seen   2  0  1  1  0  0  0  0  1  0
      Never seen: 1 4 5 6 7 9

    Period 2: line 6 to line 8, 3 values
      It may have begun anywhere from line 4 to line 6.
      0.5C  best  can produce 3 of the values
      Final digit  0  1  2  3  4  5  6  7  8  9
      Times seen   0  0  0  0  0  3  0  0  0  0
      Never seen: 0 1 2 3 4 6 7 8 9

    """
  with_tool(() => {
    expect run_command("periods - -H 1F/0.1C -H 0.5C", input: input) == CommandResult { stdout }
  })
}

test "a correction that begins partway is a change of practice" with scenarios {
  stdout = """
    Values that fit their period: 8. Strays: 0. Fit no history: 0. Missing: 0.

    Period 1: line 1 to line 4, 4 values
      1F/0.1C  best  can produce 4 of the values
      Final digit  0  1  2  3  4  5  6  7  8  9
      Times seen   0  1  1  1  0  0  0  0  1  0
      Never seen: 0 4 5 6 7 9

    Period 2: line 5 to line 8, 4 values
      1F/0.1C/-0.3C/0.1C  best  can produce 4 of the values
      Final digit  0  1  2  3  4  5  6  7  8  9
      Times seen   1  0  0  0  0  1  0  0  1  1
      Never seen: 1 2 3 4 6 7

    """
  command = "periods - -H 1F/0.1C -H 1F/0.1C/-0.3C/0.1C"
  with_tool(() => {
    expect run_command(command, input: "12.2\n12.8\n13.3\n11.1\n12.5\n13.0\n11.9\n10.8\n")
      == CommandResult { stdout }
  })
}

test "each of the odds has its own effect" with scenarios {
  // Each 12.2 is 5.6 to 1 for 1F/0.1C, which can't produce 12.3.
  input = "12.2\n".repeat(8) + "12.3\n"
  (options, expected) = each(
    ("", ["1F/0.1C  best", "Strays: 1."]),
    ("--change-odds 10", ["Period 2: line 9", "Strays: 0."]),
    ("--stray-odds 10000000 --change-odds 100000000", ["  0.1C     best", "Strays: 0."]),
    ("--close-odds 1000", ["1F/0.1C  best", "to 1 behind"]),
  )
  with_tool(() => {
    report = run_command("periods - --histories histories {options}".trim(), input: input).stdout
    for text in expected { expect report.contains(text) }
    expect report.contains("Period 2") == (options == "--change-odds 10")
  })
}

test "periods gives each unfit value's reason, and warns if there are many" with scenarios {
  input = "10.0\n10.5\n10.55\n-9999\nl2.2\nNA\n10.6\n"
  stdout = """
    Values that fit their period: 2. Strays: 0. Fit no history: 4. Missing: 1.

    Period 1: line 1 to line 7, 2 values
      1F/0.1C  best  can produce 2 of the values
      Final digit  0  1  2  3  4  5  6  7  8  9
      Times seen   1  0  0  0  0  1  1  0  0  0
      Never seen: 1 2 3 4 7 8 9 (leaving out 1 value with more decimal places)
      Warning: this stretch also has 4 values that no history fits, so the true history may not be a candidate.

    Values that fit no history:
      line 2  10.5   no history produces it
      line 3  10.55  no history produces it
      line 4  -9999  below absolute zero
      line 5  l2.2   not a number

    """
  with_tool(() => {
    expect run_command("periods - -H 1F/0.1C", input: input) == CommandResult { stdout }
  })
}
