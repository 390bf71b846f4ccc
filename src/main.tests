// The helpers that run the real main on a simulated machine, and a test of the example station.
// The other tests of the whole program are in scenes/, by subject.

import csv
import server/scenarios { CommandResult, run_command, write_file }

pub fn with_tool(scene: fn()) {
  files: [(Str, [u8])] = [("histories", "# The usual two\n1F/0.1C  # converted\n\n0.1C\n")]
  scenarios.run(main, autostart: false, files: files, scene)
}

pub fn refusal(message: Str) -> CommandResult {
  CommandResult { exit_code: 1, stderr: "detective: {message}\n" }
}

pub fn expect_refusal(outcome: CommandResult, words: Str) {
  expect outcome.exit_code == 1 and outcome.stdout == ""
  expect outcome.stderr.contains(words)
}

pub fn unfit_warning(count: Int) -> Text {
  "detective: values that fit no history, and are marked unfit: {count}\n"
}

pub fn archived_cells(table_text: Str) -> List<Text> {
  csv.rows(table_text, ',')[1..].map(row => row[2])
}

// The example was made by another program: 45 days in half Reaumur degrees, 60 in whole Fahrenheit
// and 45 in half Celsius, with four values spoiled. So its practice changes at lines 47 and 107.
const station: [u8] = embed "../examples/station.csv"
const common_histories: [u8] = embed "../examples/histories.txt"

test "periods reports the example's three practices, and lists what doesn't fit" with scenarios {
  stdout = """
    Values that fit their period: 146. Strays: 1. Fit no history: 2. Missing: 1.

    Period 1: 1871-01-01 (line 2) to 1871-02-16 (line 48), 46 values
      0.5R/0.1C  best  can produce 46 of the values
      Also possible for some values: 1F/0.1C (2)
      Final digit  0  1  2  3  4  5   6  7  8  9
      Times seen   5  5  0  4  5  8  10  0  4  5
      Never seen: 2 7

    Period 2: 1871-02-17 (line 49) to 1871-04-15 (line 106), 57 values
      It may have begun anywhere from 1871-02-15 (line 47) to 1871-02-17 (line 49).
      1F/0.1C  best  can produce 56 of the values
      Also possible for some values: 0.1C (1), 0.1F/0.1C (1)
      Final digit  0  1  2  3  4  5  6  7   8  9
      Times seen   4  8  7  3  2  0  9  8  11  5
      Never seen: 5 (leaving out 1 value with more decimal places)

    Period 3: 1871-04-16 (line 107) to 1871-05-30 (line 151), 44 values
      0.5C  best  can produce 44 of the values
      Final digit   0  1  2  3  4   5  6  7  8  9
      Times seen   21  0  0  0  0  23  0  0  0  0
      Never seen: 1 2 3 4 6 7 8 9

    Strays, which fit some history but none of their period's:
      1871-03-12 (line 72)  4.3

    Values that fit no history:
      1871-03-22 (line 82)   6.15  no history produces it
      1871-05-11 (line 132)  1?.5  not a number

    """
  with_tool(() => {
    write_file("station", station)
    write_file("common", common_histories)
    expect run_command("periods station --histories common") == CommandResult { stdout }
  })
}
