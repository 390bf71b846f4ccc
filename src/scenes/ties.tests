// Which histories tie, and which are told apart by how often values appear.

import server/scenarios { CommandResult, run_command }
import ../main { with_tool }

test "an exact tie is reported, however small the close odds" with scenarios {
  // Three whole values are 8 to 1 for 1C, and the stray is 8 to 1 against it.
  command = "periods - -H 1C -H 0.5C --stray-odds 8 --close-odds 1"
  with_tool(() => {
    expect run_command(command, input: "10\n11\n12\n12.5\n").stdout.count("tied for best") == 2
  })
}

test "morning and afternoon peaks don't decide between 1C and 1F/1C" with scenarios {
  input = "22\n27\n23\n28\n21\n27\n22\n26\n".repeat(6)
  stdout = """
    Values that fit their period: 48. Strays: 0. Fit no history: 0. Missing: 0.

    Period 1: line 1 to line 48, 48 values
      1C     tied for best  can produce 48 of the values
      1F/1C  tied for best  can produce 48 of the values
      Final digit  0  1   2  3  4  5  6   7  8  9
      Times seen   0  6  12  6  0  0  6  12  6  0
      Never seen: 0 4 5 9

    """
  with_tool(() => {
    expect run_command("periods - -H 1C -H 1F/1C", input: input) == CommandResult { stdout }
  })
}

test "peaks that move aren't a change of practice" with scenarios {
  input = "20\n25\n".repeat(4) + "22\n27\n".repeat(12)
  stdout = """
    Values that fit their period: 32. Strays: 0. Fit no history: 0. Missing: 0.

    Period 1: line 1 to line 32, 32 values
      1C     tied for best  can produce 32 of the values
      1F/1C  tied for best  can produce 32 of the values
      Final digit  0  1   2  3  4  5  6   7  8  9
      Times seen   4  0  12  0  0  4  0  12  0  0
      Never seen: 1 3 4 6 8 9

    """
  with_tool(() => {
    expect run_command("periods - -H 1F/1C -H 1C --change-odds 10", input: input)
      == CommandResult { stdout }
  })
}

test "favored degrees don't decide between 1F and 0.5C/1F" with scenarios {
  stdout = """
    line,label,archived,status,period,low,high,outer_low,outer_high,readings
    1,,41,fits,1,40.500,41.500,40.500,41.500,5.0C by 0.5C/1F | 41F by 1F
    2,,50,fits,1,49.500,50.500,49.500,50.500,10.0C by 0.5C/1F | 50F by 1F
    3,,59,fits,1,58.500,59.500,58.500,59.500,15.0C by 0.5C/1F | 59F by 1F
    4,,68,fits,1,67.500,68.500,67.500,68.500,20.0C by 0.5C/1F | 68F by 1F

    """
  with_tool(() => {
    expect run_command("readings - -H 1F -H 0.5C/1F --close-odds 1", input: "41\n50\n59\n68\n")
      == CommandResult { stdout }
  })
}

test "half-even steps that never meet a half tie with the usual ones" with scenarios {
  stdout = """
    Values that fit their period: 4. Strays: 0. Fit no history: 0. Missing: 0.

    Period 1: line 1 to line 4, 4 values
      0.2F/0.2C            tied for best  can produce 4 of the values
      0.2F/0.2C:half-even  tied for best  can produce 4 of the values
      0.2F:half-even/0.2C  tied for best  can produce 4 of the values
      Final digit  0  1  2  3  4  5  6  7  8  9
      Times seen   0  0  1  0  1  0  1  0  1  0
      Never seen: 0 1 3 5 7 9

    """
  command = "periods - -H 0.2F:half-even/0.2C -H 0.2F/0.2C:half-even -H 0.2F/0.2C"
  with_tool(() => {
    expect run_command(command, input: "10.2\n12.4\n14.6\n16.8\n") == CommandResult { stdout }
  })
}

test "frequencies tell 0.1C from 0.1F/0.1C" with scenarios {
  input = "10.0\n11.5\n13.0\n14.5\n9.5\n12.0\n8.0\n15.5\n"
  stdout = """
    Values that fit their period: 8. Strays: 0. Fit no history: 0. Missing: 0.

    Period 1: line 1 to line 8, 8 values
      0.1C  best  can produce 8 of the values
      Final digit  0  1  2  3  4  5  6  7  8  9
      Times seen   4  0  0  0  0  4  0  0  0  0
      Never seen: 1 2 3 4 6 7 8 9

    """
  with_tool(() => {
    expect run_command("periods - -H 0.1C -H 0.1F/0.1C", input: input) == CommandResult { stdout }
  })
}

test "frequencies count for a pattern of exactly one Celsius degree" with scenarios {
  stdout = """
    Values that fit their period: 4. Strays: 0. Fit no history: 0. Missing: 0.

    Period 1: line 1 to line 4, 4 values
      0.2C/0.5C  best             can produce 4 of the values
      0.5C       2.1 to 1 behind  can produce 4 of the values
      Final digit  0  1  2  3  4  5  6  7  8  9
      Times seen   4  0  0  0  0  0  0  0  0  0
      Never seen: 1 2 3 4 5 6 7 8 9

    """
  with_tool(() => {
    expect run_command("periods - -H 0.5C -H 0.2C/0.5C", input: "10\n12\n14\n16\n")
      == CommandResult { stdout }
  })
}

test "periods weighs a mean as a finer step" with scenarios {
  stdout = """
    Values that fit their period: 4. Strays: 0. Fit no history: 0. Missing: 0.

    Period 1: line 1 to line 4, 4 values
      1F/mean3/0.1C    best              can produce 4 of the values
      0.1C             11.8 to 1 behind  can produce 4 of the values
      0.1C/mean3/0.1C  11.8 to 1 behind  can produce 4 of the values
      Final digit  0  1  2  3  4  5  6  7  8  9
      Times seen   0  1  1  0  1  0  1  0  0  0
      Never seen: 0 3 5 7 8 9

    """
  command = "periods - -H 0.1C -H 1F/mean3/0.1C -H 0.1C/mean3/0.1C"
  with_tool(() => {
    expect run_command(command, input: "10.2\n12.4\n-3.1\n7.6\n") == CommandResult { stdout }
  })
}

test "frequencies count for a fine mean, though its pattern is long" with scenarios {
  stdout = """
    Values that fit their period: 5. Strays: 0. Fit no history: 0. Missing: 0.

    Period 1: line 1 to line 5, 5 values
      0.5F/mean3/0.1C  best             can produce 5 of the values
      0.1F/mean3/0.1C  7.7 to 1 behind  can produce 5 of the values
      Final digit  0  1  2  3  4  5  6  7  8  9
      Times seen   0  1  1  0  1  0  1  0  0  1
      Never seen: 0 3 5 7 8

    """
  command = "periods - -H 0.5F/mean3/0.1C -H 0.1F/mean3/0.1C"
  with_tool(() => {
    expect run_command(command, input: "10.6\n11.9\n13.1\n14.4\n12.2\n") == CommandResult { stdout }
  })
}

test "a fine mean's frequencies don't count if the middle half spans under 1 °C" with scenarios {
  stdout = """
    Values that fit their period: 4. Strays: 0. Fit no history: 0. Missing: 0.

    Period 1: line 1 to line 4, 4 values
      0.1C             tied for best  can produce 4 of the values
      0.5F/mean3/0.1C  tied for best  can produce 4 of the values
      Final digit  0  1  2  3  4  5  6  7  8  9
      Times seen   1  1  0  0  0  0  1  0  0  1
      Never seen: 2 3 4 5 7 8

    """
  command = "periods - -H 0.5F/mean3/0.1C -H 0.1C"
  with_tool(() => {
    expect run_command(command, input: "10.6\n11.0\n11.9\n13.1\n") == CommandResult { stdout }
  })
}
