// The `values` command.

import server/scenarios { CommandResult, run_command }
import ../main { with_tool }

test "values lists what each history can produce" with scenarios {
  stdout = """
    0.5R/1C:truncate
          0.0C  from -0.5R to 0.5R
      Final digits that never appear: 1 2 3 4 5 6 7 8 9

    1F/0.1C
         -0.6C  from 31F
          0.0C  from 32F
          0.6C  from 33F
      Final digits that never appear: 1 2 3 4 5 7 8 9

    """
  with_tool(() => {
    expect run_command("values -H 1F/0.1C -H 0.5R/1C:truncate --from -0.6 --to 0.9")
      == CommandResult { stdout }
  })
}

test "values lists the sums behind a mean" with scenarios {
  stdout = """
    0.1C/mean2/0.1C:half-even
         10.0C  from sum 19.9C to 20.1C
         10.1C  from sum 20.2C
         10.2C  from sum 20.3C to 20.5C
         10.3C  from sum 20.6C
         10.4C  from sum 20.7C to 20.9C
         10.5C  from sum 21.0C
         10.6C  from sum 21.1C to 21.3C
      Final digits that never appear: 7 8 9

    1F/mean3/0.1C
         10.0C  from sum 150F
         10.2C  from sum 151F
         10.4C  from sum 152F
         10.6C  from sum 153F
      Final digits that never appear: 1 3 5 7 8 9

    """
  command = "values -H 1F/mean3/0.1C -H 0.1C/mean2/0.1C:half-even --from 10 --to 10.6"
  with_tool(() => { expect run_command(command) == CommandResult { stdout } })
}

test "values doesn't stop at absolute zero" with scenarios {
  with_tool(() => {
    expect run_command("values -H 1K --from -1 --to 0").stdout.contains("-1K  from -1K")
  })
}
