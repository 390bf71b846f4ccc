// These tests run the real main on a simulated machine.
import server/scenarios { CommandResult, run_command, write_file }

fn with_tool(scene: fn()) {
  files: [(Str, [u8])] = [("histories", "# The usual two\n1F/0.1C  # converted\n\n0.1C\n")]
  scenarios.run(main, autostart: false, files: files, scene)
}

fn refusal(message: Str) -> CommandResult {
  CommandResult { exit_code: 1, stderr: "detective: {message}\n" }
}

test "values lists what each history can produce" with scenarios {
  stdout = """
    0.5R/1C:truncate
          0.0C  from -0.5R to 0.5R
      Final digits that never appear: 1 2 3 4 5 6 7 8 9

    1F/0.1C
         -0.6C  from 31F
          0.0C  from 32F
          0.6C  from 33F
      Final digits that never appear: 1 2 3 4 5 7 8 9

    """
  with_tool(() => {
    expect run_command("values -H 1F/0.1C -H 0.5R/1C:truncate --from -0.6 --to 0.9")
      == CommandResult { stdout }
  })
}

test "histories come from a file too" with scenarios {
  with_tool(() => {
    listing = run_command("values --histories histories").stdout
    expect listing.contains("appear: none\n\n1F/0.1C\n") and listing.ends_with("appear: 5\n")
  })
}

test "unusable histories are refused" with scenarios {
  with_tool(() => {
    write_file("bad", "1C\n\n1X\n")
    expect run_command("values --histories bad")
      == refusal("bad: line 3: 1X: each step is a size and then C, F, R or K, as in 1F/0.1C")
    expect run_command("values") == refusal("there are no histories: give --history or --histories")
    expect run_command("values -H 1F -H 1C")
      == refusal("every history has to end in the same scale, which is the archive's")
    expect run_command("values --histories absent").exit_code == 2
    expect run_command("values -H 1C --from 2 --to 1").exit_code == 2
  })
}
