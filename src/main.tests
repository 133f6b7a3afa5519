// These tests run the real main on a simulated machine.
import server/scenarios { CommandResult, run_command }

fn with_tool(scene: fn()) { scenarios.run(main, autostart: false, scene) }

test "the row comes from the command line" with scenarios {
  with_tool(() => {
    expect run_command("0.5 5") == CommandResult { stdout: "5% 0.5%\n" }
  })
}

test "a row that can't be used is refused before the test begins" with scenarios {
  (arguments, message) = each(
    ("1", "at least two bottles"),
    ("1 0.1 1.0", "the same strength"),
    ("1 0", "above 0"),
    ("1 -3", "above 0"),
    ("100.5 1", "at most 100"),
    ("1 nan", "number"),
  )

  with_tool(() => {
    refused = run_command(arguments)
    expect refused.exit_code == 2 and refused.stdout == ""
    expect refused.stderr.contains(message)
  })
}
