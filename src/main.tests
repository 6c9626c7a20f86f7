// These tests run the real main on a simulated machine.
import server/scenarios { CommandResult, run_command, start_command }
import ./samples { small_season }

fn with_tool(scene: fn()) {
  scenarios.run(main, autostart: false, files: [("season.json", small_season)], scene)
}

test "a season comes from a file or from standard input" with scenarios {
  with_tool(() => {
    from_file = run_command("season.json")
    expect from_file == CommandResult { stdout: "2 runs\n" }
    expect run_command("-", input: small_season) == from_file
  })
}

test "a mistake in the season ends with 1, and one in the command with 2" with scenarios {
  with_tool(() => {
    expect run_command("-", input: small_season.replace("Market", "Ceremony"))
      == CommandResult { exit_code: 1, stderr: "openings: priority 'Ceremony' is listed twice\n" }
    expect run_command("x")
      == CommandResult { exit_code: 2, stderr: "openings: \"x\": no such file or folder\n" }
    expect run_command("").exit_code == 2
    expect run_command("--help").stdout.contains("usage")
  })
}

test "a reader that goes away ends the tool with 141" with scenarios {
  with_tool(() => {
    process = start_command("season.json")
    process.close_output()
    expect process.wait_for_exit(1m) == 141
  })
}
