// These tests run the real main on a simulated machine.
import server/scenarios { CommandResult, run_command, start_command }

const readings = "-1.5 g\n+1.5 g\n+2.0 g\n"

fn with_tool(scene: fn()) {
  scenarios.run(main, autostart: false, files: [("capture", readings)], scene)
}

test "shapes are listed with the commonest first" with scenarios {
  with_tool(() => {
    listed = CommandResult { stdout: "+9.9_aN  # 2\n-9.9_aN  # 1\n" }
    expect run_command("capture") == listed
    expect run_command("", input: readings) == listed
    expect run_command("-", input: readings) == listed
    expect run_command("--cr", input: "1 g\r2 g\r") == CommandResult { stdout: "9_aR  # 2\n" }
  })
}

test "a capture that's missing is an error" with scenarios {
  with_tool(() => {
    expect run_command("x")
      == CommandResult { exit_code: 2, stderr: "shape-survey: \"x\": no such file or folder\n" }
  })
}

test "a reader that goes away ends the tool with 141" with scenarios {
  with_tool(() => {
    process = start_command("capture")
    process.close_output()
    expect process.wait_for_exit(1m) == 141
  })
}
