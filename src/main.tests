// These tests run the real main on a simulated machine.
import server/scenarios { CommandResult, run_command }

fn with_tool(scene: fn()) {
  scenarios.run(main, autostart: false, files: [("tale", "The  red cat\n")], scene)
}

test "a file is set as a page" with scenarios {
  with_tool(() => {
    expect run_command("tale") == CommandResult { stdout: "The red cat\n" }
  })
}

test "a missing file is reported" with scenarios {
  with_tool(() => {
    expect run_command("x")
      == CommandResult { exit_code: 2, stderr: "bookworm: \"x\": no such file or folder\n" }
  })
}
