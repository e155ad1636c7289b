// These tests run the real main on a simulated machine.
import server/scenarios { CommandResult, run_command }

fn with_tool(scene: fn()) {
  scenarios.run(
    main,
    autostart: false,
    files: [("tale", "The  red cat\n"), ("sums", "1 + 2")],
    scene,
  )
}

test "a worm hatches beside a file's text" with scenarios {
  with_tool(() => {
    expect run_command("tale").stdout.contains("\n      The red cat\n   ~@\n")
  })
}

test "a missing file is reported" with scenarios {
  with_tool(() => {
    expect run_command("x")
      == CommandResult { exit_code: 2, stderr: "bookworm: \"x\": no such file or folder\n" }
  })
}

test "a file without words is reported" with scenarios {
  with_tool(() => {
    expect run_command("sums")
      == CommandResult { exit_code: 1, stderr: "bookworm: the text has no words to eat\n" }
  })
}
