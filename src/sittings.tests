// Saves worms and comes back to them, with the real main on a simulated machine.
import server/scenarios { CommandResult, HostProcess, becomes_true, run_command, start_command }
import ./main

const page = "The cat woke up.\nIt saw a red hen.\nA dog ran by.\nThe sun went down.\nSo did we.\n"
const junk = "My shopping list\n"
const hatching = "page.txt --seed 1"

fn with_tool(scene: fn()) {
  scenarios.run(
    main.main,
    autostart: false,
    files: [("page.txt", page), ("junk.worm", junk)],
    scene,
  )
}

fn tell(process: HostProcess, lines: Str, expected: Str) {
  seen = process.stdout().size
  process.type_text(lines)
  expect becomes_true(1m, () => process.stdout()[seen..].contains(expected))
}

fn save_pip() -> CommandResult {
  run_command(hatching, input: "eat the\nsave Pip\neat saw\nsave dot\nquit\n")
}

test "saving costs nothing, and the farewell says how to come back" with scenarios {
  with_tool(() => {
    ended = save_pip()
    expect ended.exit_code == 0 and ended.stderr == ""
    for part in [
      "\n\nTry: sniff, eat WORD, sleep, save NAME or help.\n\n",
      "6 steps and 2 bites left\n\nSaved from now on. To come back, run: bookworm --worm pip\n\n",
      "4 steps and 1 bite left\n\nThe worm is already saved as pip, after every move.\n\n",
    ] {
      expect ended.stdout.contains(part)
    }

    expect ended.stdout.ends_with("grew 0 segments.\nTo come back, run: bookworm --worm pip\n\n")
    expect scenarios.read_file_bytes("pip.worm") is not none
    expect scenarios.read_file_bytes("dot.worm") is none
    expect scenarios.read_file("page.txt") == page and scenarios.read_file("junk.worm") == junk
  })
}

test "save is text in a paste, and needs a name that's good and free" with scenarios {
  with_tool(() => {
    _ = save_pip()
    pip = scenarios.read_file_bytes("pip.worm")
    input = "save the cat\n.\nsave\nsave ../pip\nsave my worm\nsave café\n"
      + "save abcdefghijklmnopqrstu\nsave PIP\nsave junk\nSAVE ash\neat save the cat\nsleep\n"
    ended = run_command("--seed 1", input: input)
    expect ended.stdout.contains(
      "or help.\n\n"
        + "Save as what? Give 1 to 20 letters (a to z) or digits, as in: save pip\n\n".repeat(5)
        + "There's already a pip.worm here. Choose another name.\n\n"
        + "There's already a junk.worm here. Choose another name.\n\n"
        + "Saved from now on. To come back, run: bookworm --worm ash\n\n"
        + "The worm tunnels 1 step and eats \"save\"."
    )
    expect ended.exit_code == 0 and ended.stdout.ends_with("It ate 3 words and grew 1 segment.\n\n")
    expect scenarios.read_file_bytes("pip.worm") == pip and scenarios.read_file("junk.worm") == junk
  })
}

fn disk_fault() -> scenarios.DiskFault { each(:full, :error, :error_after(1)) }

test "if the first save fails, play goes on, and the name is still free" with scenarios {
  with_tool(() => {
    process = start_command(hatching)
    scenarios.set_disk_fault(disk_fault())
    tell(process, "save pip\n", "Couldn't write pip.worm, so the worm isn't saved.\n\n")
    tell(process, "eat cat\n", "eats \"cat\"")
    scenarios.set_disk_fault(:ok)
    tell(process, "save pip\n", "Saved from now on.")
  })
}

test "if a later save fails, the game stops without a reply" with scenarios {
  with_tool(() => {
    process = start_command(hatching)
    tell(process, "save pip\n", "Saved from now on.")
    scenarios.set_disk_fault(disk_fault())
    tell(process, "look\neat owl\n", "There's no \"owl\" on this page.\n\n")
    seen = process.stdout()
    process.type_text("eat cat\n")
    expect process.wait_for_exit(1s) == 2
    expect process.stdout() == seen and process.stderr().contains("pip.worm")
    expect scenarios.read_file_bytes("pip.worm") is not none
  })
}

test "of two games that want one name at once, just one gets it" with scenarios {
  with_tool(() => {
    input = "save pip\neat cat\nsleep\n"
    scenarios.check_concurrent(
      hatching,
      "page.txt --seed 2",
      first_input: input,
      second_input: input,
    )
  })
}
