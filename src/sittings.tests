// Saves worms and comes back to them, with the real main on a simulated machine.
import server/scenarios { CommandResult, HostProcess, becomes_true, run_command, start_command }
import ./helpers { with_tool }

const page = "The cat woke up.\nIt saw a red hen.\nA dog ran by.\nThe sun went down.\nSo did we.\n"
const junk = "My shopping list\n"
const hatching = "page.txt --seed 1"
const files: [(Str, [u8])] = [("page.txt", page), ("junk.worm", junk)]

fn tell(process: HostProcess, lines: Str, expected: Str) {
  seen = process.stdout().size
  process.type_text(lines)
  expect becomes_true(1m, () => process.stdout()[seen..].contains(expected))
}

fn save_pip() -> CommandResult {
  run_command(hatching, input: "eat the\nsave Pip\neat saw\nsave dot\nquit\n")
}

test "saving costs nothing, and the farewell says how to come back" with scenarios {
  with_tool(files, () => {
    ended = save_pip()
    expect ended.exit_code == 0 and ended.stderr == ""
    for part in [
      "\n\nTry: sniff, eat WORD, sleep, save NAME or help.\n\n",
      "6 steps and 2 bites left\n\nSaved from now on. To come back, run: bookworm --worm pip\n\n",
      "4 steps and 1 bite left\n\nThe worm is already saved as pip, after every move.\n\n",
    ] {
      expect ended.stdout.contains(part)
    }

    expect ended.stdout.ends_with("grew 0 segments.\nTo come back, run: bookworm --worm pip\n\n")
    expect scenarios.read_file_bytes("pip.worm") is not none
    expect scenarios.read_file_bytes("dot.worm") is none
    expect scenarios.read_file("page.txt") == page and scenarios.read_file("junk.worm") == junk
  })
}

test "save is text in a paste, and needs a name that's good and free" with scenarios {
  with_tool(files, () => {
    _ = save_pip()
    pip = scenarios.read_file_bytes("pip.worm")
    input = "save the cat\n.\nsave\nsave ../pip\nsave my worm\nsave café\n"
      + "save abcdefghijklmnopqrstu\nsave PIP\nsave junk\nSAVE ash\neat save the cat\nsleep\n"
    ended = run_command("--seed 1", input: input)
    expect ended.stdout.contains(
      "or help.\n\n"
        + "Save as what? Give 1 to 20 letters (a to z) or digits, as in: save pip\n\n".repeat(5)
        + "There's already a pip.worm here. Choose another name.\n\n"
        + "There's already a junk.worm here. Choose another name.\n\n"
        + "Saved from now on. To come back, run: bookworm --worm ash\n\n"
        + "The worm tunnels 1 step and eats \"save\"."
    )
    expect ended.exit_code == 0 and ended.stdout.ends_with("It ate 3 words and grew 1 segment.\n\n")
    expect scenarios.read_file_bytes("pip.worm") == pip and scenarios.read_file("junk.worm") == junk
  })
}

fn disk_fault() -> scenarios.DiskFault { each(:full, :error, :error_after(1)) }

test "if the first save fails, play goes on, and the name is still free" with scenarios {
  with_tool(files, () => {
    process = start_command(hatching)
    scenarios.set_disk_fault(disk_fault())
    tell(process, "save pip\n", "Couldn't write pip.worm, so the worm isn't saved.\n\n")
    tell(process, "eat cat\n", "eats \"cat\"")
    scenarios.set_disk_fault(:ok)
    tell(process, "save pip\n", "Saved from now on.")
  })
}

test "if a later save fails, the game stops without a reply" with scenarios {
  with_tool(files, () => {
    process = start_command(hatching)
    tell(process, "save pip\n", "Saved from now on.")
    scenarios.set_disk_fault(disk_fault())
    tell(process, "look\neat owl\n", "There's no \"owl\" on this page.\n\n")
    seen = process.stdout()
    process.type_text("eat cat\n")
    expect process.wait_for_exit(1s) == 2
    expect process.stdout() == seen and process.stderr().contains("pip.worm")
    expect scenarios.read_file_bytes("pip.worm") is not none
  })
}

test "of two games that want one name at once, just one gets it" with scenarios {
  with_tool(files, () => {
    input = "save pip\neat cat\nsleep\n"
    scenarios.check_concurrent(
      hatching,
      "page.txt --seed 2",
      first_input: input,
      second_input: input,
    )
  })
}

const second_sitting = "eat saw\neat by\neat ran\nsleep\neat ran\nsleep\nsleep\nsave\n"

test "a worm comes back as it was, without its text, and so does a copy" with scenarios {
  with_tool(files, () => {
    unbroken = run_command(hatching, input: "eat the\neat saw\nsave one\nlook\n{second_sitting}")
    replies = unbroken.stdout.cut_text("--worm one\n\n").1 else panic("it wasn't saved")
    expect replies.starts_with("== Day 1 == 18 of 20 words left ==")
    expect replies.ends_with(
      "4 words and grew 1 segment.\nTo come back, run: bookworm --worm one\n\n"
    )

    _ = save_pip()
    scenarios.remove_file("page.txt")
    scenarios.write_file("dot.worm", scenarios.read_file_bytes("pip.worm") else panic("no file"))
    for (typed, name) in [("PIP", "pip"), ("dot", "dot")] {
      stdout = "You open the book, and the worm looks up.\n\n" + replies.replace(" one", " {name}")
      expect run_command("--worm {typed}", input: second_sitting) == CommandResult { stdout }
    }
  })
}

test "a kept worm is saved after it spits" with scenarios {
  with_tool(files, () => {
    first = start_command(hatching)
    tell(first, "save pip\neat the cat\nspit t\n", "Ptui!")
    first.signal(:kill)

    shown = run_command("--worm pip", input: "spit t\nspit a\nquit\n").stdout
    expect shown.contains(
      "\"heca\"\nTreats   red (2)\nToday    4 steps and 1 bite left\n\n"
        + "There's no \"t\" in its stomach.\n\nPtui! The worm spits out every \"a\".\n\n"
    )
    expect shown.contains("\"hec\"\nTreats   red (2)\nToday    3 steps and 1 bite left\n\n")
  })
}

fn save_ash() -> CommandResult {
  run_command("--seed 1", input: "save the cat\n.\nsave ash\neat save the cat\n")
}

test "a worm that's left on a bare page still has to sleep, and then stays a moth" with scenarios {
  with_tool(files, () => {
    _ = save_ash()
    night = run_command("--worm ash", input: "sleep\n").stdout
    expect night.starts_with("You open the book")
    stdout = night[(night.find_bytes("The page is all lace now.") else panic("no moth"))..]
    for _ in 0..2 {
      expect run_command("--worm ash", input: "sleep\nlook\n") == CommandResult { stdout }
    }
  })
}

fn expect_refused(arguments: Str, reason: Str) {
  before = scenarios.read_file_bytes("pip.worm")
  ended = run_command(arguments, input: "sleep\n")
  expect ended.exit_code == 2 and ended.stdout == "" and ended.stderr.contains(reason)
  expect scenarios.read_file_bytes("pip.worm") == before
}

test "coming back needs a good name, nothing else, and a whole file" with scenarios {
  with_tool(files, () => {
    _ = save_pip()
    expect_refused("--worm junk", "junk.worm")
    expect_refused("--worm nobody", "nobody.worm")
    expect scenarios.read_file("junk.worm") == junk and scenarios.read_file("nobody.worm") is none
    for other in ["page.txt", "--seed 1"] { expect_refused("{other} --worm pip", "can't go with") }
    for name in ["", "./pip", "pip.worm", "é"] {
      expect_refused("--worm={name}", "1 to 20 letters")
    }

    pip = scenarios.read_file_bytes("pip.worm") else panic("no file")
    for damaged in [[], copy pip[..pip.size - 1], pip.replace("hen", "pen")] {
      scenarios.write_file("pip.worm", damaged)
      expect_refused("--worm pip", "pip.worm isn't a saved game, or is damaged")
    }
  })
}

test "an open worm is refused until its game is killed" with scenarios {
  with_tool(files, () => {
    first = start_command(hatching)
    tell(first, "save pip\n", "Saved from now on.")
    expect_refused("--worm pip", "pip.worm is open in another game")
    tell(first, "eat cat\n", "eats \"cat\"")
    expect_refused("--worm pip", "pip.worm is open in another game")
    expect run_command("--list").stdout.ends_with("pip: day 1, 0 segments, 19 of 20 words left\n")
    first.signal(:kill)

    second = start_command("--worm pip")
    tell(second, "look\n", "The ░░░ woke up.")
    expect_refused("--worm pip", "pip.worm is open in another game")
  })
}

test "two games that come back at once never both play" with scenarios {
  with_tool(files, () => {
    _ = save_pip()
    scenarios.check_concurrent(
      "--worm pip",
      "--worm pip",
      busy: ["open in another game"],
      first_input: "sleep\neat cat\n",
      second_input: "eat red\nsleep\n",
    )
  })
}

test "the list has worms, moths and what can't be read" with scenarios {
  with_tool(files, () => {
    _ = save_pip()
    _ = run_command("--worm pip", input: second_sitting)
    _ = save_ash()
    _ = run_command("--worm ash", input: "sleep\n")
    stdout = "ash: a moth since day 2, 1 segment\njunk: can't be read\n"
      + "pip: day 4, 1 segment, 16 of 20 words left\n"
    expect run_command("--list") == CommandResult { stdout }
    for other in ["page.txt", "--seed 1", "--worm pip"] {
      expect_refused("--list {other}", "can't go with")
    }
  })
}

test "the list has only good names in small letters, in order" with scenarios {
  with_tool(files, () => {
    scenarios.remove_file("junk.worm")
    for file in [
      "Copy.worm",
      "old-copy.worm",
      "Pip.worm",
      ".worm",
      "a-b.worm",
      "é.worm",
      "a.WORM",
      "a.worm.worm",
      "a",
      "{"a".repeat(21)}.worm",
    ] {
      scenarios.write_file(file, junk)
    }

    expect run_command("--list") == CommandResult { stdout: "No worms are saved here.\n" }
    names = ["10", "9", "a", "a0", "aa", "b"]
    for name in reverse names { scenarios.write_file("{name}.worm", "") }
    expect run_command("--list").stdout == names.map(name => "{name}: can't be read\n").join("")
  })
}

test "the list words its counts as the game does" with scenarios {
  with_tool(files, () => {
    _ = run_command("", input: "word ".repeat(1200) + "\n.\nsave big\n")
    _ = run_command("", input: "word\n.\nsave wee\neat word\n")
    expect run_command("--list").stdout.lines() == [
      "big: day 1, 0 segments, 1,200 of 1,200 words left",
      "junk: can't be read",
      "wee: day 1, 0 segments, 0 of 1 word left",
    ]
  })
}

const moves: List<Text> = ["eat cat red\n", "sleep\n", "down\n"]

// Counts the replies to `moves` that were printed whole. The opening ends as each of them does.
fn replies_seen(stdout: Str) -> Int { max(stdout.count(" left\n\n") - 1, 0) }

test "whatever stops a game, its worm comes back as it was last seen, or one command later"
    with scenarios {
  with_tool(files, () => {
    var views = List<Text>()
    for count in 0..=moves.size {
      _ = run_command(hatching, input: "save pip\n" + moves[..count].join(""))
      views.push(run_command("--worm pip").stdout)
      scenarios.remove_file("pip.worm")
    }

    var shown = ""
    simulate(() => {
      shown = run_command(hatching, input: "save pip\n" + moves.join("")).stdout
    })

    scenarios.power_loss()
    if scenarios.read_file_bytes("pip.worm") is none {
      expect not shown.contains("Saved from now on.")
    } else if shown.contains("so the worm isn't saved.") {
      // The disk could neither finish the first save nor undo it. The worm was never kept.
      expect run_command("--worm pip").stdout == views[0]
    } else {
      expect views[replies_seen(shown)..].first_items(2).has(run_command("--worm pip").stdout)
    }
  })
}
