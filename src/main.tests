// These tests run the real main on a simulated machine.
import server/scenarios { CommandResult, becomes_true, run_command, start_command }
import ./helpers { with_tool }

const files: [(Str, [u8])] = [("tale", "The  red cat\n"), ("sums", "1 + 2")]

test "a worm hatches beside a file's text" with scenarios {
  with_tool(files, () => {
    expect run_command("tale").stdout.contains("\n      The red cat\n   ~@\n")
  })
}

test "a missing file is reported" with scenarios {
  with_tool(files, () => {
    expect run_command("x")
      == CommandResult { exit_code: 2, stderr: "bookworm: \"x\": no such file or folder\n" }
  })
}

test "a file that isn't UTF-8 is refused" with scenarios {
  with_tool(files, () => {
    scenarios.write_file("tale", concat(["caf", [0xe9]]))
    refused = run_command("tale")
    expect refused.exit_code == 2 and refused.stdout == "" and refused.stderr.contains("UTF-8")
  })
}

test "a file without words is reported" with scenarios {
  with_tool(files, () => {
    expect run_command(each("sums", "sums --seed 1"), input: each("", "look\n"))
      == CommandResult { exit_code: 1, stderr: "bookworm: the text has no words to eat\n" }
  })
}

test "each line is answered as it's typed" with scenarios {
  with_tool(files, () => {
    process = start_command("tale")
    process.type_text("eat red\n")
    expect becomes_true(1s, () => process.stdout().contains("The ░░░ cat"))
    process.type_bytes([0xff, '\n'])
    expect becomes_true(1s, () => process.stdout().contains("tilts its head"))
    process.type_text("quit\n")
    expect process.wait_for_exit(1s) == 0
  })
}

test "the end of the input closes the book" with scenarios {
  with_tool(files, () => {
    ended = run_command("tale --seed 3", input: "eat cat\n")
    expect ended.stdout.ends_with("It ate 1 word and grew 0 segments.\n\n")
    expect ended == run_command("tale --seed 3", input: "eat cat\nquit\neat red\n")
  })
}

test "pasted text runs up to a dot, and its lines aren't commands" with scenarios {
  with_tool(files, () => {
    shown = run_command("", input: "\nquit\r\nstory\n\nsleep.\n. \neat story\npage\n").stdout
    expect shown.contains("\n      quit\n      ░░░░░\n     ~@\n\n      sleep.\n")
  })
}

test "a player who asks for a story, or pastes nothing, gets one" with scenarios {
  with_tool(files, () => {
    asked = run_command("--seed 1", input: "story\n")
    expect asked.exit_code == 0 and asked.stdout.contains("A bookworm has hatched")
    expect run_command("--seed 1", input: each("\nstory\n", "\u{feff}story\r\n", ".\n", ""))
      == asked
    expect run_command("--seed 2", input: "story\n") != asked
  })
}

test "pasted text without words is reported" with scenarios {
  with_tool(files, () => { expect run_command("", input: "42\n.\n").exit_code == 1 })
}

// Linux's terminals pass on the first 4,095 bytes of a line, and drop the rest.
test "the player is told when a terminal may have cut a pasted line" with scenarios {
  with_tool(files, () => {
    process = start_command("", has_terminal: true)
    process.type_text("word ".repeat(819) + "\n.\nquit\n")
    expect process.wait_for_exit(1s) == 0
    expect process.stdout().contains("may have cut")
  })
}

test "the player is told of a cut line that had no Enter, or has no words left" with scenarios {
  with_tool(files, () => {
    process = start_command("", has_terminal: true)
    process.type_text(each("word ".repeat(819), " ".repeat(4095) + "\n", "1".repeat(4095) + "\n"))
    process.close_input()
    expect becomes_true(1s, () => process.stdout().contains("may have cut"))
  })
}

test "a pipe cuts no line, so it gets no warning" with scenarios {
  with_tool(files, () => {
    shown = run_command("", input: "word ".repeat(1200) + "\n.\n").stdout
    expect shown.contains("1,200 of 1,200 words") and not shown.contains("may have cut")
  })
}

test "a hole mark in the text stays, and a pipe's end closes the book" with scenarios {
  with_tool(files, () => {
    ended = run_command("--seed 1", input: "The ░░░ cat.\n")
    expect ended.exit_code == 0 and ended.stdout.contains("2 of 2 words left")
    expect ended.stdout.contains("\n      The ░░░ cat.\n")
    expect ended.stdout.ends_with("It ate 0 words and grew 0 segments.\n\n")
  })
}

test "a heading of Story is text" with scenarios {
  with_tool(files, () => {
    input = "Story\n\nOnce there was a cat who could not\nsleep\n.\neat story\nquit\n"
    shown = run_command("--seed 1", input: input).stdout
    expect shown.contains(
      "\n      Story\n   ~@\n\n      Once there was a cat who could not\n      sleep\n\nWorm"
    )
    expect shown.contains("The worm tunnels 1 step and eats \"Story\".")
    expect shown.contains("You close the book softly on day 1,")
  })
}

test "an indented dot is text" with scenarios {
  with_tool(files, () => {
    input = "She waited\n   .\nand then said\nquit\n.  \r\neat quit\nquit\n"
    shown = run_command("--seed 1", input: input).stdout
    expect shown.contains(
      "\n      She waited\n   ~@\n      .\n      and then said\n      quit\n\nWorm"
    )
    expect shown.contains("The worm tunnels 4 steps and eats \"quit\".")
  })
}

// Lines that end a paste, lines that look as if they might, and lines that would be commands.
table Pasted     | text: Str    | role: Role {
  empty          | ""           | :blank
  blanks         | " \t\u{a0}"  | :blank
  dot            | "."          | :dot
  dot_and_blanks | ". \t\u{a0}" | :dot
  story          | "story"      | :story
  spaced_story   | " story "    | :story
  heading        | "Story"      | :text
  capitals       | "STORY"      | :text
  sentence       | "story."     | :text
  indented_dot   | " . "        | :text
  tabbed_dot     | "\t."        | :text
  wide_dot       | "\u{3000}."  | :text
  dots           | ".."         | :text
  dot_and_word   | ". so"       | :text
  sleep          | "sleep"      | :text
  spit           | "spit e"     | :text
  quit           | "quit"       | :text
}

type Role = blank | dot | story | text

fn from_hatching(ended: CommandResult) -> CommandResult {
  CommandResult { ..ended, stdout: ended.stdout.cut_text("has hatched").1 else "" }
}

// The game has to be the one that comes of naming the text as a file, and typing only the rest.
fn expect_same_as_file(lines: [Pasted], ending: Str) {
  typed = lines.map(line => line.text + ending)
  first = lines.find_where(line => line.role is not :blank) else lines.size
  is_story = first == lines.size or lines[first].role is :story | :dot
  end = if is_story { first } else { lines.find_where(line => line.role is :dot) else lines.size }
  orders = typed[min(end + 1, typed.size)..].join("")
  scenarios.write_file("tale", typed[..end].join(""))
  expected = if is_story {
    run_command("--seed 1", input: "story\n{orders}")
  } else {
    run_command("tale --seed 1", input: orders)
  }

  expect from_hatching(run_command("--seed 1", input: typed.join(""))) == from_hatching(expected)
}

test "all that's pasted is text, and only what follows is commands" (
  lines: List<Pasted>,
  has_cr: Bool,
) with scenarios {
  with_tool(files, () => expect_same_as_file(lines, if has_cr { "\r\n" } else { "\n" }))
}

test "each kind of line has its meaning, at the start of a paste and inside one" with scenarios {
  with_tool(
    files,
    () => expect_same_as_file([each(Pasted.blanks, :sleep), each(Pasted.all), :sleep], "\n"),
  )
}
