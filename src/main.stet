// bookworm [FILE] [--seed N]
//
// Only this module reads and prints. The game itself takes a line and returns lines.
import cli
import io
import random
import ./game { Game }
import ./play
import ./story

// Raise a worm on any text.
data Options {
  file: cli.File?,  // the text, if you'd rather not paste it
  seed: Int?,       // the same number gives the same game
}

Options is cli.Cli { file as "FILE" }

type NoWords {}

fn main() -> u8 {
  options = cli.read<Options>("bookworm") catch e { return cli.report(e) }
  run(options) catch e {
    return match e {
      NoWords(_) => io.report(1, "bookworm: the text has no words to eat")
      io.Error(reason) => io.report(2, "bookworm: {reason}")
    }
  }

  0
}

fn run(options: Options) {
  var rng = random.new(options.seed else Random.below(1 << 62))
  var input = io.stdin()
  text = if options.file is some(file) {
    io.read_text(file.path())
  } else {
    ask_for_text(edit input) else story.generate(edit rng)
  }

  raise(game.hatch(text, rng) else fail NoWords {}, edit input)
}

// Returns none if the player would rather have a story.
fn ask_for_text(edit input: io.Reader) -> Text? {
  show([
    "THE PET BOOKWORM",
    "",
    "Paste some text, and end it with a line that has only a dot.",
    "Or type story, to have one made up.",
  ])

  var text = "", is_blank = true
  while input.read_line() is some(bytes) {
    line = bytes.utf8_lossy()
    if line.trim() == "." { break }
    if is_blank and line.trim().equals_no_case_ascii("story") { return none }
    is_blank = is_blank and line.is_blank()
    text.add("{line}\n")
  }

  if is_blank { none } else { text }
}

fn raise(take state: Game, edit input: io.Reader) {
  show(play.opening(state))
  while input.read_line() is some(line) {
    reply = play.answer(edit state, line.utf8_lossy())
    show(reply.lines)
    if reply.is_last { return }
  }

  show(play.farewell(state))
}

fn show(lines: [Text]) {
  for line in lines { Console.print(line) }
  Console.print("")
}
