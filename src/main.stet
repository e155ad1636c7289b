// bookworm [FILE] [--seed N]
//
// Only this module reads and prints. The game itself takes a line and returns lines.
import cli
import io
import random
import unix
import ./game { Game }
import ./play
import ./story

// Raise a worm on any text.
data Options {
  file: cli.File?,  // the text, if you'd rather not paste it
  seed: Int?,       // the same number gives the same game
}

Options is cli.Cli { file as "FILE" }

type NoWords {}

// Linux's terminals pass on this many bytes of a line, with its ending, and drop the rest.
const terminal_line_bytes = 4096

data Book { text: Text, may_be_cut: Bool = false }

fn main() -> u8 {
  options = cli.read<Options>("bookworm") catch e { return cli.report(e) }
  run(options) catch e {
    return match e {
      NoWords(_) => io.report(1, "bookworm: the text has no words to eat")
      io.Error(reason) => io.report(2, "bookworm: {reason}")
    }
  }

  0
}

fn run(options: Options) {
  var rng = random.new(options.seed else Random.below(1 << 62))
  var input = io.stdin()
  book = if options.file is some(file) {
    Book { text: io.read_text(file.path()) }
  } else {
    ask_for_text(edit input) else Book { text: story.generate(edit rng) }
  }

  state = game.hatch(book.text, rng) else fail NoWords {}
  show(play.opening(state))
  if book.may_be_cut {
    show([
      "Your terminal may have cut the end off a very long line. To keep",
      "the whole text, save it in a file, and run: bookworm FILE",
    ])
  }

  // A terminal can be read after Ctrl-D, but a Reader that has met the end reads no more. One that
  // still holds bytes hasn't met it, and is kept so that they aren't lost.
  if Terminal.is_terminal(:input) and input.buffered().is_empty() { input = io.stdin() }
  raise(state, edit input)
}

// Returns none if the player would rather have a story.
fn ask_for_text(edit input: io.Reader) -> Book? {
  show([
    "THE PET BOOKWORM",
    "",
    "Paste some text, and end it with a line that has only a dot.",
    "Or type story, to have one made up.",
  ])

  var text = "", is_blank = true, has_full_line = false
  loop {
    start = input.position()
    bytes = input.read_line() else break
    if input.position() - start >= terminal_line_bytes { has_full_line = true }
    line = bytes.utf8_lossy()
    if line.strip_prefix(".") is some(rest) and rest.is_blank() { break }
    if is_blank and line.trim() == "story" { return none }
    is_blank = is_blank and line.is_blank()
    text.add("{line}\n")
  }

  if is_blank { return none }
  Book { text, may_be_cut: has_full_line and Terminal.is_terminal(:input) }
}

fn raise(take state: Game, edit input: io.Reader) {
  while input.read_line() is some(line) {
    reply = play.answer(edit state, line.utf8_lossy())
    show(reply.lines)
    if reply.is_last { return }
  }

  show(play.farewell(state))
}

fn show(lines: [Text]) {
  for line in lines { Console.print(line) }
  Console.print("")
}
