// bookworm FILE [--seed N]
//
// Only this module reads and prints. The game itself takes a line and returns lines.
import cli
import io
import random
import ./game { Game }
import ./play

// Raise a worm on any text.
data Options {
  file: cli.File,
  seed: Int?,  // the same number gives the same game
}

Options is cli.Cli { file as "FILE" }

type NoWords {}

fn main() -> u8 {
  options = cli.read<Options>("bookworm") catch e { return cli.report(e) }
  run(options) catch e {
    return match e {
      NoWords(_) => io.report(1, "bookworm: the text has no words to eat")
      io.Error(reason) => io.report(2, "bookworm: {reason}")
    }
  }

  0
}

fn run(options: Options) {
  rng = random.new(options.seed else Random.below(1 << 62))
  var input = io.stdin()
  text = io.read_text(options.file.path())
  raise(game.hatch(text, rng) else fail NoWords {}, edit input)
}

fn raise(take state: Game, edit input: io.Reader) {
  show(play.opening(state))
  while input.read_line() is some(line) {
    reply = play.answer(edit state, line.utf8_lossy())
    show(reply.lines)
    if reply.is_last { return }
  }

  show(play.farewell(state))
}

fn show(lines: [Text]) {
  for line in lines { Console.print(line) }
  Console.print("")
}
