// bookworm FILE [--seed N]
import cli
import io
import random
import ./game
import ./view

// Raise a worm on any text.
data Options {
  file: cli.File,
  seed: Int?,  // the same number gives the same game
}

Options is cli.Cli { file as "FILE" }

fn main() -> u8 {
  options = cli.read<Options>("bookworm") catch e { return cli.report(e) }
  text = io.read_text(options.file.path()) catch e { return io.report(2, "bookworm: {e}") }
  state = game.hatch(text, random.new(options.seed else Random.below(1 << 62)))
    else return io.report(1, "bookworm: the text has no words to eat")

  for line in view.day(state) { Console.print(line) }
  0
}
