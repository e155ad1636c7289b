// bookworm FILE
import cli
import io
import ./layout

// Raise a worm on any text.
data Options { file: cli.File }

Options is cli.Cli { file as "FILE" }

fn main() -> u8 {
  options = cli.read<Options>("bookworm") catch e { return cli.report(e) }
  text = io.read_text(options.file.path()) catch e { return io.report(2, "bookworm: {e}") }
  for row in layout.typeset(text) { Console.print(row.map(token => token.text).join("")) }
  0
}
