// bookworm FILE
import cli
import io
import ./page { Page }

// Raise a worm on any text.
data Options { file: cli.File }

Options is cli.Cli { file as "FILE" }

fn main() -> u8 {
  options = cli.read<Options>("bookworm") catch e { return cli.report(e) }
  text = io.read_text(options.file.path()) catch e { return io.report(2, "bookworm: {e}") }
  page = Page(text)
  for row in 0..page.rows.size { Console.print(page.row_text(row)) }
  0
}
