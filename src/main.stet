// bookworm [FILE] [--seed N]
// bookworm --worm NAME
// bookworm --list
//
// Only this module talks to the player, and only shelf touches a worm's file. The game itself takes
// a line and returns lines.
import cli
import io
import random
import unix
import ./commands { Name }
import ./editions
import ./game
import ./play
import ./saved { Worm }
import ./shelf { Hold }
import ./story
import ./view

// Raise a worm on any text.
data Options {
  file: cli.File?,  // the text, if you'd rather not paste it
  seed: Int?,       // the same number gives the same game
  worm: Text?,      // come back to the worm that was saved under this name
  list: Bool,       // list the worms that are saved in this folder
}
  where worm is none or (file is none and seed is none), "--worm can't go with a text or --seed",
    not list or (file is none and seed is none and worm is none),
    "--list can't go with a text, --seed or --worm"

Options is cli.Cli { file as "FILE", worm as "--worm NAME" }

type NoWords {}
type BadName {}

// Linux's terminals pass on this many bytes of a line, before its ending, and drop the rest.
const terminal_line_bytes = 4095

// The text is none if the player would rather have a story.
data Book { text: Text?, may_be_cut: Bool = false }

fn main() -> u8 {
  options = cli.read<Options>("bookworm") catch e { return cli.report(e) }
  run(options) catch e {
    return match e {
      NoWords(_) => io.report(1, "bookworm: the text has no words to eat")
      BadName(_) => io.report(2, "bookworm: a worm's name is 1 to 20 letters (a to z) or digits")
      shelf.Refused(refused) =>
        io.report(2, "bookworm: {refused.name}.worm {refused.problem.message}")
      io.Error(reason) => io.report(2, "bookworm: {reason}")
    }
  }

  0
}

fn run(options: Options) {
  if options.list {
    list_worms()
  } else if options.worm is some(typed) {
    come_back(commands.parse_name(typed) else fail BadName {})
  } else {
    hatch(options)
  }
}

fn list_worms() {
  names = shelf.names()
  if names.is_empty() { Console.print("No worms are saved here.") }
  for name in names {
    summary = shelf.peek(name).map(worm => view.summary(worm.state)) else "can't be read"
    Console.print("{name}: {summary}")
  }
}

fn come_back(name: Name) {
  (worm, hold) = shelf.open(name)
  show(play.reopening(worm.state))
  if hold is none { return }
  var input = io.stdin()
  raise(worm, hold, edit input)
}

fn hatch(options: Options) {
  var rng = random.new(options.seed else Random.below(1 << 62))
  var input = io.stdin()
  book = if options.file is some(file) {
    Book { text: io.read_text(file.path()) }
  } else {
    ask_for_text(edit input)
  }

  text = take book.text else story.generate(edit rng)
  hatched = game.hatch(text, rng, editions.newest)
  if hatched is some(fresh) { show(play.opening(fresh)) }

  // This is said even if no words came, since the cut may be why.
  if book.may_be_cut { warn_of_cut_line() }

  state = hatched else fail NoWords {}
  read_on_after_ctrl_d(edit input)
  raise(Worm { text, state }, none, edit input)
}

fn warn_of_cut_line() {
  show([
    "Your terminal may have cut the end off a very long line. To keep",
    "the whole text, save it in a file, and run: bookworm FILE",
  ])
}

// A terminal can be read after Ctrl-D, but a Reader that has met the end reads no more. One that
// still holds bytes hasn't met it, and is kept so that they aren't lost.
fn read_on_after_ctrl_d(edit input: io.Reader) {
  if Terminal.is_terminal(:input) and input.buffered().is_empty() { input = io.stdin() }
}

fn ask_for_text(edit input: io.Reader) -> Book {
  show([
    "THE PET BOOKWORM",
    "",
    "Paste some text, and end it with a line that has only a dot.",
    "Or type story, to have one made up.",
  ])

  is_terminal = Terminal.is_terminal(:input)
  var text = "", is_blank = true, may_be_cut = false

  // read_line would hide a byte-order mark and a CR, which count toward the terminal's limit.
  while input.read_until('\n') is some(bytes) {
    if is_terminal and bytes.size >= terminal_line_bytes { may_be_cut = true }
    typed = bytes.utf8_lossy()
    line = typed.trim_prefix(if text.is_empty() { "\u{feff}" } else { "" }).trim_suffix("\r")
    if line.strip_prefix(".") is some(rest) and rest.is_blank() { break }
    if is_blank and line.trim() == "story" { break }
    is_blank = is_blank and line.is_blank()
    text.add("{line}\n")
  }

  Book { text: if is_blank { none } else { text }, may_be_cut }
}

fn raise(take worm: Worm, take hold: Hold?, edit input: io.Reader) {
  while input.read_line() is some(line) {
    reply = play.answer(edit worm.state, line.utf8_lossy(), hold?.name)
    if edit hold is some(held) {
      // The file may get one command ahead of what the player has seen, but no more.
      if Stdout.flush() is :failed(reason) { fail io.Error { path: "standard output", reason } }
      held.save(worm)
    } else if reply.save_as is some(name) {
      hold = shelf.create(name, worm) catch e {
        show([why_unsaved(name, e)])
        continue
      }
    }

    show(reply.lines)
    if reply.is_last { return }
  }

  show(play.farewell(worm.state, hold?.name))
}

fn why_unsaved(name: Name, failure: io.Error) -> Text {
  if failure.reason is :exists {
    return "There's already a {name}.worm here. Choose another name."
  }

  "Couldn't write {name}.worm, so the worm isn't saved."
}

fn show(lines: [Text]) {
  for line in lines { Console.print(line) }
  Console.print("")
}
