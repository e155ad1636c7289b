// What several files of tests need. A text is set and read by the newest edition, unless a test
// names another.
import random
import server/scenarios
import ./commands { Command }
import ./editions { Edition, newest }
import ./game { Game, Meal }
import ./geometry { Direction, Spot }
import ./layout
import ./main
import ./page { Page }
import ./play { Reply }
import ./saved { Worm }
import ./search
import ./words { Word }

pub fn word_of(spelling: Str) -> Word { Word(spelling, Spot { row: 0, column: 0 }, newest) }

pub fn page_of(text: Str) -> Page { Page(text, newest) }

pub fn command_of(line: Str) -> Command { commands.parse(line, newest) }

pub fn rows_of(text: Str) -> List<Text> {
  layout.typeset(text, newest).map(row => row.map(token => token.text).join(""))
}

// Returns none if the text has no words.
pub fn game_if_any(text: Str, seed: Int = 1, edition: Edition = newest) -> Game? {
  game.hatch(text, random.new(seed), edition)
}

pub fn game_on(text: Str, seed: Int = 1, edition: Edition = newest) -> Game {
  game_if_any(text, seed, edition) else panic("the test's text has words")
}

pub fn worm_on(text: Str, seed: Int = 1, edition: Edition = newest) -> Worm? {
  Worm { text, state: try game_if_any(text, seed, edition) }
}

// An old file was made from this worm, so keep its text and its moves as they are.
pub fn fed_worm(edition: Edition = newest) -> Worm {
  var worm = worm_on("ox ox ox ox red café\n", edition: edition) else panic("the text has words")
  for line in ["eat ox ox ox", "sleep", "eat red café", "sleep", "left"] {
    _ = replies(edit worm.state, line)
  }

  worm
}

// Eats a word that takes just one meal, and returns that.
pub fn eat(edit state: Game, typed: Str) -> Meal {
  var meals = List<Meal>()
  state.eat(typed, edit meals)
  [meal] = meals else panic("the word is one meal")
  meal
}

pub fn replies(edit state: Game, line: Str) -> List<Text> { play.answer(edit state, line).lines }

// The reply as one text.
pub fn says(edit state: Game, line: Str) -> Text { replies(edit state, line).join("\n") }

// Heads for the nearest word three times a day, with no thought for cravings or clogs. Each line is
// typed by `obey`. It's tried with quotes around every word after go, and only where they're
// needed.
pub fn graze_to_the_end(edit state: Game, max_days: Int, obey: fn(edit Game, Str) -> Reply) {
  always_quotes = each(true, false)
  for _ in 0..max_days {
    for _ in 0..3 {
      at = search.nearest_where(state.page, state.spot, _ => true) else break
      word = state.page.plots[at].shown()
      is_quoted = always_quotes or Direction.from_name(word.lower_ascii()) is not none
      _ = obey(edit state, if is_quoted { "go \"{word}\"" } else { "go {word}" })
      _ = obey(edit state, "eat {word}")
    }

    if obey(edit state, "sleep").is_last { return }
  }

  panic("the game didn't end")
}

// Runs the scene on a simulated machine that has these files, and whose command is the real main.
pub fn with_tool(files: [(Str, [u8])], scene: fn()) {
  scenarios.run(main.main, autostart: false, files: files, scene)
}
