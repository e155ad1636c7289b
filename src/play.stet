// Carries out the player's commands, and tells what came of them.
import ./commands { Command, Name }
import ./game { Game, Meal, Night, Refusal }
import ./geometry { Spot }
import ./page
import ./search
import ./tastes
import ./view

pub data Reply {
  lines: List<Text>,
  is_last: Bool = false,
  save_as: Name? = none,  // The lines are only true once the worm has been saved under this name.
}

pub fn opening(state: Game) -> List<Text> {
  ["Something stirs in the margin. A bookworm has hatched!", ""]
    + view.day(state)
    + ["", "Try: sniff, eat WORD, sleep, save NAME or help."]
}

pub fn reopening(state: Game) -> List<Text> {
  if state.is_moth() { return ending(state) }
  ["You open the book, and the worm looks up.", ""] + view.day(state)
}

pub fn answer(edit state: Game, line: Str, kept_as: Name? = none) -> Reply {
  // No command gets round the game's rules, as one could by swapping in another Game.
  claim page.only_loses_words(old state.page, state.page)
  claim tastes.lasts(old state.tastes, state.tastes)
  claim game.keeps_to_budget(old state, state)

  // An order to go in a direction moves the worm only that way, and no further than it said.
  spec order = some(commands.parse(line, old state.page.edition)) catch _ { none }
  claim if order is some(:move(direction, steps)) and (old state).is_on_page() {
    geometry.is_along(old state.spot, state.spot, direction, steps)
  }

  // An order to spit takes only the letter that it named, and only from the stomach.
  claim if order is some(:spit(letter)) {
    (identical(state, old state)
        or state.body.stomach == (old state.body.stomach).filter(other => other != letter))
      and state.page == old state.page
      and state.body.segments == old state.body.segments
  }

  // Asking to save costs nothing.
  claim if order is some(:save(_)) { identical(state, old state) }

  command = commands.parse(line, state.page.edition) catch mistake {
    return Reply { lines: [mistake.advice] }
  }

  lines = match command {
    :eat(words) => feed(edit state, words)
    :go(word) => go_to(edit state, word)
    :move(direction, steps) => tunnel(edit state, state.spot_along(direction, steps))
    :spit(letter) => spit(edit state, letter)
    :sniff => view.scents(state)
    :sleep => return sleep(edit state)
    :look => view.day(state)
    :page => view.whole_page(state)
    :worm => view.whole_worm(state.body, state.mood().face) + view.taste_lines(state.tastes)
    :save(name) => return save(name, kept_as)
    :help => commands.help
    :quit => return Reply { lines: farewell(state, kept_as), is_last: true }
  }

  Reply { lines }
}

pub fn farewell(state: Game, kept_as: Name?) -> List<Text> {
  ["You close the book softly on day {state.day}, with the worm inside.", ""]
    + view.whole_worm(state.body, "-_-")
    + ["", tally(state)]
    + view.taste_lines(state.tastes)
    + if kept_as is some(name) { [way_back(name)] } else { [] }
}

fn save(wanted: Name?, kept_as: Name?) -> Reply {
  if kept_as is some(name) {
    return Reply { lines: ["The worm is already saved as {name}, after every move."] }
  }

  name = wanted else return Reply {
    lines: ["Save as what? Give 1 to 20 letters (a to z) or digits, as in: save pip"],
  }

  Reply { lines: ["Saved from now on. {way_back(name)}"], save_as: name }
}

fn way_back(name: Name) -> Text { "To come back, run: bookworm --worm {name}" }

fn tally(state: Game) -> Text {
  eaten = state.page.plots.size - state.page.words_left()
  segments = state.body.segments.size.with_noun("segment", "segments")
  "It ate {eaten.with_noun("word", "words")} and grew {segments}."
}

// Stops at the first word that's refused, since the player planned the rest around it.
fn feed(edit state: Game, words: [Text]) -> List<Text> {
  claim page.only_loses_words(old state.page, state.page)
  claim tastes.lasts(old state.tastes, state.tastes)
  claim state.day == old state.day and game.keeps_to_budget(old state, state)

  var meals = List<Meal>(), excuses = List<Text>()
  for word in words {
    state.eat(word, edit meals) catch refusal {
      excuses.push(excuse(state, word, refusal))
      break
    }
  }

  if meals.is_empty() { return excuses }
  var lines = meals.flat_map(meal => tell_meal(state, meal)) + excuses
  if state.page.words_left() == 0 { lines.push("That was the last word. Let it sleep.") }
  lines + [""] + view.close_up(state)
}

fn excuse(state: Game, word: Str, refusal: Refusal) -> Text {
  match refusal {
    :missing(miss) => tell_miss(word, miss)
    :clogged => "The worm is too clogged to face \"{word}\". Let it sleep."
    :no_bites => "The worm has had its fill today. Let it sleep."
    :too_far(steps) =>
      "\"{word}\" is {steps_text(steps)} away, and the worm has {state.steps_left} left today."
  }
}

fn tell_miss(word: Str, miss: search.Miss) -> Text {
  match miss {
    :no_such_word => "There's no \"{word}\" on this page."
    :already_eaten => "There's only a hole where \"{word}\" used to be."
  }
}

fn steps_text(steps: Int) -> Text { steps.with_noun("step", "steps") }

fn tell_meal(state: Game, meal: Meal) -> List<Text> {
  word = state.page.plots[meal.at].word
  approach = if meal.steps == 0 { "" } else { "tunnels {steps_text(meal.steps)} and " }
  var lines: List<Text> = ["The worm {approach}eats \"{word.spelling}\"."]
  if meal.events.has(:treat) { lines.push("An adjective! It licks up every crumb.") }
  if meal.events.has(:loved) { lines.push("A favorite! It squirms with joy.") }
  if meal.events.has(:loathed) { lines.push("Ugh. It swallows with its eyes shut.") }
  if meal.events.has(:clog) { lines.push("Urp. Unused letters have clogged its stomach.") }
  for (flavor, taste) in meal.new_tastes {
    lines.push("From now on, it {taste.name} {view.flavor_text(flavor)}.")
  }

  lines
}

fn go_to(edit state: Game, word: Str) -> List<Text> {
  found = search.find(state.page, state.spot, word) catch miss { return [tell_miss(word, miss)] }
  at = found[0]

  if state.steps_to(at) == 0 { return ["The worm is already there."] }
  tunnel(edit state, state.page.plots[at].word.spot)
}

fn tunnel(edit state: Game, goal: Spot) -> List<Text> {
  if state.steps_left == 0 { return ["The worm is too tired to tunnel. Let it sleep."] }
  steps = state.tunnel(goal)
  if steps == 0 { return ["The worm bumps into the edge of the page."] }

  rest = geometry.steps_between(state.spot, goal)
  unfinished = if rest == 0 { "" } else { ", with {rest} still to go" }
  ["The worm tunnels {steps_text(steps)}{unfinished}.", ""] + view.close_up(state)
}

fn spit(edit state: Game, letter: Char) -> List<Text> {
  state.spit(letter) catch refusal {
    return match refusal {
      :not_in_stomach => ["There's no \"{letter}\" in its stomach."]
      :no_steps => ["The worm is too tired to spit. Let it sleep."]
      :irreplaceable => ["The worm craves \"{letter}\", and there's none left on the page."]
    }
  }

  ["Ptui! The worm spits out every \"{letter}\".", ""] + view.close_up(state)
}

fn sleep(edit state: Game) -> Reply {
  news = tell_night(state.sleep()) + [""]
  if state.page.words_left() > 0 { return Reply { lines: news + view.day(state) } }
  Reply { lines: news + view.whole_page(state) + [""] + ending(state), is_last: true }
}

fn ending(state: Game) -> List<Text> {
  proved require state.body.segments.size > 0

  face = state.mood().face
  ["The page is all lace now. The worm stretches out one last time,", ""]
    + view.whole_worm(state.body, face)
    + ["", "spins a cocoon from the punctuation, and on day {state.day} comes out as", ""]
    + view.moth(state.body, face)
    + ["", tally(state)]
    + view.taste_lines(state.tastes)
}

fn tell_night(night: Night) -> List<Text> {
  var lines: List<Text> = [
    "The worm curls up between the lines{if night.has_fasted { ", unfed" } else { "" }}.",
  ]
  if night.new_segment is some(letters) {
    lines.push("In the night it grows a new segment: {view.segment(letters)}!")
  }

  if not night.castings.is_empty() {
    lines.push("It leaves a little heap of letters: {view.newest_letters(night.castings)}.")
  }

  lines
}
