// Draws the page and the worm, as lines of text.
import unicode
import ./body { Body }
import ./breaks
import ./game { Game }
import ./layout { page_width }
import ./search
import ./tastes { Flavor, Taste, Tastes }
import ./treats
import ./words { Word }

const margin_width = 6
const label_width = 9

// A day's view has this many rows on each side of the worm, which covers all that it can reach.
// Near an end of the text it has more on the other side, so that a short text is seen whole.
const rows_around = 9

// The stomach's newest letters are listed, up to this many.
const letters_listed = 30

const words_listed = 4

pub fn day(state: Game) -> List<Text> {
  height = min(2 * rows_around + 1, state.page.rows.size)
  top = (state.spot.row - rows_around).clamp(0, state.page.rows.size - height)
  bottom = top + height
  var lines: List<Text> = [heading(state), ""]
  if top > 0 {
    lines.push(in_margin("({top.with_noun("line", "lines")} above)"))
  }

  lines.append(rows(state, top, bottom))
  below = state.page.rows.size - bottom
  if below > 0 {
    lines.push(in_margin("({below.with_noun("line", "lines")} below)"))
  }

  lines + [""] + status(state)
}

pub fn whole_page(state: Game) -> List<Text> {
  claim shows_rows(result, state, 0, state.page.rows.size)
  claim shows_worm(result, state, 0, state.page.rows.size)

  rows(state, 0, state.page.rows.size)
}

// The worm's own row, and how it's doing.
pub fn close_up(state: Game) -> List<Text> {
  rows(state, state.spot.row, state.spot.row + 1) + status(state)
}

fn heading(state: Game) -> Text {
  "== Day {state.day} == {words_left(state)} ".pad_end(margin_width + page_width, '=')
}

fn words_left(state: Game) -> Text {
  words = state.page.plots.size.with_noun("word", "words")
  "{state.page.words_left().with_commas()} of {words} left"
}

// A worm's line in the list of those that are saved.
pub fn summary(state: Game) -> Text {
  segments = state.body.segments.size.with_noun("segment", "segments")
  if state.is_moth() { return "a moth since day {state.day}, {segments}" }
  "day {state.day}, {segments}, {words_left(state)}"
}

// The lines are these rows of the page, in order and equally indented, and one more for the worm.
spec fn shows_rows(lines: [Text], state: Game, top: Int, bottom: Int) -> Bool {
  worm = state.spot.row
  lines.size == bottom - top + (if top <= worm < bottom { 1 } else { 0 })
    and every row in top..bottom {
      line = lines[row - top + (if top <= worm < row { 1 } else { 0 })]
      picture = state.page.picture(row)
      line == if picture.is_empty() { picture } else { "      ".bytes + picture }
    }
}

// The worm's head is under its own row, at its own column.
spec fn shows_worm(lines: [Text], state: Game, top: Int, bottom: Int) -> Bool {
  if top <= state.spot.row < bottom and state.spot.column >= -2 {
    line = lines[state.spot.row - top + 1]
    line.size == 6 + state.spot.column + 1 and line[line.size - 1] == '@'
  } else {
    true
  }
}

// The worm tunnels between the lines, so that it never hides a word or a hole.
fn rows(state: Game, top: Int, bottom: Int) -> List<Text> {
  proved require top <= bottom
  claim shows_rows(result, state, top, bottom)
  claim shows_worm(result, state, top, bottom)

  var lines = List<Text>()
  for row in top..bottom {
    lines.push(in_margin(state.page.row_text(row)))
    if row == state.spot.row {
      tail = "~".repeat(min(state.body.segments.size + 1, 4))
      lines.push("{tail}@".pad_start(margin_width + state.spot.column + 1))
    }
  }

  lines
}

fn in_margin(text: Str) -> Text {
  if text.is_empty() { "" } else { " ".repeat(margin_width) + text }
}

fn labeled(label: Str, text: Str) -> Text { label.pad_end(label_width) + text }

fn status(state: Game) -> List<Text> {
  steps = state.steps_left.with_noun("step", "steps")
  bites = state.bites_left.with_noun("bite", "bites")
  mood = state.mood()
  [
    labeled("Worm", small_worm(state.body, mood.face)),
    labeled("Mood", "{mood.name}. {mood.remark}"),
    labeled("Craves", craving(state.body)),
    labeled("Stomach", stomach(state.body)),
    labeled("Treats", treats_in_reach(state)),
    labeled("Today", "{steps} and {bites} left"),
  ]
}

fn in_reach(state: Game) -> List<Size> { search.in_reach(state.page, state.spot, state.steps_left) }

fn treats_in_reach(state: Game) -> Text {
  found = in_reach(state).filter(at => treats.is_treat(state.page.plots[at].word.name))
  if found.is_empty() { "none in reach" } else { menu(state, found) }
}

// Says where to find each letter that the worm still needs.
pub fn scents(state: Game) -> List<Text> {
  missing = state.body.missing()
  if missing.is_empty() {
    return ["The worm has all the letters it needs. Nearby: {scent(state, _ => true)}"]
  }

  ["The worm sniffs out these words, with the steps to each:"]
    + missing.map(letter => "  {letter}: {scent(state, word => word.letters.has(letter))}")
}

fn scent(state: Game, is_wanted: fn(Word) -> Bool) -> Text {
  found = in_reach(state).filter(at => is_wanted(state.page.plots[at].word))
  if not found.is_empty() { return menu(state, found) }
  nearest = search.nearest_where(state.page, state.spot, is_wanted) else return "nothing"
  "{menu(state, [nearest])}, out of reach today"
}

// Lists the first few of these words, with the steps to each.
fn menu(state: Game, found: [Size]) -> Text {
  found.first_items(words_listed)
    .map(at => "{state.page.plots[at].word.spelling} ({state.steps_to(at)})")
    .join(", ")
}

fn craving(worm: Body) -> Text {
  if worm.craving.is_empty() { return "nothing" }
  missing = worm.missing()
  if missing.is_empty() { return "{segment(worm.craving)}, and will grow it tonight" }
  "{segment(worm.craving)}, and still needs {spaced(missing)}"
}

fn stomach(worm: Body) -> Text {
  gauge = "#".repeat(min(worm.unused_count(), body.stomach_room)).pad_end(body.stomach_room, '.')
  contents = if worm.stomach.is_empty() { "empty" } else { newest_letters(worm.stomach) }
  "[{gauge}] {contents}{if worm.is_clogged() { " CLOGGED" } else { "" }}"
}

pub fn newest_letters(letters: [Char]) -> Text {
  "{if letters.size > letters_listed { "..." } else { "" }}\"{joined(letters.last_items(letters_listed))}\""
}

pub fn segment(letters: [Char]) -> Text { "({joined(letters)})" }

fn spaced(letters: [Char]) -> Text { letters.map(letter => "{letter}").join(" ") }

fn joined(letters: [Char]) -> Text { letters.map(letter => "{letter}").join("") }

pub fn flavor_text(flavor: Flavor) -> Text {
  match flavor {
    :word(name) => "\"{name}\""
    :initial(letter) => "{letter}-words"
  }
}

table taste_label(taste: Taste) -> Str {
  :loves   => "Loves"
  :loathes => "Loathes"
}

pub fn taste_lines(known: Tastes) -> List<Text> {
  var lines = List<Text>()
  for taste in Taste.all {
    flavors = known.formed.keys().filter(flavor => known.formed[flavor] == taste)
    if flavors.is_empty() { continue }
    listed = flavors.map(flavor => flavor_text(flavor)).join(", ")
    for at, line in breaks.at_spaces(listed, page_width - label_width) {
      lines.push(labeled(if at == 0 { taste_label(taste) } else { "" }, line))
    }
  }

  lines
}

// The head, and as many of the newest segments as fit on a line.
fn small_worm(worm: Body, face: Str) -> Text {
  var drawn = "({face})"
  for letters in reverse worm.segments {
    longer = segment(letters) + drawn
    if unicode.display_width(longer) > page_width - label_width { return "~..{drawn}" }
    drawn = longer
  }

  "~{drawn}"
}

// Every segment, winding down the screen from the tail to the head.
pub fn whole_worm(worm: Body, face: Str) -> List<Text> {
  var lines = List<Text>(), line = "   ~"
  for part in worm.segments.map(letters => segment(letters)) + ["({face})"] {
    width = unicode.display_width(line)
    if width + unicode.display_width(part) > page_width {
      lines.push("{line}-.")
      lines.push("  .{"-".repeat(width - 2)}'")
      line = "  '-"
    }

    line.add(part)
  }

  lines + [line]
}

// A moth is named after its first and last segments.
pub fn moth(worm: Body, face: Str) -> List<Text> {
  proved require worm.segments.size > 0
  claim never panics

  var letters = worm.segments[0]
  if worm.segments.size > 1 { letters.extend(worm.segments[worm.segments.size - 1]) }
  letters[0] = unicode.title_char(letters[0])
  [
    `       .-""-.   \ /   .-""-.`,
    "      /  ()  \\ ({face}) /  ()  \\",
    `      \       \ )=( /       /`,
    `       >-------)===(-------<`,
    `      (   o   / )=( \   o   )`,
    `       '-...-'   V   '-...-'`,
    "",
    "{joined(letters)} the moth, who flutters off to find a library.",
  ]
}
