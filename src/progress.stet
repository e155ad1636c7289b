// What's kept of a game, and the check that it passes on its way back.
part of game

// All of a game but its text, which never changes.
pub data Progress {
  is_eaten: List<Bool>,  // For each word, in reading order.
  body: Body,
  tastes: Tastes,
  spot: Spot,
  day: Int,
  steps_left: Size,
  bites_left: Size,
  cheer: Cheer,
  rng: random.Rng,
  edition: Edition = :first,  // The files of first-edition worms may not say.
}

pub fn Game.progress(self) -> Progress {
  Progress {
    is_eaten: @page.plots.map(plot => plot.is_eaten),
    body: @body,
    tastes: @tastes,
    spot: @spot,
    day: @day,
    steps_left: @steps_left,
    bites_left: @bites_left,
    cheer: @cheer,
    rng: @rng,
    edition: @page.edition,
  }
}

// Returns none if the progress doesn't fit the text, or breaks one of the game's rules.
pub fn resume(text: Str, take progress: Progress) -> Game? {
  Progress { is_eaten, body, tastes, spot, day, steps_left, bites_left, cheer, rng, edition } =
    take progress

  // No worm can have hatched on a text that makes no page.
  fresh = Page(text, edition) catch _ { return none }
  home = try with_holes(fresh, is_eaten)
  if not (0 <= spot.row < home.rows.size and margin <= spot.column < layout.page_width) {
    return none
  }

  if steps_left > Mood.blissful.steps or bites_left > bites_per_day { return none }
  if not could_live_on(body, home) { return none }
  Game { page: home, body, tastes, spot, day, steps_left, bites_left, cheer, rng }
}

// A game's text and its progress give back all of it. This can only be proved while `resume`
// reaches no `panic`.
pub proof fn resumes_unchanged(text: Str, state: Game) {
  require Page(text, state.page.edition) returns fresh and page.only_loses_words(fresh, state.page)
  require state.is_on_page()
  claim resume(text, state.progress()) is some(resumed) and identical(resumed, state)
}

fn with_holes(take home: Page, is_eaten: [Bool]) -> Page? {
  proved require every plot in home.plots { not plot.is_eaten }
  claim (result is not none) == (is_eaten.size == (old home).plots.size)
  claim if result is some(holey) {
    page.only_loses_words(old home, holey)
      and every at, plot in holey.plots { plot.is_eaten == is_eaten[at] }
  }

  if is_eaten.size != home.plots.size { return none }
  for at in 0..is_eaten.size {
    if is_eaten[at] { home.eat(at) }
  }

  home
}

// Whether the worm is made of the page's eaten words, and craves what it can still get.
fn could_live_on(worm: Body, home: Page) -> Bool {
  claim result
    == ((every letter: Char { worm.holds(letter) <= times_eaten(home.plots, letter) })
      and (every letter in worm.craving { worm.stomach.has(letter) or is_left(home.plots, letter) })
      and if worm.craving.is_empty() { is_bare(home.plots) and worm.segments.size > 0 })

  if not worm.is_made_from(letters_eaten(home)) { return false }
  if worm.craving.is_empty() { return home.words_left() == 0 and worm.segments.size > 0 }
  worm.craving.all(letter => worm.stomach.has(letter) or home.has_left(letter))
}

fn letters_eaten(home: Page) -> List<Char> {
  claim every letter: Char { result.count_of(letter) == times_eaten(home.plots, letter) }

  var letters = List<Char>()
  for plot in home.plots {
    if plot.is_eaten { letters.extend(plot.word.letters) }
  }

  letters
}
