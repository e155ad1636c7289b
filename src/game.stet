// A worm's days on its page: tunneling, eating and sleeping.
part progress

import random
import ./body { Body }
import ./editions { Edition }
import ./geometry { Direction, Spot, distance, margin, steps_between, stride }
import ./layout
import ./mood { Cheer, Event, Mood }
import ./page { Page, Plot }
import ./tastes { Flavor, Taste, Tastes }
import ./treats
import ./words

pub const bites_per_day = 3

// How many unused letters pass in a night, unless the worm has fasted.
const letters_passed = 6

// Cravings come from the nearest word left, and from those up to this many steps beyond it.
const scent_range = 4

pub type Game {
  pub readonly page: Page,
  pub readonly body: Body,
  pub readonly tastes: Tastes,
  pub readonly spot: Spot,
  pub readonly day: Int,
  pub readonly steps_left: Size,
  pub readonly bites_left: Size,
  cheer: Cheer,
  rng: random.Rng,
}
  // Every letter in the worm came from a word that it ate, and none is used twice.
  claim every letter: Char { @body.holds(letter) <= times_eaten(@page.plots, letter) }

  // The worm never waits for a letter that's gone.
  claim every letter in @body.craving { @body.stomach.has(letter) or is_left(@page.plots, letter) }

  // It always craves something, until it has eaten its whole page and grown.
  claim if @body.craving.is_empty() { is_bare(@page.plots) and @body.segments.size > 0 }

  claim @steps_left <= 9 and @bites_left <= 3
  claim every method { page.only_loses_words(old @page, @page) }
  claim every method { tastes.lasts(old @tastes, @tastes) }

  claim every method { keeps_to_budget(old self, self) }

// Only a new day brings more steps or bites. Until then, every move and every word is paid for.
pub spec fn keeps_to_budget(before: Game, after: Game) -> Bool {
  if after.day == before.day {
    after.steps_left <= before.steps_left - distance(before.spot, after.spot)
      and after.bites_left
        == before.bites_left - (holes(after.page.plots) - holes(before.page.plots))
  } else {
    after.day == before.day + 1 and after.spot == before.spot and after.page == before.page
  }
}

pub spec fn is_bare(plots: [Plot]) -> Bool {
  every plot in plots { plot.is_eaten }
}

spec fn holes(plots: [Plot]) -> Int { plots.count(plot => plot.is_eaten) }

spec fn times_eaten(plots: [Plot], letter: Char) -> Int {
  plots.sum(plot => if plot.is_eaten { plot.word.times_spelled(letter) } else { 0 })
}

spec fn is_left(plots: [Plot], letter: Char) -> Bool {
  any plot in plots { not plot.is_eaten and plot.word.times_spelled(letter) > 0 }
}

// The letter is in an uneaten word that's at most 4 steps beyond the nearest one.
spec fn is_scented(plots: [Plot], spot: Spot, letter: Char) -> Bool {
  any plot in plots {
    is_in_range(plots, spot, plot) and plot.word.letters.has(letter)
  }
}

spec fn is_in_range(plots: [Plot], spot: Spot, plot: Plot) -> Bool {
  not plot.is_eaten and every other in plots {
    other.is_eaten or distance(spot, plot.word.spot) <= distance(spot, other.word.spot) + 4
  }
}

pub type Refusal = no_such_word | already_eaten | clogged | no_bites | too_far(Int)
pub type SpitRefusal = not_in_stomach | no_steps | irreplaceable

pub data Meal { at: Size, steps: Int, events: List<Event>, new_tastes: List<(Flavor, Taste)> }
pub data Night { new_segment: List<Char>?, castings: List<Char>, has_fasted: Bool }

// The worm is on the page or in its margin.
pub spec fn Game.is_on_page(self) -> Bool {
  0 <= @spot.row < @page.rows.size and -2 <= @spot.column < 60
}

// Returns none if the text has no words.
pub fn hatch(text: Str, take rng: random.Rng, edition: Edition) -> Game? {
  claim if result is some(game) {
    every letter in game.body.craving { is_scented(game.page.plots, game.spot, letter) }
  }

  fresh = Page(text, edition)
  first = try fresh.plots.first()
  spot = Spot { row: first.word.spot.row, column: margin }
  var body = Body()
  body.crave(letters_near(fresh, spot), edit rng)
  Game {
    page: fresh,
    body,
    tastes: Tastes(),
    spot,
    day: 1,
    steps_left: mood.mood_of(false, mood.hatching_cheer).steps,
    cheer: mood.hatching_cheer,
    bites_left: bites_per_day,
    rng,
  }
}

fn has_left(home: Page, letter: Char) -> Bool {
  claim result == is_left(home.plots, letter)

  home.plots.any(plot => not plot.is_eaten and plot.word.letters.has(letter))
}

fn letters_near(home: Page, spot: Spot) -> List<Char> {
  claim every letter in result { is_left(home.plots, letter) }
  claim result.is_empty() == is_bare(home.plots)
  claim every letter: Char { result.has(letter) == is_scented(home.plots, spot, letter) }

  nearest = nearest_where(home, spot, _ => true) else return []
  range = steps_between(spot, home.plots[nearest].word.spot) + scent_range
  var letters = List<Char>()
  for at, plot in home.plots {
    invariant if at > nearest { letters.size > 0 }

    // So far, there are just the letters of the words in range, and all of those.
    invariant every letter in letters { is_scented(home.plots, spot, letter) }
    invariant every seen in 0..at {
      if is_in_range(home.plots, spot, home.plots[seen]) {
        every letter in home.plots[seen].word.letters { letters.has(letter) }
      }
    }

    if not plot.is_eaten and steps_between(spot, plot.word.spot) <= range {
      letters.extend(plot.word.letters)
    }
  }

  letters
}

// The word at `at` is nearer than the other, or else as near and read no later.
spec fn comes_first(plots: [Plot], spot: Spot, at: Int, other: Int) -> Bool {
  if not (0 <= at < plots.size and 0 <= other < plots.size) { return false }
  lead = distance(spot, plots[other].word.spot) - distance(spot, plots[at].word.spot)
  lead > 0 or (lead == 0 and at <= other)
}

spec fn is_copy(plot: Plot, spelling: Str) -> Bool {
  words.plain_form(words.reading(plot.word.spelling, plot.word.edition))
    == words.plain_form(words.reading(spelling, plot.word.edition))
}

spec fn is_uneaten_copy(plot: Plot, spelling: Str) -> Bool {
  not plot.is_eaten and is_copy(plot, spelling)
}

spec fn Game.is_nearest_copy(self, at: Int, spelling: Str) -> Bool {
  0 <= at < @page.plots.size
    and is_uneaten_copy(@page.plots[at], spelling)
    and every other, plot in @page.plots {
      if is_uneaten_copy(plot, spelling) { comes_first(@page.plots, @spot, at, other) }
    }
}

spec fn Game.has_copy_within(self, steps: Int, spelling: Str) -> Bool {
  any plot in @page.plots {
    is_uneaten_copy(plot, spelling) and distance(@spot, plot.word.spot) <= steps
  }
}

// Whether this reason for refusing a word is true.
spec fn Game.is_fair(self, refusal: Refusal, spelling: Str) -> Bool {
  match refusal {
    :no_such_word => every plot in @page.plots { not is_copy(plot, spelling) }
    :already_eaten => (any plot in @page.plots { is_copy(plot, spelling) })
      and every plot in @page.plots { not is_uneaten_copy(plot, spelling) }
    :clogged => @body.is_clogged()
    :no_bites => @bites_left == 0
    :too_far(steps) => steps > @steps_left
      and @has_copy_within(steps, spelling)
      and not @has_copy_within(steps - 1, spelling)
  }
}

// Finds the nearest uneaten word that passes the test. A tie goes to the one that's read first.
pub fn nearest_where(home: Page, spot: Spot, test: fn(words.Word) -> Bool) -> Size? {
  claim if result is some(at) { at < home.plots.size and not home.plots[at].is_eaten }
  claim if result is some(at) { test(home.plots[at].word) }
  claim every other, plot in home.plots {
    if not plot.is_eaten and test(plot.word) {
      result is some(at) and comes_first(home.plots, spot, at, other)
    }
  }

  var nearest: Size? = none, fewest_steps = 0
  for at, plot in home.plots {
    invariant if nearest is some(best) {
      best < at and fewest_steps == distance(spot, home.plots[best].word.spot)
    }

    // The word that's held beats every other that has been seen so far.
    invariant every other in 0..at {
      if not home.plots[other].is_eaten and test(home.plots[other].word) {
        nearest is some(best) and comes_first(home.plots, spot, best, other)
      }
    }

    if plot.is_eaten or not test(plot.word) { continue }
    steps = steps_between(spot, plot.word.spot)
    if nearest is none or steps < fewest_steps {
      nearest = at
      fewest_steps = steps
    }
  }

  nearest
}

// Finds the nearest uneaten word with this spelling.
pub fn Game.find(self, spelling: Str) -> Size {
  claim if succeeds {
    result < @page.plots.size and not @page.plots[result].is_eaten
  }

  claim if succeeds { @is_nearest_copy(result, spelling) }
  claim if fails refusal {
    refusal is :no_such_word | :already_eaten and @is_fair(refusal, spelling)
  }

  name = words.name_of(spelling, @page.edition)
  nearest_where(@page, @spot, word => word.name == name) else {
    if @page.plots.any(plot => plot.word.name == name) { fail Refusal.already_eaten }
    fail Refusal.no_such_word
  }
}

pub fn Game.mood(self) -> Mood { mood.mood_of(@body.is_clogged(), @cheer) }

// The last word took a bite, so a worm that has all of its bites has slept since.
pub fn Game.is_moth(self) -> Bool {
  @bites_left == bites_per_day and @body.segments.size > 0 and @page.words_left() == 0
}

pub fn Game.steps_to(self, at: Size) -> Int { steps_between(@spot, @page.plots[at].word.spot) }

// Lists the words that today's steps could reach, nearest first, and each spelling only once.
pub fn Game.in_reach(self) -> List<Size> {
  var found = List<Size>()
  for at, plot in @page.plots {
    if not plot.is_eaten and @steps_to(at) <= @steps_left { found.push(at) }
  }

  var names = Set<Text>()
  found.sorted_by(at => @steps_to(at)).filter(at => names.add(@page.plots[at].word.name))
}

// Returns where these steps would lead, stopping at the page's edge and at the day's last step.
pub fn Game.spot_along(self, direction: Direction, steps: Size) -> Spot {
  reach = min(steps, @steps_left)
  Spot {
    row: (@spot.row + direction.rows * reach).clamp(0, @page.rows.size - 1),
    column: (@spot.column + direction.columns * reach).clamp(margin, layout.page_width - 1),
  }
}

// Tunnels as far toward the goal as today's steps allow, and returns how many it took.
pub fn Game.tunnel(edit self, goal: Spot) -> Int {
  claim result == distance(old @spot, @spot) and @steps_left == old @steps_left - result
  claim @spot == goal or @steps_left == 0
  claim distance(@spot, goal) == distance(old @spot, goal) - result
  claim identical(self, Game { ..old self, spot: @spot, steps_left: @steps_left })

  rows = (goal.row - @spot.row).clamp(-@steps_left, @steps_left)
  sideways = (@steps_left - rows.abs()) * stride
  columns = (goal.column - @spot.column).clamp(-sideways, sideways)
  reached = Spot { row: @spot.row + rows, column: @spot.column + columns }
  steps = steps_between(@spot, reached)
  @spot = reached
  @steps_left -= steps
  steps
}

// Tunnels to the nearest word with this spelling, and eats it.
pub fn Game.eat(edit self, spelling: Str) -> Meal {
  claim if fails { identical(self, old self) }
  claim @day == old @day
  claim if succeeds { not @is_moth() }

  // A worm with room and a bite left eats any word that it can reach. Otherwise it says why not.
  claim succeeds
    == (not (old @body).is_clogged()
      and old @bites_left > 0
      and (old self).has_copy_within(old @steps_left, spelling))
  claim if fails refusal { (old self).is_fair(refusal, spelling) }

  // It eats the word that was named, and the nearest copy of that.
  claim if succeeds { (old self).is_nearest_copy(result.at, spelling) }
  claim if succeeds { result.steps == distance(old @spot, @spot) }
  claim @body.segments == old @body.segments and @body.craving == old @body.craving

  // A meal takes one bite, and the steps that lead to it.
  claim if succeeds { @bites_left == old @bites_left - 1 }
  claim if succeeds { @steps_left == old @steps_left - distance(old @spot, @spot) }

  // Just one word goes. The worm is where it stood, and has its letters.
  claim if succeeds {
    spec plot = (old @page.plots)[result.at]
    not plot.is_eaten
      and @page.plots == (old @page.plots).with_item_at(result.at, Plot { ..plot, is_eaten: true })
      and @spot == plot.word.spot
      and @body.stomach == old @body.stomach + plot.word.letters
  }

  @eat_at(@find(spelling))
}

// Tunnels to the word at this position in the page's plots, and eats it.
pub fn Game.eat_at(edit self, at: Size) -> Meal {
  require at < @page.plots.size and not @page.plots[at].is_eaten
  claim if fails { identical(self, old self) }
  claim @day == old @day

  steps = @steps_to(at)
  if @body.is_clogged() { fail Refusal.clogged }
  if @bites_left == 0 { fail Refusal.no_bites }
  if steps > @steps_left { fail Refusal.too_far(steps) }

  word = @page.plots[at].word
  @spot = word.spot
  @steps_left -= steps
  @bites_left -= 1
  @body.swallow(word.letters)
  @page.eat(at)

  events = reactions(word, @tastes, @body)
  @cheer = mood.after(@cheer, events)

  // The worm blames a familiar food for feeling bad, or thanks it for feeling fine.
  feeling: Taste = if mood.mood_of(@body.is_clogged(), @cheer).is_sour() {
    :loathes
  } else {
    :loves
  }

  new_tastes = @tastes.remember(word, feeling).map(flavor => (flavor, feeling))
  Meal { at, steps, events, new_tastes }
}

fn reactions(word: words.Word, known: Tastes, fed: Body) -> List<Event> {
  var events = List<Event>()
  if treats.is_treat(word.name) { events.push(:treat) }
  match known.toward(word) {
    some(:loves) => events.push(:loved)
    some(:loathes) => events.push(:loathed)
    none => {}
  }

  if fed.is_clogged() { events.push(:clog) }
  events
}

// Takes every copy of the letter out of the stomach, unless that would leave the worm craving a
// letter that's gone.
pub fn Game.spit(edit self, letter: Char) {
  claim if fails { identical(self, old self) }

  // It's refused for the first of these reasons that's true, and for no other.
  claim if not (old @body.stomach).has(letter) {
    fails :not_in_stomach
  } else if old @steps_left == 0 {
    fails :no_steps
  } else if (old @body.craving).has(letter) and not is_left(old @page.plots, letter) {
    fails :irreplaceable
  } else {
    succeeds
  }

  // It takes one step and every copy of that letter. The other letters keep their order.
  claim if succeeds { @steps_left == old @steps_left - 1 }
  claim if succeeds {
    @body.stomach == (old @body.stomach).filter(other => other != letter)
  }

  // Nothing else changes.
  claim identical(self, Game { ..old self, body: @body, steps_left: @steps_left })
  claim @body.segments == old @body.segments and @body.craving == old @body.craving

  // Making room never clogs a worm, even if it gives up a letter that it had a use for.
  claim if @body.is_clogged() { (old @body).is_clogged() }

  if not @body.stomach.has(letter) { fail SpitRefusal.not_in_stomach }
  if @steps_left == 0 { fail SpitRefusal.no_steps }
  if @body.craving.has(letter) and not has_left(@page, letter) { fail SpitRefusal.irreplaceable }

  @steps_left -= 1
  @body.spit(letter)
}

// The worm grows if it can, asks for its next segment, and passes some letters that it can't use.
pub fn Game.sleep(edit self) -> Night {
  claim @day == old @day + 1
  claim @page == old @page and @spot == old @spot

  // A worm with all of its letters grows the segment that it craved, and its old ones stay.
  spec was = old @body
  spec is_ready = was.craving.size > 0 and every letter in was.craving { was.stomach.has(letter) }
  claim if is_ready {
    @body.segments == was.segments + [was.craving] and result.new_segment == was.craving
  } else {
    @body.segments == was.segments and result.new_segment is none
  }

  // An unmet craving stays, and so do the letters that were gathered for it.
  claim if was.craving.size > 0 and not is_ready {
    @body.craving == was.craving
      and every letter in was.craving { @body.stomach.has(letter) == was.stomach.has(letter) }
  }

  // A new craving is for letters that are in the stomach or near by.
  claim if is_ready {
    every letter in @body.craving {
      @body.stomach.has(letter) or is_scented(@page.plots, @spot, letter)
    }
  }

  // With the page bare, the last craving's letters can only have been in the stomach.
  claim if is_bare(@page.plots) { @body.segments.size > 0 }
  claim @is_moth() == is_bare(@page.plots)

  // No letter appears or vanishes in the night.
  claim every letter: Char {
    @body.holds(letter) + result.castings.count_of(letter) == was.holds(letter)
  }

  // The worm is never stuck for good: it wakes able to move, and a day's fast clears any clog.
  claim @bites_left == 3 and @steps_left >= 4 and @steps_left == @mood().steps
  claim if old @bites_left == 3 { not @body.is_clogged() }

  has_fasted = @bites_left == bites_per_day
  new_segment = if @body.grow() { @body.segments.last() } else { none }
  if @body.craving.is_empty() { @body.crave(letters_near(@page, @spot), edit @rng) }
  castings = @body.digest(if has_fasted { @body.stomach.size } else { letters_passed })

  var events = List<Event>()
  if has_fasted { events.push(:fast) }
  if new_segment is not none { events.push(:growth) }
  @cheer = mood.after(mood.settled(@cheer), events)

  @day += 1
  @steps_left = mood.mood_of(@body.is_clogged(), @cheer).steps
  @bites_left = bites_per_day
  Night { new_segment, castings, has_fasted }
}
