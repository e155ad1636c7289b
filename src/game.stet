// A worm's days on its page: tunneling, eating and sleeping.
part progress

import random
import ./body { Body }
import ./editions { Edition }
import ./geometry { Direction, Spot, distance, margin, steps_between, stride }
import ./layout
import ./mood { Cheer, Event, Mood }
import ./old_pages
import ./page { Page, Plot, holes, is_bare, is_left, times_eaten }
import ./search { has_copy_within, is_nearest_copy, is_scented }
import ./tastes { Flavor, Taste, Tastes }
import ./treats
import ./words

pub const bites_per_day = 3

// How many unused letters pass in a night, unless the worm has fasted.
const letters_passed = 6

pub type Game {
  pub readonly page: Page,
  pub readonly body: Body,
  pub readonly tastes: Tastes,
  pub readonly spot: Spot,
  pub readonly day: Int,
  pub readonly steps_left: Size,
  pub readonly bites_left: Size,
  cheer: Cheer,
  rng: random.Rng,
}
  // Every letter in the worm came from a word that it ate, and none is used twice.
  claim every letter: Char { @body.holds(letter) <= times_eaten(@page.plots, letter) }

  // The worm never waits for a letter that's gone.
  claim every letter in @body.craving { @body.stomach.has(letter) or is_left(@page.plots, letter) }

  // It always craves something, until it has eaten its whole page and grown.
  claim if @body.craving.is_empty() { is_bare(@page.plots) and @body.segments.size > 0 }

  claim @steps_left <= 9 and @bites_left <= 3
  claim every method { page.only_loses_words(old @page, @page) }
  claim every method { tastes.lasts(old @tastes, @tastes) }

  claim every method { keeps_to_budget(old self, self) }

pub type Refusal = missing(search.Miss) | clogged | no_bites | too_far(Int)
pub type SpitRefusal = not_in_stomach | no_steps | irreplaceable

pub data Meal { at: Size, steps: Int, events: List<Event>, new_tastes: List<(Flavor, Taste)> }
pub data Night { new_segment: List<Char>?, castings: List<Char>, has_fasted: Bool }

// Returns none if the text has no words.
pub fn hatch(text: Str, take rng: random.Rng, edition: Edition) -> Game? {
  claim if result is some(game) {
    every letter in game.body.craving { is_scented(game.page.plots, game.spot, letter) }
  }

  fresh = Page(text, edition) catch _ {
    panic("a letter is still one when its marks are joined to it")
  }

  first = try fresh.plots.first()
  spot = Spot { row: first.word.spot.row, column: margin }
  var body = Body()
  body.crave(search.letters_near(fresh, spot), edit rng)
  Game {
    page: fresh,
    body,
    tastes: Tastes(),
    spot,
    day: 1,
    steps_left: mood.mood_of(false, mood.hatching_cheer).steps,
    cheer: mood.hatching_cheer,
    bites_left: bites_per_day,
    rng,
  }
}

pub fn Game.mood(self) -> Mood { mood.mood_of(@body.is_clogged(), @cheer) }

// The last word took a bite, so a worm that has all of its bites has slept since.
pub fn Game.is_moth(self) -> Bool {
  @bites_left == bites_per_day and @body.segments.size > 0 and @page.words_left() == 0
}

pub fn Game.steps_to(self, at: Size) -> Int { steps_between(@spot, @page.plots[at].word.spot) }

// Returns where these steps would lead, stopping at the page's edge and at the day's last step.
pub fn Game.spot_along(self, direction: Direction, steps: Size) -> Spot {
  reach = min(steps, @steps_left)
  Spot {
    row: (@spot.row + direction.rows * reach).clamp(0, @page.rows.size - 1),
    column: (@spot.column + direction.columns * reach).clamp(margin, layout.page_width - 1),
  }
}

// Tunnels as far toward the goal as today's steps allow, and returns how many it took.
pub fn Game.tunnel(edit self, goal: Spot) -> Int {
  claim result == distance(old @spot, @spot) and @steps_left == old @steps_left - result
  claim @spot == goal or @steps_left == 0
  claim distance(@spot, goal) == distance(old @spot, goal) - result
  claim identical(self, Game { ..old self, spot: @spot, steps_left: @steps_left })

  rows = (goal.row - @spot.row).clamp(-@steps_left, @steps_left)
  sideways = (@steps_left - rows.abs()) * stride
  columns = (goal.column - @spot.column).clamp(-sideways, sideways)
  reached = Spot { row: @spot.row + rows, column: @spot.column + columns }
  steps = steps_between(@spot, reached)
  @spot = reached
  @steps_left -= steps
  steps
}

// Tunnels to the typed word and eats it, adding to `meals`. That's one meal, unless a first-edition
// page has the word in parts. Then each is a meal, and a later one may be refused.
pub fn Game.eat(edit self, typed: Str, edit meals: List<Meal>) {
  claim @day == old @day
  claim @body.segments == old @body.segments and @body.craving == old @body.craving

  // The rest is about a word that the page's own names are enough to find, as on any new page.
  spec is_by_name = old_pages.stand_in(old @page, old @spot, typed) is none
  claim if is_by_name and fails { identical(self, old self) and meals == old meals }

  // A worm with room and a bite left eats any word that it can reach. Otherwise it says why not.
  claim if is_by_name {
    succeeds
      == (not (old @body).is_clogged()
        and old @bites_left > 0
        and has_copy_within(old @page, old @spot, old @steps_left, typed))
  }

  claim if is_by_name and fails refusal { (old self).is_fair(refusal, typed) }

  // It eats the word that was named, and the nearest copy of that.
  claim if is_by_name and succeeds {
    meals is [.., meal]
      and meals == old meals + [meal]
      and is_nearest_copy(old @page, old @spot, meal.at, typed)
      and is_one_meal(old self, self, meal)
      and not @is_moth()
  }

  parts = search.find(@page, @spot, typed) catch miss { fail Refusal.missing(miss) }
  for done, at in parts {
    // A word that's found by name has just one part.
    invariant if done == 0 { identical(self, old self) and meals == old meals }
    invariant if done == 1 {
      meals is [.., meal]
        and meals == old meals + [meal]
        and meal.at == parts[0]
        and is_one_meal(old self, self, meal)
    }

    meals.push(@eat_at(at))
  }
}

// Tunnels to the word at this position in the page's plots, and eats it.
fn Game.eat_at(edit self, at: Size) -> Meal {
  require at < @page.plots.size and not @page.plots[at].is_eaten
  claim if fails { identical(self, old self) }
  claim @day == old @day
  claim if succeeds { result.at == at and is_one_meal(old self, self, result) }
  claim if succeeds { not @is_moth() }

  steps = @steps_to(at)
  if @body.is_clogged() { fail Refusal.clogged }
  if @bites_left == 0 { fail Refusal.no_bites }
  if steps > @steps_left { fail Refusal.too_far(steps) }

  word = @page.plots[at].word
  @spot = word.spot
  @steps_left -= steps
  @bites_left -= 1
  @body.swallow(word.letters)
  @page.eat(at)

  events = reactions(word, @tastes, @body)
  @cheer = mood.after(@cheer, events)

  // The worm blames a familiar food for feeling bad, or thanks it for feeling fine.
  feeling: Taste = if @mood().is_sour() { :loathes } else { :loves }
  new_tastes = @tastes.remember(word, feeling).map(flavor => (flavor, feeling))
  Meal { at, steps, events, new_tastes }
}

fn reactions(word: words.Word, known: Tastes, fed: Body) -> List<Event> {
  var events = List<Event>()
  if treats.is_treat(word.name) { events.push(:treat) }
  match known.toward(word) {
    some(:loves) => events.push(:loved)
    some(:loathes) => events.push(:loathed)
    none => {}
  }

  if fed.is_clogged() { events.push(:clog) }
  events
}

// Takes every copy of the letter out of the stomach, unless that would leave the worm craving a
// letter that's gone.
pub fn Game.spit(edit self, letter: Char) {
  claim if fails { identical(self, old self) }

  // It's refused for the first of these reasons that's true, and for no other.
  claim if not (old @body.stomach).has(letter) {
    fails :not_in_stomach
  } else if old @steps_left == 0 {
    fails :no_steps
  } else if (old @body.craving).has(letter) and not is_left(old @page.plots, letter) {
    fails :irreplaceable
  } else {
    succeeds
  }

  // It takes one step and every copy of that letter. The other letters keep their order.
  claim if succeeds { @steps_left == old @steps_left - 1 }
  claim if succeeds {
    @body.stomach == (old @body.stomach).filter(other => other != letter)
  }

  // Nothing else changes.
  claim identical(self, Game { ..old self, body: @body, steps_left: @steps_left })
  claim @body.segments == old @body.segments and @body.craving == old @body.craving

  // Making room never clogs a worm, even if it gives up a letter that it had a use for.
  claim if @body.is_clogged() { (old @body).is_clogged() }

  if not @body.stomach.has(letter) { fail SpitRefusal.not_in_stomach }
  if @steps_left == 0 { fail SpitRefusal.no_steps }
  if @body.craving.has(letter) and not @page.has_left(letter) { fail SpitRefusal.irreplaceable }

  @steps_left -= 1
  @body.spit(letter)
}

// The worm grows if it can, asks for its next segment, and passes some letters that it can't use.
pub fn Game.sleep(edit self) -> Night {
  claim @day == old @day + 1
  claim @page == old @page and @spot == old @spot

  // A worm with all of its letters grows the segment that it craved, and its old ones stay.
  spec was = old @body
  spec is_ready = was.craving.size > 0 and every letter in was.craving { was.stomach.has(letter) }
  claim if is_ready {
    @body.segments == was.segments + [was.craving] and result.new_segment == was.craving
  } else {
    @body.segments == was.segments and result.new_segment is none
  }

  // An unmet craving stays, and so do the letters that were gathered for it.
  claim if was.craving.size > 0 and not is_ready {
    @body.craving == was.craving
      and every letter in was.craving { @body.stomach.has(letter) == was.stomach.has(letter) }
  }

  // A new craving is for letters that are in the stomach or near by.
  claim if is_ready {
    every letter in @body.craving {
      @body.stomach.has(letter) or is_scented(@page.plots, @spot, letter)
    }
  }

  // With the page bare, the last craving's letters can only have been in the stomach.
  claim if is_bare(@page.plots) { @body.segments.size > 0 }
  claim @is_moth() == is_bare(@page.plots)

  // No letter appears or vanishes in the night.
  claim every letter: Char {
    @body.holds(letter) + result.castings.count_of(letter) == was.holds(letter)
  }

  // The worm is never stuck for good: it wakes able to move, and a day's fast clears any clog.
  claim @bites_left == 3 and @steps_left >= 4 and @steps_left == @mood().steps
  claim if old @bites_left == 3 { not @body.is_clogged() }

  has_fasted = @bites_left == bites_per_day
  new_segment = if @body.grow() { @body.segments.last() } else { none }
  if @body.craving.is_empty() { @body.crave(search.letters_near(@page, @spot), edit @rng) }
  castings = @body.digest(if has_fasted { @body.stomach.size } else { letters_passed })

  var events = List<Event>()
  if has_fasted { events.push(:fast) }
  if new_segment is not none { events.push(:growth) }
  @cheer = mood.after(mood.settled(@cheer), events)

  @day += 1
  @steps_left = @mood().steps
  @bites_left = bites_per_day
  Night { new_segment, castings, has_fasted }
}

// The terms that claims use.

// Only a new day brings more steps or bites. Until then, every move and every word is paid for.
pub spec fn keeps_to_budget(before: Game, after: Game) -> Bool {
  if after.day == before.day {
    after.steps_left <= before.steps_left - distance(before.spot, after.spot)
      and after.bites_left
        == before.bites_left - (holes(after.page.plots) - holes(before.page.plots))
  } else {
    after.day == before.day + 1 and after.spot == before.spot and after.page == before.page
  }
}

// The worm is on the page or in its margin.
pub spec fn Game.is_on_page(self) -> Bool {
  0 <= @spot.row < @page.rows.size and -2 <= @spot.column < 60
}

// A meal takes room, one bite, and the steps that lead to it. Just one word goes, and the worm is
// where that stood, and has its letters.
spec fn is_one_meal(before: Game, after: Game, meal: Meal) -> Bool {
  plot = before.page.plots.get(meal.at) else return false
  not before.body.is_clogged()
    and meal.steps == distance(before.spot, after.spot)
    and after.bites_left == before.bites_left - 1
    and after.steps_left == before.steps_left - distance(before.spot, after.spot)
    and not plot.is_eaten
    and after.page.plots == before.page.plots.with_item_at(meal.at, Plot { ..plot, is_eaten: true })
    and after.spot == plot.word.spot
    and after.body.stomach == before.body.stomach + plot.word.letters
}

// Whether this reason for refusing a word is true.
spec fn Game.is_fair(self, refusal: Refusal, typed: Str) -> Bool {
  match refusal {
    :missing(miss) => search.is_true(miss, @page, typed)
    :clogged => @body.is_clogged()
    :no_bites => @bites_left == 0
    :too_far(steps) => steps > @steps_left
      and has_copy_within(@page, @spot, steps, typed)
      and not has_copy_within(@page, @spot, steps - 1, typed)
  }
}
