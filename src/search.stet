// Looks for words and letters on a page, from where the worm is.
import ./editions { Edition }
import ./geometry { Spot, distance, steps_between }
import ./old_pages
import ./page { Page, Plot, is_bare, is_left }
import ./words { Word }

// Cravings come from the nearest word left, and from those up to this many steps beyond it.
const scent_range = 4

pub type Miss = no_such_word | already_eaten

// Returns the uneaten words that a typed word means, in reading order. That's its nearest copy,
// except on a first-edition page, where it may be spelled another way or split into several words.
pub fn find(home: Page, spot: Spot, typed: Str) -> List<Size> {
  claim if old_pages.stand_in(home, spot, typed) is none and succeeds {
    result is [at] and is_nearest_copy(home, spot, at, typed)
  }

  claim if fails miss { is_true(miss, home, typed) }

  old_pages.stand_in(home, spot, typed) else [nearest_copy(home, spot, typed)]
}

// Finds the nearest uneaten word that has the typed word's name.
fn nearest_copy(home: Page, spot: Spot, typed: Str) -> Size {
  claim if succeeds { result < home.plots.size and not home.plots[result].is_eaten }
  claim if succeeds { is_nearest_copy(home, spot, result, typed) }
  claim if fails miss { is_true(miss, home, typed) }

  name = words.name_of(typed, home.edition)
  nearest_where(home, spot, word => word.name == name) else {
    if home.plots.any(plot => plot.word.name == name) { fail Miss.already_eaten }
    fail Miss.no_such_word
  }
}

// Finds the nearest uneaten word that passes the test. A tie goes to the one that's read first.
pub fn nearest_where(home: Page, spot: Spot, test: fn(Word) -> Bool) -> Size? {
  claim if result is some(at) { at < home.plots.size and not home.plots[at].is_eaten }
  claim if result is some(at) { test(home.plots[at].word) }
  claim every other, plot in home.plots {
    if not plot.is_eaten and test(plot.word) {
      result is some(at) and comes_first(home.plots, spot, at, other)
    }
  }

  var nearest: Size? = none, fewest_steps = 0
  for at, plot in home.plots {
    invariant if nearest is some(best) {
      best < at and fewest_steps == distance(spot, home.plots[best].word.spot)
    }

    // The word that's held beats every other that has been seen so far.
    invariant every other in 0..at {
      if not home.plots[other].is_eaten and test(home.plots[other].word) {
        nearest is some(best) and comes_first(home.plots, spot, best, other)
      }
    }

    if plot.is_eaten or not test(plot.word) { continue }
    steps = steps_between(spot, plot.word.spot)
    if nearest is none or steps < fewest_steps {
      nearest = at
      fewest_steps = steps
    }
  }

  nearest
}

// Lists the uneaten words within these steps, nearest first, and each name only once.
pub fn in_reach(home: Page, spot: Spot, steps: Int) -> List<Size> {
  var found = List<Size>()
  for at, plot in home.plots {
    if not plot.is_eaten and steps_between(spot, plot.word.spot) <= steps { found.push(at) }
  }

  var names = Set<Text>()
  found
    .sorted_by(at => steps_between(spot, home.plots[at].word.spot))
    .filter(at => names.add(home.plots[at].word.name))
}

// The letters that a new craving can take from the page.
pub fn letters_near(home: Page, spot: Spot) -> List<Char> {
  claim every letter in result { is_left(home.plots, letter) }
  claim result.is_empty() == is_bare(home.plots)
  claim every letter: Char { result.has(letter) == is_scented(home.plots, spot, letter) }

  nearest = nearest_where(home, spot, _ => true) else return []
  range = steps_between(spot, home.plots[nearest].word.spot) + scent_range
  var letters = List<Char>()
  for at, plot in home.plots {
    invariant if at > nearest { letters.size > 0 }

    // So far, there are just the letters of the words in range, and all of those.
    invariant every letter in letters { is_scented(home.plots, spot, letter) }
    invariant every seen in 0..at {
      if is_in_range(home.plots, spot, home.plots[seen]) {
        every letter in home.plots[seen].word.letters { letters.has(letter) }
      }
    }

    if not plot.is_eaten and steps_between(spot, plot.word.spot) <= range {
      letters.extend(plot.word.letters)
    }
  }

  letters
}

// The terms that claims use.

// The word at `at` is nearer than the other, or else as near and read no later.
spec fn comes_first(plots: [Plot], spot: Spot, at: Int, other: Int) -> Bool {
  if not (0 <= at < plots.size and 0 <= other < plots.size) { return false }
  lead = distance(spot, plots[other].word.spot) - distance(spot, plots[at].word.spot)
  lead > 0 or (lead == 0 and at <= other)
}

spec fn is_copy(plot: Plot, typed: Str, edition: Edition) -> Bool {
  words.plain_form(words.reading(plot.word.spelling, edition))
    == words.plain_form(words.reading(typed, edition))
}

spec fn is_uneaten_copy(plot: Plot, typed: Str, edition: Edition) -> Bool {
  not plot.is_eaten and is_copy(plot, typed, edition)
}

pub spec fn is_nearest_copy(home: Page, spot: Spot, at: Int, typed: Str) -> Bool {
  0 <= at < home.plots.size
    and is_uneaten_copy(home.plots[at], typed, home.edition)
    and every other, plot in home.plots {
      if is_uneaten_copy(plot, typed, home.edition) { comes_first(home.plots, spot, at, other) }
    }
}

pub spec fn has_copy_within(home: Page, spot: Spot, steps: Int, typed: Str) -> Bool {
  any plot in home.plots {
    is_uneaten_copy(plot, typed, home.edition) and distance(spot, plot.word.spot) <= steps
  }
}

pub spec fn is_true(miss: Miss, home: Page, typed: Str) -> Bool {
  match miss {
    :no_such_word => every plot in home.plots { not is_copy(plot, typed, home.edition) }
    :already_eaten => (any plot in home.plots { is_copy(plot, typed, home.edition) })
      and every plot in home.plots { not is_uneaten_copy(plot, typed, home.edition) }
  }
}

// The letter is in an uneaten word that's at most 4 steps beyond the nearest one.
pub spec fn is_scented(plots: [Plot], spot: Spot, letter: Char) -> Bool {
  any plot in plots {
    is_in_range(plots, spot, plot) and plot.word.letters.has(letter)
  }
}

spec fn is_in_range(plots: [Plot], spot: Spot, plot: Plot) -> Bool {
  not plot.is_eaten and every other in plots {
    other.is_eaten or distance(spot, plot.word.spot) <= distance(spot, other.word.spot) + 4
  }
}
