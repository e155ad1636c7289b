// Finds what a player means on a first-edition page, whose words aren't all the ones that its text
// would have today. There, It‘s is the two words "It" and "s", and ĳs has other letters than ijs.
import unicode
import ./cleaning
import ./editions
import ./geometry { Spot, steps_between }
import ./page { Page, Plot }
import ./words

// Returns the uneaten words, in reading order, that make up a copy of the typed word by today's
// rules. Returns none if there are no such words, or the page's own names are enough to go by.
pub fn stand_in(home: Page, spot: Spot, typed: Str) -> List<Size>? {
  claim if home.edition is not :first { result is none }

  // A word that's still on the page as typed needs none, unless an apostrophe may have split a
  // copy.
  spec as_typed = words.name_of(typed, :first)
  claim if not as_typed.contains("'")
      and any plot in home.plots { not plot.is_eaten and plot.word.name == as_typed } {
    result is none
  }

  if home.edition is not :first { return none }
  name = words.name_of(typed, :first)
  is_there = home.plots.any(plot => not plot.is_eaten and plot.word.name == name)
  if is_there and not name.contains("'") { return none }

  wanted = name_today(typed)
  copies = runs(home).filter(run => name_today(spelling(home, run)) == wanted)

  // The worm may crave the very letters that were typed, so those come before a nearer copy.
  exact = copies.filter(run => words.name_of(spelling(home, run), :first) == name)
  best = if exact.is_empty() { copies } else { exact }
  best.min_by(run => steps_between(spot, home.plots[run[0]].word.spot))
}

// The name that this spelling would have on a new page.
fn name_today(word: Str) -> Text {
  if word.is_ascii() { return word.lower_ascii() }
  words.name_of(unicode.nfc(cleaning.tidy(word, editions.newest)), editions.newest)
}

// Groups the uneaten words that would be one on a new page.
fn runs(home: Page) -> List<List<Size>> {
  var found = List<List<Size>>()
  for pieces in home.rows {
    for i, piece in pieces {
      :word(at) = piece else continue
      if home.plots[at].is_eaten { continue }
      if pieces[..i] is [.., :word(before), :gap(between)]
          and is_one_word(home.plots[before], between, home.plots[at]) {
        found[found.size - 1].push(at)
      } else {
        found.push([at])
      }
    }
  }

  found
}

fn is_one_word(left: Plot, gap: Str, right: Plot) -> Bool {
  not left.is_eaten
    and gap.contains("‘")
    and words.words_in(left.word.spelling + gap + right.word.spelling).size == 1
}

fn spelling(home: Page, run: [Size]) -> Text {
  run.map(at => home.plots[at].word.spelling).join("'")
}
