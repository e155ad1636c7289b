// Where a worm's letters go: into the stomach, and from there into a segment or out as castings.
import bytes { Bytes }
import random

// A stomach with more unused letters than this is clogged.
pub const stomach_room = 14

const shortest_segment = 3
const longest_segment = 6

pub type Body {
  pub readonly segments: List<List<Char>> = [],  // From the tail to the head.
  pub readonly stomach: List<Char> = [],         // Oldest first.
  pub readonly craving: List<Char> = [],         // The letters of the next segment.
}
  // A craving never repeats a letter, so one of each is enough to meet it.
  // allow(slow-guard): a craving has at most 6 letters.
  claim every letter in @craving { @craving.count(other => other == letter) <= 1 }
  claim every segment in @segments { segment.size > 0 }

pub Body is Bytes

pub fn Body.new() -> Body { Body {} }

// How many of this letter are anywhere in the worm.
pub spec fn Body.holds(self, letter: Char) -> Int {
  @stomach.count_of(letter) + @segments.sum(segment => segment.count_of(letter))
}

// Whether these letters are enough to make the worm, with none used twice.
pub fn Body.is_made_from(self, letters: [Char]) -> Bool {
  claim result == every letter: Char { @holds(letter) <= letters.count_of(letter) }

  var held = copy @stomach
  for at, segment in @segments {
    invariant every letter: Char {
      held.count_of(letter)
        == @stomach.count_of(letter) + @segments[..at].sum(done => done.count_of(letter))
    }

    held.extend(segment)
  }

  is_among(held, letters)
}

fn is_among(wanted: [Char], letters: [Char]) -> Bool {
  claim result == every letter: Char { wanted.count_of(letter) <= letters.count_of(letter) }

  (needed, on_hand) = (tally(wanted), tally(letters))
  wanted.all(letter => (needed.get(letter) else 0) <= (on_hand.get(letter) else 0))
}

fn tally(letters: [Char]) -> Map<Char, Int> {
  claim every letter: Char { (result.get(letter) else 0) == letters.count_of(letter) }

  var counts = Map<Char, Int>()
  for letter in letters { counts.increment(letter) }
  counts
}

pub fn Body.missing(self) -> List<Char> { @craving.filter(letter => not @stomach.has(letter)) }

pub fn Body.unused_count(self) -> Int {
  @stomach.size - @craving.count(letter => @stomach.has(letter))
}

pub fn Body.is_clogged(self) -> Bool {
  // There's room for one of each craved letter, and 14 more.
  claim result == (@stomach.size > 14 + @craving.count(letter => @stomach.count_of(letter) > 0))

  @unused_count() > stomach_room
}

pub fn Body.swallow(edit self, letters: [Char]) {
  claim @stomach == old @stomach + letters
  claim @segments == old @segments and @craving == old @craving

  @stomach.extend(letters)
}

pub fn Body.spit(edit self, letter: Char) {
  claim @stomach == (old @stomach).filter(other => other != letter)
  claim @segments == old @segments and @craving == old @craving
  claim @unused_count() <= (old self).unused_count()

  @stomach.retain(other => other != letter)

  // Of the craved letters that it had gathered, only this one can have gone.
  prove @craving.count(craved => (old @stomach).has(craved))
    <= @craving.count(craved => @stomach.has(craved)) + @craving.count(other => other == letter)
}

// Grows the craved segment if the stomach has all of its letters, and returns whether it did.
pub fn Body.grow(edit self) -> Bool {
  claim result
    == (old @craving.size > 0 and every letter in old @craving { (old @stomach).has(letter) })
  claim if result {
    @segments == old @segments + [old @craving] and @craving.is_empty()
  }

  claim if not result { self == old self }

  // The segment's letters come out of the stomach.
  claim every letter: Char { @holds(letter) == (old self).holds(letter) }

  if @craving.is_empty() or not @craving.all(letter => @stomach.has(letter)) { return false }
  @stomach = without_each(@stomach, @craving)
  @segments.push(@craving.take())
  true
}

fn without_each(letters: [Char], used: [Char]) -> List<Char> {
  proved require every letter: Char { used.count_of(letter) <= letters.count_of(letter) }
  claim every letter: Char {
    result.count_of(letter) == letters.count_of(letter) - used.count_of(letter)
  }

  var rest = copy letters
  for letter in used {
    rest.remove(rest.find(letter) else panic("a segment uses only letters from the stomach"))
  }

  rest
}

// Asks for the next segment, choosing among the stomach's letters and those on offer. Consonants
// and vowels take turns where they can, so that the segment can be said aloud.
pub fn Body.crave(edit self, on_offer: [Char], edit rng: random.Rng) {
  claim every letter in @craving { on_offer.has(letter) or @stomach.has(letter) }
  claim @craving.is_empty() == (on_offer.is_empty() and @stomach.is_empty())
  claim @segments == old @segments and @stomach == old @stomach

  var choices = Set.of(on_offer + @stomach).keys()
  rng.shuffle(edit choices)
  size = min(shortest_segment + @segments.size / 3, longest_segment)
  var chosen = List<Char>()
  while chosen.size < size and not choices.is_empty() {
    invariant every letter in choices { on_offer.has(letter) or @stomach.has(letter) }

    wants_vowel = chosen.size % 2 == 1
    at = choices.find_where(letter => is_vowel(letter) == wants_vowel) else 0
    chosen.push_unique(choices.remove(at))
  }

  @craving = chosen
}

fn is_vowel(letter: Char) -> Bool { "aeiouàáâäèéêëíîïóôöúûüаеиоуыэюяαεηιουω".chars.has(letter) }

// Passes up to `limit` of the oldest unused letters, and returns them.
pub fn Body.digest(edit self, limit: Size) -> List<Char> {
  // No letter that the next segment needs is lost.
  claim every letter in @craving {
    if (old @stomach).has(letter) { @stomach.has(letter) }
  }

  claim every letter: Char {
    @stomach.count_of(letter) + result.count_of(letter) == (old @stomach).count_of(letter)
  }

  claim @segments == old @segments and @craving == old @craving
  claim if limit >= old @stomach.size { @unused_count() == 0 }

  var kept = List<Char>(), passed = List<Char>()
  for letter in @stomach {
    invariant if limit >= @stomach.size { kept.size == @craving.count(craved => kept.has(craved)) }

    if passed.size < limit and (kept.has(letter) or not @craving.has(letter)) {
      passed.push(letter)
    } else {
      kept.push(letter)
    }
  }

  @stomach = kept
  passed
}
