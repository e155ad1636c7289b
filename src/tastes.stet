// The likes and dislikes that repeated meals leave behind.
import bytes { Bytes }
import ./words { Word }

// Every word has two flavors: its own, and that of its first letter.
pub type Flavor = word(Text) | initial(Char)
pub type Taste = loves | loathes

table meals_to_form(flavor: Flavor) -> Int {
  :word(_)    => 3
  :initial(_) => 5
}

pub type Tastes { pub readonly formed: Map<Flavor, Taste> = Map(), meals: Map<Flavor, Int> = Map() }
  claim every method { lasts(old self, self) }

pub Tastes is Bytes

pub fn Tastes.new() -> Tastes { Tastes {} }

// A taste that has formed is never lost or reversed.
pub spec fn lasts(before: Tastes, after: Tastes) -> Bool {
  every flavor, taste in before.formed { after.formed.get(flavor) == taste }
}

// The word's own flavor comes first, since it's the stronger.
fn flavors_of(word: Word) -> List<Flavor> {
  [:word(word.name), :initial(word.letters.first() else panic("a word begins with a letter"))]
}

pub fn Tastes.toward(self, word: Word) -> Taste? {
  flavors_of(word).filter_map(flavor => @formed.get(flavor)).first()
}

// Counts a meal. Any flavor that it makes familiar takes on `feeling` for good, and is returned.
pub fn Tastes.remember(edit self, word: Word, feeling: Taste) -> List<Flavor> {
  var newly_formed = List<Flavor>()
  for flavor in flavors_of(word) {
    if @formed.has(flavor) { continue }
    edit meals = @meals.get_or_insert(flavor, 0)
    meals += 1
    if meals >= meals_to_form(flavor) {
      @formed[flavor] = feeling
      newly_formed.push(flavor)
    }
  }

  newly_formed
}
