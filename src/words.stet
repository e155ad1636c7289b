// What a word is: where it starts and ends, what it's called, and which letters it feeds the worm.
import unicode
import ./editions { Edition }
import ./geometry { Spot }

// A word, or a run of the spaces, digits and punctuation between words.
pub type Token { pub readonly text: Text, pub readonly is_word: Bool }
  claim if @is_word { has_letter(@text) }

pub fn gap(text: Str) -> Token { Token { text, is_word: false } }

// Finds the words in a line that the player typed, just as they're found on a new page.
pub fn words_in(line: Str) -> List<Text> {
  tokens_of(unicode.nfc(line), editions.newest)
    .filter(token => token.is_word)
    .map(token => token.text)
}

pub fn tokens_of(line: Str, edition: Edition) -> List<Token> {
  chars = line.char_list()
  var tokens = List<Token>(), at = 0
  while at < chars.size {
    first = chars[at]
    is_word = starts_word(first)
    var text = ""
    loop {
      text.push_char(chars[at])
      at += 1
      if at == chars.size { break }
      if is_word and not continues_word(first, chars, at, edition) { break }
      if not is_word and starts_word(chars[at]) { break }
    }

    tokens.push(Token { text, is_word })
  }

  tokens
}

fn starts_word(c: Char) -> Bool { unicode.is_letter(c) and unicode.char_width(c) > 0 }

fn continues_word(first: Char, chars: [Char], at: Int, edition: Edition) -> Bool {
  c = chars[at]
  if clings(c) { return true }

  // Chinese has no spaces, so each of its characters counts as a word.
  if has_chinese_script(first) { return false }

  // An apostrophe belongs to a word only if the word goes on after it.
  next = if is_apostrophe(c) and (c != '‘' or edition.left_quote) {
    chars[at + 1..].first_where(later => not unicode.is_default_ignorable(later))
  } else {
    c
  }

  next is some(letter) and unicode.is_letter(letter) and not has_chinese_script(letter)
}

// A mark belongs to what comes before it, and so does what can't be seen, such as a joiner.
pub fn clings(c: Char) -> Bool {
  unicode.category(c) is :nonspacing_mark | :spacing_mark | :enclosing_mark
    or unicode.is_default_ignorable(c)
}

// The script also has radicals and marks, which aren't characters of their own. 〇 counts for
// filling rows, but it's a number and not a letter, so it's never a word.
pub fn is_chinese(c: Char) -> Bool {
  has_chinese_script(c) and (unicode.is_letter(c) or unicode.category(c) is :letter_number)
}

// Of a letter, this says the same as `is_chinese`, and is quicker.
fn has_chinese_script(c: Char) -> Bool { unicode.script(c) is :han }

fn is_apostrophe(c: Char) -> Bool { c is '\'' | '’' | '‘' }

pub type Word {
  pub readonly spelling: Text,
  pub readonly name: Text,  // What's compared when the player names a word.
  pub readonly letters: List<Char>,
  pub readonly spot: Spot,  // Where the word begins.
}
  claim @letters.size > 0

// Joining a word's marks left it with no letter. No text should do that, but to prove it would take
// facts about Unicode's tables. So it's a failure: hatching panics at it, and resuming refuses it.
pub type LettersLost {}

pub fn Word.new(spelling: Str, spot: Spot, edition: Edition) -> Word {
  proved require has_letter(spelling)
  claim fails == letters_of(reading(spelling, edition)).is_empty()
  claim if succeeds { result.spelling == spelling and result.spot == spot }
  claim if succeeds { result.is_read_by(edition) }

  as_read = reading(spelling, edition)
  letters = letters_of(as_read)
  if letters.is_empty() { fail LettersLost {} }
  Word { spelling, name: plain_name(as_read), letters, spot }
}

// Joins and orders a word's marks as if it were in small letters, with nothing invisible between
// them. That's needed because H̱ is two characters where ẖ is one, and a joiner keeps marks apart.
pub fn reading(spelling: Str, edition: Edition) -> Text {
  claim if edition is :first or not spelling.chars.remaining().any(c => clings(c)) {
    result == spelling
  }

  if not edition.joins_marks or not spelling.chars.any(c => clings(c)) { return spelling }

  var visible = "", small = ""
  for c in spelling.chars {
    if not unicode.is_default_ignorable(c) { visible.push_char(c) }
  }

  // An i with a combining dot has to be read as i, since it's Unicode's small İ. But NFC joins that
  // dot only to a capital I. So each i is made a capital first, and comes back small in this loop.
  for c in unicode.nfc(visible.replace("i", "I")).chars {
    small.push_char(if unicode.is_letter(c) { small_letter(c) } else { c })
  }

  unicode.nfc(small)
}

pub fn name_of(spelling: Str, edition: Edition) -> Text {
  claim result == plain_form(reading(spelling, edition))

  plain_name(reading(spelling, edition))
}

// A name keeps each letter as the worm tastes it, so all of a word's copies make the same meal.
fn plain_name(spelling: Str) -> Text {
  claim result == plain_form(spelling)

  var name = ""
  for c in spelling.chars {
    invariant name.bytes + plain_form(_rest) == plain_form(spelling)

    if unicode.is_letter(c) {
      name.push_char(small_letter(c))
    } else if not unicode.is_default_ignorable(c) {
      name.push_char(if is_apostrophe(c) { '\'' } else { c })
    }
  }

  name
}

fn letters_of(spelling: Str) -> List<Char> {
  claim every letter: Char { result.count_of(letter) == times_spelled(spelling, letter) }

  var letters = List<Char>()
  for c in spelling.chars {
    invariant every letter: Char {
      letters.count_of(letter) + times_spelled(_rest, letter) == times_spelled(spelling, letter)
    }

    if unicode.is_letter(c) { letters.push(small_letter(c)) }
  }

  letters
}

// Capitals taste the same as small letters. Folding alone would miss İ, and lowering would miss ς.
pub fn small_letter(letter: Char) -> Char {
  claim result == caseless(letter)

  unicode.fold_char(unicode.lower_char(letter))
}

// The terms that claims use. They repeat the code on purpose, so that one slip can't change both.

pub spec fn has_letter(text: Str) -> Bool { text.chars.remaining().any(c => unicode.is_letter(c)) }

// A word feeds the worm the letters that it's spelled with, and no others, and is named by them.
pub spec fn Word.is_read_by(self, edition: Edition) -> Bool {
  as_read = reading(@spelling, edition)
  @letters == letters_of(as_read)
    and (every letter: Char { @letters.count_of(letter) == times_spelled(as_read, letter) })
    and @name == plain_form(as_read)
}

// Two readings name the same word if they differ only in case, in the shape of an apostrophe, or
// in characters that can't be seen.
pub spec fn plain_form(spelling: Str) -> [u8] {
  spelling.chars.remaining().flat_map(c => {
    if unicode.is_letter(c) {
      "{caseless(c)}".bytes
    } else if unicode.is_default_ignorable(c) {
      []
    } else if c is '‘' | '’' {
      "'".bytes
    } else {
      "{c}".bytes
    }
  })
}

// How often a reading has this letter, in either case.
spec fn times_spelled(as_read: Str, letter: Char) -> Int {
  as_read.chars.remaining().count(c => unicode.is_letter(c) and caseless(c) == letter)
}

spec fn caseless(letter: Char) -> Char {
  opaque
  unicode.fold_char(unicode.lower_char(letter))
}
