// The editions of the rules that a page is set and read by, and all that differs between them.
//
// A saved worm's page is set again from its text, and its holes and letters only fit the edition
// that it hatched on. So a change to those rules needs a new row and a new column here, and has to
// leave the earlier editions as they are.
//
// - all_forms: Ĳ, ĳ and Arabic's presentation forms are set as plain letters, as ﬁ always is.
// - fills_chinese: a paragraph with Chinese is filled by chinese.stet, and not just at its spaces.
// - left_quote: ‘ inside a word is an apostrophe, and doesn't split it.
// - joins_marks: a word is read with its marks joined, whatever its case or invisible characters.
//
// What the player types is split into words by the newest edition, whatever the page's is.
// old_pages.stet finds those words on a first-edition page.
pub table Edition | all_forms: Bool | fills_chinese: Bool | left_quote: Bool | joins_marks: Bool {
  first           | false           | false               | false            | false
  second          | true            | true                | true             | true
}

// Every new worm hatches on this one.
pub const newest: Edition = :second
