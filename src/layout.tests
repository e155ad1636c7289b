import ./editions { newest }
import ./helpers { rows_of }

fn words_of(text: Str) -> List<Text> {
  typeset(text, newest).flat_map(row => row.filter(token => token.is_word).map(token => token.text))
}

test "a word is a run of letters, in any script" {
  expect words_of("'Don't,' said the well-read 2nd owl.")
    == ["Don't", "said", "the", "well", "read", "nd", "owl"]
  expect words_of("l’été, Червь, किताब") == ["l’été", "Червь", "किताब"]
  expect words_of("本を食べる") == ["本", "を", "食", "べる"]
  expect words_of("cafe\u{301} book\u{ad}worm") == ["café", "bookworm"]
  expect words_of("12 + 3 ...").is_empty()
}

test "an accent joins its letter, even if a dropped character came between them" {
  expect words_of("cafe{each("\u{ad}", "\u{feff}", "\u{7}")}\u{301}") == ["caf\u{e9}"]
}

test "a Chinese character is a word by itself, even with a mark after it" {
  expect words_of("葛\u{e0100}の町") == ["葛\u{e0100}", "の", "町"]
  expect words_of("书\u{301}\u{302}'s") == ["书\u{301}\u{302}", "s"]
}

test "a break between words is never invisible" {
  expect rows_of("ภาษา\u{200b}ไทย\u{3164}ok\n\u{200b}\nend") == ["ภาษา ไทย ok", "", "end"]
}

test "short lines are kept, and paragraphs stay apart" {
  expect rows_of("\n\n  O Rose,\r\nthou\tart  sick.\r\r \rThe worm\n\n")
    == ["O Rose,", "thou art sick.", "", "The worm"]
}

test "a line that just fits is kept" {
  line = "word ".repeat(11) + "sixty"
  expect rows_of("The\n{line}\nend\nof it") == ["The", line, "end", "of it"]
}

test "a paragraph with a long line is filled again" {
  expect rows_of("word ".repeat(13) + "\nend") == ["word ".repeat(12).trim(), "word end"]
}

test "text with no spaces is broken between words" {
  expect rows_of("虫".repeat(31)) == ["虫".repeat(30), "虫"]
  expect rows_of("a".repeat(70) + "-b") == ["a".repeat(70), "-b"]
}

test "a stray accent before a long word doesn't get a row to itself" {
  line = "\u{301}" + "a".repeat(65)
  expect rows_of(line) == [line]
}

test "escape codes never reach the page" {
  expect rows_of("a\u{1b}[2Jb \u{202e}c\u{7}") == ["a[2Jb c"]
}

test "a row is safe to print, and fits unless it's one long token" (text: Text, copies: u8) {
  for row in typeset(text.repeat(copies % 16), newest) {
    expect row.count(token => unicode.display_width(token.text) > 0) == 1
      or row.sum(token => unicode.display_width(token.text)) <= page_width
    expect row.all(token => not token.text.chars.any(c => c.is_unsafe_to_print()))
  }
}

table Scrap | text: Str {
  word      | "Bookworm"
  space     | " "
  newline   | "\n"
  quote     | "'"
  digits    | "1234567890"
  chinese   | "书虫"
}

test "nothing but spacing is lost or added" (scraps: List<Scrap>) {
  text = scraps.map(scrap => scrap.text).join("")
  expect rows_of(text).join("").replace(" ", "") == text.replace(" ", "").replace("\n", "")
}
