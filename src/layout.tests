import ./editions { newest }
import ./helpers { rows_of }

test "a break between words is never invisible" {
  expect rows_of("ภาษา\u{200b}ไทย\u{3164}ok\n\u{200b}\nend") == ["ภาษา ไทย ok", "", "end"]
}

test "short lines are kept, and paragraphs stay apart" {
  expect rows_of("\n\n  O Rose,\r\nthou\tart  sick.\r\r \rThe worm\n\n")
    == ["O Rose,", "thou art sick.", "", "The worm"]
}

test "a line that just fits is kept" {
  line = "word ".repeat(11) + "sixty"
  expect rows_of("The\n{line}\nend\nof it") == ["The", line, "end", "of it"]
}

test "a paragraph with a long line is filled again" {
  expect rows_of("word ".repeat(13) + "\nend") == ["word ".repeat(12).trim(), "word end"]
}

test "text with no spaces is broken between words" {
  expect rows_of("虫".repeat(31)) == ["虫".repeat(30), "虫"]
  expect rows_of("a".repeat(70) + "-b") == ["a".repeat(70), "-b"]
}

test "a stray accent before a long word doesn't get a row to itself" {
  line = "\u{301}" + "a".repeat(65)
  expect rows_of(line) == [line]
}

test "escape codes never reach the page" {
  expect rows_of("a\u{1b}[2Jb \u{202e}c\u{7}") == ["a[2Jb c"]
}

test "a row is safe to print, and fits unless it's one long token" (text: Text, copies: u8) {
  for row in typeset(text.repeat(copies % 16), newest) {
    expect row.count(token => unicode.display_width(token.text) > 0) == 1
      or row.sum(token => unicode.display_width(token.text)) <= page_width
    expect row.all(token => not token.text.chars.any(c => c.is_unsafe_to_print()))
  }
}

table Scrap | text: Str {
  word      | "Bookworm"
  space     | " "
  newline   | "\n"
  quote     | "'"
  digits    | "1234567890"
  chinese   | "书虫"
}

test "nothing but spacing is lost or added" (scraps: List<Scrap>) {
  text = scraps.map(scrap => scrap.text).join("")
  expect rows_of(text).join("").replace(" ", "") == text.replace(" ", "").replace("\n", "")
}
