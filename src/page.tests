import ./helpers { page_of }

fn Page.text(self) -> Text { List.filled_by(@rows.size, row => @row_text(row)).join("\n") }

fn Page.eat_if_there(edit self, at: Size) {
  if at < @plots.size and not @plots[at].is_eaten { @eat(at) }
}

test "an eaten word leaves a hole, and its punctuation" {
  var page = page_of("\"Don't,\" said Zoë.\n\n书虫 ok")
  for at in [0, 2, 3] { page.eat_if_there(at) }
  expect page.text() == "\"░░░░░,\" said ░░░.\n\n░░虫 ok"
  expect page.words_left() == 3
}

test "a word knows its letters, its name and its place" {
  word = page_of("one\n书 Don’t").plots[2].word
  expect word.letters == ['d', 'o', 'n', 't']
  expect word.name == words.name_of("DON'T", editions.newest)
  expect word.spot == Spot { row: 1, column: 3 }
}

test "no row changes its length as the page is eaten" (text: Text, meals: List<u8>) {
  fresh = page_of(text + " naïve q\u{301}x 书虫 किताब")
  var page = copy fresh
  for meal in meals {
    page.eat_if_there(Int(meal) % page.plots.size)
    for row in 0..page.rows.size {
      expect unicode.display_width(page.row_text(row)) == unicode.display_width(fresh.row_text(row))
    }
  }
}

// Scraps that could join their neighbors on the screen.
table Scrap   | text: Str {
  word        | "Worm"
  space       | " "
  newline     | "\n"
  chinese     | "书"
  accent      | "\u{301}"
  joiner      | "\u{200d}"
  as_emoji    | "\u{fe0f}"
  man         | "👨"
  heart       | "❤\u{fe0f}"
  skin_tone   | "🏽"
  information | "ℹ"         // This is both a letter and an emoji.
  dot_reph    | "\u{d4e}"   // This letter joins whatever follows it.
  voiced_mark | "\u{ff9e}"  // This letter joins whatever comes before it.
  digits      | "1234567890123456789"
}

// Measures each row as it's printed, with every word at its spot and nothing moved by a hole.
fn expect_nothing_shifts(text: Str) {
  var page = page_of(text)
  widths = List.filled_by(page.rows.size, row => unicode.display_width(page.row_text(row)))
  for at in 0..page.plots.size {
    word = copy page.plots[at].word
    before = page.row_text(word.spot.row)
    start = before.bytes.find_bytes(word.spelling) else panic("the word isn't on its row")
    (left, right) = (before[..start], before[start + word.spelling.size..])
    expect unicode.display_width(left) == word.spot.column

    page.eat_if_there(at)
    after = page.row_text(word.spot.row)
    expect after == left + "░".repeat(unicode.display_width(word.spelling)) + right
    expect unicode.display_width(after) == widths[word.spot.row]
  }
}

test "a hole takes just its word's place, beside any two scraps" {
  for left in Scrap.all {
    for middle in Scrap.all {
      for right in Scrap.all { expect_nothing_shifts(left.text + middle.text + right.text) }
    }
  }
}

test "a hole takes just its word's place" (scraps: List<Scrap>) {
  expect_nothing_shifts(scraps.map(scrap => scrap.text).join(""))
}

test "a letter doesn't merge with an emoji beside it" {
  expect_nothing_shifts(
    each("ℹ🏽 ok", "👨\u{200d}ℹ ok", "\u{d4e}❤\u{fe0f} ok", "👨\u{ff9e}\u{200d}👨 ok")
  )
}
