fn Page.text(self) -> Text { List.filled_by(@rows.size, row => @row_text(row)).join("\n") }

fn Page.eat_if_there(edit self, at: Size) {
  if at < @plots.size and not @plots[at].is_eaten { @eat(at) }
}

test "an eaten word leaves a hole, and its punctuation" {
  var page = Page("\"Don't,\" said Zoë.\n\n书虫 ok")
  for at in [0, 2, 3] { page.eat_if_there(at) }
  expect page.text() == "\"░░░░░,\" said ░░░.\n\n░░虫 ok"
  expect page.words_left() == 3
}

test "a word knows its letters, its name and its place" {
  word = Page("one\n书 Don’t").plots[2].word
  expect word.letters == ['d', 'o', 'n', 't']
  expect word.name == name_of("DON'T")
  expect word.spot == Spot { row: 1, column: 3 }
}

fn letters_in(spelling: Str) -> Text {
  Word(spelling, Spot { row: 0, column: 0 }).letters.map(letter => "{letter}").join("")
}

test letters_in {
  "Mississippi" => "mississippi"
  "O'Clock"     => "oclock"
  "ÉTÉ"         => "été"
  "Червь"       => "червь"
  "ΟΔΌΣ"        => "οδόσ"
  "οδός"        => "οδόσ"
  "Straße"      => "straße"
  "q\u{301}"    => "q"
  "书"          => "书"
}

test "no row changes its length as the page is eaten" (text: Text, meals: List<u8>) {
  fresh = Page(text + " naïve q\u{301}x 书虫 किताब")
  var page = copy fresh
  for meal in meals {
    page.eat_if_there(Int(meal) % page.plots.size)
    for row in 0..page.rows.size {
      expect unicode.display_width(page.row_text(row)) == unicode.display_width(fresh.row_text(row))
    }
  }
}
