import ./helpers { word_of }
import ./layout

fn words_of(text: Str) -> List<Text> {
  layout.typeset(text, editions.newest)
    .flat_map(row => row.filter(token => token.is_word).map(token => token.text))
}

test "a word is a run of letters, in any script" {
  expect words_of("'Don't,' said the well-read 2nd owl.")
    == ["Don't", "said", "the", "well", "read", "nd", "owl"]
  expect words_of("l’été, Червь, किताब") == ["l’été", "Червь", "किताब"]
  expect words_of("本を食べる") == ["本", "を", "食", "べる"]
  expect words_of("cafe\u{301} book\u{ad}worm") == ["café", "bookworm"]
  expect words_of("12 + 3 ...").is_empty()
}

test "an accent joins its letter, even if a dropped character came between them" {
  expect words_of("cafe{each("\u{ad}", "\u{feff}", "\u{7}")}\u{301}") == ["caf\u{e9}"]
}

test "a Chinese character is a word by itself, even with a mark after it" {
  expect words_of("葛\u{e0100}の町") == ["葛\u{e0100}", "の", "町"]
  expect words_of("书\u{301}\u{302}'s") == ["书\u{301}\u{302}", "s"]
}

fn letters_in(spelling: Str) -> Text {
  word_of(spelling).letters.map(letter => "{letter}").join("")
}

test letters_in {
  "Mississippi" => "mississippi"
  "O'Clock"     => "oclock"
  "ÉTÉ"         => "été"
  "Червь"       => "червь"
  "ΟΔΌΣ"        => "οδόσ"
  "οδός"        => "οδόσ"
  "Straße"      => "straße"
  "q\u{301}"    => "q"
  "书"          => "书"
}
