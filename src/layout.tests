fn rows_of(text: Str) -> List<Text> {
  typeset(text).map(row => row.map(token => token.text).join(""))
}

fn words_of(text: Str) -> List<Text> {
  typeset(text).flat_map(row => row.filter(token => token.is_word).map(token => token.text))
}

test "a word is a run of letters, in any script" {
  expect words_of("'Don't,' said the well-read 2nd owl.")
    == ["Don't", "said", "the", "well", "read", "nd", "owl"]
  expect words_of("l’été, Червь, किताब") == ["l’été", "Червь", "किताब"]
  expect words_of("本を食べる") == ["本", "を", "食", "べる"]
  expect words_of("cafe\u{301} book\u{ad}worm") == ["café", "bookworm"]
  expect words_of("12 + 3 ...").is_empty()
}

test "an accent joins its letter, even if a dropped character came between them" {
  expect words_of("cafe{each("\u{ad}", "\u{feff}", "\u{7}")}\u{301}") == ["caf\u{e9}"]
}

test "a Chinese character is a word by itself, even with a mark after it" {
  expect words_of("葛\u{e0100}の町") == ["葛\u{e0100}", "の", "町"]
  expect words_of("书\u{301}\u{302}'s") == ["书\u{301}\u{302}", "s"]
}

test "a break between words is never invisible" {
  expect rows_of("ภาษา\u{200b}ไทย\u{3164}ok\n\u{200b}\nend") == ["ภาษา ไทย ok", "", "end"]
}

test "short lines are kept, and paragraphs stay apart" {
  expect rows_of("\n\n  O Rose,\r\nthou\tart  sick.\r\r \rThe worm\n\n")
    == ["O Rose,", "thou art sick.", "", "The worm"]
}

test "a line that just fits is kept" {
  line = "word ".repeat(11) + "sixty"
  expect rows_of("The\n{line}\nend\nof it") == ["The", line, "end", "of it"]
}

test "a paragraph with a long line is filled again" {
  expect rows_of("word ".repeat(13) + "\nend") == ["word ".repeat(12).trim(), "word end"]
}

test "text with no spaces is broken between words" {
  expect rows_of("虫".repeat(31)) == ["虫".repeat(30), "虫"]
  expect rows_of("a".repeat(70) + "-b") == ["a".repeat(70), "-b"]
}

test "a stray accent before a long word doesn't get a row to itself" {
  line = "\u{301}" + "a".repeat(65)
  expect rows_of(line) == [line]
}

test "escape codes never reach the page" {
  expect rows_of("a\u{1b}[2Jb \u{202e}c\u{7}") == ["a[2Jb c"]
}

test "a row is safe to print, and fits unless it's one long token" (text: Text, copies: u8) {
  for row in typeset(text.repeat(copies % 16)) {
    expect row.count(token => unicode.display_width(token.text) > 0) == 1
      or row.sum(token => unicode.display_width(token.text)) <= page_width
    expect row.all(token => not token.text.chars.any(c => c.is_unsafe_to_print()))
  }
}

table Scrap | text: Str {
  word      | "Bookworm"
  space     | " "
  newline   | "\n"
  quote     | "'"
  digits    | "1234567890"
  chinese   | "书虫"
}

test "nothing but spacing is lost or added" (scraps: List<Scrap>) {
  text = scraps.map(scrap => scrap.text).join("")
  expect rows_of(text).join("").replace(" ", "") == text.replace(" ", "").replace("\n", "")
}

test "Chinese that was wrapped for a wider screen fills its rows" {
  line = "天地玄黄宇宙洪".repeat(5)
  rows = rows_of("{line}\n".repeat(3))
  expect rows.map(row => row.char_count()) == [30, 30, 30, 15] and rows.join("") == line.repeat(3)
}

test "a line break leaves a space, unless it has Chinese on both sides" {
  text = """
    春眠不觉晓，处处闻啼鸟。夜来风雨声，花落知多少。床前明月光，疑是地上霜。
    举头望明月，低头思故乡。 Li Bai
    白日依山尽，黄河入海流。欲穷千里目，更上一层楼。
    """
  expect rows_of(text) == [
    "春眠不觉晓，处处闻啼鸟。夜来风雨声，花落知多少。床前明月光，",
    "疑是地上霜。举头望明月，低头思故乡。 Li Bai 白日依山尽，黄河",
    "入海流。欲穷千里目，更上一层楼。",
  ]
}

test "among Chinese, what fits in no row starts a new one, and the rest follows on" {
  (a, b) = ("a".repeat(50), "b".repeat(20))
  expect rows_of("天{a}-{b}地 玄") == ["天", "{a}-", "{b}地 玄"]
  expect rows_of("天{"=".repeat(72)}地") == ["天", "=".repeat(72), "地"]
}
