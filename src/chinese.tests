// Fills paragraphs of Chinese again: a few by hand, and drawn ones against a plain model of the
// rules in NOTES.md.
import ./editions { newest }
import ./helpers { page_of, rows_of }
import ./layout
import ./words { name_of, words_in }

test "Chinese that was wrapped for a wider screen fills its rows" {
  line = "天地玄黄宇宙洪".repeat(5)
  rows = rows_of("{line}\n".repeat(3))
  expect rows.map(row => row.char_count()) == [30, 30, 30, 15] and rows.join("") == line.repeat(3)
}

test "a line break leaves a space, unless it has Chinese on both sides" {
  text = """
    春眠不觉晓，处处闻啼鸟。夜来风雨声，花落知多少。床前明月光，疑是地上霜。
    举头望明月，低头思故乡。 Li Bai
    白日依山尽，黄河入海流。欲穷千里目，更上一层楼。
    """
  expect rows_of(text) == [
    "春眠不觉晓，处处闻啼鸟。夜来风雨声，花落知多少。床前明月光，",
    "疑是地上霜。举头望明月，低头思故乡。 Li Bai 白日依山尽，黄河",
    "入海流。欲穷千里目，更上一层楼。",
  ]
}

test "among Chinese, what fits in no row starts a new one, and the rest follows on" {
  (a, b) = ("a".repeat(50), "b".repeat(20))
  expect rows_of("天{a}-{b}地 玄") == ["天", "{a}-", "{b}地 玄"]
  expect rows_of("天{"=".repeat(72)}地") == ["天", "=".repeat(72), "地"]
}

test join_lines {
  ["天，", "地", "「玄」"]           => "天，地「玄」"
  ["天", "Li", "地", "の", "1"]      => "天 Li 地 の 1"
  ["好。”", "“天……", "地"]           => "好。”“天……地"
  ["“Hi”", "“天”", "“Ho”"]           => "“Hi” “天” “Ho”"
  ["葛\u{e0100}", "天", "\u{301}地"] => "葛\u{e0100}天 \u{301}地"
}

type Kind = chinese | chinese_punctuation | other

table Scrap | text: Str     | kind: Kind {
  heaven    | "天"          | :chinese
  marked    | "葛\u{e0100}" | :chinese
  zero      | "〇"          | :chinese
  comma     | "，"          | :chinese_punctuation
  bracket   | "「"          | :chinese_punctuation
  word      | "it‘s"        | :other
  hyphened  | "well-read"   | :other
  kana      | "の"          | :other
  wide      | "ａ"          | :other
  digits    | "42,"         | :other
}

type Joint = nothing | space | line_break

// A scrap, how many times it's repeated, and what comes before it.
data Step { joint: Joint, scrap: Scrap, count: Count }
type Count = Int where 1 <= it <= 3

// A scrap as it's to be set.
data Cell { scrap: Scrap, is_spaced: Bool }

fn width_of(text: Str) -> Int { unicode.display_width(text) }

// Every paragraph begins with a line of Chinese that's too long.
fn paragraph(lead: Int, steps: [Step]) -> (Text, List<Cell>) {
  var text = "天".repeat(31 + lead)
  var cells = List.filled(31 + lead, Cell { scrap: :heaven, is_spaced: false })
  for Step { joint, scrap, count } in steps {
    before = cells[cells.size - 1].scrap
    is_spaced =
      joint is :space or (joint is :line_break and (before.kind is :other or scrap.kind is :other))
    text.add(["", " ", "\n"][Int(joint)] + scrap.text.repeat(count))
    for i in 0..count { cells.push(Cell { scrap, is_spaced: is_spaced and i == 0 }) }
  }

  (text, cells)
}

fn row_of(cells: [Cell]) -> Text {
  cells.map(cell => (if cell.is_spaced { " " } else { "" }) + cell.scrap.text).join("").trim()
}

fn may_end(cells: [Cell], end: Int) -> Bool {
  end == cells.size
    or cells[end].is_spaced
    or cells[end].scrap.kind is :chinese
    or cells[end - 1].scrap.kind is :chinese
}

// Gives each row all that fits, and stops at a stretch that fits in none.
fn model_rows(cells: [Cell]) -> List<Text> {
  var rows = List<Text>(), start = 0
  while start < cells.size {
    ends = List.filled_by(min(cells.size - start, 60), i => start + i + 1)
    end = ends.last_where(at => may_end(cells, at) and width_of(row_of(cells[start..at])) <= 60)
      else break
    rows.push(row_of(cells[start..end]))
    start = end
  }

  rows
}

test "each row takes all that fits, and ends at a space or beside a Chinese character" (
  lead: u8,
  steps: List<Step>,
) {
  (text, cells) = paragraph(lead % 30, steps)
  expected = model_rows(cells)
  expect rows_of(text).first_items(expected.size) == expected
}

fn names_on(text: Str) -> List<Text> { page_of(text).plots.map(plot => plot.word.name) }

// What could cling to a word, or make two words one, if a line break went.
table Odd    | text: Str {
  chinese    | "书"
  stop       | "。"
  word       | "worm"
  long       | "antidisestablishment-arianism"
  apostrophe | "‘"
  quote      | "”"
  accent     | "\u{301}"
  tone       | "\u{16ff0}"  // This mark is in the Chinese script.
  joiner     | "\u{200d}"
  closing    | "〆"  // This letter is among the Chinese punctuation.
  wide       | "ａ"
  radical    | "\u{2f24}"
  skin_tone  | "🏽"
  space      | " "
  line_break | "\n"
}

test "filling never loses, joins, splits or reorders words" (lead: u8, odds: List<Odd>) {
  text = "书".repeat(31 + lead % 30) + odds.map(odd => odd.text).join("")
  found = text.lines().flat_map(line => words_in(line))
  expect names_on(text) == found.map(word => name_of(word, newest))
}

test "filling keeps the words on each side of a line break, wherever in a row that falls" {
  lead = "书".repeat(each(31, 58, 59, 60))
  for left in Odd.all {
    for right in Odd.all {
      lines: List<Text> = ["{lead}{left.text}", "{right.text}a"]
      found = lines.flat_map(line => words_in(line))
      expect names_on(lines.join("\n")) == found.map(word => name_of(word, newest))
    }
  }
}

test "a paragraph that fits, or has no Chinese, is set as in the first edition" (odds: List<Odd>) {
  text = odds.filter(odd => odd is not :apostrophe).map(odd => odd.text).join("")
  fitting = text.lines().filter(line => width_of(line) <= 60).join("\n")
  for same in [fitting, "word ".repeat(13) + text.replace("书", "")] {
    expect layout.typeset(same, newest) == layout.typeset(same, :first)
  }
}
