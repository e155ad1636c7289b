// Fills a paragraph that has Chinese in it, and so may have no spaces to break at.
import unicode
import ./breaks
import ./editions { Edition }
import ./words { clings, is_chinese }

pub fn is_in(line: Str) -> Bool { not line.is_ascii() and line.chars.any(c => is_chinese(c)) }

// Each row takes all that fits, and ends at a space or beside a Chinese character.
pub fn fill(paragraph: [Text], max_width: Int, edition: Edition) -> List<Text> {
  var rows = List<Text>(), row = "", column = 0
  for spaced in join_lines(paragraph).split(' ') {
    for at, stretch in stretches(spaced) {
      space = if at == 0 { " " } else { "" }
      width = unicode.display_width(stretch)
      if not row.is_empty() and column + space.size + width <= max_width {
        row.add(space)
        row.add(stretch)
        column += space.size + width
        continue
      }

      // The stretch starts a row, and is broken between its words if it's too long for one.
      for tokens in breaks.between_tokens(words.tokens_of(stretch, edition), max_width) {
        if not row.is_empty() { rows.push(row) }
        row = tokens.map(token => token.text).join("")
        column = unicode.display_width(row)
      }
    }
  }

  rows.push(row)
  rows
}

// A line break leaves a space, unless it has Chinese on both sides.
fn join_lines(lines: [Text]) -> Text {
  var joined = ""
  for at, line in lines {
    if at > 0 and not (ends_in_chinese(lines[at - 1]) and starts_in_chinese(line)) {
      joined.push(' ')
    }

    joined.add(line)
  }

  joined
}

fn ends_in_chinese(line: Str) -> Bool {
  line.char_list().last_where(c => not clings(c) and not is_shared_punctuation(c)) is some(last)
    and (is_chinese(last) or is_punctuation(last))
}

// A mark at the start isn't skipped, since only a space keeps it from the last line's word.
fn starts_in_chinese(line: Str) -> Bool {
  line.chars.first_where(c => not unicode.is_default_ignorable(c) and not is_shared_punctuation(c))
      is some(first)
    and (is_chinese(first) or is_punctuation(first))
}

fn is_punctuation(c: Char) -> Bool {
  (unicode.char_width(c) == 2 and unicode.category(c).label.starts_with("P")) or c == '～'
}

// English has these too, so they count as Chinese only if what's beyond them does.
fn is_shared_punctuation(c: Char) -> Bool { c is '“' | '”' | '‘' | '’' | '…' | '—' | '·' }

// Cuts a text before each Chinese character, and after it and whatever clings to it.
fn stretches(text: Str) -> List<Str> {
  var found = List<Str>(), start = 0, is_after_character = false
  for (at, c) in unicode.char_indices(text) {
    if clings(c) { continue }
    if at > start and (is_after_character or is_chinese(c)) {
      found.push(text[start..at])
      start = at
    }

    is_after_character = is_chinese(c)
  }

  found.push(text[start..])
  found
}
