// Where Chinese, which has no spaces, may be broken into rows and joined up again.
import unicode
import ./words { clings, is_chinese }

fn is_punctuation(c: Char) -> Bool {
  (unicode.char_width(c) == 2 and unicode.category(c).label.starts_with("P")) or c == '～'
}

// English has these too, so they count as Chinese only if what's beyond them does.
fn is_shared_punctuation(c: Char) -> Bool { c is '“' | '”' | '‘' | '’' | '…' | '—' | '·' }

pub fn is_in(line: Str) -> Bool { not line.is_ascii() and line.chars.any(c => is_chinese(c)) }

// A line break leaves a space, unless it has Chinese on both sides.
pub fn join_lines(lines: [Text]) -> Text {
  var joined = ""
  for at, line in lines {
    if at > 0 and not (ends_in_chinese(lines[at - 1]) and starts_in_chinese(line)) {
      joined.push(' ')
    }

    joined.add(line)
  }

  joined
}

fn ends_in_chinese(line: Str) -> Bool {
  line.char_list().last_where(c => not clings(c) and not is_shared_punctuation(c)) is some(last)
    and (is_chinese(last) or is_punctuation(last))
}

// A mark at the start isn't skipped, since only a space keeps it from the last line's word.
fn starts_in_chinese(line: Str) -> Bool {
  line.chars.first_where(c => not unicode.is_default_ignorable(c) and not is_shared_punctuation(c))
      is some(first)
    and (is_chinese(first) or is_punctuation(first))
}

// Cuts a text before each Chinese character, and after it and whatever clings to it.
pub fn stretches(text: Str) -> List<Str> {
  var found = List<Str>(), start = 0, is_after_character = false
  for (at, c) in unicode.char_indices(text) {
    if clings(c) { continue }
    if at > start and (is_after_character or is_chinese(c)) {
      found.push(text[start..at])
      start = at
    }

    is_after_character = is_chinese(c)
  }

  found.push(text[start..])
  found
}
