// Sets any text in rows.
import unicode
import unicode/wrapping
import ./chinese
import ./editions { Edition }
import ./words { Token }

pub const page_width = 60

// Returns the page's rows, with an empty one between paragraphs.
pub fn typeset(text: Str, edition: Edition) -> List<List<Token>> {
  // Accents are joined to their letters last, since tidying can bring them together.
  lines = text
    .replace("\r\n", "\n")
    .replace("\r", "\n")
    .lines()
    .map(line => unicode.nfc(tidy(line, edition)))
  var rows = List<List<Token>>()
  for paragraph in lines.split_where(line => line.is_empty()) {
    if paragraph.is_empty() { continue }
    if not rows.is_empty() { rows.push([]) }
    for line in reflow(paragraph, edition) { rows.append(break_to_fit(kept_apart(line, edition))) }
  }

  rows
}

// Leaves one space between words, and nothing that could give orders to a terminal. A printer's
// form, such as the ﬁ in text from a PDF, becomes the letters that it stands for.
pub fn tidy(line: Str, edition: Edition) -> Text {
  var safe = ""
  for c in line.chars {
    if c is '\u{ad}' | '\u{feff}' { continue }
    if is_blank(c) {
      safe.push(' ')
    } else if is_printers_form(c, edition) {
      safe.add(unicode.nfkc("{c}"))
    } else if not c.is_unsafe_to_print() {
      safe.push_char(c)
    }
  }

  unicode.words(safe).join(" ")
}

// A ligature, or one of Arabic's presentation forms, which may be just one letter's shape.
fn is_printers_form(c: Char, edition: Edition) -> Bool {
  match c {
    'ﬀ'..='ﬆ' | 'ﬓ'..='ﬗ' => true
    'Ĳ' | 'ĳ' | '\u{fb50}'..='\u{fdff}' | '\u{fe70}'..='\u{fefc}' => edition.all_forms
    else => false
  }
}

// A zero-width space parts words, as in Thai, so it has to show. Any other invisible character is a
// blank if it takes a column, or could pass for a letter as Hangul's fillers do.
fn is_blank(c: Char) -> Bool {
  c.is_space()
    or c == '\u{200b}'
    or (unicode.is_default_ignorable(c) and (unicode.char_width(c) > 0 or unicode.is_letter(c)))
}

// A paragraph whose lines all fit keeps them, since it may be a poem.
fn reflow(paragraph: [Text], edition: Edition) -> List<Text> {
  if paragraph.all(line => unicode.display_width(line) <= page_width) { return copy paragraph }
  if edition.fills_chinese and paragraph.any(line => chinese.is_in(line)) {
    return fill_chinese(chinese.join_lines(paragraph), edition)
  }

  wrap(paragraph.join(" "), page_width)
}

// Each row takes all that fits, and ends at a space or beside a Chinese character.
fn fill_chinese(text: Str, edition: Edition) -> List<Text> {
  var rows = List<Text>(), row = "", column = 0
  for spaced in text.split(' ') {
    for at, stretch in chinese.stretches(spaced) {
      space = if at == 0 { " " } else { "" }
      width = unicode.display_width(stretch)
      if not row.is_empty() and column + space.size + width <= page_width {
        row.add(space)
        row.add(stretch)
        column += space.size + width
        continue
      }

      // The stretch starts a row, and is broken between its words if it's too long for one.
      for tokens in break_to_fit(words.tokens_of(stretch, edition)) {
        if not row.is_empty() { rows.push(row) }
        row = tokens.map(token => token.text).join("")
        column = unicode.display_width(row)
      }
    }
  }

  rows.push(row)
  rows
}

pub fn wrap(text: Str, width: Int) -> List<Text> {
  wrapping.at_spaces(text, F64(width), part => F64(unicode.display_width(part)))
}

// A few letters merge with an emoji beside them into one picture, and the row would shift when they
// were eaten. Zero-width spaces keep such a line's tokens apart.
fn kept_apart(line: Str, edition: Edition) -> List<Token> {
  var tokens = words.tokens_of(line, edition)
  if line.is_ascii() { return tokens }
  if tokens.sum(token => unicode.display_width(token.text)) != unicode.display_width(line) {
    for edit token in tokens {
      if not token.is_word { token = words.gap("\u{200b}{token.text}\u{200b}") }
    }
  }

  tokens
}

// Breaks a line that had no spaces to wrap at. A word is never split, however long it is.
fn break_to_fit(take tokens: List<Token>) -> List<List<Token>> {
  var rows = List<List<Token>>(), row = List<Token>(), column = 0
  for token in take tokens {
    width = unicode.display_width(token.text)
    if column > 0 and column + width > page_width {
      rows.push(row.take())
      column = 0
    }

    row.push(token)
    column += width
  }

  rows.push(row)
  rows
}
