// Sets any text in rows.
import unicode
import ./breaks
import ./chinese
import ./cleaning
import ./editions { Edition }
import ./words { Token }

pub const page_width = 60

// Returns the page's rows, with an empty one between paragraphs.
pub fn typeset(text: Str, edition: Edition) -> List<List<Token>> {
  // Accents are joined to their letters last, since tidying can bring them together.
  lines = text
    .replace("\r\n", "\n")
    .replace("\r", "\n")
    .lines()
    .map(line => unicode.nfc(cleaning.tidy(line, edition)))
  var rows = List<List<Token>>()
  for paragraph in lines.split_where(line => line.is_empty()) {
    if paragraph.is_empty() { continue }
    if not rows.is_empty() { rows.push([]) }
    for line in reflow(paragraph, edition) {
      rows.append(breaks.between_tokens(kept_apart(line, edition), page_width))
    }
  }

  rows
}

// A paragraph whose lines all fit keeps them, since it may be a poem.
fn reflow(paragraph: [Text], edition: Edition) -> List<Text> {
  if paragraph.all(line => unicode.display_width(line) <= page_width) { return copy paragraph }
  if edition.fills_chinese and paragraph.any(line => chinese.is_in(line)) {
    return chinese.fill(paragraph, page_width, edition)
  }

  breaks.at_spaces(paragraph.join(" "), page_width)
}

// A few letters merge with an emoji beside them into one picture, and the row would shift when they
// were eaten. Zero-width spaces keep such a line's tokens apart.
fn kept_apart(line: Str, edition: Edition) -> List<Token> {
  var tokens = words.tokens_of(line, edition)
  if line.is_ascii() { return tokens }
  if tokens.sum(token => unicode.display_width(token.text)) != unicode.display_width(line) {
    for edit token in tokens {
      if not token.is_word { token = words.gap("\u{200b}{token.text}\u{200b}") }
    }
  }

  tokens
}
