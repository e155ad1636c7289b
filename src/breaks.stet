// Breaks a line into rows that are at most so many columns wide.
import unicode
import unicode/wrapping
import ./words { Token }

pub fn at_spaces(text: Str, max_width: Int) -> List<Text> {
  wrapping.at_spaces(text, F64(max_width), part => F64(unicode.display_width(part)))
}

// Breaks a line that had no spaces to wrap at. A word is never split, however long it is.
pub fn between_tokens(take tokens: List<Token>, max_width: Int) -> List<List<Token>> {
  var rows = List<List<Token>>(), row = List<Token>(), column = 0
  for token in take tokens {
    width = unicode.display_width(token.text)
    if column > 0 and column + width > max_width {
      rows.push(row.take())
      column = 0
    }

    row.push(token)
    column += width
  }

  rows.push(row)
  rows
}
