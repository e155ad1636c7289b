// Cleans a line, whether it's from the text or was typed.
import unicode
import ./editions { Edition }

// Leaves one space between words, and nothing that could give orders to a terminal. A printer's
// form, such as the ﬁ in text from a PDF, becomes the letters that it stands for.
pub fn tidy(line: Str, edition: Edition) -> Text {
  var safe = ""
  for c in line.chars {
    if c is '\u{ad}' | '\u{feff}' { continue }
    if is_blank(c) {
      safe.push(' ')
    } else if is_printers_form(c, edition) {
      safe.add(unicode.nfkc("{c}"))
    } else if not c.is_unsafe_to_print() {
      safe.push_char(c)
    }
  }

  unicode.words(safe).join(" ")
}

// A ligature, or one of Arabic's presentation forms, which may be just one letter's shape.
fn is_printers_form(c: Char, edition: Edition) -> Bool {
  match c {
    'ﬀ'..='ﬆ' | 'ﬓ'..='ﬗ' => true
    'Ĳ' | 'ĳ' | '\u{fb50}'..='\u{fdff}' | '\u{fe70}'..='\u{fefc}' => edition.all_forms
    else => false
  }
}

// A zero-width space parts words, as in Thai, so it has to show. Any other invisible character is a
// blank if it takes a column, or could pass for a letter as Hangul's fillers do.
fn is_blank(c: Char) -> Bool {
  c.is_space()
    or c == '\u{200b}'
    or (unicode.is_default_ignorable(c) and (unicode.char_width(c) > 0 or unicode.is_letter(c)))
}
