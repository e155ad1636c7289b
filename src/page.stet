// The text that the worm lives in. The only thing that can happen to it is that a word is eaten.
import unicode
import ./editions { Edition }
import ./geometry { Spot }
import ./layout
import ./words { Token, Word }

const hole_mark = "░"

pub data Plot { word: Word, is_eaten: Bool }

// Returns what the page shows in a word's place.
pub fn Plot.shown(self) -> Text {
  // An eaten word leaves a hole of exactly its length, and any other word is shown as it was.
  claim if @is_eaten {
    result == hole_mark.repeat(unicode.display_width(@word.spelling))
  }

  claim if not @is_eaten { result == @word.spelling }

  if @is_eaten { hole_mark.repeat(unicode.display_width(@word.spelling)) } else { @word.spelling }
}

// A word is given by its position in the page's plots.
pub type Piece = gap(Text) | word(Size)

pub type Page {
  pub readonly plots: List<Plot>,  // In reading order.
  pub readonly rows: List<List<Piece>>,
  pub readonly edition: Edition,
}
  // An eaten word never returns, and nothing else about the text ever changes.
  claim every method { only_loses_words(old self, self) }

  // Each word has the letters and the name that the page's edition reads in its spelling.
  claim every plot in @plots { plot.word.is_read_by(@edition) }

  // The rows have every word once, in reading order.
  claim @rows.flat_map(pieces => words_among(pieces)) == range_list(0, @plots.size)

  // Each is on the row that its spot gives, after pieces as wide as its spot's column.
  claim every row, pieces in @rows { is_placed(pieces, row, @plots) }

pub fn Page.new(text: Str, edition: Edition) -> Page {
  claim if succeeds { result.edition == edition }
  claim if succeeds {
    every plot in result.plots { not plot.is_eaten }
  }

  // The page has just the words and gaps that the text was set in.
  claim if succeeds { result.rows.size == layout.typeset(text, edition).size }
  claim if succeeds {
    every row, tokens in layout.typeset(text, edition) {
      stands_for(result.rows[row], tokens, result.plots)
    }
  }

  typeset = layout.typeset(text, edition)
  var plots = List<Plot>(), rows = List<List<Piece>>()
  for row, tokens in typeset {
    invariant rows.size == row
    invariant rows.flat_map(done => words_among(done)) == range_list(0, plots.size)
    invariant every i, done in rows { is_placed(done, i, plots) }

    // Each finished row has just the tokens that it was set in.
    invariant every i, done in rows { stands_for(done, typeset[i], plots) }

    var pieces = List<Piece>(), column = 0
    for at, token in tokens {
      invariant rows.flat_map(done => words_among(done)) + words_among(pieces)
        == range_list(0, plots.size)
      invariant every i, done in rows { is_placed(done, i, plots) }

      // Adding this row's words leaves the finished rows standing for their tokens.
      invariant every i, done in rows { stands_for(done, typeset[i], plots) }
      invariant is_placed(pieces, row, plots) and stands_for(pieces, tokens[..at], plots)
      invariant column == pieces.sum(piece => columns_of(piece, plots))

      spec placed = pieces
      spec known = plots
      if token.is_word {
        pieces.push(:word(plots.size))
        plots.push(Plot { word: Word(token.text, Spot { row, column }, edition), is_eaten: false })
      } else {
        pieces.push(:gap(token.text))
      }

      // A new word leaves the widths of the earlier pieces as they were.
      prove every i in 0..=at {
        pieces[..i].sum(piece => columns_of(piece, plots))
          == placed[..i].sum(piece => columns_of(piece, known))
      }

      column += unicode.display_width(token.text)
    }

    rows.push(pieces)
  }

  Page { plots, rows, edition }
}

pub fn Page.eat(edit self, at: Size) {
  // No word is eaten twice.
  proved require at < @plots.size and not @plots[at].is_eaten
  claim @plots == (old @plots).with_item_at(at, Plot { ..old @plots[at], is_eaten: true })

  @plots[at].is_eaten = true
}

pub fn Page.words_left(self) -> Int { @plots.count(plot => not plot.is_eaten) }

pub fn Page.has_left(self, letter: Char) -> Bool {
  claim result == is_left(@plots, letter)

  @plots.any(plot => not plot.is_eaten and plot.word.letters.has(letter))
}

pub fn Page.row_text(self, row: Int) -> Text {
  claim result == @picture(row)

  parts = @rows[row].map(piece => match piece {
    :gap(text) => copy text
    :word(at) => @plots[at].shown()
  })

  parts.join("")
}

// The terms that claims use.

pub spec fn is_bare(plots: [Plot]) -> Bool {
  every plot in plots { plot.is_eaten }
}

pub spec fn holes(plots: [Plot]) -> Int { plots.count(plot => plot.is_eaten) }

pub spec fn times_eaten(plots: [Plot], letter: Char) -> Int {
  plots.sum(plot => if plot.is_eaten { plot.word.letters.count_of(letter) } else { 0 })
}

pub spec fn is_left(plots: [Plot], letter: Char) -> Bool {
  any plot in plots { not plot.is_eaten and plot.word.letters.count_of(letter) > 0 }
}

pub spec fn only_loses_words(before: Page, after: Page) -> Bool {
  after.rows == before.rows
    and after.edition == before.edition
    and after.plots.size == before.plots.size
    and every at, plot in before.plots {
      after.plots[at].word == plot.word and (after.plots[at].is_eaten or not plot.is_eaten)
    }
}

// What a row should look like: its gaps and words as they were, with a hole for each eaten word.
pub spec fn Page.picture(self, row: Int) -> [u8] {
  if 0 <= row < @rows.size { @rows[row].flat_map(piece => picture_of(piece, @plots)) } else { [] }
}

spec fn picture_of(piece: Piece, plots: [Plot]) -> [u8] {
  match piece {
    :gap(text) => text.bytes
    :word(at) if at >= plots.size => []
    :word(at) if plots[at].is_eaten => "░".bytes.repeat(columns_of(piece, plots))
    :word(at) => plots[at].word.spelling.bytes
  }
}

spec fn words_among(pieces: [Piece]) -> [Int] {
  pieces.flat_map(piece => if piece is :word(at) { [Int(at)] } else { [] })
}

spec fn is_placed(pieces: [Piece], row: Int, plots: [Plot]) -> Bool {
  every i, piece in pieces {
    if piece is :word(at) {
      at < plots.size
        and plots[at].word.spot.row == row
        and plots[at].word.spot.column == pieces[..i].sum(earlier => columns_of(earlier, plots))
    }
  }
}

spec fn columns_of(piece: Piece, plots: [Plot]) -> Int {
  match piece {
    :gap(text) => unicode.display_width(text)
    :word(at) => if at < plots.size { unicode.display_width(plots[at].word.spelling) } else { 0 }
  }
}

spec fn stands_for(pieces: [Piece], tokens: [Token], plots: [Plot]) -> Bool {
  pieces.size == tokens.size and every i, token in tokens {
    match pieces[i] {
      :gap(text) => not token.is_word and text == token.text
      :word(at) => token.is_word and at < plots.size and plots[at].word.spelling == token.text
    }
  }
}
