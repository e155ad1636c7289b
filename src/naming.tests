// Names words in every script as a player would, and looks at what the worm then eats.
import unicode
import ./cleaning
import ./commands
import ./editions { newest }
import ./geometry { Spot }
import ./helpers { command_of, game_if_any, game_on, page_of, replies, says }
import ./words

fn characters_where(test: fn(Char) -> Bool) -> List<Char> {
  var found = List<Char>()
  for code in 0..=0x10ffff {
    if Char.of(u32(code)) is some(c) and test(c) { found.push(c) }
  }

  found
}

// Pairs each letter with the other spellings that some rule of Unicode's takes it for.
fn lookalikes() -> List<(Text, Text)> {
  characters_where(c => unicode.is_letter(c)).flat_map(c => {
    letter = "{c}"
    others: List<Text> = [unicode.fold_full(letter), unicode.upper(letter), unicode.nfkc(letter)]
    others.filter(other => other != letter).map(other => (letter, other))
  })
}

test "naming Maße doesn't eat Masse" {
  var state = game_on("Masse\nMaße")
  expect says(edit state, "eat Maße").starts_with("The worm tunnels 2 steps and eats \"Maße\".\n")
}

test "a nearer ss doesn't put ß out of reach" {
  var state = game_on("ss\nß")
  expect says(edit state, "sniff").lines().has("  ß: ß (2)")
}

test "naming a word feeds the worm that word's letters, whatever else is nearer" {
  for (letter, other) in lookalikes() {
    for text in ["x{letter}\nx{other}", "x{other}\nx{letter}"] {
      fresh = game_on(text)
      for plot in fresh.page.plots {
        var state = copy fresh
        _ = replies(edit state, "eat {plot.word.spelling}")
        expect state.body.stomach == plot.word.letters
      }
    }
  }
}

test "a word that's sniffed out gives its letter, for the steps that were listed" {
  for (letter, other) in lookalikes() {
    var fresh = game_if_any("{other}\n{letter}") else continue
    for hint in replies(edit fresh, "sniff")[1..] {
      (wanted, some(menu)) = hint.trim().cut_text(": ") else panic("a hint names its letter")
      for item in menu.split_text(", ") {
        expect item != "out of reach today"
        (word, some(steps)) = item.cut(' ') else panic("a word is listed with its steps")
        var state = copy fresh
        _ = replies(edit state, "eat {word}")
        expect state.body.stomach.any(eaten => "{eaten}" == wanted)
        expect "({fresh.steps_left - state.steps_left})" == steps
      }
    }
  }
}

test "İ is a capital like any other" {
  var state = game_on("İki")
  expect state.body.craving.sorted() == ['i', 'k']
  expect says(edit state, "eat iki").contains("eats \"İki\"")
}

test "a capital has the name and the taste of its small letter" {
  for capital in characters_where(c => unicode.is_letter(c) and unicode.lower_char(c) != c) {
    spellings: List<Text> = ["{capital}", "{unicode.lower_char(capital)}"]
    for (shown, typed) in [(spellings[0], spellings[1]), (spellings[1], spellings[0])] {
      var state = game_on(shown)
      other = game_on(typed)
      _ = replies(edit state, "eat {typed}")
      expect state.body.stomach == other.page.plots[0].word.letters
      expect state.body.stomach.sorted() == other.body.craving.sorted()
    }
  }
}

test "case doesn't matter in spitting, but accents do" {
  var state = game_on("Été fée Червь\nand the café by the red вечер road")
  _ = says(edit state, "eat été fée червь")
  expect says(edit state, "spit É").starts_with(`Ptui! The worm spits out every "é".`)
  expect says(edit state, "spit Ч").starts_with(`Ptui! The worm spits out every "ч".`)
  expect state.body.stomach == "tfeервь".char_list()
}

test "any letter that a stomach can show is the letter that spit takes it for" {
  for printed in characters_where(c => unicode.is_letter(c)) {
    for plot in page_of("x{printed}").plots {
      for letter in plot.word.letters { expect command_of("spit {letter}") == :spit(letter) }
    }
  }
}

test "spit takes a capital for its small letter" {
  for capital in characters_where(c => unicode.is_letter(c) and unicode.lower_char(c) != c) {
    // Ĳ is one letter only on a first-edition page.
    edition = if capital == 'Ĳ' { :first } else { newest }
    expect commands.parse("spit {capital}", edition)
      == commands.parse("spit {unicode.lower_char(capital)}", edition)
  }
}

test "an invisible character doesn't hide a word from the player" {
  var state = game_on("book\u{2060}worm 葛\u{e0100} ℹ\u{fe0f}")
  expect says(edit state, "eat bookworm 葛 ℹ").contains("That was the last word.")
}

test "an invisible character isn't a word to eat" {
  var state = game_on("ox \u{3164}")
  expect says(edit state, "eat ox").contains("That was the last word.")
}

// What a player would type for a row, going by its looks.
fn as_seen(row: Str) -> Text {
  var seen = ""
  for c in row.chars {
    if unicode.char_width(c) == 0 { continue }
    seen.push_char(if unicode.is_default_ignorable(c) { ' ' } else { c })
  }

  seen
}

test "typing a row as it looks eats all of it, whatever is hidden there" {
  (before, after) =
    each(("", "it's 葛"), ("i", "t's 葛"), ("it", "'s 葛"), ("it'", "s 葛"), ("it's 葛", ""))
  copies = each(1, 2)
  for hidden in characters_where(c => unicode.is_default_ignorable(c)) {
    var state = game_on(before + "{hidden}".repeat(copies) + after)
    _ = replies(edit state, "eat {as_seen(state.page.row_text(0))}")
    expect state.body.stomach == "its葛".char_list() and state.page.words_left() == 0
  }
}

test "an apostrophe that's typed curling the wrong way doesn't split its word" {
  var state = game_on("It's late, and it is dark.\n")
  expect replies(edit state, "eat it‘s")[..3]
    == [`The worm tunnels 1 step and eats "It's".`, "", "      ░░░░ late, and it is dark."]
  expect state.steps_left == 6 and state.bites_left == 2
}

test "on the page, ‘ is an apostrophe inside a word, and punctuation elsewhere" {
  var state = game_on("It‘s late, ‘and’ dark in Hawai‘i.\n")
  expect replies(edit state, "eat s") == [`There's no "s" on this page.`]
  expect replies(edit state, "eat it's and hawai’i")[..5] == [
    `The worm tunnels 1 step and eats "It‘s".`,
    `The worm tunnels 2 steps and eats "and".`,
    `The worm tunnels 3 steps and eats "Hawai‘i".`,
    "",
    "      ░░░░ late, ‘░░░’ dark in ░░░░░░░.",
  ]

  expect state.body.stomach == "itsandhawaii".char_list()
}

table Apostrophe | text: Str {
  straight       | "'"
  closing        | "’"
  opening        | "‘"
}

// What an apostrophe may stand beside.
table Neighbor | text: Str {
  nothing      | ""
  word         | "It"
  marked       | "q\u{301}"
  chinese      | "书"
  space        | " "
  digit        | "1"
  joiner       | "\u{200d}"
}

fn names_and_spots(text: Str) -> List<(Text, Spot)> {
  page_of(text).plots.map(plot => (plot.word.name, plot.word.spot))
}

test "an apostrophe's shape changes no word, on the page or typed" (
  scraps: List<(Neighbor, Apostrophe, Neighbor)>,
) {
  straight = scraps.map(((before, _, after)) => before.text + "'" + after.text).join("")
  curled = scraps.map(((before, mark, after)) => before.text + mark.text + after.text).join("")
  expect names_and_spots(curled) == names_and_spots(straight)

  for text in [straight, curled] {
    var one = game_if_any(text) else continue
    var other = copy one
    _ = replies(edit one, "eat {straight}")
    _ = replies(edit other, "eat {curled}")
    expect one.page.plots == other.page.plots and one.body == other.body
  }
}

test "a word that's printed with a ligature feeds the worm the letters that were typed" {
  var state = game_on("ﬁne oﬃce")
  _ = says(edit state, "eat fine office")
  expect state.body.stomach == "fineoffice".char_list()
}

test "Ĳ and ĳ are set as two letters, and œ stays whole" {
  var state = game_on("Ĳs ﬁn ĳs œuf\n")
  expect state.page.row_text(0) == "IJs fin ijs œuf" and state.body.craving == "œij".char_list()
  expect replies(edit state, "eat oeuf") == [`There's no "oeuf" on this page.`]
  expect replies(edit state, "eat ijs ĳs")[..4] == [
    `The worm tunnels 1 step and eats "IJs".`,
    `The worm tunnels 2 steps and eats "ijs".`,
    "",
    "      ░░░ fin ░░░ œuf",
  ]

  expect state.body.stomach == "ijsijs".char_list()
  expect replies(edit state, "spit ĳ") == ["Spit what? Name one letter, as in: spit e"]
}

test "Arabic from a PDF is eaten by typing its plain letters" {
  var state = game_on("\u{633}\u{fefc}\u{645} \u{fe91}\u{fe8e}\u{fe8f} end\n")
  expect state.page.row_text(0) == "سلام باب end"
  _ = replies(edit state, "eat سلام باب")
  expect state.page.row_text(0) == "░░░░ ░░░ end" and state.body.stomach == "سلامباب".char_list()
}

// Whether Unicode gives this as a way to print other letters, in Arabic or as a listed ligature.
fn is_printers_form(c: Char) -> Bool {
  plain = unicode.nfkc("{c}")
  is_arabic =
    '\u{fb50}' <= c <= '\u{ffff}' and plain.chars.any(part => '\u{600}' <= part <= '\u{6ff}')
  plain != "{c}" and (is_arabic or "Ĳĳﬀﬁﬂﬃﬄﬅﬆﬓﬔﬕﬖﬗ".chars.has(c))
}

test "a printer's form is its plain letters, on the page and when it's typed" {
  for form in characters_where(c => is_printers_form(c)) {
    (printed, plain) = ("x{form}x", "x{unicode.nfkc("{form}")}x")
    expect page_of(printed) == page_of(plain)
    expect command_of("eat {printed}") == command_of("eat {plain}")
  }
}

test "any other letter stays whole" {
  for letter in characters_where(c => unicode.is_letter(c) and not is_printers_form(c)) {
    if unicode.is_default_ignorable(letter) { continue }
    expect cleaning.tidy("{letter}", newest) == "{letter}"
  }
}

test "a capital and its mark count as the one small letter that they make" {
  var state = game_on("H\u{331}olon τῶν ẖolon τῶν\n")
  expect state.body.craving == "ῶoẖ".char_list()
  expect replies(edit state, "eat ẖolon τῶν")[..4] == [
    "The worm tunnels 1 step and eats \"H\u{331}olon\".",
    `The worm tunnels 1 step and eats "τῶν".`,
    "",
    "      ░░░░░ ░░░ ẖolon τῶν",
  ]

  expect state.body.stomach == "ẖolonτῶν".char_list()
  expect replies(edit state, "spit Ω\u{342}")[0] == `Ptui! The worm spits out every "ῶ".`
  expect replies(edit state, "spit h") == [`There's no "h" in its stomach.`]
  expect replies(edit state, "spit H\u{331}")[0] == `Ptui! The worm spits out every "ẖ".`
  expect state.body.stomach == "olonτν".char_list()
}

test "a capital with a mark shares its small letter's tastes" {
  var state = game_on("H\u{331}a ẖa H\u{331}A")
  expect replies(edit state, "eat ẖa ẖa ẖa").has(`From now on, it loves "ẖa".`)
}

// The spellings have to be one word with one set of letters, whichever is shown or typed.
fn expect_one_word(one: Str, other: Str) {
  for (shown, typed) in [(one, other), (other, one)] {
    var state = game_on(shown)
    _ = replies(edit state, "eat {typed}")
    expect state.page.words_left() == 0
    expect state.body.stomach == page_of(typed).plots[0].word.letters
  }
}

test "an accented letter is the same with its base as a capital, in a word and in spit" {
  for letter in characters_where(c => unicode.is_letter(c) and unicode.nfd("{c}") != "{c}") {
    [base, ..] = unicode.nfd("{letter}").char_list() else panic("a letter has a base")
    if unicode.upper_char(base) == base { continue }
    capital = unicode.nfd("{letter}").replace("{base}", "{unicode.upper_char(base)}")
    expect_one_word("x{letter}", "x{capital}")
    expect command_of("spit {capital}") == command_of("spit {letter}")
  }
}

table Mark    | text: Str {
  nothing     | ""
  acute       | "\u{301}"
  dot_above   | "\u{307}"
  diaeresis   | "\u{308}"
  caron       | "\u{30c}"
  dot_below   | "\u{323}"
  line_below  | "\u{331}"
  perispomeni | "\u{342}"
  subscript   | "\u{345}"
}

test "case doesn't matter, whatever marks a letter has" {
  for base in "hijqsαιω".chars {
    for first in Mark.all {
      for second in Mark.all {
        marks = first.text + second.text
        expect_one_word("{base}{marks}x", "{unicode.upper_char(base)}{marks}x")
      }
    }
  }
}

test "a joiner between two vowel marks doesn't have to be typed" {
  word = "\u{5dc}\u{5b7}\u{34f}\u{5b4}\u{5dd}"
  var state = game_on("{word} end\n")
  expect replies(edit state, "eat \u{5dc}\u{5b7}\u{5b4}\u{5dd}")[..3]
    == ["The worm tunnels 1 step and eats \"{word}\".", "", "      ░░ end"]
  expect state.body.stomach == ['\u{5dc}', '\u{5dd}']
}

// The other invisible characters are set as spaces.
fn is_hidden_in_words(c: Char) -> Bool {
  unicode.is_default_ignorable(c) and not cleaning.tidy("a{c}b", newest).contains(" ")
}

test "an invisible character changes no word's name or letters, wherever it stands" {
  word = each(
    "\u{5dc}\u{5b7}\u{5b4}\u{5dd}",  // Marks that Unicode reorders.
    "e\u{302}\u{323}t",              // Marks that join their letter.
    "H\u{331}I\u{307}",              // Marks on capitals.
    "\u{1112}\u{1161}\u{11ab}",      // Letters that join as a syllable.
    "\u{995}\u{9c7}\u{9be}",         // Marks that join each other.
    "か\u{3099}",
    "葛\u{301}",
    "it‘s",
  ).char_list()
  parts = word.map(c => "{c}")
  for hidden in characters_where(c => is_hidden_in_words(c)) {
    for at in 0..=parts.size {
      expect_one_word(parts.join(""), parts[..at].join("") + "{hidden}" + parts[at..].join(""))
    }
  }
}

test "an invisible character changes no letter, after it or before its marks" {
  for letter in characters_where(
    c => unicode.is_letter(c) and not unicode.is_default_ignorable(c)
  ) {
    plain = unicode.nfc("{letter}")
    hidden = unicode.nfd(plain).char_list().map(c => "{c}\u{34f}").join("")
    expect words.name_of(hidden, newest) == words.name_of(plain, newest)
  }

  expect command_of("spit E{each("\u{34f}", "\u{200d}", "\u{fe0f}")}\u{301}") == :spit('é')
}
