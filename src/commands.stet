// Reads what the player typed.
import unicode
import ./body
import ./cleaning
import ./editions { Edition }
import ./geometry { Direction }
import ./words

// What a worm is saved as.
pub type Name = Text where 1 <= it.size <= 20 and it.bytes.all(c => c is 'a'..='z' | '0'..='9')

pub type Command =
  | eat(List<Text>)
  | go(Text)
  | move(Direction, Size)
  | spit(Char)
  | sniff
  | sleep
  | look
  | page
  | worm
  | save(Name?)  // The name is none if it was bad or missing.
  | help
  | quit

pub table Mistake | advice: Str {
  unknown         | "The worm tilts its head. Type help to see what it understands."
  eat_what        | "Eat what? Name a word on the page, as in: eat the"
  go_where        | "Go where? Name one word on the page, or say up, down, left or right."
  how_far         | "How far? Give a few steps, as in: down 3"
  spit_what       | "Spit what? Name one letter, as in: spit e"
}

pub const help: List<Text> = [
  "eat WORD...   tunnel to the nearest copy of each word, and eat it",
  "go WORD       tunnel toward a word, as far as today's steps allow",
  "down [STEPS]  tunnel that way, and likewise up, left and right",
  `go "down"     head for that word, since go down just means down`,
  "sniff         find words with the letters it still needs",
  "spit LETTER   take every copy of it out of the stomach, for one step",
  "sleep         end the day",
  "look          see today's view again",
  "page          see the whole text",
  "worm          see the whole worm, and its tastes",
  "save NAME     keep the worm in NAME.worm, now and after every move",
  "quit          close the book",
  "",
  "A step is one line up or down, or {geometry.stride} characters sideways.",
  "The worm grows in its sleep, once it holds every letter it craves.",
  "More than {body.stomach_room} unused letters clog it, and then it won't eat.",
  "It passes a few each night, and all of them after a day's fast.",
  "It won't spit out a letter it craves if the page has no more of it.",
  "Adjectives are treats, and a happier worm wakes with more steps.",
  "Repeat a word, or a first letter, and it forms a taste for life:",
  "love if it feels fine after that meal, and loathing if it doesn't.",
  "",
  "To come back to a saved worm, run: bookworm --worm NAME",
  "To see the worms that are saved here, run: bookworm --list",
]

// A ligature stays as it was typed if the page's edition keeps it, since it's then a letter.
pub fn parse(line: Str, edition: Edition) -> Command {
  tidied = cleaning.tidy(line, edition)
  (first, after_first) = tidied.cut(' ')
  verb = first.lower_ascii()
  rest = after_first else ""
  if Direction.from_name(verb) is some(direction) { return :move(direction, step_count(rest)) }

  match verb {
    "eat" | "e" => {
      named = words.words_in(rest)
      if named.is_empty() { fail Mistake.eat_what }
      :eat(named)
    }
    "go" | "g" => parse_go(rest)
    "spit" => :spit(parse_letter(rest) else fail Mistake.spit_what)
    "save" => :save(if was_typed_as_is(rest, line) { parse_name(rest) } else { none })
    else => {
      if not rest.is_empty() { fail Mistake.unknown }
      plain_command(verb) else fail Mistake.unknown
    }
  }
}

pub fn parse_name(typed: Str) -> Name? { Name.of(typed.lower_ascii()) }

// Tidying can make a good name of a bad one, as when it turns ﬁn into fin. The tidied name is then
// missing from the line that was typed.
fn was_typed_as_is(tidied_name: Str, line: Str) -> Bool { line.contains(tidied_name) }

fn parse_go(typed: Str) -> Command {
  (first, rest) = typed.cut(' ')
  if Direction.from_name(first.lower_ascii()) is some(direction) {
    return :move(direction, step_count(rest else ""))
  }

  if rest is not none { fail Mistake.go_where }
  [word] = words.words_in(first) else fail Mistake.go_where
  :go(word)
}

// Returns the letter as the stomach holds it, or none if there's anything else to be seen.
fn parse_letter(typed: Str) -> Char? {
  seen = words.reading(unicode.nfc(typed), editions.newest).replace(" ", "").char_list()
  if seen is [letter] and unicode.is_letter(letter) { words.small_letter(letter) } else { none }
}

fn step_count(typed: Str) -> Size {
  if typed.is_empty() { return 1 }
  count = typed.to_int() else fail Mistake.how_far
  if count < 1 { fail Mistake.how_far }
  Size.of(count) else fail Mistake.how_far
}

table plain_command(verb: Str) -> Command? {
  "sniff" or "s"          => :sniff
  "sleep" or "z"          => :sleep
  "look" or ""            => :look
  "page"                  => :page
  "worm"                  => :worm
  "help" or "?"           => :help
  "quit" or "q" or "exit" => :quit
  else                    => none
}
