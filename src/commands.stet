// Reads what the player typed.
import ./body
import ./game
import ./layout

pub type Command = eat(List<Text>) | sleep | look | page | worm | help | quit

pub table Mistake | advice: Str {
  unknown         | "The worm tilts its head. Type help to see what it understands."
  eat_what        | "Eat what? Name a word on the page, as in: eat the"
}

pub const help: List<Text> = [
  "eat WORD...   tunnel to the nearest copy of each word, and eat it",
  "sleep         end the day",
  "look          see today's view again",
  "page          see the whole text",
  "worm          see the whole worm",
  "quit          close the book",
  "",
  "A step is one line up or down, or {game.stride} characters sideways.",
  "The worm grows in its sleep, once it holds every letter it craves.",
  "More than {body.stomach_room} unused letters clog it, and then it won't eat.",
  "It passes a few each night, and all of them after a day's fast.",
]

pub fn parse(line: Str) -> Command {
  tidied = layout.tidy(line)
  (verb, after_verb) = tidied.cut(' ')
  rest = after_verb else ""
  match verb.lower_ascii() {
    "eat" | "e" => {
      words = layout.words_in(rest)
      if words.is_empty() { fail Mistake.eat_what }
      :eat(words)
    }
    else => {
      if not rest.is_empty() { fail Mistake.unknown }
      plain_command(verb.lower_ascii()) else fail Mistake.unknown
    }
  }
}

table plain_command(verb: Str) -> Command? {
  "sleep" or "z"          => :sleep
  "look" or ""            => :look
  "page"                  => :page
  "worm"                  => :worm
  "help" or "?"           => :help
  "quit" or "q" or "exit" => :quit
  else                    => none
}

expect parse("  EAT the,  Cat's  ") == :eat(["the", "Cat's"])
expect parse("eat cafe\u{301}") == :eat(["café"])
expect parse("eat 12") fails :eat_what
expect parse("Sleep") == :sleep
expect parse("") == :look
expect parse("quit it") fails :unknown
expect parse("dance") fails :unknown
