import random
import ./helpers { game_if_any, game_on, graze_to_the_end, says }
import ./story

test "a meal stops at the first word that's refused" {
  var state = game_on("one two three")
  expect says(edit state, "eat one four two").starts_with(
    "The worm tunnels 1 step and eats \"one\".\nThere's no \"four\" on this page.\n\n      ░░░ two three\n"
  )
}

test "each refusal is explained" {
  var state = game_on("a b c d\nincomprehensibilities" + "\n1".repeat(20) + "\nfar")
  expect says(edit state, "eat far") == "\"far\" is 23 steps away, and the worm has 7 left today."
  expect says(edit state, "eat a b c d").contains("has had its fill")
  expect says(edit state, "eat a") == "There's only a hole where \"a\" used to be."
  _ = says(edit state, "sleep")
  expect says(edit state, "eat incomprehensibilities").contains("have clogged its stomach")
  expect says(edit state, "eat d") == "The worm is too clogged to face \"d\". Let it sleep."
}

test "the night's news comes before the next day" {
  var state = game_on("ooo o")
  _ = says(edit state, "eat ooo")
  expect answer(edit state, "sleep").lines[..3] == [
    "The worm curls up between the lines.",
    "In the night it grows a new segment: (o)!",
    "It leaves a little heap of letters: \"o\".",
  ]
}

test "whatever is typed gets an answer that's safe to print" (verb: Bool, line: Text) {
  var state = game_on("one two three")
  reply = answer(edit state, if verb { "eat {line}" } else { line })
  expect not reply.lines.is_empty()
  expect not reply.lines.join("").chars.any(c => c.is_unsafe_to_print())
}

test "the worm says how far it got" {
  var state = game_on("a" + "\n1".repeat(20) + "\nfar")
  expect says(edit state, "up") == "The worm bumps into the edge of the page."
  expect says(edit state, "go a").starts_with("The worm tunnels 1 step.\n")
  expect says(edit state, "go a") == "The worm is already there."
  expect says(edit state, "go b") == "There's no \"b\" on this page."
  expect says(edit state, "down 2").starts_with("The worm tunnels 2 steps.\n")
  expect says(edit state, "go far").starts_with("The worm tunnels 4 steps, with 15 still to go.\n")
  expect says(edit state, "right") == "The worm is too tired to tunnel. Let it sleep."
}

test "a new taste is announced, and listed with the worm" {
  var state = game_on("ox ox ox ox")
  expect says(edit state, "eat ox ox ox").contains("\nFrom now on, it loves \"ox\".\n")
  expect says(edit state, "worm") == "   ~(o_o)\nLoves    \"ox\""
  _ = says(edit state, "sleep")
  expect says(edit state, "eat ox").contains("A favorite!")
}

test "treats, loathed words and fasts are each remarked on" {
  var state = game_on("red banana banana banana banana")
  expect says(edit state, "eat red").contains("\nAn adjective! It licks up every crumb.\n")
  _ = says(edit state, "sleep")
  expect says(edit state, "sleep").starts_with("The worm curls up between the lines, unfed.\n")
  expect says(edit state, "eat banana banana banana").contains("it loathes \"banana\"")
  for _ in 0..2 { _ = says(edit state, "sleep") }
  expect says(edit state, "eat banana").contains("\nUgh. It swallows with its eyes shut.\n")
}

test "the night after the last word, the worm becomes a moth" {
  var state = game_on("o, o!")
  _ = says(edit state, "eat o")
  expect not answer(edit state, "sleep").is_last
  expect says(edit state, "eat o").contains("That was the last word.")
  reply = answer(edit state, "sleep")
  expect reply.is_last
  expect reply.lines.has("      ░, ░!")
  expect reply.lines.has("Oo the moth, who flutters off to find a library.")
  expect reply.lines.has("It ate 2 words and grew 2 segments.")
}

fn expect_eaten_up(edit state: Game) {
  max_days = 10 * state.page.plots.size + state.page.rows.size
  graze_to_the_end(edit state, max_days, (edit grazing, line) => answer(edit grazing, line))
  expect state.page.words_left() == 0
}

test "any text can be eaten to its end" (text: Text, seed: u8) {
  var state = game_if_any(text, seed) else return
  expect_eaten_up(edit state)
}

test "a story can be eaten to its end, in any script" {
  var rng = random.new(1)
  var state = game_on(
    each(
      story.generate(edit rng),
      "İki ΛΌΓΟΣ straße ǅ ﬁn",
      "本を食べる। किताब, می\u{200c}خورد 책벌레",
    )
  )
  expect_eaten_up(edit state)
}

const tale_with_directions = """
  The cat woke up.
  It saw a red hen.
  A dog ran by.
  The sun went down.
  So did we.
  """

test "go takes a direction, whether or not that's a word on the page" {
  var state = game_on(tale_with_directions)
  for (line, steps, row, column) in [
    ("down 2", "2 steps", 2, -2),
    ("go down 1", "1 step", 3, -2),
    ("GO Up", "1 step", 2, -2),
    ("g right 2", "2 steps", 2, 10),
    ("go left 2", "1 step", 2, 4),
  ] {
    expect says(edit state, line).starts_with("The worm tunnels {steps}.\n")
    expect state.spot == Spot { row, column }
  }

  expect state.steps_left == 0
}

test "a go that can't be followed costs nothing" {
  var state = game_on(tale_with_directions)
  expect says(edit state, "go up") == "The worm bumps into the edge of the page."
  for line in ["go down 0", "go down two"] {
    expect says(edit state, line) == "How far? Give a few steps, as in: down 3"
  }

  for line in ["go 2 down", "go cat 3"] {
    expect says(edit state, line)
      == "Go where? Name one word on the page, or say up, down, left or right."
  }

  expect view.day(state) == view.day(game_on(tale_with_directions))
}

test "a direction is a word in quotes, or after eat" {
  var state = game_on(tale_with_directions)
  expect says(edit state, "help").contains(`go "down"`)
  expect says(edit state, `go "down"`).starts_with("The worm tunnels 6 steps.\n")
  expect state.spot == Spot { row: 3, column: 13 }
  _ = says(edit state, "sleep")
  expect says(edit state, "eat up").starts_with("The worm tunnels 3 steps and eats \"up\".\n")
  expect says(edit state, "go hen.").starts_with("The worm tunnels 1 step.\n")
  expect state.spot == Spot { row: 1, column: 13 }
}

// What a player might type after go, between spaces.
table Thing  | text: Str | is_direction: Bool {
  up         | "up"      | true
  down       | "Down"    | true
  left       | "LEFT"    | true
  right      | "rIGht"   | true
  quoted     | `"down"`  | false
  with_comma | "up,"     | false
  with_count | "left2"   | false
  word       | "upright" | false
  go         | "go"      | false
  count      | "2"       | false
  bad_count  | "-1"      | false
  mark       | "!"       | false
}

test "go means a direction or one word, and nothing else moves the worm" {
  var start = game_on("left right\n1\n1\n1\nupright down go up")
  for line in ["down 2", "right 2"] { _ = says(edit start, line) }
  (verb, space, ending) = (each("go", "G"), each(" ", "\t\u{a0}"), each("", " 1"))
  for first in Thing.all {
    for second in Thing.all.map(thing => thing.text) + [""] {
      rest = "{first.text}{space}{second}{ending}"
      var state = copy start, twin = copy start
      expected = if first.is_direction {
        says(edit twin, rest)
      } else if second.is_empty()
          and ending.is_empty()
          and first is not :count | :bad_count | :mark {
        go_to(edit twin, first.text.trim_chars(ascii_set(`",2`))).join("\n")
      } else {
        "Go where? Name one word on the page, or say up, down, left or right."
      }

      expect says(edit state, "{verb}{space}{rest}") == expected
      expect view.day(state) == view.day(twin)
    }
  }
}

test "spitting is followed by the short view, and help explains it" {
  var state = game_on(tale_with_directions)
  _ = says(edit state, "eat the cat")
  expect says(edit state, "spit t") == """
    Ptui! The worm spits out every "t".

          ░░░ ░░░ woke up.
             ~@
    Worm     ~(o_o)
    Mood     content. It hums to itself.
    Craves   (yes), and still needs y s
    Stomach  [###...........] "heca"
    Treats   red (2)
    Today    4 steps and 1 bite left
    """
  expect says(edit state, "spit t") == `There's no "t" in its stomach.`
  expect says(edit state, "help").contains("\nspit LETTER ")
}

fn Game.refuses(edit self, line: Str, reason: Str) {
  before = view.day(self)
  expect says(edit self, line) == reason
  expect view.day(self) == before
}

test "a spit's refusals come in order, and cost nothing" {
  var state = game_on(tale_with_directions)
  spit_what = "Spit what? Name one letter, as in: spit e"
  state.refuses("spit t", `There's no "t" in its stomach.`)
  _ = says(edit state, "eat cat")
  for line in ["spit", "spit ca", "spit c a", "spit 3"] { state.refuses(line, spit_what) }
  state.refuses("spit Z", `There's no "z" in its stomach.`)

  for line in ["down 4", "up 1"] { _ = says(edit state, line) }
  expect says(edit state, "spit c").ends_with("0 steps and 2 bites left")
  state.refuses("spit at", spit_what)
  state.refuses("spit c", `There's no "c" in its stomach.`)
  state.refuses("spit a", "The worm is too tired to spit. Let it sleep.")
}

test "a craved letter that's spat out has to be found again" {
  var state = game_on(tale_with_directions)
  _ = says(edit state, "eat the woke")
  expect says(edit state, "SPIT  E")
    .contains("still needs y e s\nStomach  [#####.........] \"thwok\"\n")
  expect says(edit state, "eat red")
    .contains("still needs y s\nStomach  [#######.......] \"thwokred\"\n")
}

test "the last of a craved letter is kept, which is the last refusal to be checked" {
  var state = game_on("bee")
  _ = says(edit state, "eat bee")
  state.refuses("spit E", `The worm craves "e", and there's none left on the page.`)
  _ = says(edit state, "right 6")
  state.refuses("spit e", "The worm is too tired to spit. Let it sleep.")
  expect says(edit state, "sleep").contains("Be the moth")
}

test "a clogged worm can spit until it has room to eat" {
  var state =
    game_on("Mississippi possesses\nsassafras, and a red hen\nwho jumps by the quick river.")
  _ = says(edit state, "eat Mississippi possesses")
  state.refuses("eat and", `The worm is too clogged to face "and". Let it sleep.`)
  expect says(edit state, "spit m").contains(`"ississippipossesses" CLOGGED`)
  expect says(edit state, "spit s").contains("Mood     glum.")
  expect says(edit state, "eat and").contains("[#############.] \"iiippipoeeand\"\n")
}

test "a day of spitting is still a fast, and what was spat out isn't passed" {
  var state = game_on(tale_with_directions)
  for line in ["eat the cat woke", "sleep", "spit k"] { _ = says(edit state, line) }
  expect says(edit state, "sleep").starts_with(
    "The worm curls up between the lines, unfed.\nIt leaves a little heap of letters: \"oe\".\n"
  )
  expect state.mood() == :glum
}
