import random
import ./helpers { eat, game_on, word_of }

fn worm_of(segments: Int) -> Body {
  var worm = Body(), rng = random.new(1)
  for _ in 0..segments {
    worm.crave(['o'], edit rng)
    worm.swallow(['o'])
    _ = worm.grow()
  }

  worm
}

test "a day shows the holes, and the worm under its last meal" {
  var state = game_on("Oo, ooo!\n\noooo")
  _ = eat(edit state, "ooo")
  expect day(state) == [
    "== Day 1 == 2 of 3 words left ====================================",
    "",
    "      Oo, ░░░!",
    "         ~@",
    "",
    "      oooo",
    "",
    "Worm     ~(o_o)",
    "Mood     content. It hums to itself.",
    "Craves   (o), and will grow it tonight",
    "Stomach  [##............] \"ooo\"",
    "Treats   none in reach",
    "Today    6 steps and 2 bites left",
  ]
}

test "a day shows only the nearer part of a long text" {
  state = game_on("1\n".repeat(10) + "a\n".repeat(30))
  expect day(state).has("      (1 line above)")
  expect day(state).has("      (20 lines below)")
  expect whole_page(state).size == 41
}

test "a long worm winds down the screen" {
  expect whole_worm(worm_of(20), "o_o") == [
    "   ~(o)(o)(o)(o)(o)(o)(o)(o)(o)(o)(o)(o)(o)(o)(o)(o)(o)(o)-.",
    "  .--------------------------------------------------------'",
    "  '-(o)(o)(o_o)",
  ]
  expect small_worm(worm_of(20), "o_o") == "~..{"(o)".repeat(15)}(o_o)"
}

test "treats in reach are listed, with the steps to each" {
  state = game_on("a tiny tiny cat\nOld" + "\n1".repeat(9) + "\nred")
  expect day(state).has("Treats   tiny (1), Old (2)")
}

test "sniffing finds each missing letter, even out of reach" {
  var state = game_on("o oo o" + "\n1".repeat(20) + "\nx")
  expect scents(state)[1..] == ["  o: o (1), oo (1)"]
  for word in ["o", "oo", "o"] { _ = eat(edit state, word) }
  expect scents(state)
    == ["The worm has all the letters it needs. Nearby: x (22), out of reach today"]
}

test "a short text is shown whole" {
  expect day(game_on("a\n".repeat(19))).count(line => line == "      a") == 19
}

test "a treat that takes the day's last step is in reach, and the next is not" {
  expect day(game_on("a\n".repeat(6) + "red\nbig")).has("Treats   red (7)")
}

test "only the 4 nearest treats are listed, nearest first" {
  state = game_on("{"1".repeat(20)} far bad\nred\nbig\nold\nwet")
  expect day(state).has("Treats   red (2), big (3), old (4), bad (5)")
}

test "the worm asks and sniffs for just the letters that it lacks" {
  var state = game_on("o\nx\noo")
  _ = eat(edit state, "o")
  expect day(state).has("Craves   (xo), and still needs x")
  expect scents(state)[1..] == ["  x: x (1)"]
}

test "the stomach shows its newest 30 letters, and whether it's clogged" {
  newest = "o".repeat(29) + "x"
  var full = game_on(newest), overfull = game_on("x{newest}")
  _ = eat(edit full, newest)
  _ = eat(edit overfull, "x{newest}")
  expect day(full).has("Stomach  [##############] \"{newest}\" CLOGGED")
  expect day(overfull).has("Stomach  [##############] ...\"{newest}\" CLOGGED")
}

test "loves and loathings are listed apart" {
  var known = Tastes()
  for _ in 0..5 {
    _ = known.remember(word_of("ox"), :loathes)
    _ = known.remember(word_of("yak"), :loves)
  }

  expect taste_lines(known) == ["Loves    \"yak\", y-words", "Loathes  \"ox\", o-words"]
}

test "a moth is named after its first and last segments" {
  var worm = Body(), rng = random.new(1)
  for letter in "abc".chars {
    worm.crave([letter], edit rng)
    worm.swallow([letter])
    _ = worm.grow()
  }

  expect moth(worm, "o_o").last() == "Ac the moth, who flutters off to find a library."
}
