import random

fn game_on(text: Str) -> Game {
  game.hatch(text, random.new(1)) else panic("the test's text has words")
}

fn worm_of(segments: Int) -> Body {
  var worm = Body(), rng = random.new(1)
  for _ in 0..segments {
    worm.crave(['o'], edit rng)
    worm.swallow(['o'])
    _ = worm.grow()
  }

  worm
}

test "a day shows the holes, and the worm under its last meal" {
  var state = game_on("Oo, ooo!\n\noooo")
  _ = state.eat("ooo")
  expect day(state) == [
    "== Day 1 == 2 of 3 words left ====================================",
    "",
    "      Oo, ░░░!",
    "         ~@",
    "",
    "      oooo",
    "",
    "Worm     ~(o_o)",
    "Mood     content. It hums to itself.",
    "Craves   (o), and will grow it tonight",
    "Stomach  [##............] \"ooo\"",
    "Treats   none in reach",
    "Today    6 steps and 2 bites left",
  ]
}

test "a day shows only the nearer part of a long text" {
  state = game_on("1\n".repeat(10) + "a\n".repeat(30))
  expect day(state).has("      (1 line above)")
  expect day(state).has("      (20 lines below)")
  expect whole_page(state).size == 41
}

test "a long worm winds down the screen" {
  expect whole_worm(worm_of(20), "o_o") == [
    "   ~(o)(o)(o)(o)(o)(o)(o)(o)(o)(o)(o)(o)(o)(o)(o)(o)(o)(o)-.",
    "  .--------------------------------------------------------'",
    "  '-(o)(o)(o_o)",
  ]
  expect small_worm(worm_of(20), "o_o") == "~..{"(o)".repeat(15)}(o_o)"
}

test "treats in reach are listed, with the steps to each" {
  state = game_on("a tiny tiny cat\nOld" + "\n1".repeat(9) + "\nred")
  expect day(state).has("Treats   tiny (1), Old (2)")
}

test "sniffing finds each missing letter, even out of reach" {
  var state = game_on("o oo o" + "\n1".repeat(20) + "\nx")
  expect scents(state)[1..] == ["  o: o (1), oo (1)"]
  for word in ["o", "oo", "o"] { _ = state.eat(word) }
  expect scents(state)
    == ["The worm has all the letters it needs. Nearby: x (22), out of reach today"]
}

test "a short text is shown whole" {
  expect day(game_on("a\n".repeat(19))).count(line => line == "      a") == 19
}
