import ./helpers { eat, game_on }

test "a game resumes with its holes, its half-formed tastes and its next craving" {
  text = "ox ox ox fox jumps quickly"
  var state = game_on(text)
  for _ in 0..2 { _ = eat(edit state, "ox") }
  var resumed = resume(text, state.progress()) else panic("the progress is from this text")
  expect resumed.page.row_text(0) == "░░ ░░ ox fox jumps quickly"
  expect eat(edit resumed, "ox").new_tastes == [(:word("ox"), :loves)]
  expect resumed.rng.next() == state.rng.next()
}

test "progress that no game could have made isn't resumed" {
  var state = game_on("ab ab cd")
  _ = eat(edit state, "ab")
  _ = eat(edit state, "ab")
  good = state.progress()
  expect resume("ab ab cd", good) is not none
  expect resume(each("", "ab ab", "ab ab cd ef", "ab ax cd", "ab ab xy"), good) is none
  for bad in [
    Progress { ..good, is_eaten: [true, false, false] },
    Progress { ..good, body: Body() },
    Progress { ..good, spot: Spot { row: 1, column: 0 } },
    Progress { ..good, spot: Spot { row: -1, column: 0 } },
    Progress { ..good, spot: Spot { row: 0, column: 60 } },
    Progress { ..good, spot: Spot { row: 0, column: -3 } },
    Progress { ..good, steps_left: 10 },
    Progress { ..good, bites_left: 4 },
  ] {
    expect resume("ab ab cd", bad) is none
  }
}
