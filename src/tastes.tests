fn word(spelling: Str) -> Word { Word(spelling, page.Spot { row: 0, column: 0 }) }

test "the third meal of a word forms a taste, which later meals don't change" {
  var tastes = Tastes()
  for spelling in ["The", "the"] { expect tastes.remember(word(spelling), :loathes).is_empty() }
  expect tastes.toward(word("the")) is none
  expect tastes.remember(word("THE"), :loves) == [:word("the")]
  expect tastes.remember(word("the"), :loathes).is_empty()
  expect tastes.toward(word("the")) == :loves
  expect tastes.toward(word("then")) is none
}

test "the fifth word with one initial forms a taste, which yields to a word's own" {
  var tastes = Tastes()
  for spelling in ["bun", "bun", "bun", "Bean"] { _ = tastes.remember(word(spelling), :loves) }
  expect tastes.remember(word("beet"), :loathes) == [:initial('b')]
  expect tastes.toward(word("broth")) == :loathes
  expect tastes.toward(word("bun")) == :loves
}
