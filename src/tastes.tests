import ./helpers { word_of }

test "the third meal of a word forms a taste, which later meals don't change" {
  var tastes = Tastes()
  for spelling in ["The", "the"] {
    expect tastes.remember(word_of(spelling), :loathes).is_empty()
  }

  expect tastes.toward(word_of("the")) is none
  expect tastes.remember(word_of("THE"), :loves) == [:word("the")]
  expect tastes.remember(word_of("the"), :loathes).is_empty()
  expect tastes.toward(word_of("the")) == :loves
  expect tastes.toward(word_of("then")) is none
}

test "the fifth word with one initial forms a taste, which yields to a word's own" {
  var tastes = Tastes()
  for spelling in ["bun", "bun", "bun", "Bean"] { _ = tastes.remember(word_of(spelling), :loves) }
  expect tastes.remember(word_of("beet"), :loathes) == [:initial('b')]
  expect tastes.toward(word_of("broth")) == :loathes
  expect tastes.toward(word_of("bun")) == :loves
}
