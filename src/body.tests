fn body_of(stomach: Str, craving: Str) -> Body {
  var body = Body()
  for letter in craving.chars { body.craving.push_unique(letter) }
  body.swallow(stomach.char_list())
  body
}

test "a segment takes its letters from the stomach, and leaves the rest" {
  var body = body_of("the", "hat")
  expect body.missing() == ['a']
  expect not body.grow()

  body.swallow("tart".char_list())
  expect body.grow()
  expect body.segments == ["hat".char_list()]
  expect body.stomach == "etrt".char_list()
  expect not body.grow()
}

test "only unused letters clog" {
  expect not body_of("cat" + "x".repeat(14), "cat").is_clogged()
  expect body_of("cat" + "x".repeat(15), "cat").is_clogged()
  expect body_of("a".repeat(16), "cat").is_clogged()
}

test "the oldest unused letters pass first, and craved ones stay" {
  var body = body_of("abracadabra", "cab")
  expect body.digest(4) == "raad".char_list()
  expect body.digest(99) == "abra".char_list()
  expect body.stomach == "abc".char_list()
}

test "a craving can be said aloud" (seed: u32) {
  var body = body_of("xyz", ""), rng = random.new(seed)
  body.crave("banana".char_list(), edit rng)
  expect body.craving.map(letter => letter == 'a') == [false, true, false]
}

test "segments get longer as the worm does" {
  var body = Body(), rng = random.new(1)
  for _ in 0..13 {
    body.crave("abcdefghij".char_list(), edit rng)
    body.swallow(body.missing())
    expect body.grow()
  }

  expect body.segments.map(segment => segment.size) == [3, 3, 3, 4, 4, 4, 5, 5, 5, 6, 6, 6, 6]
}

test "a craving is shorter when few letters are left" {
  var body = Body(), rng = random.new(1)
  body.crave("aaa".char_list(), edit rng)
  expect body.craving == ['a']
}
