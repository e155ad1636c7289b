import ./treats

fn story_for(seed: Int) -> Text {
  var rng = random.new(seed)
  generate(edit rng)
}

test "a story has every slot filled, and plenty to eat" (seed: Int) {
  story = story_for(seed)
  found = words.words_in(story)
  expect not story.contains("<")
  expect found.size >= 70
  expect found.count(word => treats.is_treat(word)) >= 5
}

test "a seed gives its own story, every time" {
  expect story_for(1) == story_for(1)
  expect Set.of(List.filled_by(50, seed => story_for(seed))).size == 50
}
