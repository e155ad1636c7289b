// Makes up a short story for a worm to live in.
import random
import ./words

// Each paragraph is one sentence from each of its lists. A name in angle brackets is a slot, which
// is filled the same way throughout a story.
const outline: List<List<List<Text>>> = [
  [
    [
      "There was once a <look> <hero> who lived above a <home>.",
      "Behind the <home> lived a <look> <hero> with exactly one friend.",
      "Nobody at the <home> paid much attention to the <look> <hero>.",
    ],
    [
      "Every evening she polished her <shine> <treasure> and sang to it.",
      "All she owned was a <shine> <treasure>, which she kept in a sock.",
      "Her whole joy was a <shine> <treasure> that had come by post.",
    ],
    [
      "Then, one <weather> morning, it was gone.",
      "But on a <weather> night in June, it vanished.",
      "One <weather> Tuesday she woke to find just crumbs in its place.",
    ],
  ],
  [
    [
      "She packed six <snack> and set off for the <gloom> <place>.",
      "A trail of <snack> led her zigzag into the <gloom> <place>.",
      "For a week she searched the <gloom> <place>, living on <snack>.",
    ],
    [
      "There sat a <temper> <rival>, wearing the <treasure> as a hat.",
      "At last she met a <temper> <rival>, fast asleep on the <treasure>.",
      "Up jumped a <temper> <rival>, with the <treasure> under his coat.",
    ],
    [
      "\"I only borrowed it,\" he mumbled. \"It gets so quiet here.\"",
      "\"Answer my riddle,\" he boomed, but he had forgotten how it went.",
      "\"Finders keepers,\" he squeaked, and burst into enormous tears.",
    ],
  ],
  [
    [
      "The <hero> thought for a while, and offered him the rest of her <snack>.",
      "So the <hero> taught him a silly dance, and they waltzed until dawn.",
      "The <hero> sighed, sat down, and told him a very long joke.",
    ],
    [
      "Now they share the <treasure>, and quarrel only on Sundays.",
      "They walked back to the <home> together, and both were glad.",
      "He gave it back, and still visits whenever the moon is round.",
    ],
  ],
]

table Slot | choices: Str {
  hero     | "badger fox duchess tailor wizard mouse pirate hedgehog"
  rival    | "dragon goblin magpie walrus baron toad ghost jackal"
  home     | "bakery windmill lighthouse library circus brewery"
  place    | "forest marsh valley quarry castle jungle"
  treasure | "teapot trumpet kettle lantern compass jukebox"
  snack    | "plums muffins pickles waffles figs pretzels"
  look     | "small clever timid plump sleepy jolly"
  shine    | "golden silver crimson rusty splendid blue"
  weather  | "foggy stormy frosty damp warm sunny"
  gloom    | "dark misty gloomy vast crooked silent"
  temper   | "grumpy lonely huge greedy shabby nervous"
}

pub fn generate(edit rng: random.Rng) -> Text {
  paragraphs = outline.map(beats => beats.map(sentences => pick(sentences, edit rng)).join(" "))
  var story = paragraphs.join("\n\n")
  for slot in Slot.all {
    story = story.replace("<{slot.name}>", pick(words.words_in(slot.choices), edit rng))
  }

  story
}

fn pick(choices: [Text], edit rng: random.Rng) -> Text { choices[rng.below(choices.size)] }
