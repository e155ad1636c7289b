import ./helpers { eat, game_if_any, game_on }

test "a worm hatches in the margin, but not on a page without words" {
  expect game_on("123\nabc").spot == Spot { row: 1, column: margin }
  expect game_if_any("") is none
  expect game_if_any("1 + 2") is none
}

test "the worm eats the nearest copy of a word, and the first if they tie" {
  var game = game_on("cat\ndog\ncat\nCAT")
  expect eat(edit game, "Dog") == Meal { at: 1, steps: 2, events: [], new_tastes: [] }
  expect eat(edit game, "cat") == Meal { at: 0, steps: 1, events: [], new_tastes: [] }
  expect eat(edit game, "cat") == Meal { at: 2, steps: 2, events: [], new_tastes: [] }
  expect eat(edit game, "cat") fails :no_bites
  expect eat(edit game, "dog") fails :missing(:already_eaten)
  expect eat(edit game, "owl") fails :missing(:no_such_word)

  _ = game.sleep()
  expect eat(edit game, "cat")
    == Meal { at: 3, steps: 1, events: [], new_tastes: [(:word("cat"), :loves)] }
}

test "case and the shape of an apostrophe don't matter in a name, but accents do" {
  var game = game_on("résumé resume Don’t cats")
  expect eat(edit game, "RESUME").at == 1
  expect eat(edit game, "don't").at == 2
  expect eat(edit game, each("dont", "cat", "resumé")) fails :missing(:no_such_word)
  expect eat(edit game, "RÉSUMÉ").at == 0
}

test "a word can be eaten with the day's last step, and no further off" {
  var game = game_on("a\n".repeat(6) + "near\nfar")
  expect eat(edit game, "far") fails :too_far(8)
  expect eat(edit game, "near").steps == 7
  expect eat(edit game, "far") fails :too_far(1)
}

test "a segment grows overnight, and the next craving follows" {
  var game = game_on("cat" + "\n1".repeat(9) + "\ndog")
  craving = copy game.body.craving
  expect craving.sorted() == "act".char_list()
  expect game.sleep().new_segment is none
  expect game.body.craving == craving

  _ = eat(edit game, "cat")
  expect game.sleep().new_segment == craving
  expect game.body.craving.sorted() == "dgo".char_list()
}

fn Game.craves(self) -> Text { @body.craving.sorted().map(letter => "{letter}").join("") }

// These pages have so few letters that the worm craves all that are in range.
test "a craving reaches 4 steps beyond the nearest word, and no further" (seed: u8) {
  // From the margin, a is 1 step away, b is 5 and c is 6.
  expect game_on("a\n1\n1\n1\nb\nc", seed).craves() == "ab"
  expect game_on("a{"1".repeat(27)}bc", seed).craves() == "abc"
  expect game_on("a{"1".repeat(28)}bc", seed).craves() == "a"
}

test "a later craving's range is measured from the worm, and holes don't count" (seed: u8) {
  var game = game_on("a\n1\n1\na\n1\n1\nb\n1\n1\n1\nc\nd", seed)
  for _ in 0..2 { _ = eat(edit game, "a") }

  // The spare a is in the stomach. From row 3, b is 3 steps away, c is 7 and d is 8.
  expect game.sleep().new_segment == ['a']
  expect game.craves() == "abc"
}

test "a word 5 steps beyond the nearest isn't craved after a night either" (seed: u8) {
  var game = game_on("a\n1\n1\n1\n1\nb\n1\n1\n1\nc\nd", seed)
  _ = eat(edit game, "a")
  _ = game.sleep()
  expect game.craves() == "bc"
}

test "a craving comes only from the stomach once the page is bare" {
  var game = game_on("ooo")
  _ = eat(edit game, "ooo")
  _ = game.sleep()
  expect game.craves() == "o"
  _ = game.sleep()
  expect game.craves() == "" and game.body.segments == [['o'], ['o']]
}

test "a clogged worm won't eat, and a day's fast clears it" {
  var game = game_on("z".repeat(500) + "\nz")
  _ = eat(edit game, "z".repeat(500))
  expect eat(edit game, "z") fails :clogged
  expect game.sleep().castings.size == 6
  expect eat(edit game, "z") fails :clogged
  _ = game.sleep()
  expect game.body.unused_count() == 0
  expect eat(edit game, "z").at == 1
}

test "spitting takes every copy of one letter, for a step and no bite" {
  var game = game_on("banana ban")
  _ = eat(edit game, "banana")
  game.spit('a')
  expect game.body.stomach == "bnn".char_list()
  expect game.steps_left == 5 and game.bites_left == 2
  expect game.spit('a') fails :not_in_stomach
}

test "a clog ends as soon as spitting leaves 14 unused letters" {
  word = "xxyy" + "z".repeat(15)
  var game = game_on("{word}\nxy")
  _ = eat(edit game, word)
  game.spit('x')
  expect game.body.unused_count() == 15 and game.mood() == :queasy
  expect eat(edit game, "xy") fails :clogged

  // The cheer that the clog took doesn't come back.
  game.spit('y')
  expect game.body.unused_count() == 14 and game.mood() == :glum
  expect eat(edit game, "xy").at == 1
}

test "a craved letter can be spat out only while the page has more of it, however far off" {
  var game = game_on("cat" + "\n1".repeat(30) + "\nA")
  _ = eat(edit game, "cat")
  expect game.craves() == "act"
  expect game.spit('t') fails :irreplaceable
  expect game.steps_left == 6
  game.spit('a')
  expect game.body.missing() == ['a'] and game.sleep().new_segment is none
}

test "a worm on a bare page can spit out all but what it needs to become a moth" {
  var game = game_on("worms")
  _ = eat(edit game, "worms")
  for letter in "worms".chars {
    game.spit(letter) catch :irreplaceable {}
  }

  expect game.body.stomach.sorted() == game.body.craving.sorted() and game.steps_left == 4
  _ = game.sleep()
  expect game.is_moth()
}

table Food | text: Str {
  a        | "a"
  the      | "The"
  banana   | "banana"
  quiz     | "quiz"
  long     | "incomprehensibilities"
  russian  | "Ёж"
}

type Order = eat(Food) | sleep

// The model keeps its own lists of what's on the page and what has gone into the worm.
test "every letter is accounted for" (foods: List<Food>, orders: List<Order>, seed: u8) {
  var left = ["a"] + foods.map(food => Text(food.text))
  var game = game_on(left.join(" "), seed), eaten = "", castings = List<Char>()
  for order in orders {
    match order {
      :sleep => castings.append(game.sleep().castings)
      :eat(food) => {
        _ = eat(edit game, food.text) catch _ { continue }
        eaten.add(left.remove(left.find(food.text) else panic("it ate a word that wasn't there")))
      }
    }

    inside = game.body.stomach + game.body.segments.join([])
    expect (inside + castings).sorted()
      == eaten.replace("Ё", "ё").lower_ascii().char_list().sorted()

    available = left.join("").replace("Ё", "ё").lower_ascii().char_list() + game.body.stomach
    expect game.body.craving.all(letter => available.has(letter))
    expect left.is_empty() or not game.body.craving.is_empty()
    expect game.page.words_left() == left.size
  }
}

test "a far word takes more than a day to reach" {
  var game = game_on("a\n".repeat(5) + "1234567890 1234567890 far")
  goal = game.page.plots[search.find(game.page, game.spot, "far")[0]].word.spot
  expect game.tunnel(goal) == 7
  expect game.spot == Spot { row: 5, column: 10 }
  expect game.tunnel(goal) == 0

  _ = game.sleep()
  expect game.tunnel(goal) == 2
  expect eat(edit game, "far").steps == 0
}

test "the worm stays on the page" (moves: List<(Direction, Size, Bool)>) {
  var game = game_on("a\nb\nc")
  for (direction, steps, then_sleeps) in moves {
    _ = game.tunnel(game.spot_along(direction, steps))
    expect 0 <= game.spot.row <= 2 and -2 <= game.spot.column < 60
    if then_sleeps { _ = game.sleep() }
  }
}

test "a treat cheers the worm, and it wakes with more steps" {
  var game = game_on("Red big sun")
  expect game.mood() == :content
  expect eat(edit game, "red").events == [:treat]
  expect game.mood() == :happy
  _ = eat(edit game, "big")
  expect game.mood() == :blissful
  _ = game.sleep()
  expect game.mood() == :happy and game.steps_left == 8
}

test "a new segment's cheer decides the morning's mood" {
  // Both worms eat one treat. Only the first has then had all that it craves.
  var grown = game_on("odd"), waiting = game_on("odd x")
  _ = eat(edit grown, "odd")
  _ = eat(edit waiting, "odd")
  expect grown.cheer == 7 and waiting.cheer == 7

  expect grown.sleep().new_segment is not none
  expect grown.cheer == 7 and grown.mood() == :happy and grown.steps_left == 8

  expect waiting.sleep().new_segment is none
  expect waiting.cheer == 6 and waiting.mood() == :content and waiting.steps_left == 7
}

test "a new segment softens a day's fast" {
  var game = game_on("oo")
  _ = eat(edit game, "oo")
  _ = game.sleep()
  expect game.cheer == 6

  // The second o makes a segment. Without it, the worm would wake at 2.
  night = game.sleep()
  expect night.has_fasted and night.new_segment == ['o'] and game.cheer == 3
}

test "a neglected worm grows miserable, but can still get about" {
  var game = game_on("word")
  for _ in 0..9 { expect game.sleep().has_fasted }
  expect game.mood() == :miserable and game.steps_left == 5
}

test "a clogged worm is queasy, and wakes up slow" {
  var game = game_on("z".repeat(30) + " z")
  expect eat(edit game, "z".repeat(30)).events == [:clog]
  _ = game.sleep()
  expect game.mood() == :queasy and game.steps_left == 4
}

test "a word that's eaten in comfort becomes a favorite" {
  var game = game_on("ox ox ox ox")
  for _ in 0..2 { expect eat(edit game, "ox").new_tastes.is_empty() }
  expect eat(edit game, "ox").new_tastes == [(:word("ox"), :loves)]
  _ = game.sleep()
  expect eat(edit game, "ox").events == [:loved]
}

test "a word that clogs the worm as it becomes familiar is loathed for life" {
  var game = game_on("banana banana banana banana")
  for _ in 0..2 { _ = eat(edit game, "banana") }
  expect eat(edit game, "banana").new_tastes == [(:word("banana"), :loathes)]
  for _ in 0..30 { _ = game.sleep() }
  expect eat(edit game, "banana").events == [:loathed]
}

test "a miserable worm recovers once it's fed" {
  var game = game_on("ox ax")
  for _ in 0..9 { _ = game.sleep() }
  for word in ["ox", "ax"] {
    _ = eat(edit game, word)
    _ = game.sleep()
  }

  expect game.mood() == :content
}
