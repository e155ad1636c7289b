// Plays typed commands on the game and on a plain model of README.md and NOTES.md, and compares
// them after each. The model takes only its cravings from the game, since those are random.
import random
import ./game { Game }
import ./helpers { game_on, replies }

table Food | text: Str          | is_treat: Bool {
  a        | "a"                | false
  the      | "The"              | false
  tiny     | "tiny"             | true
  to       | "to"               | false
  long     | "tintinnabulation" | false
  down     | "down"             | false
}

table Way | rows: Int | columns: Int {
  up      | -1        | 0
  down    | 1         | 0
  left    | 0         | -6
  right   | 0         | 6
}

type Order =
  | eat(Food, Food)
  | go(Food)
  | move(Way, Count)
  | go_along(Way, Count)
  | spit(Letter)
  | sleep
  | idle

type Letter = a | b | e | i | n | t | z
type Count = Int where 1 <= it <= 10
type Line = List<Food> where 1 <= it.size <= 3  // Three always fit on a row.

data Morsel { food: Food, row: Int, column: Int, is_eaten: Bool = false }

data Model {
  words: List<Morsel>,
  height: Int,
  row: Int = 0,
  column: Int = -2,
  steps: Int = 7,
  bites: Int = 3,
  cheer: Int = 5,
  stomach: List<Char> = [],
  craving: List<Char> = [],
  segments: List<List<Char>> = [],
  flavors_eaten: List<Text> = [],
  tastes: Map<Text, Int> = Map(),  // What each flavor does to the worm's cheer.
}

fn Model.new(lines: [Line]) -> Model {
  var words = List<Morsel>()
  for row, line in lines {
    var column = 0
    for food in line {
      words.push(Morsel { food, row, column })
      column += food.text.size + 2
    }
  }

  Model { words, height: lines.size }
}

fn Food.letters(self) -> List<Char> { @text.lower_ascii().char_list() }

fn Model.steps_to(self, row: Int, column: Int) -> Int {
  (row - @row).abs() + ((column - @column).abs() + 5) / 6
}

fn Model.steps_to_word(self, word: Morsel) -> Int { @steps_to(word.row, word.column) }

fn Model.nearest(self, food: Food) -> Morsel? {
  @words
    .filter(word => word.food == food and not word.is_eaten)
    .min_by(word => (@steps_to_word(word), word.row, word.column))
}

// Lists the positions of the stomach's unused letters. The first of each craved letter is in use.
fn Model.unused(self) -> List<Int> {
  List
    .filled_by(@stomach.size, at => Int(at))
    .filter(at => not @craving.has(@stomach[at]) or @stomach[..at].has(@stomach[at]))
}

fn Model.is_clogged(self) -> Bool { @unused().size > 14 }

// The moods go from queasy, at 0, to blissful.
fn Model.mood(self) -> Int {
  if @is_clogged() { 0 } else { [1, 1, 2, 2, 3, 3, 3, 4, 4, 5, 5][@cheer] }
}

fn Model.walk(edit self, row: Int, column: Int) {
  while @steps > 0 and (@row, @column) != (row, column) {
    if @row != row {
      @row += (row - @row).sign()
    } else {
      @column += (column - @column).clamp(-6, 6)
    }

    @steps -= 1
  }
}

fn Model.eat(edit self, food: Food) -> Bool {
  word = @nearest(food) else return false
  if @is_clogged() or @bites == 0 or @steps_to_word(word) > @steps { return false }
  @walk(word.row, word.column)
  @bites -= 1
  @words[@words.find(word) else panic("it's on the page")].is_eaten = true
  @stomach.extend(food.letters())

  (own, initial) = ("the word {food.name}", "the initial {food.letters()[0]}")
  var change = @tastes.get(own) else @tastes.get(initial) else 0
  if food.is_treat { change += 2 }
  if @is_clogged() { change -= 2 }
  @cheer = (@cheer + change).clamp(0, 10)

  for (flavor, meals) in [(own, 3), (initial, 5)] {
    @flavors_eaten.push(flavor)
    if @flavors_eaten.count(past => past == flavor) == meals {
      @tastes[flavor] = if @mood() <= 2 { -2 } else { 1 }
    }
  }

  true
}

fn Model.spit(edit self, letter: Char) -> Bool {
  if not @stomach.has(letter) or @steps == 0 { return false }
  rest = @stomach.filter(other => other != letter)
  available = rest + @words.filter(word => not word.is_eaten).flat_map(word => word.food.letters())
  if not @craving.all(craved => available.has(craved)) { return false }
  @stomach = rest
  @steps -= 1
  true
}

// Takes the game's new craving, once it has passed the rules for one.
fn Model.crave(edit self, craving: [Char]) {
  left = @words.filter(word => not word.is_eaten)
  range = (left.map(word => @steps_to_word(word)).min() else 0) + 4
  near = left.filter(word => @steps_to_word(word) <= range).flat_map(word => word.food.letters())
  choices = Set.of(near + @stomach)
  expect craving.all(letter => choices.has(letter)) and Set.of(craving).size == craving.size
  expect craving.size == min(min(3 + @segments.size / 3, 6), choices.size)
  @craving = copy craving
}

fn Model.sleep(edit self, next_craving: [Char]) {
  has_fasted = @bites == 3
  var change = if has_fasted { -3 } else { 0 }
  if not @craving.is_empty() and @craving.all(letter => @stomach.has(letter)) {
    @stomach = @unused().map(at => @stomach[at])
    @segments.push(@craving.take())
    change += 1
  }

  if @craving.is_empty() { @crave(next_craving) }
  unused = @unused()
  for at in reverse unused.first_items(if has_fasted { unused.size } else { 6 }) {
    @stomach.remove(at)
  }

  @cheer = ([3, 3, 4, 4, 5, 5, 5, 6, 6, 7, 7][@cheer] + change).clamp(0, 10)
  (@steps, @bites) = (4 + @mood(), 3)
}

fn Model.page(self) -> List<Text> {
  var lines = List<Text>()
  for row in 0..@height {
    shown = @words
      .filter(word => word.row == row)
      .map(word => if word.is_eaten { "░".repeat(word.food.text.size) } else { word.food.text })
    lines.push("      " + shown.join(", "))
    if row == @row {
      lines.push(("~".repeat(min(@segments.size + 1, 4)) + "@").pad_start(@column + 7))
    }
  }

  lines
}

fn obey(edit state: Game, edit model: Model, order: Order) {
  match order {
    :eat(first, second) => {
      reply = replies(edit state, "eat {first.text} {second.text}")
      if model.eat(first) {
        _ = model.eat(second)
        expect reply.join("\n").contains(model.page()[model.row..model.row + 2].join("\n"))
      }
    }
    :go(food) => {
      _ = replies(edit state, if food is :down { `go "down"` } else { "go {food.text}" })
      if model.nearest(food) is some(word) { model.walk(word.row, word.column) }
    }
    :move(way, count) | :go_along(way, count) => {
      _ = replies(
        edit state,
        "{if order is :go_along(_, _) { "go " } else { "" }}{way.name} {count}",
      )
      model.walk(
        (model.row + way.rows * count).clamp(0, model.height - 1),
        (model.column + way.columns * count).clamp(-2, 59),
      )
    }
    :spit(letter) => {
      reply = replies(edit state, "spit {letter.name}")
      has_spat = model.spit(letter.name.char_list()[0])
      expect reply[0].starts_with("Ptui!") == has_spat
    }
    :sleep => {
      _ = replies(edit state, "sleep")
      model.sleep(state.body.craving)
    }
    :idle => {
      for line in ["sniff", "worm", "help", "dance", "eat owl"] { _ = replies(edit state, line) }
      for line in ["go owl", "up 0", "go down 0", "go 2 down", "go a 3"] {
        _ = replies(edit state, line)
      }
    }
  }
}

fn expect_same(edit state: Game, model: Model) {
  expect (state.body.stomach, state.body.craving) == (model.stomach, model.craving)
  expect state.body.segments == model.segments
  expect (Int(state.steps_left), Int(state.bites_left)) == (model.steps, model.bites)
  expect Int(state.mood()) == model.mood()
  expect state.tastes.formed.values().map(taste => if taste is :loves { 1 } else { -2 })
    == model.tastes.values()

  page = model.page()
  expect replies(edit state, "page") == page

  // A day's view has 19 rows, with the worm's as near to the middle as it can be.
  top = max(min(model.row - 9, model.height - 19), 0)
  shown = replies(edit state, "look")
    .filter(line => line.get(0) is some(' ' | '~') and not line.contains("("))
  expect shown == page[top..].first_items(20)
}

fn play_both(lines: [Line], orders: [Order], seed: Int) -> Model {
  text = lines.map(line => line.map(food => food.text).join(", ")).join("\n")
  var state = game_on(text, seed)
  var model = Model(lines)
  model.crave(state.body.craving)
  for order in orders {
    obey(edit state, edit model, order)
    expect_same(edit state, model)
  }

  model
}

test "the game agrees with the model" (
  first: Line,
  rest: List<Line>,
  orders: List<Order>,
  seed: u8,
) {
  _ = play_both([first] + rest, orders, seed)
}

// Generated games are too short for tastes and long segments, so these are drawn here.
test "the game agrees with the model through a long life" {
  seed = each(0..8)
  var rng = random.new(seed), orders = List<Order>()
  lines = List.filled_by(45, _ => Line(List.filled_by(3, _ => Food.all[rng.below(5)])))
  for _ in 0..140 {
    for _ in 0..rng.below(4) {
      orders.push(:eat(Food.all[rng.below(5)], Food.all[rng.below(5)]))
    }

    if rng.below(3) == 0 { orders.push(:move(Way.all[rng.below(4)], 1 + rng.below(10))) }
    orders.extend([:go(Food.all[rng.below(5)]), :idle, :sleep])
  }

  model = play_both(lines, orders, seed)
  expect model.segments.size >= 10 and model.tastes.size >= 5
}

test "the game agrees with the model when a worm spits all the way to a bare page" {
  seed = each(0..8)
  var rng = random.new(seed), orders = List<Order>()
  lines = List.filled_by(5, _ => Line(List.filled_by(3, _ => Food.all[rng.below(6)])))
  for _ in 0..20 {
    for food in Food.all {
      orders.extend([:eat(food, food), :spit(Letter.all[rng.below(7)])])
    }

    orders.push(:sleep)
  }

  expect play_both(lines, orders, seed).words.all(word => word.is_eaten)
}
