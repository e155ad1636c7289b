import codec
import random
import ./helpers { game_if_any, replies }
import ./layout { Edition }
import ./play
import ./story

fn worm_on(text: Str, seed: Int = 1, edition: Edition = layout.newest) -> Worm? {
  Worm { text, state: try game_if_any(text, seed, edition) }
}

fn fed_worm(edition: Edition = layout.newest) -> Worm {
  var worm = worm_on("ox ox ox ox red café\n", edition: edition) else panic("the text has words")
  for line in ["eat ox ox ox", "sleep", "eat red café", "sleep", "left"] {
    _ = replies(edit worm.state, line)
  }

  worm
}

test "a file that's cut short, added to or changed in any byte is refused" {
  good = encode(fed_worm())
  expect decode(good) is not none
  expect decode(good + [0]) is none and decode(good + good) is none
  for at, byte in good {
    expect decode(good[..at]) is none
    var damaged = copy good
    for flipped in 1..=255 {
      damaged[at] = byte ^ u8(flipped)
      expect decode(damaged) is none
    }
  }
}

test "a worm keeps the edition that it hatched on" {
  edition = each(Edition.all)
  expect decode(encode(fed_worm(edition)))?.state.page.edition == edition
}

test "a checksum alone doesn't make a saved game" (payload: List<u8>) {
  expect decode(seal(payload)) is none
}

// What the first version that could save wrote for fed_worm. Players have such files, so keep it.
const first_version = """
  VGhlIFBldCBCb29rd29ybQqCToXY84miDT8hYSzfohqtssUny3jVwd5kH0UkM+SC9ovnH4ktoyzV
  OW2MHybLGJ5KfwsVH51Tatbb8zxHBwODkWvugZKyQXJhQ3jpY0N4b3JGAQEBAAEBAweC3yd1WQoA
  gpQUUthswWWDQm94A8HGNhhvA8Flg0NyZWQBwcY2GHIBwWWDRWNhZsOpAcHGNhhjAWLBZYNCb3jA
  TfpWb3ggb3ggb3ggb3ggcmVkIGNhZsOpCr3ujNk=
  """

test "a worm that the first version saved still opens" {
  contents = codec.from_base64(first_version) else panic("it's base64")
  worm = decode(contents) else panic("the worm didn't come back")
  expect encode(worm) == encode(fed_worm(:first))
  expect play.reopening(worm.state)[4..8]
    == ["      ░░ ░░ ░░ ox ░░░ ░░░░", "              ~~@", "", "Worm     ~(xéc)(^_^)"]
}

// What the last version without spit wrote, for a worm that had eaten "The cat".
const before_spit = """
  VGhlIFBldCBCb29rd29ybQqCToXY84miDT8hYSzfohqtssUny3jVwd5kH0UkM+SC9ovnH4ktoyzV
  OW2MHybLGJ5KfwsVH51Tatbb8zxHBQGDkWvugZKyRnRoZWNhdGBDcHV3SQEBAAAAAAAAAAEFgt8n
  dVkEAIKUFFLYaMFlg0N0aGUBwcY2GHQBwWWDQ2NhdAHBxjYYYwFgWCNUaGUgY2F0IHdva2UgdXAu
  Ckl0IHNhdyBhIHJlZCBoZW4uCs7G2WM=
  """

test "a worm that was saved before there was spit can spit, and be saved again" {
  contents = codec.from_base64(before_spit) else panic("it's base64")
  var worm = decode(contents) else panic("the worm didn't come back")
  expect play.answer(edit worm.state, "spit t").lines[0] == `Ptui! The worm spits out every "t".`
  again = decode(encode(worm)) else panic("the worm didn't come back")
  expect again.state.body.stomach == "heca".char_list()
}

type Order = eat | go | sleep | up | down | left | right | sniff | worm | page | spit

fn Order.typed(self, state: Game) -> Text {
  if self is :eat | :go and game.nearest_where(state.page, state.spot, _ => true) is some(at) {
    return "{@name} \"{state.page.plots[at].word.spelling}\""
  }

  if self is :spit and state.body.stomach.last() is some(letter) { return "spit {letter}" }
  @name
}

// Plays the orders in one sitting, and again with a sitting for each.
fn play_both(take worm: Worm, orders: [Order]) -> Game {
  var steady = copy worm.state
  for order in orders {
    line = order.typed(steady)
    worm = decode(encode(worm)) else panic("the worm didn't come back")
    expect play.answer(edit worm.state, line) == play.answer(edit steady, line)
  }

  steady
}

test "leaving and coming back changes no reply" (text: Text, orders: List<Order>, seed: u8) {
  _ = play_both(worm_on(text, seed) else return, orders)
}

test "leaving and coming back changes no reply through a long life" {
  seed = each(0..4)
  var rng = random.new(seed), orders = List<Order>()
  worm = worm_on(story.generate(edit rng), seed) else panic("a story has words")
  for _ in 0..50 {
    orders.extend([:go, :eat, :eat, Order.all[rng.below(11)], :eat, :sleep])
  }

  state = play_both(worm, orders)
  expect state.body.segments.size >= 3 and state.tastes.formed.size >= 5
}
