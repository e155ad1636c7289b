import random
import ./editions { Edition }
import ./helpers { fed_worm, worm_on }
import ./play
import ./search
import ./story

test "a file that's cut short, added to or changed in any byte is refused" {
  good = encode(fed_worm())
  expect decode(good) is not none
  expect decode(good + [0]) is none and decode(good + good) is none
  for at, byte in good {
    expect decode(good[..at]) is none
    var damaged = copy good
    for flipped in 1..=255 {
      damaged[at] = byte ^ u8(flipped)
      expect decode(damaged) is none
    }
  }
}

test "a worm keeps the edition that it hatched on" {
  edition = each(Edition.all)
  expect decode(encode(fed_worm(edition)))?.state.page.edition == edition
}

test "a checksum alone doesn't make a saved game" (payload: List<u8>) {
  expect decode(seal(payload)) is none
}

type Order = eat | go | sleep | up | down | left | right | sniff | worm | page | spit

fn Order.typed(self, state: Game) -> Text {
  if self is :eat | :go and search.nearest_where(state.page, state.spot, _ => true) is some(at) {
    return "{@name} \"{state.page.plots[at].word.spelling}\""
  }

  if self is :spit and state.body.stomach.last() is some(letter) { return "spit {letter}" }
  @name
}

// Plays the orders in one sitting, and again with a sitting for each.
fn play_both(take worm: Worm, orders: [Order]) -> Game {
  var steady = copy worm.state
  for order in orders {
    line = order.typed(steady)
    worm = decode(encode(worm)) else panic("the worm didn't come back")
    expect play.answer(edit worm.state, line) == play.answer(edit steady, line)
  }

  steady
}

test "leaving and coming back changes no reply" (text: Text, orders: List<Order>, seed: u8) {
  _ = play_both(worm_on(text, seed) else return, orders)
}

test "leaving and coming back changes no reply through a long life" {
  seed = each(0..4)
  var rng = random.new(seed), orders = List<Order>()
  worm = worm_on(story.generate(edit rng), seed) else panic("a story has words")
  for _ in 0..50 {
    orders.extend([:go, :eat, :eat, Order.all[rng.below(11)], :eat, :sleep])
  }

  state = play_both(worm, orders)
  expect state.body.segments.size >= 3 and state.tastes.formed.size >= 5
}
