// Comes back to worms that earlier versions saved. Players have such files, so keep these as they
// are.
import codec
import server/scenarios { run_command }
import ./game { Game }
import ./geometry { Spot }
import ./helpers { fed_worm, game_on, graze_to_the_end, replies, with_tool }
import ./play
import ./saved { Worm }

// What the first version that could save wrote for fed_worm.
const first_version = """
  VGhlIFBldCBCb29rd29ybQqCToXY84miDT8hYSzfohqtssUny3jVwd5kH0UkM+SC9ovnH4ktoyzV
  OW2MHybLGJ5KfwsVH51Tatbb8zxHBwODkWvugZKyQXJhQ3jpY0N4b3JGAQEBAAEBAweC3yd1WQoA
  gpQUUthswWWDQm94A8HGNhhvA8Flg0NyZWQBwcY2GHIBwWWDRWNhZsOpAcHGNhhjAWLBZYNCb3jA
  TfpWb3ggb3ggb3ggb3ggcmVkIGNhZsOpCr3ujNk=
  """

// What the last version without spit wrote, for a worm that had eaten "The cat".
const before_spit = """
  VGhlIFBldCBCb29rd29ybQqCToXY84miDT8hYSzfohqtssUny3jVwd5kH0UkM+SC9ovnH4ktoyzV
  OW2MHybLGJ5KfwsVH51Tatbb8zxHBQGDkWvugZKyRnRoZWNhdGBDcHV3SQEBAAAAAAAAAAEFgt8n
  dVkEAIKUFFLYaMFlg0N0aGUBwcY2GHQBwWWDQ2NhdAHBxjYYYwFgWCNUaGUgY2F0IHdva2UgdXAu
  Ckl0IHNhdyBhIHJlZCBoZW4uCs7G2WM=
  """

// The rest are from the last version to hatch first-edition worms.
const apostrophes = """
  VGhlIFBldCBCb29rd29ybQqCToXY84miDT8hYSzfohqtssUny3jVwd5kHyK1moKuXWIpHyswLDRd
  FILdH6ZjU8mn8C4fH6uYb84jDLWNBQKDkWvugZKyRWhhd2FpYENrZXJNAAAAAAAAAAEAAAAAAAEF
  gt8ndVkAAYKUFFLYZMFlg0VoYXdhaQHBxjYYaAFgWDlJdOKAmHMgbGF0ZS4gSXQncyBkYXJrLCBp
  dCBpcy4KSGF3YWnigJhpIGFuZCBpdOKAmHMgZmFyLgrwx5Z6
  """

const chinese = """
  VGhlIFBldCBCb29rd29ybQqCToXY84miDT8hYSzfohqtssUny3jVwd5kHyzs2R19/L+eH1YniUO2
  QB1JH/ec0JST27f4H6pDvKk+upGVBQKDkWvugZKy6QGZW2DpA5lbKVkqbVhGAAAAAAAAAAAAAAAA
  AAAAAAAAAAAAAAAAAAAAAAAAAAAAAAAAAAAAAAAAAAAAAAAAAAAAAAAAAAAAAAAAAAAAAAAAAAAB
  AAECgt8ndVkGA4KUFFLYZMFlg0PlrpkBwcY2GZlbAWBY1OWkqeWcsOeOhOm7hOWuh+Wumea0quWk
  qeWcsOeOhOm7hOWuh+Wumea0quWkqeWcsOeOhOm7hOWuh+Wumea0quWkqeWcsOeOhOm7hOWuh+Wu
  mea0quWkqeWcsOeOhOm7hOWuh+Wumea0qgrlpKnlnLDnjoTpu4TlroflrpnmtKrlpKnlnLDnjoTp
  u4TlroflrpnmtKrlpKnlnLDnjoTpu4TlroflrpnmtKrlpKnlnLDnjoTpu4TlroflrpnmtKrlpKnl
  nLDnjoTpu4TlroflrpnmtKoKWY+Xkg==
  """

const ligatures = """
  VGhlIFBldCBCb29rd29ybQqCToXY84miDT8hYSzfohqtssUny3jVwd5kH+Nf/kliR77qH7i3DouX
  WFxGHytShbIlBEFAHx5vGygSQ8twBQKDkWvugZKy6QIzAXMAYOkDMwFpAPz+RQEAAAAAAQaC3yd1
  WQAAgpQUUthkwWWDQ8SzcwHBxjYZMwEBYFgZxLNzIO+sgW4gaWpzIMSzcyDYs++7vNmFCv67WVQ=
  """

const marks = """
  VGhlIFBldCBCb29rd29ybQqCToXY84miDT8hYSzfohqtssUny3jVwd5kH6FAjQCfsUpPH6G7G6AS
  248HH1bcH+M7KtgBHywXT73wlnrWBQKDkWvugZKyQmhhYOkDaABlAN0FRgEAAAAAAAEGgt8ndVkA
  AIKUFFLYZMFlg0RozLFhAcHGNhhoAWBYJkjMsWEg4bqWYSBIzLFhIGXNj8yBIGXNj8yBCtec1rfN
  j9a0150K1V7yBQ==
  """

fn contents_of(file: Str) -> List<u8> { codec.from_base64(file) else panic("it's base64") }

fn open(file: Str) -> Worm {
  saved.decode(contents_of(file)) else panic("it didn't come back")
}

// Saves the worm after the line and opens it again, as if each line had a sitting of its own.
fn Worm.sitting(edit self, line: Str) -> List<Text> {
  lines = replies(edit @state, line)
  @state = reopened(@text, @state)
  lines
}

fn reopened(text: Str, state: Game) -> Game {
  worm = saved.decode(saved.encode(Worm { text, state })) else panic("it didn't come back")
  expect worm.text == text
  worm.state
}

test "a worm that the first version saved still opens" {
  worm = open(first_version)
  expect saved.encode(worm) == saved.encode(fed_worm(:first))
  expect play.reopening(worm.state)[4..8]
    == ["      ░░ ░░ ░░ ox ░░░ ░░░░", "              ~~@", "", "Worm     ~(xéc)(^_^)"]
}

test "a worm that was saved before there was spit can spit, and be saved again" {
  var worm = open(before_spit)
  expect worm.sitting("spit t")[0] == `Ptui! The worm spits out every "t".`
  expect worm.state.body.stomach == "heca".char_list()
}

// The lines of the day's view that show the page, the worm's place and its letters.
fn as_left(file: Str) -> List<Text> {
  var worm = open(file)
  worm.sitting("look")
    .filter(line => ["==", " ", "Craves", "Stomach"].any(start => line.starts_with(start)))
    .map(line => Text(line.trim_prefix("      ").trim_chars("=")))
}

test "an old worm has its page, holes, place and letters as they were left" {
  expect as_left(apostrophes) == [
    " Day 1 == 12 of 13 words left ",
    "It‘s late. It's dark, it is.",
    "░░░░░‘i and it‘s far.",
    "     ~@",
    "Craves   (ker), and still needs k e r",
    `Stomach  [#####.........] "hawai"`,
  ]

  expect as_left(chinese) == [
    " Day 1 == 69 of 70 words left ",
    "天地玄黄宇宙洪".repeat(4) + "天地",
    "玄黄宇宙洪",
    "天地玄黄宇宙洪".repeat(4) + "天地",
    "玄黄宇░░洪",
    "     ~@",
    "Craves   (宙天洪), and still needs 天 洪",
    `Stomach  [..............] "宙"`,
  ]

  expect as_left(ligatures) == [
    " Day 1 == 4 of 5 words left ",
    "░░ fin ijs ĳs \u{633}\u{fefc}\u{645}",
    "     ~@",
    "Craves   (ĳi\u{fefc}), and still needs i \u{fefc}",
    `Stomach  [#.............] "ĳs"`,
  ]

  expect as_left(marks) == [
    " Day 1 == 5 of 6 words left ",
    "░░ ẖa H\u{331}a e\u{34f}\u{301} e\u{34f}\u{301}",
    "     ~@",
    "\u{5dc}\u{5b7}\u{34f}\u{5b4}\u{5dd}",
    "Craves   (he\u{5dd}), and still needs e \u{5dd}",
    `Stomach  [#.............] "ha"`,
  ]
}

test "an old worm meets its craving and becomes a moth, with each word typed as it's shown" {
  var worm = open(each(apostrophes, chinese, ligatures, marks))
  craving = copy worm.state.body.craving
  graze_to_the_end(edit worm.state, 80, (edit state, line) => {
    reply = play.answer(edit state, line)
    state = reopened(worm.text, state)
    reply
  })

  expect worm.state.is_moth() and worm.state.body.segments[0] == craving
}

test "an old worm eats both parts of a word that ‘ split, and no other copy of them" {
  var worm = open(apostrophes)
  _ = worm.sitting("go and")
  expect worm.sitting("eat {each("it‘s", "IT'S", "it’s")}")[..4] == [
    `The worm tunnels 1 step and eats "it".`,
    `The worm tunnels 1 step and eats "s".`,
    "",
    "      ░░░░░‘i and ░░‘░ far.",
  ]
}

test "an old worm goes to the nearest copy of a word, whether or not ‘ split it" {
  var worm = open(apostrophes)
  _ = worm.sitting("go it‘s")
  expect worm.state.spot == Spot { row: 0, column: 0 }
  _ = worm.sitting("right 2")
  expect worm.sitting("eat it‘s")[0] == `The worm tunnels 1 step and eats "It's".`
}

test "an old worm takes no bite for a word that's half eaten" {
  var worm = open(apostrophes)
  expect worm.sitting("eat hawai‘i") == [`There's no "hawai‘i" on this page.`]
  expect worm.sitting("eat ‘i")[0] == `The worm tunnels 1 step and eats "i".`
}

test "an old worm eats a ligature that's typed as it's shown, before nearer plain letters" {
  var worm = open(ligatures)
  _ = worm.sitting("eat ĳs ĳs")
  expect worm.state.body.stomach == "ĳsĳsijs".char_list()
}

test "an old worm eats a ligature that's typed as plain letters, and meets its craving" {
  var worm = open(ligatures)
  _ = worm.sitting("eat ijs سلام")
  expect worm.state.page.row_text(0) == "░░ fin ░░░ ĳs ░░░" and worm.state.body.missing().is_empty()
}

test "an old worm finds a capital with a mark by its small letter, and gets the letters it knew" {
  var worm = open(marks)
  _ = worm.sitting("eat ẖa ẖa")
  expect worm.state.page.row_text(0).starts_with("░░ ░░ ░░ e")
  expect worm.state.body.stomach == "haẖaha".char_list()
}

test "an old worm finds a word without its joiner, and gets the letters that it craves" {
  var worm = open(marks)
  _ = worm.sitting("eat é \u{5dc}\u{5b7}\u{5b4}\u{5dd}")
  expect worm.state.page.words_left() == 3 and worm.state.body.missing().is_empty()
}

test "an old worm can spit out a ligature that it ate" {
  var worm = open(ligatures)
  expect worm.sitting("spit Ĳ")[0] == `Ptui! The worm spits out every "ĳ".`
}

test "an old worm's file isn't written until the worm changes" with scenarios {
  with_tool([], () => {
    scenarios.write_file("pip.worm", contents_of(apostrophes))
    expect run_command("--worm pip", input: "look\nsniff\neat owl\nquit\n").exit_code == 0
    expect scenarios.read_file_bytes("pip.worm") == contents_of(apostrophes)

    expect run_command("--worm pip", input: "eat and\nlook\n").exit_code == 0
    expect run_command("--worm pip").stdout.contains("\n      ░░░░░‘i ░░░ it‘s far.\n")
  })
}

test "on an old page, a quotation mark after Chinese isn't part of the word that follows" {
  var state = game_on("说‘it‘s’", edition: :first)
  expect replies(edit state, "eat it‘s").has("      说‘░░‘░’")
}
