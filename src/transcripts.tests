// Whole games with the seed 1, played through the real main and compared line for line.
import server/scenarios { CommandResult, run_command }
import ./helpers { with_tool }

// Without a text, the game asks for one. Every reply ends with a blank line, and `shown` leaves out
// the last of those.
fn expect_game(text: Str?, typed: [Str], shown: Str) {
  with_tool([], () => {
    if text is some(page) { scenarios.write_file("page.txt", page) }
    arguments = if text is none { "--seed 1" } else { "page.txt --seed 1" }
    expect run_command(arguments, input: typed.join("\n") + "\n")
      == CommandResult { stdout: "{shown}\n\n" }
  })
}

test "the first game in README.md goes as it's shown" with scenarios {
  pasted = """
    The quick brown fox jumps over the lazy dog,
    and a hungry worm reads all about it.
    .
    eat quick worm
    sleep
    eat hungry reads
    sleep
    """
  morning = """
    == Day 2 == 15 of 17 words left ==================================

          The ░░░░░ brown fox jumps over the lazy dog,
          and a hungry ░░░░ reads all about it.
                      ~@

    Worm     ~(o_o)
    Mood     content. It hums to itself.
    Craves   (suy), and still needs s y
    Stomach  [##............] "urm"
    Treats   brown (2), hungry (2), lazy (5)
    Today    7 steps and 3 bites left
    """
  with_tool([], () => {
    shown = run_command("--seed 1", input: pasted).stdout
    expect shown.contains(morning) and shown.contains("it grows a new segment: (suy)!")
  })
}

test "sniffing and tunneling down a long page" with scenarios {
  text = "o oo o\n" + "1\n".repeat(20) + "x\n"
  typed: List<Str> = [
    "sniff", "eat x", "go o", "go o", "eat oo", "s", "go x", "down", "z", "down 5", "", "q",
  ]
  shown = """
    Something stirs in the margin. A bookworm has hatched!

    == Day 1 == 4 of 4 words left ====================================

          o oo o
       ~@
          1
          1
          1
          1
          1
          1
          1
          1
          1
          1
          1
          1
          1
          1
          1
          1
          1
          1
          (3 lines below)

    Worm     ~(o_o)
    Mood     content. It hums to itself.
    Craves   (o), and still needs o
    Stomach  [..............] empty
    Treats   none in reach
    Today    7 steps and 3 bites left

    Try: sniff, eat WORD, sleep, save NAME or help.

    The worm sniffs out these words, with the steps to each:
      o: o (1), oo (1)

    "x" is 22 steps away, and the worm has 7 left today.

    The worm tunnels 1 step.

          o oo o
         ~@
    Worm     ~(o_o)
    Mood     content. It hums to itself.
    Craves   (o), and still needs o
    Stomach  [..............] empty
    Treats   none in reach
    Today    6 steps and 3 bites left

    The worm is already there.

    The worm tunnels 1 step and eats "oo".

          o ░░ o
           ~@
    Worm     ~(o_o)
    Mood     content. It hums to itself.
    Craves   (o), and will grow it tonight
    Stomach  [#.............] "oo"
    Treats   none in reach
    Today    5 steps and 2 bites left

    The worm has all the letters it needs. Nearby: o (1)

    The worm tunnels 5 steps, with 17 still to go.

          1
           ~@
    Worm     ~(o_o)
    Mood     content. It hums to itself.
    Craves   (o), and will grow it tonight
    Stomach  [#.............] "oo"
    Treats   none in reach
    Today    0 steps and 2 bites left

    The worm is too tired to tunnel. Let it sleep.

    The worm curls up between the lines.
    In the night it grows a new segment: (o)!

    == Day 2 == 3 of 4 words left ====================================

          o ░░ o
          1
          1
          1
          1
          1
          ~~@
          1
          1
          1
          1
          1
          1
          1
          1
          1
          1
          1
          1
          1
          (3 lines below)

    Worm     ~(o)(o_o)
    Mood     content. It hums to itself.
    Craves   (o), and will grow it tonight
    Stomach  [..............] "o"
    Treats   none in reach
    Today    7 steps and 3 bites left

    The worm tunnels 5 steps.

          1
          ~~@
    Worm     ~(o)(o_o)
    Mood     content. It hums to itself.
    Craves   (o), and will grow it tonight
    Stomach  [..............] "o"
    Treats   none in reach
    Today    2 steps and 3 bites left

    == Day 2 == 3 of 4 words left ====================================

          (1 line above)
          1
          1
          1
          1
          1
          1
          1
          1
          1
          1
          ~~@
          1
          1
          1
          1
          1
          1
          1
          1
          1
          (2 lines below)

    Worm     ~(o)(o_o)
    Mood     content. It hums to itself.
    Craves   (o), and will grow it tonight
    Stomach  [..............] "o"
    Treats   none in reach
    Today    2 steps and 3 bites left

    You close the book softly on day 2, with the worm inside.

       ~(o)(-_-)

    It ate 1 word and grew 1 segment.
    """
  expect_game(text, typed, shown)
}

test "a worm comes to love one word and loathe another" with scenarios {
  text = "ox ox ox ox\nbanana banana banana banana\n"
  typed: List<Str> = [
    "eat ox ox ox",
    "sleep",
    "eat ox",
    "sleep",
    "sleep",
    "eat banana banana banana",
    "worm",
    "sleep",
    "sleep",
    "eat banana",
    "sleep",
  ]
  shown = """
    Something stirs in the margin. A bookworm has hatched!

    == Day 1 == 8 of 8 words left ====================================

          ox ox ox ox
       ~@
          banana banana banana banana

    Worm     ~(o_o)
    Mood     content. It hums to itself.
    Craves   (nox), and still needs n o x
    Stomach  [..............] empty
    Treats   none in reach
    Today    7 steps and 3 bites left

    Try: sniff, eat WORD, sleep, save NAME or help.

    The worm tunnels 1 step and eats "ox".
    The worm tunnels 1 step and eats "ox".
    The worm tunnels 1 step and eats "ox".
    From now on, it loves "ox".

          ░░ ░░ ░░ ox
               ~@
    Worm     ~(o_o)
    Mood     content. It hums to itself.
    Craves   (nox), and still needs n
    Stomach  [####..........] "oxoxox"
    Treats   none in reach
    Today    4 steps and 0 bites left

    The worm curls up between the lines.
    It leaves a little heap of letters: "oxox".

    == Day 2 == 5 of 8 words left ====================================

          ░░ ░░ ░░ ox
               ~@
          banana banana banana banana

    Worm     ~(o_o)
    Mood     content. It hums to itself.
    Craves   (nox), and still needs n
    Stomach  [..............] "ox"
    Treats   none in reach
    Today    7 steps and 3 bites left

    The worm tunnels 1 step and eats "ox".
    A favorite! It squirms with joy.

          ░░ ░░ ░░ ░░
                  ~@
    Worm     ~(o_o)
    Mood     content. It hums to itself.
    Craves   (nox), and still needs n
    Stomach  [##............] "oxox"
    Treats   none in reach
    Today    6 steps and 2 bites left

    The worm curls up between the lines.
    It leaves a little heap of letters: "ox".

    == Day 3 == 4 of 8 words left ====================================

          ░░ ░░ ░░ ░░
                  ~@
          banana banana banana banana

    Worm     ~(o_o)
    Mood     content. It hums to itself.
    Craves   (nox), and still needs n
    Stomach  [..............] "ox"
    Treats   none in reach
    Today    7 steps and 3 bites left

    The worm curls up between the lines, unfed.

    == Day 4 == 4 of 8 words left ====================================

          ░░ ░░ ░░ ░░
                  ~@
          banana banana banana banana

    Worm     ~(._.)
    Mood     glum. It sighs at the punctuation.
    Craves   (nox), and still needs n
    Stomach  [..............] "ox"
    Treats   none in reach
    Today    6 steps and 3 bites left

    The worm tunnels 2 steps and eats "banana".
    The worm tunnels 2 steps and eats "banana".
    "banana" is 3 steps away, and the worm has 2 left today.

          ░░░░░░ ░░░░░░ banana banana
         ~@
    Worm     ~(._.)
    Mood     glum. It sighs at the punctuation.
    Craves   (nox), and will grow it tonight
    Stomach  [###########...] "oxbananabanana"
    Treats   none in reach
    Today    2 steps and 1 bite left

       ~(._.)
    Loves    "ox"

    The worm curls up between the lines.
    In the night it grows a new segment: (nox)!
    It leaves a little heap of letters: "aabana".

    == Day 5 == 2 of 8 words left ====================================

          ░░ ░░ ░░ ░░
          ░░░░░░ ░░░░░░ banana banana
        ~~@

    Worm     ~(nox)(o_o)
    Mood     content. It hums to itself.
    Craves   (ban), and will grow it tonight
    Stomach  [##............] "banna"
    Treats   none in reach
    Today    7 steps and 3 bites left

    The worm curls up between the lines, unfed.
    In the night it grows a new segment: (ban)!

    == Day 6 == 2 of 8 words left ====================================

          ░░ ░░ ░░ ░░
          ░░░░░░ ░░░░░░ banana banana
       ~~~@

    Worm     ~(nox)(ban)(._.)
    Mood     glum. It sighs at the punctuation.
    Craves   (nab), and still needs b
    Stomach  [..............] "na"
    Treats   none in reach
    Today    6 steps and 3 bites left

    The worm tunnels 3 steps and eats "banana".
    From now on, it loathes "banana".

          ░░░░░░ ░░░░░░ ░░░░░░ banana
                     ~~~@
    Worm     ~(nox)(ban)(._.)
    Mood     glum. It sighs at the punctuation.
    Craves   (nab), and will grow it tonight
    Stomach  [#####.........] "nabanana"
    Treats   none in reach
    Today    3 steps and 2 bites left

    The worm curls up between the lines.
    In the night it grows a new segment: (nab)!
    It leaves a little heap of letters: "ana".

    == Day 7 == 1 of 8 words left ====================================

          ░░ ░░ ░░ ░░
          ░░░░░░ ░░░░░░ ░░░░░░ banana
                    ~~~~@

    Worm     ~(nox)(ban)(nab)(o_o)
    Mood     content. It hums to itself.
    Craves   (ban), and still needs b
    Stomach  [..............] "an"
    Treats   none in reach
    Today    7 steps and 3 bites left

    You close the book softly on day 7, with the worm inside.

       ~(nox)(ban)(nab)(-_-)

    It ate 7 words and grew 3 segments.
    Loves    "ox"
    Loathes  "banana"
    """
  expect_game(text, typed, shown)
}

test "mistakes, help and treats" with scenarios {
  text = "Red big sun\n"
  typed: List<Str> = ["dance", "eat 12", "quit it", "?", "e red big", "exit"]
  shown = """
    Something stirs in the margin. A bookworm has hatched!

    == Day 1 == 3 of 3 words left ====================================

          Red big sun
       ~@

    Worm     ~(o_o)
    Mood     content. It hums to itself.
    Craves   (gen), and still needs g e n
    Stomach  [..............] empty
    Treats   Red (1), big (1)
    Today    7 steps and 3 bites left

    Try: sniff, eat WORD, sleep, save NAME or help.

    The worm tilts its head. Type help to see what it understands.

    Eat what? Name a word on the page, as in: eat the

    The worm tilts its head. Type help to see what it understands.

    eat WORD...   tunnel to the nearest copy of each word, and eat it
    go WORD       tunnel toward a word, as far as today's steps allow
    down [STEPS]  tunnel that way, and likewise up, left and right
    go "down"     head for that word, since go down just means down
    sniff         find words with the letters it still needs
    spit LETTER   take every copy of it out of the stomach, for one step
    sleep         end the day
    look          see today's view again
    page          see the whole text
    worm          see the whole worm, and its tastes
    save NAME     keep the worm in NAME.worm, now and after every move
    quit          close the book

    A step is one line up or down, or 6 characters sideways.
    The worm grows in its sleep, once it holds every letter it craves.
    More than 14 unused letters clog it, and then it won't eat.
    It passes a few each night, and all of them after a day's fast.
    It won't spit out a letter it craves if the page has no more of it.
    Adjectives are treats, and a happier worm wakes with more steps.
    Repeat a word, or a first letter, and it forms a taste for life:
    love if it feels fine after that meal, and loathing if it doesn't.

    To come back to a saved worm, run: bookworm --worm NAME
    To see the worms that are saved here, run: bookworm --list

    The worm tunnels 1 step and eats "Red".
    An adjective! It licks up every crumb.
    The worm tunnels 1 step and eats "big".
    An adjective! It licks up every crumb.

          ░░░ ░░░ sun
             ~@
    Worm     ~(^o^)
    Mood     blissful. It ties itself in a bow.
    Craves   (gen), and still needs n
    Stomach  [####..........] "redbig"
    Treats   none in reach
    Today    5 steps and 1 bite left

    You close the book softly on day 1, with the worm inside.

       ~(-_-)

    It ate 2 words and grew 0 segments.
    """
  expect_game(text, typed, shown)
}

test "an isolated vowel form splits its word, and a long run of punctuation sticks out"
    with scenarios {
  text = "مر\u{fc60}حبا end\n\nab {"=".repeat(70)} cd\n"
  typed: List<Str> = ["eat مرحبا", "eat مر cd", "page", "quit"]
  shown = """
    Something stirs in the margin. A bookworm has hatched!

    == Day 1 == 5 of 5 words left ====================================

          مر \u{64e}\u{651}حبا end
       ~@

          ab
          ======================================================================
          cd

    Worm     ~(o_o)
    Mood     content. It hums to itself.
    Craves   (nac), and still needs n a c
    Stomach  [..............] empty
    Treats   none in reach
    Today    7 steps and 3 bites left

    Try: sniff, eat WORD, sleep, save NAME or help.

    There's no "مرحبا" on this page.

    The worm tunnels 1 step and eats "مر".
    The worm tunnels 4 steps and eats "cd".

          ░░
         ~@
    Worm     ~(o_o)
    Mood     content. It hums to itself.
    Craves   (nac), and still needs n a
    Stomach  [###...........] "مرcd"
    Treats   none in reach
    Today    2 steps and 1 bite left

          ░░ \u{64e}\u{651}حبا end

          ab
          ======================================================================
          ░░
         ~@

    You close the book softly on day 1, with the worm inside.

       ~(-_-)

    It ate 2 words and grew 0 segments.
    """
  expect_game(text, typed, shown)
}

test "a worm is left to fast on a story" with scenarios {
  typed: List<Str> = ["story", "sleep", "sleep", "sleep", "quit"]
  shown = """
    THE PET BOOKWORM

    Paste some text, and end it with a line that has only a dot.
    Or type story, to have one made up.

    Something stirs in the margin. A bookworm has hatched!

    == Day 1 == 91 of 91 words left ==================================

          Nobody at the brewery paid much attention to the plump
       ~@
          pirate. All she owned was a blue jukebox, which she kept in
          a sock. But on a foggy night in June, it vanished.

          A trail of figs led her zigzag into the gloomy jungle. Up
          jumped a grumpy baron, with the jukebox under his coat. "I
          only borrowed it," he mumbled. "It gets so quiet here."

          The pirate thought for a while, and offered him the rest of
          her figs. They walked back to the brewery together, and both
          were glad.

    Worm     ~(o_o)
    Mood     content. It hums to itself.
    Craves   (pid), and still needs p i d
    Stomach  [..............] empty
    Treats   blue (6), foggy (6), grumpy (7)
    Today    7 steps and 3 bites left

    Try: sniff, eat WORD, sleep, save NAME or help.

    The worm curls up between the lines, unfed.

    == Day 2 == 91 of 91 words left ==================================

          Nobody at the brewery paid much attention to the plump
       ~@
          pirate. All she owned was a blue jukebox, which she kept in
          a sock. But on a foggy night in June, it vanished.

          A trail of figs led her zigzag into the gloomy jungle. Up
          jumped a grumpy baron, with the jukebox under his coat. "I
          only borrowed it," he mumbled. "It gets so quiet here."

          The pirate thought for a while, and offered him the rest of
          her figs. They walked back to the brewery together, and both
          were glad.

    Worm     ~(._.)
    Mood     glum. It sighs at the punctuation.
    Craves   (pid), and still needs p i d
    Stomach  [..............] empty
    Treats   blue (6), foggy (6)
    Today    6 steps and 3 bites left

    The worm curls up between the lines, unfed.

    == Day 3 == 91 of 91 words left ==================================

          Nobody at the brewery paid much attention to the plump
       ~@
          pirate. All she owned was a blue jukebox, which she kept in
          a sock. But on a foggy night in June, it vanished.

          A trail of figs led her zigzag into the gloomy jungle. Up
          jumped a grumpy baron, with the jukebox under his coat. "I
          only borrowed it," he mumbled. "It gets so quiet here."

          The pirate thought for a while, and offered him the rest of
          her figs. They walked back to the brewery together, and both
          were glad.

    Worm     ~(T_T)
    Mood     miserable. It lies as flat as a bookmark.
    Craves   (pid), and still needs p i d
    Stomach  [..............] empty
    Treats   none in reach
    Today    5 steps and 3 bites left

    The worm curls up between the lines, unfed.

    == Day 4 == 91 of 91 words left ==================================

          Nobody at the brewery paid much attention to the plump
       ~@
          pirate. All she owned was a blue jukebox, which she kept in
          a sock. But on a foggy night in June, it vanished.

          A trail of figs led her zigzag into the gloomy jungle. Up
          jumped a grumpy baron, with the jukebox under his coat. "I
          only borrowed it," he mumbled. "It gets so quiet here."

          The pirate thought for a while, and offered him the rest of
          her figs. They walked back to the brewery together, and both
          were glad.

    Worm     ~(T_T)
    Mood     miserable. It lies as flat as a bookmark.
    Craves   (pid), and still needs p i d
    Stomach  [..............] empty
    Treats   none in reach
    Today    5 steps and 3 bites left

    You close the book softly on day 4, with the worm inside.

       ~(-_-)

    It ate 0 words and grew 0 segments.
    """
  expect_game(none, typed, shown)
}
