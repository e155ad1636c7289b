# Reviews

## 2027-01-08, at 7f6bb29

One small bug. I found no panic, lost worm or slow input.

### Bug: some ligatures aren't set as their separate letters
Input, with `--seed 1`. The ĳ is U+0133, LATIN SMALL LIGATURE IJ:

    ĳs ﬁn
    .
    eat ijs

- **Right answer:** the worm eats "ijs". NOTES.md says that a ligature such as ﬁ is set as its separate letters, and rule 7 that a word is refused only when it's missing or too far, or the worm is clogged or full. `eat fin` does work here.
- **What it did:** `There's no "ijs" on this page.` The page keeps ĳ, and the worm craves it as one letter: `(niĳ), and still needs n i ĳ`.
- Arabic's lam-alef ligature does the same. On a page with سﻼم (U+0633 U+FEFC U+0645), `eat سلام` (U+0633 U+0644 U+0627 U+0645) finds no such word. Text that's copied from a PDF can have either ligature. Pasting the ligature itself into `eat` works.

### For the owner to decide
Each of these does what README.md or NOTES.md says, but could hurt a player.
1. **The last of a craved letter can't be spat out,** however many copies clog the worm. On `a zzzzzzzzzzzzzzzzzzzz b` with `--seed 1`, eating the long word clogs it with 2 bites left, and `spit z` is refused. The day is lost, which is what the ticket wanted to end. This is the open question in NOTES.md. A third answer is to spit all the copies but one.
2. **A lone dot in a pasted text ends the paste, and the rest is played.** After one, the text's lines `Save yourself` and `sleep` wrote yourself.worm and cost the worm a day's fast.
3. **`q` ends an unsaved worm at once.** Nothing is asked, and the farewell says that the book closes "with the worm inside", and not that it's lost.
4. **A copy of a worm's file counts only under a name that `save` would give.** Copy.worm and old-copy.worm are left out of `--list` without a word, and `--worm Copy` says that copy.worm doesn't exist. README.md says that a copy is a worm of its own.

### What I tried
- **The rules:** 300 random games of about 43,000 moves in all (eat, spit, directions and sleep), against a model of my own that was written from README.md and NOTES.md. They had Latin, Greek, Cyrillic and Chinese words, and 236 ended as moths. Holes, stomachs, cravings, moods and steps all agreed. A saved twin of each game, killed and reopened at random, gave the same replies.
- **Text:** Hindi, Arabic, Hebrew, Thai, Korean and emoji, and every character below U+32000 at a row's edge. Also 600,000 words as one paragraph, without spaces and as one paragraph each, a million Chinese characters, and long runs of accents, apostrophes and joiners. Each of the large texts hatched, played and saved in under a second, and came back as fast. Texts came from a pipe and through a link too.
- **A worm's file during play:** removed, renamed, hard-linked, cut short, and replaced by a copy, another worm, a link, a folder or a pipe. Its mode was changed, and its folder moved and removed. Each time the game saved, or stopped with 2 and left the other file alone.
- **Saving:** kills in the middle of a save, a limit on file size, eight games that wanted one name, six that opened one worm, a closed or full output, and a worm's file as its own input. A worm that was saved by the build from before `spit` came back and spat.
- **A terminal:** Ctrl-D in the middle of a line, stopping and resuming the game, a minute's silence, a hang-up, and a 5,000-byte line, which got its warning.
- **Not tried:** a real power cut, and a user who lacks permission to write.

## 2027-01-08, at 8abe878

A second look, at what the first left out. Three small bugs, all with text that isn't English. I found no panic, lost worm or slow input. The code is as it was at 7f6bb29, so the bug and the questions above still stand. Each input below is pasted, with `--seed 1`.

### Bug 1: case matters for an accented letter whose capital is two characters
Input. The H̱ is H and U+0331, and the ẖ may be U+1E96, or h and U+0331:

    H̱olon
    .
    eat ẖolon

- **Right answer:** the worm eats "H̱olon". NOTES.md says that case doesn't matter, in letters or in naming a word, and README.md that a copy is the same word apart from case.
- **What it did:** `There's no "ẖolon" on this page.` Yet `eat H̱OLON` works.
- I saw the same with 21 letters: ǰ ẖ ẗ ẘ ẙ, Greek's ΐ and ΰ, and 14 of ancient Greek's, such as ᾶ ῆ ῖ ῦ ῶ.
- `spit` has it too, though the ticket says that case doesn't matter there. After `eat τῶν`, `spit Ω͂` (Ω and U+0342) gets `Spit what?`, while `spit ῶ` (ω and U+0342) works.

### Bug 2: Chinese whose lines are too long isn't filled again
Input: three lines, each of which is 天地玄黄宇宙洪 five times over, and so 70 columns wide. Then a dot, and `page`.

- **Right answer:** three full rows and a half, as when the same characters come on one line. NOTES.md says that a paragraph whose lines don't all fit is filled again.
- **What it did:** six rows, of 30, 5, 30, 5, 30 and 5 characters. So a text that was wrapped for an 80-column screen is ragged throughout, and the stubs cost the worm extra steps.

### Bug 3: an invisible character between two marks has to be typed
Input: the word U+05DC U+05B7 U+034F U+05B4 U+05DD, which is how Jerusalem ends in pointed Biblical Hebrew. U+034F is an invisible joiner. Then a dot, and `eat` with the same characters but for the joiner.

- **Right answer:** the worm eats the word. NOTES.md says that an invisible character, such as a joiner, doesn't have to be typed.
- **What it did:** it said that there's no such word on this page. With the joiner typed, it ate it.

### For the owner to decide
Each of these could fairly be meant, but could hurt a player.
1. **An apostrophe that curls the wrong way (‘, U+2018) splits a word, and can waste a bite.** On `It's late, and it is dark.`, `eat it‘s` tunnels 3 steps, eats "it", and finds no "s". On a page with `It‘s`, `eat it's` finds nothing. README.md says that the shape of an apostrophe doesn't matter, but only ' and ’ count as one.
2. **Some characters that look like Chinese words can't be eaten.** Text from a PDF can have the radical ⼤ (U+2F24) for 大 (U+5927). The page shows it, `eat 大` finds no such word, and `eat ⼤` gets `Eat what?`.
3. **A read-only worm opens as usual, and the game then ends at its first move,** with `access is denied` and exit code 2. So does one in a read-only folder. The file is unharmed, but nothing warns the player at the start.
4. **A long run of digits or punctuation sticks out of the page,** as a line of 72 `=` does. NOTES.md says that only of a word.

### What I tried
- **What the views say:** 120 games of about 37,000 moves, on stories and on English prose, each played to its moth. Before every move, I worked out `sniff`, the treats, the words left and the rows of `look` from the printed `page`, and the mood and the list of tastes from README.md and NOTES.md. All agreed, and so did `go WORD` and the 2,200 tastes that formed. A saved twin, killed and reopened at random, showed the same views.
- **The given cases:** all 22 in examples.jsonl and ticket.jsonl pass on the built program.
- **Size:** a life of 7,500 days and 3,588 segments, saved near its end and reopened, a word of 4 million letters, and commands of a million characters. None took 2 seconds. A text of 9.6 million words hatched, played and saved in 11 seconds with 3.5 GB, and came back. `--list` takes half a second for each worm on a million words.
- **Permissions,** as root without its power to override them: a file or folder that's read-only or unreadable, and four umasks. No worm was lost or damaged, and no draft was left.
- **The command line:** extreme seeds, options that clash, names that aren't UTF-8, and `--list` beside folders, pipes, broken links and empty files named like worms. Also closed standard streams, the game's output as its own text, and a paste of 175 KB at a real terminal, which gave the same page as its file.
- **Not tried:** a real power cut, a second user, and a file system that ignores case or has no locks.
