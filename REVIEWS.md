# Reviews

## 2027-01-08, at 7f6bb29

One small bug. I found no panic, lost worm or slow input.

### Bug: some ligatures aren't set as their separate letters
Input, with `--seed 1`. The ĳ is U+0133, LATIN SMALL LIGATURE IJ:

    ĳs ﬁn
    .
    eat ijs

- **Right answer:** the worm eats "ijs". NOTES.md says that a ligature such as ﬁ is set as its separate letters, and rule 7 that a word is refused only when it's missing or too far, or the worm is clogged or full. `eat fin` does work here.
- **What it did:** `There's no "ijs" on this page.` The page keeps ĳ, and the worm craves it as one letter: `(niĳ), and still needs n i ĳ`.
- Arabic's lam-alef ligature does the same. On a page with سﻼم (U+0633 U+FEFC U+0645), `eat سلام` (U+0633 U+0644 U+0627 U+0645) finds no such word. Text that's copied from a PDF can have either ligature. Pasting the ligature itself into `eat` works.

### For the owner to decide
Each of these does what README.md or NOTES.md says, but could hurt a player.
1. **The last of a craved letter can't be spat out,** however many copies clog the worm. On `a zzzzzzzzzzzzzzzzzzzz b` with `--seed 1`, eating the long word clogs it with 2 bites left, and `spit z` is refused. The day is lost, which is what the ticket wanted to end. This is the open question in NOTES.md. A third answer is to spit all the copies but one.
2. **A lone dot in a pasted text ends the paste, and the rest is played.** After one, the text's lines `Save yourself` and `sleep` wrote yourself.worm and cost the worm a day's fast.
3. **`q` ends an unsaved worm at once.** Nothing is asked, and the farewell says that the book closes "with the worm inside", and not that it's lost.
4. **A copy of a worm's file counts only under a name that `save` would give.** Copy.worm and old-copy.worm are left out of `--list` without a word, and `--worm Copy` says that copy.worm doesn't exist. README.md says that a copy is a worm of its own.

### What I tried
- **The rules:** 300 random games of about 43,000 moves in all (eat, spit, directions and sleep), against a model of my own that was written from README.md and NOTES.md. They had Latin, Greek, Cyrillic and Chinese words, and 236 ended as moths. Holes, stomachs, cravings, moods and steps all agreed. A saved twin of each game, killed and reopened at random, gave the same replies.
- **Text:** Hindi, Arabic, Hebrew, Thai, Korean and emoji, and every character below U+32000 at a row's edge. Also 600,000 words as one paragraph, without spaces and as one paragraph each, a million Chinese characters, and long runs of accents, apostrophes and joiners. Each of the large texts hatched, played and saved in under a second, and came back as fast. Texts came from a pipe and through a link too.
- **A worm's file during play:** removed, renamed, hard-linked, cut short, and replaced by a copy, another worm, a link, a folder or a pipe. Its mode was changed, and its folder moved and removed. Each time the game saved, or stopped with 2 and left the other file alone.
- **Saving:** kills in the middle of a save, a limit on file size, eight games that wanted one name, six that opened one worm, a closed or full output, and a worm's file as its own input. A worm that was saved by the build from before `spit` came back and spat.
- **A terminal:** Ctrl-D in the middle of a line, stopping and resuming the game, a minute's silence, a hang-up, and a 5,000-byte line, which got its warning.
- **Not tried:** a real power cut, and a user who lacks permission to write.
