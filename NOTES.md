# Notes

## Rules that must always hold
1. An eaten word leaves a hole of exactly the same length, never returns and is never eaten twice. The rest of the page stays as it was.
2. Every letter in my worm came from a word it ate, and no letter is used twice.
3. A new segment asks only for letters that are still in the text or the stomach, and my worm is never left waiting for a letter that's gone. It always craves something while words are left.
4. In a day, my worm tunnels only a short way and eats only a few words. An order that it refuses costs nothing.
5. Once a taste has formed, it lasts.
6. My worm eats the word that I named, whatever its case, the shape of its apostrophes or its invisible characters. It refuses only when that word is missing or too far, or it's clogged or full. All copies of a word feed it the same letters.
7. A worm with all of its letters grows that night, and never loses a segment. A day's fast clears any clog.
8. An order to go in a direction moves my worm only that way, and no further than I said.
9. Spitting takes only the letter that I named, and only from the stomach.
10. Every word that I paste before the paste ends is on the page, or I'm warned, and none is taken for a command. Filling a paragraph again never loses, joins, splits or reorders its words.
11. Leaving and coming back changes nothing. The same commands get the same replies as in one sitting, future cravings and half-formed tastes included.
12. However a game stops, even killed while saving, my kept worm comes back as I last saw it, or one whole command later.
13. Saving never overwrites another worm or any other file, and two games never play the same worm at once.
14. A worm that I saved with any earlier version comes back with its page, holes, place and letters as I left them, and takes all of today's commands. Each word that's left can still be eaten by typing it as shown, so it can still become a moth. Where this clashes with rule 6, this rule wins.

## Other rules

### Words and letters
- A word is a run of letters in any script, with its accents and inner apostrophes. Those are ', ’ and ‘, and the page keeps the one that was pasted. ʼ (U+02BC) is a letter. Hyphens and digits split words and can't be eaten. An invisible character, such as a joiner, doesn't split a word.
- Each Chinese character is a word, with any marks that follow it.
- A word's length is its columns on the screen. A Chinese character leaves two hole marks, and a combining accent leaves none.
- Letters have no case, but accents matter: é isn't e. A capital and its marks, whose small form is one letter, count as that letter, so H̱ is ẖ. İ is i, and so is an i with a combining dot, which is Unicode's small İ. A mark that can't be joined to its letter, such as a Hindi vowel sign, has to be typed but isn't food.
- A worm that was saved before ‘, ĳ, marks and Chinese lines were treated as they are now is of the first edition. It keeps its own rows, words and letters for life. On its page, ‘ splits a word, so `eat it‘s` may take two bites, for "It" and "s". There, ĳs and ijs are two words with different letters, as are H̱a and ẖa, and typing either finds the other only if none is left as typed.

### Setting the page
- A paragraph keeps its lines if they all fit, and is otherwise filled again. Runs of spaces or blank lines become one, and control characters and soft hyphens are dropped.
- A zero-width space or a Hangul filler is set as a plain space, and an isolated Arabic vowel form as a space and its marks. A line in which a letter would merge with an emoji, as in ℹ🏽, gets zero-width spaces to keep them apart.
- When a paragraph with a Chinese character is filled again, each row takes all that fits, and ends at a space or beside a Chinese character. A stretch that fits in no row starts a new one, and is broken between its words.
- In such a paragraph, a line break leaves a space, unless both of its neighbors are Chinese characters or Chinese punctuation. Full-width punctuation is Chinese, and “ ” ‘ ’ … — and · are if what's beyond them is. 〇 is a Chinese character here, but a radical isn't.

### Input
- A text file that can't be read or isn't UTF-8 is refused with exit code 2. In typed or pasted lines, a bad byte becomes U+FFFD. A text without words exits with 1.
- `story` may be indented, or have spaces or tabs after it, and a paste's last dot may have any of Unicode's blanks after it. Pasting nothing gives a story too.
- A terminal drops whatever a pasted line has past 4,095 bytes. If a line comes from one at that length, with or without Enter, the game says that it may have been cut and suggests naming a file. It goes on with what came.
- From a pipe or a file, the end of the input ends a paste, and quits the game. If its terminal goes away, the game ends.

### Commands
- An empty line means `look`. `e`, `g`, `s`, `z`, `?` and `q` are short for `eat`, `go`, `sniff`, `sleep`, `help` and `quit`, and `exit` quits too.
- `eat` takes only words, and ignores digits and punctuation, so `eat up` eats "up". With several words it stops at the first that's refused, and it never moves toward a word that's out of reach. Of two copies that are equally near, the worm takes the one that's read first.
- A direction after `go` may be in any case. With anything attached, as in `go down.`, it's a word. Any other `go` that's followed by more than one thing, parted by spaces, is refused.
- `spit` takes a bare letter, as the stomach shows it or in another case. Its accent may be typed separately, and invisible characters are ignored. With anything else attached, such as quotes, a dot or a mark that can't be joined to it, it's refused.
- A spit is refused if the stomach has none of the letter, no steps are left, or it's craved and no uneaten word has it. The reason that's given is the first of those that's true.
- A day's view shows at most 19 lines of the text, the stomach's newest 30 letters and the 4 nearest treats.

### The worm
- A craving has 3 different letters, and one more for every 3 segments, up to 6. It's drawn from the stomach and from words at most 4 steps beyond the nearest one, and is shorter if those have too few letters. It stays until it's met, and one of each of its letters is kept in the stomach overnight.
- The worm grows at most one segment a night, and never dies. A moth always has a segment.
- Spitting changes neither cheer nor tastes, and never clogs a worm. The other letters keep their order, and a day with only spitting is still a fast.
- Cheer runs from 0 to 10 and starts at 5. A treat adds 2, a loved word 1 and a new segment 1. A loathed word or a clog takes 2, and a day's fast 3. Each night first brings it halfway back to 5.
- A taste for a word outranks one for its first letter.

### Saving
- A game without `save` writes nothing. Nor does a command that changes nothing, so that's answered even if saving would fail.
- If a change can't be saved, the game names the file and exits with 2. A worm that's refused by `--worm` gives exit code 2 too.
- A killed game leaves nothing to clear. If it was in the middle of a save, the next save of that name removes its hidden draft.
- If a kept worm's reply can't be printed, the game stops there, so that the worm doesn't move on unseen.
- A `save` that fails leaves no file, unless the disk also fails to remove it.
- If a worm's file is removed or renamed during play, the next change writes NAME.worm again. If anything else has been put in its place, that's left alone, and the save fails.
- A NAME.worm that's a symbolic link isn't followed, and counts as a file that can't be read.
- `--list` has a line for each worm, open or not, and exits with 2 if the folder itself can't be read. Neither `--list` nor `--worm` can go with a text, `--seed` or the other.
