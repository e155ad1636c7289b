#!/usr/bin/env python3
# Presses Ctrl-D at a real terminal, where, unlike in a pipe, more input can follow its end.
import os
import select
import subprocess

from terminal import CTRL_D, start_at_terminal

SEED = ["--seed", "1"]


class Game:
    def __init__(self, *args):
        self.process, self.keys = start_at_terminal(*SEED, *args)

    # Types the keys, and returns what's printed once that has the expected text.
    def press(self, keys, expected):
        os.write(self.keys, keys.encode())
        shown = b""
        while expected.encode() not in shown:
            assert select.select([self.process.stdout], [], [], 30)[0], f"no answer to {keys!r}"
            more = os.read(self.process.stdout.fileno(), 65536)
            assert more, f"the game ended before it answered {keys!r}"
            shown += more
        return shown.decode()

    def hatch(self, keys):
        return self.press(keys, "Try: sniff")

    def close_book(self, tally):
        self.press(CTRL_D, tally)
        assert self.process.wait(30) == 0
        os.close(self.keys)


def from_pipe(text):
    return subprocess.check_output([os.environ["PROGRAM"], *SEED], input=text, encoding="utf-8")


game = Game()
assert "3 of 3 words" in game.hatch("The red cat.\n" + CTRL_D)
game.press("eat red\n", 'eats "red"')
game.close_book("It ate 1 word and grew 0 segments.")

game = Game()
story = from_pipe("story")
assert story.startswith(game.hatch(CTRL_D))
game.press("sleep\n", "== Day 2 ==")
game.close_book("It ate 0 words")

# However the player gets their page, the game then waits, and the next Ctrl-D closes the book.
# A line that has no Enter takes two, since the first only sends the line.
starts = [("story\n", story), ("story" + CTRL_D * 2, story)]
for text in [" ", "a", "The red\ncat.", "\n\nя 虫\n\nquit", "word\n" * 1000 + "end"]:
    for ending in ["\n.\n", "\n" + CTRL_D, CTRL_D * 2, "\n." + CTRL_D * 2]:
        starts.append((text + ending, from_pipe(text)))

for keys, page in starts:
    game = Game()
    assert page.startswith(game.hatch(keys)), f"the wrong page for {keys!r}"
    game.press("sleep\n", "== Day 2 ==")
    game.close_book("on day 2")

# A Ctrl-D that ends no paste closes the book, even if it's typed ahead.
with open("tale", "w") as tale:
    tale.write("The red cat.")

for args, keys in [([], "cat\n.\n"), ([], "story\n"), ([], "cat\n" + CTRL_D), (["tale"], "")]:
    game = Game(*args)
    game.press(keys, "")
    game.close_book("on day 1")

# The game ends if its terminal goes away, even with no SIGHUP to tell it.
for keys, expected in [("cat\n", "made up"), ("cat\n" + CTRL_D, "Try: sniff")]:
    game = Game()
    game.press(keys, expected)
    os.close(game.keys)
    assert game.process.wait(30) == 2
