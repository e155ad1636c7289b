#!/usr/bin/env python3
# Presses Ctrl-D at a real terminal, where, unlike in a pipe, more input can follow its end.
import os
import pty
import select
import subprocess

CTRL_D = "\x04"


class Game:
    def __init__(self, *args):
        self.keys, theirs = pty.openpty()
        self.process = subprocess.Popen(
            [os.environ["PROGRAM"], "--seed", "1", *args], stdin=theirs, stdout=subprocess.PIPE
        )
        os.close(theirs)

    # Types the keys, and returns what's printed once that has the expected text.
    def press(self, keys, expected):
        os.write(self.keys, keys.encode())
        shown = b""
        while expected.encode() not in shown:
            assert select.select([self.process.stdout], [], [], 30)[0], f"no answer to {keys!r}"
            more = os.read(self.process.stdout.fileno(), 65536)
            assert more, f"the game ended before it answered {keys!r}"
            shown += more
        return shown.decode()

    def hatch(self, keys):
        return self.press(keys, "Try: sniff")

    def close_book(self, tally):
        self.press(CTRL_D, tally)
        assert self.process.wait(30) == 0
        os.close(self.keys)


game = Game()
assert "3 of 3 words" in game.hatch("The red cat.\n" + CTRL_D)
game.press("eat red\n", 'eats "red"')
game.close_book("It ate 1 word and grew 0 segments.")

game = Game()
story = subprocess.check_output([os.environ["PROGRAM"], "--seed", "1"], input=b"story\n").decode()
assert story.startswith(game.hatch(CTRL_D))
game.press("sleep\n", "== Day 2 ==")
game.close_book("It ate 0 words")
