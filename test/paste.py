#!/usr/bin/env python3
# Pastes into a real terminal, whose limit on a line's length no fake has. Either the whole text
# reaches the page, or the player is told, on the screen that they're left looking at.
import itertools

from terminal import CTRL_D, start_at_terminal

ENDINGS = ["\n.\n", "\n" + CTRL_D, CTRL_D * 2]


def paste(text, exit_code=0):
    game, ours = start_at_terminal()
    with open(ours, "wb") as keys:
        keys.write(f"{text}quit\n".encode())
        keys.flush()
        shown = game.communicate(timeout=60)[0].decode()
    assert game.returncode == exit_code
    return shown.split("You close the book")[0]


for word in ["a ", "я ", "虫"]:
    for size in [2, 1000, *range(4086, 4102), 20000]:
        for start, ending in itertools.product(["", "\ufeff", "1\n"], ["\n2\n.\n", *ENDINGS]):
            count = size // len(word.encode()) + 1
            shown = paste(start + word * count + ending)
            is_whole = f"of {count:,} word" in shown
            is_warned = "may have cut" in "\n".join(shown.splitlines()[-20:])
            case = f"{start!r}, {count} copies of {word!r} and {ending!r}"
            assert is_whole or is_warned, f"words were lost in silence: {case}"
            assert size > 1000 or not is_warned, f"a needless warning: {case}"

# What's left of a cut line may be blank, have no words, end the paste or ask for a story.
for start, exit_code in [("", 0), ("1", 1), (".", 0), ("a\n.", 0), ("story", 0)]:
    for ending in ENDINGS:
        shown = paste(start + " " * 5000 + "lost" + ending, exit_code)
        assert "may have cut" in shown, f"a word was lost in silence: {start!r} and {ending!r}"
