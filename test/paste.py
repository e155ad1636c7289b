#!/usr/bin/env python3
# Pastes into a real terminal, whose limit on a line's length no fake has. Either the whole text
# reaches the page, or the player is told, on the screen that they're left looking at.
import os
import pty
import subprocess
import termios


def paste(text):
    ours, theirs = pty.openpty()
    modes = termios.tcgetattr(theirs)
    modes[3] &= ~termios.ECHO
    termios.tcsetattr(theirs, termios.TCSANOW, modes)
    game = subprocess.Popen([os.environ["PROGRAM"]], stdin=theirs, stdout=subprocess.PIPE)
    with open(ours, "wb") as keys:
        keys.write(f"{text}\n.\nquit\n".encode())
        keys.flush()
        shown = game.communicate(timeout=60)[0].decode()
    os.close(theirs)
    assert game.returncode == 0
    return shown.split("You close the book")[0]


for word in ["a ", "я ", "虫"]:
    for size in [2, 1000, *range(4086, 4102), 20000]:
        for start in ["", "\ufeff", "1\n"]:
            count = size // len(word.encode()) + 1
            shown = paste(start + word * count + "\n2")
            is_whole = f"of {count:,} word" in shown
            is_warned = "may have cut" in "\n".join(shown.splitlines()[-20:])
            case = f"{start!r} and {count} copies of {word!r}"
            assert is_whole or is_warned, f"words were lost in silence: {case}"
            assert size > 1000 or not is_warned, f"a needless warning: {case}"
