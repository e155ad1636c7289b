# Starts the built program at a real terminal, for the scripts that type at one.
import os
import pty
import subprocess
import termios

CTRL_D = "\x04"


# Returns the game, whose output is a pipe, and the descriptor to type its input at.
def start_at_terminal(*args):
    keys, theirs = pty.openpty()
    modes = termios.tcgetattr(theirs)
    modes[3] &= ~termios.ECHO
    termios.tcsetattr(theirs, termios.TCSANOW, modes)
    game = subprocess.Popen([os.environ["PROGRAM"], *args], stdin=theirs, stdout=subprocess.PIPE)
    os.close(theirs)
    return game, keys
