#!/usr/bin/env python3
# Keeps worms on a real disk, with real kills, locks, links and pipes.
import os
import re
import subprocess
import time
from pathlib import Path
from subprocess import PIPE

PROGRAM = os.environ["PROGRAM"]


def run(arguments, typed="", stdout=PIPE):
    command = [PROGRAM, *arguments.split()]
    return subprocess.run(command, input=typed, stdout=stdout, stderr=PIPE, encoding="utf-8", timeout=60)


def start(arguments):
    return subprocess.Popen([PROGRAM, *arguments.split()], stdin=PIPE, stdout=PIPE, encoding="utf-8")


def tell(game, typed):
    game.stdin.write(typed)
    game.stdin.flush()


def wait_for(game, expected):
    assert any(expected in line for line in game.stdout), f"the game never said {expected!r}"


def last_day(shown):
    return int(["1", *re.findall(r"== Day (\d+) ==", shown)][-1])


Path("tale").write_text("The red cat.")
os.mkdir("worms")
os.chdir("worms")

# A game that isn't saved writes nothing, and its text may be a link that leads out of the folder.
os.symlink("../tale", "tale")
assert run("tale", "eat cat\nsleep\n").returncode == 0
assert os.listdir() == ["tale"]

# A game that's saving as fast as it can is never joined, is always listed, and survives a kill.
for trial in range(20):
    game = start("tale")
    tell(game, "save pip\n" + "sleep\n" * 500)
    wait_for(game, "Saved from now on.")
    time.sleep(trial / 1000)
    second = run("--worm pip", "sleep\n")
    assert (second.returncode, second.stdout) == (2, "") and "another game" in second.stderr
    assert re.fullmatch(r"pip: day \d+, 0 segments, 3 of 3 words left\n", run("--list").stdout)
    game.kill()
    seen = last_day(game.stdout.read())
    assert game.wait() == -9
    assert last_day(run("--worm pip", "down\nright\n").stdout) - seen in (0, 1)
    assert sorted(os.listdir()) == ["pip.worm", "tale"]
    os.remove("pip.worm")

# Of several games that want one name, one gets it, and the others play on.
for trial in range(20):
    games = [start("tale") for _ in range(3)]
    for game in games:
        wait_for(game, "Try: sniff")
    for game in games:
        tell(game, "save pip\nsleep\nquit\n")
    shown = [game.stdout.read() for game in games]
    assert all(game.wait() == 0 for game in games) and all(last_day(text) == 2 for text in shown)
    assert sum("Saved from now on." in text for text in shown) == 1
    assert sum("Choose another name." in text for text in shown) == 2
    os.replace("pip.worm", "dot.worm")

# A worm doesn't move on while its replies are being lost.
with open("/dev/full", "w") as full:
    assert run("--worm dot", "sleep\n" * 5, stdout=full).returncode == 2
assert last_day(run("--worm dot").stdout) == 2

# A reader that's only slow holds the game up, and loses nothing.
game = start("--worm dot")
tell(game, "help\n" * 200 + "sleep\nquit\n")
time.sleep(1)
assert last_day(game.stdout.read()) == 3 and game.wait() == 0

# Whatever isn't a plain file keeps its name, and is never read.
os.mkdir("folder.worm")
os.mkfifo("pipe.worm")
os.symlink("dot.worm", "link.worm")
os.symlink("nowhere", "loose.worm")
os.symlink("../tale", "far.worm")
for name in ["folder", "pipe", "link", "loose", "far"]:
    assert f"There's already a {name}.worm here." in run("tale", f"save {name}\n").stdout
    assert f"{name}: can't be read\n" in run("--list").stdout
    refused = run(f"--worm {name}")
    assert (refused.returncode, refused.stdout) == (2, "")
    assert refused.stderr == f"bookworm: {name}.worm isn't a plain file\n"

# A worm on a text of 2 MB.
Path("novel").write_text("The quick brown fox jumps over a lazy old dog.\n" * 45000)
run("novel --seed 1", "save big\neat quick fox\nsleep\n")
unbroken = run("novel --seed 1", "eat quick fox\nsleep\nlook\npage\n").stdout
shown = run("--worm big", "page\n").stdout
assert "449,998 of 450,000" in shown and "\n".join(shown.splitlines()[2:-2]) in unbroken
