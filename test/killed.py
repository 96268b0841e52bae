#!/usr/bin/env python3
"""Kills the built program, $PROGRAM, during switches of a large game. Starts in an empty folder."""
import os
import subprocess
import sys
import time
from pathlib import Path

GAME_FILES = int(sys.argv[1]) if len(sys.argv) > 1 else 5000
MOD_COUNT = 20


def path_of(number):
    return f"Data/Set{number // 2000}/Pack{number // 50}/File{number}.dds"


def supplied_by(mod):
    """Each mod overlaps the next. The first half override the game, and the rest add to it."""
    start = mod * GAME_FILES // 10
    return range(start, start + GAME_FILES // 5)


def write(path, text):
    Path(path).parent.mkdir(parents=True, exist_ok=True)
    Path(path).write_text(text)


def fingerprint():
    return {
        path: path.is_dir() or (path.lstat().st_ino, path.lstat().st_mtime_ns, path.read_text())
        for path in Path("game").rglob("*")
    }


def owners_on_disk():
    paths = Path("game/Data").rglob("*")
    return {str(path).lower(): path.read_text() for path in paths if not path.is_dir()}


def owners_under(order):
    owners = dict.fromkeys(range(GAME_FILES), "game")
    for mod in reversed(order):
        owners.update(dict.fromkeys(supplied_by(mod), f"mod{mod}"))
    return {f"game/{path_of(number)}".lower(): owner for number, owner in owners.items()}


def run(*arguments):
    started = time.monotonic()
    output = subprocess.check_output([os.environ["PROGRAM"], *arguments], text=True)
    print(f"{time.monotonic() - started:5.2f} s  {arguments[0]}: {output.splitlines()[0]}")


def kill_when(is_due, *arguments):
    process = subprocess.Popen([os.environ["PROGRAM"], *arguments], stdout=subprocess.DEVNULL)
    while process.poll() is None and not is_due():
        time.sleep(0.001)
    process.kill()
    assert process.wait() in (0, -9)  # It may finish before the kill arrives.


for number in range(GAME_FILES):
    write(f"game/{path_of(number)}", "game")
for mod in range(MOD_COUNT):
    for number in supplied_by(mod):
        path = path_of(number).upper() if mod % 2 else path_of(number).lower()
        write(f"mods/mod{mod}/{path}", f"mod{mod}")

orders = {"all": range(MOD_COUNT), "some": range(MOD_COUNT - 3, -1, -3)}
for name, order in orders.items():
    write(name, "".join(f"mod{mod}\n" for mod in order))
original = fingerprint()
middle = f"game/{path_of(GAME_FILES // 2)}"

# Killed while it stores originals.
kill_when(lambda: not os.path.lexists(middle), "deploy", "game", "mods", "all")
run("recover", "game")
assert owners_on_disk() == owners_under(orders["all"])
run("status", "game")
run("report", "game", "mods", "all")
run("preview", "game", "mods", "some")

# Killed while it removes links.
kill_when(lambda: not os.path.lexists(middle), "deploy", "game", "mods", "some")
run("recover", "game")
assert owners_on_disk() == owners_under(orders["some"])

# Killed while a drop uncovers the next mod's files.
run("deploy", "game", "mods", "all")
kill_when(lambda: not os.path.lexists(middle), "drop", "game", "MOD4")
run("recover", "game")
assert owners_on_disk() == owners_under([mod for mod in orders["all"] if mod != 4])
run("drop", "game", "mod5")
assert owners_on_disk() == owners_under([mod for mod in orders["all"] if mod not in (4, 5)])
run("restore", "game")
assert fingerprint() == original

# Killed while it makes links, and again while it puts originals back.
kill_when(lambda: os.path.islink(middle), "deploy", "game", "mods", "all")
kill_when(lambda: os.path.isfile(middle) and not os.path.islink(middle), "restore", "game")
run("recover", "game")
assert fingerprint() == original
