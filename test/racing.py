#!/usr/bin/env python3
"""Updates a game between two system calls of the built program, $PROGRAM. Starts in an empty folder.

On a disk with no exclusive rename, such as NFS, one file operation can be several system calls. The
simulated disk never pauses between those, so here strace gives that disk's answer, and pauses.
"""
import itertools
import os
import shutil
import signal
import subprocess
import sys
from pathlib import Path

PROGRAM = os.environ["PROGRAM"]
DEPLOY = ["deploy", "game", "mods", "list"]
RESTORE = ["restore", "game"]

# What strace has to answer for each disk, and the calls that can then change a name.
DISKS = [
    ([], ["renameat2", "renameat", "unlinkat", "symlinkat"]),
    (["-e", "inject=renameat2:error=EINVAL"], ["linkat", "renameat", "unlinkat", "symlinkat"]),
]

# A overrides the game at the first, and B at the second.
PATHS = ["cfg/server", "cfg/extra"]


def write(path, text):
    Path(path).parent.mkdir(parents=True, exist_ok=True)
    Path(path).write_text(text)


def update():
    for path in PATHS:
        write("new", f"updated {path}")
        os.replace("new", f"game/{path}")


def run(disk, command):
    subprocess.check_output(["strace", "-o", os.devnull, *disk, PROGRAM, *command])


def interrupt(disk, command, call, number, meanwhile):
    """Calls `meanwhile` just after the command's nth such call. Returns False if it made fewer."""
    pause = ["-e", f"inject={call}:signal=STOP:when={number}"]
    was_paused = False
    with subprocess.Popen(
        ["strace", *disk, *pause, PROGRAM, *command],
        stdout=subprocess.DEVNULL,
        stderr=subprocess.PIPE,
        start_new_session=True,
    ) as tracer:
        for line in tracer.stderr:
            if line.startswith(b"--- stopped by SIGSTOP"):
                was_paused = True
                try:
                    meanwhile()
                finally:
                    os.killpg(tracer.pid, signal.SIGCONT)

    # An update may stop a switch, by taking a name that it needs.
    assert tracer.returncode == 0 or (was_paused and tracer.returncode == 1)
    return was_paused


if not shutil.which("strace") or subprocess.call(["strace", "-o", os.devnull, "true"]) != 0:
    write(os.environ["SKIP_FILE"], "strace can't be run here")
    sys.exit()

for path in PATHS:
    write(f"mods/A/{path}", "a")
write("mods/B/cfg/extra", "b")
write("list", "A\nB")

for (disk, calls), command in itertools.product(DISKS, [DEPLOY, ["drop", "game", "A"], RESTORE]):
    pauses = 0
    for call in calls:
        for number in itertools.count(1):
            shutil.rmtree("game", ignore_errors=True)
            write("game/cfg/server", "plain")
            if command != DEPLOY:
                run(disk, DEPLOY)
            if not interrupt(disk, command, call, number, update):
                break

            pauses += 1
            run(disk, RESTORE)
            found = {f"cfg/{file.name}": file.read_text() for file in Path("game/cfg").iterdir()}
            wanted = {path: f"updated {path}" for path in PATHS}
            assert found == wanted, (disk, command, call, number, found)

    assert pauses > 0
