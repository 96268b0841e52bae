#!/usr/bin/env python3
"""Updates a game between two system calls of the built program, $PROGRAM. Starts in an empty folder.

On a disk with no exclusive rename, such as NFS, one file operation can be several system calls. The
simulated disk never pauses between those, so here strace gives that disk's answer, and pauses.
"""
import os
import shutil
import signal
import subprocess
import sys
from pathlib import Path

PROGRAM = os.environ["PROGRAM"]
DEPLOY = ["deploy", "game", "mods", "list"]
RESTORE = ["restore", "game"]
NFS = ["-e", "inject=renameat2:error=EINVAL"]


def write(path, text):
    Path(path).parent.mkdir(parents=True, exist_ok=True)
    Path(path).write_text(text)


def update(path):
    write("new", f"updated {path}")
    Path("game", path).parent.mkdir(parents=True, exist_ok=True)
    os.replace("new", f"game/{path}")


def run(disk, command):
    subprocess.check_output(["strace", "-o", os.devnull, *disk, PROGRAM, *command])


def interrupt(disk, command, call, number, meanwhile):
    """Calls `meanwhile` just after the command's nth such call. Returns False if it made fewer."""
    pause = ["-e", f"inject={call}:signal=STOP:when={number}"]
    was_paused = False
    with subprocess.Popen(
        ["strace", *disk, *pause, PROGRAM, *command],
        stdout=subprocess.DEVNULL,
        stderr=subprocess.PIPE,
        start_new_session=True,
    ) as tracer:
        for line in tracer.stderr:
            if line.startswith(b"--- stopped by SIGSTOP"):
                was_paused = True
                try:
                    meanwhile()
                finally:
                    os.killpg(tracer.pid, signal.SIGCONT)

    # An update may stop a switch, by taking a name that it needs.
    assert tracer.returncode == 0 or (was_paused and tracer.returncode == 1)
    return was_paused


if not shutil.which("strace") or subprocess.call(["strace", "-o", os.devnull, "true"]) != 0:
    write(os.environ["SKIP_FILE"], "strace can't be run here")
    sys.exit()

write("game/cfg/server", "plain")
write("mods/A/cfg/server", "a")
write("list", "A")
run(NFS, DEPLOY)
assert interrupt(NFS, RESTORE, "linkat", 1, lambda: update("cfg/server"))
assert Path("game/cfg/server").read_text() == "updated cfg/server"
