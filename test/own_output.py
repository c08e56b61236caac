#!/usr/bin/env python3
# What the tool prints mustn't undo its work, wherever that's sent.
import os
import subprocess

CUTOFF = 1_700_000_000


def run(tree, **streams):
    command = [os.environ["PROGRAM"], tree, "--cutoff", str(CUTOFF)]
    streams = {"stdout": subprocess.PIPE, "stderr": subprocess.PIPE, **streams}
    return subprocess.run(command, text=True, **streams)


os.mkdir("release", 0o700)
with open("release/MANIFEST", "w") as manifest:
    ended = run("release", stdout=manifest)
assert ended.returncode == 2, ended
assert ended.stderr == "normalize-tree: MANIFEST: the run's own output can't go into the tree\n"
assert os.stat("release").st_mode & 0o777 == 0o700
