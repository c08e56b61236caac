#!/usr/bin/env python3
# What the tool prints mustn't undo its work, wherever that's sent.
import itertools
import os
import subprocess

from harness import CUTOFF, run

os.mkdir("release", 0o700)
with open("release/MANIFEST", "w") as manifest:
    ended = run("release", stdout=manifest)
assert ended.returncode == 2, ended
assert ended.stderr == "normalize-tree: MANIFEST: the run's own output can't go into the tree\n"
assert os.stat("release").st_mode & 0o777 == 0o700


def details(tree):
    found = {name: os.lstat(f"{tree}/{name}") for name in [".", *os.listdir(tree)]}
    return {name: (now.st_mode, now.st_mtime, now.st_size) for name, now in found.items()}


# Each command makes `out`, where the output will go. Those in INSIDE make it a name of tree/out.
INSIDE = [
    "touch tree/out; ln -s tree/out out",
    "touch -d @5 tree/out; ln tree/out out",
    "touch tree/out; ln tree/out out",
    "mkfifo tree/out; ln -s tree/out out",
]
OUTSIDE = ["touch out", "touch out; ln -s ../out tree/out", "mkfifo out", "ln -s /dev/null out"]

for number, (setup, stream) in enumerate(itertools.product(INSIDE + OUTSIDE, ["stderr", "stdout"])):
    tree = f"{number}/tree"
    os.makedirs(tree, 0o700)
    os.symlink("gone", f"{tree}/warned_about")
    subprocess.run(setup, shell=True, cwd=str(number), check=True)
    before = details(tree)
    with open(f"{number}/out", "r+b", buffering=0) as out:
        ended = run(tree, **{stream: out})
    after = details(tree)

    # A run that says it's done has left nothing late, and no contents changed.
    if ended.returncode == 0:
        for name, (_, modified, size) in after.items():
            assert modified <= CUTOFF and size == before[name][2], (setup, stream, name)
    else:
        assert ended.returncode == 2 and setup in INSIDE, (setup, stream, ended)
        assert all(after[name] == before[name] for name in before if name != "out"), (setup, stream)
