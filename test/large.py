#!/usr/bin/env python3
# Runs a wide tree whose files are all shared, a hundred rules on 100,000 entries, and a tree that's
# deeper than a path can be long.
import os
import subprocess

from harness import CUTOFF, report_of, run


def normalize(tree, lines="", option="--pairs", *others):
    ended = run(tree, option, "-", *others, input=lines)
    return report_of(ended).changes, ended.stderr


pairs = ""
for folder in range(20):
    os.makedirs(f"store/{folder}")
    for number in range(500):
        name = f"{folder}/{number}"
        open(f"store/{name}.py", "w").close()
        open(f"store/{name}.pyc", "w").close()
        os.symlink(os.path.abspath(f"wide/{name}.py"), f"store/{name}.link")
        pairs += f"{name}.py\t{name}.pyc\n"
subprocess.run(["cp", "-al", "store", "wide"], check=True)

changes, _ = normalize("wide", pairs)
assert sum(line.startswith("copied\t") for line in changes) == 20_000
assert sum(line.startswith("target\t") for line in changes) == 10_000
assert os.stat("wide/7/7.py").st_mtime == CUTOFF - 1 and os.stat("store/7/7.py").st_mtime > CUTOFF
assert normalize("wide", pairs, "--pairs", "--digests") == ([], "")
assert normalize("wide", pairs) == ([], "")

for folder in range(50):
    os.makedirs(f"ruled/usr/lib/{folder}/cache")
    for number in range(1000):
        os.mknod(f"ruled/usr/lib/{folder}/{number}.py")
        os.mknod(f"ruled/usr/lib/{folder}/cache/{number}.pyc")
rules = "".join(f"file\t440\t**/{n}/**/*.pyc\npair\t**/{n}/*.py\t**/{n}/cache/*.pyc\n" for n in range(50))

changes, _ = normalize("ruled", rules, "--rules")
assert sum(line.endswith(".pyc\t0600\t0440") for line in changes) == 50_000
assert sum(line.startswith("modified") and line.endswith(":19Z") for line in changes) == 50_000
assert normalize("ruled", rules, "--rules") == ([], "")

# From 1,500 levels down, the relative spelling of the top is too long for a link to hold.
top = os.path.abspath("deep")
os.mkdir(top)
os.chdir(top)
try:
    for _ in range(1500):
        os.mkdir("down", 0o700)
        os.chdir("down")
    os.symlink(top, "far")
    os.symlink("./far", "near")

    _, warnings = normalize(top)
    assert os.readlink("near") == "far" and os.readlink("far") == top
    assert "far: this link would be too long" in warnings
    assert os.stat(".").st_mode & 0o777 == 0o755 and os.stat(".").st_mtime == CUTOFF

    os.mknod("file")
    normalize(top, "", "--pairs", "--digests")
finally:
    subprocess.run(["rm", "-rf", top], check=True)  # Not every tool can remove so deep a tree.
