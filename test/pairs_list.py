#!/usr/bin/env python3
# Tests what only a real disk shows of reading a list of pairs or rules: redirection, and access times.
import itertools
import os
import subprocess

from harness import CUTOFF, LATE, report_of, run, run_in_shell

# The list may be a file in the tree. Reading it mustn't leave its access time any later.
for tree, operand in [("named", "named/pairs"), ("redirected", "-")]:
    os.mkdir(tree)
    for name, text in [("a", ""), ("b", ""), ("pairs", "a\tb\n")]:
        with open(f"{tree}/{name}", "w") as file:
            file.write(text)
        os.chmod(f"{tree}/{name}", 0o644)
        os.utime(f"{tree}/{name}", (5, 5))
    os.chmod(tree, 0o755)
    os.utime(tree, (5, 5))

    with open(f"{tree}/pairs") as file:
        ended = run(tree, "--pairs", operand, stdin=file)
    assert report_of(ended).changes == [], ended
    assert os.stat(f"{tree}/pairs").st_atime == 5, tree

# A list that's redirected from a file counts as much as one that's piped.
os.mkdir("late")
for name, time in [("source", LATE), ("cache", LATE + 100)]:
    open(f"late/{name}", "w").close()
    os.utime(f"late/{name}", (time, time))
with open("list", "w") as file:
    file.write("source\tcache\n")
with open("list") as file:
    report_of(run("late", "--pairs", "-", stdin=file))
assert [os.stat(f"late/{name}").st_mtime for name in ["source", "cache"]] == [CUTOFF - 1, CUTOFF]

# Opening the list also reads each link on the way to it.
subprocess.run(
    "mkdir -m 755 linked; ln -s ../empty linked/pairs; touch empty; touch -h -d @5 linked linked/*",
    shell=True,
    check=True,
)
ended = run("linked", "--pairs", "linked/pairs")
assert report_of(ended).changes == [], ended
assert os.lstat("linked/pairs").st_atime == 5

# By any one or two routes to a list, a tree that needs nothing keeps every time that it has.
TIDY = """
    umask 022; mkdir -p tree/v2; touch outside tree/v2/pairs; ln tree/v2/pairs tree/hard
    ln -s v2 tree/current; ln -s current tree/latest; ln -s v2/pairs tree/soft
    ln -s ../outside tree/out; ln -s tree/soft in; ln -s tree alias
    touch -h -d @5 tree tree/* tree/v2/*
"""
ENTRIES = [".", "v2", "v2/pairs", "hard", "current", "latest", "soft", "out"]
ROUTES = ["outside", "in", "$PWD/alias/soft", "tree/current/../out", "tree/latest/pairs", "tree/hard"]
for number, routes in enumerate(itertools.product(ROUTES, repeat=2)):
    os.mkdir(str(number))
    lists = " ".join(f'--pairs "{route}"' for route in routes)
    ended = run_in_shell(f"{TIDY} normalize {lists}", "tree", cwd=str(number))
    assert report_of(ended).changes == [], (routes, ended.stdout)
    for entry in ENTRIES:
        assert os.lstat(f"{number}/tree/{entry}").st_atime == 5, (routes, entry)

# A list of rules in the tree keeps its access time too, by any route.
for number, route in enumerate(ROUTES):
    os.mkdir(f"rules{number}")
    ended = run_in_shell(f'{TIDY} normalize --rules "{route}"', "tree", cwd=f"rules{number}")
    assert report_of(ended).changes == [], (route, ended)
    for entry in ENTRIES:
        assert os.lstat(f"rules{number}/tree/{entry}").st_atime == 5, (route, entry)

# The first option to read a pipe would leave nothing for the second, whatever it calls it.
for script, exit_code in [
    ("echo | normalize --rules - --pairs /dev/stdin", 2),
    ("echo | normalize --rules /dev/fd/0 --pairs -", 2),
    ("normalize --rules - --rules /dev/stdin < empty", 2),
    ("echo | normalize --rules - --pairs list", 0),
    ("echo | normalize --rules empty --pairs - --pairs -", 0),
    ("normalize --rules /dev/null --pairs /dev/null < /dev/null", 0),
]:
    ended = run_in_shell(script, "late")
    assert ended.returncode == exit_code, ended
    assert ("standard input" in ended.stderr) == (exit_code == 2), ended
