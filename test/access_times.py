#!/usr/bin/env python3
# Taking digests leaves no late access time, in the tree or outside it.
import fcntl
import itertools
import os
import random
import time

from harness import CUTOFF, EARLY, MEBIBYTE, finish, report_of, run_tests, start


def changes_by(tool):
    return report_of(finish(tool, timeout=120)).changes


def build(trees, sizes, dated=EARLY):
    """The trees share their files, as after `cp -al`. Returns the files' names."""
    names = [str(number) for number in range(len(sizes))]
    for tree in trees:
        os.makedirs(tree)
    for name, size in zip(names, sizes):
        with open(f"{trees[0]}/{name}", "wb") as file:
            file.truncate(size)
        os.chmod(f"{trees[0]}/{name}", 0o644)
        os.utime(f"{trees[0]}/{name}", (dated, dated))
        for tree in trees[1:]:
            os.link(f"{trees[0]}/{name}", f"{tree}/{name}")
    return names


def check_times(tree, names, changes):
    """A file keeps its own time, unless the run took that as late and listed it."""
    listed = [line.split("\t")[1] for line in changes if line.startswith("accessed\t")]
    for name in names:
        accessed = os.stat(f"{tree}/{name}").st_atime
        assert accessed == (CUTOFF if name in listed else EARLY), (tree, name, accessed)


def test_two_runs_at_once_leave_shared_files_their_times():
    for attempt in range(3):
        trees = [f"pair{attempt}/one", f"pair{attempt}/two"]
        names = build(trees, [MEBIBYTE] * 200)
        changes = [changes_by(tool) for tool in [start(tree, "--digests") for tree in trees]]
        for tree, listed in zip(trees, changes):
            check_times(tree, names, listed)


def test_a_dry_run_gives_the_next_run_nothing_to_copy():
    build(["dry/t", "dry/s"], [1], 1000)
    changes_by(start("dry/t", "--dry-run", "--digests"))
    assert os.stat("dry/s/0").st_atime == 1000
    changes_by(start("dry/t"))
    assert os.path.samefile("dry/t/0", "dry/s/0")


def check_runs_at_once(seed):
    """Each run takes digests, copies every file, or does both, and dry ones may share a tree."""
    noise = random.Random(seed)
    store, *trees = [f"{seed}/{name}" for name in ["store", "one", "two", "three"]]
    names = build([store, *trees], noise.choices([0, 1000, MEBIBYTE, 30 * MEBIBYTE], k=8))
    with open("copy", "w") as rules:
        rules.write("file\t444\t*\n")

    runs = []
    for tree in trees:
        options = noise.choice(["--digests", "--rules copy", "--digests --rules copy", "--digests -n"])
        is_dry = options.endswith("-n")
        for _ in range(2 if is_dry else 1):
            runs.append((tree, is_dry, start(tree, *options.split())))
            time.sleep(noise.choice([0, 0.01, 0.05]))

    changes = [changes_by(tool) for _, _, tool in runs]
    for (tree, is_dry, _), listed in zip(runs, changes):
        check_times(tree, names, [] if is_dry else listed)
    check_times(store, names, [])


def test_any_runs_may_read_the_same_files_at_once():
    for seed in range(int(os.environ.get("SEEDS", 12))):
        check_runs_at_once(seed)


def test_another_programs_lock_on_a_file_holds_no_run_up():
    names = build(["locked/t", "locked/s"], [1] * 4)
    files = [open(f"locked/s/{name}", "r+") for name in names]
    locks = itertools.product([fcntl.flock, fcntl.lockf], [fcntl.LOCK_SH, fcntl.LOCK_EX])
    for file, (lock, kind) in zip(files, locks):
        lock(file, kind)
    check_times("locked/t", names, changes_by(start("locked/t", "--digests")))


run_tests()
