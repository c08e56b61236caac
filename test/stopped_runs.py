#!/usr/bin/env python3
# Runs the tool with no privileges on random trees, in which any entry may be another user's, or of
# a group that this user isn't in. Wherever a run stops, it mustn't have done what can't be undone.
import collections
import os
import random
import stat

from harness import (
    EARLY, IS_ROOT, LATE, OTHER_USER, drop_privileges, run, skip, skip_unless_privileges_can_be_dropped,
)

MODES = {
    "folder": [0o755, 0o775, 0o777, 0o555, 0o1777, 0o2555, 0o2775, 0o3777],
    "file": [0o644, 0o444, 0o755, 0o2755, 0o2555],
}


def build(place, noise):
    """Returns the tree's paths, and the kind and ruled mode of each folder and file."""
    os.makedirs(f"{place}/store")
    paths, ruled = [], {}
    for folder in [".", "d", "d/e"]:
        os.makedirs(f"{place}/tree/{folder}", exist_ok=True)
        file, link = (os.path.normpath(f"{folder}/{name}") for name in ["file", "link"])
        os.mknod(f"{place}/tree/{file}")
        os.symlink(noise.choice(["file", "./file"]), f"{place}/tree/{link}")
        if noise.random() < 0.3:
            os.link(f"{place}/tree/{file}", f"{place}/store/{len(paths)}")
        paths += [folder, file, link]
        ruled.update({folder: "folder", file: "file"})
    if noise.random() < 0.2:
        os.mkdir(f"{place}/tree/.normalize-tree-staging")

    for path in paths:
        at = f"{place}/tree/{path}"
        os.lchown(at, OTHER_USER if noise.random() < 0.15 else 0, noise.choice([0, 0, OTHER_USER]))
        time = noise.choice([EARLY, EARLY, LATE])
        os.utime(at, (time, time), follow_symlinks=False)
        if path in ruled:
            had, other = noise.choices(MODES[ruled[path]], k=2)
            os.chmod(at, had)
            ruled[path] = ruled[path], noise.choice([had, had, other])
    return paths, ruled


def look(top, paths):
    found = {path: os.lstat(f"{top}/{path}") for path in paths}
    return found, {path: os.readlink(f"{top}/{path}") for path in paths if path.endswith("link")}


def check(place, noise):
    top = f"{place}/tree"
    paths, ruled = build(place, noise)
    old, old_targets = look(top, paths)
    rules = "".join(f"{kind}\t{mode:04o}\t{path}\n" for path, (kind, mode) in ruled.items())
    ended = run(top, "--rules", "-", input=rules, preexec_fn=drop_privileges)
    new, new_targets = look(top, paths)

    for path in paths:
        assert new[path].st_mtime_ns <= old[path].st_mtime_ns, (place, path, "got later", ended)
    for path, (_, mode) in ruled.items():
        lost = old[path].st_mode & mode & ~new[path].st_mode
        assert not lost & stat.S_ISGID, (place, path, "lost its set-group-ID bit", ended)

    rewritten = [
        f"target\t{path}\t{old_targets[path]}\t{target}"
        for path, target in sorted(new_targets.items())
        if target != old_targets[path]
    ]
    listed = [line for line in ended.stdout.splitlines() if line.startswith("target\t")]
    assert listed == rewritten, (place, ended)
    return ended.returncode


if not IS_ROOT:
    skip("it takes root to make another user's files")
skip_unless_privileges_can_be_dropped()

seeds = range(int(os.environ.get("SEEDS", 300)))
exit_codes = collections.Counter(check(str(seed), random.Random(seed)) for seed in seeds)
assert sorted(exit_codes) == [0, 1], exit_codes
