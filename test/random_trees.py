#!/usr/bin/env python3
# Normalizes random trees on the real disk, and lets the kernel judge each rule. Every tree is built
# twice, in different places and with different times, umasks and link spellings.
import os
import random
import stat
import subprocess

CUTOFF = 1_700_000_000
SECOND = 10**9
NAMES = ["a", "b", "c", "d e", "é"]


def build(place, shape, noise, is_twin):
    """`shape` decides the real contents, and `noise` what may differ between two builds."""
    top = os.path.abspath(f"{place}/tree")
    os.makedirs(f"{place}/store")
    os.mkdir(top)
    os.symlink("tree", f"{place}/alias")
    prefixes = [top, os.path.abspath(f"{place}/alias")]
    umask = noise.choice([0, 0o022, 0o077])
    folders, files, paths = ["."], [], ["."]
    for number in range(25):
        folder = shape.choice(folders)
        path = os.path.normpath(f"{folder}/{shape.choice(NAMES)}")
        if path in paths:
            continue
        at = f"{top}/{path}"
        kind = shape.choice(["folder", "folder", "file", "file", "hard link", "link", "link"])
        if kind == "folder":
            os.mkdir(at)
            os.chmod(at, 0o777 & ~umask)
            folders.append(path)
        elif kind == "hard link" and files:
            os.link(f"{top}/{shape.choice(files)}", at)
        elif kind == "link" and is_twin:
            entry = shape.choice(paths)
            relative = os.path.relpath(f"{top}/{entry}", f"{top}/{folder}")
            out_and_back = "../" * (path.count("/") + 1) + f"tree/{entry}"
            spellings = [relative, f".//{relative}", out_and_back]
            os.symlink(noise.choice(spellings + [f"{prefix}/{entry}" for prefix in prefixes]), at)
        elif kind == "link":
            words = shape.choices(paths + ["..", "..", ".", "../alias"], k=shape.randint(1, 3))
            start = shape.choice(["", f"{shape.choice(prefixes)}/"])
            os.symlink(start + "/".join(words) + shape.choice(["", "", "/"]), at)
        else:
            with open(at, "w") as file:
                file.write(path)
            os.chmod(at, shape.choice([0o666, 0o777, 0o444, 0o4777]) & ~umask)
            files.append(path)
            if noise.random() < 0.4:
                os.link(at, f"{place}/store/{number}")
        paths.append(path)

    for path in paths:
        if is_twin:
            time = CUTOFF * SECOND + noise.randint(1, 100 * SECOND)
        else:
            time = CUTOFF * SECOND + noise.randint(-4, 4) * SECOND // 2
        os.utime(f"{top}/{path}", ns=(time, time), follow_symlinks=False)

    pairs = [(a, b) for at, a in enumerate(files) for b in files[at + 1 :] if shape.random() < 0.4]
    if is_twin:
        time = (CUTOFF + 200) * SECOND
        for path in files:
            time += noise.choice([0, 1, SECOND])
            os.utime(f"{top}/{path}", ns=(time, time))
    return top, paths, pairs


def normalize(top, pairs):
    ended = subprocess.run(
        [os.environ["PROGRAM"], top, "--cutoff", str(CUTOFF), "--pairs", "-"],
        input="".join(f"{source}\t{generated}\n" for source, generated in pairs),
        capture_output=True,
        encoding="utf-8",
    )
    assert ended.returncode == 0, ended.stderr
    inventory, changes = ended.stdout.split("\nChanges\n")
    return inventory, {tuple(line.split("\t")[:2]) for line in changes.splitlines()}


def reach(path):
    """Returns the real path of what the kernel reaches, or None."""
    try:
        descriptor = os.open(path, os.O_PATH)
    except OSError:
        return None
    real = os.readlink(f"/proc/self/fd/{descriptor}")
    os.close(descriptor)
    return real


def links_of(top, paths):
    links = [path for path in paths if os.path.islink(f"{top}/{path}")]
    return {path: (os.readlink(f"{top}/{path}"), reach(f"{top}/{path}")) for path in links}


def store_of(place):
    found = [os.lstat(entry.path) for entry in os.scandir(f"{place}/store")]
    return sorted((each.st_ino, each.st_mode, each.st_mtime_ns, each.st_size) for each in found)


def check(place, shape, noise, is_twin):
    top, paths, pairs = build(place, shape, noise, is_twin)
    old_links, old_store = links_of(top, paths), store_of(place)
    old = {path: os.lstat(f"{top}/{path}") for path in paths}

    inventory, listed = normalize(top, pairs)
    new = {path: os.lstat(f"{top}/{path}") for path in paths}
    assert normalize(top, pairs) == (inventory, set()), "a second run did something"
    assert store_of(place) == old_store, "something outside was altered"

    new_links = links_of(top, paths)
    for path, (target, reached) in new_links.items():
        assert reached == old_links[path][1], path
        assert target == old_links[path][0] or target == os.path.normpath(target), path
        assert target == old_links[path][0] or not os.path.isabs(target), path

    altered = set()
    for path in paths:
        was, now = old[path], new[path]
        assert now.st_mtime_ns <= min(was.st_mtime_ns, CUTOFF * SECOND), path
        assert now.st_atime_ns == min(was.st_atime_ns, CUTOFF * SECOND), path
        if stat.S_ISREG(now.st_mode):
            assert stat.S_IMODE(now.st_mode) == (0o755 if was.st_mode & 0o100 else 0o644), path
            with open(f"{top}/{path}") as file:
                assert new[file.read()].st_ino == now.st_ino, path
        is_rewritten = path in new_links and new_links[path] != old_links[path]
        differences = {
            "mode": now.st_mode != was.st_mode,
            "modified": now.st_mtime_ns != was.st_mtime_ns,
            "accessed": now.st_atime_ns != was.st_atime_ns,
            "target": is_rewritten,
            "copied": now.st_ino != was.st_ino and not is_rewritten,
        }
        altered |= {(what, path) for what, differs in differences.items() if differs}
    assert listed == altered, listed ^ altered

    for source, generated in pairs:
        gap_before = old[generated].st_mtime_ns - old[source].st_mtime_ns
        gap = new[generated].st_mtime_ns - new[source].st_mtime_ns
        assert gap * gap_before > 0 or (gap_before == 0 and gap >= 0), (source, generated)

    shown = [line.split("\t")[4] for line in inventory.splitlines()[1:]]
    assert shown == sorted(paths)
    return inventory


for seed in range(int(os.environ.get("SEEDS", 60))):
    print("seed", seed)
    check(f"{seed}/wild", random.Random(seed), random.Random(f"wild {seed}"), False)
    first = check(f"{seed}/one", random.Random(seed), random.Random(f"one {seed}"), True)
    second = check(f"{seed}/an/other", random.Random(seed), random.Random(f"other {seed}"), True)
    assert first == second, "two builds have different inventories"
