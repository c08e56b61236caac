#!/usr/bin/env python3
# Normalizes random trees on the real disk, and lets the kernel judge each rule. Every tree is built
# twice, in different places and with different times, umasks and link spellings.
import os
import random
import stat
import subprocess

CUTOFF = 1_700_000_000
SECOND = 10**9
NAMES = ["a", "b", "c", "d e", "é"]
KINDS = ["folder", "file", "link"] * 4 + ["hard link"] * 3 + ["pipe", "socket"]

# Beside the tree, with a name that begins like the tree's. All of it would change if it were inside.
NEIGHBOR = ["tree2", "tree2/folder", "tree2/folder/file", "tree2/folder/link"]


def parent_of(path):
    return os.path.dirname(path) or "."


def build_neighbor(place):
    os.makedirs(f"{place}/tree2/folder", 0o700)
    with open(f"{place}/tree2/folder/file", "w"):
        os.chmod(f"{place}/tree2/folder/file", 0o600)
    os.symlink(".//file", f"{place}/tree2/folder/link")


def build(place, shape, noise, is_twin):
    """`shape` decides the real contents, and `noise` what may differ between two builds."""
    top = os.path.abspath(f"{place}/tree")
    os.makedirs(f"{place}/store")
    os.mkdir(top)
    os.symlink("tree", f"{place}/alias")
    build_neighbor(place)
    prefixes = [top, os.path.abspath(f"{place}/alias")]
    umask = noise.choice([0, 0o022, 0o077])
    folders, files, links, paths = ["."], [], [], ["."]
    for number in range(25):
        folder = shape.choice(folders)
        path = os.path.normpath(f"{folder}/{shape.choice(NAMES)}")
        if path in paths:
            continue
        at = f"{top}/{path}"
        kind = shape.choice(KINDS)
        out = "../" * (path.count("/") + 1)
        # A second name in another folder would make a link's spelling a real difference.
        linkable = files + [link for link in links if not is_twin or parent_of(link) == folder]
        if kind == "folder":
            os.mkdir(at)
            os.chmod(at, 0o777 & ~umask)
            folders.append(path)
        elif kind == "hard link" and linkable:
            os.link(f"{top}/{shape.choice(linkable)}", at, follow_symlinks=False)
        elif kind == "link" and shape.random() < 0.2:
            os.symlink(f"./{out}{shape.choice(NEIGHBOR)}", at)
        elif kind == "link" and is_twin:
            entry = shape.choice(paths)
            relative = os.path.relpath(f"{top}/{entry}", f"{top}/{folder}")
            spellings = [relative, f".//{relative}", f"{out}tree/{entry}"]
            os.symlink(noise.choice(spellings + [f"{prefix}/{entry}" for prefix in prefixes]), at)
        elif kind == "link":
            words = shape.choices(paths + ["..", "..", ".", "../alias"], k=shape.randint(1, 3))
            start = shape.choice(["", f"{shape.choice(prefixes)}/"])
            os.symlink(start + "/".join(words) + shape.choice(["", "", "/"]), at)
        else:
            if kind in ["pipe", "socket"]:
                os.mknod(at, stat.S_IFIFO if kind == "pipe" else stat.S_IFSOCK)
            else:
                with open(at, "w") as file:
                    file.write(path)
            os.chmod(at, shape.choice([0o666, 0o777, 0o444, 0o4777]) & ~umask)
            files.append(path)
        if kind == "link":
            links.append(path)
        # test/copies.py has a shared socket, which is refused.
        if kind in ["file", "link", "pipe"] and noise.random() < 0.4:
            os.link(at, f"{place}/store/{number}", follow_symlinks=False)
        paths.append(path)

    pairs = [(a, b) for at, a in enumerate(files) for b in files[at + 1 :] if shape.random() < 0.4]
    return top, paths, pairs


def set_times(top, paths, noise, is_twin):
    """Twins have only late modification times, which never go back from one path to the next."""

    def near_cutoff():
        return CUTOFF * SECOND + noise.randint(-4, 4) * SECOND // 2

    late, done = CUTOFF * SECOND + 1, set()
    for path in paths:
        inode = os.lstat(f"{top}/{path}").st_ino
        if inode in done:
            continue
        done.add(inode)
        late += noise.choice([0, 1, SECOND])
        modified = late if is_twin else near_cutoff()
        os.utime(f"{top}/{path}", ns=(near_cutoff(), modified), follow_symlinks=False)


def normalize(top, pairs):
    ended = subprocess.run(
        [os.environ["PROGRAM"], top, "--cutoff", str(CUTOFF), "--pairs", "-"],
        input="".join(f"{source}\t{generated}\n" for source, generated in pairs),
        capture_output=True,
        encoding="utf-8",
    )
    assert ended.returncode == 0, ended.stderr
    inventory, changes = ended.stdout.split("\nChanges\n")
    return inventory, {tuple(line.split("\t")[:2]) for line in changes.splitlines()}


def reach(path):
    """Returns the real path of what the kernel reaches, or None."""
    try:
        descriptor = os.open(path, os.O_PATH)
    except OSError:
        return None
    real = os.readlink(f"/proc/self/fd/{descriptor}")
    os.close(descriptor)
    return real


def links_of(top, paths):
    links = [path for path in paths if os.path.islink(f"{top}/{path}")]
    return {path: (os.readlink(f"{top}/{path}"), reach(f"{top}/{path}")) for path in links}


def names_outside(place):
    store = [f"store/{name}" for name in sorted(os.listdir(f"{place}/store"))]
    return sorted(os.listdir(place)) + store + NEIGHBOR + ["."]


def details_outside(place, names):
    """Uses lstat alone, since reading a file, a folder or a link would move its access time."""
    details = {}
    for name in names:
        found = os.lstat(f"{place}/{name}")
        details[name] = [found.st_ino, found.st_mode, found.st_size, found.st_mtime_ns]
        # Whoever follows a link moves its access time, and links in the tree lead through these.
        if name not in ["alias", "tree2/folder/link"]:
            details[name].append(found.st_atime_ns)
        # A shared file's change time moves when it loses a name.
        if not name.startswith("store/"):
            details[name].append(found.st_ctime_ns)
    del details["tree"]
    return details


def names_of(found, path):
    return [other for other in found if found[other].st_ino == found[path].st_ino]


def standard_mode(mode):
    if stat.S_ISLNK(mode):
        return 0o777
    return 0o755 if stat.S_ISDIR(mode) or (stat.S_ISREG(mode) and mode & 0o111) else 0o644


def check(place, shape, noise, is_twin):
    top, paths, pairs = build(place, shape, noise, is_twin)
    old_links, outside = links_of(top, paths), names_outside(place)
    set_times(place, outside, noise, is_twin)
    set_times(top, paths, noise, is_twin)
    old_outside = details_outside(place, outside)
    old = {path: os.lstat(f"{top}/{path}") for path in paths}

    inventory, listed = normalize(top, pairs)
    new = {path: os.lstat(f"{top}/{path}") for path in paths}
    assert normalize(top, pairs) == (inventory, set()), "a second run did something"
    for name, details in details_outside(place, outside).items():
        assert details == old_outside[name], f"{name} is outside, and was altered"
    assert names_outside(place) == outside

    new_links = links_of(top, paths)
    for path, (target, reached) in new_links.items():
        assert reached == old_links[path][1], path
        assert target == old_links[path][0] or target == os.path.normpath(target), path
        assert target == old_links[path][0] or not os.path.isabs(target), path

    for path in paths:
        if not stat.S_ISLNK(old[path].st_mode):
            assert names_of(new, path) == names_of(old, path), path

    altered = set()
    for path in paths:
        was, now = old[path], new[path]
        assert now.st_mtime_ns <= min(was.st_mtime_ns, CUTOFF * SECOND), path
        assert now.st_atime_ns == min(was.st_atime_ns, CUTOFF * SECOND), path
        assert stat.S_IFMT(now.st_mode) == stat.S_IFMT(was.st_mode), path
        assert stat.S_IMODE(now.st_mode) == standard_mode(was.st_mode), path
        if stat.S_ISREG(now.st_mode):
            with open(f"{top}/{path}") as file:
                assert new[file.read()].st_ino == now.st_ino, path
        is_rewritten = path in new_links and new_links[path] != old_links[path]
        differences = {
            "mode": now.st_mode != was.st_mode,
            "modified": now.st_mtime_ns != was.st_mtime_ns,
            "accessed": now.st_atime_ns != was.st_atime_ns,
            "target": is_rewritten,
            "copied": now.st_ino != was.st_ino and not is_rewritten,
        }
        altered |= {(what, path) for what, differs in differences.items() if differs}
    assert listed == altered, listed ^ altered

    for source, generated in pairs:
        gap_before = old[generated].st_mtime_ns - old[source].st_mtime_ns
        gap = new[generated].st_mtime_ns - new[source].st_mtime_ns
        assert gap * gap_before > 0 or (gap_before == 0 and gap >= 0), (source, generated)

    shown = [line.split("\t")[4] for line in inventory.splitlines()[1:]]
    assert shown == sorted(paths)
    return inventory


for seed in range(int(os.environ.get("SEEDS", 60))):
    print("seed", seed)
    check(f"{seed}/wild", random.Random(seed), random.Random(f"wild {seed}"), False)
    first = check(f"{seed}/one", random.Random(seed), random.Random(f"one {seed}"), True)
    second = check(f"{seed}/an/other", random.Random(seed), random.Random(f"other {seed}"), True)
    assert first == second, "two builds have different inventories"
