#!/usr/bin/env python3
# Normalizes random trees on the real disk, and lets the kernel judge each rule. Every tree is built
# twice, in different places and with different times, umasks and link spellings. One more tree for
# each seed gets random rules, which regular expressions judge. One of each tree's two runs has
# --digests, which hashlib judges.
import collections
import hashlib
import itertools
import os
import random
import re
import shlex
import stat
import time

from harness import CUTOFF, report_of, run_in_shell

SECOND = 10**9
NOT_UTF8 = os.fsdecode(b"\xff")
NAMES = ["a", "b", "c", "d e", "é", NOT_UTF8]
KINDS = ["folder", "file", "link"] * 4 + ["hard link"] * 3 + ["pipe", "socket"]
KIND_NAMES = {
    stat.S_IFDIR: "folder",
    stat.S_IFREG: "file",
    stat.S_IFLNK: "link",
    stat.S_IFIFO: "pipe",
    stat.S_IFSOCK: "socket",
}

# Every way to give the tool its pairs.
WAYS = ["--pair", "--pairs FILE", "--pairs <(cat FILE)"]
WAYS_BY_STDIN = [
    f"--pairs {name} < {source}" for name in ["-", "/dev/stdin"] for source in ["FILE", "<(cat FILE)"]
]

# Beside the tree, with a name that begins like the tree's. All of it would change if it were inside.
NEIGHBOR = ["tree2", "tree2/folder", "tree2/folder/file", "tree2/folder/link"]


def parent_of(path):
    return os.path.dirname(path) or "."


def build_neighbor(place):
    os.makedirs(f"{place}/tree2/folder", 0o700)
    with open(f"{place}/tree2/folder/file", "w"):
        os.chmod(f"{place}/tree2/folder/file", 0o600)
    os.symlink(".//file", f"{place}/tree2/folder/link")


def build(place, shape, noise, is_twin):
    """`shape` decides the real contents, and `noise` what may differ between two builds."""
    top = os.path.abspath(f"{place}/tree")
    os.makedirs(f"{place}/store")
    os.mkdir(top)
    os.symlink("tree", f"{place}/alias")
    build_neighbor(place)
    prefixes = [top, os.path.abspath(f"{place}/alias")]
    umask = noise.choice([0, 0o022, 0o077])
    folders, files, links, paths = ["."], [], [], ["."]
    for number in range(25):
        folder = shape.choice(folders)
        path = os.path.normpath(f"{folder}/{shape.choice(NAMES)}")
        if path in paths:
            continue
        at = f"{top}/{path}"
        kind = shape.choice(KINDS)
        out = "../" * (path.count("/") + 1)
        # A second name in another folder would make a link's spelling a real difference.
        linkable = files + [link for link in links if not is_twin or parent_of(link) == folder]
        if kind == "folder":
            os.mkdir(at)
            os.chmod(at, 0o777 & ~umask)
            folders.append(path)
        elif kind == "hard link" and linkable:
            os.link(f"{top}/{shape.choice(linkable)}", at, follow_symlinks=False)
        elif kind == "link" and shape.random() < 0.2:
            os.symlink(f"./{out}{shape.choice(NEIGHBOR)}", at)
        elif kind == "link" and is_twin:
            entry = shape.choice(paths)
            relative = os.path.relpath(f"{top}/{entry}", f"{top}/{folder}")
            spellings = [relative, f".//{relative}", f"{out}tree/{entry}"]
            os.symlink(noise.choice(spellings + [f"{prefix}/{entry}" for prefix in prefixes]), at)
        elif kind == "link":
            words = shape.choices(paths + ["..", "..", ".", "../alias"], k=shape.randint(1, 3))
            start = shape.choice(["", f"{shape.choice(prefixes)}/"])
            os.symlink(start + "/".join(words) + shape.choice(["", "", "/"]), at)
        else:
            if kind in ["pipe", "socket"]:
                os.mknod(at, stat.S_IFIFO if kind == "pipe" else stat.S_IFSOCK)
            else:
                with open(at, "wb") as file:
                    file.write(os.fsencode(path))
            os.chmod(at, shape.choice([0o666, 0o777, 0o444, 0o4777]) & ~umask)
            files.append(path)
        if kind == "link":
            links.append(path)
        # test/copies.py has a shared socket, which is refused.
        if kind in ["file", "link", "pipe"] and noise.random() < 0.4:
            os.link(at, f"{place}/store/{number}", follow_symlinks=False)
        paths.append(path)

    entries = [path for path in paths if path in folders + files]
    pairs = [pair for pair in itertools.combinations(entries, 2) if shape.random() < 0.2]
    return top, paths, pairs


def declare(top, paths, pairs, noise):
    """Lists the pairs in any order, and by any path that the kernel follows to the same file."""
    ways = {}
    for path in paths:
        if reach(f"{top}/{path}"):
            spellings = [path, f"./{path}", f"{top}/{path}"]
            ways.setdefault(os.stat(f"{top}/{path}").st_ino, []).extend(spellings)

    def any_way_to(path):
        return noise.choice(ways[os.stat(f"{top}/{path}").st_ino])

    lines = [f"{any_way_to(source)}\t{any_way_to(generated)}\n" for source, generated in pairs]
    noise.shuffle(lines)
    return [os.fsencode(line) for line in lines]


def names_in(path):
    return [] if path == "." else path.split("/")


def blur(path, noise):
    """Returns a pattern that matches `path`, with at most one * and one **."""
    names = names_in(path)
    if names and noise.random() < 0.7:
        at = noise.randrange(len(names))
        start, end = sorted(noise.randint(0, len(names[at])) for _ in range(2))
        names[at] = noise.choice(["*", f"{names[at][:start]}*{names[at][end:]}"])
    if noise.random() < 0.6:
        start, end = sorted(noise.randint(0, len(names)) for _ in range(2))
        names[start:end] = ["**"]
    return "/".join(names) or "."


def match(pattern, path):
    parts = [
        "(?P<names>(?:/[^/]+)*)" if name == "**" else "/" + name.replace("*", "(?P<star>[^/]*)")
        for name in names_in(pattern)
    ]
    return re.fullmatch("".join(parts), "".join(f"/{name}" for name in names_in(path)))


def pairs_by_rule(source, generated, found):
    files = [path for path in found if stat.S_ISREG(found[path].st_mode)]
    return [
        (path, other)
        for path, other in itertools.product(files, repeat=2)
        if (wildcards := match(source, path))
        and (filled := match(generated, other))
        and wildcards.groupdict() == filled.groupdict()
        and found[path].st_ino != found[other].st_ino
    ]


def make_rules(found, noise):
    """Returns the rules' lines, the mode that each ruled path is to get, and the pairs they find."""
    lines, modes, pairs = [], {}, []
    kinds = {path: KIND_NAMES[stat.S_IFMT(found[path].st_mode)] for path in found}
    files = [path for path in found if kinds[path] == "file"]

    def add_mode(kind, mode, pattern):
        lines.append(f"{kind}\t{mode:03o}\t{pattern}\n")
        modes.update({path: mode for path in found if kinds[path] == kind and match(pattern, path)})

    for path in noise.choices([path for path in found if kinds[path] in ["file", "folder"]], k=5):
        readable = 0o400 if kinds[path] == "file" else 0o500
        mode = noise.choice([stat.S_IMODE(found[path].st_mode), noise.randrange(0o10000)])
        add_mode(kinds[path], mode | readable, blur(path, noise))

    # Hard links have to get one mode, and the pairs mustn't form a circle.
    for path in files:
        if path in modes and any(modes.get(name) != modes[path] for name in names_of(found, path)):
            for name in names_of(found, path):
                add_mode("file", modes[path], name)
    inodes = [details.st_ino for details in found.values()]
    for path, other in itertools.product(files, repeat=2):
        source, generated = blur(path, noise), blur(other, noise)
        new = pairs_by_rule(source, generated, found)
        if new and all(inodes.index(found[a].st_ino) < inodes.index(found[b].st_ino) for a, b in new):
            lines.append(f"pair\t{source}\t{generated}\n")
            pairs += new

    spelling = noise.choice([NOT_UTF8, "\\xff"])
    return [os.fsencode(line.replace(NOT_UTF8, spelling)) for line in lines], modes, pairs


def set_times(top, paths, noise, is_twin):
    """Twins have only late modification times, which never go back from one path to the next."""

    def near_cutoff():
        return CUTOFF * SECOND + noise.randint(-4, 4) * SECOND // 2

    late, done = CUTOFF * SECOND + 1, set()
    for path in paths:
        inode = os.lstat(f"{top}/{path}").st_ino
        if inode in done:
            continue
        done.add(inode)
        late += noise.choice([0, 1, SECOND])
        modified = late if is_twin else near_cutoff()
        os.utime(f"{top}/{path}", ns=(near_cutoff(), modified), follow_symlinks=False)


def hand_over(lines, way, name):
    """Returns words for bash that give the tool these pairs, and keeps them in the file `name`."""
    with open(name, "wb") as file:
        file.writelines(lines)
    if way != "--pair":
        return way.replace("FILE", name)
    pairs = [os.fsdecode(line).rstrip("\n").split("\t") for line in lines]
    return " ".join(shlex.join(["--pair", *pair]) for pair in pairs)


def normalize(top, declared, rules, noise, digests):
    """Unless `digests` is None, it asks for them, and moves them there from the inventory."""
    command = "normalize"
    if digests is not None:
        command += " --digests"
    # The pairs are dealt out among several ways, and any but standard input can be used again.
    ways = noise.sample(WAYS * 2 + [noise.choice(WAYS_BY_STDIN)], noise.randint(1, 5))
    for number, way in enumerate(ways):
        command += " " + hand_over(declared[number :: len(ways)], way, f"list{number}")
    if rules:
        cut = noise.randrange(len(rules))
        command += " " + hand_over(rules[:cut], "--rules FILE", "rules0")
        command += " " + hand_over(rules[cut:], "--rules <(cat FILE)", "rules1")
    ended = run_in_shell(command, top)
    ended.stdout = ended.stdout.replace("\\xff", NOT_UTF8)
    inventory, changes = report_of(ended)
    lines = [line.split("\t") for line in inventory]
    if digests is not None:
        for fields in lines:
            digest = fields.pop(4)
            digests[fields[4]] = digest
    return ["\t".join(fields) for fields in lines], changes


def reach(path, flags=0):
    """Returns the real path of what the kernel reaches, or None."""
    try:
        descriptor = os.open(path, os.O_PATH | flags)
    except OSError:
        return None
    real = os.readlink(f"/proc/self/fd/{descriptor}")
    os.close(descriptor)
    return real


# `entry` is what the target names, which may be another link, and `end` is where they all lead.
Link = collections.namedtuple("Link", ["target", "entry", "end"])


def links_of(top, paths):
    links = {}
    for path in paths:
        if os.path.islink(f"{top}/{path}"):
            target = os.readlink(f"{top}/{path}")
            entry = reach(os.path.join(top, parent_of(path), target), os.O_NOFOLLOW)
            links[path] = Link(target, entry, reach(f"{top}/{path}"))
    return links


def names_outside(place):
    store = [f"store/{name}" for name in sorted(os.listdir(f"{place}/store"))]
    return sorted(os.listdir(place)) + store + NEIGHBOR + ["."]


def details_outside(place, names):
    """Uses lstat alone, since reading a file, a folder or a link would move its access time."""
    details = {}
    for name in names:
        found = os.lstat(f"{place}/{name}")
        details[name] = [found.st_ino, found.st_mode, found.st_size, found.st_mtime_ns]
        # Whoever follows a link moves its access time, and links in the tree lead through these.
        if name not in ["alias", "tree2/folder/link"]:
            details[name].append(found.st_atime_ns)
        # A shared file's change time moves when it loses a name.
        if not name.startswith("store/"):
            details[name].append(found.st_ctime_ns)
    del details["tree"]
    return details


def names_of(found, path):
    return [other for other in found if found[other].st_ino == found[path].st_ino]


def standard_mode(mode):
    if stat.S_ISLNK(mode):
        return 0o777
    return 0o755 if stat.S_ISDIR(mode) or (stat.S_ISREG(mode) and mode & 0o111) else 0o644


def time_text(nanos):
    whole = time.strftime("%Y-%m-%dT%H:%M:%S", time.gmtime(nanos // SECOND))
    return f"{whole}.{nanos % SECOND:09}".rstrip("0").rstrip(".") + "Z"


def mode_text(found):
    return f"{stat.S_IMODE(found.st_mode):04o}"


def inventory_of(found, links):
    lines = []
    for path in sorted(found):
        now, first_name = found[path], min(names_of(found, path))
        kind = KIND_NAMES[stat.S_IFMT(now.st_mode)]
        mode = "-" if kind == "link" else mode_text(now)
        size = now.st_size if kind == "file" else "-"
        line = f"{kind}\t{mode}\t{time_text(now.st_mtime_ns)}\t{size}\t{path}"
        if kind == "link":
            line += f"\t-> {links[path].target}"
        elif path != first_name:
            line += f"\t= {first_name}"
        lines.append(line)
    return lines


def digest_at(path):
    if not stat.S_ISREG(os.lstat(path).st_mode):
        return "-"
    with open(path, "rb") as file:
        return hashlib.sha256(file.read()).hexdigest()


def changes_between(old, new, old_links, new_links):
    lines = []
    for path in sorted(old):
        was, now = old[path], new[path]
        if path in old_links and new_links[path].target != old_links[path].target:
            lines.append(f"target\t{path}\t{old_links[path].target}\t{new_links[path].target}")
        elif now.st_ino != was.st_ino:
            lines.append(f"copied\t{path}")
        for what, before, after in [
            ("mode", mode_text(was), mode_text(now)),
            ("modified", time_text(was.st_mtime_ns), time_text(now.st_mtime_ns)),
            ("accessed", time_text(was.st_atime_ns), time_text(now.st_atime_ns)),
        ]:
            if before != after:
                lines.append(f"{what}\t{path}\t{before}\t{after}")
    return lines


def check_links(top, old_links, new_links):
    for path, now in new_links.items():
        was = old_links[path]
        assert (now.entry, now.end) == (was.entry, was.end), path
        if was.entry and f"{was.entry}/".startswith(f"{top}/"):
            assert now.target == os.path.relpath(was.entry, f"{top}/{parent_of(path)}"), path
        else:
            assert now.target == was.target, path


def check_entries(top, old, new, pairs, modes):
    paired = {old[path].st_ino for pair in pairs for path in pair}
    for path, now in new.items():
        was = old[path]
        clamped = min(was.st_mtime_ns, CUTOFF * SECOND)
        assert now.st_mtime_ns <= clamped, path
        assert now.st_mtime_ns == clamped or was.st_ino in paired, path
        assert now.st_atime_ns == min(was.st_atime_ns, CUTOFF * SECOND), path
        assert stat.S_IFMT(now.st_mode) == stat.S_IFMT(was.st_mode), path
        assert stat.S_IMODE(now.st_mode) == modes.get(path, standard_mode(was.st_mode)), path
        assert stat.S_ISLNK(now.st_mode) or names_of(new, path) == names_of(old, path), path
        if stat.S_ISREG(now.st_mode):
            with open(f"{top}/{path}", "rb") as file:
                assert os.fsdecode(file.read()) in names_of(old, path), path

    for source, generated in pairs:
        gap_before = old[generated].st_mtime_ns - old[source].st_mtime_ns
        gap = new[generated].st_mtime_ns - new[source].st_mtime_ns
        assert gap * gap_before > 0 or (gap_before == 0 and gap >= 0), (source, generated)


def check(place, shape, noise, is_twin, has_rules=False):
    top, paths, pairs = build(place, shape, noise, is_twin)
    old_links, outside = links_of(top, paths), names_outside(place)
    declared = declare(top, paths, pairs, noise)
    set_times(place, outside, noise, is_twin)
    set_times(top, paths, noise, is_twin)
    old_outside = details_outside(place, outside)
    old = {path: os.lstat(f"{top}/{path}") for path in paths}
    rules, modes, ruled_pairs = make_rules(old, noise) if has_rules else ([], {}, [])

    digests = {}
    first, second = noise.sample([digests, None], 2)
    inventory, listed = normalize(top, declared, rules, noise, first)
    new = {path: os.lstat(f"{top}/{path}") for path in paths}
    assert normalize(top, declared, rules, noise, second) == (inventory, []), "a second run did something"
    for path in paths:
        assert os.lstat(f"{top}/{path}").st_atime_ns == new[path].st_atime_ns, path
    for name, details in details_outside(place, outside).items():
        assert details == old_outside[name], f"{name} is outside, and was altered"
    assert names_outside(place) == outside

    new_links = links_of(top, paths)
    check_links(top, old_links, new_links)
    check_entries(top, old, new, pairs + ruled_pairs, modes)
    assert inventory == inventory_of(new, new_links)
    assert digests == {path: digest_at(f"{top}/{path}") for path in paths}
    assert listed == changes_between(old, new, old_links, new_links)
    for path in modes:
        os.chmod(f"{top}/{path}", 0o700)  # so that the tree can be removed
    return inventory


for seed in range(int(os.environ.get("SEEDS", 60))):
    print("seed", seed)
    check(f"{seed}/wild", random.Random(seed), random.Random(f"wild {seed}"), False)
    check(f"{seed}/ruled", random.Random(seed), random.Random(f"ruled {seed}"), False, True)
    first = check(f"{seed}/one", random.Random(seed), random.Random(f"one {seed}"), True)
    second = check(f"{seed}/{NOT_UTF8}/other", random.Random(seed), random.Random(f"other {seed}"), True)
    assert first == second, "two builds have different inventories"
