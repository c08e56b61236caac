#!/usr/bin/env python3
# Tests what only a real disk shows of a copy: holes, attributes, owners, pipes and sockets.
import os
import resource
import socket
import struct
import subprocess

from harness import CUTOFF, IS_ROOT, run


def details(path):
    stat = os.lstat(path)
    times = stat.st_atime_ns, stat.st_mtime_ns
    return stat.st_ino, stat.st_mode, times, stat.st_uid, stat.st_gid, stat.st_size


def attributes(path):
    return {name: os.getxattr(path, name) for name in os.listxattr(path)}


os.makedirs("store")
os.makedirs("tree")
data = os.urandom(3_000_000)
with open("store/program", "wb") as file:
    file.write(data)
with open("store/image", "wb") as file:
    file.seek(100_000_000)
    file.write(b"middle")
    file.truncate(200_000_000)
os.mkfifo("store/pipe", 0o600)
os.symlink("/nowhere", "store/link")
names = os.listdir("store")

if IS_ROOT:
    for name in names:
        os.lchown(f"store/{name}", 1234, 5678)
    may_bind_low_ports = struct.pack("<5I", 0x02000001, 1 << 10, 0, 0, 0)
    os.setxattr("store/program", "security.capability", may_bind_low_ports)
os.setxattr("store/program", "user.origin", b"build 7")
os.chmod("store/program", 0o4555)

for name in names:
    os.link(f"store/{name}", f"tree/{name}", follow_symlinks=False)
before = {name: details(f"store/{name}") for name in names}

# A copy that fails halfway has read the shared file too.
os.makedirs("cramped")
os.link("store/program", "cramped/program")
ended = run(
    "cramped",
    preexec_fn=lambda: resource.setrlimit(resource.RLIMIT_FSIZE, (1_000_000, 1_000_000)),
    restore_signals=False,  # Python ignores SIGXFSZ, so the write just fails.
)
assert ended.returncode == 1 and os.listdir("cramped") == ["program"], ended
assert details("cramped/program") == before["program"]

ended = run("tree")
assert ended.returncode == 0, ended.stderr
for name in names:
    assert details(f"store/{name}") == before[name], name
    inode, _, times, *rest = details(f"tree/{name}")
    assert inode != before[name][0] and times == (CUTOFF * 10**9, CUTOFF * 10**9), name
    assert tuple(rest) == before[name][3:], name

assert sorted(os.listdir("tree")) == sorted(names)
assert open("tree/program", "rb").read() == data
assert attributes("tree/program") == attributes("store/program")
assert os.stat("tree/program").st_mode & 0o7777 == 0o755
assert subprocess.run(["cmp", "store/image", "tree/image"]).returncode == 0
assert os.stat("tree/image").st_blocks * 512 < 10_000_000
assert os.readlink("tree/link") == "/nowhere"

# Reading a link by one name mustn't make its access time look late at the next.
os.makedirs("links")
os.symlink("/nowhere", "outside.link")
names = ["links/a", "links/b"]
for name in names:
    os.link("outside.link", name, follow_symlinks=False)
os.utime("outside.link", (5, 5), follow_symlinks=False)
assert run("links").returncode == 0
assert [os.lstat(name).st_atime for name in names + ["outside.link"]] == [5, 5, 5]

# A socket can't be copied, so the run is refused before it alters anything.
os.makedirs("sockets", 0o700)
socket.socket(socket.AF_UNIX).bind("outside.sock")
os.link("outside.sock", "sockets/inside.sock")
ended = run("sockets")
assert ended.returncode == 2 and "inside.sock: it has a hard link outside" in ended.stderr, ended
assert os.stat("sockets").st_mode & 0o777 == 0o700

# Root can alter another user's files in a folder that's ruled like /tmp.
if IS_ROOT:
    os.makedirs("root/tmp")
    open("root/tmp/own", "w").close()
    os.symlink("./own", "root/tmp/link")
    os.link("store/program", "root/tmp/program")
    for name in ["own", "link"]:
        os.lchown(f"root/tmp/{name}", 1234, 5678)
    ended = run("root", "--rules", "-", input="folder\t1777\ttmp\nfile\t6555\ttmp/*\n")
    assert ended.returncode == 0 and os.readlink("root/tmp/link") == "own", ended
    for name in ["own", "program"]:
        _, mode, _, user, group, _ = details(f"root/tmp/{name}")
        assert (mode & 0o7777, user, group) == (0o6555, 1234, 5678), name
    assert os.stat("store/program").st_mode & 0o7777 == 0o4555
