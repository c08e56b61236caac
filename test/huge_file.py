#!/usr/bin/env python3
# Takes the digest of a file whose size doesn't fit in 32 bits, and stops a run as it reads.
import hashlib
import os

from harness import MEBIBYTE, start

os.mkdir("tree")
with open("tree/image", "wb") as file:
    file.seek(4096 * MEBIBYTE)
    file.write(b"end")

with start("tree", "--digests") as tool:
    expected = hashlib.sha256()
    for _ in range(4096):
        expected.update(bytes(MEBIBYTE))
    expected.update(b"end")
    report, _ = tool.communicate()

assert tool.returncode == 0 and f"\t4294967299\t{expected.hexdigest()}\timage\n" in report, report

# A signal waits for the file that's being read, so that its access time is put back.
os.mkdir("stopped")
paths = [f"stopped/{number}" for number in range(100)]
for path in paths + ["probe"]:
    with open(path, "wb") as file:
        file.truncate(100 * MEBIBYTE)
    os.utime(path, (5, 5))


def was_read(path):
    return os.stat(path).st_atime != 5


with open("probe", "rb") as file:
    file.read(1)
if was_read("probe"):  # Some disks keep no access times.
    with start("stopped", "--digests") as tool:
        while tool.poll() is None and not any(map(was_read, paths)):
            pass
        tool.terminate()
        report, _ = tool.communicate()
    assert (tool.returncode, report) == (1, "Changes\n"), (tool.returncode, report)
    assert not any(map(was_read, paths))
