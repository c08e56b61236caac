#!/usr/bin/env python3
# Takes the digest of a file whose size doesn't fit in 32 bits.
import hashlib
import os

from harness import MEBIBYTE, start

os.mkdir("tree")
with open("tree/image", "wb") as file:
    file.seek(4096 * MEBIBYTE)
    file.write(b"end")

with start("tree", "--digests") as tool:
    expected = hashlib.sha256()
    for _ in range(4096):
        expected.update(bytes(MEBIBYTE))
    expected.update(b"end")
    report, _ = tool.communicate()

assert tool.returncode == 0 and f"\t4294967299\t{expected.hexdigest()}\timage\n" in report, report
