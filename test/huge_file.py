#!/usr/bin/env python3
# Takes the digest of a file whose size doesn't fit in 32 bits.
import hashlib
import os
import subprocess

MEBIBYTE = 1 << 20

os.mkdir("tree")
with open("tree/image", "wb") as file:
    file.seek(4096 * MEBIBYTE)
    file.write(b"end")

command = [os.environ["PROGRAM"], "tree", "--cutoff", "1700000000", "--digests"]
with subprocess.Popen(command, stdout=subprocess.PIPE, text=True) as tool:
    expected = hashlib.sha256()
    for _ in range(4096):
        expected.update(bytes(MEBIBYTE))
    expected.update(b"end")
    report, _ = tool.communicate()

assert tool.returncode == 0 and f"\t4294967299\t{expected.hexdigest()}\timage\n" in report, report
