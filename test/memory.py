#!/usr/bin/env python3
# Memory doesn't grow with a file's size. What the runtime takes depends on the machine, so a large
# file's run is compared with a small one's.
import os
import subprocess

from harness import MEBIBYTE, start


def peak_memory(size, *options):
    """The file is late and shared, so a real run copies it too."""
    tree = f"{size}{''.join(options)}"
    os.mkdir(tree)
    with open(f"{tree}/image", "wb") as file:
        file.truncate(size)
    os.link(f"{tree}/image", f"{tree}.image")

    tool = start(tree, *options, stdout=subprocess.DEVNULL)
    _, status, usage = os.wait4(tool.pid, 0)
    assert status == 0, status
    return usage.ru_maxrss * 1024


for options in [["--digests"], ["--digests", "--dry-run"]]:
    small, large = peak_memory(MEBIBYTE, *options), peak_memory(512 * MEBIBYTE, *options)
    assert large < small + 16 * MEBIBYTE, (options, small, large)
