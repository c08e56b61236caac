#!/usr/bin/env python3
# fakeroot shows tar the modes that it remembers, and the tool those on the disk, so it's refused.
import os
import shutil

from harness import CUTOFF, run_in_shell, skip

if not shutil.which("fakeroot"):
    skip("fakeroot isn't installed")

ended = run_in_shell("mkdir t; touch t/a; chmod 4775 t/a; normalize", "t", under=["fakeroot"])
assert (ended.returncode, ended.stdout) == (2, "") and "fakeroot" in ended.stderr, ended
assert os.stat("t/a").st_mtime > CUTOFF
