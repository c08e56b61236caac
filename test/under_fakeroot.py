#!/usr/bin/env python3
# fakeroot shows tar the modes that it remembers, and the tool those on the disk, so it's refused.
import os
import shutil
import subprocess

if not shutil.which("fakeroot"):
    with open(os.environ["SKIP_FILE"], "w") as skip:
        skip.write("fakeroot isn't installed")
    raise SystemExit

session = 'mkdir t; touch t/a; chmod 4775 t/a; "$PROGRAM" t --cutoff 1700000000'
ended = subprocess.run(["fakeroot", "sh", "-c", session], capture_output=True, text=True)
assert (ended.returncode, ended.stdout) == (2, "") and "fakeroot" in ended.stderr, ended
assert os.stat("t/a").st_mtime > 1_700_000_000
