#!/usr/bin/env python3
# A line without wildcards names one path, so a line for each of 100,000 files takes about as long
# as one line for them all.
import os
import resource

from harness import LATE, run

FOLDERS = [f"usr/share/pkg{number}/data" for number in range(1000)]
FILES = [f"{folder}/file{number}.txt" for folder in FOLDERS for number in range(100)]


def dry_run(lines, seconds=600):
    """Returns how the run ended, and its processor time, which a busy machine hardly changes."""
    before = resource.getrusage(resource.RUSAGE_CHILDREN)
    ended = run(
        "tree",
        "--dry-run",
        "--rules",
        "-",
        input="".join(line.replace(" ", "\t") + "\n" for line in lines),
        preexec_fn=lambda: resource.setrlimit(resource.RLIMIT_CPU, (seconds, seconds)),
    )
    after = resource.getrusage(resource.RUSAGE_CHILDREN)
    report = [line for line in ended.stdout.splitlines() if not line.startswith("accessed")]
    spent = after.ru_utime + after.ru_stime - before.ru_utime - before.ru_stime
    return (ended.returncode, ended.stderr, report), spent


def check(lines, like):
    """The lines have to end a run as those in `like` do, and take not much longer."""
    expected, spent = dry_run(like)
    ending, _ = dry_run(lines, int(5 * spent) + 5)
    assert ending == expected, (lines[0], ending[:2], expected[:2])


for folder in FOLDERS:
    os.makedirs(f"tree/{folder}")
for path in FILES:
    os.mknod(f"tree/{path}")
    os.utime(f"tree/{path}", (LATE, LATE))

check([f"file 444 {path}" for path in FILES], like=["file 444 **"])
check([f"folder 750 {path}" for path in FOLDERS * 100], like=["folder 750 **/data"])
check(
    [f"pair {folder}/file{n}.txt {folder}/file{n + 1}.txt" for folder in FOLDERS for n in range(99)],
    like=[f"pair **/file{n}.txt **/file{n + 1}.txt" for n in range(99)],
)

# An escape is no wildcard, and a few lines that have one keep their place among the rest.
escaped = [f"file 444 {path}".replace(".", "\\x2e") for path in FILES]
check(
    ["file 400 **", *escaped, "file 600 **/file7.txt", f"file 640 {FILES[7]}"],
    like=["file 444 **", "file 600 **/file7.txt", f"file 640 {FILES[7]}*"],
)

# Lines that find nothing are refused as quickly.
for line in ["file 444 ./{}", "folder 755 {}", "pair {0} {0}.o"]:
    check([line.format(path) for path in FILES], like=[line.format("**/*.txt")])
