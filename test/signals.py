#!/usr/bin/env python3
# After SIGTERM or Ctrl-C, a run gives its whole report with 0, or all of its changes with 1.
import os
import signal
import subprocess

CUTOFF = 1_700_000_000
LATE = CUTOFF + 1000
STOPS = [signal.SIGTERM, signal.SIGINT]
PATHS = sorted(f"{number // 100}/{number:0100}" for number in range(10_000))


def make_late():
    for path in PATHS:
        os.utime(f"tree/{path}", (5, LATE))


def start(*options):
    return subprocess.Popen(
        [os.environ["PROGRAM"], "tree", "--cutoff", str(CUTOFF), *options],
        stdin=subprocess.PIPE,
        stdout=subprocess.PIPE,
        stderr=subprocess.DEVNULL,
        bufsize=0,
        # A shell has its background jobs ignore Ctrl-C.
        preexec_fn=lambda: signal.signal(signal.SIGINT, signal.SIG_DFL),
    )


def whole_report(*options):
    make_late()
    return start(*options).communicate()[0]


def a_signal_after_the_last_step_waits_for_the_report():
    expected = whole_report()
    for stop in STOPS:
        make_late()
        with start() as tool:
            first = tool.stdout.read(1)  # The rest is more than the 1 MiB that its pipe holds.
            tool.send_signal(stop)
            report = first + tool.stdout.readall()
        assert tool.returncode == 0 and report == expected, (tool.returncode, len(report))


for path in PATHS:
    os.makedirs(f"tree/{os.path.dirname(path)}", exist_ok=True)
    os.mknod(f"tree/{path}")
whole_report()  # From now on, only the files' times need a change.

a_signal_after_the_last_step_waits_for_the_report()
