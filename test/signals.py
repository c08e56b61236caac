#!/usr/bin/env python3
# After SIGTERM or Ctrl-C, a run gives its whole report with 0, or all of its changes with 1.
import fcntl
import os
import signal
import subprocess
import time

from harness import LATE, MEBIBYTE, finish, run_tests, start

STOPS = [signal.SIGTERM, signal.SIGINT]
PATHS = sorted(f"{number // 100}/{number:0100}" for number in range(10_000))


def make_late():
    for path in PATHS:
        os.utime(f"tree/{path}", (5, LATE))
    for folder in [".", *range(100)]:  # A run that stopped may have left their access times late.
        os.utime(f"tree/{folder}", (5, 5))


def start_on_tree(*options):
    """Its pipes carry bytes, with no buffer."""
    return start(
        "tree",
        *options,
        stdin=subprocess.PIPE,
        stderr=subprocess.DEVNULL,
        encoding=None,
        bufsize=0,
        # A shell has its background jobs ignore Ctrl-C.
        preexec_fn=lambda: signal.signal(signal.SIGINT, signal.SIG_DFL),
    )


def whole_report(*options):
    make_late()
    return start_on_tree(*options).communicate()[0]


def test_a_signal_after_the_last_step_waits_for_the_report():
    expected = whole_report()
    for stop in STOPS:
        make_late()
        with start_on_tree() as tool:
            first = tool.stdout.read(1)  # The rest is more than the 1 MiB that its pipe holds.
            tool.send_signal(stop)
            report = first + tool.stdout.readall()
        assert tool.returncode == 0 and report == expected, (tool.returncode, len(report))


def check_ending(tool, printed, report):
    """A run that stopped has to list just the files that got their time."""
    altered = [path for path in PATHS if os.stat(f"tree/{path}").st_mtime != LATE]
    lines = [f"modified\t{path}\t2023-11-14T22:30:00Z\t2023-11-14T22:13:20Z\n" for path in altered]
    changes = "".join(["Changes\n", *lines]).encode()
    assert (tool.returncode, printed) in [(0, report), (1, changes)], (tool.returncode, len(printed))
    assert all(os.stat(f"tree/{path}").st_atime == 5 for path in PATHS)


def start_on_rules(*options):
    """Returns once the program is reading its rules, which are more than a pipe holds."""
    tool = start_on_tree("--rules", "-", *options)
    tool.stdin.write(b"#\n" * 100_000)
    return tool


def test_a_signal_may_come_at_any_moment():
    for options in [[], ["--digests"], ["--digests", "--dry-run"]]:
        report = whole_report(*options)
        make_late()
        began = time.monotonic()
        start_on_rules(*options).communicate()
        whole_run = time.monotonic() - began

        for tenths in range(11):
            make_late()
            with start_on_rules(*options) as tool:
                tool.stdin.close()
                time.sleep(whole_run * tenths / 10)
                tool.send_signal(STOPS[tenths % 2])
                printed = tool.stdout.readall()
            check_ending(tool, printed, report)


def test_a_signal_ends_a_wait_for_input_or_for_another_run():
    make_late()
    other_run = os.open("tree", os.O_RDONLY)
    fcntl.flock(other_run, fcntl.LOCK_EX)
    for stop in STOPS:
        for has_all_input in [False, True]:
            with start_on_rules() as tool:
                if has_all_input:
                    tool.stdin.close()
                    time.sleep(0.2)
                tool.send_signal(stop)
                assert (tool.wait(60), tool.stdout.readall()) == (1, b"Changes\n"), tool
    os.close(other_run)


def test_a_signal_waits_for_the_file_that_is_being_read_to_get_its_access_time_back():
    os.mkdir("large")
    paths = [f"large/{number}" for number in range(100)]
    for path in paths + ["probe"]:
        with open(path, "wb") as file:
            file.truncate(100 * MEBIBYTE)
        os.utime(path, (5, 5))

    def was_read(path):
        return os.stat(path).st_atime != 5

    with open("probe", "rb") as file:
        file.read(1)
    if not was_read("probe"):  # Some disks keep no access times.
        return

    with start("large", "--digests") as tool:
        while tool.poll() is None and not any(map(was_read, paths)):
            pass
        tool.terminate()
        ended = finish(tool)
    assert (ended.returncode, ended.stdout) == (1, "Changes\n"), ended
    assert not any(map(was_read, paths))


def test_a_second_ctrl_c_ends_a_report_that_nobody_reads():
    with start_on_tree() as tool:
        tool.stdout.read(1)
        tool.send_signal(signal.SIGINT)
        time.sleep(2)
        tool.send_signal(signal.SIGINT)
        assert tool.wait(60) == -signal.SIGINT


for path in PATHS:
    os.makedirs(f"tree/{os.path.dirname(path)}", exist_ok=True)
    os.mknod(f"tree/{path}")
whole_report()  # From now on, only the files' times need a change.

run_tests()
