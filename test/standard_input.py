#!/usr/bin/env python3
# Tests what only a real system shows of a list on standard input: redirection, and its other names.
import os

from harness import CUTOFF, LATE, report_of, run, run_in_shell, run_tests


def test_a_redirected_list_counts_as_much_as_a_piped_one():
    with open("list") as file:
        report_of(run("tree", "--pairs", "-", stdin=file))
    assert [os.stat(f"tree/{name}").st_mtime for name in ["source", "cache"]] == [CUTOFF - 1, CUTOFF]


def test_rules_share_standard_input_with_no_other_option_by_any_name():
    for script, exit_code in [
        ("echo | normalize --rules - --pairs /dev/stdin", 2),
        ("echo | normalize --rules /dev/fd/0 --pairs -", 2),
        ("normalize --rules - --rules /dev/stdin < empty", 2),
        ("echo | normalize --rules - --pairs list", 0),
        ("echo | normalize --rules empty --pairs - --pairs -", 0),
        ("normalize --rules /dev/null --pairs /dev/null < /dev/null", 0),
    ]:
        ended = run_in_shell(script, "tree")
        assert ended.returncode == exit_code, ended
        assert ("standard input" in ended.stderr) == (exit_code == 2), ended


os.mkdir("tree")
for name, time in [("source", LATE), ("cache", LATE + 100)]:
    os.mknod(f"tree/{name}")
    os.utime(f"tree/{name}", (time, time))
with open("list", "w") as file:
    file.write("source\tcache\n")
os.mknod("empty")

run_tests()
