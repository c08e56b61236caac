#!/usr/bin/env python3
# A list of pairs or rules may be in the tree, or be reached through it. Reading the list mustn't
# leave any access time there later.
import itertools
import os
import subprocess

from harness import report_of, run, run_in_shell, run_tests

# A tree that needs no change, its entries, and the routes to a list that pass through or by it.
TIDY = """
    umask 022; mkdir -p tree/v2; touch outside tree/v2/pairs; ln tree/v2/pairs tree/hard
    ln -s v2 tree/current; ln -s current tree/latest; ln -s v2/pairs tree/soft
    ln -s ../outside tree/out; ln -s tree/soft in; ln -s tree alias
    touch -h -d @5 tree tree/* tree/v2/*
"""
ENTRIES = [".", "v2", "v2/pairs", "hard", "current", "latest", "soft", "out"]
ROUTES = ["outside", "in", "$PWD/alias/soft", "tree/current/../out", "tree/latest/pairs", "tree/hard"]


def check_tidy_tree(place, options):
    os.mkdir(place)
    ended = run_in_shell(f"{TIDY} normalize {options}", "tree", cwd=place)
    assert report_of(ended).changes == [], (options, ended.stdout)
    for entry in ENTRIES:
        assert os.lstat(f"{place}/tree/{entry}").st_atime == 5, (options, entry)


def test_a_list_in_the_tree_keeps_its_access_time():
    for tree, operand in [("named", "named/pairs"), ("redirected", "-")]:
        os.mkdir(tree)
        for name, text in [("a", ""), ("b", ""), ("pairs", "a\tb\n")]:
            with open(f"{tree}/{name}", "w") as file:
                file.write(text)
            os.chmod(f"{tree}/{name}", 0o644)
            os.utime(f"{tree}/{name}", (5, 5))
        os.chmod(tree, 0o755)
        os.utime(tree, (5, 5))

        with open(f"{tree}/pairs") as file:
            ended = run(tree, "--pairs", operand, stdin=file)
        assert report_of(ended).changes == [], ended
        assert os.stat(f"{tree}/pairs").st_atime == 5, tree


def test_a_link_on_the_way_to_a_list_keeps_its_access_time():
    subprocess.run(
        "mkdir -m 755 linked; ln -s ../empty linked/pairs; touch empty; touch -h -d @5 linked linked/*",
        shell=True,
        check=True,
    )
    ended = run("linked", "--pairs", "linked/pairs")
    assert report_of(ended).changes == [], ended
    assert os.lstat("linked/pairs").st_atime == 5


def test_no_time_moves_by_any_one_or_two_routes_to_pairs():
    for number, routes in enumerate(itertools.product(ROUTES, repeat=2)):
        check_tidy_tree(f"pairs{number}", " ".join(f'--pairs "{route}"' for route in routes))


def test_no_time_moves_by_any_route_to_rules():
    for number, route in enumerate(ROUTES):
        check_tidy_tree(f"rules{number}", f'--rules "{route}"')


run_tests()
