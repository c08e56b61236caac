#!/usr/bin/env python3
# Runs the tool with no privileges, on read-only folders and another user's files.
import hashlib
import os
import stat

import harness
from harness import CUTOFF, EARLY, LATE, OTHER_USER, drop_privileges, needs_root, report_of


def run(tree, *arguments, **options):
    return harness.run(tree, *arguments, preexec_fn=drop_privileges, **options)


def changes_by(tree, *arguments):
    return report_of(run(tree, *arguments)).changes


def make_file(path, mode, time=LATE, owner=None):
    os.makedirs(os.path.dirname(path), exist_ok=True)
    with open(path, "w") as file:
        file.write("contents")
    if owner:
        os.chown(path, owner, owner)
    os.chmod(path, mode)
    os.utime(path, (time, time))


def share(path, mode, owner=None):
    """Makes a file in the store, with a hard link at `path`, and returns its name in the store."""
    stored = f"store/{path.replace('/', '-')}"
    make_file(stored, mode, owner=owner)
    os.makedirs(os.path.dirname(path), exist_ok=True)
    os.link(stored, path)
    return stored


def details(path):
    found = os.lstat(path)
    return stat.S_IMODE(found.st_mode), found.st_mtime, found.st_uid


def own(mode, time=CUTOFF):
    return mode, time, os.getuid()


def test_a_read_only_tree_is_normalized():
    stored = share("sealed/lib/shared", 0o644)
    os.setxattr(stored, "user.origin", b"build 7")
    os.chmod(stored, 0o444)
    make_file("sealed/lib/unreadable", 0)
    os.symlink(os.path.abspath("sealed/lib/shared"), "sealed/lib/link")
    for folder in ["sealed/lib", "sealed"]:
        os.chmod(folder, 0o500)
        os.utime(folder, (EARLY, EARLY))

    changes_by("sealed")
    assert changes_by("sealed") == []
    assert details("sealed") == details("sealed/lib") == own(0o755, EARLY)
    assert details("sealed/lib/shared") == details("sealed/lib/unreadable") == own(0o644)
    assert os.getxattr("sealed/lib/shared", "user.origin") == b"build 7"
    assert os.readlink("sealed/lib/link") == "shared"
    assert details(stored) == own(0o444, LATE) and os.stat(stored).st_atime == LATE


def rules(*lines):
    with open("rules", "w") as file:
        file.writelines(line.replace(" ", "\t") + "\n" for line in lines)
    return "--rules", "rules"


def test_folders_that_are_ruled_read_only_get_their_links_and_copies():
    stored = share("ruled/bin/su", 0o4755)
    make_file("ruled/lib/shadow", 0o600)
    os.symlink(os.path.abspath("ruled/bin/su"), "ruled/lib/link")
    folders = ["ruled", "ruled/bin", "ruled/lib"]
    for folder in folders:
        os.chmod(folder, 0o555)
        os.utime(folder, (EARLY, EARLY))

    options = rules("folder 555 **", "file 4755 bin/su", "file 000 lib/shadow")
    listed = [line for line in changes_by("ruled", *options) if line.startswith("mode")]
    assert listed == ["mode\tlib/shadow\t0600\t0000"]
    assert changes_by("ruled", *options) == []
    assert [details(folder) for folder in folders] == [own(0o555, EARLY)] * 3
    assert os.readlink("ruled/lib/link") == "../bin/su"
    assert details("ruled/bin/su") == own(0o4755) and details("ruled/lib/shadow") == own(0)
    assert details(stored) == own(0o4755, LATE)
    for folder in folders:
        os.chmod(folder, 0o755)


def test_hard_links_are_altered_in_a_folder_that_is_ruled_like_tmp():
    share("open/tmp/shared", 0o600)
    make_file("open/tmp/one", 0o600)
    os.link("open/tmp/one", "open/two")
    os.symlink("./one", "open/tmp/link")
    os.link("open/tmp/link", "store/open-link", follow_symlinks=False)
    for folder in ["open", "open/tmp"]:
        os.chmod(folder, 0o1777)

    options = rules("folder 1777 **")
    assert not any("1777" in line for line in changes_by("open", *options))
    assert details("open") == details("open/tmp") == own(0o1777)
    assert details("open/tmp/shared") == details("open/tmp/one") == own(0o644)
    assert changes_by("open", *options) == [] and os.readlink("open/tmp/link") == "one"


@needs_root
def test_a_set_id_copy_with_another_owner_or_group_is_never_put_in_place():
    for number, owners in enumerate([(OTHER_USER, 0), (0, OTHER_USER)]):
        for had, ruled in [(0o4755, "4755"), (0o755, "4755"), (0o2755, "2755")]:
            tree = f"set-id-{number}-{had}"
            stored = share(f"{tree}/su", 0o755)
            os.chown(stored, *owners)
            os.chmod(stored, had)
            ended = run(tree, *rules(f"file {ruled} su"))
            assert ended.returncode == 1 and "su: its ruled mode has a set-ID" in ended.stderr, ended
            assert os.listdir(tree) == ["su"] and os.path.samefile(stored, f"{tree}/su")
            assert details(stored) == (had, LATE, owners[0])


@needs_root
def test_a_set_group_id_bit_that_linux_drops_stops_the_run():
    make_file("dropped/wall", 0o755)
    os.chown("dropped/wall", -1, OTHER_USER)
    ended = run("dropped", *rules("file 2755 wall"))
    assert ended.returncode == 1 and "won't give it its ruled mode" in ended.stderr, ended

    # A copy takes the group of a set-group-ID top, though this user isn't in it.
    stored = share("inherited/wall", 0o755)
    for path in ["inherited", stored]:
        os.chown(path, -1, OTHER_USER)
        os.chmod(path, 0o2755)
    ended = run("inherited", *rules("file 2755 wall", "folder 2755 ."))
    assert ended.returncode == 1 and "won't give it its ruled mode" in ended.stderr, ended
    assert os.path.samefile(stored, "inherited/wall")


def test_a_leftover_is_removed_from_a_read_only_tree():
    make_file("killed/.normalize-tree-staging/0-0", 0o600)
    os.chmod("killed", 0o555)
    assert "removed\t.normalize-tree-staging" in changes_by("killed")
    assert os.listdir("killed") == []


def test_a_folder_that_cannot_be_read_or_searched_is_refused():
    make_file("closed/a", 0o600)
    make_file("closed/folder/b", 0o600)
    for mode in [0o300, 0o600]:
        os.chmod("closed/folder", mode)
        ended = run("closed")
        os.chmod("closed/folder", 0o755)
        assert ended.returncode == 2 and "access is denied" in ended.stderr, ended
        assert details("closed/a") == own(0o600, LATE)


def test_a_shared_file_that_cannot_be_read_stays_as_it_is():
    stored = share("secret/a", 0o200)
    ended = run("secret")
    assert ended.returncode == 1 and "access is denied" in ended.stderr, ended
    assert os.listdir("secret") == ["a"]
    assert details("secret/a") == details(stored) == own(0o200, LATE)


def test_a_link_through_a_closed_folder_outside_stays():
    make_file("near/a", 0o644)
    os.makedirs("private/below")
    targets = {"below": "../private/below/../../near/a", "back": "../private/../near/a"}
    for name, target in targets.items():
        os.symlink(target, f"near/{name}")
    os.chmod("private", 0)
    changes_by("near")
    os.chmod("private", 0o755)
    assert {name: os.readlink(f"near/{name}") for name in targets} == targets


@needs_root
def test_another_users_shared_file_gets_a_copy_of_our_own():
    stored = share("borrowed/program", 0o4755, OTHER_USER)
    os.mkfifo("store/pipe", 0o666)
    os.symlink("program", "store/link")
    for name in ["pipe", "link"]:
        os.lchown(f"store/{name}", OTHER_USER, OTHER_USER)
        os.link(f"store/{name}", f"borrowed/{name}", follow_symlinks=False)
    outside = [stored, "store/pipe", "store/link"]
    before = [details(path) for path in outside]

    changes_by("borrowed")
    assert changes_by("borrowed") == []
    assert details("borrowed/program") == own(0o755) and details("borrowed/pipe") == own(0o644)
    assert details("borrowed/link") == own(0o777)
    assert [details(path) for path in outside] == before


@needs_root
def test_another_users_file_that_needs_nothing_is_no_obstacle():
    make_file("tidy/theirs", 0o644, EARLY, OTHER_USER)
    changes_by("tidy")
    assert details("tidy/theirs") == (0o644, EARLY, OTHER_USER)


@needs_root
def test_another_users_source_stops_the_run_with_its_pair_in_order():
    make_file("mixed/source", 0o644, LATE, OTHER_USER)
    make_file("mixed/cache", 0o644, LATE + 1)
    ended = run("mixed", "--pair", "source", "cache")
    assert ended.returncode == 1 and ended.stdout.endswith("failed\tsource\n"), ended
    assert details("mixed/source") == (0o644, LATE, OTHER_USER)
    assert details("mixed/cache") == own(0o644, LATE + 1)


@needs_root
def test_another_users_folder_stops_the_run_and_loses_nothing():
    stored = share("foreign/theirs/a", 0o600)
    os.chmod("foreign/theirs", 0o755)
    os.chown("foreign/theirs", OTHER_USER, OTHER_USER)
    ended = run("foreign")
    assert ended.returncode == 1 and ended.stdout.endswith("failed\ttheirs/a\n"), ended
    assert os.listdir("foreign") == ["theirs"]
    assert details("foreign/theirs/a") == details(stored) == own(0o600, LATE)


@needs_root
def test_a_stop_at_another_users_writable_folder_keeps_its_time_and_its_pair():
    for tree, folder in [("team", "lib"), ("team-top", ".")]:
        make_file(f"{tree}/lib/a", 0o644, EARLY)
        make_file(f"{tree}/index", 0o644, EARLY + 100)
        os.symlink("./a", f"{tree}/lib/l")
        os.chown(f"{tree}/{folder}", OTHER_USER, os.getgid())
        os.chmod(f"{tree}/{folder}", 0o775)
        os.utime(f"{tree}/{folder}", (EARLY, EARLY))

        options = *rules(f"folder 775 {folder}"), "--pair", folder, "index"
        ended = run(tree, *options)
        assert ended.returncode == 1 and details(f"{tree}/{folder}")[1] == EARLY, ended
        assert os.readlink(f"{tree}/lib/l") == "./a"

        os.chown(f"{tree}/{folder}", os.getuid(), -1)
        ended = run(tree, *options)
        assert (ended.returncode, ended.stderr) == (0, "") and "target\tlib/l\t./a\ta\n" in ended.stdout
        assert details(f"{tree}/{folder}") == own(0o775, EARLY)


@needs_root
def test_a_folder_is_not_lent_write_permission_at_the_cost_of_its_set_group_id_bit():
    make_file("grouped/d/a", 0o644)
    os.symlink(os.path.abspath("grouped/d/a"), "grouped/d/link")
    os.chown("grouped/d", -1, OTHER_USER)
    os.chmod("grouped/d", 0o2555)
    ended = run("grouped", *rules("folder 2555 d"))
    assert ended.returncode == 1 and details("grouped/d")[0] == 0o2555, ended

    # The bit is safe with privileges, and for a member of the group.
    for run_as, who in [(harness.run, {}), (run, {"group": OTHER_USER}), (run, {"extra_groups": [OTHER_USER]})]:
        os.remove("grouped/d/link")
        os.symlink("./a", "grouped/d/link")
        ended = run_as("grouped", *rules("folder 2555 d"), **who)
        assert ended.returncode == 0 and details("grouped/d")[0] == 0o2555, ended


@needs_root
def test_a_stop_at_another_users_folder_leaves_hard_links_as_one_file():
    stored = share("parted/a", 0o600)
    os.mkdir("parted/theirs")
    os.link(stored, "parted/theirs/b")
    os.chmod("parted/theirs", 0o755)
    os.chown("parted/theirs", OTHER_USER, OTHER_USER)
    assert run("parted").returncode == 1
    assert os.path.samefile("parted/a", "parted/theirs/b")


@needs_root
def test_whatever_stops_a_run_the_next_ends_as_if_nothing_had():
    def build(tree):
        stored = share(f"{tree}/a/shared", 0o600)
        make_file(f"{tree}/a/own", 0o600)
        os.mkfifo(f"{stored}.pipe")
        for folder in ["b", "c"]:
            os.mkdir(f"{tree}/{folder}")
            os.link(stored, f"{tree}/{folder}/shared")
            os.link(f"{stored}.pipe", f"{tree}/{folder}/pipe")
            os.link(f"{tree}/a/own", f"{tree}/{folder}/own")
            os.symlink("./own", f"{tree}/{folder}/link")
        for folder in [".", "a", "b", "c"]:
            os.chmod(f"{tree}/{folder}", 0o755)
            os.utime(f"{tree}/{folder}", (EARLY, EARLY))

    def inventory(tree):
        return report_of(run(tree, *pair)).inventory

    pair = ["--pair", "a/shared", "a/own"]
    build("unhindered")
    expected = inventory("unhindered")
    for number, line in enumerate(expected):
        tree, path = f"hindered{number}", line.split("\t")[4]
        build(tree)
        os.lchown(f"{tree}/{path}", OTHER_USER, -1)
        assert run(tree, *pair).returncode == (0 if line.startswith(("link", "pipe")) else 1), path
        os.lchown(f"{tree}/{path}", os.getuid(), -1)
        assert inventory(tree) == expected, path


def check_digests(ended, *paths):
    assert ended.returncode == 0, ended
    for path in paths:
        assert f"\t8\t{hashlib.sha256(b'contents').hexdigest()}\t{path}\n" in ended.stdout, ended


def test_files_have_digests_if_they_can_be_read_before_or_after():
    make_file("hashed/opened", 0, EARLY)
    make_file("hashed/shadow", 0o600, EARLY)
    stored = share("hashed/tidy", 0o644)
    os.utime(stored, (EARLY, EARLY))
    os.link("hashed/opened", "hashed/opened too")
    os.chmod("hashed", 0o1777)

    options = "--digests", *rules("folder 1777 .", "file 000 shadow")
    names = ["opened", "shadow", "tidy"]
    check_digests(run("hashed", *options), *names)
    assert [os.stat(f"hashed/{name}").st_atime for name in names] == [EARLY] * 3
    assert os.path.samefile(stored, "hashed/tidy")

    ended = run("hashed", *options)
    assert (ended.returncode, ended.stdout) == (2, "") and "shadow: its digest" in ended.stderr, ended
    assert details("hashed/shadow") == own(0, EARLY) and os.stat("hashed/opened").st_atime == EARLY


@needs_root
def test_another_users_file_is_not_left_late_for_its_digest():
    make_file("unhashed/theirs", 0o644, EARLY, OTHER_USER)
    for options in [[], ["--dry-run"]]:
        ended = run("unhashed", "--digests", *options)
        assert (ended.returncode, ended.stdout) == (2, "") and "theirs: its digest" in ended.stderr, ended
        assert os.stat("unhashed/theirs").st_atime == EARLY


@needs_root
def test_another_users_closed_file_is_refused_before_anything_is_altered():
    make_file("locked/ours", 0o600)
    for mode in [0, 0o600]:
        make_file("locked/theirs", mode, LATE, OTHER_USER)
        ended = run("locked", "--digests")
        assert (ended.returncode, ended.stdout) == (2, "") and "theirs: its digest" in ended.stderr, ended
        assert details("locked/ours") == own(0o600, LATE)


@needs_root
def test_another_users_shared_file_is_only_copied_for_its_digest_without_privileges():
    stored = share("lent/theirs", 0o644, OTHER_USER)
    os.utime(stored, (EARLY, EARLY))
    for options in [[], ["--dry-run"]]:
        check_digests(harness.run("lent", "--digests", *options), "theirs")
        assert os.path.samefile(stored, "lent/theirs") and os.stat(stored).st_atime == EARLY

    ended = run("lent", "--digests", "--dry-run")
    assert (ended.returncode, ended.stdout) == (2, "") and "theirs: its digest" in ended.stderr, ended
    assert os.stat(stored).st_atime == EARLY

    ended = run("lent", "--digests")
    check_digests(ended, "theirs")
    assert ended.stdout.endswith("\ncopied\ttheirs\n"), ended
    assert changes_by("lent", "--digests") == [] and os.stat("lent/theirs").st_atime == EARLY


harness.skip_unless_privileges_can_be_dropped()
harness.run_tests()
