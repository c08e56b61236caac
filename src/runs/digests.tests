// Whole runs with --digests.
import system { FileTime }
import server/scenarios { CommandResult, main_host, run_command }
import ../fixtures {
  Sample, cutoff, details, early, file, folder, hard_link, late, link, set_all_times, set_mode,
}
import ../main { changes_by, refusal, ruled, run_without_writing, with_tree }

const closed_a = "a: its digest can't be had: access is denied"

test "digests tell files of one size apart, and are all that the option adds" with scenarios {
  with_tree(() => {
    folder("t/lib")
    for name in ["a.txt", "lib/same as a"] { file("t/{name}", Sample.abc.contents) }
    file("t/b.txt", Sample.abd.contents)
    file("t/empty")
    file("t/lib/café", "é\r\n".repeat(40))
    _ = changes_by("/t")

    accented = "334e7c7ce511a3b7be660e9fc56731843aa557d2ee317aacc70556810ab2ba45"
    expect run_command("/t --digests") == CommandResult {
      stdout: """
        Inventory
        folder\t0755\t2023-11-14T22:13:20Z\t-\t-\t.
        file\t0644\t2023-11-14T22:13:20Z\t3\t{Sample.abc.digest}\ta.txt
        file\t0644\t2023-11-14T22:13:20Z\t3\t{Sample.abd.digest}\tb.txt
        file\t0644\t2023-11-14T22:13:20Z\t0\t{Sample.empty.digest}\tempty
        folder\t0755\t2023-11-14T22:13:20Z\t-\t-\tlib
        file\t0644\t2023-11-14T22:13:20Z\t160\t{accented}\tlib/café
        file\t0644\t2023-11-14T22:13:20Z\t3\t{Sample.abc.digest}\tlib/same as a

        Changes

        """,
    }

    expect run_command("/t") == CommandResult {
      stdout: """
        Inventory
        folder\t0755\t2023-11-14T22:13:20Z\t-\t.
        file\t0644\t2023-11-14T22:13:20Z\t3\ta.txt
        file\t0644\t2023-11-14T22:13:20Z\t3\tb.txt
        file\t0644\t2023-11-14T22:13:20Z\t0\tempty
        folder\t0755\t2023-11-14T22:13:20Z\t-\tlib
        file\t0644\t2023-11-14T22:13:20Z\t160\tlib/café
        file\t0644\t2023-11-14T22:13:20Z\t3\tlib/same as a

        Changes

        """,
    }
  })
}

test "each hard link shows its file's digest, and a symbolic link shows none" with scenarios {
  with_tree(() => {
    file("store", Sample.abc.contents)
    for name in ["a", "b"] { hard_link("t/{name}", "store") }
    link("t/l", "a")
    set_all_times("t", early)
    expect run_command("/t --digests") == CommandResult {
      stdout: """
        Inventory
        folder\t0755\t2020-09-13T12:26:40Z\t-\t-\t.
        file\t0644\t2020-09-13T12:26:40Z\t3\t{Sample.abc.digest}\ta
        file\t0644\t2020-09-13T12:26:40Z\t3\t{Sample.abc.digest}\tb\t= a
        link\t-\t2020-09-13T12:26:40Z\t-\t-\tl\t-> a

        Changes

        """,
    }

    expect details("store").links == 3 and details("store").accessed == FileTime.from_seconds(early)
  })
}

test "digests go with pairs and rules, and the changes keep their form" with scenarios {
  with_tree(() => {
    folder("t/etc")
    file("t/app.el", Sample.source.contents)
    file("t/app.elc", Sample.cache.contents)
    file("t/etc/host.key", Sample.key.contents)
    _ = changes_by("/t")

    arguments = "{ruled} --digests --cutoff 1699999990 --pair app.el app.elc"
    expect run_command(arguments, input: "file\t600\t**/*.key\n") == CommandResult {
      stdout: """
        Inventory
        folder\t0755\t2023-11-14T22:13:10Z\t-\t-\t.
        file\t0644\t2023-11-14T22:13:09Z\t6\t{Sample.source.digest}\tapp.el
        file\t0644\t2023-11-14T22:13:10Z\t5\t{Sample.cache.digest}\tapp.elc
        folder\t0755\t2023-11-14T22:13:10Z\t-\t-\tetc
        file\t0600\t2023-11-14T22:13:10Z\t4\t{Sample.key.digest}\tetc/host.key

        Changes
        modified\t.\t2023-11-14T22:13:20Z\t2023-11-14T22:13:10Z
        accessed\t.\t2023-11-14T22:13:20Z\t2023-11-14T22:13:10Z
        modified\tapp.el\t2023-11-14T22:13:20Z\t2023-11-14T22:13:09Z
        accessed\tapp.el\t2023-11-14T22:13:20Z\t2023-11-14T22:13:10Z
        modified\tapp.elc\t2023-11-14T22:13:20Z\t2023-11-14T22:13:10Z
        accessed\tapp.elc\t2023-11-14T22:13:20Z\t2023-11-14T22:13:10Z
        modified\tetc\t2023-11-14T22:13:20Z\t2023-11-14T22:13:10Z
        accessed\tetc\t2023-11-14T22:13:20Z\t2023-11-14T22:13:10Z
        mode\tetc/host.key\t0644\t0600
        modified\tetc/host.key\t2023-11-14T22:13:20Z\t2023-11-14T22:13:10Z
        accessed\tetc/host.key\t2023-11-14T22:13:20Z\t2023-11-14T22:13:10Z

        """,
    }
  })
}

test "a dry run prints the digests, and still makes no change" with scenarios {
  with_tree(() => {
    folder("t/bin")
    file("t/bin/su", Sample.su.contents)
    file(`t/a\b`, Sample.x.contents)
    _ = changes_by("/t")

    ended = run_without_writing("{ruled} --digests --dry-run", input: "file\t4755\tbin/su\n")
    expect ended == CommandResult {
      stdout: """
        Inventory
        folder\t0755\t2023-11-14T22:13:20Z\t-\t-\t.
        file\t0644\t2023-11-14T22:13:20Z\t1\t{Sample.x.digest}\ta\\\\b
        folder\t0755\t2023-11-14T22:13:20Z\t-\t-\tbin
        file\t4755\t2023-11-14T22:13:20Z\t3\t{Sample.su.digest}\tbin/su

        Changes
        mode\tbin/su\t0644\t4755

        """,
    }
  })
}

test "a file has a digest in the run that closes it, and then gets a run refused" with scenarios {
  with_tree(() => {
    file("t/a", Sample.abc.contents)
    ended = run_command("{ruled} --digests", input: "file\t200\ta")
    expect ended.exit_code == 0 and ended.stdout.contains("\t{Sample.abc.digest}\ta\n")

    set_mode("t", 0o700)
    expect run_command("{ruled} --digests", input: "file\t200\ta") == refusal(closed_a)
    expect details("t").mode == 0o700
    expect run_command("{ruled} --digests", input: "file\t600\tmissing\n")
      == refusal("standard input: line 1 matches nothing")
  })
}

test "a closed file is read once it has its new mode, which a dry run can't do" with scenarios {
  with_tree(() => {
    file("t/a", Sample.abc.contents, mode: each(0, 0o200))
    expect run_command("/t --digests --dry-run") == refusal(closed_a)

    set_all_times("t", late)
    ended = run_command("/t --digests")
    expect ended.exit_code == 0 and ended.stdout.contains("\t{Sample.abc.digest}\ta\n")
    main_host().edit_disk(disk => disk.restart(each(0..4)))
    expect details("t/a").accessed == FileTime.from_seconds(cutoff)
    expect changes_by("/t --digests") == []
  })
}

test "a closed file that's shared has no digest, and nothing is altered" with scenarios {
  with_tree(() => {
    file("t/a", mode: 0o200)
    hard_link("store", "t/a")
    set_mode("t", 0o700)
    expect run_command("/t --digests") == refusal(closed_a) and details("t").mode == 0o700
  })
}

test "whichever call fails, no digest is wrong, and the exit code says if anything was altered"
    with scenarios {
  with_tree(() => {
    file("t/a", Sample.abc.contents)
    file("t/b", Sample.abd.contents)
    var without_digest = List<CommandResult>()
    for call in 0..200 {
      set_mode("t/a", 0)
      set_all_times("t", early)
      main_host().edit_disk(disk => disk.failing_calls = [call])
      ended = run_command("/t --digests")
      main_host().edit_disk(disk => disk.failing_calls = [])
      expect ended.stdout.contains("Inventory") == (ended.exit_code == 0)
      if ended.stderr.contains("digest") { without_digest.push_unique(ended) }
      if ended.exit_code == 0 {
        expect ended.stdout.contains("\t{Sample.abc.digest}\ta\n")
        expect ended.stdout.contains("\t{Sample.abd.digest}\tb\n")
      }
    }

    why = "its digest can't be had: the system reported an error"
    expect without_digest == [
      refusal("a: {why}"),
      refusal("b: {why}"),
      CommandResult {
        exit_code: 1,
        stdout: "Changes\nmode\ta\t0000\t0644\n",
        stderr: "normalize-tree: stopped before the end: a: {why}\n",
      },
    ]
  })
}
