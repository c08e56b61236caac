// Whole runs on files that have hard links outside the tree.
import system { FileTime }
import server/scenarios { main_host, run_command }
import ../fixtures {
  contents, cutoff, details, early, file, folder, hard_link, late, paths_in, set_all_times,
  set_mode, set_time,
}
import ../main { built_in_order, changes_by, ruled, with_tree }

test "a file with a hard link outside gets one copy for all its names in the tree" with scenarios {
  with_tree(() => {
    file("store", "contents", mode: 0o444)
    folder("t/d")
    hard_link("t/a", "store")
    hard_link("t/d/b", "store")
    set_mode("t/d", 0o555)
    set_all_times("t", early)
    was = details("store")
    expect changes_by("/t") == [
      "copied\ta",
      "mode\ta\t0444\t0644",
      "mode\td\t0555\t0755",
      "copied\td/b",
      "mode\td/b\t0444\t0644",
    ]

    now = details("store")
    expect (now.mode, now.modified, now.links) == (0o444, was.modified, 1)
    expect details("t/a").inode == details("t/d/b").inode and details("t/a").inode != now.inode
    for path in ["t", "t/a", "t/d"] { expect details(path).modified == was.modified }
    expect changes_by("/t") == []
    expect paths_in("t") == ["t", "t/a", "t/d", "t/d/b"]
    expect contents("t/a") == "contents" and contents("store") == "contents"
  })
}

test "a file with a hard link outside stays shared if it needn't be altered" with scenarios {
  with_tree(() => {
    file("store")
    hard_link("t/a", "store")
    set_all_times("t", early)
    expect changes_by("/t") == [] and details("store").links == 2
  })
}

test "a shared file that only moves for its pair's sake gets its own copy" with scenarios {
  with_tree(() => {
    built_in_order(["source", "cache"])
    set_time("t/source", cutoff)
    hard_link("store", "t/source")
    expect changes_by("/t --pair source cache").has("copied\tsource")
    expect details("store").modified == FileTime.from_seconds(cutoff)
  })
}

test "a shared file's copy ends with the ruled mode, and the original keeps its own"
    with scenarios {
  with_tree(() => {
    mode = each(0o4755, 0o2750)
    file("store", "su", mode)
    folder("t/bin")
    hard_link("t/bin/su", "store")
    set_all_times("t", early)
    set_time("store", late)
    mode_change: List<Text> = if mode == 0o4755 { [] } else { ["mode\tbin/su\t2750\t4755"] }
    expect changes_by(ruled, input: "file\t4755\tbin/su")
      == ["copied\tbin/su"] + mode_change + [
        "modified\tbin/su\t2027-01-15T08:00:00Z\t2023-11-14T22:13:20Z",
        "accessed\tbin/su\t2027-01-15T08:00:00Z\t2023-11-14T22:13:20Z",
      ]

    store = details("store")
    expect (store.mode, store.modified, store.links) == (mode, FileTime.from_seconds(late), 1)
    expect details("t/bin/su").mode == 0o4755
    expect changes_by(ruled, input: "file\t4755\tbin/su") == []
  })
}

test "if there's no room for the copies, nothing is replaced or left behind" with scenarios {
  with_tree(() => {
    for name in ["a", "b"] {
      file(name, "x".repeat(1000), mode: 0o600)
      hard_link("t/{name}", name)
    }

    set_all_times("t", early)
    main_host().edit_disk(disk => disk.free_bytes = 1500)
    ended = run_command("/t")
    expect ended.exit_code == 1 and ended.stdout == "Changes\n"
    expect ended.stderr.contains(`stopped before the end: "/t/b"`)
    expect details("a").links == 2 and details("b").links == 2
    expect details("t").modified == FileTime.from_seconds(early)
    expect paths_in("t") == ["t", "t/a", "t/b"]
  })
}

test "what a killed run left is removed, but nobody else's files are" with scenarios {
  with_tree(() => {
    folder("t/.normalize-tree-staging")
    file("t/.normalize-tree-staging/0-0")
    set_all_times("t", early)
    expect changes_by("/t") == ["removed\t.normalize-tree-staging"] and paths_in("t") == ["t"]

    folder("t/.normalize-tree-staging")
    file("t/.normalize-tree-staging/diary", "mine")
    expect run_command("/t").exit_code == 1
    expect contents("t/.normalize-tree-staging/diary") == "mine"
  })
}
