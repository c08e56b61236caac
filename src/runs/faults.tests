// Whole runs that meet another run, a signal, a failing disk or a power cut.
import io
import unix
import server/scenarios {
  becomes_true, check_concurrent, main_host, run_command, set_disk_fault, start_command,
}
import ../fixtures { contents, details, early, ext4, fuse, late, paths_in, target }
import ../main {
  built_in_order, changes_by, normalize, ruled, seconds_before_cutoff, untidy_tree, with_tree,
}

test "two runs at once act as if one ran after the other" with scenarios {
  with_tree(() => {
    untidy_tree()
    check_concurrent(normalize, "{normalize} --cutoff {early - 10}", reads: [
      "/t -n --cutoff {late * 2}",
    ])
  })
}

test "whatever fails, nothing is lost, and the next run finishes the job" with scenarios {
  with_tree(() => {
    untidy_tree()
    main_host().run_function(() => io.sync_tree("/"))
    store = details("store")

    simulate(() => _ = run_command(normalize))

    expect contents("t/d/shared") == "shared" and contents("store") == "shared"
    expect (details("store").mode, details("store").modified) == (store.mode, store.modified)
    expect target("t/d/link") is "/t/source" | "../source"
    expect details("t/source").modified < details("t/cache").modified

    _ = changes_by(normalize)

    // Linux can only sync a link's own times by syncing the whole disk. One of the faults takes
    // that away, and then cuts the power here.
    link_times = ["modified\td/link\t", "accessed\td/link\t"]
    expect changes_by(normalize).all(line => link_times.any(start => line.starts_with(start)))
    expect seconds_before_cutoff("d/link") == 0
    expect paths_in("t") == ["t", "t/cache", "t/d", "t/d/link", "t/d/shared", "t/source"]
    expect ["source", "cache", "d/shared"].map(seconds_before_cutoff) == [1, 0, 0]
    expect contents("t/d/shared") == "shared" and target("t/d/link") == "../source"
  })
}

test "a finished run survives a power cut, even on a disk that can't be synced whole"
    with scenarios {
  with_tree(() => {
    untidy_tree()
    main_host().edit_disk(disk => disk.file_system = each(ext4, fuse))
    _ = changes_by(normalize)
    main_host().edit_disk(disk => disk.restart(each(0..4)))
    expect ["source", "cache", "d/shared"].map(seconds_before_cutoff) == [1, 0, 0]
    expect details("t/d").mode == 0o755 and target("t/d/link") == "../source"
  })
}

test "a cache doesn't move if its source's new time can't be synced" with scenarios {
  with_tree(() => {
    built_in_order(["source", "cache"])
    main_host().edit_disk(disk => disk.file_system = fuse)
    expect run_command("{ruled} --pair source cache", input: "file\t200\tsource").exit_code == 1
    expect details("t/cache").modified.seconds == late
  })
}

test "a signal stops the run between steps, and what it had altered is listed" with scenarios {
  with_tree(() => {
    untidy_tree()
    set_disk_fault(:slow(1s))
    process = start_command(normalize)
    expect becomes_true(1h, () => details("t/d").mode == 0o755)
    signal: unix.SignalKind = each(:term, :int, :hup)
    process.signal(signal)
    expect process.wait_for_exit(1h) == if signal is :hup { 129 } else { 1 }
    expect process.stdout() == "Changes\nmode\td\t0700\t0755\n"
    expect paths_in("t") == ["t", "t/cache", "t/d", "t/d/link", "t/d/shared", "t/source"]
  })
}
