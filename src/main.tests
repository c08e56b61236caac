// These tests run the real main on a simulated machine, where the tree is /t.
import server/scenarios { CommandResult, main_host, run_command, start_command }
import ./fixtures { details, early, file, folder, hard_link, link, set_all_times, set_mode }

fn with_tree(scene: fn()) {
  scenarios.run(main, autostart: false, () => {
    folder("t")
    scene()
  })
}

// Runs the tool, which has to succeed, and returns the lines that list its changes.
fn changes_by(arguments: Str) -> List<Text> {
  ended = run_command(arguments)
  expect ended.exit_code == 0 and ended.stderr == ""
  (_, changes) = ended.stdout.cut_text("\nChanges\n")
  (changes else panic("there's no list of changes")).lines().map(line => "{line}")
}

test "the inventory is sorted by path, and shows both kinds of link" with scenarios {
  with_tree(() => {
    folder("t/a")
    file("t/b", "four")
    hard_link("t/a/c", "t/b")
    file("t/a.\n")
    link("t/l", "b")
    set_all_times("t", early)
    expected = """
      Inventory
      folder\t0755\t2020-09-13T12:26:40Z\t-\t.
      folder\t0755\t2020-09-13T12:26:40Z\t-\ta
      file\t0644\t2020-09-13T12:26:40Z\t0\ta.\\x0a
      file\t0644\t2020-09-13T12:26:40Z\t4\ta/c
      file\t0644\t2020-09-13T12:26:40Z\t4\tb\t= a/c
      link\t-\t2020-09-13T12:26:40Z\t-\tl\t-> b

      Changes

      """

    expect run_command("/t") == CommandResult { stdout: expected }
  })
}

test "a tree that's missing, or can't all be read, is refused" with scenarios {
  with_tree(() => {
    expect run_command("/x")
      == CommandResult { exit_code: 2, stderr: "normalize-tree: \"/x\": no such file or folder\n" }

    folder("t/a")
    set_mode("t/a", 0)
    expect run_command("/t")
      == CommandResult { exit_code: 2, stderr: "normalize-tree: \"a\": access is denied\n" }
  })
}

test "a report that's lost has its own exit code" with scenarios {
  with_tree(() => {
    process = start_command("/t")
    process.close_output()
    expect process.wait_for_exit(1m) == 3
  })
}

test "modes become standard, and each name that's affected is listed" with scenarios {
  with_tree(() => {
    folder("t/bin", 0o2700)
    file("t/bin/run", mode: 0o4750)
    hard_link("t/start", "t/bin/run")
    file("t/notes", mode: 0o600)
    file("t/plain")
    expect changes_by("/t") == [
      "mode\tbin\t2700\t0755",
      "mode\tbin/run\t4750\t0755",
      "mode\tnotes\t0600\t0644",
      "mode\tstart\t4750\t0755",
    ]

    expect details("t/bin").mode == 0o755 and details("t/start").mode == 0o755
    expect details("t/notes").mode == 0o644
    expect changes_by("/t") == []
  })
}

test "a disk that ignores a mode stops the run" with scenarios {
  with_tree(() => {
    main_host().edit_disk(disk => disk.fixed_mode = 0o777)
    file("t/a")
    expect run_command("/t") == CommandResult {
      exit_code: 1,
      stdout: "Changes\nfailed\ta\n",
      stderr: "normalize-tree: stopped before the end: a: this disk can't store its standard mode\n",
    }
  })
}
