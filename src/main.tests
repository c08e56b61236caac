// These tests run the real main on a simulated machine, where the tree is /t.
import server/scenarios { CommandResult, run_command, start_command }
import ./fixtures { early, file, folder, hard_link, link, set_all_times, set_mode }

fn with_tree(scene: fn()) {
  scenarios.run(main, autostart: false, () => {
    folder("t")
    scene()
  })
}

test "the inventory is sorted by path, and shows both kinds of link" with scenarios {
  with_tree(() => {
    folder("t/a")
    file("t/b", "four")
    hard_link("t/a/c", "t/b")
    file("t/a.\n")
    link("t/l", "b")
    set_all_times("t", early)
    expected = """
      Inventory
      folder\t0755\t2020-09-13T12:26:40Z\t-\t.
      folder\t0755\t2020-09-13T12:26:40Z\t-\ta
      file\t0644\t2020-09-13T12:26:40Z\t0\ta.\\x0a
      file\t0644\t2020-09-13T12:26:40Z\t4\ta/c
      file\t0644\t2020-09-13T12:26:40Z\t4\tb\t= a/c
      link\t-\t2020-09-13T12:26:40Z\t-\tl\t-> b

      """

    expect run_command("/t") == CommandResult { stdout: expected }
  })
}

test "a tree that's missing, or can't all be read, is refused" with scenarios {
  with_tree(() => {
    expect run_command("/x")
      == CommandResult { exit_code: 2, stderr: "normalize-tree: \"/x\": no such file or folder\n" }

    folder("t/a")
    set_mode("t/a", 0)
    expect run_command("/t")
      == CommandResult { exit_code: 2, stderr: "normalize-tree: \"a\": access is denied\n" }
  })
}

test "a report that's lost has its own exit code" with scenarios {
  with_tree(() => {
    process = start_command("/t")
    process.close_output()
    expect process.wait_for_exit(1m) == 3
  })
}
