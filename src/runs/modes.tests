// Whole runs that set modes, standard or ruled, and lend write permission.
import io
import server/scenarios { CommandResult, main_host, run_command }
import ../fixtures {
  details, early, ext4, file, folder, fuse, hard_link, late, link, set_all_times, set_mode, target,
}
import ../main { built_in_order, changes_by, refusal, ruled, seconds_before_cutoff, with_tree }

const sealed = "folder\t555\t**"

// The top and lib have this mode, and lib holds a link that has to be rewritten.
fn tree_with_link(mode: Int) {
  folder("t/lib")
  folder("t/share", mode)
  link("t/lib/link", "/t/share")
  for path in ["t", "t/lib"] { set_mode(path, mode) }
  set_all_times("t", early)
}

fn folder_modes() -> List<Int> { ["t", "t/lib", "t/share"].map(path => details(path).mode) }

// A path's mode before a run, its ruled one, and what it may be lent.
table Ruled     | path: Str  | had: Int | ends: Int | lent: Int {
  top           | "t"        | 0o700    | 0o1555    | 0o200
  written       | "t/d"      | 0o500    | 0o550     | 0o200
  unwritten     | "t/e"      | 0o500    | 0o510     | 0
  key           | "t/d/key"  | 0o400    | 0o440     | 0
  program       | "t/d/su"   | 0o4750   | 0o4750    | 0
  other_program | "t/d/wall" | 0o4700   | 0o2510    | 0
  unshared      | "t/e/key"  | 0o600    | 0o400     | 0
}

test "modes become standard, and each name that's affected is listed" with scenarios {
  with_tree(() => {
    folder("t/bin", 0o2700)
    file("t/bin/run", mode: 0o4750)
    hard_link("t/start", "t/bin/run")
    file("t/notes", mode: 0o600)
    file("t/plain")
    set_all_times("t", early)
    expect changes_by("/t") == [
      "mode\tbin\t2700\t0755",
      "mode\tbin/run\t4750\t0755",
      "mode\tnotes\t0600\t0644",
      "mode\tstart\t4750\t0755",
    ]

    expect details("t/bin").mode == 0o755 and details("t/start").mode == 0o755
    expect details("t/notes").mode == 0o644
    expect changes_by("/t") == []
  })
}

test "a file that can't be read still gets its mode" with scenarios {
  with_tree(() => {
    file("t/a", mode: 0)
    expect changes_by("/t").has("mode\ta\t0000\t0644")
  })
}

test "a disk that ignores a mode stops the run" with scenarios {
  with_tree(() => {
    main_host().edit_disk(disk => disk.fixed_mode = 0o777)
    file("t/a")
    set_all_times("t", early)
    expect run_command("/t") == CommandResult {
      exit_code: 1,
      stdout: "Changes\nfailed\ta\n",
      stderr: "normalize-tree: stopped before the end: a: this disk can't store its standard mode\n",
    }

    folder("u")
    expect run_command("/u").stdout == "Changes\nfailed\t.\n"
  })
}

test "two hard links have to get the same mode" with scenarios {
  with_tree(() => {
    folder("t/bin")
    file("t/bin/su", mode: 0o755)
    hard_link("t/bin/ls", "t/bin/su")
    set_all_times("t", early)
    expect run_command(ruled, input: "file\t4755\tbin/su")
      == refusal("bin/ls and bin/su are one file, but would get the modes 0755 and 4755")

    expect changes_by(ruled, input: "file\t755\tbin/su") == []
    expect changes_by(ruled, input: "file\t4755\tbin/*")
      == ["mode\tbin/ls\t0755\t4755", "mode\tbin/su\t0755\t4755"]
  })
}

test "a file can be ruled unreadable, even on a disk that can't be synced whole" with scenarios {
  with_tree(() => {
    file("t/a")
    built_in_order(["source", "cache"])
    main_host().edit_disk(disk => disk.file_system = each(ext4, fuse))
    _ = changes_by("{ruled} --pair source cache", input: "file\t200\ta")
    expect details("t/a").mode == 0o200 and seconds_before_cutoff("a") == 0
    expect changes_by("{ruled} --pair source cache", input: "file\t200\ta") == []
  })
}

test "a link is rewritten in a folder that's to be read-only, and the loan isn't listed"
    with scenarios {
  with_tree(() => {
    mode = each("0555", "0755", "0500")
    tree_with_link(mode.parse_digits(8) else panic("it's octal"))
    expected: List<Text> = [
      "mode\t.\t{mode}\t0555",
      "mode\tlib\t{mode}\t0555",
      "target\tlib/link\t/t/share\t../share",
      "mode\tshare\t{mode}\t0555",
    ]

    expect changes_by(ruled, input: sealed)
      == expected.filter(line => not line.ends_with("0555\t0555"))
    expect folder_modes() == [0o555, 0o555, 0o555]
    expect changes_by(ruled, input: sealed) == [] and target("t/lib/link") == "../share"
  })
}

test "a leftover is removed from a top that's to stay read-only" with scenarios {
  with_tree(() => {
    folder("t/.normalize-tree-staging")
    set_mode("t", 0o555)
    set_all_times("t", early)
    expect changes_by(ruled, input: sealed) == ["removed\t.normalize-tree-staging"]
    expect details("t").mode == 0o555
  })
}

test "a run that stops lists what's still lent, and the next takes it back" with scenarios {
  with_tree(() => {
    tree_with_link(0o555)
    main_host().edit_disk(disk => disk.supports_links = false)
    ended = run_command(ruled, input: sealed)
    expect ended.exit_code == 1
    expect ended.stdout == "Changes\nmode\t.\t0555\t0755\nmode\tlib\t0555\t0755\n"
    expect folder_modes() == [0o755, 0o755, 0o555]

    main_host().edit_disk(disk => disk.supports_links = true)
    _ = changes_by(ruled, input: sealed)
    expect folder_modes() == [0o555, 0o555, 0o555]
  })
}

test "whatever fails, no path gets a bit that it neither had nor is ruled to have" with scenarios {
  with_tree(() => {
    for path in ["t/d", "t/e"] { folder(path) }
    var text = ""
    for case in reverse Ruled.all {
      is_folder = case is :top | :written | :unwritten
      if is_folder { set_mode(case.path, case.had) } else { file(case.path, "secret", case.had) }
      if case.path.starts_with("t/d/") { hard_link(case.name, case.path) }
      kind = if is_folder { "folder" } else { "file" }
      text.add("{kind}\t{case.ends.to_radix(8)}\t{case.path.strip_prefix("t/") else "."}\n")
    }

    set_all_times("t", late)
    main_host().run_function(() => io.sync_tree("/"))

    simulate(() => _ = run_command(ruled, input: text))

    for case in Ruled.all {
      expect (details(case.path).mode & ~(case.had | case.ends | case.lent)) == 0
      if case.path.starts_with("t/d/") { expect details(case.name).mode == case.had }
    }

    _ = changes_by(ruled, input: text)
    expect changes_by(ruled, input: text) == []
    for case in Ruled.all { expect details(case.path).mode == case.ends }
  })
}
