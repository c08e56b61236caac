// These tests run the real main on a simulated machine, where the tree is /t. Those here are about
// the command as a whole. The rest are in runs/, by subject, and share the helpers that come first.
import system { FileTime }
import server/scenarios { CommandResult, main_host, run_command, start_command }
import ./fixtures {
  Sample, cutoff, details, early, file, folder, hard_link, late, link, set_all_times, set_mode,
  set_time,
}

pub fn with_tree(scene: fn()) {
  scenarios.run(main, autostart: false, settings: ["SOURCE_DATE_EPOCH={cutoff}"], () => {
    folder("t")
    scene()
  })
}

// Runs the tool, which has to succeed, and returns the lines that list its changes.
pub fn changes_by(arguments: Str, input: Str = "") -> List<Text> {
  ended = run_command(arguments, input: input)
  expect ended.exit_code == 0 and ended.stderr == ""
  (_, changes) = ended.stdout.cut_text("\nChanges\n")
  (changes else panic("there's no list of changes")).lines().map(line => "{line}")
}

pub fn refusal(message: Str) -> CommandResult {
  CommandResult { exit_code: 2, stderr: "normalize-tree: {message}\n" }
}

// Runs the tool, which mustn't so much as try to change the disk.
pub fn run_without_writing(arguments: Str, input: Str = "") -> CommandResult {
  tried_before = main_host().edit_disk(disk => disk.changes_tried)
  ended = run_command(arguments, input: input)
  expect main_host().edit_disk(disk => disk.changes_tried) == tried_before
  ended
}

// Makes files whose times are late, and in the order given.
pub fn built_in_order(names: [Str]) {
  for at, name in names {
    file("t/{name}")
    set_time("t/{name}", late, at)
  }
}

pub fn seconds_before_cutoff(name: Str) -> Int { cutoff - details("t/{name}").modified.seconds }

// A tree that needs every kind of change.
pub fn untidy_tree() {
  folder("t/d", 0o700)
  file("store", "shared", mode: 0o600)
  hard_link("t/d/shared", "store")
  link("t/d/link", "/t/source")
  built_in_order(["source", "cache"])
  set_time("t/d", early)
}

// The arguments for `untidy_tree`.
pub const normalize = "/t --pair source cache"

// The arguments for rules on standard input.
pub const ruled = "/t --rules -"

test "the inventory is sorted by path, and shows both kinds of link" with scenarios {
  with_tree(() => {
    folder("t/a")
    file("t/b", "four")
    hard_link("t/a/c", "t/b")
    file("t/a.\n")
    link("t/l", "b")
    set_all_times("t", early)
    expected = """
      Inventory
      folder\t0755\t2020-09-13T12:26:40Z\t-\t.
      folder\t0755\t2020-09-13T12:26:40Z\t-\ta
      file\t0644\t2020-09-13T12:26:40Z\t0\ta.\\x0a
      file\t0644\t2020-09-13T12:26:40Z\t4\ta/c
      file\t0644\t2020-09-13T12:26:40Z\t4\tb\t= a/c
      link\t-\t2020-09-13T12:26:40Z\t-\tl\t-> b

      Changes

      """

    expect run_command("/t") == CommandResult { stdout: expected }
  })
}

test "a tree that's missing, or can't all be read, is refused" with scenarios {
  with_tree(() => {
    expect run_command("/x")
      == CommandResult { exit_code: 2, stderr: "normalize-tree: \"/x\": no such file or folder\n" }

    folder("t/a")
    set_mode("t/a", 0)
    expect run_command("/t")
      == CommandResult { exit_code: 2, stderr: "normalize-tree: \"a\": access is denied\n" }
  })
}

test "a report that's lost has its own exit code" with scenarios {
  with_tree(() => {
    process = start_command("/t")
    process.close_output()
    expect process.wait_for_exit(1m) == 3
  })
}

test "the cutoff comes from --cutoff, or else from SOURCE_DATE_EPOCH" with scenarios {
  scenarios.run(main, autostart: false, () => {
    folder("t")
    expect run_command("/t") == refusal("give --cutoff, or set SOURCE_DATE_EPOCH")
    expect run_command("SOURCE_DATE_EPOCH=soon /t")
      == refusal("SOURCE_DATE_EPOCH has to be whole seconds since 1970")

    expect run_command("/t --cutoff soon").exit_code == 2
    _ = changes_by("SOURCE_DATE_EPOCH=5 /t --cutoff 2020-09-13T12:26:40Z")
    expect details("t").modified == FileTime.from_seconds(early)
  })
}

test "any run is refused while FAKEROOTKEY is set and not empty" with scenarios {
  with_tree(() => {
    untidy_tree()
    key = "FAKEROOTKEY={each("1234", "0", "false", "' '")}"
    arguments = "{normalize} {each("", "--dry-run")} {each("", "--digests")}"
    expect run_without_writing("{key} {arguments}")
      == refusal("it can't run under fakeroot, where tar would see other details than it does")

    expect run_command("{key} --help") == run_command("--help")
    expect run_command("FAKEROOTKEY= {arguments}").exit_code == 0
  })
}

test "a dry run prints what a real one does, and alters nothing" with scenarios {
  with_tree(() => {
    untidy_tree()
    set_all_times("t", late)
    dry = run_without_writing("{normalize} --dry-run")

    set_all_times("t", late)  // Reading a folder moves its access time.
    expect dry.exit_code == 0 and dry == run_command(normalize)
  })
}

test "a tree with something mounted in it is refused" with scenarios {
  with_tree(() => {
    folder("t/proc", 0o555)
    file("t/resolv.conf")
    name = each("proc", "resolv.conf")
    main_host().edit_disk(disk => disk.mount("/t/{name}"))
    expect run_command("/t") == refusal("{name}: something is mounted here")
  })
}

test "the last line that matches a file gives its mode, and others still count" with scenarios {
  with_tree(() => {
    folder("t/keys.key")
    for name in ["a.key", "b.key", "su"] { file("t/{name}", mode: 0o640) }
    link("t/l.key", "su")
    file("first", "# Keys\n\nfile\t400\tb.key\r\nfile\t600\t*.key\n")
    set_all_times("t", early)
    arguments = "/t --rules /first --rules -"
    expect changes_by(arguments, input: "file\t0000\ta.*\n")
      == ["mode\ta.key\t0640\t0000", "mode\tb.key\t0640\t0600", "mode\tsu\t0640\t0644"]

    expect ["a.key", "b.key", "su"].map(name => details("t/{name}").mode) == [0, 0o600, 0o644]
    expect changes_by(arguments, input: "file\t0000\ta.*\n") == []
  })
}

table BadLine       | text: Str             | message: Str {
  spaces            | "file 600 d/a"        | "isn't three fields with tabs between them"
  blank             | " "                   | "isn't three fields with tabs between them"
  extra_field       | "file\t600\td/a\t"    | "isn't three fields with tabs between them"
  unknown_kind      | "link\t600\td/a"      | "doesn't begin with file, folder or pair"
  short_mode        | "file\t60\td/a"       | "has a mode that isn't three or four octal digits"
  long_mode         | "file\t00600\td/a"    | "has a mode that isn't three or four octal digits"
  not_octal         | "file\t608\td/a"      | "has a mode that isn't three or four octal digits"
  signed_mode       | "file\t+600\td/a"     | "has a mode that isn't three or four octal digits"
  bad_escape        | "file\t600\td\\a"     | "has a backslash that doesn't begin one of the inventory's escapes"
  no_pattern        | "file\t600\t"         | "matches nothing"
  only_a_folder     | "file\t600\td"        | "matches nothing"
  only_a_file       | "folder\t700\td/a"    | "matches nothing"
  link_to_a_folder  | "folder\t700\tto_d"   | "matches nothing"
  unsearchable      | "folder\t655\td"      | "has a mode that doesn't let a folder's owner read and search it"
  unreadable        | "folder\t355\td"      | "has a mode that doesn't let a folder's owner read and search it"
  other_wildcards   | "pair\t**/*\td/*"     | "needs the same wildcards in both patterns, and at most one * and one **"
  no_source         | "pair\t*.c\t*.o"      | "finds no pair"
  nothing_generated | "pair\td/*\td/*.o"    | "finds no pair"
  same_file         | "pair\t**\t**"        | "finds no pair"
  from_a_link       | "pair\tto_*\td/*"     | "finds no pair"
  to_a_link         | "pair\td/*\tto_*"     | "finds no pair"
  to_a_folder       | "pair\t*/a\t*"        | "finds no pair"
  only_a_link       | "file\t600\tto_a"     | "matches nothing"
  through_a_link    | "file\t600\tto_d/a"   | "matches nothing"
  outside           | "file\t600\t../rules" | "matches nothing"
}

test "a bad rule is refused by its file and line, and nothing is altered" with scenarios {
  with_tree(() => {
    folder("t/d")
    file("t/d/a")
    link("t/to_a", "d/a")
    link("t/to_d", "d")
    for line in BadLine.all {
      text = "# Modes\n\nfile\t600\t**\n{line.text}\n"
      file("rules", text)
      expect run_without_writing("/t --rules /rules") == refusal("/rules: line 4 {line.message}")
      expect run_without_writing(ruled, input: text)
        == refusal("standard input: line 4 {line.message}")
    }
  })
}

test "the pairs that rules find join the others, under all their rules" with scenarios {
  with_tree(() => {
    built_in_order(["a.y", "a.c", "a.o", "lone.c", "stale.o", "stale.c"])
    twice = "pair\t*.c\t*.o\npair\t**/*.c\t**/*.o\n"
    expect run_command("{ruled} --pair a.o a.c", input: twice)
      == refusal("a.o: the pairs say that it's generated from itself")

    ended = run_command("{ruled} --pair a.y a.c", input: twice)
    expect ended.exit_code == 0
    expect ended.stderr
      == "normalize-tree: warning: stale.o: this is older than its source stale.c, and stays so\n"

    expect ["a.y", "a.c", "a.o", "lone.c", "stale.o", "stale.c"].map(seconds_before_cutoff)
      == [2, 1, 0, 0, 1, 0]
  })
}

test "the first line that finds nothing is the one that's named" with scenarios {
  with_tree(() => {
    expect run_command(ruled, input: "pair\ta\tb\nfile\t600\ta\n")
      == refusal("standard input: line 1 finds no pair")

    expect run_command(ruled, input: "file\t600\ta\npair\ta\tb\n")
      == refusal("standard input: line 1 matches nothing")
  })
}

test "a line keeps its place in the order, with or without wildcards" with scenarios {
  with_tree(() => {
    built_in_order(["a.o", "a.s", "a.c"])
    dry = "{ruled} --dry-run"
    (first, second) = (each("a.c", "*.c"), each("a.c", "*.c"))
    expect run_command(dry, input: "file\t400\t{first}\nfile\t600\t{second}\n").stdout
      .contains("mode\ta.c\t0644\t0600\n")

    expect run_command(dry, input: "folder\t700\t{first}\nfolder\t700\t{second}\n")
      == refusal("standard input: line 1 matches nothing")

    pairs = "pair\t{first}\t{first.replace("c", "s")}\npair\t{second}\t{second.replace("c", "o")}\n"
    why = "this is older than its source a.c, and stays so"
    expect run_command(dry, input: pairs).stderr
      == "normalize-tree: warning: a.s: {why}\nnormalize-tree: warning: a.o: {why}\n"
  })
}

test "a manifest's lines mix with patterns" with scenarios {
  with_tree(() => {
    for path in ["t/bin", "t/etc"] { folder(path) }
    for name in ["bin/ls", "bin/su", "etc/*.key", "etc/a.key", "etc/b.key"] { file("t/{name}") }
    _ = changes_by("/t")

    manifest = """
      file\t400\tetc/a.key
      file\t755\tbin/su
      file\t600\tetc/*.key
      file\t640\tetc/b.key
      file\t444\tetc/\\x2a.key
      file\t4755\tbin/su
      folder\t700\tetc
      folder\t750\t.
      """

    expect changes_by(ruled, input: manifest) == [
      "mode\t.\t0755\t0750",
      "mode\tbin/su\t0644\t4755",
      "mode\tetc\t0755\t0700",
      "mode\tetc/*.key\t0644\t0444",
      "mode\tetc/a.key\t0644\t0600",
      "mode\tetc/b.key\t0644\t0640",
    ]

    expect run_command(ruled, input: "file\t600\tetc/a.key\nfile\t700\tetc\nfile\t644\tmissing\n")
      == refusal("standard input: line 2 matches nothing")

    expect run_command(
      ruled,
      input: "file\t600\tetc/a.key\nfile\t644\t**\npair\tbin/ls\tbin/ls.o\n",
    ) == refusal("standard input: line 3 finds no pair")
  })
}

test "one path may have a pair line and a mode line" with scenarios {
  with_tree(() => {
    file("t/app.el", Sample.source.contents)
    file("t/app.elc", Sample.cache.contents)
    _ = changes_by("/t")

    lines = "pair\tapp.el\tapp.elc\nfile\t444\tapp.el\n"
    expect changes_by("{ruled} --cutoff 1699999990", input: lines) == [
      "modified\t.\t2023-11-14T22:13:20Z\t2023-11-14T22:13:10Z",
      "accessed\t.\t2023-11-14T22:13:20Z\t2023-11-14T22:13:10Z",
      "mode\tapp.el\t0644\t0444",
      "modified\tapp.el\t2023-11-14T22:13:20Z\t2023-11-14T22:13:09Z",
      "accessed\tapp.el\t2023-11-14T22:13:20Z\t2023-11-14T22:13:10Z",
      "modified\tapp.elc\t2023-11-14T22:13:20Z\t2023-11-14T22:13:10Z",
      "accessed\tapp.elc\t2023-11-14T22:13:20Z\t2023-11-14T22:13:10Z",
    ]

    expect run_command("/t --cutoff 1699999990 --dry-run --digests") == CommandResult {
      stdout: """
        Inventory
        folder\t0755\t2023-11-14T22:13:10Z\t-\t-\t.
        file\t0644\t2023-11-14T22:13:09Z\t6\t{Sample.source.digest}\tapp.el
        file\t0644\t2023-11-14T22:13:10Z\t5\t{Sample.cache.digest}\tapp.elc

        Changes
        mode\tapp.el\t0444\t0644

        """,
    }
  })
}

test "rules can't share standard input with another option" with scenarios {
  with_tree(() => {
    expect run_command(each("{ruled} --rules -", "{ruled} --pairs -", "/t --pairs - --rules -"))
      == refusal("--rules can't read standard input if another option does")
  })
}

// A staged root, with each path's size if it's a file, and its mode under two sets of rules.
table Staged | path: Str                 | size: Int? | deliberate: Str | sealed: Str {
  top        | "."                       | none       | "0755"          | "0555"
  caches     | "__pycache__"             | none       | "0755"          | "0750"
  app_cache  | "__pycache__/app.pyc"     | 2          | "0644"          | "0644"
  app        | "app.py"                  | 2          | "0644"          | "0644"
  bin        | "bin"                     | none       | "0755"          | "0750"
  su         | "bin/su"                  | 3          | "4755"          | "0755"
  etc        | "etc"                     | none       | "0755"          | "0750"
  motd       | "etc/motd"                | 3          | "0644"          | "0640"
  ssl        | "etc/ssl"                 | none       | "0700"          | "0555"
  old_key    | "etc/ssl/.old.key"        | 4          | "0600"          | "0644"
  host_key   | "etc/ssl/host.key"        | 4          | "0600"          | "0644"
  public_key | "etc/ssl/public.key"      | 4          | "0644"          | "0644"
  lib        | "lib"                     | none       | "0755"          | "0750"
  x          | "lib/x"                   | none       | "0755"          | "0555"
  x_caches   | "lib/x/__pycache__"       | none       | "0755"          | "0555"
  m_cache    | "lib/x/__pycache__/m.pyc" | 2          | "0644"          | "0644"
  lone       | "lib/x/lone.py"           | 2          | "0644"          | "0644"
  m          | "lib/x/m.py"              | 2          | "0644"          | "0644"
  tmp        | "tmp"                     | none       | "1777"          | "0750"
  star       | "tmp/a*"                  | 0          | "0444"          | "0644"
  ab         | "tmp/ab"                  | 0          | "0644"          | "0644"
}

fn staged_report(
  mode: fn(Staged) -> Text,
  time: fn(Staged) -> Text,
  changes: fn(Staged) -> Text,
) -> CommandResult {
  inventory = Staged.all.map(entry => if entry.size is some(size) {
    "file\t{mode(entry)}\t{time(entry)}\t{size}\t{entry.path}\n"
  } else {
    "folder\t{mode(entry)}\t{time(entry)}\t-\t{entry.path}\n"
  })

  CommandResult {
    stdout: "Inventory\n{inventory.join("")}\nChanges\n{Staged.all.map(changes).join("")}",
  }
}

fn mode_line(entry: Staged, from: Str, to: Str) -> Text {
  if from == to { "" } else { "mode\t{entry.path}\t{from}\t{to}\n" }
}

fn paired_time(entry: Staged) -> Text {
  match entry {
    :motd => "2023-11-14T22:13:08Z"
    :app | :m => "2023-11-14T22:13:09Z"
    else => "2023-11-14T22:13:10Z"
  }
}

test "a staged root gets its deliberate modes and its pairs from rules" with scenarios {
  with_tree(() => {
    for entry in Staged.all[1..] {
      path = "t/{entry.path}"
      if entry.size is some(size) { file(path, "x".repeat(size)) } else { folder(path) }
    }

    file(
      "modes.txt",
      """
        # Deliberate modes
        file\t4755\tbin/su
        folder\t1777\ttmp

        file\t600\t**/*.key
        folder\t0700\tetc/ssl/**
        file\t444\ttmp/a\\x2a
        """,
    )

    file("late.txt", "file\t644\tetc/*/public.key\n")
    _ = changes_by("/t")

    with_modes = "/t --rules /modes.txt --rules /late.txt"
    at_cutoff = "2023-11-14T22:13:20Z"
    expect run_command(with_modes) == staged_report(
      entry => entry.deliberate,
      _ => at_cutoff,
      entry => mode_line(entry, if entry.size is none { "0755" } else { "0644" }, entry.deliberate),
    )

    expect run_command(with_modes)
      == staged_report(entry => entry.deliberate, _ => at_cutoff, _ => "")

    expect run_command(
      "{with_modes} --cutoff 1699999990 --rules - --pair etc/motd app.py",
      input: "pair\t**/*.py\t**/__pycache__/*.pyc\n",
    )
      == staged_report(
        entry => entry.deliberate,
        paired_time,
        entry => "modified\t{entry.path}\t{at_cutoff}\t{paired_time(entry)}\n"
          + "accessed\t{entry.path}\t{at_cutoff}\t2023-11-14T22:13:10Z\n",
      )

    expect run_command(
      "{ruled} --cutoff 1699999990 --dry-run",
      input: "folder\t555\t**\nfolder\t750\t*\nfile\t640\tetc/*\n",
    )
      == staged_report(
        entry => entry.sealed,
        paired_time,
        entry => mode_line(entry, entry.deliberate, entry.sealed),
      )

    expect run_command(ruled, input: "# Keys\nfile\t600\tetc/ssl/*.key\nfile\t600\tetc/ssl\n")
      == refusal("standard input: line 3 matches nothing")

    expect run_command(ruled, input: "folder\t644\tetc\n")
      == refusal("standard input: line 1 {BadLine.unsearchable.message}")

    expect run_command(ruled, input: "file\t4755\tbin/su\npair\t**/*.py\t__pycache__/*.pyc\n")
      == refusal("standard input: line 2 {BadLine.other_wildcards.message}")
  })
}

test "digests tell files of one size apart, and are all that the option adds" with scenarios {
  with_tree(() => {
    folder("t/lib")
    for name in ["a.txt", "lib/same as a"] { file("t/{name}", Sample.abc.contents) }
    file("t/b.txt", Sample.abd.contents)
    file("t/empty")
    file("t/lib/café", "é\r\n".repeat(40))
    _ = changes_by("/t")

    accented = "334e7c7ce511a3b7be660e9fc56731843aa557d2ee317aacc70556810ab2ba45"
    expect run_command("/t --digests") == CommandResult {
      stdout: """
        Inventory
        folder\t0755\t2023-11-14T22:13:20Z\t-\t-\t.
        file\t0644\t2023-11-14T22:13:20Z\t3\t{Sample.abc.digest}\ta.txt
        file\t0644\t2023-11-14T22:13:20Z\t3\t{Sample.abd.digest}\tb.txt
        file\t0644\t2023-11-14T22:13:20Z\t0\t{Sample.empty.digest}\tempty
        folder\t0755\t2023-11-14T22:13:20Z\t-\t-\tlib
        file\t0644\t2023-11-14T22:13:20Z\t160\t{accented}\tlib/café
        file\t0644\t2023-11-14T22:13:20Z\t3\t{Sample.abc.digest}\tlib/same as a

        Changes

        """,
    }

    expect run_command("/t") == CommandResult {
      stdout: """
        Inventory
        folder\t0755\t2023-11-14T22:13:20Z\t-\t.
        file\t0644\t2023-11-14T22:13:20Z\t3\ta.txt
        file\t0644\t2023-11-14T22:13:20Z\t3\tb.txt
        file\t0644\t2023-11-14T22:13:20Z\t0\tempty
        folder\t0755\t2023-11-14T22:13:20Z\t-\tlib
        file\t0644\t2023-11-14T22:13:20Z\t160\tlib/café
        file\t0644\t2023-11-14T22:13:20Z\t3\tlib/same as a

        Changes

        """,
    }
  })
}

test "each hard link shows its file's digest, and a symbolic link shows none" with scenarios {
  with_tree(() => {
    file("store", Sample.abc.contents)
    for name in ["a", "b"] { hard_link("t/{name}", "store") }
    link("t/l", "a")
    set_all_times("t", early)
    expect run_command("/t --digests") == CommandResult {
      stdout: """
        Inventory
        folder\t0755\t2020-09-13T12:26:40Z\t-\t-\t.
        file\t0644\t2020-09-13T12:26:40Z\t3\t{Sample.abc.digest}\ta
        file\t0644\t2020-09-13T12:26:40Z\t3\t{Sample.abc.digest}\tb\t= a
        link\t-\t2020-09-13T12:26:40Z\t-\t-\tl\t-> a

        Changes

        """,
    }

    expect details("store").links == 3 and details("store").accessed == FileTime.from_seconds(early)
  })
}

test "digests go with pairs and rules, and the changes keep their form" with scenarios {
  with_tree(() => {
    folder("t/etc")
    file("t/app.el", Sample.source.contents)
    file("t/app.elc", Sample.cache.contents)
    file("t/etc/host.key", Sample.key.contents)
    _ = changes_by("/t")

    arguments = "{ruled} --digests --cutoff 1699999990 --pair app.el app.elc"
    expect run_command(arguments, input: "file\t600\t**/*.key\n") == CommandResult {
      stdout: """
        Inventory
        folder\t0755\t2023-11-14T22:13:10Z\t-\t-\t.
        file\t0644\t2023-11-14T22:13:09Z\t6\t{Sample.source.digest}\tapp.el
        file\t0644\t2023-11-14T22:13:10Z\t5\t{Sample.cache.digest}\tapp.elc
        folder\t0755\t2023-11-14T22:13:10Z\t-\t-\tetc
        file\t0600\t2023-11-14T22:13:10Z\t4\t{Sample.key.digest}\tetc/host.key

        Changes
        modified\t.\t2023-11-14T22:13:20Z\t2023-11-14T22:13:10Z
        accessed\t.\t2023-11-14T22:13:20Z\t2023-11-14T22:13:10Z
        modified\tapp.el\t2023-11-14T22:13:20Z\t2023-11-14T22:13:09Z
        accessed\tapp.el\t2023-11-14T22:13:20Z\t2023-11-14T22:13:10Z
        modified\tapp.elc\t2023-11-14T22:13:20Z\t2023-11-14T22:13:10Z
        accessed\tapp.elc\t2023-11-14T22:13:20Z\t2023-11-14T22:13:10Z
        modified\tetc\t2023-11-14T22:13:20Z\t2023-11-14T22:13:10Z
        accessed\tetc\t2023-11-14T22:13:20Z\t2023-11-14T22:13:10Z
        mode\tetc/host.key\t0644\t0600
        modified\tetc/host.key\t2023-11-14T22:13:20Z\t2023-11-14T22:13:10Z
        accessed\tetc/host.key\t2023-11-14T22:13:20Z\t2023-11-14T22:13:10Z

        """,
    }
  })
}

test "a dry run prints the digests, and still makes no change" with scenarios {
  with_tree(() => {
    folder("t/bin")
    file("t/bin/su", Sample.su.contents)
    file(`t/a\b`, Sample.x.contents)
    _ = changes_by("/t")

    ended = run_without_writing("{ruled} --digests --dry-run", input: "file\t4755\tbin/su\n")
    expect ended == CommandResult {
      stdout: """
        Inventory
        folder\t0755\t2023-11-14T22:13:20Z\t-\t-\t.
        file\t0644\t2023-11-14T22:13:20Z\t1\t{Sample.x.digest}\ta\\\\b
        folder\t0755\t2023-11-14T22:13:20Z\t-\t-\tbin
        file\t4755\t2023-11-14T22:13:20Z\t3\t{Sample.su.digest}\tbin/su

        Changes
        mode\tbin/su\t0644\t4755

        """,
    }
  })
}

const closed_a = "a: its digest can't be had: access is denied"

test "a file has a digest in the run that closes it, and then gets a run refused" with scenarios {
  with_tree(() => {
    file("t/a", Sample.abc.contents)
    ended = run_command("{ruled} --digests", input: "file\t200\ta")
    expect ended.exit_code == 0 and ended.stdout.contains("\t{Sample.abc.digest}\ta\n")

    set_mode("t", 0o700)
    expect run_command("{ruled} --digests", input: "file\t200\ta") == refusal(closed_a)
    expect details("t").mode == 0o700
    expect run_command("{ruled} --digests", input: "file\t600\tmissing\n")
      == refusal("standard input: line 1 matches nothing")
  })
}

test "a closed file is read once it has its new mode, which a dry run can't do" with scenarios {
  with_tree(() => {
    file("t/a", Sample.abc.contents, mode: each(0, 0o200))
    expect run_command("/t --digests --dry-run") == refusal(closed_a)

    set_all_times("t", late)
    ended = run_command("/t --digests")
    expect ended.exit_code == 0 and ended.stdout.contains("\t{Sample.abc.digest}\ta\n")
    main_host().edit_disk(disk => disk.restart(each(0..4)))
    expect details("t/a").accessed == FileTime.from_seconds(cutoff)
    expect changes_by("/t --digests") == []
  })
}

test "a closed file that's shared has no digest, and nothing is altered" with scenarios {
  with_tree(() => {
    file("t/a", mode: 0o200)
    hard_link("store", "t/a")
    set_mode("t", 0o700)
    expect run_command("/t --digests") == refusal(closed_a) and details("t").mode == 0o700
  })
}

test "whichever call fails, no digest is wrong, and the exit code says if anything was altered"
    with scenarios {
  with_tree(() => {
    file("t/a", Sample.abc.contents)
    file("t/b", Sample.abd.contents)
    var without_digest = List<CommandResult>()
    for call in 0..200 {
      set_mode("t/a", 0)
      set_all_times("t", early)
      main_host().edit_disk(disk => disk.failing_calls = [call])
      ended = run_command("/t --digests")
      main_host().edit_disk(disk => disk.failing_calls = [])
      expect ended.stdout.contains("Inventory") == (ended.exit_code == 0)
      if ended.stderr.contains("digest") { without_digest.push_unique(ended) }
      if ended.exit_code == 0 {
        expect ended.stdout.contains("\t{Sample.abc.digest}\ta\n")
        expect ended.stdout.contains("\t{Sample.abd.digest}\tb\n")
      }
    }

    why = "its digest can't be had: the system reported an error"
    expect without_digest == [
      refusal("a: {why}"),
      refusal("b: {why}"),
      CommandResult {
        exit_code: 1,
        stdout: "Changes\nmode\ta\t0000\t0644\n",
        stderr: "normalize-tree: stopped before the end: a: {why}\n",
      },
    ]
  })
}
