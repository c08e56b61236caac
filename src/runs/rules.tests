// Whole runs that read rules, and find what their lines match.
import server/scenarios { CommandResult, run_command }
import ../fixtures { Sample, details, early, file, folder, link, set_all_times }
import ../main {
  built_in_order, changes_by, refusal, ruled, run_without_writing, seconds_before_cutoff, with_tree,
}

table BadLine       | text: Str             | message: Str {
  spaces            | "file 600 d/a"        | "isn't three fields with tabs between them"
  blank             | " "                   | "isn't three fields with tabs between them"
  extra_field       | "file\t600\td/a\t"    | "isn't three fields with tabs between them"
  unknown_kind      | "link\t600\td/a"      | "doesn't begin with file, folder or pair"
  short_mode        | "file\t60\td/a"       | "has a mode that isn't three or four octal digits"
  long_mode         | "file\t00600\td/a"    | "has a mode that isn't three or four octal digits"
  not_octal         | "file\t608\td/a"      | "has a mode that isn't three or four octal digits"
  signed_mode       | "file\t+600\td/a"     | "has a mode that isn't three or four octal digits"
  bad_escape        | "file\t600\td\\a"     | "has a backslash that doesn't begin one of the inventory's escapes"
  no_pattern        | "file\t600\t"         | "matches nothing"
  only_a_folder     | "file\t600\td"        | "matches nothing"
  only_a_file       | "folder\t700\td/a"    | "matches nothing"
  link_to_a_folder  | "folder\t700\tto_d"   | "matches nothing"
  unsearchable      | "folder\t655\td"      | "has a mode that doesn't let a folder's owner read and search it"
  unreadable        | "folder\t355\td"      | "has a mode that doesn't let a folder's owner read and search it"
  other_wildcards   | "pair\t**/*\td/*"     | "needs the same wildcards in both patterns, and at most one * and one **"
  no_source         | "pair\t*.c\t*.o"      | "finds no pair"
  nothing_generated | "pair\td/*\td/*.o"    | "finds no pair"
  same_file         | "pair\t**\t**"        | "finds no pair"
  from_a_link       | "pair\tto_*\td/*"     | "finds no pair"
  to_a_link         | "pair\td/*\tto_*"     | "finds no pair"
  to_a_folder       | "pair\t*/a\t*"        | "finds no pair"
  only_a_link       | "file\t600\tto_a"     | "matches nothing"
  through_a_link    | "file\t600\tto_d/a"   | "matches nothing"
  outside           | "file\t600\t../rules" | "matches nothing"
}

// A staged root, with each path's size if it's a file, and its mode under two sets of rules.
table Staged | path: Str                 | size: Int? | deliberate: Str | sealed: Str {
  top        | "."                       | none       | "0755"          | "0555"
  caches     | "__pycache__"             | none       | "0755"          | "0750"
  app_cache  | "__pycache__/app.pyc"     | 2          | "0644"          | "0644"
  app        | "app.py"                  | 2          | "0644"          | "0644"
  bin        | "bin"                     | none       | "0755"          | "0750"
  su         | "bin/su"                  | 3          | "4755"          | "0755"
  etc        | "etc"                     | none       | "0755"          | "0750"
  motd       | "etc/motd"                | 3          | "0644"          | "0640"
  ssl        | "etc/ssl"                 | none       | "0700"          | "0555"
  old_key    | "etc/ssl/.old.key"        | 4          | "0600"          | "0644"
  host_key   | "etc/ssl/host.key"        | 4          | "0600"          | "0644"
  public_key | "etc/ssl/public.key"      | 4          | "0644"          | "0644"
  lib        | "lib"                     | none       | "0755"          | "0750"
  x          | "lib/x"                   | none       | "0755"          | "0555"
  x_caches   | "lib/x/__pycache__"       | none       | "0755"          | "0555"
  m_cache    | "lib/x/__pycache__/m.pyc" | 2          | "0644"          | "0644"
  lone       | "lib/x/lone.py"           | 2          | "0644"          | "0644"
  m          | "lib/x/m.py"              | 2          | "0644"          | "0644"
  tmp        | "tmp"                     | none       | "1777"          | "0750"
  star       | "tmp/a*"                  | 0          | "0444"          | "0644"
  ab         | "tmp/ab"                  | 0          | "0644"          | "0644"
}

fn staged_report(
  mode: fn(Staged) -> Text,
  time: fn(Staged) -> Text,
  changes: fn(Staged) -> Text,
) -> CommandResult {
  inventory = Staged.all.map(entry => if entry.size is some(size) {
    "file\t{mode(entry)}\t{time(entry)}\t{size}\t{entry.path}\n"
  } else {
    "folder\t{mode(entry)}\t{time(entry)}\t-\t{entry.path}\n"
  })

  CommandResult {
    stdout: "Inventory\n{inventory.join("")}\nChanges\n{Staged.all.map(changes).join("")}",
  }
}

fn mode_line(entry: Staged, from: Str, to: Str) -> Text {
  if from == to { "" } else { "mode\t{entry.path}\t{from}\t{to}\n" }
}

fn paired_time(entry: Staged) -> Text {
  match entry {
    :motd => "2023-11-14T22:13:08Z"
    :app | :m => "2023-11-14T22:13:09Z"
    else => "2023-11-14T22:13:10Z"
  }
}

test "the last line that matches a file gives its mode, and others still count" with scenarios {
  with_tree(() => {
    folder("t/keys.key")
    for name in ["a.key", "b.key", "su"] { file("t/{name}", mode: 0o640) }
    link("t/l.key", "su")
    file("first", "# Keys\n\nfile\t400\tb.key\r\nfile\t600\t*.key\n")
    set_all_times("t", early)
    arguments = "/t --rules /first --rules -"
    expect changes_by(arguments, input: "file\t0000\ta.*\n")
      == ["mode\ta.key\t0640\t0000", "mode\tb.key\t0640\t0600", "mode\tsu\t0640\t0644"]

    expect ["a.key", "b.key", "su"].map(name => details("t/{name}").mode) == [0, 0o600, 0o644]
    expect changes_by(arguments, input: "file\t0000\ta.*\n") == []
  })
}

test "a line keeps its place in the order, with or without wildcards" with scenarios {
  with_tree(() => {
    built_in_order(["a.o", "a.s", "a.c"])
    dry = "{ruled} --dry-run"
    (first, second) = (each("a.c", "*.c"), each("a.c", "*.c"))
    expect run_command(dry, input: "file\t400\t{first}\nfile\t600\t{second}\n").stdout
      .contains("mode\ta.c\t0644\t0600\n")

    expect run_command(dry, input: "folder\t700\t{first}\nfolder\t700\t{second}\n")
      == refusal("standard input: line 1 matches nothing")

    pairs = "pair\t{first}\t{first.replace("c", "s")}\npair\t{second}\t{second.replace("c", "o")}\n"
    why = "this is older than its source a.c, and stays so"
    expect run_command(dry, input: pairs).stderr
      == "normalize-tree: warning: a.s: {why}\nnormalize-tree: warning: a.o: {why}\n"
  })
}

test "a manifest's lines mix with patterns" with scenarios {
  with_tree(() => {
    for path in ["t/bin", "t/etc"] { folder(path) }
    for name in ["bin/ls", "bin/su", "etc/*.key", "etc/a.key", "etc/b.key"] { file("t/{name}") }
    _ = changes_by("/t")

    manifest = """
      file\t400\tetc/a.key
      file\t755\tbin/su
      file\t600\tetc/*.key
      file\t640\tetc/b.key
      file\t444\tetc/\\x2a.key
      file\t4755\tbin/su
      folder\t700\tetc
      folder\t750\t.
      """

    expect changes_by(ruled, input: manifest) == [
      "mode\t.\t0755\t0750",
      "mode\tbin/su\t0644\t4755",
      "mode\tetc\t0755\t0700",
      "mode\tetc/*.key\t0644\t0444",
      "mode\tetc/a.key\t0644\t0600",
      "mode\tetc/b.key\t0644\t0640",
    ]

    expect run_command(ruled, input: "file\t600\tetc/a.key\nfile\t700\tetc\nfile\t644\tmissing\n")
      == refusal("standard input: line 2 matches nothing")

    expect run_command(
      ruled,
      input: "file\t600\tetc/a.key\nfile\t644\t**\npair\tbin/ls\tbin/ls.o\n",
    ) == refusal("standard input: line 3 finds no pair")
  })
}

test "the pairs that rules find join the others, under all their rules" with scenarios {
  with_tree(() => {
    built_in_order(["a.y", "a.c", "a.o", "lone.c", "stale.o", "stale.c"])
    twice = "pair\t*.c\t*.o\npair\t**/*.c\t**/*.o\n"
    expect run_command("{ruled} --pair a.o a.c", input: twice)
      == refusal("a.o: the pairs say that it's generated from itself")

    ended = run_command("{ruled} --pair a.y a.c", input: twice)
    expect ended.exit_code == 0
    expect ended.stderr
      == "normalize-tree: warning: stale.o: this is older than its source stale.c, and stays so\n"

    expect ["a.y", "a.c", "a.o", "lone.c", "stale.o", "stale.c"].map(seconds_before_cutoff)
      == [2, 1, 0, 0, 1, 0]
  })
}

test "one path may have a pair line and a mode line" with scenarios {
  with_tree(() => {
    file("t/app.el", Sample.source.contents)
    file("t/app.elc", Sample.cache.contents)
    _ = changes_by("/t")

    lines = "pair\tapp.el\tapp.elc\nfile\t444\tapp.el\n"
    expect changes_by("{ruled} --cutoff 1699999990", input: lines) == [
      "modified\t.\t2023-11-14T22:13:20Z\t2023-11-14T22:13:10Z",
      "accessed\t.\t2023-11-14T22:13:20Z\t2023-11-14T22:13:10Z",
      "mode\tapp.el\t0644\t0444",
      "modified\tapp.el\t2023-11-14T22:13:20Z\t2023-11-14T22:13:09Z",
      "accessed\tapp.el\t2023-11-14T22:13:20Z\t2023-11-14T22:13:10Z",
      "modified\tapp.elc\t2023-11-14T22:13:20Z\t2023-11-14T22:13:10Z",
      "accessed\tapp.elc\t2023-11-14T22:13:20Z\t2023-11-14T22:13:10Z",
    ]

    expect run_command("/t --cutoff 1699999990 --dry-run --digests") == CommandResult {
      stdout: """
        Inventory
        folder\t0755\t2023-11-14T22:13:10Z\t-\t-\t.
        file\t0644\t2023-11-14T22:13:09Z\t6\t{Sample.source.digest}\tapp.el
        file\t0644\t2023-11-14T22:13:10Z\t5\t{Sample.cache.digest}\tapp.elc

        Changes
        mode\tapp.el\t0444\t0644

        """,
    }
  })
}

test "a staged root gets its deliberate modes and its pairs from rules" with scenarios {
  with_tree(() => {
    for entry in Staged.all[1..] {
      path = "t/{entry.path}"
      if entry.size is some(size) { file(path, "x".repeat(size)) } else { folder(path) }
    }

    file(
      "modes.txt",
      """
        # Deliberate modes
        file\t4755\tbin/su
        folder\t1777\ttmp

        file\t600\t**/*.key
        folder\t0700\tetc/ssl/**
        file\t444\ttmp/a\\x2a
        """,
    )

    file("late.txt", "file\t644\tetc/*/public.key\n")
    _ = changes_by("/t")

    with_modes = "/t --rules /modes.txt --rules /late.txt"
    at_cutoff = "2023-11-14T22:13:20Z"
    expect run_command(with_modes) == staged_report(
      entry => entry.deliberate,
      _ => at_cutoff,
      entry => mode_line(entry, if entry.size is none { "0755" } else { "0644" }, entry.deliberate),
    )

    expect run_command(with_modes)
      == staged_report(entry => entry.deliberate, _ => at_cutoff, _ => "")

    expect run_command(
      "{with_modes} --cutoff 1699999990 --rules - --pair etc/motd app.py",
      input: "pair\t**/*.py\t**/__pycache__/*.pyc\n",
    )
      == staged_report(
        entry => entry.deliberate,
        paired_time,
        entry => "modified\t{entry.path}\t{at_cutoff}\t{paired_time(entry)}\n"
          + "accessed\t{entry.path}\t{at_cutoff}\t2023-11-14T22:13:10Z\n",
      )

    expect run_command(
      "{ruled} --cutoff 1699999990 --dry-run",
      input: "folder\t555\t**\nfolder\t750\t*\nfile\t640\tetc/*\n",
    )
      == staged_report(
        entry => entry.sealed,
        paired_time,
        entry => mode_line(entry, entry.deliberate, entry.sealed),
      )

    expect run_command(ruled, input: "# Keys\nfile\t600\tetc/ssl/*.key\nfile\t600\tetc/ssl\n")
      == refusal("standard input: line 3 matches nothing")

    expect run_command(ruled, input: "folder\t644\tetc\n")
      == refusal("standard input: line 1 {BadLine.unsearchable.message}")

    expect run_command(ruled, input: "file\t4755\tbin/su\npair\t**/*.py\t__pycache__/*.pyc\n")
      == refusal("standard input: line 2 {BadLine.other_wildcards.message}")
  })
}

test "a bad rule is refused by its file and line, and nothing is altered" with scenarios {
  with_tree(() => {
    folder("t/d")
    file("t/d/a")
    link("t/to_a", "d/a")
    link("t/to_d", "d")
    for line in BadLine.all {
      text = "# Modes\n\nfile\t600\t**\n{line.text}\n"
      file("rules", text)
      expect run_without_writing("/t --rules /rules") == refusal("/rules: line 4 {line.message}")
      expect run_without_writing(ruled, input: text)
        == refusal("standard input: line 4 {line.message}")
    }
  })
}

test "the first line that finds nothing is the one that's named" with scenarios {
  with_tree(() => {
    expect run_command(ruled, input: "pair\ta\tb\nfile\t600\ta\n")
      == refusal("standard input: line 1 finds no pair")

    expect run_command(ruled, input: "file\t600\ta\npair\ta\tb\n")
      == refusal("standard input: line 1 matches nothing")
  })
}

test "rules can't share standard input with another option" with scenarios {
  with_tree(() => {
    expect run_command(each("{ruled} --rules -", "{ruled} --pairs -", "/t --pairs - --rules -"))
      == refusal("--rules can't read standard input if another option does")
  })
}
