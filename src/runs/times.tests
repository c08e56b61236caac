// Whole runs that clamp times and keep pairs in order.
import system { FileTime }
import server/scenarios { CommandResult, run_command }
import ../fixtures { cutoff, details, early, file, folder, hard_link, late, link, set_time }
import ../main { built_in_order, changes_by, refusal, seconds_before_cutoff, with_tree }

// A release that's made from a grammar, with each path's size, and its time once it's paired.
table Made | path: Str    | size: Int? | paired: Str {
  top      | "."          | none       | "1970-01-01T00:00:01Z"
  manual   | "doc"        | none       | "1970-01-01T00:00:00Z"
  page     | `doc/a\x09b` | 4          | "1970-01-01T00:00:01Z"
  parser   | "gram.c"     | 2          | "1970-01-01T00:00:00Z"
  object   | "gram.o"     | 2          | "1970-01-01T00:00:01Z"
  grammar  | "gram.y"     | 2          | "1969-12-31T23:59:59Z"
  index    | "index"      | 0          | "1970-01-01T00:00:01Z"
}

fn made_report(changes: fn(Made) -> Text) -> Text {
  inventory = Made.all.map(entry => if entry.size is some(size) {
    "file\t0644\t{entry.paired}\t{size}\t{entry.path}\n"
  } else {
    "folder\t0755\t{entry.paired}\t-\t{entry.path}\n"
  })

  "Inventory\n{inventory.join("")}\nChanges\n{Made.all.map(changes).join("")}"
}

test "late times go back to the cutoff, and the others stay to the nanosecond" with scenarios {
  with_tree(() => {
    for name in ["at", "before", "just_after"] { file("t/{name}") }
    link("t/link", "before")
    set_time("t", early)
    set_time("t/at", cutoff)
    set_time("t/before", cutoff - 1, 999_999_999)
    set_time("t/just_after", cutoff, 1)
    set_time("t/link", late)
    expect changes_by("/t") == [
      "modified\tjust_after\t2023-11-14T22:13:20.000000001Z\t2023-11-14T22:13:20Z",
      "accessed\tjust_after\t2023-11-14T22:13:20.000000001Z\t2023-11-14T22:13:20Z",
      "modified\tlink\t2027-01-15T08:00:00Z\t2023-11-14T22:13:20Z",
      "accessed\tlink\t2027-01-15T08:00:00Z\t2023-11-14T22:13:20Z",
    ]

    expect details("t/link").modified == FileTime.from_seconds(cutoff)
    expect details("t/before").modified == FileTime.from_seconds(cutoff - 1, 999_999_999)
    expect details("t").accessed == FileTime.from_seconds(early)
    expect changes_by("/t") == []
  })
}

test "pairs come from options and from a list, and may be named through links" with scenarios {
  with_tree(() => {
    built_in_order(["a.y", "a.c", "a.o", "other"])
    link("t/grammar", "a.y")
    hard_link("t/object", "t/a.o")
    list = "# comment\n\n./a.c\tobject\r\nobject\ta.o\n"
    _ = changes_by("/t --pair grammar a.c --pairs -", input: list)
    expect ["a.y", "a.c", "a.o", "other"].map(seconds_before_cutoff) == [2, 1, 0, 0]
    expect changes_by("/t --pair grammar a.c --pairs -", input: list) == []
  })
}

test "every list of pairs counts, and not just the last" with scenarios {
  with_tree(() => {
    built_in_order(["a.y", "a.c", "a.o"])
    file("yacc", "a.y\ta.c\n")
    file("cc", "a.c\ta.o\n")
    _ = changes_by("/t --pairs /yacc --pairs /cc")
    expect ["a.y", "a.c", "a.o"].map(seconds_before_cutoff) == [2, 1, 0]
  })
}

test "pairs from a file and from standard input make one chain, back to before 1970"
    with scenarios {
  with_tree(() => {
    folder("t/doc")
    file("t/doc/a\tb", "tab\n")
    for ending in ["y", "c", "o"] { file("t/gram.{ending}", "{ending}\n") }
    file("t/index")
    file("pairs.txt", "# Sources, and what is made from them\n\ngram.y\tgram.c\ndoc\tindex\n")
    _ = changes_by("/t --cutoff 2023-11-14T23:13:20+01:00")

    chained = "/t --cutoff 1 --pairs /pairs.txt --pairs -"
    was = "2023-11-14T22:13:20Z"
    expect run_command(chained, input: "./gram.c\tgram.o\r\n") == CommandResult {
      stdout: made_report(
        entry => "modified\t{entry.path}\t{was}\t{entry.paired}\n"
          + "accessed\t{entry.path}\t{was}\t1970-01-01T00:00:01Z\n"
      ),
    }

    unchanged = made_report(_ => "")
    expect run_command(chained, input: "./gram.c\tgram.o\r\n")
      == CommandResult { stdout: unchanged }
    expect run_command("/t --cutoff 1 -n --pair gram.o gram.y") == CommandResult {
      stdout: unchanged,
      stderr: "normalize-tree: warning: gram.y: this is older than its source gram.o, and stays so\n",
    }

    expect run_command("/t --cutoff 1 --pairs /pairs.txt --pair gram.c gram.y")
      == refusal("gram.c: the pairs say that it's generated from itself")

    expect run_command("/t --cutoff 1 --pair ../pairs.txt index")
      == refusal("a pair names ../pairs.txt, which isn't in the tree")

    expect run_command("/t --cutoff 1 --pairs - --rules -")
      == refusal("--rules can't read standard input if another option does")

    ended = run_command("/t --cutoff 2023-11-14T22:13:20.5Z")
    expect (ended.exit_code, ended.stdout) == (2, "") and ended.stderr.contains("whole")
  })
}

test "a stale cache stays stale, with a warning" with scenarios {
  with_tree(() => {
    built_in_order(["cache", "source"])
    ended = run_command("/t --pair source cache")
    expect ended.exit_code == 0 and ["cache", "source"].map(seconds_before_cutoff) == [1, 0]
    expect ended.stderr
      == "normalize-tree: warning: cache: this is older than its source source, and stays so\n"
  })
}

test "a mistake in the pairs is refused before anything is altered" with scenarios {
  with_tree(() => {
    built_in_order(["a", "b"])
    file("outside")
    expect run_command("/t --pair a c") == refusal("a pair names c, which isn't in the tree")
    expect run_command("/t --pair a ''") == refusal(`a pair names "", which isn't in the tree`)
    expect run_command("/t --pair ../outside a")
      == refusal("a pair names ../outside, which isn't in the tree")

    expect run_command("/t --pair a b --pair b a")
      == refusal("a: the pairs say that it's generated from itself")

    expect run_command("/t --pairs -", input: "a\tb\na b\n")
      == refusal("line 2 of the pairs isn't two paths with a tab between them")

    expect details("t/a").modified == FileTime.from_seconds(late)
  })
}
