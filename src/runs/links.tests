// Whole runs that rewrite symbolic links.
import system { FileTime }
import server/scenarios { run_command }
import ../fixtures { details, early, file, folder, hard_link, link, set_all_times, target }
import ../main { changes_by, with_tree }

// A link at t/bin/link, in the tree that the first test builds.
table Spelling         | written: Str            | expected: Str {
  already_right        | "../lib/v2/x"           | "../lib/v2/x"
  absolute             | "/t/lib/v2/x"           | "../lib/v2/x"
  untidy               | ".//../bin/../lib/v2/"  | "../lib/v2"
  out_and_back         | "../../t/lib"           | "../lib"
  by_an_outside_link   | "/alias/lib"            | "../lib"
  by_an_inside_link    | "../current/x"          | "../lib/v2/x"
  up_from_a_link       | "../current/.."         | "../lib"
  to_a_link            | "/t/current"            | "../current"
  to_the_top           | "/t"                    | ".."
  to_its_own_folder    | "../bin"                | "."
  external             | "/t2/./x"               | "/t2/./x"
  external_and_missing | "/usr/lib/libx.so"      | "/usr/lib/libx.so"
  to_an_outside_link   | "/alias"                | "/alias"
  through_proc         | "/proc/self/root/t/lib" | "/proc/self/root/t/lib"
}

test "an internal link gets one spelling, and an external one stays" with scenarios {
  with_tree(() => {
    for path in ["t/bin", "t/lib/v2", "t2", "proc/self"] { folder(path) }
    for path in ["t/lib/v2/x", "t2/x"] { file(path) }
    link("t/current", "lib/v2")
    link("alias", "t")
    link("proc/self/root", "/")
    for case in Spelling.all { link("t/bin/{case.name}", case.written) }
    set_all_times("t", early)

    rewritten = Spelling.all.filter(case => case.written != case.expected)
    expect changes_by("/alias")
      == rewritten.map(case => "target\tbin/{case.name}\t{case.written}\t{case.expected}").sorted()

    for path in ["t", "t/bin", "t/bin/absolute"] {
      expect details(path).modified == FileTime.from_seconds(early)
    }

    expect changes_by("/t") == []
    for case in Spelling.all { expect target("t/bin/{case.name}") == case.expected }
  })
}

test "a link that reaches nothing stays, with a warning" with scenarios {
  with_tree(() => {
    link("t/a", "/t/gone")
    ended = run_command("/t")
    expect ended.exit_code == 0 and target("t/a") == "/t/gone"
    expect ended.stderr
      == "normalize-tree: warning: a: this link reaches nothing, so it stays as it is\n"
  })
}

test "each name of a hard-linked symbolic link is rewritten for its own folder" with scenarios {
  with_tree(() => {
    folder("t/d")
    file("t/x")
    link("t/a", "/t/x")
    hard_link("t/d/b", "t/a")
    hard_link("outside", "t/a")
    _ = changes_by("/t")
    expect target("t/a") == "x" and target("t/d/b") == "../x" and target("outside") == "/t/x"
  })
}
