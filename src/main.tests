// These tests run the real main on a simulated machine, where the tree is /t. Those here are about
// the command as a whole. The rest are in runs/, by subject, and share the helpers that come first.
import system { FileTime }
import server/scenarios { CommandResult, main_host, run_command, start_command }
import ./fixtures {
  cutoff, details, early, file, folder, hard_link, late, link, set_all_times, set_mode, set_time,
}

pub fn with_tree(scene: fn()) {
  scenarios.run(main, autostart: false, settings: ["SOURCE_DATE_EPOCH={cutoff}"], () => {
    folder("t")
    scene()
  })
}

// Runs the tool, which has to succeed, and returns the lines that list its changes.
pub fn changes_by(arguments: Str, input: Str = "") -> List<Text> {
  ended = run_command(arguments, input: input)
  expect ended.exit_code == 0 and ended.stderr == ""
  (_, changes) = ended.stdout.cut_text("\nChanges\n")
  (changes else panic("there's no list of changes")).lines().map(line => "{line}")
}

pub fn refusal(message: Str) -> CommandResult {
  CommandResult { exit_code: 2, stderr: "normalize-tree: {message}\n" }
}

// Runs the tool, which mustn't so much as try to change the disk.
pub fn run_without_writing(arguments: Str, input: Str = "") -> CommandResult {
  tried_before = main_host().edit_disk(disk => disk.changes_tried)
  ended = run_command(arguments, input: input)
  expect main_host().edit_disk(disk => disk.changes_tried) == tried_before
  ended
}

// Makes files whose times are late, and in the order given.
pub fn built_in_order(names: [Str]) {
  for at, name in names {
    file("t/{name}")
    set_time("t/{name}", late, at)
  }
}

pub fn seconds_before_cutoff(name: Str) -> Int { cutoff - details("t/{name}").modified.seconds }

// A tree that needs every kind of change.
pub fn untidy_tree() {
  folder("t/d", 0o700)
  file("store", "shared", mode: 0o600)
  hard_link("t/d/shared", "store")
  link("t/d/link", "/t/source")
  built_in_order(["source", "cache"])
  set_time("t/d", early)
}

// The arguments for `untidy_tree`.
pub const normalize = "/t --pair source cache"

// The arguments for rules on standard input.
pub const ruled = "/t --rules -"

test "the inventory is sorted by path, and shows both kinds of link" with scenarios {
  with_tree(() => {
    folder("t/a")
    file("t/b", "four")
    hard_link("t/a/c", "t/b")
    file("t/a.\n")
    link("t/l", "b")
    set_all_times("t", early)
    expected = """
      Inventory
      folder\t0755\t2020-09-13T12:26:40Z\t-\t.
      folder\t0755\t2020-09-13T12:26:40Z\t-\ta
      file\t0644\t2020-09-13T12:26:40Z\t0\ta.\\x0a
      file\t0644\t2020-09-13T12:26:40Z\t4\ta/c
      file\t0644\t2020-09-13T12:26:40Z\t4\tb\t= a/c
      link\t-\t2020-09-13T12:26:40Z\t-\tl\t-> b

      Changes

      """

    expect run_command("/t") == CommandResult { stdout: expected }
  })
}

test "a tree that's missing, or can't all be read, is refused" with scenarios {
  with_tree(() => {
    expect run_command("/x")
      == CommandResult { exit_code: 2, stderr: "normalize-tree: \"/x\": no such file or folder\n" }

    folder("t/a")
    set_mode("t/a", 0)
    expect run_command("/t")
      == CommandResult { exit_code: 2, stderr: "normalize-tree: \"a\": access is denied\n" }
  })
}

test "a report that's lost has its own exit code" with scenarios {
  with_tree(() => {
    process = start_command("/t")
    process.close_output()
    expect process.wait_for_exit(1m) == 3
  })
}

test "the cutoff comes from --cutoff, or else from SOURCE_DATE_EPOCH" with scenarios {
  scenarios.run(main, autostart: false, () => {
    folder("t")
    expect run_command("/t") == refusal("give --cutoff, or set SOURCE_DATE_EPOCH")
    expect run_command("SOURCE_DATE_EPOCH=soon /t")
      == refusal("SOURCE_DATE_EPOCH has to be whole seconds since 1970")

    expect run_command("/t --cutoff soon").exit_code == 2
    _ = changes_by("SOURCE_DATE_EPOCH=5 /t --cutoff 2020-09-13T12:26:40Z")
    expect details("t").modified == FileTime.from_seconds(early)
  })
}

test "any run is refused while FAKEROOTKEY is set and not empty" with scenarios {
  with_tree(() => {
    untidy_tree()
    key = "FAKEROOTKEY={each("1234", "0", "false", "' '")}"
    arguments = "{normalize} {each("", "--dry-run")} {each("", "--digests")}"
    expect run_without_writing("{key} {arguments}")
      == refusal("it can't run under fakeroot, where tar would see other details than it does")

    expect run_command("{key} --help") == run_command("--help")
    expect run_command("FAKEROOTKEY= {arguments}").exit_code == 0
  })
}

test "a dry run prints what a real one does, and alters nothing" with scenarios {
  with_tree(() => {
    untidy_tree()
    set_all_times("t", late)
    dry = run_without_writing("{normalize} --dry-run")

    set_all_times("t", late)  // Reading a folder moves its access time.
    expect dry.exit_code == 0 and dry == run_command(normalize)
  })
}

test "a tree with something mounted in it is refused" with scenarios {
  with_tree(() => {
    folder("t/proc", 0o555)
    file("t/resolv.conf")
    name = each("proc", "resolv.conf")
    main_host().edit_disk(disk => disk.mount("/t/{name}"))
    expect run_command("/t") == refusal("{name}: something is mounted here")
  })
}
