// Reads the rules, and works out what they ask of a tree.
import cli
import system { FileKind }
import unix { Metadata }
import ./lists
import ./modes
import ./patterns { Pattern, names_of }
import ./report
import ./tree { Mode, Node, Tree }

pub data Rule { line: Line, kind: FileKind, mode: Mode, pattern: Pattern }

pub data Line { list: Text, number: Int }

pub table Problem  | message: Str {
  unknown_kind     | "doesn't begin with file or folder"
  not_three_fields | "isn't three fields with tabs between them"
  bad_mode         | "has a mode that isn't three or four octal digits"
  closed_folder    | "has a mode that doesn't let a folder's owner read and search it"
  bad_escape       | "has a backslash that doesn't begin one of the inventory's escapes"
  matches_nothing  | "matches nothing"
}

pub data BadRule { line: Line, problem: Problem }

pub BadRule is Shown {
  fn text(self) -> LogLine {
    system.unquoted_line("{@line.list}: line {@line.number} {@problem.message}")
  }
}

// Two hard links, and the mode that each would get.
pub data Conflict { one: (Text, Mode), other: (Text, Mode) }

pub Conflict is Shown {
  fn text(self) -> LogLine {
    paths = "{report.path_text(@one.0)} and {report.path_text(@other.0)}"
    both = "{report.mode_text(@one.1)} and {report.mode_text(@other.1)}"
    system.unquoted_line("{paths} are one file, but would get the modes {both}")
  }
}

pub fn read_list(list: cli.FileOrDash, edit unread: List<Metadata>) -> List<Rule> {
  name: Text = if list.path() is none { "standard input" } else { report.path_text(list.text()) }
  var rules = List<Rule>()
  lists.each_line(list, edit unread, (number, fields) => {
    line = Line { list: name, number }
    rules.push(parse(line, fields) catch problem { fail BadRule { line, problem } })
  })

  rules
}

fn parse(line: Line, fields: [[u8]]) -> Rule {
  [word, digits, pattern] = fields else fail Problem.not_three_fields
  kind: FileKind = match word {
    "file" => :file
    "folder" => :folder
    else => fail Problem.unknown_kind
  }

  mode = parse_mode(digits)
  if kind is :folder and (mode & 0o500) != 0o500 { fail Problem.closed_folder }
  Rule { line, kind, mode, pattern: parse_pattern(pattern) }
}

fn parse_mode(digits: [u8]) -> Mode {
  if not 3 <= digits.size <= 4 { fail Problem.bad_mode }
  Mode(digits.parse_digits(8) else fail Problem.bad_mode)
}

fn parse_pattern(text: [u8]) -> Pattern { patterns.parse(text) else fail Problem.bad_escape }

// A line that finds nothing is probably a typo, and may have been meant to keep a key private.
pub fn confirm_used(rules: [Rule], tree: Tree) {
  var unused = copy rules
  for path, index in tree.by_path {
    if unused.is_empty() { return }
    names = names_of(path)
    unused.retain(rule => not rule.matches(tree.nodes[index].kind, names))
  }

  if unused.first() is some(rule) { fail BadRule { line: rule.line, problem: :matches_nothing } }
}

fn Rule.matches(self, kind: FileKind, names: [Str]) -> Bool {
  @kind == kind and @pattern.matches(names)
}

// Returns the mode that each node is to end with.
pub fn new_modes(rules: [Rule], tree: Tree) -> List<Mode> {
  var chosen = List<Mode>()
  for node in tree.nodes {
    mode = mode_at(rules, node, node.path())
    for path in node.paths[1..] {
      other = mode_at(rules, node, path)
      if other != mode {
        fail Conflict { one: (node.path(), mode), other: (path, other) }
      }
    }

    chosen.push(mode)
  }

  chosen
}

fn mode_at(rules: [Rule], node: Node, path: Str) -> Mode {
  names = names_of(path)
  rules.last_where(rule => rule.matches(node.kind, names))?.mode
    else modes.standard(node.kind, node.mode)
}
