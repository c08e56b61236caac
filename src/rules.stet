// Reads the rules, and works out what they ask of a tree.
import cli
import system { FileKind }
import unix { Metadata }
import ./lists
import ./modes
import ./pairs { Declared }
import ./patterns { Pattern, names_of }
import ./report
import ./tree { Mode, Node, Tree }

pub data Rule { line: Line, effect: Effect }

pub type Effect =
  | set_mode(kind: FileKind, mode: Mode, pattern: Pattern)
  | pair(source: Pattern, generated: Pattern)

pub data Line { list: Text, number: Int }

pub table Problem  | message: Str {
  unknown_kind     | "doesn't begin with file, folder or pair"
  not_three_fields | "isn't three fields with tabs between them"
  bad_mode         | "has a mode that isn't three or four octal digits"
  closed_folder    | "has a mode that doesn't let a folder's owner read and search it"
  bad_escape       | "has a backslash that doesn't begin one of the inventory's escapes"
  bad_wildcards    | "needs the same wildcards in both patterns, and at most one * and one **"
  finds_no_pair    | "finds no pair"
  matches_nothing  | "matches nothing"
}

pub data BadRule { line: Line, problem: Problem }

pub BadRule is Shown {
  fn text(self) -> LogLine {
    system.unquoted_line("{@line.list}: line {@line.number} {@problem.message}")
  }
}

// Two hard links, and the mode that each would get.
pub data Conflict { one: (Text, Mode), other: (Text, Mode) }

pub Conflict is Shown {
  fn text(self) -> LogLine {
    paths = "{report.path_text(@one.0)} and {report.path_text(@other.0)}"
    both = "{report.mode_text(@one.1)} and {report.mode_text(@other.1)}"
    system.unquoted_line("{paths} are one file, but would get the modes {both}")
  }
}

pub fn read_list(list: cli.FileOrDash, edit unread: List<Metadata>) -> List<Rule> {
  name: Text = if list.path() is none { "standard input" } else { report.path_text(list.text()) }
  var rules = List<Rule>()
  lists.each_line(list, edit unread, (number, fields) => {
    line = Line { list: name, number }
    effect = parse(fields) catch problem { fail BadRule { line, problem } }
    rules.push(Rule { line, effect })
  })

  rules
}

fn parse(fields: [[u8]]) -> Effect {
  [word, first, second] = fields else fail Problem.not_three_fields
  match word {
    "file" => :set_mode(:file, parse_mode(first), parse_pattern(second))
    "folder" => {
      mode = parse_mode(first)
      if (mode & 0o500) != 0o500 { fail Problem.closed_folder }
      :set_mode(:folder, mode, parse_pattern(second))
    }
    "pair" => {
      source = parse_pattern(first)
      generated = parse_pattern(second)
      if not source.can_fill(generated) { fail Problem.bad_wildcards }
      :pair(source, generated)
    }
    else => fail Problem.unknown_kind
  }
}

fn parse_mode(digits: [u8]) -> Mode {
  if not 3 <= digits.size <= 4 { fail Problem.bad_mode }
  Mode(digits.parse_digits(8) else fail Problem.bad_mode)
}

fn parse_pattern(text: [u8]) -> Pattern { patterns.parse(text) else fail Problem.bad_escape }

// A line that finds nothing is probably a typo, and may have been meant to keep a key private.
pub fn confirm_used(rules: [Rule], tree: Tree) {
  var unused = copy rules
  for path, index in tree.by_path {
    if unused.is_empty() { return }
    names = names_of(path)
    unused.retain(
      rule => rule.mode_for(tree.nodes[index].kind, names) is none
        and rule.generated_from(tree, index, names) is none
    )
  }

  rule = unused.first() else return
  fail BadRule {
    line: rule.line,
    problem: if rule.effect is :pair(_, _) { :finds_no_pair } else { :matches_nothing },
  }
}

fn Rule.mode_for(self, kind: FileKind, names: [Str]) -> Mode? {
  :set_mode(ruled_kind, mode, pattern) = @effect else return none
  if ruled_kind == kind and pattern.matches(names) { mode } else { none }
}

// Returns the path that this pairs with the node at `index`, when that goes by these names.
fn Rule.generated_from(self, tree: Tree, index: Size, names: [Str]) -> Text? {
  :pair(source, generated) = @effect else return none
  if tree.nodes[index].kind is not :file { return none }
  path = try source.fill(generated, names)
  other = try tree.by_path.get(path)
  if other != index and tree.nodes[other].kind is :file { path } else { none }
}

// Returns each pair that the rules find, once.
pub fn declared_pairs(rules: [Rule], tree: Tree) -> List<Declared> {
  var declared = Set<Declared>()
  for path, index in tree.by_path {
    names = names_of(path)
    for rule in rules {
      if rule.generated_from(tree, index, names) is some(other) { declared.add((path, other)) }
    }
  }

  declared.keys()
}

// Returns the mode that each node is to end with.
pub fn new_modes(rules: [Rule], tree: Tree) -> List<Mode> {
  // Each of a node's paths gets its own ruled mode, so no name's rule is lost to another's.
  claim if succeeds {
    result.size == tree.nodes.size and every i, node in tree.nodes {
      every path in node.paths { result[i] == mode_at(rules, node, path) }
    }
  }

  // Only a real conflict is refused.
  claim if fails {
    any node in tree.nodes {
      any path in node.paths {
        mode_at(rules, node, path) != mode_at(rules, node, node.paths[0])
      }
    }
  }

  var chosen = List<Mode>()
  for node in tree.nodes {
    mode = mode_at(rules, node, node.path())
    for path in node.paths[1..] {
      other = mode_at(rules, node, path)
      if other != mode {
        fail Conflict { one: (node.path(), mode), other: (path, other) }
      }
    }

    chosen.push(mode)
  }

  chosen
}

fn mode_at(rules: [Rule], node: Node, path: Str) -> Mode {
  // The last line that matches wins, and with none it's the standard mode.
  claim every k, rule in rules {
    if is_about(rule, node, path)
        and every j in k + 1..rules.size { not is_about(rules[j], node, path) } {
      rule.effect is :set_mode(_, mode, _) and result == mode
    }
  }

  claim if every rule in rules { not is_about(rule, node, path) } {
    result == modes.standard(node.kind, node.mode)
  }

  names = names_of(path)
  for rule in reverse rules {
    if rule.mode_for(node.kind, names) is some(mode) { return mode }
  }

  modes.standard(node.kind, node.mode)
}

spec fn is_about(rule: Rule, node: Node, path: Str) -> Bool {
  rule.effect is :set_mode(kind, _, pattern)
    and kind == node.kind
    and pattern.matches(names_of(path))
}
