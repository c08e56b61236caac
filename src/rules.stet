// Reads the rules, and works out what they ask of a tree.
import system { FileKind }
import ./lists { OpenList }
import ./modes
import ./pairs { Declared }
import ./patterns { Pattern }
import ./tree { Mode, Node, Tree }
import ./tree_paths { names_of, path_text }

pub data Rule { line: Line, effect: Effect }

pub type Effect =
  | set_mode(kind: FileKind, mode: Mode, pattern: Pattern)
  | pair(source: Pattern, generated: Pattern)

// The rules in their order, and where to find those for a path. There may be a line for each file
// in the tree, so a path isn't tried on the lines that name another.
pub type Rules {
  all: List<Rule> = [],
  by_path: Map<Text, List<Size>> = Map(),  // the positions of those that have no wildcard
  with_wildcards: List<Size> = [],
}
  claim every k, rule in @all {
    if rule.pattern().only_path() is some(path) {
      @by_path.get(path) is some(named) and named.has(k)
    } else {
      @with_wildcards.has(k)
    }
  }

  claim @with_wildcards.is_sorted() and every k in @with_wildcards { k < @all.size }

pub fn Rules.new() -> Rules { Rules {} }

fn Rules.add(edit self, take rule: Rule) {
  edit positions = if rule.pattern().only_path() is some(path) {
    @by_path.get_or_insert(path, [])
  } else {
    @with_wildcards
  }

  positions.push(@all.size)
  @all.push(rule)
}

// Returns the positions of the rules that could match this path, in order.
fn Rules.to_try(self, path: Str) -> List<Size> {
  claim result.is_sorted()
  claim every k, rule in @all {
    if rule.pattern().matches(names_of(path)) { result.has(k) }
  } by {
    patterns.matches_only_its_path(rule.pattern(), path)
  }

  named = @by_path.get(path) else return @with_wildcards
  (@with_wildcards + named).sorted()
}

// The pattern that a path has to match.
fn Rule.pattern(self) -> read Pattern {
  match @effect {
    :set_mode(_, _, pattern) => pattern
    :pair(source, _) => source
  }
}

pub data Line { list: Text, number: Int }

pub table Problem  | message: Str {
  unknown_kind     | "doesn't begin with file, folder or pair"
  not_three_fields | "isn't three fields with tabs between them"
  bad_mode         | "has a mode that isn't three or four octal digits"
  closed_folder    | "has a mode that doesn't let a folder's owner read and search it"
  bad_escape       | "has a backslash that doesn't begin one of the inventory's escapes"
  bad_wildcards    | "needs the same wildcards in both patterns, and at most one * and one **"
  finds_no_pair    | "finds no pair"
  matches_nothing  | "matches nothing"
}

pub data BadRule { line: Line, problem: Problem }

pub BadRule is Shown {
  fn text(self) -> LogLine {
    system.unquoted_line("{@line.list}: line {@line.number} {@problem.message}")
  }
}

// Two hard links, and the mode that each would get.
pub data Conflict { one: (Text, Mode), other: (Text, Mode) }

pub Conflict is Shown {
  fn text(self) -> LogLine {
    paths = "{path_text(@one.0)} and {path_text(@other.0)}"
    both = "{modes.text(@one.1)} and {modes.text(@other.1)}"
    system.unquoted_line("{paths} are one file, but would get the modes {both}")
  }
}

pub fn Rules.read_list(edit self, take list: OpenList) {
  name = copy list.name
  list.each_line((number, fields) => {
    line = Line { list: name, number }
    effect = parse(fields) catch problem { fail BadRule { line, problem } }
    @add(Rule { line, effect })
  })
}

fn parse(fields: [[u8]]) -> Effect {
  [word, first, second] = fields else fail Problem.not_three_fields
  match word {
    "file" => :set_mode(:file, parse_mode(first), parse_pattern(second))
    "folder" => {
      mode = parse_mode(first)
      if (mode & 0o500) != 0o500 { fail Problem.closed_folder }
      :set_mode(:folder, mode, parse_pattern(second))
    }
    "pair" => {
      source = parse_pattern(first)
      generated = parse_pattern(second)
      if not source.can_fill(generated) { fail Problem.bad_wildcards }
      :pair(source, generated)
    }
    else => fail Problem.unknown_kind
  }
}

fn parse_mode(digits: [u8]) -> Mode {
  if not 3 <= digits.size <= 4 { fail Problem.bad_mode }
  Mode(digits.parse_digits(8) else fail Problem.bad_mode)
}

fn parse_pattern(text: [u8]) -> Pattern { patterns.parse(text) else fail Problem.bad_escape }

// A line that finds nothing is probably a typo, and may have been meant to keep a key private.
pub fn confirm_used(rules: Rules, tree: Tree) {
  var is_used = List.filled(rules.all.size, false)
  for path, index in tree.by_path {
    names = names_of(path)
    for at in rules.to_try(path) {
      rule = rules.all[at]
      is_used[at] = is_used[at]
        or rule.mode_for(tree.nodes[index].kind, names) is not none
        or rule.generated_from(tree, index, names) is not none
    }
  }

  rule = rules.all[is_used.find(false) else return]
  fail BadRule {
    line: rule.line,
    problem: if rule.effect is :pair(_, _) { :finds_no_pair } else { :matches_nothing },
  }
}

fn Rule.mode_for(self, kind: FileKind, names: [Str]) -> Mode? {
  :set_mode(ruled_kind, mode, pattern) = @effect else return none
  if ruled_kind == kind and pattern.matches(names) { mode } else { none }
}

// Returns the path that this pairs with the node at `index`, when that goes by these names.
fn Rule.generated_from(self, tree: Tree, index: Size, names: [Str]) -> Text? {
  :pair(source, generated) = @effect else return none
  if tree.nodes[index].kind is not :file { return none }
  path = try source.fill(generated, names)
  other = try tree.by_path.get(path)
  if other != index and tree.nodes[other].kind is :file { path } else { none }
}

// Returns each pair that the rules find, once.
pub fn declared_pairs(rules: Rules, tree: Tree) -> List<Declared> {
  var declared = Set<Declared>()
  for path, index in tree.by_path {
    names = names_of(path)
    for at in rules.to_try(path) {
      other = rules.all[at].generated_from(tree, index, names) else continue
      declared.add((path, other))
    }
  }

  declared.keys()
}

// Returns the mode that each node is to end with.
pub fn new_modes(rules: Rules, tree: Tree) -> List<Mode> {
  // Each of a node's paths gets its own ruled mode, so no name's rule is lost to another's.
  claim if succeeds {
    result.size == tree.nodes.size and every i, node in tree.nodes {
      every path in node.paths { result[i] == mode_at(rules, node, path) }
    }
  }

  // Only a real conflict is refused.
  claim if fails {
    any node in tree.nodes {
      any path in node.paths {
        mode_at(rules, node, path) != mode_at(rules, node, node.paths[0])
      }
    }
  }

  var chosen = List<Mode>()
  for node in tree.nodes {
    mode = mode_at(rules, node, node.path())
    for path in node.paths[1..] {
      other = mode_at(rules, node, path)
      if other != mode {
        fail Conflict { one: (node.path(), mode), other: (path, other) }
      }
    }

    chosen.push(mode)
  }

  chosen
}

fn mode_at(rules: Rules, node: Node, path: Str) -> Mode {
  // The last line that matches wins, and with none it's the standard mode.
  claim every k, rule in rules.all {
    if is_about(rule, node, path)
        and every j in k + 1..rules.all.size { not is_about(rules.all[j], node, path) } {
      rule.effect is :set_mode(_, mode, _) and result == mode
    }
  }

  claim if every rule in rules.all { not is_about(rule, node, path) } {
    result == modes.standard(node.kind, node.mode)
  }

  names = names_of(path)
  for at in reverse rules.to_try(path) {
    if rules.all[at].mode_for(node.kind, names) is some(mode) { return mode }
  }

  modes.standard(node.kind, node.mode)
}

spec fn is_about(rule: Rule, node: Node, path: Str) -> Bool {
  rule.effect is :set_mode(kind, _, pattern)
    and kind == node.kind
    and pattern.matches(names_of(path))
}
