// Patterns for whole paths. `*` is any run of characters within one name, and `**`, as a whole
// name, is any number of names.
import system
import ./tree_paths { names_of }

// A `**` stands between each two runs of names.
pub type Pattern { runs: List<List<Name>> } where runs.size > 0

// A `*` stands between each two pieces.
type Name { pieces: List<Text> } where pieces.size > 0

// Returns none if a backslash doesn't begin an escape that the inventory could have in a name.
pub fn parse(text: [u8]) -> Pattern? {
  var runs = List<List<Name>>(), run = List<Name>()
  if text != "." {
    for name in text.split('/') {
      if name == "**" {
        runs.push(replace(edit run, []))
      } else {
        var pieces = List<Text>()
        for piece in name.split('*') { pieces.push(try unescaped(piece)) }
        run.push(Name { pieces })
      }
    }
  }

  runs.push(run)
  Pattern { runs }
}

fn unescaped(piece: [u8]) -> Text? {
  var bytes = List<u8>(), rest = piece
  while rest.first() is some(byte) {
    if byte != '\\' {
      bytes.push(byte)
      rest = rest[1..]
    } else if rest.starts_with(`\\`) {
      bytes.push(byte)
      rest = rest[2..]
    } else {
      digits = try (try rest.strip_prefix(`\x`)).slice(0, 2)
      bytes.push(u8(try digits.parse_digits(16)))
      rest = rest[4..]
    }
  }

  if bytes.has('/') { none } else { system.decode_file_name(bytes) }
}

// Returns the one path that this could match, or none if it has a wildcard.
pub fn Pattern.only_path(self) -> Text? {
  if @runs.size > 1 or @runs[0].any(name => name.pieces.size > 1) { return none }
  @runs[0].map(name => name.pieces[0]).join("/")
}

// So a pattern with no wildcard needn't be tried on any other path.
pub proof fn matches_only_its_path(pattern: Pattern, path: Str) {
  claim if pattern.matches(names_of(path)) and pattern.only_path() is some(only) { path == only }

  names = names_of(path)
  if pattern.matches(names) and pattern.only_path() is some(only) {
    run = pattern.runs[0]
    prove every i in 0..run.size { run[i].matches(names[i]) }
    prove every i in 0..run.size { run[i].pieces[0] == names[i] }
    prove names.join("/") == path
    prove run.map(name => name.pieces[0]).join("/") == names.join("/")
  }
}

// The first run has to begin the path and the last has to end it. Each of the others is taken as
// early as it fits, which leaves the most room for the rest, so there's no need to go back.
pub fn Pattern.matches(self, names: [Str]) -> Bool {
  first = @runs[0]
  if @runs.size == 1 { return fits(first, names) }

  last = @runs[@runs.size - 1]
  var start = first.size
  end = names.size - last.size
  if start > end or not fits(last, names[end..]) or not fits(first, names[..start]) { return false }

  for run in @runs[1..@runs.size - 1] {
    while start + run.size <= end and not fits(run, names[start..start + run.size]) { start += 1 }
    start += run.size
  }

  start <= end
}

fn fits(run: [Name], names: [Str]) -> Bool {
  if run.size != names.size { return false }
  for at, name in run {
    if not name.matches(names[at]) { return false }
  }

  true
}

// This places its pieces as a Pattern does its runs.
fn Name.matches(self, name: Str) -> Bool {
  if @pieces.size == 1 { return name == @pieces[0] }

  var rest = @between_ends(name) else return false
  for piece in @pieces[1..@pieces.size - 1] {
    at = rest.bytes.find_bytes(piece) else return false
    rest = rest[at + piece.size..]
  }

  true
}

// Returns what's left of `name` without the first piece and the last.
fn Name.between_ends(self, name: Str) -> Str? {
  (try name.strip_prefix(@pieces[0])).strip_suffix(@pieces[@pieces.size - 1])
}

// Whether each path that this matches leads to just one path of `generated`'s form.
pub fn Pattern.can_fill(self, generated: Pattern) -> Bool {
  @runs.size <= 2
    and @star_count() <= 1
    and generated.runs.size == @runs.size
    and generated.star_count() == @star_count()
}

fn Pattern.star_count(self) -> Int { @runs.sum(run => run.sum(name => name.pieces.size - 1)) }

// Returns `generated` with what this pattern's wildcards matched, or none if it doesn't match.
// Only for patterns that `can_fill` accepts.
pub fn Pattern.fill(self, generated: Pattern, names: [Str]) -> Text? {
  if not @matches(names) { return none }

  last = @runs[@runs.size - 1]
  end = names.size - last.size
  star = star_in(@runs[0], names) else star_in(last, names[end..])

  var filled = List<Text>()
  for at, run in generated.runs {
    if at > 0 {
      for name in names[@runs[0].size..end] { filled.push(name) }
    }

    for name in run { filled.push(name.pieces.join(star else "")) }
  }

  filled.join("/")
}

// Returns what the run's `*` matched, if it has one. The run has to fit the start of `names`.
fn star_in(run: [Name], names: [Str]) -> Str? {
  at = try run.find_where(name => name.pieces.size > 1)
  run[at].between_ends(names[at])
}
