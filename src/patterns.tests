fn parsed(text: Str) -> Pattern { parse(text) else panic("{text} is malformed") }

fn is_match(pattern: Str, path: Str) -> Bool { parsed(pattern).matches(names_of(path)) }

test is_match {
  "bin/su", "bin/su"         => true
  "su", "bin/su"             => false
  "bin", "bin/su"            => false
  "*.key", ".key"            => true
  "*", ".hidden"             => true
  "*", "a/b"                 => false
  "a*a", "a"                 => false
  "etc/**", "etc"            => true
  "etc/**", "etc/ssl/a"      => true
  "etc/**", "etc2"           => false
  "a/**/a", "a"              => false
  "**/b/**/c/**", "c/b/c"    => true
  "**/b/**/c/**", "c/b"      => false
  "a**", "ab"                => true
  "a**", "a/b"               => false
  ".", ""                    => true
  "**", ""                   => true
  "*", ""                    => false
  "", ""                     => false
  ".", "a"                   => false
  "./a", "a"                 => false
  "/a", "a"                  => false
  "a/", "a"                  => false
  "a?", "ab"                 => false
  "[a]?\{b,c}", "[a]?\{b,c}" => true
  `a\x2a`, "a*"              => true
  `a\x2A`, "ab"              => false
  `\x2a\x2a`, "a"            => false
  `a\\*`, `a\b`              => true
  `a\\x09`, `a\x09`          => true
  `a\x09`, "a\t"             => true
  `caf\xc3\xa9`, "café"      => true
  `*\xa9`, "café"            => false
}

expect is_match(`\xff*`, system.decode_file_name([0xff, 'a']))

test "a backslash has to begin an escape" {
  expect parse(each(`a\`, `\*`, `\n`, `\x2`, `\x2*`, `\xg0`, `\x+1`, `\X2a`, `a\x2fb`)) is none
}

test "many wildcards don't make a match slow" {
  expect not is_match("**/a/".repeat(40) + "b/**", "a/".repeat(200) + "a")
  expect not is_match("*a".repeat(40) + "*b*", "a".repeat(250))
}

fn only_path(pattern: Str) -> Text? { parsed(pattern).only_path() }

test only_path {
  "bin/su" => "bin/su"
  "."      => ""
  `a\x2a`  => "a*"
  "bin/*"  => none
  "bin/**" => none
}

fn can_pair(source: Str, generated: Str) -> Bool { parsed(source).can_fill(parsed(generated)) }

test can_pair {
  "a", "b"             => true
  "**/*.py", "*/**"    => true
  `*\x2a`, "*"         => true
  "*", "b"             => false
  "a", "*"             => false
  "*", "**"            => false
  "**/*", "*"          => false
  "*", "*/*"           => false
  "*/*", "*/*"         => false
  "a**", "b**"         => false
  "**/a/**", "**/b/**" => false
}

fn filled(source: Str, generated: Str, path: Str) -> Text? {
  parsed(source).fill(parsed(generated), names_of(path))
}

test filled {
  "**/*.py", "**/cache/*.pyc", "a.py"         => "cache/a.pyc"
  "**/*.py", "**/cache/*.pyc", "x/y/a.py.py"  => "x/y/cache/a.py.pyc"
  "**/*.py", "**/cache/*.pyc", "x/.py"        => "x/cache/.pyc"
  "**/*.py", "**/cache/*.pyc", "x/a.c"        => none
  "src/lib*/**/a", "**/*.o", "src/libz/x/y/a" => "x/y/z.o"
  "src/**", "out/**", "src"                   => "out"
  "*.c", `*\x2a`, "**.c"                      => "***"
  "a", "b", "a"                               => "b"
}

// These two try every way to match, straight from the ticket's words.
fn model_matches(pattern: [Text], names: [Text]) -> Bool {
  first = pattern.first() else return names.is_empty()
  if first == "**" {
    model_matches(pattern[1..], names) or (names.size > 0 and model_matches(pattern, names[1..]))
  } else {
    names.size > 0 and model_name(first, names[0]) and model_matches(pattern[1..], names[1..])
  }
}

fn model_name(pattern: [u8], name: [u8]) -> Bool {
  first = pattern.first() else return name.is_empty()
  if first == '*' {
    model_name(pattern[1..], name) or (name.size > 0 and model_name(pattern, name[1..]))
  } else {
    name.first() == first and model_name(pattern[1..], name[1..])
  }
}

// Returns every list of these words that has from one to `most` of them.
fn lists_of(words: [Text], most: Int) -> List<List<Text>> {
  if most == 0 { return [] }
  var lists = List<List<Text>>()
  shorter = lists_of(words, most - 1)
  for word in words {
    lists.push([word])
    for rest in shorter { lists.push([word] + rest) }
  }

  lists
}

test "every short name matches as the model says" {
  names = lists_of(["a", "b"], 5).map(letters => letters.join(""))
  for pattern in lists_of(["a", "b", "*"], 6).map(letters => letters.join("")) {
    for name in names { expect is_match(pattern, name) == model_name(pattern, name) }
  }
}

test "every short path matches as the model says" {
  var paths = lists_of(["a", "b"], 5)
  paths.push([])
  for pattern in lists_of(["a", "b", "*", "**"], 5) {
    for path in paths {
      expect is_match(pattern.join("/"), path.join("/")) == model_matches(pattern, path)
    }
  }
}
