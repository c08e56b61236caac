// Takes apart and writes the paths in a tree. They start at its top, whose own path is "".
import system

pub fn parent_of(path: Str) -> Str {
  (parent, name) = path.cut_last('/')
  if name is none { "" } else { parent }
}

test parent_of {
  "a"     => ""
  "a/b/c" => "a/b"
}

// The top has no names.
pub fn names_of(path: Str) -> List<Str> {
  claim result.map(name => name.bytes) == if path.size == 0 { [] } else { path.bytes.parts('/') }

  if path.is_empty() { [] } else { path.split('/').list() }
}

pub fn path_text(path: Str) -> Text {
  if path.is_empty() { "." } else { escaped(path) }
}

// Writes a name so that it can't start a field or a line, or be taken for another name.
pub fn escaped(name: Str) -> Text {
  var text = ""
  for char in name.chars {
    if char == '\\' {
      text.add("\\\\")
    } else if char is '\t' | '\n' or char.is_unsafe_to_print() or stands_for_byte(char) {
      for byte in system.raw_name_bytes("{char}") { text.add("\\x{Int(byte).hex(2)}") }
    } else {
      text.push_char(char)
    }
  }

  text
}

// Whether this is how `system.decode_file_name` writes a byte that isn't UTF-8.
fn stands_for_byte(char: Char) -> Bool { 0x10fe80 <= Int(char) <= 0x10feff }

test escaped {
  "café au lait"                       => "café au lait"
  "a\tb\nc\r"                          => `a\x09b\x0ac\x0d`
  `a\x09`                              => `a\\x09`
  system.decode_file_name([0xff, 'a']) => `\xffa`
}
