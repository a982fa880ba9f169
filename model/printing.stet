// Prints a caller's text so that it stays on its line, and none of it is hidden from the expert.

import json

// Returns a feature's name or an outcome as it is if it's plain, and otherwise in quotes.
pub fn label(text: Str) -> Text {
  if is_plain(text) { text } else { quoted(text) }
}

// A text that starts with a quote isn't plain, or it could pass for another text that was quoted.
fn is_plain(text: Str) -> Bool {
  chars = text.char_list()
  first = chars.first() else return false
  last = chars.last() else return false
  first != '"' and not first.is_space() and not last.is_space() and not chars.any(needs_escape)
}

// A byte-order mark, a soft hyphen, a zero-width space and a word joiner do no harm to a terminal,
// but they'd make two names print alike.
fn needs_escape(char: Char) -> Bool {
  char.is_unsafe_to_print() or char is '\u{feff}' | '\u{ad}' | '\u{200b}' | '\u{2060}'
}

// Returns a JSON string. It also escapes some characters that JSON allows, such as those that
// change the direction of text.
pub fn quoted(text: Str) -> Text {
  var result = ""
  for char in json.quote(text).chars {
    if needs_escape(char) { result.add(escaped(char)) } else { result.push_char(char) }
  }

  result
}

// JSON writes a character above U+FFFF as a UTF-16 surrogate pair.
fn escaped(char: Char) -> Text {
  code = Int(char)
  if code <= 0xffff { return "\\u{code.hex(4)}" }
  offset = code - 0x10000
  "\\u{(0xd800 + offset / 0x400).hex(4)}\\u{(0xdc00 + offset % 0x400).hex(4)}"
}
