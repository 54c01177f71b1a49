// How a label is written, in a definition and in JSON.
import json

pub const max_bare_size = 64

pub const bare_characters: AsciiSet =
  ascii_set_where(c => c.is_letter() or c.is_digit() or "_-".has(c))

// Whether the label can be written without quotes.
pub fn can_be_bare(label: Str) -> Bool {
  1 <= label.size <= max_bare_size and label.bytes.all(byte => bare_characters.has(byte))
}

// Returns the shortest way to write the label in a definition.
pub fn shortest(label: Str) -> Text {
  if can_be_bare(label) { label } else { json.quote(label) }
}

// The size of `json.quote(text)`, which the search needs too often to build that.
pub fn json_size(text: Str) -> Size { `""`.size + text.bytes.sum(byte => escaped_size(byte)) }

fn escaped_size(byte: u8) -> Int {
  match byte {
    '"' | '\\' | 0x08 | '\t' | '\n' | 0x0c | '\r' => `\n`.size
    0..=0x1f => `\u001f`.size
    else => 1
  }
}

test "a text's size is that of its JSON" (text: Text) {
  expect json_size(text) == json.quote(text).size
}

test "that holds for every character" {
  for code in 0..=0x10ffff {
    text = "{Char.of(u32(code)) else continue}"
    expect json_size(text) == json.quote(text).size
  }
}
