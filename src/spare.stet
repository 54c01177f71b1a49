// Finds the shortest text that a reader has no label for, to send as a key or in place of a case.
import ./range { Lengths }
import ./spelling { json_size }

// The characters that take one byte of JSON, in the order that examples use them.
const plain = "*abcdefghijklmnopqrstuvwxyzABCDEFGHIJKLMNOPQRSTUVWXYZ0123456789"
  + "_-!#$%&'()+,./:;<=>?@[]^`\{|}~ \u{7f}"

const short_escapes = "\"\\\n\r\t\u{8}\u{c}"

pub fn key(is_taken: fn(Str) -> Bool) -> Text {
  if not is_taken("") { return "" }
  shortest_among(range.all_lengths, length => of_length(length, is_taken))
}

// Returns the text with the shortest JSON, given the best of each length. `lengths` has to allow
// more than the empty text, and then no definition has room to take them all.
pub fn shortest_among(lengths: Lengths, best_of: fn(Int) -> Text?) -> Text {
  var found = List<Text>()
  for length in lengths.low..=lengths.high {
    if found.any(text => json_size(text) <= length + `""`.size) { break }
    found.push(best_of(length) else continue)
  }

  found.min_by(text => json_size(text)) else panic("a reader can't have so many labels")
}

// Returns the text of that many code points that has the shortest JSON, and isn't taken.
pub fn of_length(length: Int, is_taken: fn(Str) -> Bool) -> Text? {
  for rank in 0..Int.max_value() {
    text = try candidate(length, rank)
    if not is_taken(text) { return text }
  }

  none
}

// Counts through texts in order of size. Only the last character is ever wider than a byte, but to
// make that matter, a definition would need more labels than fit on a line.
fn candidate(length: Int, rank: Int) -> Text? {
  if length == 0 {
    return if rank == 0 { "" } else { none }
  }

  var text = "", rest = rank
  for _ in 1..length {
    text.push_char(Char(plain[rest % plain.size]))
    rest /= plain.size
  }

  text.push_char(try character(rest))
  text
}

// Counts through characters in order of size, without those whose escapes take six bytes.
fn character(rank: Int) -> Char? {
  if plain.get(rank) is some(byte) { return Char(byte) }
  if short_escapes.get(rank - plain.size) is some(byte) { return Char(byte) }
  code = 0x80 + rank - plain.size - short_escapes.size
  surrogates = if code >= 0xd800 { 0x800 } else { 0 }
  Char.of(u32(code + surrogates))
}

test "each character of up to four bytes is counted once, smallest first" {
  var seen = Set<Char>(), size = 0
  while character(seen.size) is some(next) {
    expect seen.add(next) and size <= json_size("{next}") <= json_size("😀")
    size = json_size("{next}")
  }

  // Unicode's code points, less the surrogates and the control characters with no short escape.
  expect seen.size == 0x110000 - 0x800 - 27
}

test "keys are used up in order of size, whatever their lengths" {
  expect key(text => json_size(text) <= 2) == "*"
  expect key(text => json_size(text) <= 3) == `"`
  expect key(text => json_size(text) <= 4 and text != "~z") == "~z"
  expect key(text => json_size(text) <= 4) == "\u{800}"
}
