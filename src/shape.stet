// The language of message definitions, and its parser.
import json
import scan
import ./number { Number, Numbers, Places }
import ./range { Lengths, Range }
import ./spelling { bare_characters, max_bare_size }

const max_name_size = 128
pub const max_label_length = 256  // in code points
const name_characters = ascii_set_where(c => c.is_letter() or c.is_digit() or "_-./@".has(c))
const number_characters = ascii_set("-0123456789")
const quote_or_backslash = ascii_set(`"\`)
const quote_or_comment = ascii_set(`"#`)

// The name of a definition, such as acme/order@2.
pub type Name = Text where is_name(it), "must be a name such as acme/order@2"

// Which messages a definition, or a part of one, describes.
pub type Shape =
  | bool
  | int(Range)
  | decimal(Numbers)
  | text(Lengths)
  | list(item: Shape, lengths: Lengths)
  | record(Record)
  | map(Shape)
  // A case that has a shape is sent as {"label": value}, and one that has none as "label".
  | choice(Map<Text, Shape?>)
  // A case is sent as its record, with its label in one more field, which is the tag.
  | tagged(tag: Text, cases: Map<Text, Record>)
  | named(Name)
  // What's inside isn't nullable itself, but it may be the name of something that is.
  | nullable(Shape)

// A shape that has no message. `null` is this, or null.
pub fn nothing() -> Shape { :choice(Map()) }

pub fn Shape.or_null(take self) -> Shape {
  if self is :nullable(_) { self } else { :nullable(self) }
}

pub fn Shape.without_null(self) -> read Shape {
  if self is :nullable(inner) { inner } else { self }
}

// No label is both required and optional.
pub data Record {
  required: Map<Text, Shape> = Map(),
  optional: Map<Text, Shape> = Map(),
  ignores_unknown: Bool = false,
}

pub fn Record.field(self, label: Str) -> read Shape? {
  if @required.has(label) { @required.get(label) } else { @optional.get(label) }
}

// Returns the names that the shape mentions.
pub fn Shape.references(self) -> List<Name> {
  match self {
    :bool | :int(_) | :decimal(_) | :text(_) => []
    :list(inner, _) | :map(inner) | :nullable(inner) => inner.references()
    :record(record) => record.references()
    :choice(cases) => cases.filter_map((_, payload) => payload.map(it => it.references())).flatten()
    :tagged(_, cases) => cases.map((_, record) => record.references()).flatten()
    :named(name) => [name]
  }
}

fn Record.references(self) -> List<Name> {
  inner = @required.map((_, field) => field.references())
    + @optional.map((_, field) => field.references())
  inner.flatten()
}

fn is_name(text: Str) -> Bool {
  first = text.get(0) else return false
  first.is_letter()
    and text.size <= max_name_size
    and text.bytes.all(byte => name_characters.has(byte))
    and text is not ("null" | "bool" | "int" | "decimal" | "text")
}

pub fn parse(source: Str) -> Shape fails scan.ParseError {
  var input = scan.new(source, scan.Comments { line: "#" })
  shape = parse_shape(edit input) catch TooDeep(_) {
    fail input.error("types are nested too deeply")
  }

  input.expect_end()
  shape
}

// The size that a valid definition would have with each label in its shortest spelling.
pub fn respelled_size(source: Str) -> Size {
  var input = scan.new(source), size = source.size
  loop {
    _ = input.eat_until_one_of(quote_or_comment)
    if input.is_at_end() { return size }
    if input.eat("#") {
      _ = input.eat_until('\n')
    } else {
      quoted = eat_quoted(edit input)
      label = json.unquote(quoted) else panic("the definition is valid")
      size -= quoted.size - spelling.shortest(label).size
    }
  }
}

fn parse_shape(edit input: scan.Scanner) -> Shape {
  max_depth 100

  if input.eat_keyword("null", name_characters) { return nothing().or_null() }
  var shape = parse_without_null(edit input)
  while input.eat_keyword("or", name_characters) {
    if not input.eat_keyword("null", name_characters) {
      fail input.error("only null may follow or")
    }

    shape = shape.or_null()
  }

  shape
}

fn parse_without_null(edit input: scan.Scanner) -> Shape {
  if input.eat_token("\{") { return parse_object(edit input) }
  if input.eat_token("<") { return parse_choice(edit input) }
  if input.eat_token("[") {
    item = parse_shape(edit input)
    input.expect_token("]")
    return :list(item, parse_lengths(edit input))
  }

  start = next_token(edit input)
  match input.eat_word(name_characters) {
    "bool" => :bool
    "int" => :int(parse_range(edit input, range.all_numbers))
    "decimal" => :decimal(parse_decimal(edit input))
    "text" => :text(parse_lengths(edit input))
    word => :named(Name.of(word) else fail input.error_at(start, "expected a type"))
  }
}

fn parse_object(edit input: scan.Scanner) -> Shape {
  if not input.eat_token("*") { return :record(parse_record(edit input)) }
  input.expect_token(":")
  values = parse_shape(edit input)
  input.expect_token("}")
  :map(values)
}

fn parse_record(edit input: scan.Scanner) -> Record {
  var record = Record {}
  while not input.eat_token("}") {
    if input.eat_token("...") {
      record.ignores_unknown = true
      input.expect_token("}")
      break
    }

    label = parse_label(edit input, it => record.required.has(it) or record.optional.has(it))
    edit fields = if input.eat_token("?") { record.optional } else { record.required }
    input.expect_token(":")
    fields[label] = parse_shape(edit input)
    if input.skip_to_token() != '}' { input.expect_token(",") }
  }

  record
}

fn parse_choice(edit input: scan.Scanner) -> Shape {
  var cases = parse_cases(edit input)
  if not input.eat_keyword("by", bare_characters) { return :choice(cases) }
  start = next_token(edit input)
  tag = parse_label(edit input, _ => false)
  var records = Map<Text, Record>()
  for label, edit payload in cases {
    record = match payload.take() {
      none => Record {}
      some(:record(written)) => written
      else => fail input.error_at(
        start,
        "the tagged case {spelling.shortest(label)} can only have a record, written in place",
      )
    }

    if record.field(tag) is not none {
      fail input.error_at(start, "the case {spelling.shortest(label)} declares the tag")
    }

    records[label] = record
  }

  :tagged(tag, records)
}

fn parse_cases(edit input: scan.Scanner) -> Map<Text, Shape?> {
  var cases = Map<Text, Shape?>()
  loop {
    label = parse_label(edit input, it => cases.has(it))
    cases[label] = if input.eat_token(":") { parse_shape(edit input) } else { none }
    if input.eat_token(">") { return cases }
    input.expect_token("|")
  }
}

fn parse_label(edit input: scan.Scanner, is_taken: fn(Str) -> Bool) -> Text {
  start = next_token(edit input)
  label = if input.peek_byte() == '"' {
    parse_quoted_label(edit input)
  } else {
    parse_bare_label(edit input)
  }

  if is_taken(label) {
    fail input.error_at(start, "{spelling.shortest(label)} appears twice")
  }

  label
}

fn parse_bare_label(edit input: scan.Scanner) -> Text {
  start = input.offset()
  label = input.eat_while(bare_characters)
  if not 1 <= label.size <= max_bare_size {
    fail input.error_at(start, "expected a label of 1 to {max_bare_size} characters")
  }

  label
}

fn parse_quoted_label(edit input: scan.Scanner) -> Text {
  start = input.offset()
  quoted = eat_quoted(edit input)
  if json.unquote(quoted) is some(label) and not json.has_lone_surrogate(quoted) {
    if label.char_count() <= max_label_length { return label }
    fail input.error_at(start, "a label may have at most {max_label_length} code points")
  }

  fail input.error_at(start, "expected a JSON string, without half a surrogate pair")
}

// Reads from a quote to the next one that isn't escaped, or to the end if there's none.
fn eat_quoted(edit input: scan.Scanner) -> Str {
  start = input.offset()
  _ = input.next()
  loop {
    _ = input.eat_until_one_of(quote_or_backslash)
    if input.next() != '\\' { return input.text_since(start) }
    _ = input.next()
  }
}

fn parse_lengths(edit input: scan.Scanner) -> Lengths {
  start = next_token(edit input)
  lengths = parse_range(edit input, range.all_lengths)
  Lengths.of(lengths) else fail input.error_at(start, "a length can't be negative")
}

// Reads a range such as (1..9). An end that's left out is that of `widest`, as is a whole range.
fn parse_range(edit input: scan.Scanner, widest: Range) -> Range {
  start = next_token(edit input)
  if not input.eat_token("(") { return widest }
  low = parse_bound(edit input) else widest.low
  input.expect_token("..")
  high = parse_bound(edit input) else widest.high
  input.expect_token(")")
  if low > high { fail input.error_at(start, "the range is empty") }
  Range { low, high }
}

fn parse_bound(edit input: scan.Scanner) -> Int? {
  start = next_token(edit input)
  digits = input.eat_word(number_characters)
  if digits.is_empty() { return none }
  some(
    digits.to_int() else fail input.error_at(start, "expected a whole number that fits in 64 bits")
  )
}

// Reads (2) or (2, 0.01..999.99).
fn parse_decimal(edit input: scan.Scanner) -> Numbers {
  input.expect_token("(")
  start = next_token(edit input)
  places = match parse_bound(edit input) {
    some(count) if 1 <= count <= number.max_places => Places(count)
    else => fail input.error_at(start, "expected from 1 to {number.max_places} decimal places")
  }

  widest = number.widest(places)
  if input.eat_token(")") { return widest }
  input.expect_token(",")
  range_start = next_token(edit input)
  low = parse_decimal_bound(edit input, places) else widest.low
  input.expect_token("..")
  high = parse_decimal_bound(edit input, places) else widest.high
  input.expect_token(")")
  if low.units > high.units { fail input.error_at(range_start, "the range is empty") }
  Numbers { places, low, high }
}

fn parse_decimal_bound(edit input: scan.Scanner, places: Places) -> Number? {
  start = next_token(edit input)
  if input.eat_word(number_characters).is_empty() { return none }
  var ahead = copy input
  if not ahead.eat("..") and input.eat(".") { input.skip_while(number_characters) }
  bound = number.parse(input.text_since(start))
  if bound is some(value) and value.fits_in(places) { return value }
  fail input.error_at(
    start,
    "expected a number in int's range, with at most {places.with_noun("place", "places")}",
  )
}

// Skips spaces and comments, and returns the offset that an error should point to.
fn next_token(edit input: scan.Scanner) -> Size {
  _ = input.skip_to_token()
  input.offset()
}
