// Returns why the source is invalid, or "none" if it's valid.
fn complaint(source: Str) -> Text {
  _ = parse(source) catch e { return e.message }
  "none"
}

test "a range may leave out either end" {
  expect parse("int(-5..5)") == :int(Range { low: -5, high: 5 })
  expect parse("int(..5)") == :int(Range { low: Int.min_value(), high: 5 })
  expect parse("text(2..)") == :text(Range { low: 2, high: Int.max_value() })
  expect parse("[bool](..3)") == :list(:bool, Range { low: 0, high: 3 })
  expect parse("int(-9223372036854775808..9223372036854775807)") == parse("int")
}

test "a definition has fields, choices, lists, names and comments" {
  source = """
    \{
      paid: bool,  # so far
      via?: <cash | card: bank/card@1.2>,
      parts: [order@2](1..9),
      ...
    }
    """

  cases = Map<Text, Shape?>.of_pairs([("cash", none), ("card", Shape.named("bank/card@1.2"))])
  parts = Shape.list(:named("order@2"), Range { low: 1, high: 9 })
  expect parse(source) == :record(Record {
    required: Map.of_pairs([("paid", Shape.bool), ("parts", parts)]),
    optional: Map.of_pairs([("via", Shape.choice(cases))]),
    ignores_unknown: true,
  })
}

test "the order of fields and cases doesn't matter" {
  expect parse(`{a: int, b: <x | y>,}`) == parse(`{b: <y | x>, a: int}`)
}

// Names, ranges, labels without quotes, and nesting.
test complaint {
  ""                                      => "expected a type"
  "9lives"                                => "expected a type"
  "a".repeat(129)                         => "expected a type"
  "int(2..1)"                             => "the range is empty"
  "int(0..9223372036854775808)"           => "expected a whole number that fits in 64 bits"
  "text(-1..)"                            => "a length can't be negative"
  `{a: int, a?: int}`                     => "a appears twice"
  `{a?: int, a: int}`                     => "a appears twice"
  "<a | a: int>"                          => "a appears twice"
  "<>"                                    => "expected a label of 1 to 64 characters"
  "<{"a".repeat(65)}>"                    => "expected a label of 1 to 64 characters"
  "[".repeat(99) + "int" + "]".repeat(99) => "none"
  "[".repeat(100_000)                     => "types are nested too deeply"
}

// `or null`, which isn't a level of nesting.
test complaint {
  "int or text"                                   => "only null may follow or"
  "int or nulls"                                  => "only null may follow or"
  "int or"                                        => "only null may follow or"
  "int ornull"                                    => "expected the end"
  "null or int"                                   => "expected the end"
  "null or null"                                  => "expected the end"
  "or or null"                                    => "none"
  "nullable"                                      => "none"
  "[".repeat(99) + "int" + " or null]".repeat(99) => "none"
  "int" + " or null".repeat(100_000)              => "none"
}

// A decimal's places and the ends of its range.
test complaint {
  "decimal(0)"                          => "expected from 1 to 18 decimal places"
  "decimal(19)"                         => "expected from 1 to 18 decimal places"
  "decimal(1, 0.25..1)"                 => "expected a number in int's range, with at most 1 place"
  "decimal(1, ..9223372036854775807.1)" => "expected a number in int's range, with at most 1 place"
  "decimal(2, 1. ..2)"                  => "expected a number in int's range, with at most 2 places"
  "decimal(2, -0.1..-0.11)"             => "the range is empty"
  "decimal(18, 1..2.5)"                 => "none"
}

test "a decimal's broken punctuation is refused" {
  rest = each(
    "",
    "()",
    "(2,)",
    "(2.0)",
    "(2, 1)",
    "(2, .5..1)",
    "(2, 0...5)",
    "(2, 0..1e2)",
    "(2, 1 .5..)",
  )
  expect parse("decimal" + rest) fails scan.ParseError { .. }
}

test "a map has nothing else in its braces" {
  source = each(
    `{id: int, *: text}`,
    `{*: text, id: int}`,
    `{*: int, ...}`,
    `{*: int,}`,
    `{*?: int}`,
    `{*}`,
  )
  expect parse(source) fails scan.ParseError { .. }
}

// Tagged choices.
test complaint {
  "<a: int> by type"           => "the tagged case a can only have a record, written in place"
  "<a: other> by type"         => "the tagged case a can only have a record, written in place"
  `<a: {*: int}> by type`      => "the tagged case a can only have a record, written in place"
  `<a: {} or null> by type`    => "the tagged case a can only have a record, written in place"
  `<a: {type: text}> by type`  => "the case a declares the tag"
  `<a: {type?: text}> by type` => "the case a declares the tag"
  "<a> by"                     => "expected a label of 1 to 64 characters"
  "<a> bytype"                 => "expected the end"
  "<by | or> by or or null"    => "none"
}

test "a tagged case with nothing has an empty record" {
  expect parse(`<a | b: {}> by type`) == parse(`<b | a: {}> by type`)
  expect parse("<a> by type") != parse(each(`<a: {...}> by type`, "<a> by kind", "<a>"))
}

test "broken punctuation is refused" {
  source = each(`{a: int`, `{a int}`, `{a: int b: int}`, `{..., a: int}`, "<a b>", "[int", "int(1)")
  expect parse(source) fails scan.ParseError { .. }
}

test "an error points at the token, and not at the space before it" {
  expect parse("[ # a comment\n  9lives]") fails scan.ParseError { line: 2, column: 3, .. }
}

test "nothing in a quoted label is syntax" {
  label = each("*", "", "...", "# a", "a?: int}", "a | b>", " a ", `"`, `\`, `\u0041`, "\n")
  expect parse("\{{json.quote(label)}: bool}")
    == :record(Record { required: Map.of_pairs([(copy label, Shape.bool)]) })
}

test "a label is its code points, however it's written" {
  expect parse(`<"a": {"\u0062"?: int}>by"t"`) == parse(`<a: {b?: int}> by t`)
  expect parse(`<"\ud83d\uDE00\/\b">`) == parse(`<"😀/\u0008">`)
  expect parse(`<"a">`) != parse(each(`<"A">`, `<"a ">`, `<"a\u0000">`))
}

const not_json = "expected a JSON string, without half a surrogate pair"

// Labels in quotes, and how an error spells a label.
test complaint {
  `{id: int, "id": int}`                   => "id appears twice"
  `<"a\n" | "a\u000a">`                    => `"a\n" appears twice`
  `<"a b": {"\u0074": int}> by t`          => `the case "a b" declares the tag`
  `<"": int> by t`                         => `the tagged case "" can only have a record, written in place`
  `"other"`                                => "expected a type"
  `<"a\">`                                 => not_json
  `<"a\`                                   => not_json
  `<"\é">`                                 => not_json
  `<"\u12">`                               => not_json
  "<\"a\nb\">"                             => not_json
  `<"\ude00\ud83d">`                       => not_json
  `<"\ud83d\u0041">`                       => not_json
  `<"\\ud83d" | "\ufffd">`                 => "none"
  `<"` + `\ud83d\ude00`.repeat(256) + `">` => "none"
  `<"` + "😀".repeat(257) + `">`           => "a label may have at most 256 code points"
}

test "a label counts as its shortest spelling, and a comment as it is" {
  expect respelled_size(`{ "\u0069d": int }`) == `{ id: int }`.size
  expect respelled_size(`<"#\u00e9\/" | "\u000a"> by "t"`) == `<"#é/" | "\n"> by t`.size
  expect respelled_size("<a # \" \r \" \"\n | \"b\"> # \"c\"")
    == "<a # \" \r \" \"\n | b> # \"c\"".size
}
