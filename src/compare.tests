import ./helpers { schema_of }
import ./number { whole }

fn verdict_on(definitions: Str) -> Verdict { compare(schema_of(definitions), "s", "r") }

// Describes what goes wrong when `s` sends to `r`.
fn report(definitions: Str) -> List<Text> {
  verdict_on(definitions).incompatibilities.map(each => {
    "{each.example.map(it => it.json()) else "no example"} at {each.at else "?"}: {each.reason}"
  })
}

test "each incompatibility has an example of its own, shortest first" {
  definitions = `s = {id: int(1..), pay: <cash | coin>, lines: [line](1..), note?: text};`
    + `line = {count: int(1..999)};`
    + `r = {id: int, pay: <cash>, lines: [{count: int(1..99)}](..2)}`
  expect report(definitions) == [
    `{"id":1,"pay":"coin","lines":[{"count":1}]} at $.pay: the reader has no such case`,
    `{"id":1,"pay":"cash","lines":[{"count":100}]} at $.lines[0].count: `
      + `the reader expects a whole number that's from 1 to 99`,
    `{"id":1,"pay":"cash","lines":[{"count":1}],"note":""} at $: `
      + `the reader doesn't know the field "note"`,
    `{"id":1,"pay":"cash","lines":[{"count":1},{"count":1},{"count":1}]} at $.lines: `
      + `the reader expects a list whose length is at most 2`,
  ]
}

// How a reason words a missing field, and each type that the reader may expect.
test report {
  `s = {}; r = {a: int}`           => [`{} at $: the reader requires the field "a"`]
  "s = int; r = bool"              => ["0 at $: the reader expects true or false"]
  "s = int; r = <a>"               => ["0 at $: the reader expects one of its cases"]
  "s = int; r = int(0..)"          => ["-1 at $: the reader expects a whole number that's at least 0"]
  "s = <a>; r = <a: int>"          => [`"a" at $: the reader expects an object`]
  "s = <a: int>; r = <a>"          => [`{"a":0} at $: the reader expects the text "a"`]
  "s = text(2..3); r = text(2..2)" => [`"***" at $: the reader expects a text whose length is 2`]
  "s = [bool](2..); r = [int]"     => ["[true,true] at $[0]: the reader expects a whole number"]
}

test "optional fields that became a choice are compared with its cases" {
  expect report(
    `s = {cash?: bool, card?: int(0..999), gift?: text}; r = <cash: bool | card: int(0..9)>`
  )
    == [
      `{} at $: the reader has no such case`,
      `{"gift":""} at $: the reader doesn't know the field "gift"`,
      `{"card":10} at $.card: the reader expects a whole number that's from 0 to 9`,
    ]
}

test "a difference is found however far down a recursive list it is" {
  sender = `s = {n: int(0..9), next?: s};`
  expect report(sender + `r = {n: int, next?: {n: int, next?: r}}`).is_empty()
  expect report(sender + `r = {n: int, next?: {n: int, next?: {n: int(..8), next?: r}}}`) == [
    `{"n":0,"next":{"n":0,"next":{"n":9}}} at $.next.next.n: `
      + `the reader expects a whole number that's at most 8`,
  ]
}

test "a sender whose messages would all be endless is pointed out" {
  sender = each(`s = {next: s}`, "s = s", "s = [s](1..)")
  expect verdict_on(sender + "; r = int") == Verdict { sends_nothing: true }
  expect not verdict_on("{sender.replace("s", "r")}; s = int").incompatibilities.is_empty()
}

test "the ends of the 64-bit range are compared exactly" {
  expect verdict_on("s = int; r = int(-9223372036854775807..9223372036854775806)").incompatibilities
      .map(each => each.example)
    == [some(Message.number(whole(Int.max_value()))), some(Message.number(whole(Int.min_value())))]
}

test "an example that's too long is left out, and the incompatibility isn't" {
  fits = verdict_on("s = text; r = text(..{max_example_bytes - 3})").incompatibilities
  expect fits[0].example is some(example) and example.json().size == max_example_bytes
  expect report("s = [int]; r = [int](..9223372036854775806)")
    == ["no example at $: the reader expects a list whose length is at most 9223372036854775806"]

  long = verdict_on(`s = {a: text, b: text}; r = {a: text(..600000), b: text(..600000)}`)
  expect long.incompatibilities.map(each => each.example is not none) == [true, false]
}

// Definitions in which `name` is `levels` objects around `innermost`.
fn nested(name: Str, levels: Size, innermost: Str) -> Text {
  links = List.filled_by(levels, i => "{name}{i} = <x: {name}{i + 1}>; ")
  "{links.join("")}{name}{levels} = {innermost}; {name} = {name}0"
}

test "an example may be nested 500 levels deep" {
  levels = each(500, 501, 600)
  [inside] = verdict_on(
    "{nested("s", levels, "int")}; {nested("r", levels, "bool")}"
  ).incompatibilities else panic("one incompatibility")
  expect (inside.example is not none) == (levels == 500)
    and (inside.at is not none) == (levels == 500)

  [outside] = verdict_on("{nested("s", levels, "<a>")}; r = bool").incompatibilities
    else panic("one incompatibility")
  expect (outside.example is not none) == (levels == 500) and outside.at == "$"
}

test "the levels around a rejected value and those inside it add up" {
  levels = each(500, 501)
  [middle] = verdict_on(
    "{nested("s", levels, "int")}; {nested("r", 300, "bool")}"
  ).incompatibilities else panic("one incompatibility")
  expect (middle.example is not none) == (levels == 500) and middle.at == "$" + ".x".repeat(300)
}

test "a null field isn't a missing one" {
  expect report(`s = {note: text or null}; r = {note?: text}`)
    == [`{"note":null} at $.note: the reader expects a text`]
  expect report(`r = {note: text or null}; s = {note?: text}`)
    == [`{} at $: the reader requires the field "note"`]
}

// When a null is rejected, and when a reason mentions that null would do.
test report {
  "s = int; r = text or null"               => ["0 at $: the reader expects a text, or null"]
  "s = [int]; r = [text] or null"           => ["[0] at $[0]: the reader expects a text"]
  "s = <a | b>; r = null"                   => [`"a" at $: the reader expects null`]
  "s = <a | b> or null; r = text or null"   => []
  "s = a or null; a = int or null; r = int" => ["null at $: the reader expects a whole number"]
  "s = a or null; a = null; r = int"        => ["null at $: the reader expects a whole number"]
}

test "a named definition's null is reported once, whichever alias leads to it" {
  expect report(`s = {x: a, y: b}; a = b; b = int or null; r = {x: c, y: c}; c = int`)
    == [`{"x":null,"y":0} at $.x: the reader expects a whole number`]
}

test "a circle of names with an `or null` allows only null" {
  circle = each("a = a or null", "a = b; b = c or null; c = a", "a = b or null; b = b")
  expect verdict_on("{circle}; s = a; r = null") == Verdict {}
  expect verdict_on("{circle}; s = null; r = a") == Verdict {}
  expect report("{circle}; s = int; r = a") == ["0 at $: the reader expects null"]
}

test "`or null` isn't a level of an example" {
  levels = each(500, 501)
  reader = nested("r", levels, "bool").replace(">;", "> or null;")
  [inside] = verdict_on("{nested("s", levels, "int")}; {reader}").incompatibilities
    else panic("one incompatibility")
  expect (inside.example is not none) == (levels == 500)
    and (inside.at is not none) == (levels == 500)
}

test "a decimal may be too small, too large or have too many places" {
  reason = " at $: the reader expects a whole number that's from 1 to 999"
  expect report("s = decimal(2, 0.01..999.99); r = int(1..999)")
    == ["0.1" + reason, "1.1" + reason, "999.1" + reason]
}

test "numbers go by value, whichever form they're written in" {
  expect verdict_on(
    each(
      "s = int(1..999); r = decimal(2, 0.01..999.99)",
      "s = int; r = decimal(18)",
      "s = decimal(2, 5..5); r = int(5..5)",
      "r = decimal(2, 5..5); s = int(5..5)",
      "s = decimal(18, -0.50..-0.5); r = decimal(1)",
    )
  ) == Verdict {}
}

test "no number is rounded" {
  expect report("s = decimal(3, 19.99..19.991); r = decimal(2)")
    == ["19.991 at $: the reader expects a number with at most 2 decimal places"]

  nearly = "9223372036854775806.999999999999999999"
  expect report("s = decimal(18, {nearly}..); r = int")
    == ["{nearly} at $: the reader expects a whole number"]
  expect report("s = int(-9223372036854775807..); r = decimal(18, -{nearly}..)") == [
    "-9223372036854775807 at $: "
      + "the reader expects a number with at most 18 decimal places that's at least -{nearly}",
  ]
}

test "a map may use a key that the reader declares" {
  expect report(`s = {*: int(7..7)}; r = {note?: text, ...}`)
    == [`{"note":7} at $.note: the reader expects a text`]
  expect report(`r = {*: int(7..7)}; s = {note?: text, ...}`)
    == [`{"note":""} at $.note: the reader expects a whole number that's 7`]
}

test "a key that couldn't be a label is in brackets" {
  expect report(`s = {*: int(0..9)}; r = {*: int(0..8)}`)
    == [`{"":9} at $[""]: the reader expects a whole number that's from 0 to 8`]
  expect report(`r = {*: int(0..9)}; s = {*: int(0..8)}`).is_empty()
}

test "a tag that names no case is reported at the tag" {
  cases = `cash | card: {last4: text(4..4)}`
  (more, fewer) = ("<{cases} | wallet: \{id: int(7..7)}> by type", "<{cases}> by type")
  expect report("s = {more}; r = {fewer}")
    == [`{"type":"wallet","id":7} at $.type: the reader has no such case`]
  expect report("s = {fewer}; r = {more}").is_empty()
}

test "a record and a tagged choice can read each other" {
  record = `{type: <a | b>, n: int(0..9)}`
  same = `<a: {n: int(0..9)} | b: {n: int(0..9)}> by type`
  narrower = `<a: {n: int(0..9)} | b: {n: int(0..8)}> by type`
  expect report("s = {record}; r = {same}").is_empty()
  expect report("s = {record}; r = {narrower}")
    == [`{"type":"b","n":9} at $.n: the reader expects a whole number that's from 0 to 8`]
  expect report("s = {each(same, narrower)}; r = {record}").is_empty()
}

test "a tagged choice can be read by one with another tag, and by a map" {
  (by_type, by_kind) = (`<a: {kind: <x | y>}> by type`, `<x: {type: <a>} | y: {type: <a>}> by kind`)
  (one, other) = each((by_type, by_kind), (by_kind, by_type))
  expect report("s = {one}; r = {other}").is_empty()
  expect report("s = {one}; r = \{*: text}").is_empty()
  expect report("r = {one}; s = \{*: text}")[0]
    .starts_with(`{} at $: the reader requires the field`)
}

test "a tagged choice and a plain one can read each other" {
  expect report("s = <a | b> by t; r = <t: <a | b>>").is_empty()
  expect report("r = <a | b> by t; s = <t: <a | b>>").is_empty()
}

test "a sender that may leave out the tag is still compared with the cases" {
  expect report(`s = {*: text}; r = <a: {n: int}> by t`) == [
    `{} at $: the reader requires the field "t"`,
    `{"t":""} at $.t: the reader has no such case`,
    `{"t":"a"} at $: the reader requires the field "n"`,
    `{"t":"a","":""} at $: the reader doesn't know the field ""`,
    `{"t":"a","n":""} at $.n: the reader expects a whole number`,
  ]
}

test "a tagged choice and a type that has no objects differ just once" {
  expect report("s = <a | b> by t; r = text") == [`{"t":"a"} at $: the reader expects a text`]
  expect report("r = <a | b> by t; s = text")
    == [`"" at $: the reader expects an object whose field "t" names one of its cases`]
}

test "a key follows a dot just if it needs no quotes" {
  (longest, longer) = ("a".repeat(64), "a".repeat(65))
  (key, step) = each(
    (`\u0030`, ".0"),
    (longest[..], ".{longest}"),
    (longer[..], `["` + longer + `"]`),
    (`\u00e9`, `["é"]`),
    (`\u0022]\/\u000a`, `["\"]/\n"]`),
  )

  [found] = verdict_on("s = \{\"{key}\": int}; r = \{*: bool}").incompatibilities
    else panic("one incompatibility")
  expect found.at == "$" + step
}

// Labels that need escapes: how a reason spells them, and how long they are as texts.
test report {
  `s = {}; r = {"\n": int}`               => [`{} at $: the reader requires the field "\n"`]
  `s = <"\\": int>; r = <"\\">`           => [`{"\\":0} at $: the reader expects the text "\\"`]
  `s = int; r = <a> by "\""`              => [`0 at $: the reader expects an object whose field "\"" names one of its cases`]
  `s = <"😀" | "\u0000">; r = text(1..1)` => []
}

const no_case = " at $: the reader has no such case"

// Texts that are read by a choice. An example can't be one of the reader's words.
test report {
  `s = text(..0); r = <"">`                          => []
  `s = {t: text(..0)}; r = <""> by t`                => []
  `s = text(..0); r = <"": int>`                     => [`""` + no_case]
  `s = text; r = <"">`                               => [`"*"` + no_case]
  `s = text; r = <"" | "*" | a | b: int>`            => [`"b"` + no_case]
  `s = text(3..3); r = <"***">`                      => [`"a**"` + no_case]
  `s = text(256..); r = <"` + "*".repeat(256) + `">` => [`"a` + "*".repeat(255) + `"` + no_case]
  `s = text(9223372036854775807..); r = <"">`        => ["no example" + no_case]
}

test "a map's unknown key isn't one that the reader declares" {
  expect report(`s = {*: int}; r = {""?: int, "*"?: int}`)
    == [`{"a":0} at $: the reader doesn't know the field "a"`]
  expect report(`s = {*: int}; r = <"": int | "*">`)
    == [`{}` + no_case, `{"*":0} at $: the reader doesn't know the field "*"`]
  expect report(`s = {*: <a>}; r = <a> by ""`) == [
    `{} at $: the reader requires the field ""`,
    `{"":"a","*":"a"} at $: the reader doesn't know the field "*"`,
  ]
}
