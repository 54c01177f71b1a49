import ./helpers { schema_of }

// Each fault comes with the size of its shortest message.
data Summary { faults: List<Text>, is_complete: Bool }

fn search(definitions: Str, limits: Limits = Limits {}) -> Summary {
  graph = Graph(schema_of(definitions))
  start = Pair { sender: graph.root("s"), reader: graph.root("r") }
  findings = find_faults(graph, Shortest(graph), start, limits)
  Summary {
    faults: findings.faults.map(found => "{found.size} {found.fault}"),
    is_complete: findings.is_complete,
  }
}

// Lists what goes wrong when `s` sends to `r`.
fn faults_of(definitions: Str) -> Text {
  findings = search(definitions)
  expect findings.is_complete
  findings.faults.join(", ")
}

// Numbers, texts, lists, records and choices, and definitions that refer to themselves.
test faults_of {
  "s = int(1..5); r = int(1..9)"                  => ""
  "s = int; r = int(-9..9)"                       => "2 number(10), 3 number(-10)"
  "s = text; r = text(1..3)"                      => "2 text_length(0), 6 text_length(4)"
  "s = [int]; r = [bool](..1)"                    => "3 wrong_type, 5 list_length(2)"
  "s = [int](..0); r = [bool]"                    => ""
  "s = [never]; r = [bool](..0); never = never"   => ""
  "s = [never]; r = [bool](1..); never = never"   => "2 list_length(0)"
  `s = {a?: int}; r = {a: int}`                   => `2 missing_field("a")`
  `s = {a?: int}; r = {}`                         => `7 unknown_field("a")`
  `s = {a?: int}; r = {...}`                      => ""
  `s = {...}; r = {a?: int}`                      => ""
  `s = {a?: never}; r = {}; never = [never](1..)` => ""
  "s = <a | b | c: int>; r = <a | c: bool>"       => "3 unknown_case, 7 wrong_type"
  "s = <a | b>; r = int"                          => "3 wrong_type"
  "s = <a | bb>; r = text(..1)"                   => "4 word_length"
  "s = text(1..1); r = <a>"                       => "3 unknown_case"
  `s = <a: int | b: int>; r = {a?: int, b?: int}` => ""
  `s = {a: int}; r = <a: int | b>`                => ""
  `s = {a: int, b?: int}; r = <a: int | b: int>`  => `13 unknown_field("b")`
  `s = {a?: int}; r = <a: int>`                   => "2 unknown_case"
  "s = [s]; r = [[r]]"                            => ""
  "s = [s]; r = [[r](..1)]"                       => "9 list_length(2)"
}

// Maps, as senders and as readers.
test faults_of {
  `s = {*: int}; r = {}`                         => `6 unknown_key("")`
  `s = {*: int}; r = {a: int, ...}`              => `2 missing_field("a")`
  `s = {*: int}; r = <a: bool | b>`              => `2 unknown_case, 6 unknown_key(""), 7 wrong_type`
  `s = {*: never}; r = {a?: int}; never = never` => ""
  `s = {a: text, b?: bool}; r = {*: int}`        => "8 wrong_type, 17 wrong_type"
  `s = <a: int | b: int>; r = {*: int}`          => ""
  `s = {*: s}; r = {*: {*: r}}`                  => ""
}

test "the search says when it stopped at a limit" {
  three = search("s = <a | b | c>; r = <d>", Limits { max_faults: 3 })
  expect three.faults.size == 3 and three.is_complete
  two = search("s = <a | b | c>; r = <d>", Limits { max_faults: 2 })
  expect two.faults.size == 2 and not two.is_complete

  // These cycles have 5 * 7 pairs, with a lead each.
  cycles = "s = [[[[[s]]]]]; r = [[[[[[[r]]]]]]]"
  expect search(cycles, Limits { max_steps: 70 }).is_complete
  expect not search(cycles, Limits { max_steps: 69 }).is_complete
}

test "cases that are written alike take the steps of one, but the findings may lack some faults" {
  (high, faults) = each((9, 0), (8, 26))
  labels = "abcdefghijklmnopqrstuvwxyz".char_list().map(letter => "{letter}")
  sent = labels.map(label => "{label}: \{kind: letter, n: int(0..9), {label}1: int}")
  read = labels.map(label => "{label}: \{type: text, n: int(0..{high}), ...}")
  graph = Graph(
    schema_of(
      "letter = <{labels.join("|")}>; s = <{sent.join("|")}> by type; r = <{read.join("|")}> by kind"
    )
  )

  start = Pair { sender: graph.root("s"), reader: graph.root("r") }
  limits = Limits { max_steps: 26 * 26 }
  expect not find_faults(graph, Shortest(graph), start, limits).is_complete
  findings = find_faults(graph, Shortest(graph), start, limits, Twins(graph))
  expect findings.faults.size == faults and findings.is_complete == (faults == 0)
}
