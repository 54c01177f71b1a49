import ./helpers { schema_of }

// Returns the shortest message of the definition called `a`, after checking it and its size.
fn shortest_of(definitions: Str) -> Text {
  schema = schema_of(definitions)
  graph = Graph(schema)
  shortest = Shortest(graph)
  size = shortest.size(graph.root("a")) else return "nothing"
  if size == huge { return "huge" }

  message = shortest.message(graph, graph.root("a"))
  expect schema.allows(:sender, "a", message) and message.json().size == size
  message.json()
}

test shortest_of {
  "a = bool"                            => "true"
  "a = int"                             => "0"
  "a = int(-99..-10)"                   => "-10"
  "a = text(3..)"                       => `"***"`
  "a = [int(7..9)](2..)"                => "[7,7]"
  `a = {x?: int}`                       => `{}`
  `a = {x: b, y: b, z?: a}; b = [a]`    => `{"x":[],"y":[]}`
  "a = <lengthy | x: int | y: a>"       => `{"x":0}`
  "a = <more: a | end>"                 => `"end"`
  "b = [int](1..); c = b; a = c"        => "[0]"
  "a = [[int](9223372036854775807..)](9223372036854775807..)" => "huge"
  `a = {next: a}`                       => "nothing"
  "a = [a](1..)"                        => "nothing"
  "a = <x: a | y: b>; b = b"            => "nothing"
  "a = int or null"                     => "0"
  "a = text(3..) or null"               => "null"
  "a = a or null"                       => "null"
  `a = {next: a or null}`               => `{"next":null}`
  `a = <"\u0001" | "\n\n" | "€">`       => `"€"`
  `a = <"\"": {"\\": int}> by "\u0000"` => `{"\u0000":"\"","\\":0}`
  "a = [b]; b = b"                      => "[]"
}

test "definitions that double at each step don't overflow a size" {
  steps = List.filled_by(200, i => "a{i} = \{x: a{i + 1}, y: a{i + 1}}; ")
  expect shortest_of(steps.join("") + "a200 = int; a = a0") == "huge"
}
