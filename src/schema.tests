import ./helpers { message_of, schema_of }

// Says who allows the message, under the definition called `a`.
fn allowed_by(definitions: Str, message: Str) -> Text {
  schema = schema_of(definitions)
  roles = Role.all.filter(role => schema.allows(role, "a", message_of(message)))
  roles.map(role => role.name).join(" ")
}

// Plain values, lists, records, choices and names.
test allowed_by {
  "a = bool", "false"                       => "sender reader"
  "a = bool", "0"                           => ""
  "a = int(1..3)", "0"                      => ""
  "a = int(1..3)", "1"                      => "sender reader"
  "a = int(1..3)", "3"                      => "sender reader"
  "a = int(1..3)", "4"                      => ""
  "a = text(1..2)", `""`                    => ""
  "a = text(1..2)", `"éé"`                  => "sender reader"
  "a = text(1..2)", `"abc"`                 => ""
  "a = [int](1..2)", "[]"                   => ""
  "a = [int](1..2)", "[1,2]"                => "sender reader"
  "a = [int](1..2)", "[1,true]"             => ""
  "a = [int](1..2)", "[1,2,3]"              => ""
  `a = {x: int, y?: int}`, `{"x":1}`        => "sender reader"
  `a = {x: int, y?: int}`, `{"y":1,"x":1}`  => "sender reader"
  `a = {x: int, y?: int}`, `{"y":1}`        => ""
  `a = {x: int, y?: int}`, `{"x":1,"y":""}` => ""
  `a = {x: int}`, `{"x":1,"z":1}`           => ""
  `a = {x: int, ...}`, `{"x":1,"z":1}`      => "reader"
  `a = {x?: int, ...}`, `{"x":""}`          => ""
  "a = <x | y: int>", `"x"`                 => "sender reader"
  "a = <x | y: int>", `{"y":1}`             => "sender reader"
  "a = <x | y: int>", `"y"`                 => ""
  "a = <x | y: int>", `"z"`                 => ""
  "a = <x | y: int>", `{"x":1}`             => ""
  "a = <x | y: int>", `{"y":""}`            => ""
  "a = <x: int | y: int>", `{"x":1,"y":1}`  => ""
  "a = [a]", "[[],[[]]]"                    => "sender reader"
  "a = [a]", "[[],[[1]]]"                   => ""
  "a = b; b = c; c = d; d = [b]", "[[]]"    => "sender reader"
  "a = a", `{}`                             => ""
  "a = b; b = c; c = b", `{}`               => ""
  "a = [b]; b = c; c = b", "[]"             => "sender reader"
}

// `null` and `or null`, also through aliases and in circles.
test allowed_by {
  "a = null", "null"                             => "sender reader"
  "a = null", "0"                                => ""
  "a = int", "null"                              => ""
  "a = int or null", "null"                      => "sender reader"
  "a = int or null", "0"                         => "sender reader"
  "a = int or null", "true"                      => ""
  `a = {note?: text}`, `{"note":null}`           => ""
  `a = {note: text or null}`, `{}`               => ""
  "a = b; b = c or null; c = d; d = int", "null" => "sender reader"
  "a = b; b = c or null; c = d; d = int", "0"    => "sender reader"
  "b = a or null; a = c; c = int", "null"        => ""
  "a = b; b = a or null", "null"                 => "sender reader"
  "a = b; b = a or null", "0"                    => ""
  "a = b; b = a", "null"                         => ""
}

// Decimals, and that numbers go by value.
test allowed_by {
  "a = decimal(2, 0.01..9.99)", "0"     => ""
  "a = decimal(2, 0.01..9.99)", "0.01"  => "sender reader"
  "a = decimal(2, 0.01..9.99)", "0.011" => ""
  "a = decimal(2, 0.01..9.99)", "3"     => "sender reader"
  "a = decimal(2, 0.01..9.99)", "9.990" => "sender reader"
  "a = decimal(2, 0.01..9.99)", "10"    => ""
  "a = decimal(1)", "-0.25"             => ""
  "a = int", "3.0"                      => "sender reader"
  "a = int", "3.5"                      => ""
}

// Maps.
test allowed_by {
  `a = {*: int}`, `{}`                 => "sender reader"
  `a = {*: int}`, `{"":1,"any key":2}` => "sender reader"
  `a = {*: int}`, `{"x":1,"y":null}`   => ""
  `a = {*: int}`, "[]"                 => ""
  `a = {*: a}`, `{"x":{"y":{}}}`       => "sender reader"
}

// Tagged choices.
test allowed_by {
  `a = <x | y: {n: int}> by t`, `{"t":"x"}`       => "sender reader"
  `a = <x | y: {n: int}> by t`, `{"n":1,"t":"y"}` => "sender reader"
  `a = <x | y: {n: int}> by t`, `{"t":"y"}`       => ""
  `a = <x | y: {n: int}> by t`, `{"t":"x","n":1}` => ""
  `a = <x: {...}> by t`, `{"t":"x","n":1}`        => "reader"
  `a = <x: {...}> by t`, `{"t":"z"}`              => ""
  `a = <x: {...}> by t`, `{"t":null}`             => ""
  `a = <x: {...}> by t`, `{}`                     => ""
  `a = <x> by t`, `"x"`                           => ""
}

test "an object can't have a field twice" {
  member = Member { label: "x", value: message_of("1") }
  expect not schema_of(each(`a = {x: int}`, `a = {*: int}`))
    .allows(:sender, "a", :object([member, member]))
}
