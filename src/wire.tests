// Writes and reads the protocol's lines for tests, without using rpc.stet.
import json

pub fn line_with(members: Str) -> Text { `{"jsonrpc":"2.0",` + members + "}" }

// Gives a call or a reply another id, which is JSON text, in place of 0.
pub fn with_id(line: Str, id: Str) -> Text { line.replace(`"id":0`, `"id":` + id) }

// What a client sends. Each of these ends in a newline, so that several can be sent together.

pub fn call(id: Int, method: Str, take params: json.Writer) -> Text {
  line_with(`"id":` + "{id}" + `,"method":"` + method + `","params":` + params.finish()) + "\n"
}

pub fn define(id: Int, name: Str, source: Str) -> Text {
  call(id, "define", json.object().text("name", name).text("definition", source))
}

pub fn forget(id: Int, name: Str) -> Text { call(id, "forget", json.object().text("name", name)) }

pub fn compare(id: Int, ours: Str, theirs: Str) -> Text {
  call(id, "compare", json.object().text("ours", ours).text("theirs", theirs))
}

pub fn cancel(id: Int) -> Text {
  line_with(`"method":"cancel","params":` + json.object().int("id", id).finish()) + "\n"
}

pub fn answer(request: Int, source: Str) -> Text {
  result(request, json.object().text("definition", source).finish()) + "\n"
}

pub fn refusal(request: Int) -> Text { failed(request, 404, "no such file") + "\n" }

pub fn with_members(line: Str, members: Str) -> Text {
  line.trim().trim_suffix("}") + ",{members}}\n"
}

// What the server sends. These have no newline, like the lines that a test receives.

pub fn result(id: Int, value: Str) -> Text { line_with(`"id":` + "{id}" + `,"result":` + value) }

pub fn done(id: Int) -> Text { result(id, `{}`) }

pub fn compatible(id: Int) -> Text {
  result(
    id,
    `{"compatible":true,"they_read_ours":{"readable":true},"we_read_theirs":{"readable":true}}`,
  )
}

// The result of a comparison in which we read theirs, and they reject just one example of ours.
pub fn they_reject(id: Int, example: Str, at: Str, reason: Str) -> Text {
  they_reject_all(id, [(example, at)], reason)
}

// The same for several examples, each with its position, that are rejected for one reason.
pub fn they_reject_all(id: Int, examples: [(Str, Str)], reason: Str) -> Text {
  entries = examples.map(((example, at)) => {
    json.object().text("at", at).text("reason", reason).raw("example", example).finish()
  })

  result(
    id,
    `{"compatible":false,"they_read_ours":{"readable":false,"incompatibilities":[`
      + entries.join(",")
      + `]},"we_read_theirs":{"readable":true}}`,
  )
}

pub fn failed(id: Int?, code: Int, message: Str) -> Text {
  error = json.object().int("code", code).text("message", message)
  json.object().text("jsonrpc", "2.0").int("id", id).object("error", error).finish()
}

pub fn canceled(id: Int) -> Text { failed(id, -32800, "canceled") }

pub fn timed_out(id: Int, name: Str) -> Text {
  failed(id, 5, "{name} is unavailable: there was no answer in time")
}

pub fn withdrawn(request: Int) -> Text { cancel(request).trim() }

// What one of the server's lines is. A reply's id is none if it's null.
pub type Heard = request(id: Int, name: Text) | withdrawal(id: Int) | reply(id: Int?)

pub fn decode(line: Str) -> Heard {
  message = json.parse(line)
  id = message.at("id")
  match message.at("method").as_text() {
    some("get_definition") => :request(id.int(), message.at("params").at("name").text())
    some("cancel") => :withdrawal(message.at("params").at("id").int())
    some(other) => panic("the server called {other}")
    none => :reply(if id.has_value() { id.int() } else { none })
  }
}

// Returns the id of the server's request for that definition, which has to be the only line.
pub fn request_for(name: Str, lines: [Text]) -> Int {
  expect lines.size == 1
  :request(id, wanted) = decode(lines[0]) else panic("{lines[0]} isn't a request")
  expect wanted == name
  id
}
