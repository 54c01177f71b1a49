// JSON-RPC 2.0, with one message on each line: what a client's line means, and the server's lines.
import json
import ./compare { Verdict }
import ./shape { Name }

// A call's id, as the JSON text of a string or a number.
pub type Id = Text

pub table ErrorKind  | code: Int {
  not_json           | -32700
  not_a_request      | -32600
  unknown_method     | -32601
  invalid_params     | -32602
  internal           | -32603
  canceled           | -32800
  invalid_definition | 1
  conflict           | 2
  full               | 3
  shutting_down      | 4
  unavailable        | 5
  too_complex        | 6
}

pub data Error { kind: ErrorKind, message: Text }

pub fn shutting_down() -> Error {
  Error { kind: :shutting_down, message: "the server is shutting down" }
}

// How a call ends. A result is JSON text.
pub type Outcome = result(Text) | error(Error)

pub type Command =
  | define(name: Name, source: Text)
  | forget(Name)
  | compare(ours: Name, theirs: Name)
  | cancel(Id)
  | invalid(Error)

// What a client says when it's asked for a definition.
pub type Answer = source(Text) | refusal(why: Text)

// A call without an id is a notification, which gets no reply.
pub type Input = call(id: Id?, command: Command) | answer(request: Int, answer: Answer) | nothing

const blanks = ascii_set(" \t\r")

pub fn is_blank(line: [u8]) -> Bool { line.skip(0, blanks) == line.size }

// Fails if the line isn't JSON-RPC at all. A bad call is an `:invalid` command instead.
pub fn parse(line: [u8]) -> Input fails Error {
  if is_blank(line) { return :nothing }
  document = json.parse(line) catch e { fail Error { kind: :not_json, message: "{e}" } }
  read_input(document.root()) catch e { fail Error { kind: :not_a_request, message: "{e}" } }
}

fn read_input(message: json.Node) -> Input {
  version = message.at("jsonrpc")
  if version.text() != "2.0" { fail version.error(`must be "2.0"`) }

  if is_error_with_null_id(message) { return :nothing }
  if is_answer(message) {
    answer = read_answer(message) catch e { Answer.refusal("{e}") }
    return :answer(message.at("id").int(), answer)
  }

  method = message.at("method").text()
  id: Id? = if message.at("id").has_value() { read_id(message.at("id")) } else { none }
  command = read_command(method, message.at("params")) catch e {
    :invalid(Error { kind: :invalid_params, message: "{e}" })
  }

  :call(id, command)
}

// A client with one type for all its messages may put a null `result` or `error` in a call, or an
// empty `method` in an answer.
fn is_answer(message: json.Node) -> Bool {
  has_method = message.at("method").value() is :text(_)
  ["result", "error"].any(name => {
    message.get(name) is some(member) and (member.has_value() or not has_method)
  })
}

// A client sends this when it can't read a line, so it answers no request.
fn is_error_with_null_id(message: json.Node) -> Bool {
  message.at("id").value() is :null
    and message.at("error").value() is :object(_)
    and not message.at("result").has_value()
}

fn read_id(id: json.Node) -> Id {
  if id.value() is not (:number(_) | :text(_)) { fail id.error("must be a number or a string") }
  text = id.json()
  if text.size > 256 { fail id.error("must have at most 256 bytes") }
  text
}

fn read_command(method: Str, params: json.Node) -> Command {
  match method {
    "define" => :define(params.at("name").decode<Name>(), read_source(params.at("definition")))
    "forget" => :forget(params.at("name").decode<Name>())
    "compare" => :compare(params.at("ours").decode<Name>(), params.at("theirs").decode<Name>())
    "cancel" => :cancel(read_id(params.at("id")))
    else => :invalid(Error { kind: :unknown_method, message: "there's no such method" })
  }
}

fn read_answer(message: json.Node) -> Answer {
  if message.at("error").has_value() {
    return :refusal(message.at("error").at("message").text().first_bytes(200))
  }

  :source(read_source(message.at("result").at("definition")))
}

// `Node.text` reads half a surrogate pair as U+FFFD, which a label may have. This reads it as
// U+0000, which is just as harmless in a comment, and is invalid anywhere else.
fn read_source(definition: json.Node) -> Text {
  source = definition.text()
  if not source.contains("\u{fffd}") { return source }

  // As `Node.json` writes it, each \ud begins such a half, once escaped backslashes are set aside.
  pieces = definition.json().split_text(`\\`).map(piece => {
    parts = piece.split_text(`\ud`).list()
    parts[0] + parts[1..].map(part => `\u0000` + part["83d".size..]).join("")
  })

  json.unquote(pieces.join(`\\`)) else panic("it's still a JSON string")
}

fn envelope() -> json.Writer { json.object().text("jsonrpc", "2.0") }

pub fn reply_line(id: Id, outcome: Outcome) -> Text {
  start = envelope().raw("id", id)
  reply = match outcome {
    :result(result) => start.raw("result", result)
    :error(error) => start.object(
      "error",
      json.object().int("code", error.kind.code).text("message", error.message),
    )
  }

  reply.finish() + "\n"
}

pub fn request_line(request: Int, name: Name) -> Text {
  call = envelope().int("id", request).text("method", "get_definition")
  call.object("params", json.object().text("name", name)).finish() + "\n"
}

pub fn cancel_line(request: Int) -> Text {
  envelope().text("method", "cancel").object("params", json.object().int("id", request)).finish()
    + "\n"
}

// The last line of a connection that the server is closing.
pub fn goodbye_line(error: Error) -> Text { reply_line("null", :error(error)) }

pub fn comparison_json(they_read_ours: Verdict, we_read_theirs: Verdict) -> Text {
  json.object()
    .bool("compatible", they_read_ours.is_readable() and we_read_theirs.is_readable())
    .object("they_read_ours", verdict_json(they_read_ours))
    .object("we_read_theirs", verdict_json(we_read_theirs))
    .finish()
}

fn verdict_json(verdict: Verdict) -> json.Writer {
  incompatibilities = verdict.incompatibilities.map(each => {
    var entry = json.object()
    if each.at is some(at) { entry = entry.text("at", at) }
    entry = entry.text("reason", each.reason)
    if each.example is some(example) { entry = entry.raw("example", example.json()) }
    entry.finish()
  })

  var writer = json.object().bool("readable", verdict.is_readable())
  if not verdict.is_readable() {
    writer = writer.raw_list("incompatibilities", incompatibilities)
  }

  if not verdict.is_complete { writer = writer.bool("truncated", true) }
  if verdict.sends_nothing { writer = writer.bool("sends_nothing", true) }
  writer
}
