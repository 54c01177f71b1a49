// JSON-RPC 2.0, with one message on each line: what a client's line means, and the server's lines.
import json
import ./shape { Name }

// A call's id, as the JSON text of a string or a number.
pub type Id = Text

pub table ErrorKind  | code: Int {
  not_json           | -32700
  not_a_request      | -32600
  unknown_method     | -32601
  invalid_params     | -32602
  invalid_definition | 1
  conflict           | 2
  full               | 3
  shutting_down      | 4
}

pub data Error { kind: ErrorKind, message: Text }

pub type Command = define(name: Name, source: Text) | invalid(Error)

// A call without an id is a notification, which gets no reply.
pub type Input = call(id: Id?, command: Command)

// Fails if the line isn't JSON-RPC at all. A bad call is an `:invalid` command instead.
pub fn parse(line: [u8]) -> Input fails Error {
  document = json.parse(line) catch e { fail Error { kind: :not_json, message: "{e}" } }
  read_input(document.root()) catch e { fail Error { kind: :not_a_request, message: "{e}" } }
}

fn read_input(message: json.Node) -> Input {
  version = message.at("jsonrpc")
  if version.text() != "2.0" { fail version.error(`must be "2.0"`) }

  method = message.at("method").text()
  id: Id? = if message.at("id").has_value() { read_id(message.at("id")) } else { none }
  command = read_command(method, message.at("params")) catch e {
    :invalid(Error { kind: :invalid_params, message: "{e}" })
  }

  :call(id, command)
}

fn read_id(id: json.Node) -> Id {
  if id.value() is not (:number(_) | :text(_)) { fail id.error("must be a number or a string") }
  text = id.json()
  if text.size > 256 { fail id.error("must have at most 256 bytes") }
  text
}

fn read_command(method: Str, params: json.Node) -> Command {
  match method {
    "define" => :define(params.at("name").decode<Name>(), params.at("definition").text())
    else => :invalid(Error { kind: :unknown_method, message: "there's no such method" })
  }
}

fn envelope() -> json.Writer { json.object().text("jsonrpc", "2.0") }

pub fn result_line(id: Id, take result: json.Writer) -> Text {
  envelope().raw("id", id).object("result", result).finish() + "\n"
}

// The id is none if the error is about the whole connection.
pub fn error_line(id: Id?, error: Error) -> Text {
  details = json.object().int("code", error.kind.code).text("message", error.message)
  envelope().raw("id", id else "null").object("error", details).finish() + "\n"
}
