// These tests run the real main on a simulated network and clock, so a wait takes no time and a
// race can be repeated.
import json
import tasks
import server/scenarios { checkpoint, send_sigterm, write_bytes }

with scenarios

fn with_server(scenario: fn()) {
  scenarios.run(main, settings: ["--listen", "127.0.0.1:8090"], scenario)
}

// Sends text on the named connection, which stays open, and returns the lines that arrive within a
// second.
fn send(connection: Str, text: Str) -> List<Text> {
  write_bytes(connection, text, 1s).bytes().utf8_lossy().lines().map(line => "{line}")
}

fn line_with(members: Str) -> Text { `{"jsonrpc":"2.0",` + members + "}" }

fn call(id: Int, method: Str, take params: json.Writer) -> Text {
  line_with(`"id":` + "{id}" + `,"method":"` + method + `","params":` + params.finish()) + "\n"
}

fn define(id: Int, name: Str, source: Str) -> Text {
  call(id, "define", json.object().text("name", name).text("definition", source))
}

fn done(id: Int) -> Text { line_with(`"id":` + "{id}" + `,"result":{}`) }

fn failed(id: Int?, code: Int, message: Str) -> Text {
  error = json.object().int("code", code).text("message", message)
  json.object().text("jsonrpc", "2.0").int("id", id).object("error", error).finish()
}

test "a definition can be repeated, but no client can change it" {
  with_server(() => {
    expect send("ann", define(1, "flag", "bool") + define(2, "flag", " bool "))
      == [done(1), done(2)]
    expect send("bo", define(1, "flag", "int"))
      == [failed(1, 2, "flag already has another definition")]
    expect send("bo", define(2, "flag", "bool")) == [done(2)]
  })
}

test "of clients that define a name differently at once, one succeeds" {
  with_server(() => {
    sources = ["bool", "int", "text"]
    replies = simulate(only: [], () => tasks.map(sources, s => send(s, define(1, "name", s))))
    expect replies.count(reply => reply == [done(1)]) == 1
  })
}

test "a bad call gets an error, and the connection stays open" {
  with_server(() => {
    expect send("ann", call(1, "shout", json.object()))
      == [failed(1, -32601, "there's no such method")]
    expect send("ann", call(2, "define", json.object().text("name", "flag")))
      == [failed(2, -32602, `"params.definition": is needed`)]
    expect send("ann", define(3, "flag", "bool bool"))
      == [failed(3, 1, "expected the end, on line 1, column 6")]
    expect send("ann", define(4, "int", "bool"))
      == [failed(4, -32602, `"params.name": must be a name such as acme/order@2`)]
    expect send("ann", define(5, "flag", "bool")) == [done(5)]
  })
}

test "an id may be a string, and a call without one gets no reply" {
  with_server(() => {
    flag = `"method":"define","params":{"name":"flag","definition":"bool"}`
    expect send("ann", line_with(flag) + "\n").is_empty()
    expect send("ann", line_with(`"id":"one",` + flag) + "\n")
      == [line_with(`"id":"one","result":{}`)]
  })
}

test "a line that isn't JSON-RPC closes the connection" {
  (line, code) = each(
    ("hello", -32700),
    ("[]", -32600),
    (`{"jsonrpc":"1.0","id":1,"method":"define"}`, -32600),
    (`{"jsonrpc":"2.0","id":[],"method":"define"}`, -32600),
  )

  with_server(() => {
    reply = write_bytes("ann", line + "\n" + define(1, "flag", "bool"), 1s)
    expect json.parse(reply.bytes()).at("error").at("code").int() == code
    expect reply.is_closed()
  })
}

test "a shutdown doesn't wait for an idle client" {
  with_server(() => {
    expect send("ann", define(1, "flag", "bool")) == [done(1)]
    since = checkpoint()
    send_sigterm()
    expect since.exit_codes() == [0]
    elapsed_ms = checkpoint().at - since.at
    expect elapsed_ms < 1000
    expect send("ann", "") == [failed(none, 4, "the server is shutting down")]
  })
}
