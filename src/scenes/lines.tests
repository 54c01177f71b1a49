// Which lines are calls, which are ignored, and which close the connection.
import json
import server/scenarios { write_bytes }
import ../main { receive, send, with_server }
import ../wire {
  answer, call, cancel, canceled, compare, compatible, define, done, failed, line_with, request_for,
  with_id, with_members,
}

with scenarios

test "a bad call gets an error, and the connection stays open" {
  with_server(() => {
    expect send("ann", call(1, "shout", json.object()))
      == [failed(1, -32601, "there's no such method")]
    expect send("ann", call(2, "define", json.object().text("name", "flag")))
      == [failed(2, -32602, `"params.definition": is needed`)]
    expect send("ann", define(3, "flag", "bool bool"))
      == [failed(3, 1, "expected the end, on line 1, column 6")]
    expect send("ann", define(4, "int", "bool"))
      == [failed(4, -32602, `"params.name": must be a name such as acme/order@2`)]
    expect send("ann", define(5, "flag", "bool")) == [done(5)]
  })
}

test "an id may be a string, and a call without one gets no reply" {
  with_server(() => {
    flag = `"method":"define","params":{"name":"flag","definition":"bool"}`
    expect send("ann", line_with(flag) + "\n").is_empty()
    expect send("ann", line_with(`"id":"one",` + flag) + "\n")
      == [line_with(`"id":"one","result":{}`)]
  })
}

test "an id may have 256 bytes, including its quotes" {
  (longest, longer) = (json.quote("a".repeat(254)), json.quote("a".repeat(255)))
  with_server(() => {
    expect send("ann", with_id(define(0, "flag", "bool"), longest)) == [with_id(done(0), longest)]
    reply = write_bytes("ann", with_id(define(0, "flag", "bool"), longer), 1s)
    expect reply.bytes().utf8_lossy()
      == failed(none, -32600, `"id": must have at most 256 bytes`) + "\n"
    expect reply.is_closed()
  })
}

test "a comparison with no id, or a null one, does nothing" {
  members = `"method":"compare","params":{"ours":"a","theirs":"a"}`
  with_server(() => {
    for id in ["", `"id":null,`] {
      expect send("ann", line_with(id + members) + "\n").is_empty()
    }

    _ = request_for("a", send("bo", compare(1, "a", "a")))
    expect receive("ann").is_empty()
  })
}

test "a call may have a null result or error, and an answer may have a method" {
  nulls = each(`"error":null`, `"result":null`, `"result":null,"error":null`)
  with_server(() => {
    expect send("ann", define(1, "x", "int")) == [done(1)]
    expect send("ann", with_members(compare(5, "x", "x"), nulls)) == [compatible(5)]

    request = request_for("y", send("ann", compare(6, "x", "y")))
    expect send("ann", with_members(define(request, "z", "int"), nulls)) == [done(request)]
    expect send("ann", compare(7, "x", "z")) == [compatible(7)]
    expect send("ann", with_members(answer(request, "int"), `"method":"","error":null`))
      == [compatible(6)]
  })
}

test "a line that isn't JSON-RPC closes the connection" {
  (line, code) = each(
    ("hello", -32700),
    ("GET / HTTP/1.1", -32700),
    ("\nGET / HTTP/1.1", -32700),
    (" \u{c}", -32700),
    ("\u{a0}", -32700),
    ("[]", -32600),
    (`{"jsonrpc":"1.0","id":1,"method":"define"}`, -32600),
    (`{"jsonrpc":"2.0","id":"3","result":{"definition":"int"}}`, -32600),
    (`{"jsonrpc":"2.0","id":null,"result":{"definition":"int"}}`, -32600),
    (`{"jsonrpc":"2.0","id":null,"result":{},"error":{"code":1,"message":"no"}}`, -32600),
    (`{"jsonrpc":"2.0","id":null,"error":null}`, -32600),
    (`{"jsonrpc":"2.0","id":null,"error":"no"}`, -32600),
    (`{"jsonrpc":"2.0","error":{"code":1,"message":"no"}}`, -32600),
    (`{"jsonrpc":"2.0","id":"null","error":{"code":1,"message":"no"}}`, -32600),
    (`{"jsonrpc":"1.0","id":null,"error":{"code":1,"message":"no"}}`, -32600),
    (`{"jsonrpc":"2.0","id":[],"method":"define"}`, -32600),
    (`{"jsonrpc":"2.0","id":"` + "x".repeat(257) + `","method":"define"}`, -32600),
  )

  with_server(() => {
    reply = write_bytes("ann", line + "\n" + define(1, "flag", "bool"), 1s)
    expect json.parse(reply.bytes()).at("error").at("code").int() == code
    expect json.parse(reply.bytes()).at("id").value() is :null
    expect reply.is_closed()
  })
}

test "a call that a web page posts isn't acted on" {
  with_server(() => {
    expect write_bytes("page", "POST / HTTP/1.1\r\n\r\n" + define(1, "a", "bool"), 1s).is_closed()
    expect send("ann", define(1, "a", "int")) == [done(1)]
  })
}

test "an error with a null id gets no reply, and answers no request" {
  with_server(() => {
    request = request_for("a", send("ann", compare(1, "a", "a")))
    expect send("ann", failed(none, -32700, "Parse error") + "\n").is_empty()
    expect send("ann", answer(request, "int")) == [compatible(1)]
  })
}

table Blank       | text: Str {
  space           | " "
  tab             | "\t"
  carriage_return | "\r"
}

type Harmless = blank(List<Blank>) | null_id_error(code: Int, message: Text)

fn Harmless.line(self) -> Text {
  match self {
    :blank(blanks) => blanks.map(blank => blank.text).join("") + "\n"
    :null_id_error(code, message) => failed(none, code, message) + "\n"
  }
}

test "harmless lines change no reply, wherever they are" (noise: [List<Harmless>; 5]) {
  set_time_limit(120s)
  gaps = noise.map(lines => lines.map(each => each.line()).join(""))
  with_server(() => {
    expect send("ann", gaps[0] + define(1, "a", "int") + gaps[1]) == [done(1)]
    request = request_for("b", send("ann", compare(2, "a", "b") + gaps[2] + compare(3, "a", "b")))
    expect send("ann", gaps[3] + cancel(3)) == [canceled(3)]
    expect send("ann", answer(request, "int") + gaps[4]) == [compatible(2)]
    expect not write_bytes("ann", "", 1s).is_closed()
  })
}
