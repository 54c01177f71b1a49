// Connections that the server ends, for silence or for a shutdown.
import server/scenarios { checkpoint, close, send_sigterm, wait, write_bytes }
import ../main { get_asked_for, receive, send, with_server }
import ../wire { answer, compare, compatible, define, done, failed, request_for }

with scenarios

test "a silent client is disconnected, unless it's waiting for a result" {
  set_time_limit(120s)
  with_server(() => {
    _ = send("idle", define(1, "flag", "bool"))
    _ = send("blank", define(1, "flag", "bool") + " ")
    var request = request_for("a0", send("ann", compare(1, "a0", "a0")))
    expect send("bo", compare(1, "a0", "a0")).is_empty()
    for index in 1..=13 {
      wait(50s)
      request = request_for("a{index}", send("ann", answer(request, "[a{index}]")))
    }

    expect send("ann", answer(request, "int")) == [compatible(1)]
    expect receive("bo") == [compatible(1)]
    for client in ["idle", "blank"] { expect write_bytes(client, "", 1s).is_closed() }
  })
}

test "blanks with no newline don't cost a waiting client its result, but half a call does" {
  (ending, is_blank) = each(("", true), ("  ", true), ("\t\r", true), (` {"jsonrpc"`, false))
  with_server(() => {
    [a, b] = get_asked_for("ann", ["a", "b"]) else panic("two requests")
    expect send("bo", compare(7, "b", "b") + ending).is_empty()
    for id, request in [a, b] {
      wait(50s)
      expect send("ann", answer(request, "int")) == [compatible(id)]
    }

    reply = write_bytes("bo", "", 1s)
    expect reply.bytes().utf8_lossy() == if is_blank { compatible(7) + "\n" } else { "" }
    expect reply.is_closed() == not is_blank

    expect send("bo", "\n" + `{"jsonrpc"`).is_empty()
    wait(60s)
    expect write_bytes("bo", "", 1s).is_closed()
  })
}

test "a stalled line has a minute, or the idle timeout if it began with a minute of blanks" {
  (silence, limit) = each((0s, 1m), (50s, 1m), (70s, 10m))
  with_server(() => {
    expect send("ann", "  ").is_empty()
    wait(silence)
    expect send("ann", `{"jsonrpc"`).is_empty()
    wait(limit - 5s)
    expect not write_bytes("ann", "", 1s).is_closed()
    wait(5s)
    expect write_bytes("ann", "", 1s).is_closed()
  })
}

test "a shutdown waits for neither an idle client nor a definition" {
  with_server(() => {
    expect send("ann", define(1, "flag", "bool")) == [done(1)]
    _ = request_for("a", send("bo", compare(1, "a", "a")))
    since = checkpoint()
    send_sigterm()
    expect since.exit_codes() == [0]
    elapsed_ms = checkpoint().at - since.at
    expect elapsed_ms < 1000
    for client in ["ann", "bo"] {
      expect receive(client) == [failed(none, 4, "the server is shutting down")]
    }
  })
}

test "a shutdown doesn't wait for the comparison of a client that has stopped sending" {
  with_server(() => {
    _ = request_for("a", send("ann", compare(1, "a", "a")))
    expect send("bo", compare(1, "a", "a")).is_empty()
    close("bo")
    wait(1s)
    since = checkpoint()
    send_sigterm()
    expect since.exit_codes() == [0]
    elapsed_ms = checkpoint().at - since.at
    expect elapsed_ms < 1000
  })
}
