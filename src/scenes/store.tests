// Defining and forgetting names, and what that means for the comparisons that are in progress.
import tasks
import server/scenarios
import ../main { receive, send, with_server }
import ../wire { answer, compare, compatible, define, done, failed, forget, request_for }

with scenarios

test "a definition can be repeated, but no client can change it" {
  with_server(() => {
    expect send("ann", define(1, "flag", "bool") + define(2, "flag", " bool "))
      == [done(1), done(2)]
    expect send("bo", define(1, "flag", "int"))
      == [failed(1, 2, "flag already has another definition")]
    expect send("bo", define(2, "flag", "bool")) == [done(2)]
  })
}

test "of clients that define a name differently at once, one succeeds" {
  with_server(() => {
    sources = ["bool", "int", "text"]
    replies = simulate(only: [], () => tasks.map(sources, s => send(s, define(1, "name", s))))
    expect replies.count(reply => reply == [done(1)]) == 1
  })
}

test "a forgotten name can be given a new meaning, or is asked for again" {
  with_server(() => {
    expect send(
      "ann",
      define(1, "a", "bool") + forget(2, "a") + forget(2, "a") + define(3, "a", "int"),
    ) == [done(1), done(2), done(2), done(3)]
    expect send("ann", define(4, "b", "int") + compare(5, "a", "b")) == [done(4), compatible(5)]
    expect send("ann", forget(2, "a")) == [done(2)]
    _ = request_for("a", send("ann", compare(6, "a", "b")))
  })
}

test "a comparison keeps a definition that it has gathered, even if that's forgotten" {
  with_server(() => {
    _ = send("ann", define(1, "a", "[item]") + define(2, "b", "[int]"))
    request = request_for("item", send("ann", compare(3, "a", "b")))
    expect send("bo", forget(1, "a") + define(2, "a", "bool")) == [done(1), done(2)]
    expect send("ann", answer(request, "int")) == [compatible(3)]
  })
}

test "a comparison is about a draft as it was, even if that's replaced while it waits" {
  with_server(() => {
    _ = send("ann", define(1, "draft", "int(0..999)"))
    request = request_for("acme", send("ann", compare(2, "draft", "acme")))
    expect send("ann", forget(3, "draft") + define(4, "draft", "int(0..9)")) == [done(3), done(4)]
    expect send("bo", compare(1, "draft", "acme")).is_empty()

    [reply] = send("ann", answer(request, "int(0..9)")) else panic("one reply")
    expect reply.contains(`"compatible":false`) and reply.contains(`"example":10`)
    expect receive("bo") == [compatible(1)]
  })
}

test "a comparison doesn't mix the parts of two versions" {
  with_server(() => {
    _ = send("ann", define(1, "ours", "[part]") + define(2, "part", "int"))
    outer = request_for("acme", send("ann", compare(3, "ours", "acme")))
    inner = request_for("item", send("ann", answer(outer, "[item]")))

    // Only the old `ours` with the new `part` would be compatible.
    _ = send("bo", forget(1, "ours") + define(2, "ours", "[part](1..)"))
    _ = send("bo", forget(3, "part") + define(4, "part", "bool"))
    [reply] = send("ann", answer(inner, "bool")) else panic("one reply")
    expect reply.contains(`"compatible":false`) and reply.contains(`"example":[0]`)
  })
}

test "a comparison doesn't ask again for an answer that's forgotten while it waits" {
  with_server(() => {
    requests = send("ann", compare(1, "a", "b"))
    expect send("ann", answer(request_for("a", requests[..1]), "int") + forget(2, "a")) == [done(2)]
    expect send("ann", answer(request_for("b", requests[1..]), "int")) == [compatible(1)]
  })
}
