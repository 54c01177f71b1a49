// Requests for definitions: how comparisons share them, and how they end or pass to another client.
import json
import tasks
import server/scenarios { close }
import ../main { receive, send, with_server }
import ../wire {
  answer, call, cancel, canceled, compare, compatible, define, done, failed, line_with, refusal,
  request_for, with_id, withdrawn,
}

with scenarios

// Asking once

test "a missing definition is asked for once, and so is each that it refers to" {
  with_server(() => {
    first =
      request_for("list", send("ann", compare(1, "list", "list") + compare(2, "list", "list")))
    expect send("bo", compare(1, "list", "list")).is_empty()

    second = request_for("item", send("ann", answer(first, `{item: item, rest?: list}`)))
    expect send("ann", answer(second, "[list]")).sorted() == [compatible(1), compatible(2)]
    expect receive("bo") == [compatible(1)]
    expect send("cy", compare(1, "item", "item")) == [compatible(1)]
  })
}

test "of clients that need a definition at the same moment, one is asked" {
  with_server(() => {
    clients = ["ann", "bo", "cy"]
    heard =
      simulate(only: [], () => tasks.map(clients, client => send(client, compare(1, "a", "a"))))
    request = request_for("a", heard.flatten())
    asked = clients[heard.find_where(lines => not lines.is_empty()) else panic("one was asked")]
    expect send(asked, answer(request, "int")) == [compatible(1)]
    for client in clients { expect client == asked or receive(client) == [compatible(1)] }
  })
}

test "a comparison waits for 64 definitions at a time" {
  fields = List.filled_by(100, index => "f{index}: p{index}")
  with_server(() => {
    expect send("ann", define(1, "wide", `{` + fields.join(", ") + "}")) == [done(1)]
    first = send("ann", compare(2, "wide", "wide"))
    expect first.size == 64
    answers = List.filled_by(64, at => answer(request_for("p{at}", [first[at]]), "int"))
    expect send("ann", answers[..63].join("")).is_empty()

    rest = send("ann", answers[63])
    expect rest.size == 36
    more = List.filled_by(36, at => answer(request_for("p{64 + at}", [rest[at]]), "int"))
    expect send("ann", more.join("")) == [compatible(2)]
  })
}

// Answers and refusals

test "a submitted definition ends the wait, and an answer that's late or uninvited is ignored" {
  with_server(() => {
    request = request_for("a", send("ann", compare(1, "a", "a")))
    expect send("bo", answer(request, "bool") + define(1, "a", "int")) == [done(1)]
    expect receive("ann") == [withdrawn(request), compatible(1)]
    expect send("ann", answer(request, "bool") + define(2, "a", "int")) == [done(2)]
  })
}

test "a refusal that's late or uninvited is ignored" {
  with_server(() => {
    first = request_for("a", send("ann", compare(1, "a", "a")))
    expect send("ann", cancel(1)) == [withdrawn(first), canceled(1)]
    second = request_for("a", send("ann", compare(2, "a", "a")))
    expect send("bo", compare(1, "a", "a") + refusal(second)).is_empty()
    expect send("ann", refusal(first)).is_empty()
    expect send("ann", answer(second, "int")) == [compatible(2)]
    expect receive("bo") == [compatible(1)]
  })
}

test "if the client that was asked has no definition, its comparisons fail and another is asked" {
  (members, why) = each(
    (`"error":{"code":404,"message":"no such file"}`, "no such file"),
    (`"result":{"definition":"int(2..1)"}`, "the range is empty, on line 1, column 4"),
    (`"result":{}`, `"result.definition": is needed`),
  )

  with_server(() => {
    request = request_for("a", send("ann", compare(1, "a", "a") + compare(2, "a", "a")))
    expect send("bo", compare(1, "a", "a")).is_empty()
    expect send("ann", line_with(`"id":` + "{request},{members}") + "\n")
      == [failed(1, 5, "a is unavailable: {why}"), failed(2, 5, "a is unavailable: {why}")]
    expect send("bo", answer(request_for("a", receive("bo")), "int")) == [compatible(1)]
  })
}

test "an error quotes up to 200 bytes of a refusal, in whole characters" {
  (character, sent, quoted) = each(("x", 300, 200), ("€", 100, 66))
  with_server(() => {
    request = request_for("a", send("ann", compare(1, "a", "a")))
    expect send("ann", failed(request, 404, character.repeat(sent)) + "\n")
      == [failed(1, 5, "a is unavailable: {character.repeat(quoted)}")]
  })
}

test "if the client that was asked disconnects, the one that has waited longest is asked" {
  with_server(() => {
    _ = request_for("a", send("ann", compare(1, "a", "a")))
    for client in ["bo", "cy"] { expect send(client, compare(1, "a", "a")).is_empty() }
    close("ann")
    expect send("bo", answer(request_for("a", receive("bo")), "int")) == [compatible(1)]
    expect receive("cy") == [compatible(1)]
  })
}

// Canceling

test "canceling the call that caused a request leaves the request for the others" {
  other = each("ann", "bo")
  with_server(() => {
    request = request_for("a", send("ann", compare(1, "a", "a")))
    expect send(other, compare(2, "a", "a")).is_empty()
    expect send("ann", cancel(1)) == [canceled(1)]
    expect receive(other).is_empty()
    expect send("ann", answer(request, "int")) + receive("bo") == [compatible(2)]
  })
}

test "a request is withdrawn when its last waiter is canceled, and can be made again" {
  with_server(() => {
    first = request_for("a", send("ann", compare(1, "a", "a") + compare(2, "a", "a")))
    expect send("ann", cancel(2)) == [canceled(2)]
    expect send("ann", cancel(1)) == [withdrawn(first), canceled(1)]

    second = request_for("a", send("ann", compare(1, "a", "a")))
    expect send("ann", answer(first, "int")).is_empty()
    expect send("ann", answer(second, "int")) == [compatible(1)]
  })
}

test "a client can cancel only a call of its own that's in progress" {
  with_server(() => {
    request = request_for("a", send("ann", compare(1, "a", "a")))
    expect send("bo", call(7, "cancel", json.object().int("id", 1))) == [done(7)]
    expect send("ann", answer(request, "int")) == [compatible(1)]
    expect send("ann", cancel(1)).is_empty()
  })
}

test "canceling an id that's a string leaves the one that's the same number" {
  with_server(() => {
    calls = compare(1, "a", "a") + with_id(compare(0, "a", "a"), `"1"`)
    request = request_for("a", send("ann", calls))
    expect send("ann", with_id(cancel(0), `"1"`)) == [with_id(canceled(0), `"1"`)]
    expect send("ann", answer(request, "int")) == [compatible(1)]
  })
}

test "a cancel that races with the answer gets one reply, and disturbs nobody else" {
  with_server(() => {
    request = request_for("a", send("ann", compare(1, "a", "a")))
    expect send("bo", compare(1, "a", "a") + compare(2, "a", "a")).is_empty()
    (to_ann, to_bo) = simulate(only: [], () => {
      tasks.all(() => send("ann", answer(request, "int")), () => send("bo", cancel(1)))
    })

    expect to_ann == [compatible(1)]
    replies = (to_bo + receive("bo")).sorted()
    expect replies == [canceled(1), compatible(2)] or replies == [compatible(1), compatible(2)]
  })
}
