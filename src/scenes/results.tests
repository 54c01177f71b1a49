// What a comparison's reply says, and when it comes.
import json
import tasks
import server/scenarios
import ../main { compared, send, with_server }
import ../wire {
  answer, compare, compatible, define, done, failed, request_for, result, they_reject,
  they_reject_all,
}

with scenarios

test "a comparison says whether each side can read the other" {
  with_server(() => {
    _ = send("ann", define(1, "order@2", `{counts: [count]}`) + define(2, "count", "int(1..999)"))
    _ = send("bo", define(1, "acme/order@1", `{counts: [int(1..99)]}`))
    narrower = `{"readable":false,"incompatibilities":[{"at":"$.counts[0]",`
      + `"reason":"the reader expects a whole number that's from 1 to 99",`
      + `"example":{"counts":[100]}}]}`

    expect send("ann", compare(3, "order@2", "acme/order@1")) == [
      result(
        3,
        `{"compatible":false,"they_read_ours":` + narrower + `,"we_read_theirs":{"readable":true}}`,
      ),
    ]
    expect send("ann", compare(3, "acme/order@1", "order@2")) == [
      result(
        3,
        `{"compatible":false,"they_read_ours":{"readable":true},"we_read_theirs":` + narrower + "}",
      ),
    ]
    expect send("ann", compare(3, "order@2", "order@2")) == [compatible(3)]
  })
}

test "a result says if a side sends nothing, or if it has too many incompatibilities to list" {
  with_server(() => {
    cases = List.filled_by(101, i => "case{i}").join("|")
    _ = send("ann", define(1, "endless", `{next: endless}`) + define(2, "many", "<{cases}>"))
    _ = send("ann", define(3, "one", "<other>"))

    endless = json.parse(send("ann", compare(4, "endless", "one"))[0]).at("result").raw().json()
    expect endless.contains(`"they_read_ours":{"readable":true,"sends_nothing":true}`)

    many = json.parse(send("ann", compare(5, "many", "one"))[0])
    verdict = many.at("result").at("they_read_ours")
    expect verdict.at("truncated").bool() and verdict.at("incompatibilities").items().count() == 100
  })
}

const negative = "the reader expects a whole number that's at least 0"

test "a difference in a named definition is listed once" {
  with_server(() => {
    expect send("ann", define(1, "x", "int") + define(2, "y", "int(0..)")) == [done(1), done(2)]
    expect compared(`{a: x, b: x}`, `{a: y, b: y}`)
      == they_reject(3, `{"a":-1,"b":0}`, "$.a", negative)
  })
}

test "one that's written in two places is listed for each" {
  with_server(() => {
    expect compared(`{a: int, b: int}`, `{a: int(0..), b: int(0..)}`)
      == they_reject_all(3, [(`{"a":-1,"b":0}`, "$.a"), (`{"a":0,"b":-1}`, "$.b")], negative)
  })
}

test "results arrive as they finish, and an id can't be used twice at a time" {
  with_server(() => {
    slow = request_for("slow", send("ann", compare(1, "slow", "slow")))
    quick = request_for("quick", send("ann", compare(2, "quick", "quick")))
    expect send("ann", compare(1, "quick", "quick"))
      == [failed(1, -32600, "a comparison with this id is in progress")]
    expect send("ann", answer(quick, "int")) == [compatible(2)]
    expect send("ann", answer(slow, "int")) == [compatible(1)]
  })
}

test "clients that compare at once, with the same ids, each get their own replies" {
  with_server(() => {
    _ = send("ann", define(1, "tree", "[tree]") + define(2, "forest", "[[forest]]"))
    calls = List.filled_by(6, id => compare(id, "tree", "forest")).join("")
    replies =
      simulate(only: [], () => tasks.map(["ann", "bo", "cy"], client => send(client, calls)))
    expect replies.all(lines => lines.sorted() == List.filled_by(6, id => compatible(id)))
  })
}
