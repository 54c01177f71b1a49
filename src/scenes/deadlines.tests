// When a request for a definition runs out, which is NOTES.md's rule 8.
import server/scenarios { wait }
import ../main { get_asked_for, receive, send, wait_until, with_server }
import ../wire {
  answer, cancel, canceled, compare, compatible, decode, define, done, failed, refusal, request_for,
  timed_out, withdrawn,
}

with scenarios

test "a client has a minute to answer, and then another is asked" {
  with_server(() => {
    request = request_for("a", send("ann", compare(1, "a", "a")))
    expect send("bo", compare(1, "a", "a")).is_empty()
    wait(55s)
    expect receive("ann").is_empty()
    wait(5s)
    expect receive("ann") == [withdrawn(request), timed_out(1, "a")]
    expect send("bo", answer(request_for("a", receive("bo")), "int")) == [compatible(1)]
  })
}

// 1,000 comparisons are slow to simulate, so slow/steady.py gives those to the built server.
test "a client that answers steadily gets all its results, though that takes over a minute" {
  with_server(() => {
    _ = send("ann", define(0, "ours", "int"))
    requests = send("ann", List.filled_by(100, id => compare(id, "ours", "partner{id}")).join(""))
    expect requests.size == 100
    for id, line in requests {
      wait(1s)
      expect send("ann", answer(request_for("partner{id}", [line]), "int")) == [compatible(id)]
    }
  })
}

test "each answer begins the minute again for the requests after it" {
  with_server(() => {
    start = Clock.monotonic()
    for id, request in get_asked_for("ann", ["a", "b", "c"]) {
      wait_until(start + 50s * (id + 1))
      expect send("ann", answer(request, "int")) == [compatible(id)]
    }
  })
}

test "a request that's skipped runs out a minute after the last answer to an earlier one" {
  with_server(() => {
    [a, b, c] = get_asked_for("ann", ["a", "b", "c"]) else panic("three requests")
    start = Clock.monotonic()
    wait_until(start + 50s)
    expect send("ann", refusal(a)) == [failed(0, 5, "a is unavailable: no such file")]
    wait_until(start + 100s)
    expect send("ann", answer(c, "int")) == [compatible(2)]
    wait_until(start + 108s)
    expect receive("ann").is_empty()
    wait_until(start + 111s)
    expect receive("ann") == [withdrawn(b), timed_out(1, "b")]
  })
}

test "a client that shares a request waits as long as it lasts, and then has its own minute" {
  with_server(() => {
    [a, b] = get_asked_for("ann", ["a", "b"]) else panic("two requests")
    start = Clock.monotonic()
    wait_until(start + 5s)
    expect send("bo", compare(7, "b", "b")).is_empty()
    wait_until(start + 50s)
    expect send("ann", answer(a, "int")) == [compatible(0)]
    wait_until(start + 108s)
    expect receive("bo").is_empty()
    wait_until(start + 111s)
    expect receive("ann") == [withdrawn(b), timed_out(1, "b")]
    request = request_for("b", receive("bo"))
    wait_until(start + 160s)
    expect send("bo", answer(request, "int")) == [compatible(7)]
  })
}

test "an answer to a withdrawn request gives later ones more time once, and supplies nothing" {
  with_server(() => {
    [a, b] = get_asked_for("ann", ["a", "b"]) else panic("two requests")
    start = Clock.monotonic()
    wait_until(start + 10s)
    expect send("ann", cancel(0)) == [withdrawn(a), canceled(0)]
    for time in [50s, 100s] {
      wait_until(start + time)
      expect send("ann", answer(a, "int")).is_empty()
    }

    wait_until(start + 108s)
    expect receive("ann").is_empty()
    wait_until(start + 111s)
    expect receive("ann") == [withdrawn(b), timed_out(1, "b")]
    _ = request_for("a", send("ann", compare(2, "a", "a")))
  })
}

test "an answer with an id that nobody has been sent doesn't spoil later answers" {
  with_server(() => {
    [a, b] = get_asked_for("ann", ["a", "b"]) else panic("two requests")
    expect send("ann", answer(Int.max_value(), "int") + cancel(0)) == [withdrawn(a), canceled(0)]
    wait(50s)
    expect send("ann", answer(a, "int")).is_empty()
    wait(50s)
    expect send("ann", answer(b, "int")) == [compatible(1)]
  })
}

test "one refusal doesn't cost a client that answers in order its other comparisons" {
  with_server(() => {
    _ = send("ann", define(0, "ours", `{...}`))
    for id in 0..=20 {
      fields = List.filled_by(if id == 0 { 64 } else { 1 }, i => "f{i}?: partner{id}.part{i}")
      expect send("ann", define(0, "partner{id}", `{` + fields.join(", ") + "}")) == [done(0)]
    }

    requests = send("ann", List.filled_by(21, id => compare(id, "ours", "partner{id}")).join(""))
    expect requests.size == 84
    var heard = List<Text>()
    for index, line in requests {
      wait(1s)
      :request(request, _) = decode(line) else panic("not a request")
      heard += send("ann", if index == 0 { refusal(request) } else { answer(request, "int") })
    }

    expect heard[63..]
      == [failed(0, 5, "partner0.part0 is unavailable: no such file")]
        + List.filled_by(20, index => compatible(index + 1))
  })
}
