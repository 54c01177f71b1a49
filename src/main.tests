// These tests run the real main on a simulated network and clock, so a wait takes no time and a
// race can be repeated.
import random { Rng }
import tasks
import server/scenarios { checkpoint, close, send_sigterm, wait, write_bytes }
import ./wire {
  answer, call, cancel, canceled, compare, compatible, decode, define, done, failed, forget,
  line_with, refusal, request_for, result, they_reject, timed_out, with_members, withdrawn,
}

with scenarios

pub fn with_server(scenario: fn()) {
  scenarios.run(main, settings: ["--listen", "127.0.0.1:8090"], scenario)
}

// Sends text on the named connection, which stays open, and returns the lines that arrive within a
// second.
pub fn send(connection: Str, text: Str) -> List<Text> {
  write_bytes(connection, text, 1s).bytes().utf8_lossy().lines().map(line => "{line}")
}

pub fn receive(connection: Str) -> List<Text> { send(connection, "") }

fn wait_until(time: MonotonicTime) { wait(time - Clock.monotonic()) }

// Starts a comparison for each name, with ids from 0, and returns the requests for those names.
fn get_asked_for(connection: Str, names: [Str]) -> List<Int> {
  List.filled_by(names.size, id => {
    request_for(names[id], send(connection, compare(id, names[id], names[id])))
  })
}

test "a client has a minute to answer, and then another is asked" {
  with_server(() => {
    request = request_for("a", send("ann", compare(1, "a", "a")))
    expect send("bo", compare(1, "a", "a")).is_empty()
    wait(55s)
    expect receive("ann").is_empty()
    wait(5s)
    expect receive("ann") == [withdrawn(request), timed_out(1, "a")]
    expect send("bo", answer(request_for("a", receive("bo")), "int")) == [compatible(1)]
  })
}

// 1,000 comparisons are slow to simulate, so slow/steady.py gives those to the built server.
test "a client that answers steadily gets all its results, though that takes over a minute" {
  with_server(() => {
    _ = send("ann", define(0, "ours", "int"))
    requests = send("ann", List.filled_by(100, id => compare(id, "ours", "partner{id}")).join(""))
    expect requests.size == 100
    for id, line in requests {
      wait(1s)
      expect send("ann", answer(request_for("partner{id}", [line]), "int")) == [compatible(id)]
    }
  })
}

test "each answer begins the minute again for the requests after it" {
  with_server(() => {
    start = Clock.monotonic()
    for id, request in get_asked_for("ann", ["a", "b", "c"]) {
      wait_until(start + 50s * (id + 1))
      expect send("ann", answer(request, "int")) == [compatible(id)]
    }
  })
}

test "a request that's skipped runs out a minute after the last answer to an earlier one" {
  with_server(() => {
    [a, b, c] = get_asked_for("ann", ["a", "b", "c"]) else panic("three requests")
    start = Clock.monotonic()
    wait_until(start + 50s)
    expect send("ann", refusal(a)) == [failed(0, 5, "a is unavailable: no such file")]
    wait_until(start + 100s)
    expect send("ann", answer(c, "int")) == [compatible(2)]
    wait_until(start + 108s)
    expect receive("ann").is_empty()
    wait_until(start + 111s)
    expect receive("ann") == [withdrawn(b), timed_out(1, "b")]
  })
}

test "a client that shares a request waits as long as it lasts, and then has its own minute" {
  with_server(() => {
    [a, b] = get_asked_for("ann", ["a", "b"]) else panic("two requests")
    start = Clock.monotonic()
    wait_until(start + 5s)
    expect send("bo", compare(7, "b", "b")).is_empty()
    wait_until(start + 50s)
    expect send("ann", answer(a, "int")) == [compatible(0)]
    wait_until(start + 108s)
    expect receive("bo").is_empty()
    wait_until(start + 111s)
    expect receive("ann") == [withdrawn(b), timed_out(1, "b")]
    request = request_for("b", receive("bo"))
    wait_until(start + 160s)
    expect send("bo", answer(request, "int")) == [compatible(7)]
  })
}

test "an answer to a withdrawn request gives later ones more time once, and supplies nothing" {
  with_server(() => {
    [a, b] = get_asked_for("ann", ["a", "b"]) else panic("two requests")
    start = Clock.monotonic()
    wait_until(start + 10s)
    expect send("ann", cancel(0)) == [withdrawn(a), canceled(0)]
    for time in [50s, 100s] {
      wait_until(start + time)
      expect send("ann", answer(a, "int")).is_empty()
    }

    wait_until(start + 108s)
    expect receive("ann").is_empty()
    wait_until(start + 111s)
    expect receive("ann") == [withdrawn(b), timed_out(1, "b")]
    _ = request_for("a", send("ann", compare(2, "a", "a")))
  })
}

test "an answer with an id that nobody has been sent doesn't spoil later answers" {
  with_server(() => {
    [a, b] = get_asked_for("ann", ["a", "b"]) else panic("two requests")
    expect send("ann", answer(Int.max_value(), "int") + cancel(0)) == [withdrawn(a), canceled(0)]
    wait(50s)
    expect send("ann", answer(a, "int")).is_empty()
    wait(50s)
    expect send("ann", answer(b, "int")) == [compatible(1)]
  })
}

test "one refusal doesn't cost a client that answers in order its other comparisons" {
  with_server(() => {
    _ = send("ann", define(0, "ours", `{...}`))
    for id in 0..=20 {
      fields = List.filled_by(if id == 0 { 64 } else { 1 }, i => "f{i}?: partner{id}.part{i}")
      expect send("ann", define(0, "partner{id}", `{` + fields.join(", ") + "}")) == [done(0)]
    }

    requests = send("ann", List.filled_by(21, id => compare(id, "ours", "partner{id}")).join(""))
    expect requests.size == 84
    var heard = List<Text>()
    for index, line in requests {
      wait(1s)
      :request(request, _) = decode(line) else panic("not a request")
      heard += send("ann", if index == 0 { refusal(request) } else { answer(request, "int") })
    }

    expect heard[63..]
      == [failed(0, 5, "partner0.part0 is unavailable: no such file")]
        + List.filled_by(20, index => compatible(index + 1))
  })
}

test "a silent client is disconnected, unless it's waiting for a result" {
  set_time_limit(120s)
  with_server(() => {
    _ = send("idle", define(1, "flag", "bool"))
    _ = send("blank", define(1, "flag", "bool") + " ")
    var request = request_for("a0", send("ann", compare(1, "a0", "a0")))
    expect send("bo", compare(1, "a0", "a0")).is_empty()
    for index in 1..=13 {
      wait(50s)
      request = request_for("a{index}", send("ann", answer(request, "[a{index}]")))
    }

    expect send("ann", answer(request, "int")) == [compatible(1)]
    expect receive("bo") == [compatible(1)]
    for client in ["idle", "blank"] { expect write_bytes(client, "", 1s).is_closed() }
  })
}

test "blanks with no newline don't cost a waiting client its result, but half a call does" {
  (ending, is_blank) = each(("", true), ("  ", true), ("\t\r", true), (` {"jsonrpc"`, false))
  with_server(() => {
    [a, b] = get_asked_for("ann", ["a", "b"]) else panic("two requests")
    expect send("bo", compare(7, "b", "b") + ending).is_empty()
    for id, request in [a, b] {
      wait(50s)
      expect send("ann", answer(request, "int")) == [compatible(id)]
    }

    reply = write_bytes("bo", "", 1s)
    expect reply.bytes().utf8_lossy() == if is_blank { compatible(7) + "\n" } else { "" }
    expect reply.is_closed() == not is_blank

    expect send("bo", "\n" + `{"jsonrpc"`).is_empty()
    wait(60s)
    expect write_bytes("bo", "", 1s).is_closed()
  })
}

test "a shutdown waits for neither an idle client nor a definition" {
  with_server(() => {
    expect send("ann", define(1, "flag", "bool")) == [done(1)]
    _ = request_for("a", send("bo", compare(1, "a", "a")))
    since = checkpoint()
    send_sigterm()
    expect since.exit_codes() == [0]
    elapsed_ms = checkpoint().at - since.at
    expect elapsed_ms < 1000
    for client in ["ann", "bo"] {
      expect receive(client) == [failed(none, 4, "the server is shutting down")]
    }
  })
}

test "a shutdown doesn't wait for the comparison of a client that has stopped sending" {
  with_server(() => {
    _ = request_for("a", send("ann", compare(1, "a", "a")))
    expect send("bo", compare(1, "a", "a")).is_empty()
    close("bo")
    wait(1s)
    since = checkpoint()
    send_sigterm()
    expect since.exit_codes() == [0]
    elapsed_ms = checkpoint().at - since.at
    expect elapsed_ms < 1000
  })
}

// Next, two clients take random steps for several minutes, and a plain model says which requests
// run out when. They act once in each round, and then listen. A minute ends late in the third
// round, clear of anyone's steps, even for a request that has run out and been passed on a few
// times.
const round_length = 21s
const rounds_per_minute = 3

data Asked {
  id: Int,
  client: Text,
  last_round: Int,
  is_open: Bool = true,
  answered_by: Set<Text> = Set(),
}

// Has every request that was sent, with each client's in order.
data Timetable { requests: List<Asked> = [], round: Int = 0, calls: Int = 0 }

fn Timetable.end_of_minute(self) -> Int { @round + rounds_per_minute - 1 }

fn Timetable.any_line(edit self, edit rng: Rng, client: Str) -> Text {
  name = "name{2 * @round + rng.below(6)}"
  match rng.below(10) {
    0 => define(0, name, "int")
    1 => cancel(@calls - rng.below(6))
    2..=5 if not @requests.is_empty() => @any_answer(edit rng, client)
    else => {
      @calls += 1
      compare(@calls, name, name)
    }
  }
}

// Answers a recent request, which may have ended. It may be the other client's, and that counts as
// withdrawn.
fn Timetable.any_answer(edit self, edit rng: Rng, client: Str) -> Text {
  at = @requests.size - 1 - rng.below(min(6, @requests.size))
  last_round = @end_of_minute()
  is_owed = @requests[at].is_open and @requests[at].client == client
  if is_owed { @requests[at].is_open = false }
  if is_owed or not @requests[at..].any(it => it.answered_by.has(client)) {
    for edit later in @requests[at + 1..] {
      if later.client == client { later.last_round = last_round }
    }
  }

  @requests[at].answered_by.add(client)
  id = @requests[at].id
  [answer(id, "int"), answer(id, "int("), refusal(id)][rng.below(3)]
}

// Sends the text, and returns the ids of the requests that the client is then told to drop.
fn Timetable.exchange(edit self, client: Str, text: Str) -> List<Int> {
  var dropped = List<Int>()
  for line in write_bytes(client, text, 100ms).bytes().utf8_lossy().lines() {
    match decode(line) {
      :request(id, _) => @requests.push(Asked { id, client, last_round: @end_of_minute() })
      :withdrawal(id) => dropped.push(id)
      :reply(_) => {}
    }
  }

  for edit request in @requests {
    if dropped.has(request.id) { request.is_open = false }
  }

  dropped
}

test "a request runs out a minute after it's sent or its client gets to an earlier one" (
  seed: u32,
) {
  set_time_limit(120s)
  with_server(() => {
    var rng = random.new(seed), model = Timetable {}
    for client in ["ann", "bo"] { expect receive(client).is_empty() }
    start = Clock.monotonic()
    for round in 0..16 {
      wait_until(start + round_length * round)
      for _ in 0..rng.below(6) {
        // Ann does the most, so that her requests pile up.
        (client, other) = if rng.below(4) > 0 { ("ann", "bo") } else { ("bo", "ann") }
        line = model.any_line(edit rng, client)
        _ = model.exchange(client, line)
        _ = model.exchange(other, "")
      }

      due = model.requests.filter(it => it.is_open and it.last_round == round).map(it => it.id)
      wait_until(start + round_length * (round + 1) - 500ms)

      // A request that was passed on just now counts as the next round's.
      model.round += 1
      var ran_out = List<Int>()
      for client in ["ann", "bo"] { ran_out += model.exchange(client, "") }
      expect ran_out.sorted() == due.sorted()
    }
  })
}
