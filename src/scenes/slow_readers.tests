// Clients that are behind with their reading, so that their output has to wait.
import json
import net
import tasks
import server/scenarios { send_sigterm, wait }
import ../main { receive, send, with_server }
import ../wire {
  answer, call, cancel, canceled, compare, compatible, define, done, failed, refusal, request_for,
  they_reject, withdrawn,
}

with scenarios

// `send` reads all that has arrived, but this client reads only when it's told to.
unique type SlowReader { socket: net.Conn, received: List<u8> = [] }

fn SlowReader.new() -> SlowReader { SlowReader { socket: net.connect("127.0.0.1", 8090) } }

fn SlowReader.write(self, text: Str) {
  expect tasks.limit_waits(1s, () => Net.write(@socket, text)) is :sent
  wait(100ms)
}

// Returns false if nothing more has arrived.
fn SlowReader.read_up_to(edit self, size: Int) -> Bool {
  tasks.limit_waits(100ms, () => Net.read(@socket, edit @received, size)) is :ok(_)
}

// Returns the lines that it has read since the last call, and all that are left.
fn SlowReader.catch_up(edit self) -> List<Text> {
  while @read_up_to(1 << 20) {}
  replace(edit @received, []).utf8_lossy().lines().map(line => "{line}")
}

fn SlowReader.get_asked_for(edit self, names: [Text]) -> List<Int> {
  List.filled_by(names.size, id => {
    @write(compare(id, names[id], names[id]))
    request_for(names[id], @catch_up())
  })
}

// Starts comparisons, with ids from 1,000. One of their results is enough to fill the connection.
fn SlowReader.fall_behind(self, count: Int) {
  _ = send("bo", define(1, "any", "text") + define(2, "short", "text(..65535)"))
  @write(List.filled_by(count, index => compare(1000 + index, "any", "short")).join(""))
}

// Checks that the lines have each of `fall_behind`'s results once, and returns the rest.
fn without_large_results(lines: [Text], count: Int) -> List<Text> {
  example = json.quote("*".repeat(65_536))
  reason = "the reader expects a text whose length is at most 65535"
  expect lines.filter(line => line.size > 65_536).sorted()
    == List.filled_by(count, index => they_reject(1000 + index, example, "$", reason))
  lines.filter(line => line.size <= 65_536)
}

// Acting on their lines

test "an answer counts while its client is still reading earlier results" {
  with_server(() => {
    var ann = SlowReader()
    [request] = ann.get_asked_for(["a"]) else panic("one request")
    ann.fall_behind(20)
    for round in 0..9 {
      expect ann.read_up_to(64 << 10)
      wait(10s)
      if round == 0 { ann.write(answer(request, "int")) }
    }

    expect without_large_results(ann.catch_up(), 20) == [compatible(0)]
  })
}

type Chore = answer | refuse | define | cancel_and_answer
type Chores = List<(Chore, u16)> where it.size <= 6  // each with how much to read before it
type Backlog = Int where 0 <= it <= 20

test "however much a client has yet to read, each of its lines is acted on at once" (
  backlog: Backlog,
  chores: Chores,
) {
  set_time_limit(120s)
  with_server(() => {
    names = List.filled_by(chores.size, id => "name{id}")
    var ann = SlowReader(), in_order = List<Text>(), in_any_order = List<Text>()
    requests = ann.get_asked_for(names)
    for id, name in names { expect send("bo", compare(id, name, name)).is_empty() }
    ann.fall_behind(backlog)

    // Bo shares each of Ann's requests, and so sees when the server acts.
    for id, (chore, size) in chores {
      (name, request) = (names[id], requests[id])
      _ = ann.read_up_to(Int(size) + 1)
      match chore {
        :answer => {
          ann.write(answer(request, "int"))
          in_any_order.push(compatible(id))
        }
        :refuse => {
          ann.write(refusal(request))
          in_order.push(failed(id, 5, "{name} is unavailable: no such file"))
          expect send("cy", define(1, name, "int")) == [done(1)]
          lines = receive("bo")
          expect lines[1..] == [withdrawn(request_for(name, lines[..1])), compatible(id)]
          continue
        }
        :define => {
          ann.write(define(100 + id, name, "int"))
          in_order += [done(100 + id), withdrawn(request)]
          in_any_order.push(compatible(id))
        }
        :cancel_and_answer => {
          ann.write(call(100 + id, "cancel", json.object().int("id", id)) + answer(request, "int"))
          in_order += [done(100 + id), canceled(id)]
        }
      }

      expect receive("bo") == [compatible(id)]
    }

    lines = without_large_results(ann.catch_up(), backlog)
    expect lines.filter(line => not in_any_order.has(line)) == in_order
    expect lines.filter(line => in_any_order.has(line)).sorted() == in_any_order
  })
}

// Cutting them off

test "a client that answers steadily isn't cut off by the results that it has yet to read" {
  with_server(() => {
    var ann = SlowReader()
    requests = ann.get_asked_for(List.filled_by(10, id => "name{id}"))
    ann.fall_behind(3)
    for request in requests {
      wait(50s)
      ann.write(answer(request, "int"))
    }

    expect without_large_results(ann.catch_up(), 3).sorted()
      == List.filled_by(10, id => compatible(id))
  })
}

test "no other timeout cuts off a client that's still taking its output" {
  (line, cut) = (define(1, "flag", "bool"), each(0, 10))
  with_server(() => {
    var ann = SlowReader()
    ann.fall_behind(3)
    ann.write(line[..cut])
    for _ in 0..16 {
      wait(50s)
      expect ann.read_up_to(4 << 10)
    }

    ann.write(line[cut..])
    expect without_large_results(ann.catch_up(), 3) == [done(1)]
  })
}

// What a client may do while its output waits, and whether that shows that it's still there.
table Activity | is_sign_of_life: Bool {
  read         | true
  call         | true
  bad_call     | true
  notification | true
  answer       | true
  refusal      | true
  blank_line   | false
  null_id      | false
  blanks       | false
  nothing      | false
}

type Activities = List<Activity> where it.size <= 12

test "a client whose output waits is cut off just after a minute with no sign of life" (
  activities: Activities,
) {
  set_time_limit(120s)
  with_server(() => {
    var ann = SlowReader(), quiet_rounds = 0
    [request] = ann.get_asked_for(["a"]) else panic("one request")
    ann.fall_behind(3)
    for activity in activities + [:nothing, :nothing, :nothing] {
      // Two of these rounds are well short of a minute, and the third goes just past it.
      wait(21s)
      quiet_rounds += 1
      is_cut_off = Net.peek(ann.socket) is :broken
      expect is_cut_off == (quiet_rounds == 3)
      if is_cut_off { return }

      if activity.is_sign_of_life { quiet_rounds = 0 }
      match activity {
        :read => expect ann.read_up_to(4 << 10)
        :call => ann.write(define(1, "flag", "bool"))
        :bad_call => ann.write(call(1, "shout", json.object()))
        :notification => ann.write(cancel(7))
        :answer => ann.write(answer(request, "int"))
        :refusal => ann.write(refusal(request))
        :blank_line => ann.write("\n")
        :null_id => ann.write(failed(none, -32700, "Parse error") + "\n")
        :blanks => ann.write(" ")
        :nothing => {}
      }
    }
  })
}

// Ending their connections

type Ending = bad_line | long_line | half_close | shutdown

test "a connection that ends with output waiting sends that first, and then any error" {
  (ending, backlog, calls) = (each(Ending.all), each(0, 3), each(0, 2))
  with_server(() => {
    var ann = SlowReader()
    ann.fall_behind(backlog)
    wait(1s)
    for id in 0..calls { ann.write(define(id, "a", "int")) }
    errors: List<Text> = match ending {
      :bad_line => {
        ann.write(`{"jsonrpc":"1.0"}` + "\n" + define(2, "b", "int"))
        [failed(none, -32600, `"jsonrpc": must be "2.0"`)]
      }
      :long_line => {
        ann.write("x".repeat((1 << 20) + 2))
        [failed(none, -32600, "a line may have at most 1 MiB")]
      }
      :half_close => {
        Net.shutdown(ann.socket)
        []
      }
      :shutdown => [failed(none, 4, "the server is shutting down")]
    }

    (lines, _) = tasks.all(
      () => {
        _ = tasks.sleep(1s)
        ann.catch_up()
      },
      () => if ending is :shutdown { send_sigterm() },
    )

    expect without_large_results(lines, backlog) == List.filled_by(calls, id => done(id)) + errors
    expect lines[lines.size - errors.size..] == errors
    expect Net.read(ann.socket, edit ann.received, 1) is :closed
  })
}

test "a shutdown doesn't wait for the comparisons of a client that's behind with its reading" {
  with_server(() => {
    var ann = SlowReader()
    ann.fall_behind(100)
    _ = tasks.all(
      () => while ann.read_up_to(64 << 10) { _ = tasks.sleep(50ms) },
      () => send_sigterm(),
    )

    expect ann.catch_up().last() == failed(none, 4, "the server is shutting down")
  })
}
