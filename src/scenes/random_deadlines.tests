// Two clients take random steps for several minutes, and a plain model of NOTES.md's rule 8 says
// which requests run out when.
import random { Rng }
import server/scenarios { write_bytes }
import ../main { receive, wait_until, with_server }
import ../wire { answer, cancel, compare, decode, define, refusal }

with scenarios

// The clients act once in each round, and then listen. A minute ends late in the third round, clear
// of anyone's steps, even for a request that has run out and been passed on a few times.
const round_length = 21s
const rounds_per_minute = 3

data Asked {
  id: Int,
  client: Text,
  last_round: Int,
  is_open: Bool = true,
  answered_by: Set<Text> = Set(),
}

// Has every request that was sent, with each client's in order.
data Timetable { requests: List<Asked> = [], round: Int = 0, last_id: Int = 0 }

fn Timetable.end_of_minute(self) -> Int { @round + rounds_per_minute - 1 }

fn Timetable.any_line(edit self, edit rng: Rng, client: Str) -> Text {
  name = "name{2 * @round + rng.below(6)}"
  match rng.below(10) {
    0 => define(0, name, "int")
    1 => cancel(@last_id - rng.below(6))
    2..=5 if not @requests.is_empty() => @any_answer(edit rng, client)
    else => {
      @last_id += 1
      compare(@last_id, name, name)
    }
  }
}

// Answers a recent request, which may have ended. It may be the other client's, and that counts as
// withdrawn.
fn Timetable.any_answer(edit self, edit rng: Rng, client: Str) -> Text {
  at = @requests.size - 1 - rng.below(min(6, @requests.size))
  last_round = @end_of_minute()
  is_owed = @requests[at].is_open and @requests[at].client == client
  if is_owed { @requests[at].is_open = false }
  if is_owed or not @requests[at..].any(it => it.answered_by.has(client)) {
    for edit later in @requests[at + 1..] {
      if later.client == client { later.last_round = last_round }
    }
  }

  @requests[at].answered_by.add(client)
  id = @requests[at].id
  [answer(id, "int"), answer(id, "int("), refusal(id)][rng.below(3)]
}

// Sends the text, and returns the ids of the requests that the client is then told to drop.
fn Timetable.exchange(edit self, client: Str, text: Str) -> List<Int> {
  var dropped = List<Int>()
  for line in write_bytes(client, text, 100ms).bytes().utf8_lossy().lines() {
    match decode(line) {
      :request(id, _) => @requests.push(Asked { id, client, last_round: @end_of_minute() })
      :withdrawal(id) => dropped.push(id)
      :reply(_) => {}
    }
  }

  for edit request in @requests {
    if dropped.has(request.id) { request.is_open = false }
  }

  dropped
}

test "a request runs out a minute after it's sent or its client gets to an earlier one" (
  seed: u32,
) {
  set_time_limit(120s)
  with_server(() => {
    var rng = random.new(seed), model = Timetable {}
    for client in ["ann", "bo"] { expect receive(client).is_empty() }
    start = Clock.monotonic()
    for round in 0..16 {
      wait_until(start + round_length * round)
      for _ in 0..rng.below(6) {
        // Ann does the most, so that her requests pile up.
        (client, other) = if rng.below(4) > 0 { ("ann", "bo") } else { ("bo", "ann") }
        line = model.any_line(edit rng, client)
        _ = model.exchange(client, line)
        _ = model.exchange(other, "")
      }

      due = model.requests.filter(it => it.is_open and it.last_round == round).map(it => it.id)
      wait_until(start + round_length * (round + 1) - 500ms)

      // A request that was passed on just now counts as the next round's.
      model.round += 1
      var ran_out = List<Int>()
      for client in ["ann", "bo"] { ran_out += model.exchange(client, "") }
      expect ran_out.sorted() == due.sorted()
    }
  })
}
