// Three clients take random steps at the same time. The proofs don't cover waking a worker or a
// connection, and a wake that's lost shows up here as a comparison with no reply.
import tasks
import server/scenarios
import ../main { send, with_server }
import ../wire {
  answer, cancel, canceled, compare, compatible, decode, define, done, failed, forget, refusal,
}

with scenarios

// Each of these is a list of the next, so they're all compatible and each needs all three.
table Topic | source: Str {
  a         | "[b]"
  b         | "[c]"
  c         | "[a]"
}

type Move = compare(Topic, Topic) | cancel_oldest | answer | refuse | define(Topic) | forget(Topic)
type Moves = List<Move> where it.size <= 8

data Player {
  name: Text,
  last_id: Int = 0,
  open: List<Int> = [],
  has_canceled: Set<Int> = Set(),
  has_refused: Bool = false,
  requests: List<(Int, Topic)> = [],
}

// Returns the line that makes the move, if it can be made.
fn Player.line_for(edit self, move: Move) -> Text? {
  match move {
    :compare(ours, theirs) => {
      @last_id += 1
      @open.push(@last_id)
      compare(@last_id, ours.name, theirs.name)
    }
    :cancel_oldest => {
      id = try @open.first()
      @has_canceled.add(id)
      cancel(id)
    }
    :answer => {
      (request, topic) = try @requests.pop()
      answer(request, topic.source)
    }
    :refuse => {
      (request, _) = try @requests.pop()
      @has_refused = true
      refusal(request)
    }
    :define(topic) => define(0, topic.name, topic.source)
    :forget(topic) => forget(0, topic.name)
  }
}

fn Player.play(edit self, move: Move) {
  sent = @line_for(move) else ""
  for line in send(@name, sent) { @hear(line) }
}

fn Player.hear(edit self, line: Str) {
  match decode(line) {
    :request(id, name) => @requests.push((id, Topic.from_name(name) else panic("unknown name")))
    :withdrawal(id) => @requests.retain(request => request.0 != id)
    :reply(none) => panic("the server closed the connection")
    :reply(some(id)) => if line != done(0) {
      _ = @open.remove(@open.find(id) else panic("a reply to a call that isn't open"))

      // A comparison only fails because of what its own client did.
      expect line == compatible(id)
        or (@has_canceled.has(id) and line == canceled(id))
        or (@has_refused and Topic.all.any(topic => {
          line == failed(id, 5, "{topic.name} is unavailable: no such file")
        }))
    }
  }
}

test "whatever clients do at once, each comparison gets one reply" (
  ann: Moves,
  bo: Moves,
  cy: Moves,
) {
  set_time_limit(120s)
  with_server(() => {
    var players = simulate(only: [], () => {
      tasks.map([("ann", ann), ("bo", bo), ("cy", cy)], ((name, moves)) => {
        var player = Player { name }
        player.play(:compare(:a, :b))
        for move in moves { player.play(move) }
        player
      })
    })

    // A round to hear each of the three requests, one to answer it, and one for the last replies.
    for _ in 0..7 {
      for edit player in players { player.play(:answer) }
    }

    expect players.all(player => player.open.is_empty() and player.requests.is_empty())
  })
}
