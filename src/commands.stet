// Carries out a client's calls, and takes its answers. Any reply goes to the client's outbox.
import cores
import shared_state { Tx }
import server/config
import ./definition { Definition }
import ./rpc
import ./state { ClientNumber, RequestNumber, Shared, State }

pub fn act_on(client: ClientNumber, input: rpc.Input) {
  match input {
    :nothing => {}
    :answer(request, answer) => take_answer(client, request, answer)
    :call(id, command) => run_command(client, id, command) catch e {
      shared_state.change(Shared, (state, tx) => state.acknowledge(edit tx, client, id, :error(e)))
    }
  }
}

fn run_command(client: ClientNumber, id: rpc.Id?, command: rpc.Command) fails rpc.Error {
  match command {
    :define(name, source) => {
      parsed = parse_definition(source)
      change_with_receipt(client, id, (state, tx) => state.define(edit tx, name, parsed))
    }
    :forget(name) => change_with_receipt(client, id, (state, _) => state.forget(name))
    :compare(ours, theirs) => {
      known = id else return  // Without an id, nobody could be told the result.
      check_memory()
      shared_state.change(Shared, (state, tx) => state.start(edit tx, client, known, ours, theirs))
    }
    :cancel(other) =>
      change_with_receipt(client, id, (state, tx) => state.cancel(edit tx, client, other))
    :invalid(error) => fail error
  }
}

// The receipt comes before any lines that the change causes, and is dropped with it if it fails.
fn change_with_receipt(
  client: ClientNumber,
  id: rpc.Id?,
  change: pure fn(edit State, edit Tx) fails rpc.Error,
) fails rpc.Error {
  shared_state.change(Shared, (state, tx) => {
    state.acknowledge(edit tx, client, id, :result(`{}`))
    change(edit state, edit tx)
  })
}

fn take_answer(client: ClientNumber, request: RequestNumber, answer: rpc.Answer) {
  // Any answer counts, and from when it's read, since a long definition has to wait to be parsed.
  shared_state.change(Shared, (state, _) => state.record_answer(client, request, Clock.monotonic()))
  match answer {
    :source(source) => supply(client, request, source) catch e {
      decline(client, request, e.message)
    }
    :refusal(why) => decline(client, request, why)
  }
}

fn supply(client: ClientNumber, request: RequestNumber, source: Str) fails rpc.Error {
  parsed = parse_definition(source)
  shared_state.change(Shared, (state, tx) => state.supply(edit tx, client, request, parsed))
}

fn decline(client: ClientNumber, request: RequestNumber, why: Str) {
  shared_state.change(Shared, (state, tx) => state.decline(edit tx, client, request, why))
}

fn parse_definition(source: Str) -> Frozen<Definition> fails rpc.Error {
  check_memory()
  if source.size <= 16 << 10 { return definition.parse(source) }

  // A long one would hold up the other connections.
  cores.compute(() => definition.parse(source)) else fail rpc.shutting_down()
}

fn check_memory() fails rpc.Error {
  if not config.has_memory_for_growth() {
    fail rpc.Error { kind: :full, message: "the server is short of memory" }
  }
}
