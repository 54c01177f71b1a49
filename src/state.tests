fn name_of(text: Str) -> Name { Name.of(text) else panic("bad name") }

test "definitions have a quota, and forgetting one makes room" {
  var state = State {}, tx = Tx.for_test()
  small = definition.parse("int")
  half = Frozen.of(Definition { ..small.value, size: max_stored_bytes / 2 })
  for name in ["a", "b", "b"] { state.define(edit tx, name_of(name), half) }
  expect state.define(edit tx, "c", small) fails rpc.Error { kind: :full, .. }
  state.forget("a")
  state.define(edit tx, "c", half)
}

test "comparisons have a quota for each client, and one for the server" {
  var state = State {}, tx = Tx.for_test()
  clients = List.filled_by(max_calls / max_calls_per_client, _ => state.connect())
  for client in clients {
    for id in 0..max_calls_per_client { state.start(edit tx, client, "{id}", "a", "a") }
    expect state.start(edit tx, client, "-1", "a", "a") fails rpc.Error { kind: :full, .. }
  }

  latecomer = state.connect()
  expect state.start(edit tx, latecomer, "1", "a", "a") fails rpc.Error { kind: :full, .. }
  state.cancel(edit tx, clients[0], "1")
  state.start(edit tx, latecomer, "1", "a", "a")
}
