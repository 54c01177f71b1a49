// The state that all connections share, and its rules. A change runs on a draft, so if it fails or
// panics, the state stays as it was and the other connections carry on.
part state/clients, state/store, state/comparisons, state/requests, state/deadlines
part state/consistency, state/visiting, proofs/state

import shared_state { Queue, SharedState, Table, Tx, Visitor }
import tasks
import ./archive { Archive }
import ./definition { Definition }
import ./rpc
import ./shape { Name }

// These come from one counter, and are never used again, unlike the ids that clients choose.
pub type ClientNumber = Int
pub type ComparisonNumber = Int
pub type RequestNumber = Int

pub shared port Shared = SharedState<State>

pub type State {
  definitions: Table<Name, Frozen<Definition>> = Table(),
  forgotten: Archive = Archive(),
  clients: Table<ClientNumber, Client> = Table(),
  comparisons: Table<ComparisonNumber, Comparison> = Table(),
  requests: Table<Name, Request> = Table(),
  renewals: Renewals = Table(),
  last_answers: Table<ClientNumber, RequestNumber> = Table(),
  jobs: Queue<Job> = Queue(),
  stored_bytes: Int = 0,
  held: Int = 0,
  last_number: Int = 0,
  told: ProofOnly<List<(ClientNumber, Notice)>> = proof_only([]),  // all that went into an outbox
}
  // Only `forget` changes what a name means.
  claim every method except [forget] { @keeps_definitions(old self) }
  // Nothing changes what a name means to a comparison that's in progress.
  claim every method { @keeps_meanings(old self) }
  // A request is only made for a comparison that lacks a name, or in place of a declined one.
  claim every pub method except [look_up, decline, decline_all, decline_overdue, disconnect] {
    State.ask never called
  }
  // A request keeps its own deadline for as long as it's open.
  claim every method { @keeps_deadlines(old self) }
  // Only an answer renews requests, and only the passing of time ends a renewal.
  claim every pub method except [record_answer, decline_overdue] {
    identical(@renewals, old @renewals)
  }
  // How far a client has got with its answers is remembered for as long as it's connected.
  claim every pub method except [record_answer] {
    every client: ClientNumber {
      @last_answered(client) == (old self).last_answered(client) or not @clients.has(client)
    }
  }
  // A client stays connected until it disconnects.
  claim every pub method except [disconnect] {
    every client: ClientNumber { @clients.has(client) or not (old @clients).has(client) }
  }
  // A connected client gets one reply as its comparison closes, and none at any other time.
  claim every pub method except [start] {
    if succeeds and (old self).is_consistent() { @keeps_replies_due(old self) }
  }
  // A change that fails is dropped, so this holds between any two changes.
  claim every pub method {
    if succeeds and (old self).is_consistent() { @is_consistent() }
  }

// A longer proof doesn't find this fact about `keys` by itself.
fn all_keys<K: Key + Copy + Owned, V: Copy + Owned>(table: Table<K, V>) -> List<K> {
  claim every key: K { result.has(key) == table.has(key) }

  table.keys()
}

fn empty() -> State {
  claim result.is_consistent()

  State {}
}

pub fn new() -> SharedState<State> { shared_state.new(empty(), State.visit_tables) }

fn State.next_number(edit self) -> Int {
  @last_number += 1
  @last_number
}
