// The state that all connections share, and its rules. A change runs on a draft, so if it fails or
// panics, the state stays as it was and the other connections carry on.
import shared_state { Queue, SharedState, Table, Tx, Visitor }
import tasks
import ./rpc
import ./shape { Name, Shape }

// A client's comparisons pause while this much is waiting to be sent to it.
const max_unsent_bytes = 1 << 20

pub const job_added = tasks.Notify.new()
const outbox_changes = tasks.Notify.new()
const call_changes = tasks.Notify.new()

// These come from one counter, and are never used again, unlike the ids that clients choose.
pub type ClientNumber = Int
pub type CallNumber = Int

pub fn outbox_changed(client: ClientNumber) -> tasks.Notify { outbox_changes.derive(client) }

pub fn call_changed(call: CallNumber) -> tasks.Notify { call_changes.derive(call) }

// A connection. Only its own task writes to its socket, so all else goes through its outbox.
data Client {
  outbox: Queue<Text> = Queue(),
  unsent_bytes: Int = 0,
  calls: Table<rpc.Id, CallNumber> = Table(),
}

// A comparison that hasn't had its reply yet.
data Call { client: ClientNumber, id: rpc.Id }

pub data Job { call: CallNumber, client: ClientNumber, ours: Name, theirs: Name }

pub shared port Shared = SharedState<State>

pub type State {
  definitions: Table<Name, Frozen<Shape>> = Table(),
  clients: Table<ClientNumber, Client> = Table(),
  calls: Table<CallNumber, Call> = Table(),
  jobs: Queue<Job> = Queue(),
  last_number: Int = 0,
}

fn Client.visit_tables(edit self, edit visitor: Visitor) {
  @outbox.visit(edit visitor)
  @calls.visit(edit visitor)
}

fn State.visit_tables(edit self, edit visitor: Visitor) {
  @definitions.visit(edit visitor)
  @clients.visit_with_rows(edit visitor, Client.visit_tables)
  @calls.visit(edit visitor)
  @jobs.visit(edit visitor)
}

pub fn new() -> SharedState<State> { shared_state.new(State {}, State.visit_tables) }

fn State.next_number(edit self) -> Int {
  @last_number += 1
  @last_number
}

// Clients

pub fn State.connect(edit self) -> ClientNumber {
  client = @next_number()
  @clients.put(client, Client {})
  client
}

pub fn State.disconnect(edit self, edit tx: Tx, client: ClientNumber) {
  for id in @clients.at(client).calls.keys() { @close(edit tx, @clients.at(client).calls.at(id)) }
  @clients.remove(client)
}

fn State.tell(edit self, edit tx: Tx, client: ClientNumber, take line: Text) {
  edit receiver = @clients.at_to_edit(client)
  receiver.unsent_bytes += line.size
  receiver.outbox.push_back(line)
  tx.wake_all(outbox_changed(client))
}

pub fn State.has_output(self, client: ClientNumber) -> Bool { @clients.at(client).unsent_bytes > 0 }

pub fn State.is_behind(self, client: ClientNumber) -> Bool {
  @clients.get(client) is some(found) and found.unsent_bytes > max_unsent_bytes
}

pub fn State.take_output(edit self, edit tx: Tx, client: ClientNumber) -> Text {
  if @is_behind(client) { tx.wake_all(outbox_changed(client)) }
  edit receiver = @clients.at_to_edit(client)
  var output = ""
  while receiver.outbox.pop_front() is some(line) { output.add(line) }
  receiver.unsent_bytes = 0
  output
}

// Definitions

// Gives a name its meaning. Repeating a definition is harmless, but changing one is refused.
pub fn State.define(edit self, name: Name, definition: Frozen<Shape>) fails rpc.Error {
  if @definitions.get(name) is some(known) {
    if known == definition { return }
    fail rpc.Error { kind: :conflict, message: "{name} already has another definition" }
  }

  @definitions.put(name, definition)
}

pub fn State.definition(self, name: Name) -> Frozen<Shape>? { @definitions.get(name) }

// Calls

pub fn State.start(
  edit self,
  edit tx: Tx,
  client: ClientNumber,
  id: rpc.Id,
  ours: Name,
  theirs: Name,
) fails rpc.Error {
  if @clients.at(client).calls.has(id) {
    fail rpc.Error { kind: :not_a_request, message: "a comparison with this id is in progress" }
  }

  call = @next_number()
  @calls.put(call, Call { client, id })
  @clients.at_to_edit(client).calls.put(id, call)
  @jobs.push_back(Job { call, client, ours, theirs })
  tx.wake_all(job_added)
}

pub fn State.next_job(edit self) -> Job? { @jobs.pop_front() }

pub fn State.is_open(self, call: CallNumber) -> Bool { @calls.has(call) }

// Sends a call its reply, unless it has had one.
pub fn State.finish(edit self, edit tx: Tx, call: CallNumber, outcome: rpc.Outcome) {
  Call { client, id } = copy (@calls.get(call) else return)
  @close(edit tx, call)
  @tell(edit tx, client, rpc.reply_line(id, outcome))
}

fn State.close(edit self, edit tx: Tx, call: CallNumber) {
  closed = @calls.at(call)
  @clients.at_to_edit(closed.client).calls.remove(closed.id)
  @calls.remove(call)
  tx.wake_all(call_changed(call))
}
