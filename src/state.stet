// The state that all connections share, and its rules. A change runs on a draft, so if it fails or
// panics, the state stays as it was and the other connections carry on.
import shared_state { Queue, SharedState, Table, Tx, Visitor }
import tasks
import ./definition { Definition }
import ./rpc
import ./shape { Name }

const max_stored_bytes = 64 << 20
const max_calls = 10_000
const max_calls_per_client = 2_000

// Each comparison keeps a table of the definitions that it has gathered. This limits their total.
const max_gathered = 4_000_000

// A client's comparisons pause while this much is waiting to be sent to it.
const max_unsent_bytes = 1 << 20

// How long a client has to answer a request for a definition.
const answer_timeout = 60s

pub const job_added = tasks.Notify.new()
const outbox_changes = tasks.Notify.new()
const call_changes = tasks.Notify.new()

// These come from one counter, and are never used again, unlike the ids that clients choose.
pub type ClientNumber = Int
pub type CallNumber = Int
pub type RequestNumber = Int

pub fn outbox_changed(client: ClientNumber) -> tasks.Notify { outbox_changes.derive(client) }

pub fn call_changed(call: CallNumber) -> tasks.Notify { call_changes.derive(call) }

// A connection. Only its own task writes to its socket, so all else goes through its outbox.
data Client {
  outbox: Queue<Text> = Queue(),
  unsent_bytes: Int = 0,
  calls: Table<rpc.Id, CallNumber> = Table(),
  asked: Table<RequestNumber, Name> = Table(),
}

// A comparison that hasn't had its reply yet. It's a waiter of the request for each name in
// `wanted`.
data Call { client: ClientNumber, id: rpc.Id, wanted: Set<Name> = Set(), gathered: Int = 0 }

// The server's call to a client for a definition. It belongs to no one comparison, and lasts for as
// long as any is waiting.
data Request {
  number: RequestNumber,
  asked: ClientNumber,
  deadline: MonotonicTime,
  waiters: Table<CallNumber, ClientNumber>,
}

// Unlike `is_empty`, `any` tells a proof that no key is in the table.
fn Request.has_waiter(self) -> Bool {
  claim every call: CallNumber { result or not @waiters.has(call) }

  @waiters.any((_, _) => true)
}

pub data Job { call: CallNumber, client: ClientNumber, ours: Name, theirs: Name }

pub shared port Shared = SharedState<State>

pub type State {
  definitions: Table<Name, Frozen<Definition>> = Table(),
  clients: Table<ClientNumber, Client> = Table(),
  calls: Table<CallNumber, Call> = Table(),
  requests: Table<Name, Request> = Table(),
  jobs: Queue<Job> = Queue(),
  stored_bytes: Int = 0,
  gathered: Int = 0,
  last_number: Int = 0,
}
  // Only `forget` changes what a name means.
  claim every method except [forget, visit_tables] { @keeps_definitions(old self) }

spec fn State.keeps_definitions(self, before: State) -> Bool {
  every name: Name {
    if before.definitions.has(name) {
      identical(@definitions.get(name), before.definitions.get(name))
    }
  }
}

fn Client.visit_tables(edit self, edit visitor: Visitor) {
  @outbox.visit(edit visitor)
  @calls.visit(edit visitor)
  @asked.visit(edit visitor)
}

fn Request.visit_tables(edit self, edit visitor: Visitor) { @waiters.visit(edit visitor) }

fn State.visit_tables(edit self, edit visitor: Visitor) {
  @definitions.visit(edit visitor)
  @clients.visit_with_rows(edit visitor, Client.visit_tables)
  @calls.visit(edit visitor)
  @requests.visit_with_rows(edit visitor, Request.visit_tables)
  @jobs.visit(edit visitor)
}

pub fn new() -> SharedState<State> { shared_state.new(State {}, State.visit_tables) }

fn State.next_number(edit self) -> Int {
  @last_number += 1
  @last_number
}

// Clients

pub fn State.connect(edit self) -> ClientNumber {
  client = @next_number()
  @clients.put(client, Client {})
  client
}

pub fn State.disconnect(edit self, edit tx: Tx, client: ClientNumber) {
  for id in @clients.at(client).calls.keys() { @close(edit tx, @clients.at(client).calls.at(id)) }
  @decline_all(edit tx, client)
  @clients.remove(client)
}

fn State.tell(edit self, edit tx: Tx, client: ClientNumber, take line: Text) {
  edit receiver = @clients.at_to_edit(client)
  receiver.unsent_bytes += line.size
  receiver.outbox.push_back(line)
  tx.wake_all(outbox_changed(client))
}

pub fn State.has_output(self, client: ClientNumber) -> Bool { @clients.at(client).unsent_bytes > 0 }

pub fn State.has_calls(self, client: ClientNumber) -> Bool {
  not @clients.at(client).calls.is_empty()
}

pub fn State.is_behind(self, client: ClientNumber) -> Bool {
  @clients.get(client) is some(found) and found.unsent_bytes > max_unsent_bytes
}

pub fn State.take_output(edit self, edit tx: Tx, client: ClientNumber) -> Text {
  if @is_behind(client) { tx.wake_all(outbox_changed(client)) }
  edit receiver = @clients.at_to_edit(client)
  var output = ""
  while receiver.outbox.pop_front() is some(line) { output.add(line) }
  receiver.unsent_bytes = 0
  output
}

// Definitions

// Gives a name its meaning. Repeating a definition is harmless, but changing one is refused.
pub fn State.define(edit self, edit tx: Tx, name: Name, definition: Frozen<Definition>)
    fails rpc.Error {
  claim if succeeds and (old @definitions).get(name) is some(known) {
    known.shape == definition.shape
  }

  // A new name gets just what was submitted, if there's room.
  claim if not (old @definitions).has(name) {
    succeeds == (old @stored_bytes + definition.size <= max_stored_bytes)
      and (fails or identical(@definitions.get(name), some(definition)))
  }

  claim every other: Name {
    other == name or @definitions.has(other) == (old @definitions).has(other)
  }

  if @definitions.get(name) is some(known) {
    if known.shape == definition.shape { return }
    fail rpc.Error { kind: :conflict, message: "{name} already has another definition" }
  }

  if @stored_bytes + definition.size > max_stored_bytes {
    fail rpc.Error { kind: :full, message: "there's no room for more definitions" }
  }

  @definitions.put(name, definition)
  @stored_bytes += definition.size
  if not @requests.has(name) { return }
  for call in @withdraw(edit tx, name).keys() {
    edit waiter = @calls.at_to_edit(call)
    waiter.wanted.swap_remove(name)
    if waiter.wanted.is_empty() { tx.wake_all(call_changed(call)) }
  }
}

// A comparison that has already gathered the definition goes on using it.
pub fn State.forget(edit self, name: Name) {
  claim not @definitions.has(name)
  claim every other: Name {
    other == name or identical(@definitions.get(other), (old @definitions).get(other))
  }

  @stored_bytes -= @definitions.get(name)?.size else return
  @definitions.remove(name)
}

// Calls

pub fn State.start(
  edit self,
  edit tx: Tx,
  client: ClientNumber,
  id: rpc.Id,
  ours: Name,
  theirs: Name,
) fails rpc.Error {
  if @clients.at(client).calls.has(id) {
    fail rpc.Error { kind: :not_a_request, message: "a comparison with this id is in progress" }
  }

  if @calls.size() >= max_calls or @clients.at(client).calls.size() >= max_calls_per_client {
    fail rpc.Error { kind: :full, message: "too many comparisons are in progress" }
  }

  call = @next_number()
  @calls.put(call, Call { client, id })
  @clients.at_to_edit(client).calls.put(id, call)
  @jobs.push_back(Job { call, client, ours, theirs })
  tx.wake_all(job_added)
}

pub fn State.next_job(edit self) -> Job? { @jobs.pop_front() }

pub fn State.is_open(self, call: CallNumber) -> Bool { @calls.has(call) }

// Sends a call its reply, unless it has had one.
pub fn State.finish(edit self, edit tx: Tx, call: CallNumber, outcome: rpc.Outcome) {
  Call { client, id, .. } = copy (@calls.get(call) else return)
  @close(edit tx, call)
  @tell(edit tx, client, rpc.reply_line(id, outcome))
}

fn State.call_with_id(self, client: ClientNumber, id: rpc.Id) -> CallNumber? {
  @clients.at(client).calls.get(id)
}

// The number of the request for that name, if the call is one of its waiters.
spec fn State.awaited_request(self, call: CallNumber, name: Name) -> RequestNumber? {
  request = try @requests.get(name)
  if request.waiters.has(call) { request.number } else { none }
}

spec fn State.treats_alike(self, before: State, call: CallNumber) -> Bool {
  @calls.has(call) == before.calls.has(call) and every name: Name {
    @awaited_request(call, name) == before.awaited_request(call, name)
  }
}

// Does nothing if the client has no such call, since the reply may be on its way.
pub fn State.cancel(edit self, edit tx: Tx, client: ClientNumber, id: rpc.Id) {
  // Every other call stays open, and waits for the same requests as before.
  claim every other: CallNumber {
    if (old self).call_with_id(client, id) != other { @treats_alike(old self, other) }
  }

  claim if (old self).call_with_id(client, id) is some(call) { not @is_open(call) }

  call = @call_with_id(client, id) else return
  @finish(edit tx, call, :error(rpc.Error { kind: :canceled, message: "canceled" }))
}

fn State.close(edit self, edit tx: Tx, call: CallNumber) {
  claim not @calls.has(call)
  claim every other: CallNumber { other == call or @treats_alike(old self, other) }

  closed = copy @calls.at(call)
  @clients.at_to_edit(closed.client).calls.remove(closed.id)
  @calls.remove(call)
  @gathered -= closed.gathered
  tx.wake_all(call_changed(call))
  for name in closed.wanted { @stop_waiting(edit tx, call, name) }
}

// A request ends with its last waiter.
fn State.stop_waiting(edit self, edit tx: Tx, call: CallNumber, name: Name) {
  claim identical(@calls, old @calls)
  claim every other: CallNumber { other == call or @treats_alike(old self, other) }

  @requests.at_to_edit(name).waiters.remove(call)
  prove every other: CallNumber { other == call or @treats_alike(old self, other) }
  if not @requests.at(name).has_waiter() { _ = @withdraw(edit tx, name) }
}

// Requests for definitions

pub type Lookup = found(List<Frozen<Definition>>) | waiting | closed

// Returns the definitions if the server has them all. Otherwise the call waits for those it lacks,
// and the call's client is asked for any that nobody has been asked for yet.
pub fn State.look_up(edit self, edit tx: Tx, call: CallNumber, names: [Name]) -> Lookup
    fails rpc.Error {
  // A request that's open is joined, and never replaced by another.
  claim every name: Name {
    if (old @requests).get(name) is some(open) { @requests.get(name)?.number == open.number }
  }

  claim every name: Name {
    if (old @definitions).has(name) { @requests.has(name) == (old @requests).has(name) }
  }

  claim if succeeds and result is :found(found) {
    found.size == names.size
      and every at, name in names { identical(@definitions.get(name), some(found[at])) }
  }

  client = @calls.get(call)?.client else return :closed
  missing = names.filter(name => not @definitions.has(name))
  if missing.is_empty() {
    if @gathered + names.size > max_gathered {
      fail rpc.Error { kind: :full, message: "too many large comparisons are in progress" }
    }

    @gathered += names.size
    @calls.at_to_edit(call).gathered += names.size
    return :found(names.map(name => @definitions.at(name)))
  }

  for name in missing {
    if not @requests.has(name) { @ask(edit tx, client, name, Table()) }
    @requests.at_to_edit(name).waiters.put(call, client)
    @calls.at_to_edit(call).wanted.add(name)
  }

  :waiting
}

pub fn State.is_waiting(self, call: CallNumber) -> Bool {
  @calls.get(call) is some(found) and not found.wanted.is_empty()
}

fn State.ask(
  edit self,
  edit tx: Tx,
  client: ClientNumber,
  name: Name,
  take waiters: Table<CallNumber, ClientNumber>,
) {
  proved require not @requests.has(name)

  number = @next_number()
  @requests.put(name, Request {
    number,
    asked: client,
    deadline: Clock.monotonic() + answer_timeout,
    waiters,
  })

  @clients.at_to_edit(client).asked.put(number, name)
  @tell(edit tx, client, rpc.request_line(number, name))
}

// Ends the request for a name, and returns its waiters. A client that has yet to answer is told
// that it needn't.
fn State.withdraw(edit self, edit tx: Tx, name: Name) -> Table<CallNumber, ClientNumber> {
  claim not @requests.has(name)
  claim every other: Name {
    other == name or identical(@requests.get(other), (old @requests).get(other))
  }

  request = copy @requests.at(name)
  @requests.remove(name)
  if @mark_answered(request.asked, request.number) is not none {
    @tell(edit tx, request.asked, rpc.cancel_line(request.number))
  }

  request.waiters
}

// Returns the name that was asked for, or none if that client owes no such answer.
fn State.mark_answered(edit self, client: ClientNumber, number: RequestNumber) -> Name? {
  edit asked = @clients.at_to_edit(client).asked
  name = copy try asked.get(number)
  asked.remove(number)
  name
}

// An answer is ignored if it comes too late, or from a client that wasn't asked.
pub fn State.supply(
  edit self,
  edit tx: Tx,
  client: ClientNumber,
  number: RequestNumber,
  definition: Frozen<Definition>,
) fails rpc.Error {
  name = @mark_answered(client, number) else return
  @define(edit tx, name, definition)
}

// The client that was asked can't supply the definition. Its own comparisons that need it fail, and
// if another client's are waiting too, that client is asked next.
pub fn State.decline(
  edit self,
  edit tx: Tx,
  client: ClientNumber,
  number: RequestNumber,
  why: Str,
) {
  name = @mark_answered(client, number) else return
  error = rpc.Error { kind: :unavailable, message: "{name} is unavailable: {why}" }
  own_calls = @requests.at(name).waiters.keys_where((_, caller) => caller == client)
  for call in own_calls.sorted() { @finish(edit tx, call, :error(error)) }

  if not @requests.has(name) { return }
  waiters = @withdraw(edit tx, name)
  oldest = waiters.keys().min() else panic("a request has a waiter")
  @ask(edit tx, waiters.at(oldest), name, waiters)
}

// For a client that will never answer again.
pub fn State.decline_all(edit self, edit tx: Tx, client: ClientNumber) {
  for number in @clients.at(client).asked.keys().sorted() {
    @decline(edit tx, client, number, "the client has stopped sending")
  }
}

pub fn State.decline_overdue(edit self, edit tx: Tx, now: MonotonicTime) {
  for name in @requests.keys_where((_, request) => request.deadline <= now) {
    // Declining one request fails calls, and that may have ended this one.
    Request { number, asked, .. } = copy (@requests.get(name) else continue)
    @tell(edit tx, asked, rpc.cancel_line(number))
    @decline(edit tx, asked, number, "there was no answer in time")
  }
}
