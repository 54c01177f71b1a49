// The state that all connections share, and its rules. A change runs on a draft, so if it fails or
// panics, the state stays as it was and the other connections carry on.
part state/clients, state/store, state/deadlines, state/consistency, proofs/state

import shared_state { Queue, SharedState, Table, Tx, Visitor }
import tasks
import ./archive { Archive }
import ./definition { Definition }
import ./rpc
import ./shape { Name }

const max_comparisons = 10_000
const max_comparisons_per_client = 2_000

// Each comparison holds the names that it has gathered or has still to fetch. This limits their
// total.
const max_held = 4_000_000

pub const job_added = tasks.Notify.new()
const comparison_changes = tasks.Notify.new()

// These come from one counter, and are never used again, unlike the ids that clients choose.
pub type ClientNumber = Int
pub type ComparisonNumber = Int
pub type RequestNumber = Int

pub fn comparison_changed(comparison: ComparisonNumber) -> tasks.Notify {
  comparison_changes.derive(comparison)
}

// A comparison that hasn't had its reply yet. It's a waiter of the request for each name in
// `wanted`.
data Comparison { client: ClientNumber, id: rpc.Id, wanted: Set<Name> = Set(), held: Int = 0 }

// The server's call to a client for a definition. It belongs to no one comparison, and lasts for as
// long as any is waiting.
data Request {
  number: RequestNumber,
  asked: ClientNumber,
  deadline: MonotonicTime,  // unless it's renewed
  waiters: Table<ComparisonNumber, ClientNumber>,
}

// Unlike `is_empty`, `any` tells a proof that no key is in the table.
fn Request.has_waiter(self) -> Bool {
  claim every comparison: ComparisonNumber { result or not @waiters.has(comparison) }

  @waiters.any((_, _) => true)
}

pub data Job { comparison: ComparisonNumber, client: ClientNumber, ours: Name, theirs: Name }

pub shared port Shared = SharedState<State>

pub type State {
  definitions: Table<Name, Frozen<Definition>> = Table(),
  forgotten: Archive = Archive(),
  clients: Table<ClientNumber, Client> = Table(),
  comparisons: Table<ComparisonNumber, Comparison> = Table(),
  requests: Table<Name, Request> = Table(),
  renewals: Renewals = Table(),
  last_answers: Table<ClientNumber, RequestNumber> = Table(),
  jobs: Queue<Job> = Queue(),
  stored_bytes: Int = 0,
  held: Int = 0,
  last_number: Int = 0,
  told: ProofOnly<List<(ClientNumber, Notice)>> = proof_only([]),  // all that went into an outbox
}
  // Only `forget` changes what a name means.
  claim every method except [forget] { @keeps_definitions(old self) }
  // Nothing changes what a name means to a comparison that's in progress.
  claim every method { @keeps_meanings(old self) }
  // A request is only made for a comparison that lacks a name, or in place of a declined one.
  claim every pub method except [look_up, decline, decline_all, decline_overdue, disconnect] {
    State.ask never called
  }
  // A request keeps its own deadline for as long as it's open.
  claim every method { @keeps_deadlines(old self) }
  // Only an answer renews requests, and only the passing of time ends a renewal.
  claim every pub method except [record_answer, decline_overdue] {
    identical(@renewals, old @renewals)
  }
  // How far a client has got with its answers is remembered for as long as it's connected.
  claim every pub method except [record_answer] {
    every client: ClientNumber {
      @last_answered(client) == (old self).last_answered(client) or not @clients.has(client)
    }
  }
  // A client stays connected until it disconnects.
  claim every pub method except [disconnect] {
    every client: ClientNumber { @clients.has(client) or not (old @clients).has(client) }
  }
  // A connected client gets one reply as its comparison closes, and none at any other time.
  claim every pub method except [start] {
    if succeeds and (old self).is_consistent() { @keeps_replies_due(old self) }
  }
  // A change that fails is dropped, so this holds between any two changes.
  claim every pub method {
    if succeeds and (old self).is_consistent() { @is_consistent() }
  }

// How many replies to comparisons with that id the client has been sent.
spec fn State.replies(self, client: ClientNumber, id: rpc.Id) -> Int {
  @told.count(sent => sent.0 == client and sent.1 is :reply(about, _) and about == id)
}

// The replies that it has been sent, and one more if such a comparison is still open.
spec fn State.replies_due(self, client: ClientNumber, id: rpc.Id) -> Int {
  @replies(client, id) + Int(@filed_comparison(client, id) is not none)
}

spec fn State.keeps_replies_due(self, before: State) -> Bool {
  every client: ClientNumber, id: rpc.Id {
    if @clients.has(client) and before.clients.has(client) {
      @replies_due(client, id) == before.replies_due(client, id)
    }
  }
}

spec fn State.times_asked(self, name: Name) -> Int {
  @told.count(sent => sent.1 is :request(_, about) and about == name)
}

spec fn State.times_withdrawn(self, client: ClientNumber, number: RequestNumber) -> Int {
  @told.count(sent => sent.0 == client and sent.1 is :withdrawal(about) and about == number)
}

// The comparison is a waiter of a request for that name, and an answer to that request would be
// taken.
spec fn State.awaits_answer(self, comparison: ComparisonNumber, name: Name) -> Bool {
  @wants(comparison, name)
    and @requests.get(name) is some(request)
    and request.waiters.has(comparison)
    and @owed(request.asked, request.number) == name
}

fn Client.visit_tables(edit self, edit visitor: Visitor) {
  claim @is_like(old self)

  @outbox.visit(edit visitor)
  @comparisons.visit(edit visitor)
  @asked.visit(edit visitor)
}

fn Request.visit_tables(edit self, edit visitor: Visitor) {
  claim @is_like(old self)

  @waiters.visit(edit visitor)
}

fn visit_clients(edit clients: Table<ClientNumber, Client>, edit visitor: Visitor) {
  claim every client: ClientNumber { clients.has(client) == (old clients).has(client) }
  claim every client: ClientNumber {
    if clients.get(client) is some(now) and (old clients).get(client) is some(was) {
      now.is_like(was)
    }
  }

  clients.visit_with_rows(edit visitor, Client.visit_tables)
}

fn visit_requests(edit requests: Table<Name, Request>, edit visitor: Visitor) {
  claim every name: Name { requests.has(name) == (old requests).has(name) }
  claim every name: Name {
    if requests.get(name) is some(now) and (old requests).get(name) is some(was) {
      now.is_like(was)
    }
  }

  requests.visit_with_rows(edit visitor, Request.visit_tables)
}

fn State.visit_tables(edit self, edit visitor: Visitor) {
  claim if (old self).is_consistent() { @is_consistent() }
  claim every answered: Answered { @renewals.get(answered) == (old @renewals).get(answered) }
  claim every client: ClientNumber { @last_answered(client) == (old self).last_answered(client) }

  @definitions.visit(edit visitor)
  @forgotten.visit_tables(edit visitor)
  visit_clients(edit @clients, edit visitor)
  @comparisons.visit(edit visitor)
  visit_requests(edit @requests, edit visitor)
  @renewals.visit(edit visitor)
  @last_answers.visit(edit visitor)
  @jobs.visit(edit visitor)

  prove every name: Name {
    identical(@definitions.get(name), (old @definitions).get(name))
  }

  prove every comparison: ComparisonNumber {
    identical(@comparisons.get(comparison), (old @comparisons).get(comparison))
  }

  prove every client: ClientNumber, id: rpc.Id {
    @filed_comparison(client, id) == (old self).filed_comparison(client, id)
  }

  prove every client: ClientNumber, number: RequestNumber {
    @owed(client, number) == (old self).owed(client, number)
  }

  prove every comparison: ComparisonNumber, name: Name {
    @waiter(comparison, name) == (old self).waiter(comparison, name)
  }
}

// A longer proof doesn't find this fact about `keys` by itself.
fn all_keys<K: Key + Copy + Owned, V: Copy + Owned>(table: Table<K, V>) -> List<K> {
  claim every key: K { result.has(key) == table.has(key) }

  table.keys()
}

fn empty() -> State {
  claim result.is_consistent()

  State {}
}

pub fn new() -> SharedState<State> { shared_state.new(empty(), State.visit_tables) }

fn State.next_number(edit self) -> Int {
  @last_number += 1
  @last_number
}

pub fn State.has_comparisons(self, client: ClientNumber) -> Bool {
  not @clients.at(client).comparisons.is_empty()
}

pub fn State.start(
  edit self,
  edit tx: Tx,
  client: ClientNumber,
  id: rpc.Id,
  ours: Name,
  theirs: Name,
) fails rpc.Error {
  claim if succeeds {
    every other: ClientNumber, each: rpc.Id {
      @replies_due(other, each)
        == (old self).replies_due(other, each) + Int((other, each) == (client, id))
    }
  }

  // The new comparison has a job, for a worker to take.
  claim if succeeds {
    @jobs.get((old @jobs).size()) is some(job)
      and @filed_comparison(client, id) == job.comparison
      and (job.client, job.ours, job.theirs) == (client, ours, theirs)
  }

  // It begins with the definitions that are stored now.
  claim if succeeds
      and (old self).is_consistent()
      and @filed_comparison(client, id) is some(comparison) {
    every name: Name {
      identical(@meaning(comparison, name), @definitions.get(name))
    }
  }

  // It's only refused for an id that's in use, or for a quota.
  claim if fails {
    (old self).filed_comparison(client, id) is not none
      or (old @comparisons).size() >= max_comparisons
      or ((old @clients).get(client) is some(owner)
        and owner.comparisons.size() >= max_comparisons_per_client)
  }

  if @clients.at(client).comparisons.has(id) {
    fail rpc.Error { kind: :not_a_request, message: "a comparison with this id is in progress" }
  }

  if @comparisons.size() >= max_comparisons
      or @clients.at(client).comparisons.size() >= max_comparisons_per_client {
    fail rpc.Error { kind: :full, message: "too many comparisons are in progress" }
  }

  comparison = @next_number()
  @comparisons.put(comparison, Comparison { client, id })
  @clients.at_to_edit(client).comparisons.put(id, comparison)
  prove @keeps_requests_filed(old self)
  prove if (old self).comparisons_are_filed() and (old self).numbers_are_issued() {
    @comparisons_are_filed()
  }

  @jobs.push_back(Job { comparison, client, ours, theirs })
  tx.wake_all(job_added)
}

pub fn State.next_job(edit self) -> Job? { @jobs.pop_front() }

pub fn State.is_open(self, comparison: ComparisonNumber) -> Bool { @comparisons.has(comparison) }

// Sends a comparison its reply, unless it has had one.
pub fn State.finish(edit self, edit tx: Tx, comparison: ComparisonNumber, outcome: rpc.Outcome) {
  claim @stays_consistent(old self)
    and @only_closed_comparisons(old self)
    and @owes_no_more(old self)
  claim not @comparisons.has(comparison)
  claim every other: ComparisonNumber { other == comparison or @treats_alike(old self, other) }

  claim if (old self).comparisons_are_filed() { @keeps_replies_due(old self) }
  claim if (old @comparisons).get(comparison) is some(open) {
    identical(@told.last(), some((open.client, Notice.reply(open.id, outcome))))
  } else {
    identical(self, old self)
  }

  Comparison { client, id, .. } = copy (@comparisons.get(comparison) else return)
  @close(edit tx, comparison)
  @tell(edit tx, client, :reply(id, outcome))
}

// The request for that name, if the comparison is one of its waiters.
spec fn State.awaited_request(
  self,
  comparison: ComparisonNumber,
  name: Name,
) -> (RequestNumber, ClientNumber, MonotonicTime)? {
  request = try @requests.get(name)
  if request.waiters.has(comparison) {
    (request.number, request.asked, request.deadline)
  } else {
    none
  }
}

spec fn State.treats_alike(self, before: State, comparison: ComparisonNumber) -> Bool {
  @comparisons.has(comparison) == before.comparisons.has(comparison) and every name: Name {
    @awaited_request(comparison, name) == before.awaited_request(comparison, name)
  }
}

// Does nothing if the client has no such comparison, since the reply may be on its way.
pub fn State.cancel(edit self, edit tx: Tx, client: ClientNumber, id: rpc.Id) {
  // Every other comparison stays open, and waits for the same requests as before.
  claim every other: ComparisonNumber {
    if (old self).filed_comparison(client, id) != other { @treats_alike(old self, other) }
  }

  // Those requests can still be answered, and their clients aren't told to stop.
  claim if (old self).is_consistent() {
    every other: ComparisonNumber, name: Name {
      if (old self).wants(other, name) and (old self).filed_comparison(client, id) != other {
        @awaits_answer(other, name)
          and @requests.get(name) is some(request)
          and @times_withdrawn(request.asked, request.number)
            == (old self).times_withdrawn(request.asked, request.number)
      }
    }
  }

  // The comparison itself gets its reply.
  claim if (old self).filed_comparison(client, id) is some(comparison) { not @is_open(comparison) }

  comparison = copy (@clients.at(client).comparisons.get(id) else return)
  @finish(edit tx, comparison, :error(rpc.Error { kind: :canceled, message: "canceled" }))
}

fn State.close(edit self, edit tx: Tx, comparison: ComparisonNumber) {
  claim not @comparisons.has(comparison)
  claim every other: ComparisonNumber { other == comparison or @treats_alike(old self, other) }

  claim @stays_consistent(old self)
    and @only_closed_comparisons(old self)
    and @owes_no_more(old self)

  claim @has_same_replies(old self)
  claim every client: ClientNumber, id: rpc.Id {
    is_its_own =
      (old @comparisons).get(comparison) is some(open) and (open.client, open.id) == (client, id)
    @filed_comparison(client, id)
      == if is_its_own { none } else { (old self).filed_comparison(client, id) }
  }

  closed = copy @comparisons.at(comparison)
  @clients.at_to_edit(closed.client).comparisons.remove(closed.id)
  @comparisons.remove(comparison)
  @held -= closed.held
  tx.wake_all(comparison_changed(comparison))
  spec removed = self
  prove @keeps_requests_filed(old self)
  prove if (old self).comparisons_are_filed() { @comparisons_are_filed() }
  for name in closed.wanted {
    invariant @has_same_replies(old self)
    invariant @has_same_comparisons(removed)
      and @keeps_requests_filed(old self)
      and @owes_no_more(old self)
    invariant if (old self).numbers_are_issued() { @numbers_are_issued() }
    invariant every other: ComparisonNumber {
      other == comparison or @treats_alike(old self, other)
    }

    invariant every other: ComparisonNumber, wanted: Name {
      @waiter(other, wanted)
        == if other == comparison and closed.wanted.has(wanted) and not _rest.has(wanted) {
          none
        } else {
          (old self).waiter(other, wanted)
        }
    }

    @stop_waiting(edit tx, comparison, name)
  }

  prove if (old self).comparisons_are_filed() { @comparisons_are_filed() }
  prove if (old self).waiters_agree() { @waiters_agree() }
}

// A request ends with its last waiter.
fn State.stop_waiting(edit self, edit tx: Tx, comparison: ComparisonNumber, name: Name) {
  claim @has_same_comparisons(old self)
    and @keeps_requests_filed(old self)
    and @owes_no_more(old self)
  claim if (old self).numbers_are_issued() { @numbers_are_issued() }
  claim every other: ComparisonNumber, wanted: Name {
    @waiter(other, wanted)
      == if other == comparison and wanted == name {
        none
      } else {
        (old self).waiter(other, wanted)
      }
  }

  claim every other: ComparisonNumber { other == comparison or @treats_alike(old self, other) }

  claim @has_same_replies(old self)

  @requests.at_to_edit(name).waiters.remove(comparison)
  prove @keeps_requests_filed(old self)
  prove every other: ComparisonNumber { other == comparison or @treats_alike(old self, other) }
  if not @requests.at(name).has_waiter() { _ = @withdraw(edit tx, name) }
}

pub type Lookup = found(List<Frozen<Definition>>) | waiting | closed

// Returns the definitions if the server has them all. Otherwise the comparison waits for those it
// lacks, and the comparison's client is asked for any that nobody has been asked for yet.
pub fn State.look_up(
  edit self,
  edit tx: Tx,
  comparison: ComparisonNumber,
  names: [Name],
  held: Size,
) -> Lookup fails rpc.Error {
  // Whether or not it has to wait, all the names that the comparison holds count toward the quota.
  claim if (old @comparisons).get(comparison) is some(was) {
    total = old @held - was.held + held
    succeeds == (total <= max_held)
      and (fails or (@held == total and @comparisons.get(comparison)?.held == held))
  }

  // A request that's open is joined, and never replaced by another.
  claim every name: Name {
    if (old @requests).get(name) is some(open) { @requests.get(name)?.number == open.number }
  }

  claim every name: Name {
    if (old @definitions).has(name) { @requests.has(name) == (old @requests).has(name) }
  }

  // A client is asked once for each request that this opens, and for nothing else.
  claim every name: Name {
    @times_asked(name)
      == (old self).times_asked(name) + Int(@requests.has(name) and not (old @requests).has(name))
  }

  // An open comparison is told to wait just when it lacks a name. It then waits for each that it
  // lacks, and for no other.
  claim if succeeds {
    (result is :closed) == not @is_open(comparison)
      and (result is :waiting)
        == (@is_open(comparison) and any name in names { @meaning(comparison, name) is none })
  }

  claim if succeeds and result is :waiting and (old self).is_consistent() {
    every name in names {
      @meaning(comparison, name) is not none or @awaits_answer(comparison, name)
    }
  }

  claim every other: ComparisonNumber, name: Name {
    if @wants(other, name) and not (old self).wants(other, name) {
      other == comparison and names.has(name)
    }
  }

  claim if succeeds and result is :found(found) {
    found.size == names.size
      and every at, name in names { identical(@meaning(comparison, name), some(found[at])) }
  }

  if not @comparisons.has(comparison) { return :closed }
  added = held - @comparisons.at(comparison).held
  if @held + added > max_held {
    fail rpc.Error { kind: :full, message: "too many large comparisons are in progress" }
  }

  @held += added
  @comparisons.at_to_edit(comparison).held = held

  missing = names.filter(name => @meaning(comparison, name) is none)
  if missing.is_empty() {
    return :found(names.map(name => @meaning(comparison, name) else panic("none is missing")))
  }

  for at, name in missing {
    invariant @comparisons.get(comparison)?.held == held
    invariant every other: ComparisonNumber, wanted: Name {
      @wants(other, wanted)
        == ((old self).wants(other, wanted) or (other == comparison and missing[..at].has(wanted)))
    }

    invariant if (old self).is_consistent() { @is_consistent() }

    @wait_for(edit tx, comparison, name)
  }

  :waiting
}

fn State.wait_for(edit self, edit tx: Tx, comparison: ComparisonNumber, name: Name) {
  proved require not @definitions.has(name)
  claim if (old self).is_consistent() { @is_consistent() }
  claim @keeps_replies_due(old self)
    and every client: ClientNumber { @clients.has(client) == (old @clients).has(client) }
  claim identical(@definitions, old @definitions)
  claim every other: Name {
    other == name or identical(@requests.get(other), (old @requests).get(other))
  }

  claim if (old @requests).get(name) is some(open) { @requests.get(name)?.number == open.number }

  claim @comparisons.has(comparison) and @requests.has(name)
  claim @comparisons.get(comparison)?.held == (old @comparisons).get(comparison)?.held
  claim every other: ComparisonNumber, wanted: Name {
    @wants(other, wanted)
      == ((old self).wants(other, wanted) or (other, wanted) == (comparison, name))
  }

  claim every other: Name {
    @times_asked(other)
      == (old self).times_asked(other) + Int(other == name and not (old @requests).has(name))
  }

  client = @comparisons.at(comparison).client
  if not @requests.has(name) { @ask(edit tx, client, name, Table()) }
  spec asked = self
  prove if (old self).is_consistent() { @is_consistent() }
  @requests.at_to_edit(name).waiters.put(comparison, client)
  @comparisons.at_to_edit(comparison).wanted.add(name)
  prove if asked.comparisons_are_filed() { @comparisons_are_filed() }
  prove if asked.waiters_agree() { @waiters_agree() }
  prove @keeps_requests_filed(asked)
  prove if asked.numbers_are_issued() { @numbers_are_issued() }
}

pub fn State.is_waiting(self, comparison: ComparisonNumber) -> Bool {
  @comparisons.get(comparison) is some(found) and not found.wanted.is_empty()
}

fn State.ask(
  edit self,
  edit tx: Tx,
  client: ClientNumber,
  name: Name,
  take waiters: Table<ComparisonNumber, ClientNumber>,
) {
  proved require not @requests.has(name)
  claim last Clock.monotonic returned now and @requests.get(name)?.deadline == now + 60s
  claim @requests.get(name) is some(request)
    and identical(@told, old @told + [(client, Notice.request(request.number, name))])
  claim @has_same_comparisons(old self) and @has_same_replies(old self)
  claim every other: ClientNumber, number: RequestNumber {
    other == client or @owed(other, number) == (old self).owed(other, number)
  }

  claim @requests.get(name) is some(request)
    and request.asked == client
    and identical(request.waiters, waiters)
  claim every other: Name {
    other == name or identical(@requests.get(other), (old @requests).get(other))
  }

  claim if (old self).numbers_are_issued()
      and (old self).requests_are_filed(none)
      and not @definitions.has(name) {
    @numbers_are_issued() and @requests_are_filed(none)
  }

  number = @next_number()
  @requests.put(name, Request {
    number,
    asked: client,
    deadline: Clock.monotonic() + answer_timeout,
    waiters,
  })

  @clients.at_to_edit(client).asked.put(number, name)
  prove every other: ClientNumber, each: RequestNumber {
    @owed(other, each)
      == if (other, each) == (client, number) { name } else { (old self).owed(other, each) }
  }

  prove @has_same_comparisons(old self)
  prove if (old self).numbers_are_issued()
      and (old self).requests_are_filed(none)
      and not @definitions.has(name) {
    @numbers_are_issued() and @requests_are_filed(none)
  }

  @tell(edit tx, client, :request(number, name))
}

// Ends the request for a name, and returns its waiters. A client that has yet to answer is told
// that it needn't.
fn State.withdraw(edit self, edit tx: Tx, name: Name) -> Table<ComparisonNumber, ClientNumber> {
  claim not @requests.has(name)
  claim every other: Name {
    other == name or identical(@requests.get(other), (old @requests).get(other))
  }

  claim every comparison: ComparisonNumber, wanted: Name {
    @waiter(comparison, wanted)
      == if wanted == name { none } else { (old self).waiter(comparison, wanted) }
  }

  claim @has_same_comparisons(old self)
    and @has_same_replies(old self)
    and @last_number == old @last_number
  claim @keeps_requests_filed(old self) and @owes_no_more(old self)
  claim if (old self).requests_are_filed(name) { @requests_are_filed(none) }
  claim (old @requests).get(name) is some(request) and identical(result, request.waiters)

  request = copy @requests.at(name)
  @requests.remove(name)
  if @take_owed(request.asked, request.number) is not none {
    @tell(edit tx, request.asked, :withdrawal(request.number))
  }

  request.waiters
}

// Lets the client off its answer to a request. Returns the name that was asked for, or none if the
// client owed no such answer.
fn State.take_owed(edit self, client: ClientNumber, number: RequestNumber) -> Name? {
  claim result == (old self).owed(client, number)
  claim @has_same_comparisons(old self)
    and identical(@requests, old @requests)
    and @last_number == old @last_number
  claim every other: ClientNumber, each: RequestNumber {
    @owed(other, each)
      == if (other, each) == (client, number) { none } else { (old self).owed(other, each) }
  }

  edit asked = @clients.at_to_edit(client).asked
  name = copy try asked.get(number)
  asked.remove(number)
  name
}

// An answer is ignored if it comes too late, or from a client that wasn't asked.
pub fn State.supply(
  edit self,
  edit tx: Tx,
  client: ClientNumber,
  number: RequestNumber,
  definition: Frozen<Definition>,
) fails rpc.Error {
  // An answer that's owed is stored if there's room, and ends every wait for that name.
  claim if (old self).is_consistent() and (old self).owed(client, number) is some(name) {
    succeeds == (old @stored_bytes + definition.size <= max_stored_bytes)
      and if succeeds {
        identical(@definitions.get(name), some(definition))
          and every comparison: ComparisonNumber { not @wants(comparison, name) }
      }
  }

  claim if (old self).owed(client, number) is none { identical(@definitions, old @definitions) }

  name = @take_owed(client, number) else return
  prove if (old self).is_consistent() { @is_consistent_except(name) and not @definitions.has(name) }
  @define(edit tx, name, definition)
}

// The client that was asked can't supply the definition. Its own comparisons that need it fail, and
// if another client's are waiting too, that client is asked next.
pub fn State.decline(
  edit self,
  edit tx: Tx,
  client: ClientNumber,
  number: RequestNumber,
  why: Str,
) {
  // The request ends, no other is replaced, and a comparison that wasn't waiting for it stays open.
  claim if (old self).is_consistent() and (old self).owed(client, number) is some(name) {
    @replaces_only(old self, name) and @closed_only_waiters(old self, name)
  }

  claim @only_closed_comparisons(old self)
  claim if (old self).is_consistent() and (old self).has_no_comparisons_of(client) {
    every other: RequestNumber {
      if @owed(client, other) is not none {
        other != number and (old self).owed(client, other) is not none
      }
    }
  }

  name = @take_owed(client, number) else return
  error = rpc.Error { kind: :unavailable, message: "{name} is unavailable: {why}" }
  own_comparisons = @requests.at(name).waiters.keys_where((_, owner) => owner == client)
  prove every comparison in own_comparisons { (old self).waiter(comparison, name) is not none }
  for comparison in own_comparisons.sorted() {
    invariant if (old self).is_consistent() { @closed_only_waiters(old self, name) }
    invariant if (old self).is_consistent() {
      @is_consistent_except(name) and @keeps_replies_due(old self)
    }

    invariant every other: RequestNumber {
      if @owed(client, other) is not none {
        other != number and (old self).owed(client, other) is not none
      }
    }

    @finish(edit tx, comparison, :error(error))
  }

  if @requests.has(name) { @pass_on(edit tx, name) }
}

// Replaces a declined request with one to the client of its oldest waiter.
fn State.pass_on(edit self, edit tx: Tx, name: Name) {
  claim @has_same_comparisons(old self) and @has_same_replies(old self)
  claim if (old self).numbers_are_issued() { @replaces_only(old self, name) }
  claim if (old self).is_consistent_except(name) and not @definitions.has(name) { @is_consistent() }
  claim every client: ClientNumber, number: RequestNumber {
    if (old self).waiters_agree() and @has_no_comparisons_of(client) {
      @owed(client, number) is none or (old self).owed(client, number) is not none
    }
  }

  waiters = @withdraw(edit tx, name)
  oldest = waiters.keys().min() else panic("a request has a waiter")
  next = waiters.at(oldest)
  prove (old self).waiter(oldest, name) == next

  @ask(edit tx, next, name, waiters)
  prove every comparison: ComparisonNumber, wanted: Name {
    @waiter(comparison, wanted) == (old self).waiter(comparison, wanted)
  }
}

// For a client that will never answer again.
pub fn State.decline_all(edit self, edit tx: Tx, client: ClientNumber) {
  claim @only_closed_comparisons(old self)
  claim if (old self).is_consistent() and (old self).has_no_comparisons_of(client) {
    every number: RequestNumber { @owed(client, number) is none }
  }

  numbers = all_keys(@clients.at(client).asked).sorted()
  for at, number in numbers {
    invariant @only_closed_comparisons(old self)
    invariant if (old self).is_consistent() { @is_consistent() and @keeps_replies_due(old self) }
    invariant if (old self).is_consistent() and (old self).has_no_comparisons_of(client) {
      every other: RequestNumber {
        if @owed(client, other) is not none { numbers[at..].has(other) }
      }
    }

    @decline(edit tx, client, number, "the client has stopped sending")
  }
}
