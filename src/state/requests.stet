// The server's requests for definitions, which the comparisons that lack them share.
part of state

// Each comparison holds the names that it has gathered or has still to fetch. This limits their
// total.
const max_held = 4_000_000

// The server's call to a client for a definition. It belongs to no one comparison, and lasts for as
// long as any is waiting.
data Request {
  number: RequestNumber,
  asked: ClientNumber,
  deadline: MonotonicTime,  // unless it's renewed
  waiters: Table<ComparisonNumber, ClientNumber>,
}

// Unlike `is_empty`, `any` tells a proof that no key is in the table.
fn Request.has_waiter(self) -> Bool {
  claim every comparison: ComparisonNumber { result or not @waiters.has(comparison) }

  @waiters.any((_, _) => true)
}

spec fn State.times_asked(self, name: Name) -> Int {
  @told.count(sent => sent.1 is :request(_, about) and about == name)
}

spec fn State.times_withdrawn(self, client: ClientNumber, number: RequestNumber) -> Int {
  @told.count(sent => sent.0 == client and sent.1 is :withdrawal(about) and about == number)
}

// The comparison is a waiter of a request for that name, and an answer to that request would be
// taken.
spec fn State.awaits_answer(self, comparison: ComparisonNumber, name: Name) -> Bool {
  @wants(comparison, name)
    and @requests.get(name) is some(request)
    and request.waiters.has(comparison)
    and @owed(request.asked, request.number) == name
}

// Waiting and asking

pub type Lookup = found(List<Frozen<Definition>>) | waiting | closed

// Returns the definitions if the server has them all. Otherwise the comparison waits for those it
// lacks, and the comparison's client is asked for any that nobody has been asked for yet.
pub fn State.look_up(
  edit self,
  edit tx: Tx,
  comparison: ComparisonNumber,
  names: [Name],
  held: Size,
) -> Lookup fails rpc.Error {
  // Whether or not it has to wait, all the names that the comparison holds count toward the quota.
  claim if (old @comparisons).get(comparison) is some(was) {
    total = old @held - was.held + held
    succeeds == (total <= max_held)
      and (fails or (@held == total and @comparisons.get(comparison)?.held == held))
  }

  // A request that's open is joined, and never replaced by another.
  claim every name: Name {
    if (old @requests).get(name) is some(open) { @requests.get(name)?.number == open.number }
  }

  claim every name: Name {
    if (old @definitions).has(name) { @requests.has(name) == (old @requests).has(name) }
  }

  // A client is asked once for each request that this opens, and for nothing else.
  claim every name: Name {
    @times_asked(name)
      == (old self).times_asked(name) + Int(@requests.has(name) and not (old @requests).has(name))
  }

  // An open comparison is told to wait just when it lacks a name. It then waits for each that it
  // lacks, and for no other.
  claim if succeeds {
    (result is :closed) == not @is_open(comparison)
      and (result is :waiting)
        == (@is_open(comparison) and any name in names { @meaning(comparison, name) is none })
  }

  claim if succeeds and result is :waiting and (old self).is_consistent() {
    every name in names {
      @meaning(comparison, name) is not none or @awaits_answer(comparison, name)
    }
  }

  claim every other: ComparisonNumber, name: Name {
    if @wants(other, name) and not (old self).wants(other, name) {
      other == comparison and names.has(name)
    }
  }

  claim if succeeds and result is :found(found) {
    found.size == names.size
      and every at, name in names { identical(@meaning(comparison, name), some(found[at])) }
  }

  if not @comparisons.has(comparison) { return :closed }
  added = held - @comparisons.at(comparison).held
  if @held + added > max_held {
    fail rpc.Error { kind: :full, message: "too many large comparisons are in progress" }
  }

  @held += added
  @comparisons.at_to_edit(comparison).held = held

  missing = names.filter(name => @meaning(comparison, name) is none)
  if missing.is_empty() {
    return :found(names.map(name => @meaning(comparison, name) else panic("none is missing")))
  }

  for at, name in missing {
    invariant @comparisons.get(comparison)?.held == held
    invariant every other: ComparisonNumber, wanted: Name {
      @wants(other, wanted)
        == ((old self).wants(other, wanted) or (other == comparison and missing[..at].has(wanted)))
    }

    invariant if (old self).is_consistent() { @is_consistent() }

    @wait_for(edit tx, comparison, name)
  }

  :waiting
}

pub fn State.is_waiting(self, comparison: ComparisonNumber) -> Bool {
  @comparisons.get(comparison) is some(found) and not found.wanted.is_empty()
}

fn State.wait_for(edit self, edit tx: Tx, comparison: ComparisonNumber, name: Name) {
  proved require not @definitions.has(name)
  claim if (old self).is_consistent() { @is_consistent() }
  claim @keeps_replies_due(old self)
    and every client: ClientNumber { @clients.has(client) == (old @clients).has(client) }
  claim identical(@definitions, old @definitions)
  claim every other: Name {
    other == name or identical(@requests.get(other), (old @requests).get(other))
  }

  claim if (old @requests).get(name) is some(open) { @requests.get(name)?.number == open.number }

  claim @comparisons.has(comparison) and @requests.has(name)
  claim @comparisons.get(comparison)?.held == (old @comparisons).get(comparison)?.held
  claim every other: ComparisonNumber, wanted: Name {
    @wants(other, wanted)
      == ((old self).wants(other, wanted) or (other, wanted) == (comparison, name))
  }

  claim every other: Name {
    @times_asked(other)
      == (old self).times_asked(other) + Int(other == name and not (old @requests).has(name))
  }

  client = @comparisons.at(comparison).client
  if not @requests.has(name) { @ask(edit tx, client, name, Table()) }
  spec asked = self
  prove if (old self).is_consistent() { @is_consistent() }
  @requests.at_to_edit(name).waiters.put(comparison, client)
  @comparisons.at_to_edit(comparison).wanted.add(name)
  prove if asked.comparisons_are_filed() { @comparisons_are_filed() }
  prove if asked.waiters_agree() { @waiters_agree() }
  prove @keeps_requests_filed(asked)
  prove if asked.numbers_are_issued() { @numbers_are_issued() }
}

fn State.ask(
  edit self,
  edit tx: Tx,
  client: ClientNumber,
  name: Name,
  take waiters: Table<ComparisonNumber, ClientNumber>,
) {
  proved require not @requests.has(name)
  claim last Clock.monotonic returned now and @requests.get(name)?.deadline == now + 60s
  claim @requests.get(name) is some(request)
    and identical(@told, old @told + [(client, Notice.request(request.number, name))])
  claim @has_same_comparisons(old self) and @has_same_replies(old self)
  claim every other: ClientNumber, number: RequestNumber {
    other == client or @owed(other, number) == (old self).owed(other, number)
  }

  claim @requests.get(name) is some(request)
    and request.asked == client
    and identical(request.waiters, waiters)
  claim every other: Name {
    other == name or identical(@requests.get(other), (old @requests).get(other))
  }

  claim if (old self).numbers_are_issued()
      and (old self).requests_are_filed(none)
      and not @definitions.has(name) {
    @numbers_are_issued() and @requests_are_filed(none)
  }

  number = @next_number()
  @requests.put(name, Request {
    number,
    asked: client,
    deadline: Clock.monotonic() + answer_timeout,
    waiters,
  })

  @clients.at_to_edit(client).asked.put(number, name)
  prove every other: ClientNumber, each: RequestNumber {
    @owed(other, each)
      == if (other, each) == (client, number) { name } else { (old self).owed(other, each) }
  }

  prove @has_same_comparisons(old self)
  prove if (old self).numbers_are_issued()
      and (old self).requests_are_filed(none)
      and not @definitions.has(name) {
    @numbers_are_issued() and @requests_are_filed(none)
  }

  @tell(edit tx, client, :request(number, name))
}

// Withdrawing

// A request ends with its last waiter.
fn State.stop_waiting(edit self, edit tx: Tx, comparison: ComparisonNumber, name: Name) {
  claim @has_same_comparisons(old self)
    and @keeps_requests_filed(old self)
    and @owes_no_more(old self)
  claim if (old self).numbers_are_issued() { @numbers_are_issued() }
  claim every other: ComparisonNumber, wanted: Name {
    @waiter(other, wanted)
      == if other == comparison and wanted == name {
        none
      } else {
        (old self).waiter(other, wanted)
      }
  }

  claim every other: ComparisonNumber { other == comparison or @treats_alike(old self, other) }

  claim @has_same_replies(old self)

  @requests.at_to_edit(name).waiters.remove(comparison)
  prove @keeps_requests_filed(old self)
  prove every other: ComparisonNumber { other == comparison or @treats_alike(old self, other) }
  if not @requests.at(name).has_waiter() { _ = @withdraw(edit tx, name) }
}

// Ends the request for a name, and returns its waiters. A client that has yet to answer is told
// that it needn't.
fn State.withdraw(edit self, edit tx: Tx, name: Name) -> Table<ComparisonNumber, ClientNumber> {
  claim not @requests.has(name)
  claim every other: Name {
    other == name or identical(@requests.get(other), (old @requests).get(other))
  }

  claim every comparison: ComparisonNumber, wanted: Name {
    @waiter(comparison, wanted)
      == if wanted == name { none } else { (old self).waiter(comparison, wanted) }
  }

  claim @has_same_comparisons(old self)
    and @has_same_replies(old self)
    and @last_number == old @last_number
  claim @keeps_requests_filed(old self) and @owes_no_more(old self)
  claim if (old self).requests_are_filed(name) { @requests_are_filed(none) }
  claim (old @requests).get(name) is some(request) and identical(result, request.waiters)

  request = copy @requests.at(name)
  @requests.remove(name)
  if @take_owed(request.asked, request.number) is not none {
    @tell(edit tx, request.asked, :withdrawal(request.number))
  }

  request.waiters
}

// Lets the client off its answer to a request. Returns the name that was asked for, or none if the
// client owed no such answer.
fn State.take_owed(edit self, client: ClientNumber, number: RequestNumber) -> Name? {
  claim result == (old self).owed(client, number)
  claim @has_same_comparisons(old self)
    and identical(@requests, old @requests)
    and @last_number == old @last_number
  claim every other: ClientNumber, each: RequestNumber {
    @owed(other, each)
      == if (other, each) == (client, number) { none } else { (old self).owed(other, each) }
  }

  edit asked = @clients.at_to_edit(client).asked
  name = copy try asked.get(number)
  asked.remove(number)
  name
}

// Answers and refusals

// An answer is ignored if it comes too late, or from a client that wasn't asked.
pub fn State.supply(
  edit self,
  edit tx: Tx,
  client: ClientNumber,
  number: RequestNumber,
  definition: Frozen<Definition>,
) fails rpc.Error {
  // An answer that's owed is stored if there's room, and ends every wait for that name.
  claim if (old self).is_consistent() and (old self).owed(client, number) is some(name) {
    succeeds == (old @stored_bytes + definition.size <= max_stored_bytes)
      and if succeeds {
        identical(@definitions.get(name), some(definition))
          and every comparison: ComparisonNumber { not @wants(comparison, name) }
      }
  }

  claim if (old self).owed(client, number) is none { identical(@definitions, old @definitions) }

  name = @take_owed(client, number) else return
  prove if (old self).is_consistent() { @is_consistent_except(name) and not @definitions.has(name) }
  @define(edit tx, name, definition)
}

// The client that was asked can't supply the definition. Its own comparisons that need it fail, and
// if another client's are waiting too, that client is asked next.
pub fn State.decline(
  edit self,
  edit tx: Tx,
  client: ClientNumber,
  number: RequestNumber,
  why: Str,
) {
  // The request ends, no other is replaced, and a comparison that wasn't waiting for it stays open.
  claim if (old self).is_consistent() and (old self).owed(client, number) is some(name) {
    @replaces_only(old self, name) and @closed_only_waiters(old self, name)
  }

  claim @only_closed_comparisons(old self)
  claim if (old self).is_consistent() and (old self).has_no_comparisons_of(client) {
    every other: RequestNumber {
      if @owed(client, other) is not none {
        other != number and (old self).owed(client, other) is not none
      }
    }
  }

  name = @take_owed(client, number) else return
  error = rpc.Error { kind: :unavailable, message: "{name} is unavailable: {why}" }
  own_comparisons = @requests.at(name).waiters.keys_where((_, owner) => owner == client)
  prove every comparison in own_comparisons { (old self).waiter(comparison, name) is not none }
  for comparison in own_comparisons.sorted() {
    invariant if (old self).is_consistent() { @closed_only_waiters(old self, name) }
    invariant if (old self).is_consistent() {
      @is_consistent_except(name) and @keeps_replies_due(old self)
    }

    invariant every other: RequestNumber {
      if @owed(client, other) is not none {
        other != number and (old self).owed(client, other) is not none
      }
    }

    @finish(edit tx, comparison, :error(error))
  }

  if @requests.has(name) { @pass_on(edit tx, name) }
}

// Replaces a declined request with one to the client of its oldest waiter.
fn State.pass_on(edit self, edit tx: Tx, name: Name) {
  claim @has_same_comparisons(old self) and @has_same_replies(old self)
  claim if (old self).numbers_are_issued() { @replaces_only(old self, name) }
  claim if (old self).is_consistent_except(name) and not @definitions.has(name) { @is_consistent() }
  claim every client: ClientNumber, number: RequestNumber {
    if (old self).waiters_agree() and @has_no_comparisons_of(client) {
      @owed(client, number) is none or (old self).owed(client, number) is not none
    }
  }

  waiters = @withdraw(edit tx, name)
  oldest = waiters.keys().min() else panic("a request has a waiter")
  next = waiters.at(oldest)
  prove (old self).waiter(oldest, name) == next

  @ask(edit tx, next, name, waiters)
  prove every comparison: ComparisonNumber, wanted: Name {
    @waiter(comparison, wanted) == (old self).waiter(comparison, wanted)
  }
}

// For a client that will never answer again.
pub fn State.decline_all(edit self, edit tx: Tx, client: ClientNumber) {
  claim @only_closed_comparisons(old self)
  claim if (old self).is_consistent() and (old self).has_no_comparisons_of(client) {
    every number: RequestNumber { @owed(client, number) is none }
  }

  numbers = all_keys(@clients.at(client).asked).sorted()
  for at, number in numbers {
    invariant @only_closed_comparisons(old self)
    invariant if (old self).is_consistent() { @is_consistent() and @keeps_replies_due(old self) }
    invariant if (old self).is_consistent() and (old self).has_no_comparisons_of(client) {
      every other: RequestNumber {
        if @owed(client, other) is not none { numbers[at..].has(other) }
      }
    }

    @decline(edit tx, client, number, "the client has stopped sending")
  }
}
