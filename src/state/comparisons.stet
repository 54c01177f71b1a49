// The comparisons that are in progress, from their start to their one reply.
part of state

const max_comparisons = 10_000
const max_comparisons_per_client = 2_000

pub const job_added = tasks.Notify.new()
const comparison_changes = tasks.Notify.new()

pub fn comparison_changed(comparison: ComparisonNumber) -> tasks.Notify {
  comparison_changes.derive(comparison)
}

// A comparison that hasn't had its reply yet. It's a waiter of the request for each name in
// `wanted`.
data Comparison { client: ClientNumber, id: rpc.Id, wanted: Set<Name> = Set(), held: Int = 0 }

pub data Job { comparison: ComparisonNumber, client: ClientNumber, ours: Name, theirs: Name }

// How many replies to comparisons with that id the client has been sent.
spec fn State.replies(self, client: ClientNumber, id: rpc.Id) -> Int {
  @told.count(sent => sent.0 == client and sent.1 is :reply(about, _) and about == id)
}

// The replies that it has been sent, and one more if such a comparison is still open.
spec fn State.replies_due(self, client: ClientNumber, id: rpc.Id) -> Int {
  @replies(client, id) + Int(@filed_comparison(client, id) is not none)
}

spec fn State.keeps_replies_due(self, before: State) -> Bool {
  every client: ClientNumber, id: rpc.Id {
    if @clients.has(client) and before.clients.has(client) {
      @replies_due(client, id) == before.replies_due(client, id)
    }
  }
}

pub fn State.start(
  edit self,
  edit tx: Tx,
  client: ClientNumber,
  id: rpc.Id,
  ours: Name,
  theirs: Name,
) fails rpc.Error {
  claim if succeeds {
    every other: ClientNumber, each: rpc.Id {
      @replies_due(other, each)
        == (old self).replies_due(other, each) + Int((other, each) == (client, id))
    }
  }

  // The new comparison has a job, for a worker to take.
  claim if succeeds {
    @jobs.get((old @jobs).size()) is some(job)
      and @filed_comparison(client, id) == job.comparison
      and (job.client, job.ours, job.theirs) == (client, ours, theirs)
  }

  // It begins with the definitions that are stored now.
  claim if succeeds
      and (old self).is_consistent()
      and @filed_comparison(client, id) is some(comparison) {
    every name: Name {
      identical(@meaning(comparison, name), @definitions.get(name))
    }
  }

  // It's only refused for an id that's in use, or for a quota.
  claim if fails {
    (old self).filed_comparison(client, id) is not none
      or (old @comparisons).size() >= max_comparisons
      or ((old @clients).get(client) is some(owner)
        and owner.comparisons.size() >= max_comparisons_per_client)
  }

  if @clients.at(client).comparisons.has(id) {
    fail rpc.Error { kind: :not_a_request, message: "a comparison with this id is in progress" }
  }

  if @comparisons.size() >= max_comparisons
      or @clients.at(client).comparisons.size() >= max_comparisons_per_client {
    fail rpc.Error { kind: :full, message: "too many comparisons are in progress" }
  }

  comparison = @next_number()
  @comparisons.put(comparison, Comparison { client, id })
  @clients.at_to_edit(client).comparisons.put(id, comparison)
  prove @keeps_requests_filed(old self)
  prove if (old self).comparisons_are_filed() and (old self).numbers_are_issued() {
    @comparisons_are_filed()
  }

  @jobs.push_back(Job { comparison, client, ours, theirs })
  tx.wake_all(job_added)
}

pub fn State.next_job(edit self) -> Job? { @jobs.pop_front() }

pub fn State.is_open(self, comparison: ComparisonNumber) -> Bool { @comparisons.has(comparison) }

pub fn State.has_comparisons(self, client: ClientNumber) -> Bool {
  not @clients.at(client).comparisons.is_empty()
}

// Sends a comparison its reply, unless it has had one.
pub fn State.finish(edit self, edit tx: Tx, comparison: ComparisonNumber, outcome: rpc.Outcome) {
  claim @stays_consistent(old self)
    and @only_closed_comparisons(old self)
    and @owes_no_more(old self)
  claim not @comparisons.has(comparison)
  claim every other: ComparisonNumber { other == comparison or @treats_alike(old self, other) }

  claim if (old self).comparisons_are_filed() { @keeps_replies_due(old self) }
  claim if (old @comparisons).get(comparison) is some(open) {
    identical(@told.last(), some((open.client, Notice.reply(open.id, outcome))))
  } else {
    identical(self, old self)
  }

  Comparison { client, id, .. } = copy (@comparisons.get(comparison) else return)
  @close(edit tx, comparison)
  @tell(edit tx, client, :reply(id, outcome))
}

// The request for that name, if the comparison is one of its waiters.
spec fn State.awaited_request(
  self,
  comparison: ComparisonNumber,
  name: Name,
) -> (RequestNumber, ClientNumber, MonotonicTime)? {
  request = try @requests.get(name)
  if request.waiters.has(comparison) {
    (request.number, request.asked, request.deadline)
  } else {
    none
  }
}

spec fn State.treats_alike(self, before: State, comparison: ComparisonNumber) -> Bool {
  @comparisons.has(comparison) == before.comparisons.has(comparison) and every name: Name {
    @awaited_request(comparison, name) == before.awaited_request(comparison, name)
  }
}

// Does nothing if the client has no such comparison, since the reply may be on its way.
pub fn State.cancel(edit self, edit tx: Tx, client: ClientNumber, id: rpc.Id) {
  // Every other comparison stays open, and waits for the same requests as before.
  claim every other: ComparisonNumber {
    if (old self).filed_comparison(client, id) != other { @treats_alike(old self, other) }
  }

  // Those requests can still be answered, and their clients aren't told to stop.
  claim if (old self).is_consistent() {
    every other: ComparisonNumber, name: Name {
      if (old self).wants(other, name) and (old self).filed_comparison(client, id) != other {
        @awaits_answer(other, name)
          and @requests.get(name) is some(request)
          and @times_withdrawn(request.asked, request.number)
            == (old self).times_withdrawn(request.asked, request.number)
      }
    }
  }

  // The comparison itself gets its reply.
  claim if (old self).filed_comparison(client, id) is some(comparison) { not @is_open(comparison) }

  comparison = copy (@clients.at(client).comparisons.get(id) else return)
  @finish(edit tx, comparison, :error(rpc.Error { kind: :canceled, message: "canceled" }))
}

fn State.close(edit self, edit tx: Tx, comparison: ComparisonNumber) {
  claim not @comparisons.has(comparison)
  claim every other: ComparisonNumber { other == comparison or @treats_alike(old self, other) }

  claim @stays_consistent(old self)
    and @only_closed_comparisons(old self)
    and @owes_no_more(old self)

  claim @has_same_replies(old self)
  claim every client: ClientNumber, id: rpc.Id {
    is_its_own =
      (old @comparisons).get(comparison) is some(open) and (open.client, open.id) == (client, id)
    @filed_comparison(client, id)
      == if is_its_own { none } else { (old self).filed_comparison(client, id) }
  }

  closed = copy @comparisons.at(comparison)
  @clients.at_to_edit(closed.client).comparisons.remove(closed.id)
  @comparisons.remove(comparison)
  @held -= closed.held
  tx.wake_all(comparison_changed(comparison))
  spec removed = self
  prove @keeps_requests_filed(old self)
  prove if (old self).comparisons_are_filed() { @comparisons_are_filed() }
  for name in closed.wanted {
    invariant @has_same_replies(old self)
    invariant @has_same_comparisons(removed)
      and @keeps_requests_filed(old self)
      and @owes_no_more(old self)
    invariant if (old self).numbers_are_issued() { @numbers_are_issued() }
    invariant every other: ComparisonNumber {
      other == comparison or @treats_alike(old self, other)
    }

    invariant every other: ComparisonNumber, wanted: Name {
      @waiter(other, wanted)
        == if other == comparison and closed.wanted.has(wanted) and not _rest.has(wanted) {
          none
        } else {
          (old self).waiter(other, wanted)
        }
    }

    @stop_waiting(edit tx, comparison, name)
  }

  prove if (old self).comparisons_are_filed() { @comparisons_are_filed() }
  prove if (old self).waiters_agree() { @waiters_agree() }
}
