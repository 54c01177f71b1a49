// What the steps of a change leave alone, for the proofs of the state's claims.
part of state

// Nothing about clients, comparisons or definitions has changed.
spec fn State.has_same_comparisons(self, before: State) -> Bool {
  identical(@comparisons, before.comparisons)
    and identical(@definitions, before.definitions)
    and identical(@forgotten, before.forgotten)
    and (every client: ClientNumber { @clients.has(client) == before.clients.has(client) })
    and every client: ClientNumber, id: rpc.Id {
      @filed_comparison(client, id) == before.filed_comparison(client, id)
    }
}

spec fn State.keeps_requests_filed(self, before: State) -> Bool {
  every answered: Name? {
    if before.requests_are_filed(answered) { @requests_are_filed(answered) }
  }
}

spec fn State.stays_consistent(self, before: State) -> Bool {
  every answered: Name? {
    if before.is_consistent_except(answered) { @is_consistent_except(answered) }
  }
}

// No comparison has been opened, and those that are left are as they were.
spec fn State.only_closed_comparisons(self, before: State) -> Bool {
  (every comparison: ComparisonNumber {
    if @comparisons.has(comparison) {
      identical(@comparisons.get(comparison), before.comparisons.get(comparison))
    }
  })
    and identical(@definitions, before.definitions)
    and identical(@forgotten, before.forgotten)
    and every client: ClientNumber { @clients.has(client) == before.clients.has(client) }
}

spec fn State.closed_only_waiters(self, before: State, name: Name) -> Bool {
  every comparison: ComparisonNumber {
    if before.comparisons.has(comparison) and not @comparisons.has(comparison) {
      before.wants(comparison, name)
    }
  }
}

// Any request for that name is new, and no other request is.
spec fn State.replaces_only(self, before: State, name: Name) -> Bool {
  every other: Name {
    if @requests.get(other) is some(request) {
      (request.number > before.last_number) == (other == name)
    }
  }
}

// Each answer that's owed was owed before, and hasn't been called off since.
spec fn State.owes_no_more(self, before: State) -> Bool {
  every client: ClientNumber, number: RequestNumber {
    if @owed(client, number) is not none {
      before.owed(client, number) is not none
        and @times_withdrawn(client, number) == before.times_withdrawn(client, number)
    }
  }
}

spec fn State.has_no_comparisons_of(self, client: ClientNumber) -> Bool {
  every comparison: ComparisonNumber { @comparisons.get(comparison)?.client != client }
}

// Only what's waiting to be sent has changed.
spec fn State.has_same_tables(self, before: State) -> Bool {
  @has_same_comparisons(before)
    and identical(@requests, before.requests)
    and @last_number == before.last_number
    and every client: ClientNumber, number: RequestNumber {
      @owed(client, number) == before.owed(client, number)
    }
}

proof fn same_tables_are_consistent(now: State, before: State) {
  require now.has_same_tables(before)
  claim now.stays_consistent(before) and now.keeps_requests_filed(before)
}

spec fn Client.is_like(self, other: Client) -> Bool {
  (every id: rpc.Id { @comparisons.get(id) == other.comparisons.get(id) })
    and every number: RequestNumber { @asked.get(number) == other.asked.get(number) }
}

spec fn Request.is_like(self, other: Request) -> Bool {
  @number == other.number
    and @asked == other.asked
    and @deadline == other.deadline
    and every comparison: ComparisonNumber {
      @waiters.get(comparison) == other.waiters.get(comparison)
    }
}

spec fn State.has_same_replies(self, before: State) -> Bool {
  every client: ClientNumber, id: rpc.Id { @replies(client, id) == before.replies(client, id) }
}
