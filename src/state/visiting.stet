// Shows shared_state each of the state's tables. A new table has to be visited here too.
part of state

fn State.visit_tables(edit self, edit visitor: Visitor) {
  claim if (old self).is_consistent() { @is_consistent() }
  claim every answered: Answered { @renewals.get(answered) == (old @renewals).get(answered) }
  claim every client: ClientNumber { @last_answered(client) == (old self).last_answered(client) }

  @definitions.visit(edit visitor)
  @forgotten.visit_tables(edit visitor)
  visit_clients(edit @clients, edit visitor)
  @comparisons.visit(edit visitor)
  visit_requests(edit @requests, edit visitor)
  @renewals.visit(edit visitor)
  @last_answers.visit(edit visitor)
  @jobs.visit(edit visitor)

  prove every name: Name {
    identical(@definitions.get(name), (old @definitions).get(name))
  }

  prove every comparison: ComparisonNumber {
    identical(@comparisons.get(comparison), (old @comparisons).get(comparison))
  }

  prove every client: ClientNumber, id: rpc.Id {
    @filed_comparison(client, id) == (old self).filed_comparison(client, id)
  }

  prove every client: ClientNumber, number: RequestNumber {
    @owed(client, number) == (old self).owed(client, number)
  }

  prove every comparison: ComparisonNumber, name: Name {
    @waiter(comparison, name) == (old self).waiter(comparison, name)
  }
}

fn visit_clients(edit clients: Table<ClientNumber, Client>, edit visitor: Visitor) {
  claim every client: ClientNumber { clients.has(client) == (old clients).has(client) }
  claim every client: ClientNumber {
    if clients.get(client) is some(now) and (old clients).get(client) is some(was) {
      now.is_like(was)
    }
  }

  clients.visit_with_rows(edit visitor, Client.visit_tables)
}

fn Client.visit_tables(edit self, edit visitor: Visitor) {
  claim @is_like(old self)

  @outbox.visit(edit visitor)
  @comparisons.visit(edit visitor)
  @asked.visit(edit visitor)
}

fn visit_requests(edit requests: Table<Name, Request>, edit visitor: Visitor) {
  claim every name: Name { requests.has(name) == (old requests).has(name) }
  claim every name: Name {
    if requests.get(name) is some(now) and (old requests).get(name) is some(was) {
      now.is_like(was)
    }
  }

  requests.visit_with_rows(edit visitor, Request.visit_tables)
}

fn Request.visit_tables(edit self, edit visitor: Visitor) {
  claim @is_like(old self)

  @waiters.visit(edit visitor)
}
