// How the state's tables agree with each other between changes.
part of state

spec fn State.is_consistent(self) -> Bool { @is_consistent_except(none) }

// While a change deals with the answer to a request, that answer may not be owed any more.
spec fn State.is_consistent_except(self, answered: Name?) -> Bool {
  @calls_are_filed()
    and @waiters_agree()
    and @requests_are_filed(answered)
    and @numbers_are_issued()
}

// A client's id finds its open call, and no other.
spec fn State.calls_are_filed(self) -> Bool {
  (every call: CallNumber {
    if @calls.get(call) is some(open) { @filed_call(open.client, open.id) == call }
  })
    and every client: ClientNumber, id: rpc.Id {
      if @filed_call(client, id) is some(call) {
        @calls.get(call) is some(open) and open.client == client and open.id == id
      }
    }
}

spec fn State.filed_call(self, client: ClientNumber, id: rpc.Id) -> CallNumber? {
  (try @clients.get(client)).calls.get(id)
}

// A call is a waiter of a request for each name that it wants, and of no other.
spec fn State.waiters_agree(self) -> Bool {
  every call: CallNumber, name: Name {
    @waiter(call, name) == if @wants(call, name) { @calls.get(call)?.client } else { none }
  }
}

spec fn State.wants(self, call: CallNumber, name: Name) -> Bool {
  @calls.get(call) is some(open) and open.wanted.has(name)
}

spec fn State.waiter(self, call: CallNumber, name: Name) -> ClientNumber? {
  (try @requests.get(name)).waiters.get(call)
}

// A request is for a name that's missing, and its number finds it when its client answers.
spec fn State.requests_are_filed(self, answered: Name?) -> Bool {
  (every name: Name {
    if @requests.get(name) is some(request) {
      if answered == name {
        @clients.has(request.asked) and (@owed(request.asked, request.number) else name) == name
      } else {
        @owed(request.asked, request.number) == name and not @definitions.has(name)
      }
    }
  })
    and every client: ClientNumber, number: RequestNumber {
      if @owed(client, number) is some(name) {
        @requests.get(name) is some(request)
          and request.asked == client
          and request.number == number
      }
    }
}

// The name that the client has yet to answer that request about.
spec fn State.owed(self, client: ClientNumber, number: RequestNumber) -> Name? {
  (try @clients.get(client)).asked.get(number)
}

spec fn State.numbers_are_issued(self) -> Bool {
  (every number: Int {
    if @clients.has(number) or @calls.has(number) { number <= @last_number }
  })
    and every name: Name {
      if @requests.get(name) is some(request) { request.number <= @last_number }
    }
}

// Nothing about clients, calls or definitions has changed.
spec fn State.has_same_calls(self, before: State) -> Bool {
  identical(@calls, before.calls)
    and identical(@definitions, before.definitions)
    and (every client: ClientNumber { @clients.has(client) == before.clients.has(client) })
    and every client: ClientNumber, id: rpc.Id {
      @filed_call(client, id) == before.filed_call(client, id)
    }
}

spec fn State.keeps_requests_filed(self, before: State) -> Bool {
  every answered: Name? {
    if before.requests_are_filed(answered) { @requests_are_filed(answered) }
  }
}

spec fn State.stays_consistent(self, before: State) -> Bool {
  every answered: Name? {
    if before.is_consistent_except(answered) { @is_consistent_except(answered) }
  }
}

// No call has been opened, and those that are left are as they were.
spec fn State.only_closed_calls(self, before: State) -> Bool {
  (every call: CallNumber {
    if @calls.has(call) { identical(@calls.get(call), before.calls.get(call)) }
  })
    and identical(@definitions, before.definitions)
    and every client: ClientNumber { @clients.has(client) == before.clients.has(client) }
}

// Each answer that's owed was owed before, and hasn't been called off since.
spec fn State.owes_no_more(self, before: State) -> Bool {
  every client: ClientNumber, number: RequestNumber {
    if @owed(client, number) is not none {
      before.owed(client, number) is not none
        and @times_withdrawn(client, number) == before.times_withdrawn(client, number)
    }
  }
}

spec fn State.has_no_calls_of(self, client: ClientNumber) -> Bool {
  every call: CallNumber { @calls.get(call)?.client != client }
}

// Only what's waiting to be sent has changed.
spec fn State.has_same_tables(self, before: State) -> Bool {
  @has_same_calls(before)
    and identical(@requests, before.requests)
    and @last_number == before.last_number
    and every client: ClientNumber, number: RequestNumber {
      @owed(client, number) == before.owed(client, number)
    }
}

proof fn same_tables_are_consistent(now: State, before: State) {
  require now.has_same_tables(before)
  claim now.stays_consistent(before) and now.keeps_requests_filed(before)
}

spec fn Client.is_like(self, other: Client) -> Bool {
  (every id: rpc.Id { @calls.get(id) == other.calls.get(id) })
    and every number: RequestNumber { @asked.get(number) == other.asked.get(number) }
}

spec fn Request.is_like(self, other: Request) -> Bool {
  @number == other.number
    and @asked == other.asked
    and every call: CallNumber { @waiters.get(call) == other.waiters.get(call) }
}

spec fn State.has_same_replies(self, before: State) -> Bool {
  every client: ClientNumber, id: rpc.Id { @replies(client, id) == before.replies(client, id) }
}
