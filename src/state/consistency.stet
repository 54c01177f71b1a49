// How the state's tables agree with each other between changes.
part of state

spec fn State.is_consistent(self) -> Bool { @is_consistent_except(none) }

// While a change deals with the answer to a request, that answer may not be owed any more.
spec fn State.is_consistent_except(self, answered: Name?) -> Bool {
  @comparisons_are_filed()
    and @waiters_agree()
    and @requests_are_filed(answered)
    and @numbers_are_issued()
}

// A client's id finds its open comparison, and no other.
spec fn State.comparisons_are_filed(self) -> Bool {
  (every comparison: ComparisonNumber {
    if @comparisons.get(comparison) is some(open) {
      @filed_comparison(open.client, open.id) == comparison
    }
  })
    and every client: ClientNumber, id: rpc.Id {
      if @filed_comparison(client, id) is some(comparison) {
        @comparisons.get(comparison) is some(open) and open.client == client and open.id == id
      }
    }
}

spec fn State.filed_comparison(self, client: ClientNumber, id: rpc.Id) -> ComparisonNumber? {
  (try @clients.get(client)).comparisons.get(id)
}

// A comparison is a waiter of a request for each name that it wants, and of no other.
spec fn State.waiters_agree(self) -> Bool {
  every comparison: ComparisonNumber, name: Name {
    @waiter(comparison, name)
      == if @wants(comparison, name) { @comparisons.get(comparison)?.client } else { none }
  }
}

spec fn State.wants(self, comparison: ComparisonNumber, name: Name) -> Bool {
  @comparisons.get(comparison) is some(open) and open.wanted.has(name)
}

spec fn State.waiter(self, comparison: ComparisonNumber, name: Name) -> ClientNumber? {
  (try @requests.get(name)).waiters.get(comparison)
}

// A request is for a name that's missing, and its number finds it when its client answers.
spec fn State.requests_are_filed(self, answered: Name?) -> Bool {
  (every name: Name {
    if @requests.get(name) is some(request) {
      if answered == name {
        @clients.has(request.asked) and (@owed(request.asked, request.number) else name) == name
      } else {
        @owed(request.asked, request.number) == name and not @definitions.has(name)
      }
    }
  })
    and every client: ClientNumber, number: RequestNumber {
      if @owed(client, number) is some(name) {
        @requests.get(name) is some(request)
          and request.asked == client
          and request.number == number
      }
    }
}

// The name that the client has yet to answer that request about.
spec fn State.owed(self, client: ClientNumber, number: RequestNumber) -> Name? {
  (try @clients.get(client)).asked.get(number)
}

spec fn State.numbers_are_issued(self) -> Bool {
  @forgotten.last_comparison <= @last_number
    and (every number: Int {
      if @clients.has(number) or @comparisons.has(number) { number <= @last_number }
    })
    and every name: Name {
      if @requests.get(name) is some(request) { request.number <= @last_number }
    }
}
