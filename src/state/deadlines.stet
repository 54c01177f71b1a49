// When a request for a definition runs out of time.
part of state

// How long a client has to answer a request for a definition. That begins again whenever it answers
// an earlier one.
const answer_timeout = 60s

// A request that has had its answer, and the client that gave it.
type Answered = (ClientNumber, RequestNumber)

// For each recent answer, the deadline that it gave its client's later requests. Those may be very
// many, so answering doesn't visit them. The answered request has it too, until its answer is
// parsed.
type Renewals = Table<Answered, MonotonicTime>

// Each request is either new, or has the number, the client and the deadline that it had.
spec fn State.keeps_deadlines(self, before: State) -> Bool {
  @last_number >= before.last_number and every name: Name {
    if @requests.get(name) is some(request) and request.number <= before.last_number {
      before.requests.get(name) is some(was)
        and (was.number, was.asked, was.deadline)
          == (request.number, request.asked, request.deadline)
    }
  }
}

// The latest request that the client has answered. All its requests come after its own number.
fn State.last_answered(self, client: ClientNumber) -> RequestNumber {
  @last_answers.get(client) else client
}

// Records how far the client has got with its answers, and when. If it's answering a request that's
// open, or that's later than any that it has answered, its later requests get a new minute.
// Withdrawn requests aren't remembered, so any number that has been issued may be one.
pub fn State.record_answer(
  edit self,
  client: ClientNumber,
  number: RequestNumber,
  now: MonotonicTime,
) {
  claim every answered: Answered {
    is_progress = (old self).last_answered(client) < number <= @last_number
    if answered == (client, number) and (is_progress or @owed(client, number) is not none) {
      @renewals.get(answered) == now + 60s
    } else {
      @renewals.get(answered) == (old @renewals).get(answered)
    }
  }

  // So once a request has ended, repeating an answer to it gains nothing.
  claim every each: ClientNumber {
    was = (old self).last_answered(each)
    @last_answered(each)
      == if each == client and number <= @last_number { max(was, number) } else { was }
  }

  is_progress = @last_answered(client) < number <= @last_number
  if is_progress { @last_answers.put(client, number) }
  if is_progress or @clients.at(client).asked.has(number) {
    @renewals.put((client, number), now + answer_timeout)
  }
}

// The request's own minute is up, and so is that from each of its client's answers to it or to
// earlier ones.
spec fn State.is_overdue(self, name: Name, now: MonotonicTime) -> Bool {
  @requests.get(name) is some(request)
    and request.deadline <= now
    and every earlier: RequestNumber {
      if earlier <= request.number and @renewals.get((request.asked, earlier)) is some(deadline) {
        deadline <= now
      }
    }
}

spec fn State.is_just_answered(self, name: Name, now: MonotonicTime) -> Bool {
  @requests.get(name) is some(request)
    and @renewals.get((request.asked, request.number)) is some(deadline)
    and now < deadline
}

spec fn State.spares_comparisons_in_time(self, before: State, now: MonotonicTime) -> Bool {
  every comparison: ComparisonNumber {
    if before.comparisons.has(comparison) and not @comparisons.has(comparison) {
      any name: Name {
        before.wants(comparison, name) and before.is_overdue(name, now)
      }
    }
  }
}

fn State.overdue(self, now: MonotonicTime) -> List<Name> {
  proved require every answered: Answered {
    if @renewals.get(answered) is some(deadline) { now < deadline }
  }

  claim every name in result { @is_overdue(name, now) }
  claim every name: Name { result.has(name) or not @is_overdue(name, now) }

  // A client's answer to its earliest request renews all that its other answers do.
  earliest = earliest_answered(@renewals)
  @requests.keys_where((_, request) => {
    request.deadline <= now
      and not (earliest.get(request.asked) is some(answered) and answered <= request.number)
  })
}

fn earliest_answered(renewals: Renewals) -> Map<ClientNumber, RequestNumber> {
  claim every client: ClientNumber {
    if result.get(client) is some(first) { renewals.has((client, first)) }
  }

  claim every client: ClientNumber, number: RequestNumber {
    if renewals.has((client, number)) { result.get(client) is some(first) and first <= number }
  }

  var earliest = Map<ClientNumber, RequestNumber>()
  recent = all_keys(renewals)
  for at, (client, number) in recent {
    invariant every each: ClientNumber {
      if earliest.get(each) is some(first) { recent.has((each, first)) }
    }

    invariant every answered in recent[..at] {
      earliest.get(answered.0) is some(first) and first <= answered.1
    }

    earliest[client] = min(number, earliest.get(client) else number)
  }

  earliest
}

spec fn has_just_unexpired(renewals: Renewals, before: Renewals, now: MonotonicTime) -> Bool {
  every answered: Answered {
    is_recent = before.get(answered) is some(deadline) and now < deadline
    renewals.get(answered) == if is_recent { before.get(answered) } else { none }
  }
}

fn drop_expired(edit renewals: Renewals, now: MonotonicTime) {
  claim has_just_unexpired(renewals, old renewals, now)

  expired = renewals.keys_where((_, deadline) => deadline <= now)
  prove every each: Answered {
    expired.has(each) == (renewals.get(each) is some(deadline) and deadline <= now)
  }

  for at, answered in expired {
    invariant every each: Answered {
      renewals.get(each) == if expired[..at].has(each) { none } else { (old renewals).get(each) }
    }

    renewals.remove(answered)
  }
}

pub fn State.decline_overdue(edit self, edit tx: Tx, now: MonotonicTime) {
  // A comparison only fails if it's waiting for a request that's overdue.
  claim if (old self).is_consistent() { @spares_comparisons_in_time(old self, now) }

  // None fails if all that it's waiting for has just been answered.
  claim if (old self).is_consistent() {
    every comparison: ComparisonNumber {
      if (old @comparisons).has(comparison) and not @comparisons.has(comparison) {
        any name: Name {
          (old self).wants(comparison, name) and not (old self).is_just_answered(name, now)
        }
      }
    }
  }

  // Each overdue request ends, and no other is replaced.
  claim if (old self).is_consistent() {
    every name: Name {
      if @requests.get(name) is some(request) {
        (request.number > old @last_number) == (old self).is_overdue(name, now)
      }
    }
  }

  claim has_just_unexpired(@renewals, old @renewals, now)

  drop_expired(edit @renewals, now)
  overdue = @overdue(now)
  prove every name: Name { overdue.has(name) == (old self).is_overdue(name, now) }
  for at, name in overdue {
    invariant @keeps_deadlines(old self)
    invariant if (old self).is_consistent() {
      every other: Name {
        if @requests.get(other) is some(request) {
          (request.number > old @last_number) == overdue[..at].has(other)
        }
      }
    }

    invariant @only_closed_comparisons(old self)
    invariant if (old self).is_consistent() { @is_consistent() and @keeps_replies_due(old self) }

    // Declining one request fails comparisons, and that may have ended this one.
    if @requests.has(name) { @time_out(edit tx, name) }
  }
}

fn State.time_out(edit self, edit tx: Tx, name: Name) {
  claim @only_closed_comparisons(old self)
  claim if (old self).is_consistent() { @is_consistent() and @keeps_replies_due(old self) }
  claim if (old self).is_consistent() {
    @replaces_only(old self, name) and @closed_only_waiters(old self, name)
  }

  Request { number, asked, .. } = copy @requests.at(name)
  @tell(edit tx, asked, :withdrawal(number))
  @decline(edit tx, asked, number, "there was no answer in time")
}
