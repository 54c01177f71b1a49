// The clients that are connected, and their outboxes of lines that have yet to be sent.
part of state

// A client's comparisons pause while this much is waiting to be sent to it.
const max_unsent_for_comparisons = 1 << 20

// Its calls pause while this much is, apart from results, since one of those may be larger. That's
// about twice what its comparisons can ask for and withdraw at a time.
const max_unsent_for_calls = 64 << 20

const outbox_changes = tasks.Notify.new()

pub fn outbox_changed(client: ClientNumber) -> tasks.Notify { outbox_changes.derive(client) }

// A connection. Only its own task writes to its socket, so all else goes through its outbox.
data Client {
  outbox: Queue<Text> = Queue(),
  unsent_bytes: Int = 0,
  unsent_result_bytes: Int = 0,
  comparisons: Table<rpc.Id, ComparisonNumber> = Table(),
  asked: Table<RequestNumber, Name> = Table(),
}

// What a client is sent through its outbox. A reply ends a comparison, and any other call gets a
// receipt, as does a comparison that's refused.
type Notice =
  | reply(id: rpc.Id, outcome: rpc.Outcome)
  | receipt(id: rpc.Id, outcome: rpc.Outcome)
  | request(number: RequestNumber, name: Name)
  | withdrawal(RequestNumber)

fn Notice.line(self) -> Text {
  match self {
    :reply(id, outcome) | :receipt(id, outcome) => rpc.reply_line(id, outcome)
    :request(number, name) => rpc.request_line(number, name)
    :withdrawal(number) => rpc.cancel_line(number)
  }
}

pub fn State.connect(edit self) -> ClientNumber {
  client = @next_number()
  @clients.put(client, Client {})
  client
}

pub fn State.disconnect(edit self, edit tx: Tx, client: ClientNumber) {
  claim every other: ClientNumber {
    @clients.has(other) == (other != client and (old @clients).has(other))
  }

  ids = all_keys(@clients.at(client).comparisons)
  for at, id in ids {
    invariant @only_closed_comparisons(old self)
    invariant if (old self).is_consistent() {
      @is_consistent() and every other: rpc.Id {
        if @filed_comparison(client, other) is not none { ids[at..].has(other) }
      }
    }

    invariant if (old self).is_consistent() {
      every other: ClientNumber, each: rpc.Id {
        other == client or @replies_due(other, each) == (old self).replies_due(other, each)
      }
    }

    @close(edit tx, @clients.at(client).comparisons.at(id))
  }

  prove if (old self).is_consistent() { @has_no_comparisons_of(client) }
  @decline_all(edit tx, client)
  @clients.remove(client)
  @last_answers.remove(client)
}

fn State.tell(edit self, edit tx: Tx, client: ClientNumber, notice: Notice) {
  claim identical(@told, old @told + [(client, notice)])
  claim @clients.get(client) is some(now)
    and (old @clients).get(client) is some(was)
    and now.outbox.get(was.outbox.size()) == notice.line()
  claim @has_same_tables(old self)
  claim @stays_consistent(old self) by { same_tables_are_consistent(self, old self) }

  line = notice.line()
  edit receiver = @clients.at_to_edit(client)
  receiver.unsent_bytes += line.size
  if notice is :reply(_, :result(_)) { receiver.unsent_result_bytes += line.size }
  receiver.outbox.push_back(line)
  @told = proof_only(@told + [(client, notice)])
  tx.wake_all(outbox_changed(client))
}

// A call with no id gets no receipt.
pub fn State.acknowledge(
  edit self,
  edit tx: Tx,
  client: ClientNumber,
  id: rpc.Id?,
  outcome: rpc.Outcome,
) {
  if id is some(known) { @tell(edit tx, client, :receipt(known, outcome)) }
}

pub fn State.has_output(self, client: ClientNumber) -> Bool { @clients.at(client).unsent_bytes > 0 }

pub fn State.are_comparisons_paused(self, client: ClientNumber) -> Bool {
  @clients.get(client) is some(found) and found.unsent_bytes > max_unsent_for_comparisons
}

pub fn State.are_calls_paused(self, client: ClientNumber) -> Bool {
  found = @clients.at(client)
  found.unsent_bytes - found.unsent_result_bytes > max_unsent_for_calls
}

pub fn State.take_output(edit self, edit tx: Tx, client: ClientNumber) -> Text {
  if @are_comparisons_paused(client) { tx.wake_all(outbox_changed(client)) }
  output = @clients.at_to_edit(client).empty_outbox()
  proof same_tables_are_consistent(self, old self)
  output
}

fn Client.empty_outbox(edit self) -> Text {
  claim identical(@comparisons, old @comparisons) and identical(@asked, old @asked)

  var output = ""
  output.reserve(@unsent_bytes)
  while @outbox.pop_front() is some(line) { output.add(line) }
  @unsent_bytes = 0
  @unsent_result_bytes = 0
  output
}
