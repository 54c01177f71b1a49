import json
import random { Rng }
import ./wire

fn name_of(text: Str) -> Name { Name.of(text) else panic("bad name") }

test "definitions have a quota, and forgetting one makes room" {
  var state = State {}, tx = Tx.for_test()
  small = definition.parse("int")
  half = Frozen.of(Definition { ..small.value, size: max_stored_bytes / 2 })
  for name in ["a", "b", "b"] { state.define(edit tx, name_of(name), half) }
  expect state.define(edit tx, "c", small) fails rpc.Error { kind: :full, .. }
  state.forget("a")
  state.define(edit tx, "c", half)
}

test "forgotten definitions have a quota too, until the comparisons that may use them end" {
  var state = State {}, tx = Tx.for_test()
  half = Frozen.of(Definition { ..definition.parse("int").value, size: max_stored_bytes / 2 })
  client = state.connect()
  state.start(edit tx, client, "1", "a", "b")

  // The comparison has no use for a second "a", so that takes no room.
  for name in ["a", "a", "b"] {
    state.define(edit tx, name_of(name), half)
    state.forget(name_of(name))
  }

  state.start(edit tx, client, "2", "a", "b")
  for name in ["a", "b"] { state.define(edit tx, name_of(name), half) }
  state.free_forgotten()
  expect state.forget("a") fails rpc.Error { kind: :full, .. }
  state.cancel(edit tx, client, "1")
  state.free_forgotten()
  for name in ["a", "b"] { state.forget(name_of(name)) }
}

test "comparisons have a quota for each client, and one for the server" {
  var state = State {}, tx = Tx.for_test()
  clients = List.filled_by(max_comparisons / max_comparisons_per_client, _ => state.connect())
  for client in clients {
    for id in 0..max_comparisons_per_client { state.start(edit tx, client, "{id}", "a", "a") }
    expect state.start(edit tx, client, "-1", "a", "a") fails rpc.Error { kind: :full, .. }
  }

  latecomer = state.connect()
  expect state.start(edit tx, latecomer, "1", "a", "a") fails rpc.Error { kind: :full, .. }
  state.cancel(edit tx, clients[0], "1")
  state.start(edit tx, latecomer, "1", "a", "a")
}

test "the names that a comparison holds count toward a quota until it ends" {
  var state = State { held: max_held - 2 }, tx = Tx.for_test()
  state.define(edit tx, "a", definition.parse("int"))
  client = state.connect()
  for id in ["1", "2"] { state.start(edit tx, client, id, "a", "a") }
  (first, second) =
    (state.clients.at(client).comparisons.at("1"), state.clients.at(client).comparisons.at("2"))
  for held in 1..=2 {
    expect state.look_up(edit tx, first, ["a"], held) is :found(_)
  }

  expect state.look_up(edit tx, second, ["a"], 1) fails rpc.Error { kind: :full, .. }
  state.cancel(edit tx, client, "1")
  expect state.look_up(edit tx, second, ["a"], 1) is :found(_)
}

test "only what's waiting besides results can pause a client's calls" {
  var state = State {}, tx = Tx.for_test()
  client = state.connect()
  state.start(edit tx, client, "1", "a", "a")
  large = json.quote("*".repeat(max_unsent_for_calls))
  state.finish(edit tx, state.clients.at(client).comparisons.at("1"), :result(large))
  expect not state.are_calls_paused(client)
  _ = state.take_output(edit tx, client)
  state.acknowledge(edit tx, client, "2", :result(large))
  expect state.are_calls_paused(client)
  _ = state.take_output(edit tx, client)
  expect not state.are_calls_paused(client)
}

test "a request doesn't run out while its answer is being parsed" {
  var state = State {}, tx = Tx.for_test()
  client = state.connect()
  state.start(edit tx, client, "1", "a", "a")
  comparison = state.clients.at(client).comparisons.at("1")
  expect state.look_up(edit tx, comparison, ["a"], 1) is :waiting
  Request { number, deadline, .. } = copy state.requests.at("a")
  state.record_answer(client, number, deadline - 1s)
  state.decline_overdue(edit tx, deadline + 1s)
  state.supply(edit tx, client, number, definition.parse("int"))
  expect state.look_up(edit tx, comparison, ["a"], 1) is :found(_)
}

// The rest takes random steps, and after each one tests the rules about comparisons and requests as
// the clients would see them.

// With so few of each, steps often collide.
type Person = ann | bo | cy
type Ticket = first | second
type Topic = a | b | c

type Step =
  | compare(Person, Ticket, Topic, Topic)
  | cancel(Person, Ticket)
  | answer(Person, Topic)
  | refuse(Person, Topic)
  | define(Topic)
  | forget(Topic)
  | reconnect(Person)
  | time_out

fn Topic.to_name(self) -> Name { name_of(@name) }

// What the clients know from the lines that they've sent and received.
data View {
  open: Map<(Person, Ticket), List<Topic>> = Map(),  // with what each comparison still lacks
  asked: Map<RequestNumber, (Person, Topic)> = Map(),
  defined: Set<Topic> = Set(),
}

fn View.needs(self, topic: Topic) -> Bool { @open.any((_, lacking) => lacking.has(topic)) }

fn View.define(edit self, topic: Topic) {
  @defined.add(topic)
  for _, edit lacking in @open { lacking.retain(it => it != topic) }
}

// Returns the request that the person is about to answer, if there is one.
fn View.take_request(edit self, person: Person, topic: Topic) -> RequestNumber? {
  number = try @asked.keys().first_where(it => @asked[it] == (person, topic))
  @asked.swap_remove(number)
  number
}

fn View.hear(edit self, person: Person, line: Str) {
  match wire.decode(line) {
    :request(id, name) => @asked[id] = (person, Topic.from_name(name) else panic("unknown name"))
    // Only a request that's open is withdrawn, and only a comparison that's open gets a reply.
    :withdrawal(id) => expect @asked.swap_remove(id)?.0 == person
    :reply(id) => {
      ticket = Ticket.all[id else panic("a reply has an id")]
      expect @open.swap_remove((person, ticket)) is not none
    }
  }
}

// Drives a State as the connections and the workers would.
data Bench {
  state: State,
  clients: List<ClientNumber> = [],
  jobs: List<Job> = [],
  view: View = View {},
}

fn Bench.act(edit self, edit tx: Tx, step: Step) {
  match step {
    :compare(person, ticket, ours, theirs) => if not @view.open.has((person, ticket)) {
      @state.start(
        edit tx,
        @clients[Int(person)],
        "{Int(ticket)}",
        ours.to_name(),
        theirs.to_name(),
      )
      @view.open[(person, ticket)] = [ours, theirs].filter(it => not @view.defined.has(it))
    }
    :cancel(person, ticket) => @state.cancel(edit tx, @clients[Int(person)], "{Int(ticket)}")
    :answer(person, topic) => if @view.take_request(person, topic) is some(number) {
      @state.supply(edit tx, @clients[Int(person)], number, definition.parse("int"))
      @view.define(topic)
    }
    :refuse(person, topic) => if @view.take_request(person, topic) is some(number) {
      @state.decline(edit tx, @clients[Int(person)], number, "no")
    }
    :define(topic) => {
      @state.define(edit tx, topic.to_name(), definition.parse("int"))
      @view.define(topic)
    }
    :forget(topic) => {
      @state.forget(topic.to_name())
      @view.defined.swap_remove(topic)
    }
    :reconnect(person) => {
      @state.disconnect(edit tx, @clients[Int(person)])
      @clients[Int(person)] = @state.connect()
      @view.open.retain((key, _) => key.0 != person)
      @view.asked.retain((_, request) => request.0 != person)
    }
    :time_out => @state.decline_overdue(edit tx, Clock.monotonic() + 1h)
  }
}

fn Bench.settle(edit self, edit tx: Tx) {
  @state.free_forgotten()
  while @state.next_job() is some(job) { @jobs.push(job) }
  for job in @jobs {
    if @state.look_up(edit tx, job.comparison, [job.ours, job.theirs], 2) is :found(_) {
      @state.finish(edit tx, job.comparison, :result("0"))
    }
  }

  for person in Person.all {
    output = @state.take_output(edit tx, @clients[Int(person)])
    for line in output.lines() { @view.hear(person, line) }
  }
}

fn check_rules(steps: [Step]) {
  var bench = Bench { state: State {} }, tx = Tx.for_test()
  for _ in Person.all { bench.clients.push(bench.state.connect()) }
  for step in steps {
    before = copy bench.view
    bench.act(edit tx, step)
    bench.settle(edit tx)
    after = bench.view

    // There's one request for each definition that's needed, and no other.
    for topic in Topic.all {
      expect after.asked.count((_, request) => request.1 == topic) == Int(after.needs(topic))
    }

    // A comparison is only open while it lacks something.
    expect after.open.all((_, lacking) => not lacking.is_empty())

    // A request that's still needed is only replaced if the client that was asked let it down.
    for number, (asked, topic) in before.asked {
      was_let_down = [Step.refuse(asked, topic), :reconnect(asked), :time_out].has(step)
      expect after.asked.has(number) or not after.needs(topic) or was_let_down
    }

    // Nobody else's comparison ends because of a cancel, a refusal or a disconnection.
    for (owner, ticket), _ in before.open {
      is_bystander = match step {
        :cancel(person, canceled) => (person, canceled) != (owner, ticket)
        :refuse(person, _) | :reconnect(person) => person != owner
        else => false
      }

      expect after.open.has((owner, ticket)) or not is_bystander
    }
  }
}

test "comparisons and requests keep their rules" (steps: List<Step>) { check_rules(steps) }

fn any_step(edit rng: Rng) -> Step {
  person = Person.all[rng.below(3)]
  ticket = Ticket.all[rng.below(2)]
  topic = Topic.all[rng.below(3)]
  match rng.below(20) {
    0..=6 => :compare(person, ticket, topic, Topic.all[rng.below(3)])
    7..=9 => :cancel(person, ticket)
    10 => :answer(person, topic)
    11..=13 => :refuse(person, topic)
    14 => :define(topic)
    15..=17 => :forget(topic)
    18 => :reconnect(person)
    else => :time_out
  }
}

test "they keep them in a long run, where many comparisons wait at once" (seed: u32) {
  var rng = random.new(seed), steps = List<Step>()
  for _ in 0..300 { steps.push(any_step(edit rng)) }
  check_rules(steps)
}
