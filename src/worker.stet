// Runs each comparison in a task of its own: it gathers the definitions, compares them and replies.
import cores
import shared_state
import tasks
import server/slots
import ./compare
import ./definition { Definition }
import ./rpc
import ./names { Definitions }
import ./schema { Schema }
import ./shape { Name }
import ./state { Job, Shared, State }

// The search limits its own steps, so these are only a backstop.
const limits: tasks.Limits = tasks.Limits { cpu: :total(60s), memory: 2 << 30 }

// How many comparisons compute at a time. Those that wait for a definition don't count.
const max_computing = 8
const max_computing_per_client = 4

// The most that the definitions of one comparison may count for, as in `Definition.size`.
const max_gathered_bytes = 4 << 20

// How many definitions one comparison waits for at a time.
const max_batch_size = 64

// Runs until it's canceled.
pub fn run_in_background() { _ = tasks.all(run_jobs, tidy_up) }

fn tidy_up() {
  while tasks.sleep(1s) is :woke {
    tasks.isolated(() => {
      shared_state.change(Shared, (state, tx) => state.decline_overdue(edit tx, Clock.monotonic()))
      shared_state.change(Shared, (state, _) => state.free_forgotten())
    }) catch stop {
      Log.line("couldn't tidy up: {stop}")
    }
  }
}

fn run_jobs() {
  tasks.workers(
    max_tasks: tasks.unlimited,
    () => state.job_added.wait_for_item(
      () => shared_state.change(Shared, (state, _) => state.next_job())
    ),
    job => tasks.isolated(limits, () => run_while_open(job)) catch stop {
      Log.line("a comparison was stopped: {stop}")
      finish(job, :error(rpc.Error {
        kind: :internal,
        message: "the comparison was stopped: {stop.reason}",
      }))
    },
  )
}

fn run_while_open(job: Job) {
  // A worker only leaves its comparison open if the server is stopping.
  claim finish(job) called or is_open(job) returned false or is_stopping returned true

  tasks.cancel_when(
    () => run(job) catch e { finish(job, :error(e)) },
    () => _ = state.comparison_changed(job.comparison).wait_until(forever, () => not is_open(job)),
  )

  // No wait in `run` gives up on an open comparison. If one ever does, the client mustn't wait
  // forever.
  if not is_stopping() and is_open(job) {
    finish(job, :error(rpc.Error { kind: :internal, message: "the comparison was dropped" }))
  }
}

fn is_open(job: Job) -> Bool {
  shared_state.read(Shared, state => state.is_open(job.comparison))
}

fn is_stopping() -> Bool { tasks.is_canceled() }

fn finish(job: Job, outcome: rpc.Outcome) {
  claim State.finish(comparison: job.comparison) called

  shared_state.change(Shared, (state, tx) => state.finish(edit tx, job.comparison, outcome))
}

// A wait here only gives up if the comparison has been closed or the server is stopping, and then
// there's nobody to reply to.
fn run(job: Job) fails rpc.Error {
  definitions = gather(job) else return
  _ = slots.run_when_free("client {job.client}", () => max_computing_per_client, forever, () => {
    // Results can be large, so make no more for a client that isn't reading them.
    has_room = state.outbox_changed(job.client).wait_until(forever, () => {
      shared_state.read(Shared, state => not state.are_comparisons_paused(job.client))
    })

    if not has_room { return }

    _ = slots.run_when_free("all", () => max_computing, forever, () => {
      result = cores.compute(() => compare_both_ways(definitions, job.ours, job.theirs)) else return
      finish(job, :result(result))
    })
  })
}

// Returns the job's two definitions, and all that they refer to.
fn gather(job: Job) -> Definitions? fails rpc.Error {
  // However definitions refer to each other, none is fetched twice, and the fetching stops.
  claim before fetch(_, names, _) {
    every fetch(_, earlier, _) returned _ {
      every name in names { not earlier.has(name) }
    }
  }

  claim fetch.calls.size <= max_gathered_bytes / definition.overhead + 1

  var definitions: Definitions = Map(), needed = Set.of([job.ours, job.theirs]), gathered_bytes = 0
  while definitions.size < needed.size {
    invariant definitions.size <= needed.size
    invariant every i in 0..definitions.size { definitions.key_at(i) == needed.key_at(i) }
    invariant every fetch(_, earlier, _) returned _ {
      every name in earlier { definitions.has(name) }
    }

    invariant fetch.calls.size * definition.overhead <= gathered_bytes <= max_gathered_bytes

    if needed.size * definition.overhead > max_gathered_bytes { fail too_large() }

    // A Set keeps its order, so those that have been gathered are at its start.
    count = min(max_batch_size, needed.size - definitions.size)
    batch = List.filled_by(count, index => copy needed.key_at(definitions.size + index))
    spec done = definitions.size
    spec bytes_before = gathered_bytes
    for index, found in try fetch(job, batch, needed.size) {
      invariant definitions.size == done + index and done + count <= needed.size
      invariant every i in 0..count { batch[i] == needed.key_at(done + i) }
      invariant every i in 0..definitions.size { definitions.key_at(i) == needed.key_at(i) }
      invariant every fetch(_, earlier, _) returned _ {
        every name in earlier { definitions.has(name) or batch[index..].has(name) }
      }

      invariant bytes_before + index * definition.overhead <= gathered_bytes <= max_gathered_bytes

      gathered_bytes += found.size
      if gathered_bytes > max_gathered_bytes { fail too_large() }
      definitions[batch[index]] = found.shape
      needed.extend(found.references)
    }
  }

  definitions
}

fn too_large() -> rpc.Error {
  rpc.Error { kind: :too_complex, message: "the definitions are too large to compare" }
}

// `held` is how many names the comparison keeps in memory meanwhile, which may be for minutes.
fn fetch(job: Job, names: [Name], held: Size) -> List<Frozen<Definition>>? {
  proved require held * definition.overhead <= max_gathered_bytes
  claim if succeeds and result is some(definitions) { definitions.size == names.size }

  loop {
    match shared_state.change(
      Shared,
      (state, tx) => state.look_up(edit tx, job.comparison, names, held),
    ) {
      :found(definitions) => return definitions
      :closed => return none
      :waiting => {
        has_arrived = state.comparison_changed(job.comparison).wait_until(forever, () => {
          shared_state.read(Shared, state => not state.is_waiting(job.comparison))
        })

        if not has_arrived { return none }
      }
    }
  }
}

fn compare_both_ways(definitions: Definitions, ours: Name, theirs: Name) -> Text fails rpc.Error {
  claim terminates

  schema = Schema(definitions)
  rpc.comparison_json(
    compare.compare(schema, ours, theirs),
    compare.compare(schema, theirs, ours),
  ) catch _ {
    fail rpc.Error { kind: :too_complex, message: "the comparison would take too many steps" }
  }
}
