// Moves a client's output from its outbox to its socket without waiting, so that its connection can
// go on acting on lines. The listener's own writes can't do that.
import net
import shared_state
import tasks
import server/listener { EndReason }
import ./state { ClientNumber, Shared }

// How long output may wait for a client that takes none of it, and sends no call or answer.
pub const stall_timeout = 60s

// A socket only reports room once it has a lot, so a slow reader's progress is found by trying.
const retry_interval = 1s

// What a client may send while its connection is ending, before it reads the last of its output.
const max_read_ahead = 16 << 20

pub type SocketWriter {
  pub readonly client: ClientNumber,
  socket: net.ConnId,
  batch: Text = "",  // what was last taken from the outbox, until all of it is written
  written: Size = 0,
  deadline: MonotonicTime,
}

pub fn SocketWriter.new(client: ClientNumber, socket: net.ConnId) -> SocketWriter {
  SocketWriter { client, socket, deadline: Clock.monotonic() + stall_timeout }
}

pub fn SocketWriter.is_blocked(self) -> Bool { not @batch.is_empty() }

pub fn SocketWriter.has_output(self) -> Bool {
  @is_blocked() or shared_state.read(Shared, state => state.has_output(@client))
}

pub fn SocketWriter.restart_timeout(edit self) { @deadline = Clock.monotonic() + stall_timeout }

// Writes as much as the socket has room for. Fails if the client has stalled.
pub fn SocketWriter.send_some(edit self) fails EndReason {
  if @is_blocked() { @write() }
  if not @is_blocked() and @has_output() {
    @batch = @take_outbox()
    @restart_timeout()
    @write()
  }

  if @is_blocked() and Clock.monotonic() >= @deadline { fail EndReason.aborted }
}

fn SocketWriter.take_outbox(self) -> Text {
  shared_state.change(Shared, (state, tx) => state.take_output(edit tx, @client))
}

fn SocketWriter.write(edit self) fails EndReason {
  :sent(count) = Net.write_some(@socket, @batch.bytes[@written..]) else fail EndReason.aborted
  if count > 0 { @restart_timeout() }
  @written += count
  if @written == @batch.size { _ = @take_batch() }
}

fn SocketWriter.take_batch(edit self) -> (Text, Size) {
  (replace(edit @batch, ""), replace(edit @written, 0))
}

// Waits until `send_some` is worth calling again, or one of `inputs` has something to read.
pub fn SocketWriter.wait_for_room_or(self, inputs: [net.ConnId]) fails EndReason {
  _ = tasks.limit_waits(retry_interval, () => Net.wait_for_any(inputs, [@socket]))
  if tasks.is_canceled() { fail EndReason.aborted }
}

// Waits until all the output so far is written. That's only for when no more lines will be acted
// on.
pub fn SocketWriter.flush(edit self, edit connection: listener.Connection) fails EndReason {
  (batch, written) = @take_batch()
  if not batch.is_empty() {
    connection.send_while_reading(batch.bytes[written..], max_read_ahead)
  }

  if @has_output() {
    connection.send_while_reading(@take_outbox(), max_read_ahead)
  }
}
