// Waits for a client's next line, and keeps its output moving meanwhile.
import shared_state
import server/listener { EndReason }
import ./rpc
import ./socket_writer { SocketWriter }
import ./state { Shared }

pub const max_size = 1 << 20

// How long a client may be silent between lines, and partway through one.
pub const idle_timeout = 10m
pub const partial_line_timeout = 60s

pub fn too_long() -> rpc.Error {
  rpc.Error { kind: :not_a_request, message: "a line may have at most 1 MiB" }
}

// This never waits only for the client to read, since the client may be waiting to write.
pub fn next(edit connection: listener.Connection, edit writer: SocketWriter) -> List<u8> {
  // Blanks with no newline aren't a call that has stalled. So if the line is still blank when its
  // time is up, the rest of it has only the idle timeout.
  var began_with_blanks = false
  loop {
    connection.read_timeout = if began_with_blanks { none } else { partial_line_timeout }

    // Lines that arrived together get their replies in one write.
    if has_line(connection) { return connection.read_line(max_size) }
    writer.send_some()
    if writer.is_blocked() {
      wait_for_room_or_input(edit connection, writer)
      continue
    }

    found = wait_for_line_or_output(edit connection, writer) catch :idle {
      if began_with_blanks or not has_only_blanks(connection) { fail EndReason.idle }
      began_with_blanks = true
      none
    }

    if take found is some(line) { return line }
  }
}

// Whether `read_line` would return or fail without waiting.
fn has_line(connection: listener.Connection) -> Bool {
  // Until the newline comes, the listener allows one byte more, in case it's a carriage return.
  connection.buffered().has('\n') or connection.buffered_size() > max_size + 1
}

fn has_only_blanks(connection: listener.Connection) -> Bool {
  connection.buffered_size() > 0 and rpc.is_blank(connection.buffered())
}

// No read waits while the writer is blocked, so its timeout is the only one that applies.
fn wait_for_room_or_input(edit connection: listener.Connection, writer: SocketWriter) {
  writer.wait_for_room_or([connection.socket])
  if Net.peek(connection.socket) is not :quiet {
    connection.fill_buffer()
  } else if listener.is_draining() {
    fail EndReason.draining
  }
}

// Returns none if there's something to send before a line has arrived.
fn wait_for_line_or_output(
  edit connection: listener.Connection,
  writer: SocketWriter,
) -> List<u8>? {
  // A client that's waiting for results isn't idle.
  is_waiting = shared_state.read(Shared, state => state.has_comparisons(writer.client))
  connection.idle_timeout = if is_waiting { forever } else { idle_timeout }
  connection.mark_idle()  // A shutdown doesn't wait for a connection that is between requests.
  connection.read_line_or(max_size, state.outbox_changed(writer.client), () => writer.has_output())
}
