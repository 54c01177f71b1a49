// Ends a connection. The client is sent what's waiting for it, and then any error.
import net
import shared_state
import server/listener { EndReason }
import ./commands
import ./lines
import ./rpc
import ./socket_writer { SocketWriter }
import ./state { ClientNumber, Shared }

// Why there are no more lines to act on.
pub type Ending =
  | finished  // The client has stopped sending, and its comparisons have ended.
  | bad_line(rpc.Error)
  | interrupted(EndReason)

pub fn close(edit connection: listener.Connection, edit writer: SocketWriter, ending: Ending) {
  // A client that can't be told why isn't sent its output either.
  if ending is :interrupted(reason) and error_for(reason) is none { fail reason }

  writer.flush(edit connection)
  match ending {
    :finished => {}
    :bad_line(error) => connection.send(rpc.goodbye_line(error))
    :interrupted(reason) => {
      // The listener then calls `send_goodbye`. Without this, it would reset the connection.
      connection.mark_idle()
      fail reason
    }
  }
}

// The listener calls this whenever a connection ends, unless its handler returned normally.
pub fn send_goodbye(socket: net.Conn, reason: EndReason) {
  if error_for(reason) is some(error) { _ = Net.write(socket, rpc.goodbye_line(error)) }
}

fn error_for(reason: EndReason) -> rpc.Error? {
  match reason {
    :full => rpc.Error { kind: :full, message: "the server is full" }
    :draining => rpc.shutting_down()
    :too_long => lines.too_long()
    :idle | :stopped(_) | :closed | :aborted => none
  }
}

// A client that has closed its sending side may still be reading, as in `nc < calls`. So this waits
// for its comparisons, even if its last line was cut short.
pub fn finish_input(edit connection: listener.Connection, edit writer: SocketWriter) -> Ending {
  ending = act_on_last_line(connection, writer.client)
  wait_for_comparisons(edit connection, edit writer)
  ending
}

// The last line needn't end in a newline.
fn act_on_last_line(connection: listener.Connection, client: ClientNumber) -> Ending {
  // The listener may have allowed one byte more.
  if connection.buffered_size() > lines.max_size { return :bad_line(lines.too_long()) }
  input = rpc.parse(connection.buffered()) catch e { return :bad_line(e) }
  commands.act_on(client, input)
  :finished
}

fn wait_for_comparisons(edit connection: listener.Connection, edit writer: SocketWriter) {
  client = writer.client
  loop {
    shared_state.change(Shared, (state, tx) => state.decline_all(edit tx, client))
    if not shared_state.read(Shared, state => state.has_comparisons(client)) { return }
    writer.flush(edit connection)

    // A shutdown doesn't end this wait, so it has to be short.
    _ = connection.wait_for(state.outbox_changed(client), 250ms, () => writer.has_output())
    if listener.is_draining() { fail EndReason.draining }
  }
}
