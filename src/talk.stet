// Handles one connection: it reads each line, acts on it, and sends the reply.
import net
import shared_state
import tasks
import server/listener
import ./commands
import ./lines
import ./rpc
import ./socket_writer { SocketWriter }
import ./state { ClientNumber, Shared }

pub const options: listener.Options = listener.Options {
  shutdown_timeout: 4s,
  idle_timeout: lines.idle_timeout,
  read_timeout: lines.partial_line_timeout,
  write_timeout: socket_writer.stall_timeout,
  // An HTTP request gets its error like any other bad line. That closes the connection, so nothing
  // that a web page posts is acted on.
  http: true,
  files_per_connection: 0,
  memory_per_connection: 2 * lines.max_size,
  // With the longest labels in each `at`, a reply has 180 MB, and four may be sent together.
  limits: tasks.Limits { cpu: :per_slice(10s), memory: 2 << 30 },
}

// However the connection ends, even in a panic, this is dropped, and that runs the cleanup.
unique type Session { client: ClientNumber } cleanup disconnect(client)

fn disconnect(client: ClientNumber) {
  shared_state.change(Shared, (state, tx) => state.disconnect(edit tx, client))
}

pub fn handle_connection(edit connection: listener.Connection) {
  session = Session { client: shared_state.change(Shared, (state, _) => state.connect()) }
  var writer = SocketWriter(session.client, connection.socket)
  read_lines(edit connection, edit writer) catch reason {
    match reason {
      :closed => finish_input(edit connection, edit writer)
      :too_long | :draining | :full => {
        // `send_goodbye` comes next, and its error has to follow the output.
        writer.flush(edit connection)
        connection.mark_idle()
        fail reason
      }
      :idle | :stopped(_) | :aborted => fail reason
    }
  }
}

// Unless its calls are paused, this never waits for the client to read, since the client may be
// waiting to write.
fn read_lines(edit connection: listener.Connection, edit writer: SocketWriter) {
  loop {
    line = lines.next(edit connection, edit writer)

    // A bad line closes the connection, since the client may be speaking some other protocol.
    input = rpc.parse(line) catch e {
      writer.flush(edit connection)
      return connection.send(rpc.goodbye_line(e))
    }

    if input is not :nothing { writer.restart_timeout() }
    if input is :call(some(_), _) { wait_while_calls_are_paused(edit writer) }
    commands.act_on(writer.client, input)
  }
}

// Only a call with an id can add to the output without end, so no other line waits for this.
fn wait_while_calls_are_paused(edit writer: SocketWriter) {
  while shared_state.read(Shared, state => state.are_calls_paused(writer.client)) {
    writer.wait_for_room_or([])
    writer.send_some()
  }
}

// The last line needn't end in a newline. If it's cut short, the error follows the results.
fn finish_input(edit connection: listener.Connection, edit writer: SocketWriter) {
  var goodbye = ""
  act_on_last_line(connection, writer.client) catch e { goodbye = rpc.goodbye_line(e) }
  send_last_results(edit connection, edit writer)
  connection.send(goodbye)
}

fn act_on_last_line(connection: listener.Connection, client: ClientNumber) {
  // The listener may have allowed one byte more.
  if connection.buffered_size() > lines.max_size { fail lines.too_long() }
  commands.act_on(client, rpc.parse(connection.buffered()))
}

// A client that has closed its sending side may still be reading, as in `nc < calls`.
fn send_last_results(edit connection: listener.Connection, edit writer: SocketWriter) {
  client = writer.client
  loop {
    shared_state.change(Shared, (state, tx) => state.decline_all(edit tx, client))
    if not has_comparisons(client) { return writer.flush(edit connection) }
    writer.flush(edit connection)

    // A shutdown doesn't end this wait, so it has to be short.
    _ = connection.wait_for(state.outbox_changed(client), 250ms, () => writer.has_output())
    if listener.is_draining() { fail listener.EndReason.draining }
  }
}

fn has_comparisons(client: ClientNumber) -> Bool {
  shared_state.read(Shared, state => state.has_comparisons(client))
}

// The listener calls this whenever a connection ends, unless handle_connection returned normally.
pub fn send_goodbye(socket: net.Conn, reason: listener.EndReason) {
  error = match reason {
    :full => rpc.Error { kind: :full, message: "the server is full" }
    :draining => rpc.shutting_down()
    :too_long => lines.too_long()
    :idle | :stopped(_) | :closed | :aborted => return
  }

  _ = Net.write(socket, rpc.goodbye_line(error))
}
