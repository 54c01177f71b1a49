// Runs one connection: it acts on each of the client's lines, and then closes it.
import shared_state
import tasks
import server/listener
import ./closing { Ending }
import ./commands
import ./lines
import ./rpc
import ./socket_writer { SocketWriter }
import ./state { ClientNumber, Shared }

pub const options: listener.Options = listener.Options {
  shutdown_timeout: 4s,
  idle_timeout: lines.idle_timeout,
  read_timeout: lines.partial_line_timeout,
  write_timeout: socket_writer.stall_timeout,
  // An HTTP request gets its error like any other bad line. That closes the connection, so nothing
  // that a web page posts is acted on.
  http: true,
  files_per_connection: 0,
  memory_per_connection: 2 * lines.max_size,
  // With the longest labels in each `at`, a reply has 180 MB, and four may be sent together.
  limits: tasks.Limits { cpu: :per_slice(10s), memory: 2 << 30 },
}

// However the connection ends, even in a panic, this is dropped, and that runs the cleanup.
unique type Session { client: ClientNumber } cleanup disconnect(client)

fn disconnect(client: ClientNumber) {
  shared_state.change(Shared, (state, tx) => state.disconnect(edit tx, client))
}

pub fn handle_connection(edit connection: listener.Connection) {
  session = Session { client: shared_state.change(Shared, (state, _) => state.connect()) }
  var writer = SocketWriter(session.client, connection.socket)
  ending = act_on_lines(edit connection, edit writer) catch reason {
    if reason is :closed {
      closing.finish_input(edit connection, edit writer)
    } else {
      :interrupted(reason)
    }
  }

  closing.close(edit connection, edit writer, ending)
}

// Unless its calls are paused, this never waits for the client to read, since the client may be
// waiting to write.
fn act_on_lines(edit connection: listener.Connection, edit writer: SocketWriter) -> Ending {
  loop {
    line = lines.next(edit connection, edit writer)

    // A bad line closes the connection, since the client may be speaking some other protocol.
    input = rpc.parse(line) catch e { return :bad_line(e) }
    if input is not :nothing { writer.restart_timeout() }
    if input is :call(some(_), _) { wait_while_calls_are_paused(edit writer) }
    commands.act_on(writer.client, input)
  }
}

// Only a call with an id can add to the output without end, so no other line waits for this.
fn wait_while_calls_are_paused(edit writer: SocketWriter) {
  while shared_state.read(Shared, state => state.are_calls_paused(writer.client)) {
    writer.wait_for_room_or([])
    writer.send_some()
  }
}
