// Handles one connection: it reads each line, acts on it, and sends the reply.
import json
import net
import shared_state
import tasks
import server/listener
import ./rpc
import ./shape { Name }
import ./state { Shared }

const max_line_size = 1 << 20

pub const options: listener.Options = listener.Options {
  shutdown_timeout: 4s,
  files_per_connection: 0,
  memory_per_connection: 2 * max_line_size,
  limits: tasks.Limits { cpu: :per_slice(10s), memory: 256 * max_line_size },
}

pub fn handle_connection(edit connection: listener.Connection) {
  loop {
    connection.mark_idle()  // A shutdown doesn't wait for a connection that is between requests.
    line = connection.read_line(max_line_size)

    // A bad line closes the connection, since the client may be speaking some other protocol.
    input = rpc.parse(line) catch e { return connection.send(rpc.error_line(none, e)) }
    match input {
      :call(id, command) => if reply_to(id, command) is some(reply) { connection.send(reply) }
    }
  }
}

// Carries out a command, and returns the line to send back, if there is one.
fn reply_to(id: rpc.Id?, command: rpc.Command) -> Text? {
  match command {
    :define(name, source) => define(name, source) catch e { return rpc.error_line(try id, e) }
    :invalid(error) => return rpc.error_line(try id, error)
  }

  rpc.result_line(try id, json.object())
}

fn define(name: Name, source: Str) fails rpc.Error {
  definition = shape.parse(source) catch e {
    fail rpc.Error { kind: :invalid_definition, message: "{e}" }
  }

  shared_state.change(Shared, (state, _) => state.define(name, definition))
}

// The listener calls this whenever a connection ends, unless handle_connection returned normally.
pub fn send_goodbye(socket: net.Conn, reason: listener.EndReason) {
  error = match reason {
    :full => rpc.Error { kind: :full, message: "the server is full" }
    :draining => rpc.Error { kind: :shutting_down, message: "the server is shutting down" }
    :too_long => rpc.Error { kind: :not_a_request, message: "a line may have at most 1 MiB" }
    :idle | :stopped(_) | :closed | :aborted => return
  }

  _ = Net.write(socket, rpc.error_line(none, error))
}
