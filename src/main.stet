// version-checker --listen HOST:PORT
//
// Compares versions of typed messages, over JSON-RPC on TCP. README.md describes the protocol.

import cli
import net
import tasks
import server/listener
import ./closing
import ./state { Shared }
import ./talk
import ./worker

data Options is cli.Cli {
  listen: net.Address,  // where clients connect
}

// The exit code is 2 for a bad option, and 1 for any other failure.
fn main() {
  Options { listen: address } = cli.read<Options>("version-checker")
  with Shared = state.new() {
    has_listened = listener.serve(
      address.host,
      address.port,
      talk.options,
      port => Console.line("listening on {address.line_with_port(port)}"),
      connection => talk.handle_connection(edit connection),
      closing.send_goodbye,
      background: worker.run_in_background,
    )
    if not has_listened { tasks.quit(1) }
  }
}
