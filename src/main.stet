// backpay --listen HOST:PORT
//
// Recalculates past weeks' pay for a payroll bureau. README.md describes the protocol.

import cli
import net
import tasks
import server/listener
import ./ending
import ./session
import ./time_limits

data Options is cli.Cli {
  listen: net.Address,  // where bureaus connect
}

const listener_options = listener.Options {
  idle_timeout: time_limits.idle,
  write_timeout: time_limits.reading,
  shutdown_timeout: time_limits.shutdown,
  // Otherwise a stray first line that looked like HTTP, TLS or STUN would end the connection. So a
  // web page can send batches, but it can't read the replies, and nothing is kept for it to change.
  http: true,
  files_per_connection: 0,
  memory_per_connection: 256 << 20,
  limits: tasks.Limits { cpu: :per_slice(10s), memory: 1 << 30 },
}

// The exit code is 2 for a bad option, and 1 for any other failure.
fn main() {
  Options { listen: address } = cli.read<Options>("backpay")
  has_listened = listener.serve(
    address.host,
    address.port,
    listener_options,
    port => Console.line("listening on {address.line_with_port(port)}"),
    connection => session.serve(edit connection),
    ending.end_connection,
    background: ending.time_shutdown,
  )
  if not has_listened { tasks.quit(1) }
}
