// backpay --listen HOST:PORT
//
// Recalculates past weeks' pay for a payroll bureau. README.md describes the protocol.

import cli
import net
import tasks
import server/listener
import ./session

data Options is cli.Cli {
  listen: net.Address,  // where bureaus connect
}

// The exit code is 2 for a bad option, and 1 for any other failure.
fn main() {
  Options { listen: address } = cli.read<Options>("backpay")
  has_listened = listener.serve(
    address.host,
    address.port,
    session.options,
    port => Console.line("listening on {address.line_with_port(port)}"),
    connection => session.serve(edit connection),
    session.send_goodbye,
    background: session.time_shutdown,
  )
  if not has_listened { tasks.quit(1) }
}
