// Serves one bureau's connection.
import net
import tasks
import server/listener
import ./batch { BadIds, NotABatch }
import ./reply { Accepted, CloseReason, Closing, Finished, Refused, Reply }

const max_line_size = 16 << 20

pub const options: listener.Options = listener.Options {
  shutdown_timeout: 20s,
  files_per_connection: 0,
  limits: tasks.Limits { cpu: :per_slice(10s), memory: 32 * max_line_size },
}

pub fn serve(edit connection: listener.Connection) {
  loop {
    connection.mark_idle()
    line = connection.read_line(max_line_size)

    received = batch.parse(line) catch e {
      match e {
        // The client may be speaking some other protocol, so read no more.
        NotABatch(bad) =>
          return connection.send(Reply.refused(Refused { reason: bad.reason }).line())
        BadIds(bad) => {
          refused = Refused { employer: bad.employer, batch: bad.batch, reason: bad.reason }
          connection.send(Reply.refused(refused).line())
          continue
        }
      }
    }

    accepted = Accepted {
      employer: received.employer,
      batch: received.name,
      employees: received.employees.size,
    }

    connection.send(Reply.accepted(accepted).line())
    for employee in received.employees {
      connection.send(reply.for_employee(received.employer, received.name, employee).line())
    }

    connection.send(
      Reply.finished(Finished { employer: received.employer, batch: received.name }).line()
    )
  }
}

// The listener calls this whenever a connection ends, unless `serve` returned normally.
pub fn send_goodbye(socket: net.Conn, end: listener.EndReason) {
  reason: CloseReason = match end {
    :draining => :shutdown
    :full => :full
    :idle => :idle
    :too_long => :too_long
    :stopped(_) | :closed | :aborted => return  // Nobody is listening, or a line may be half sent.
  }

  _ = Net.write(socket, Reply.closing(Closing { reason }).line())
}
