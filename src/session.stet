// Accepts one bureau's batches and answers their employees. It alternates between reading what has
// arrived and answering one employee, so a new employer's batch joins in while the earlier ones are
// still in progress. When that's over, ending.stet takes the connection.
import cores
import server/listener { Connection, EndReason }
import ./backlog { Backlog, Turn }
import ./batch { Batch, Refusal }
import ./line_finder { LineFinder, max_line_size }
import ./reply { Accepted, Finished, Reply }
import ./time_limits

const max_lines_per_turn = 64  // Reading gives way to answering after this many.
const blank = ascii_set(" \t\r")

pub fn serve(edit connection: Connection) fails EndReason {
  // Nobody is started once a shutdown has been seen, and nobody is handed back before then.
  claim before Backlog.next(_) { last listener.is_draining returned false }
  claim before Backlog.hand_back(_) { last listener.is_draining returned true }
  claim never uses Backlog.next except [work]

  var backlog = Backlog(), finder = LineFinder()
  loop {
    read_batches(edit connection, edit finder, edit backlog) catch end {
      // However the input ended, what was accepted is still owed.
      while not backlog.is_empty() { work(edit connection, edit backlog) }
      connection.mark_idle()  // or the listener would reset it, and the last replies could be lost
      fail end
    }

    work(edit connection, edit backlog)
  }
}

// Accepts or refuses the batches that have arrived, while there's room for them. Employers only
// share effort once they're in the backlog, so reading has to run well ahead of answering.
fn read_batches(edit connection: Connection, edit finder: LineFinder, edit backlog: Backlog)
    fails EndReason {
  for _ in 0..max_lines_per_turn {
    arrived = next_line(edit connection, edit finder, backlog) catch :closed {
      if not connection.buffered().trim().is_empty() {
        send(edit connection, :refused(Refusal { reason: "a batch has to end with a newline" }))
      }

      fail EndReason.closed
    }

    line = arrived else return
    connection.evict_when_full = :never  // Making way for a newcomer could lose its replies.
    take_line(edit connection, edit backlog, line)
    if listener.is_draining() { return }  // The lists to resend shouldn't wait for more reading.
  }
}

// Waits for a line only if there's nothing else to do.
fn next_line(edit connection: Connection, edit finder: LineFinder, backlog: Backlog) -> List<u8>?
    fails EndReason {
  // A bureau that's still owed results has good reason to be silent.
  connection.idle_timeout = if backlog.is_empty() { time_limits.idle } else { forever }
  if backlog.is_empty() {
    connection.mark_idle()
    return finder.read_line(edit connection)
  }

  if not backlog.read_ahead.has_room() or not finder.has_line(edit connection) { return none }
  finder.read_line(edit connection)
}

// Skips, refuses or accepts a line.
fn take_line(edit connection: Connection, edit backlog: Backlog, line: [u8]) fails EndReason {
  if line.all(byte => blank.has(byte)) { return backlog.discard_line(line.size) }
  received = compute(() => batch.parse(line)) catch Refusal(refusal) {
    backlog.discard_line(line.size)
    return send(edit connection, :refused(refusal))
  }

  (employer, name) = (received.employer, received.name)
  send(edit connection, :accepted(Accepted {
    employer,
    batch: name,
    employees: received.employees.size,
    urgent: received.is_urgent,
  }))

  if received.employees.is_empty() {
    send(edit connection, :finished(Finished { employer, batch: name }))
  }

  backlog.add(received, line.size)
}

// Answers one employee. Once a shutdown has begun, it names all who are waiting instead, and that
// includes those of any batch that's read afterward.
fn work(edit connection: Connection, edit backlog: Backlog) fails EndReason {
  // Each employee has a check of their own, so an old one can't let a second be started.
  claim Backlog.next.calls.size <= 1
  claim before Backlog.next(_) { last listener.is_draining returned false }

  if not listener.is_draining() { return answer_next(edit connection, edit backlog) }
  name_unstarted(edit connection, edit backlog)
}

fn name_unstarted(edit connection: Connection, edit backlog: Backlog) fails EndReason {
  // Each list that the backlog hands back is sent once, unchanged.
  claim before send(_, message) {
    last Backlog.hand_back returned lists
      and message is :resend(named)
      and lists.get(send.calls.size) == named
  }

  claim if succeeds {
    send never failed and last Backlog.hand_back returned lists and send.calls.size == lists.size
  }

  for unstarted in take backlog.hand_back() { send(edit connection, :resend(unstarted)) }
}

fn answer_next(edit connection: Connection, edit backlog: Backlog) fails EndReason {
  // The employee whose turn it is gets one answer, and then `finished` if that ends the batch.
  claim Backlog.next.calls.size == 1
  claim before reply.for_employee(_, _, given) {
    last Backlog.next returned some(turn) and given == turn.employee
  }

  claim before send(_, message) {
    last Backlog.next returned some(turn)
      and if send.calls.size == 0 {
        message.answers(turn.employer, turn.batch, turn.employee.id)
          and message.follows_from(turn.employee)
      } else {
        turn.ends_batch
          and message is :finished(done)
          and (done.employer, done.batch) == (turn.employer, turn.batch)
      }
  }

  claim if succeeds and last Backlog.next returned some(turn) {
    send never failed and send.calls.size == if turn.ends_batch { 2 } else { 1 }
  }

  Turn { employer, batch: name, employee, ends_batch, .. } = backlog.next() else return
  answer = compute(() => reply.for_employee(employer, name, employee))
  prove answer.answers(employer, name, employee.id) and answer.follows_from(employee)
  send(edit connection, answer)
  if ends_batch {
    send(edit connection, :finished(Finished { employer, batch: name }))
  }
}

// Runs long work on another thread, so that other bureaus' connections carry on.
fn compute<R: Copy + Owned, E: Copy>(job: pure fn() -> R fails E) -> R fails E | EndReason {
  cores.compute(job) else fail EndReason.aborted  // The session was canceled.
}

// It keeps reading, because a bureau may finish writing a batch before it reads anything.
fn send(edit connection: Connection, take message: Reply) fails EndReason {
  // The claims above count a reply as sent if this succeeds, so it mustn't hide a failed write.
  claim if succeeds { Connection.send_while_reading returned _ }

  connection.send_while_reading(message.line(), max_line_size)
}
