// Ends a connection whose session is over, without losing the replies that are still on their way.
//
// Closing the socket too soon can lose them in two ways. Anything that the bureau sends afterward
// resets the connection, and the system only goes on delivering for a few minutes. The listener's
// own wait is too short for a slow bureau, and a shutdown cuts it shorter, so the waits are here.
import net
import tasks
import server/listener { EndReason }
import ./reply { CloseReason, Closing, Reply }
import ./time_limits

const shutdown_is_over = tasks.Notify.new()

// The listener calls this when a session has failed, or if it has no room for the connection.
pub fn end_connection(socket: net.Conn, end: EndReason) {
  claim if end is :stopped(_) | :aborted { Net.write never called }

  match end {
    :draining => see_off(socket, :shutdown)
    :idle => see_off(socket, :idle)
    :too_long => see_off(socket, :too_long)
    :full if is_turned_away(socket) => _ = Net.write(socket, closing_line(:full))
    :full => see_off(socket, :full)

    // The bureau has closed its sending side, so it needs no `closing`, and can't cause a reset.
    :closed => tasks.uncanceled(forever, () => {
      Net.shutdown(socket)
      wait_for_delivery(socket)
    })
    :stopped(_) | :aborted => {}  // A line may be half sent, so nothing can follow it.
  }
}

// A bureau that was never sent anything has no replies to lose, and keeping it would take room from
// a server that's already full. At a shutdown nobody needs the room, so it's kept like any other.
fn is_turned_away(socket: net.Conn) -> Bool {
  Net.bytes_written(socket) == 0 and not listener.is_draining()
}

fn closing_line(reason: CloseReason) -> Text { Reply.closing(Closing { reason }).line() }

// Sends `closing`, and keeps the connection until the bureau has left or its time is up.
fn see_off(socket: net.Conn, reason: CloseReason) {
  until_shutdown_is_over(() => {
    write_while_discarding(socket, closing_line(reason))
    Net.shutdown(socket)
    tasks.limit_waits(time_limits.hanging_up, () => {
      discard_input(socket)
      wait_for_delivery(socket)
    })
  })

  Net.close(socket)
}

// A bureau may finish writing a batch before it reads anything, so its input mustn't back up.
fn write_while_discarding(socket: net.Conn, line: Str) {
  _ = tasks.cancel_when(
    () => tasks.idle_write_timeout(time_limits.reading, () => Net.write(socket, line)),
    () => {
      discard_input(socket)
      _ = tasks.sleep(forever)  // Returning would cancel the write, which it may yet read.
    },
  )
}

// Returns once the bureau has hung up or closed its sending side.
fn discard_input(socket: net.Conn) {
  var input = List<u8>()
  while Net.read(socket, edit input, 64 << 10) is :ok(_) { input.clear() }
}

// Returns once a bureau that has stopped sending has received everything, or has hung up or stopped
// reading. A shutdown doesn't wait for this, and leaves the rest of the delivery to the system.
fn wait_for_delivery(socket: net.Conn) {
  var left = Net.unacked_bytes(socket), last_read = Clock.monotonic(), pause = 1ms
  while left > 0 and Clock.monotonic() - last_read < time_limits.reading {
    if listener.is_draining() or Net.peek(socket) is :broken { return }
    if tasks.sleep(pause) is not :woke { return }
    pause = min(pause * 2, 250ms)
    before = replace(edit left, Net.unacked_bytes(socket))
    if left < before { last_read = Clock.monotonic() }
  }
}

// Runs `work` out of reach of the listener's deadlines, so that only `time_shutdown` can cancel it.
fn until_shutdown_is_over(work: fn()) {
  tasks.uncanceled(forever, () => tasks.cancel_on_wake(shutdown_is_over, work))
}

// Ends every `see_off` just before a shutdown's time is up. It runs in the listener's background,
// and is canceled once no connection is left.
pub fn time_shutdown() {
  _ = Signal.wait_for_term()
  _ = tasks.sleep(time_limits.shutdown - 300ms)

  // A wake only reaches those who are already waiting, so it's repeated for any session that ends
  // after the first one.
  while tasks.sleep(100ms) is :woke { shutdown_is_over.wake_all() }
}
