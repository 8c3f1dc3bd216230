// Finds the lines in a connection's input, and can tell without waiting whether one has arrived.
import tasks
import server/listener { Connection, EndReason }

pub const max_line_size = 16 << 20

// The connection's own `read_line_or` searches an unfinished line from its start on every call,
// which can cost far more than the employee who is answered in between.
pub type LineFinder { searched: Size }  // This much of the buffered input has no newline.

pub fn LineFinder.new() -> LineFinder { LineFinder { searched: 0 } }

// Returns whether a line can now be read without waiting.
pub fn LineFinder.has_line(edit self, edit connection: Connection) -> Bool fails EndReason {
  while connection.buffered()[@searched..].find('\n') is none {
    @searched = connection.buffered_size()
    if @searched >= max_line_size + "\r\n".size { return true }  // Reading it fails at once.
    if not buffer_arrived_input(edit connection) { return false }
  }

  true
}

pub fn LineFinder.read_line(edit self, edit connection: Connection) -> List<u8> fails EndReason {
  @searched = 0
  connection.read_line(max_line_size)
}

const never_woken = tasks.Notify.new()

// Buffers input that has already arrived, and returns whether there was any. A connection has no
// call for just that, so this waits for input or for a condition that's already true. The Notify
// would only say when to test the condition again, so nothing needs to wake it.
fn buffer_arrived_input(edit connection: Connection) -> Bool fails EndReason {
  connection.wait_for_more_input_or(never_woken, forever, () => true) is :input
}
