// A bureau's side of a connection: sending, reading, and making sense of the replies.
import json
import net
import tasks
import server/scenarios { checkpoint, send_sigterm, wait, write_bytes }

// Sends text on the named connection, which stays open, and returns the lines that come back.
pub fn send(connection: Str, text: Str) -> List<Text> {
  write_bytes(connection, text, 1s).bytes().utf8_lossy().lines().map(line => Text(line))
}

// Opens a connection that reads nothing until it's passed to `read_to_end`.
pub fn start_sending(text: Str) -> net.Conn {
  socket = net.connect("127.0.0.1", 8090)
  socket.add(text)
  wait(1s)
  socket
}

pub fn read_text(socket: net.Conn) -> Text {
  var received = List<u8>()
  while socket.next() is some(bytes) { received.extend(bytes) }
  received.utf8_lossy()
}

// Fails unless the server closes the connection cleanly.
pub fn read_to_end(socket: net.Conn) -> List<Text> { read_text(socket).lines().map(summary) }

// Reads at most `step` bytes at a time, after a pause, until some text has come.
pub fn read_until(socket: net.Conn, text: Str, step: Size, pause: Duration = 0s) -> Text {
  var received = List<u8>()
  while not received.contains(text) {
    if pause > 0s { wait(pause) }
    expect Net.read(socket, edit received, step) is :ok(_)
  }

  received.utf8_lossy()
}

// What a bureau does once it has read to the end.
pub type Parting = hangs_up | stops_sending | stays

pub fn Parting.carry_out(self, socket: net.Conn) {
  match self {
    :hangs_up => Net.close(socket)
    :stops_sending => Net.shutdown(socket)
    :stays => {}
  }
}

// Shortens a reply to its type, its batch and its employees, as in "result jan ann". A position is
// written as "#1".
pub fn summary(line: Str) -> Text {
  reply = json.parse(line) catch _ { panic("a reply isn't JSON") }
  var words = ["type", "batch", "employee"].filter_map(
    name => reply.at(name).as_text().map(word => Text(word))
  )
  words.append(reply.at("employees").decode<List<Text>>() catch _ { [] })
  if reply.at("position").as_int() is some(position) { words.push("#{position}") }
  for position in (reply.at("positions").decode<List<Int>>() catch _ { [] }) {
    words.push("#{position}")
  }

  words.join(" ")
}

pub fn is_verdict(reply: Str) -> Bool {
  reply.starts_with("accepted") or reply.starts_with("refused")
}

// Lists a batch's employees as they're mentioned: those that were answered, and then those to
// resend.
pub fn accounted_for(replies: [Text], batch: Str) -> List<Text> {
  var mentioned = List<Text>()
  for reply in replies {
    words = reply.words().map(word => Text(word))
    if words is ["result" | "resend", name, ..] and name == batch { mentioned.extend(words[2..]) }
  }

  mentioned
}

// Sends SIGTERM, runs `meanwhile`, and returns what the socket receives after that.
pub fn read_through_shutdown(socket: net.Conn, meanwhile: fn()) -> List<Text> {
  since = checkpoint()
  (replies, _) = tasks.all(() => {
    _ = tasks.sleep(1s)
    meanwhile()
    read_to_end(socket)
  }, send_sigterm)

  expect since.exit_codes() == [0]
  replies
}

// This takes a second.
pub fn is_reset_by_sending(socket: net.Conn) -> Bool {
  _ = Net.write(socket, "\n")
  wait(1s)
  Net.write(socket, "\n") is not :sent
}

pub const closing_as_idle = `{"type":"closing","reason":"idle"}` + "\n"
