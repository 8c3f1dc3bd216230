// Each line is accepted, refused or skipped, and the server reads on.
import server/scenarios { checkpoint, write_bytes }
import ../main { with_server }
import ./bureau { is_verdict, read_text, read_to_end, read_until, send, start_sending, summary }
import ./samples { BadId, batch_line, bolt, copies, replies_to_copies, staff, underpaid }

with scenarios

type Blank = space | tab | carriage_return
type Protocol = http | tls | stun

type Line =
  | batch
  | blank(List<Blank>)
  | noise(List<u8>)
  | control_byte(u8)
  | cut_short(u8)
  | not_utf8(u8)
  | bad_employer(BadId)
  | other_protocol(Protocol)

// It has no newline, and if it's a batch, it has that name and one employee.
fn Line.bytes(self, name: Str) -> List<u8> {
  whole = staff("acme", name, 1).trim_end().bytes
  match self {
    :batch => copy whole
    :blank(blanks) => blanks.map(blank => " \t\r".bytes[Int(blank)])
    :noise(bytes) => bytes.filter(byte => byte != '\n') + ['!']
    :control_byte(byte) => [[u8(0), 11, 12, 0x85, 0xA0][byte % 5]]
    :cut_short(size) => copy whole[..1 + size % (whole.size - 1)]
    :not_utf8(at) => concat([whole[..at % whole.size], [0xE9], whole[at % whole.size..]])
    :bad_employer(employer) => whole.replace(`"acme"`, employer.json())
    :other_protocol(:http) => copy "GET / HTTP/1.1\r".bytes
    :other_protocol(:tls) => [0x16, 3, 1, 2, 0, 1, 0, 1, 0xFC, 3, 3]
    :other_protocol(:stun) => [0, 1, 0, 0, 0x21, 0x12, 0xA4, 0x42]
  }
}

test "a batch is accepted once its whole line has arrived" {
  with_server(() => {
    line = batch_line("acme", "jan", [])
    expect send("bureau", line[..10]).is_empty()
    expect send("bureau", line[10..]) == [
      `{"type":"accepted","employer":"acme","batch":"jan","employees":0}`,
      `{"type":"finished","employer":"acme","batch":"jan"}`,
    ]
  })
}

test "blank lines are skipped" {
  with_server(() => {
    acme = batch_line("acme", "jan", [underpaid("ann")])
    expect send("bureau", acme + "\n \r\n" + bolt()).map(summary) == [
      "accepted jan",
      "accepted feb",
      "result jan ann",
      "finished jan",
      "result feb bob",
      "finished feb",
    ]
  })
}

test "a line that isn't a batch is refused, and the next one is read" {
  with_server(() => {
    expect send("bureau", "\{}\n" + batch_line("acme", "jan", [])) == [
      `{"type":"refused","reason":"\"employer\": is needed"}`,
      `{"type":"accepted","employer":"acme","batch":"jan","employees":0}`,
      `{"type":"finished","employer":"acme","batch":"jan"}`,
    ]
  })
}

test "each line that isn't a batch is refused, and the connection stays open" {
  acme = batch_line("acme", "jan", [underpaid("ann")])
  lines = concat([
    acme.replace("acme", ""),
    `{"employer":"acme","batch":"jan","employees":null}` + "\n",
    acme[..60] + "\n",
    acme.bytes.replace("ann", [0xE9]),
    bolt(),
  ])
  with_server(() => {
    reply = write_bytes("bureau", lines, 1s)
    expect reply.bytes().utf8_lossy().lines().map(summary)
      == List.filled(4, Text("refused")) + ["accepted feb", "result feb bob", "finished feb"]
    expect not reply.is_closed()
    expect send("bureau", bolt()).size == 3
  })
}

test "what's sent before and after a bad line is answered" {
  with_server(() => {
    socket = start_sending(staff("acme", "jan", 3) + "hello\n" + staff("acme", "feb", 1))
    Net.shutdown(socket)
    expect read_to_end(socket) == [
      "accepted jan", "refused", "accepted feb", "result jan 0", "result jan 1", "result jan 2",
      "finished jan", "result feb 0", "finished feb",
    ]
  })
}

test "a first line in some other protocol is refused like any other" {
  line = Line.other_protocol(each(Protocol.all)).bytes("")
  with_server(() => {
    reply = write_bytes("bureau", concat([line, "\n", bolt()]), 1s)
    expect reply.bytes().utf8_lossy().lines().map(summary)
      == ["refused", "accepted feb", "result feb bob", "finished feb"]
  })
}

test "a batch with too many records is refused, and the next one is read" {
  with_server(() => {
    too_many = batch_line("acme", "jan", List.filled(250_001, "0"))
    expect send("bureau", too_many + batch_line("acme", "feb", [])) == [
      `{"type":"refused","employer":"acme","batch":"jan","reason":"a batch may have at most 250000 records"}`,
      `{"type":"accepted","employer":"acme","batch":"feb","employees":0}`,
      `{"type":"finished","employer":"acme","batch":"feb"}`,
    ]
  })
}

test "a last line without a newline is refused, and not just dropped" {
  with_server(() => {
    socket = start_sending(staff("acme", "jan", 1) + staff("acme", "feb", 1).trim_end())
    Net.shutdown(socket)
    expect read_to_end(socket) == ["accepted jan", "result jan 0", "finished jan", "refused"]
  })
}

test "an unfinished line at the size limit holds up no answer, and is judged as it would be alone" {
  (extra, is_too_long) = each(("", false), ("\r", false), (" ", true), ("\r ", true))
  with_server(() => {
    socket = start_sending(copies("month", 600) + bolt().trim_end().pad_start(16 << 20) + extra)
    since = checkpoint()
    month = read_until(socket, `"finished"`, 64 << 10)
    expect checkpoint().at - since.at < 100
    socket.add("\n")
    Net.shutdown(socket)
    replies = (month + read_text(socket)).lines().map(summary)
    expect replies
      == replies_to_copies("month", 600)
        + if is_too_long { ["closing"] } else { ["accepted feb", "result feb bob", "finished feb"] }
  })
}

test "whatever lines come first, every batch is answered, and every other line is refused or blank" (
  lines: List<Line>,
) {
  var sent = List<u8>(), verdicts = List<Text>(), answers = List<Text>()
  for number, line in lines + [Line.batch] {
    sent.extend(line.bytes("b{number}") + ['\n'])
    match line {
      :batch => {
        verdicts.push("accepted b{number}")
        answers.append(["result b{number} 0", "finished b{number}"])
      }
      :blank(_) => {}
      else => verdicts.push("refused")
    }
  }

  with_server(() => {
    reply = write_bytes("bureau", sent, 1s)
    replies = reply.bytes().utf8_lossy().lines().map(summary)
    expect replies.filter(each => is_verdict(each)) == verdicts
    expect replies.filter(each => not is_verdict(each)) == answers
    expect not reply.is_closed()
  })
}
