// A bureau that is slow to send or to read gets every reply, within the time limits.
import net
import tasks
import server/scenarios { wait }
import ../main { with_server }
import ./bureau {
  accounted_for, closing_as_idle, is_reset_by_sending, read_text, read_to_end, read_until, send,
  start_sending, summary,
}
import ./samples {
  Sequel, batch_line, bolt, copies, ids, only_ann, replies_to_copies, staff, urgent,
}

with scenarios

// Takes minutes over a few hundred results, and stops at the line that finishes a batch.
fn read_slowly(socket: net.Conn) -> List<Text> {
  read_until(socket, `"finished"`, 32 << 10, pause: 20s).lines().map(summary)
}

// Reads about `per_second` of the results for `copies` each second.
fn read_steadily(socket: net.Conn, per_second: Int, seconds: Int) -> Text {
  var received = List<u8>()
  for _ in 0..seconds {
    _ = tasks.sleep(1s)
    expect Net.read(socket, edit received, 256 * per_second) is :ok(_) | :closed
  }

  received.utf8_lossy()
}

type StaffSize = Int where 0 <= it <= 150
type Seconds = Int where 0 <= it <= 9

// A bureau pauses, and then sends a batch, or a bad line if there's no size.
data Move { pause: Seconds, staff_size: StaffSize? }

type ReadSize = Int where 1 <= it <= 40_000
type MonthSize = Int where 0 <= it <= 600  // About 250 results fit in the connection.
type Act = reads(ReadSize) | sends_a_batch | sends_a_space | sends_a_bad_line

// Six of these take just under 10 minutes at most.
data Dawdle { pause: Int where 0 <= it <= 99, act: Act }

test "a silent bureau is told why it's disconnected" {
  with_server(() => {
    _ = send("bureau", batch_line("acme", "jan", []))
    wait(61s)
    expect send("bureau", "") == [`{"type":"closing","reason":"idle"}`]
  })
}

test "a bureau that's waiting for its results doesn't count as silent" {
  with_server(() => {
    socket = start_sending(staff("acme", "jan", 1200))
    expect read_slowly(socket).size == 1202
    socket.add(staff("acme", "feb", 1))
    Net.shutdown(socket)
    expect read_to_end(socket) == ["accepted feb", "result feb 0", "finished feb"]
  })
}

test "a line that stalls doesn't cost the bureau what was accepted before it" {
  with_server(() => {
    socket = start_sending(staff("acme", "jan", 1200) + `{"employer":`)
    expect accounted_for(read_slowly(socket), "jan") == ids(1200)
    expect read_to_end(socket) == ["closing"]
  })
}

test "a bureau has a minute to finish a line once its last result has been written" {
  with_server(() => {
    socket = start_sending(staff("acme", "jan", 1200) + bolt()[..50])
    expect read_slowly(socket).size == 1202
    wait(15s)
    socket.add(bolt()[50..])
    Net.shutdown(socket)
    expect read_to_end(socket) == ["accepted feb", "result feb bob", "finished feb"]
  })
}

test "a bureau may finish writing before it reads anything" {
  with_server(() => {
    socket = start_sending(staff("acme", "jan", 600))
    socket.add(staff("acme", "feb", 1).pad_start(1 << 20))
    Net.shutdown(socket)
    replies = read_to_end(socket)
    expect accounted_for(replies, "jan") == ids(600) and accounted_for(replies, "feb") == ids(1)
  })
}

// The replies all fit in the connection, so the server has finished writing long before the bureau
// learns that it should stop sending.
test "a bureau that sends again before it has seen a bad line's reply still gets the others" {
  line = if each(true, false) { "hello" } else { " ".repeat((16 << 20) + 1) }
  with_server(() => {
    socket = start_sending(staff("acme", "jan", 100) + line + "\n")
    wait(55s)
    socket.add(staff("cafe", "late", 1))
    wait(1s)
    expect accounted_for(read_to_end(socket), "jan") == ids(100)
  })
}

test "whatever a bureau sends before it reads, each accepted employee is answered once" (
  drawn: List<Move>,
) {
  moves = drawn.first_items(6)  // These take under a minute, so no time limit comes into it.
  with_server(() => {
    socket = start_sending("")
    for number, move in moves {
      wait(Duration.from_seconds(move.pause))
      socket.add(move.staff_size.map(size => staff("e{number}", "b{number}", size)) else "hello\n")
    }

    wait(1s)
    Net.shutdown(socket)
    replies = read_to_end(socket)
    for number, move in moves {
      expect accounted_for(replies, "b{number}") == ids(move.staff_size else 0)
      expect replies.has("finished b{number}") == (move.staff_size is not none)
    }
  })
}

// The results for 240 fit in the connection, so it's idle by the time that the leaver is sent.
test "a slow bureau that sends a leaver after a minute still gets all of its results" {
  (count, per_second, is_idle) = each((240, 2, true), (1000, 4, false))
  with_server(() => {
    socket = start_sending(copies("month", count))
    var text = read_steadily(socket, per_second, 65)
    socket.add(urgent(only_ann("leaver")))
    text += read_steadily(socket, per_second, count / per_second) + read_text(socket)

    replies = text.lines().map(summary)
    expect replies.filter(reply => not reply.contains("leaver"))
      == replies_to_copies("month", count) + ["closing"]
    expect replies.count(reply => reply.contains("leaver")) == if is_idle { 0 } else { 3 }
    expect text.ends_with(closing_as_idle)
  })
}

// A real connection only shows reading in large steps, so to the server, a bureau that reads 5
// results a second is one that pauses for minutes. slow/patience.py has that case.
test "a bureau that isn't seen to read for three minutes still gets all of its results" {
  with_server(() => {
    socket = start_sending(copies("month", 8000))
    var text = read_steadily(socket, 5, 180)
    wait(3m)
    text += read_text(socket)
    expect text.lines().map(summary) == replies_to_copies("month", 8000) + ["closing"]
  })
}

test "however a bureau dawdles for 10 minutes, and whatever it sends, it gets every reply" (
  count: MonthSize,
  sequel: Sequel,
  dawdles: List<Dawdle>,
) {
  set_time_limit(120s)
  with_server(() => {
    socket = start_sending(copies("month", count) + sequel.text())
    var received = List<u8>()
    for dawdle in dawdles.first_items(6) {
      wait(Duration.from_seconds(dawdle.pause))
      match dawdle.act {
        :reads(bytes) => expect Net.read(socket, edit received, bytes) is :ok(_) | :closed
        :sends_a_batch => socket.add(urgent(only_ann("leaver")))
        :sends_a_space => socket.add(" ")
        :sends_a_bad_line => socket.add("hello\n")
      }
    }

    replies = (received.utf8_lossy() + read_text(socket)).lines().map(summary)
    expect replies.filter(reply => reply.contains("month")) == replies_to_copies("month", count)
    expect accounted_for(replies, "leaver").size
      == replies.count(reply => reply == "accepted leaver")
    expect replies.last() == "closing"
  })
}

// The size of the empty batches' names decides which kind of reply is left half sent.
test "a bureau that reads nothing for 10 minutes is reset, so nothing follows a broken line" {
  empty = batch_line("cafe", "x".repeat(each(1, 50, 100, 150, 200)), [])
  text = staff("acme", "big", 300) + empty.repeat(200)
  with_server(() => {
    (slow, stalled) = (start_sending(text), start_sending(text))
    Net.shutdown(slow)
    wait(595s)
    expect accounted_for(read_to_end(slow), "big") == ids(300)
    wait(10s)
    expect stalled.next() fails _
  })
}

test "a bureau that never hangs up is let go 10 minutes after its closing, even if it keeps sending" {
  (sequel, is_sending) = (each(Sequel.all), each(false, true))
  with_server(() => {
    socket = start_sending(bolt() + sequel.text())
    expect read_to_end(socket).last() == "closing"
    for _ in 0..17 {
      wait(35s)
      if is_sending { socket.add(bolt()) }
    }

    expect not is_reset_by_sending(socket)
    wait(5s)
    expect is_reset_by_sending(socket)
  })
}
