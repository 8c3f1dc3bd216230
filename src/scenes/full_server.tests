// Who is turned away when there is no room, and who makes way.
import server/scenarios { checkpoint, wait }
import ../main { with_room_for_one }
import ./bureau { is_reset_by_sending, read_to_end, send, start_sending }
import ./samples { bolt, copies, replies_to_copies, staff }

with scenarios

test "a bureau that finds the server full is told so" {
  with_room_for_one(() => {
    expect send("first", staff("acme", "jan", 1)).size == 3
    expect send("second", staff("cafe", "jan", 1)) == [`{"type":"closing","reason":"full"}`]
    expect send("first", staff("acme", "feb", 1)).size == 3
  })
}

test "a connection that was never used gives way to a bureau at once" {
  with_room_for_one(() => {
    unused = start_sending(each("", `{"employer":`))
    wait(10s)
    socket = start_sending(bolt())
    Net.shutdown(socket)
    since = checkpoint()
    expect read_to_end(socket) == ["accepted feb", "result feb bob", "finished feb"]
    expect checkpoint().at - since.at < 1000
    expect read_to_end(unused) == ["closing"]
  })
}

test "a bureau with replies to read isn't put out of a full server, however slow its next line is" {
  with_room_for_one(() => {
    socket = start_sending(copies("month", 100))
    for _ in 0..8 {
      socket.add(" ")
      wait(30s)
    }

    expect send("newcomer", bolt()) == [`{"type":"closing","reason":"full"}`]
    wait(9m)
    expect not is_reset_by_sending(socket)
    expect read_to_end(socket) == replies_to_copies("month", 100) + ["closing"]
  })
}
