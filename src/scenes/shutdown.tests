// A shutdown names everyone who wasn't answered, and then waits for each bureau to leave.
import tasks
import server/scenarios { checkpoint, send_sigterm, wait }
import ../main { with_server }
import ./bureau {
  Parting, accounted_for, closing_as_idle, read_text, read_through_shutdown, read_to_end,
  start_sending,
}
import ./samples { Entry, Sequel, answers_to, batch_line, bolt, ids, labels_of, staff, underpaid }

with scenarios

test "a shutdown answers or names each employee exactly once" {
  with_server(() => {
    socket = start_sending(
      staff("cafe", "small", 2) + staff("acme", "big", 300) + staff("dairy", "other", 200)
    )
    replies = simulate(only: [], () => read_through_shutdown(socket, () => {}))
    expect accounted_for(replies, "small") == ids(2)
    expect accounted_for(replies, "big") == ids(300)
    expect accounted_for(replies, "other") == ids(200)
    expect replies.filter(reply => reply.starts_with("finished")) == ["finished small"]
    expect replies.last_items(3).map(reply => reply.first_bytes(10))
      == ["resend big", "resend oth", "closing"]
  })
}

// The colleagues' results fill the connection, so the shutdown comes among the drawn records.
test "whatever is in a batch, a shutdown names just the records that weren't answered" (
  before: List<Entry>,
  after: List<Entry>,
) {
  entries =
    before.first_items(8) + List.filled_by(300, i => Entry.colleague(u16(i))) + after.first_items(8)
  with_server(() => {
    socket = start_sending(batch_line("acme", "jan", entries.map(entry => entry.json())))
    replies = read_through_shutdown(socket, () => {})
    answered = replies.count(reply => reply.starts_with("result") or reply.starts_with("rejected"))
    ids_first = labels_of(entries)[answered..].sorted_by(label => label.starts_with("#"))
    expect replies
      == ["accepted jan"]
        + answers_to(entries)[..answered]
        + ["resend jan " + ids_first.join(" "), "closing"]
  })
}

test "a batch that's still arriving at a shutdown is named too, and none of it is started" {
  with_server(() => {
    late = staff("cafe", "late", 2)
    socket = start_sending(each("", staff("acme", "big", 300)) + late[..50])
    replies =
      read_through_shutdown(socket, () => socket.add(late[50..] + staff("cafe", "later", 1)))
    expect replies.last_items(5)
      == ["accepted late", "resend late 0 1", "accepted later", "resend later 0", "closing"]
  })
}

test "a bureau that has stopped sending, even within a line, gets its list" {
  with_server(() => {
    socket = start_sending(staff("acme", "big", 300) + each("", `{"employer":`))
    if each(true, false) { Net.shutdown(socket) }
    expect accounted_for(read_through_shutdown(socket, () => {}), "big") == ids(300)
  })
}

test "at a shutdown each bureau gets its own list, even if another has hung up" {
  with_server(() => {
    first = start_sending(staff("acme", "big", 300))
    second = start_sending(staff("acme", "big", 400))
    _ = start_sending(staff("acme", "big", 500))
    replies = read_through_shutdown(first, () => {
      expect accounted_for(read_to_end(second), "big") == ids(400)
    })

    expect accounted_for(replies, "big") == ids(300)
  })
}

test "a bureau that takes 19 seconds to start reading still gets its list" {
  with_server(() => {
    socket = start_sending(staff("acme", "big", 300))
    replies = read_through_shutdown(socket, () => { _ = tasks.sleep(18s) })
    expect accounted_for(replies, "big") == ids(300) and replies.last() == "closing"
  })
}

// Each refusal is shorter than a `closing`, so for one of these counts, that line is the first
// that doesn't fit in the connection.
test "a bureau whose connection fills just at the last line can still read it late" {
  refusal = `{"type":"refused","reason":"is null"}` + "\n"
  count = (64 << 10) / refusal.size + each(-2..=2)
  with_server(() => {
    socket = start_sending("null\n".repeat(count))
    expect read_through_shutdown(socket, () => { _ = tasks.sleep(10s) })
      == List.filled(count, Text("refused")) + ["closing"]
  })
}

test "a shutdown tells an idle bureau at once, and then waits about 20 seconds for it" {
  with_server(() => {
    socket = start_sending(batch_line("acme", "jan", []))
    _ = socket.next()
    since = checkpoint()
    _ = tasks.all(() => {
      expect socket.next()?.utf8_lossy() == `{"type":"closing","reason":"shutdown"}` + "\n"
      expect socket.next() is none and checkpoint().at - since.at < 1000
    }, send_sigterm)

    expect since.exit_codes() == [0]
    expect 19_400 <= checkpoint().at - since.at <= 20_000
  })
}

test "a shutdown ends as soon as the last bureau has hung up" {
  count = each(0, 3)
  with_server(() => {
    sockets = List.filled_by(count, _ => start_sending(bolt()))
    since = checkpoint()
    _ = tasks.all(
      () => tasks.each_index(count, i => {
        _ = tasks.sleep(1s * (i + 1))
        expect read_to_end(sockets[i])
          == ["accepted feb", "result feb bob", "finished feb", "closing"]
        Net.close(sockets[i])
      }),
      send_sigterm,
    )

    expect since.exit_codes() == [0]
    expect 1000 * count <= checkpoint().at - since.at < 1000 * count + 500
  })
}

test "a bureau that sends again after a shutdown keeps the replies that it hasn't read" {
  with_server(() => {
    socket = start_sending(batch_line("acme", "jan", [underpaid("ann")]))
    since = checkpoint()
    _ = tasks.all(() => {
      for pause in [1s, 4s] {
        _ = tasks.sleep(pause)
        socket.add(bolt())
      }

      expect read_to_end(socket) == ["accepted jan", "result jan ann", "finished jan", "closing"]
      Net.close(socket)
    }, send_sigterm)

    expect since.exit_codes() == [0]
    expect 5000 <= checkpoint().at - since.at < 5500
  })
}

test "a shutdown waits for a bureau that was told it's idle, until it leaves or time's up" {
  parting = each(Parting.all)
  with_server(() => {
    socket = start_sending(bolt())
    expect read_text(socket).ends_with(closing_as_idle)
    wait(2m)
    parting.carry_out(socket)
    since = checkpoint()
    send_sigterm()
    expect since.exit_codes() == [0]
    due = if parting == :stays { 19_400 } else { 0 }
    expect due <= checkpoint().at - since.at <= due + 600
  })
}

test "a bureau that never reads can't stop a shutdown" {
  with_server(() => {
    stalled = start_sending(staff("acme", "big", each(100, 300)))
    if each(false, true) { Net.shutdown(stalled) }
    wait(each(0s, 5m))
    since = checkpoint()
    send_sigterm()
    expect since.exit_codes() == [0]
    expect checkpoint().at - since.at <= 20_000
  })
}

// The results for 100 fit in the connection, and those for 300 don't.
test "whatever state a shutdown finds it in, a connection is kept until the bureau leaves or time's up" {
  set_time_limit(120s)
  (size, sequel, parting) = (each(0, 100, 300), each(Sequel.all), each(Parting.all))
  pause = each(1s, 6s)
  with_server(() => {
    socket = start_sending((if size > 0 { staff("acme", "jan", size) } else { "" }) + sequel.text())
    since = checkpoint()
    _ = tasks.all(() => {
      for _ in 0..3 {
        _ = tasks.sleep(pause)
        socket.add("\n")
      }

      replies = read_to_end(socket)
      expect accounted_for(replies, "jan") == ids(size) and replies.last() == "closing"
      expect checkpoint().at - since.at < 3 * pause.ms() + 100
      _ = tasks.sleep(500ms)
      expect since.exit_codes().is_empty()
      parting.carry_out(socket)
    }, send_sigterm)

    expect since.exit_codes() == [0]
    due = if parting == :stays { 19_400 } else { 3 * pause.ms() + 500 }
    expect due <= checkpoint().at - since.at <= due + 600
  })
}
