// Employers share effort, and bureaus don't get in each other's way.
import tasks
import server/scenarios
import ../main { with_server }
import ./bureau { accounted_for, read_to_end, send, start_sending, summary }
import ./samples { staff, urgent }

with scenarios

// Counts a batch's results that came before some other reply.
fn answered_before(replies: [Text], batch: Str, other: Str) -> Int {
  position = replies.find(other) else panic("there's no {other}")
  accounted_for(replies[..position], batch).size
}

type SmallStaff = Int where 1 <= it <= 8

// A large employer's people, and how it splits them, with perhaps an empty batch after each part.
data Split {
  parts: Int where 0 <= it <= 100,
  per_part: Int where 1 <= it <= 4,
  has_empty_batches: Bool,
}

test "a small employer's batch overtakes a large one that was sent before it" {
  with_server(() => {
    replies = send("bureau", staff("acme", "big", 200) + staff("cafe", "small", 2)).map(summary)
    expect replies[..9] == [
      "accepted big",
      "accepted small",
      "result big 0",
      "result small 0",
      "result big 1",
      "result small 1",
      "finished small",
      "result big 2",
      "result big 3",
    ]
    expect replies.size == 206
  })
}

test "a small employer overtakes a large one that sends a batch for each employee" {
  with_server(() => {
    socket = start_sending(staff("acme", "big", 1).repeat(300) + staff("cafe", "small", 1))
    Net.shutdown(socket)
    expect answered_before(read_to_end(socket), "big", "finished small") < 10
  })
}

test "however a large employer splits its people, a small one waits for about as many as its own" (
  split: Split,
  small: SmallStaff,
) {
  empty = if split.has_empty_batches { staff("acme", "empty", 0) } else { "" }
  ordinary = (staff("acme", "big", split.per_part) + empty).repeat(split.parts)
  large = if each(false, true) { urgent(ordinary) } else { ordinary }
  with_server(() => {
    socket = start_sending(large + staff("cafe", "small", small))
    Net.shutdown(socket)
    replies = read_to_end(socket)
    expect replies.count(reply => reply.starts_with("result"))
      == split.parts * split.per_part + small

    // README.md allows one more for every 64 lines that have to be read first.
    expect answered_before(replies, "big", "finished small") <= small + 1 + large.count("\n") / 64
  })
}

test "a run of batches that add nobody doesn't stop the answers" {
  with_server(() => {
    socket = start_sending(staff("cafe", "small", 2) + staff("acme", "empty", 0).repeat(300))
    Net.shutdown(socket)
    replies = read_to_end(socket)
    finished = replies.find("finished small") else panic("the small batch wasn't finished")
    expect replies[..finished].count(reply => reply == "accepted empty") < 2 * 64
  })
}

test "a run of blank or bad lines doesn't stop the answers" {
  with_server(() => {
    lines = each("\n", "hello\n").repeat(2 * 64)
    socket = start_sending(staff("cafe", "small", 2) + lines + staff("acme", "late", 0))
    Net.shutdown(socket)
    expect answered_before(read_to_end(socket), "small", "accepted late") == 2
  })
}

test "a batch that arrives later joins in, and both finish after the bureau stops sending" {
  with_server(() => {
    socket = start_sending(staff("acme", "big", 600))
    socket.add(staff("cafe", "small", 2))
    Net.shutdown(socket)
    replies = read_to_end(socket)
    expect (replies.find("finished small") else replies.size) < 300
    expect replies.size == 606 and replies.last() == "finished big"
  })
}

test "a bureau that has stopped reading doesn't hold up another" {
  with_server(() => {
    stalled = start_sending(staff("acme", "big", 600))
    expect send("other", staff("acme", "big", 1)).size == 3
    Net.shutdown(stalled)
    expect read_to_end(stalled).size == 602
  })
}

test "bureaus that send at once each get only their own replies" {
  with_server(() => {
    replies = simulate(
      only: [],
      () => tasks.map_index(3, i => send("bureau {i}", staff("acme", "b{i}", 2))),
    )
    for i, lines in replies {
      expect lines.map(summary)
        == ["accepted b{i}", "result b{i} 0", "result b{i} 1", "finished b{i}"]
    }
  })
}
