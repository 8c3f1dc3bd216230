// An urgent batch goes ahead of its employer's ordinary ones, and is told the same.
import tasks
import server/scenarios { send_sigterm }
import ../main { with_server }
import ./bureau {
  accounted_for, is_verdict, read_text, read_to_end, read_until, send, start_sending, summary,
}
import ./samples { Entry, batch_line, copies, ids, like_ann, only_ann, replies_to_copies, urgent }

with scenarios

// Its results don't fit in a connection. test/urgent.py has the same cases with 20,000.
const month_size = 600

fn late() -> Text { batch_line("acme", "late", [like_ann("bob")]) }

// Sends more lines once a month end is partly answered. Returns the replies that it was still owed,
// and all that came from then on.
fn interrupt(line: Str, name: Str, more: Str) -> (List<Text>, List<Text>) {
  socket = start_sending(line)
  socket.add(more)
  Net.shutdown(socket)
  replies = read_to_end(socket)

  alone = replies_to_copies(name, month_size)
  done =
    1 + (replies[1..].find_where(reply => is_verdict(reply)) else panic("nothing more was read"))
  expect 1 < done < month_size and replies[..done] == alone[..done]
  (copy alone[done..], copy replies[done..])
}

// Returns a batch's replies after its `accepted`, word for word.
fn told(lines: [Text], batch: Str) -> List<Text> {
  lines.filter(line => line.contains(`"batch":"` + batch + `"`) and not is_verdict(summary(line)))
}

data Drawn { is_for_cafe: Bool, is_urgent: Bool, entries: List<Entry> }

test "an urgent batch is accepted as urgent, and its other replies are the same" {
  with_server(() => {
    ordinary = send("bureau", only_ann("leaver"))
    expect ordinary.size == 3 and ordinary[1].contains(`"back_pay":11.25`)
    expect send("bureau", urgent(only_ann("leaver"), "false")) == ordinary

    replies = send("bureau", urgent(only_ann("leaver")))
    expect replies[0]
      == `{"type":"accepted","employer":"acme","batch":"leaver","employees":1,"urgent":true}`
    expect replies[1..] == ordinary[1..]
    expect send("bureau", urgent(batch_line("acme", "leaver", []))) == [
      `{"type":"accepted","employer":"acme","batch":"leaver","employees":0,"urgent":true}`,
      `{"type":"finished","employer":"acme","batch":"leaver"}`,
    ]
  })
}

test "a batch whose urgent isn't true or false is refused, and the next one is read" {
  lines = [("a", `"true"`), ("b", "1"), ("c", "null"), ("d", "true")].map(
    ((name, value)) => urgent(only_ann(name), value)
  )
  with_server(() => {
    replies = send("bureau", lines.join(""))
    expect replies.map(summary)
      == ["refused a", "refused b", "refused c", "accepted d", "result d ann", "finished d"]
    for refusal in replies[..3] {
      expect refusal.contains(`"employer":"acme"`) and refusal.contains(`"reason":"\"urgent\"`)
    }
  })
}

test "someone in two batches is answered in each, and only a lowercase urgent marks one" {
  month = urgent(only_ann("month")).replace("urgent", "Urgent").replace("\n", "\r\n")
  with_server(() => {
    replies = send("bureau", month + urgent(only_ann("leaver")))
    expect replies.filter(reply => is_verdict(summary(reply))) == [
      `{"type":"accepted","employer":"acme","batch":"month","employees":1}`,
      `{"type":"accepted","employer":"acme","batch":"leaver","employees":1,"urgent":true}`,
    ]
    for name in ["month", "leaver"] {
      expect told(replies, name).map(summary) == ["result {name} ann", "finished {name}"]
      expect told(replies, name)[0].contains(`"back_pay":11.25`)
    }
  })
}

test "a leaver goes ahead of the rest of a month end only if her batch is urgent" {
  is_urgent = each(true, false)
  with_server(() => {
    (rest, replies) =
      interrupt(copies("month", month_size), "month", urgent(only_ann("leaver"), "{is_urgent}"))
    hers: List<Text> = ["result leaver ann", "finished leaver"]
    expect replies == ["accepted leaver"] + if is_urgent { hers + rest } else { rest + hers }
  })
}

test "an urgent batch's rejections go first too, and ordinary batches keep their order" {
  dee = like_ann("dee").replace(`"rates":{"2026-01-01":20,"2026-03-03":21.5},`, "")
  leavers = urgent(batch_line("acme", "leavers", [like_ann("cy"), "7", dee]))
  with_server(() => {
    (rest, replies) = interrupt(copies("month", month_size), "month", late() + leavers)
    expect replies
      == [
        "accepted late",
        "accepted leavers",
        "result leavers cy",
        "rejected leavers #1",
        "rejected leavers dee",
        "finished leavers",
      ]
        + rest
        + ["result late bob", "finished late"]
  })
}

test "an urgent batch waits for its employer's earlier urgent one" {
  with_server(() => {
    (rest, replies) =
      interrupt(urgent(copies("first", month_size)), "first", late() + urgent(only_ann("leaver")))
    expect replies
      == ["accepted late", "accepted leaver"]
        + rest
        + ["result leaver ann", "finished leaver", "result late bob", "finished late"]
  })
}

test "whichever batches are urgent, each is told just what it would have been" (
  drawn: List<Drawn>,
) {
  batches = drawn.first_items(5)
  var plain = "", marked = ""
  for number, each in batches {
    employer = if each.is_for_cafe { "cafe" } else { "acme" }
    line = batch_line(employer, "b{number}", each.entries.map(entry => entry.json()))
    plain += line
    marked += if each.is_urgent { urgent(line) } else { line }
  }

  with_server(() => {
    (expected, replies) = (send("plain", plain), send("marked", marked))
    expect replies.size == expected.size
    for number, each in batches {
      expect told(replies, "b{number}") == told(expected, "b{number}")
      expect told(replies, "b{number}").size == each.entries.size + 1
    }
  })
}

test "a shutdown lists an overtaken batch first, and marks only the urgent one" {
  with_server(() => {
    socket = start_sending(copies("month", month_size) + urgent(copies("first", month_size)))
    early = read_until(socket, `"batch":"first","employee":`, 4096)
    (later, _) = tasks.all(() => {
      _ = tasks.sleep(1s)
      read_text(socket)
    }, send_sigterm)

    text = early + later
    lines = text.lines()
    replies = lines.map(summary)
    expect accounted_for(replies, "month") == ids(month_size)
    expect accounted_for(replies, "first") == ids(month_size)
    expect replies.last_items(3).map(reply => reply.first_bytes(12))
      == ["resend month", "resend first", "closing"]
    expect lines
        .filter(line => line.contains("urgent"))
        .map(line => Text(summary(line).first_bytes(12)))
      == ["accepted fir", "resend first"]
    expect lines[lines.size - 2].ends_with(`,"urgent":true}`)
  })
}
