// Each record of a batch gets its own answer, whatever is wrong with the others.
import json
import server/scenarios
import ../main { with_server }
import ./bureau { accounted_for, read_to_end, send, start_sending, summary }
import ./samples { Entry, answers_to, batch_line, ids, staff, underpaid }

with scenarios

test "each employee is answered, and a bad record spoils no other" {
  with_server(() => {
    replies =
      send("bureau", batch_line("acme", "jan", [underpaid("ann"), `{"id":"bob"}`, underpaid("cy")]))
    expect replies.map(summary) == [
      "accepted jan",
      "result jan ann",
      "rejected jan bob",
      "result jan cy",
      "finished jan",
    ]
    expect replies[3].contains(`"back_pay":10.00`)
  })
}

test "a batch may mix payslips with weeks, and a bad payslip spoils no other record" {
  fortnight = `{"from":"2026-03-02","to":"2026-03-15","paid":[320]}`
  payments = [
    `,"payslips":[` + fortnight + `],"paid":{}`,
    "",
    `,"payslips":[{"from":"2026-03-15","to":"2026-03-02","paid":[320]}]`,
    `,"payslips":[{"from":"2026-03-02","to":"2026-03-09","paid":[160]},`
      + `{"from":"2026-03-09","to":"2026-03-15","paid":[160]}]`,
    `,"payslips":[{"from":"2026-03-02","to":"2026-03-15"}]`,
    `,"payslips":[` + fortnight.replace("}", `,"bonus":5}`) + "]",
    `,"paid":{"2026-03-02":[320]}`,
    `,"payslips":[` + fortnight + "]",
  ]
  records = List.filled_by(
    payments.size,
    at => "\{\"id\":\"e{at}\","
      + `"week_starts":"monday","rates":{"2026-01-01":20},`
      + `"overtime":{"2026-01-01":{"weekly_after":40,"multiplier":1.5}},`
      + `"hours":{"2026-03-02":8,"2026-03-09":8}`
      + payments[at]
      + "}",
  )

  with_server(() => {
    replies = send("bureau", batch_line("acme", "jan", records))
    expect replies.map(summary).join(", ")
      == "accepted jan, rejected jan e0, rejected jan e1, rejected jan e2, rejected jan e3, "
        + "rejected jan e4, rejected jan e5, result jan e6, result jan e7, finished jan"
    expect replies[3].contains("the payslip from 2026-03-15 ends before it begins")
    expect replies[4].contains("the payslips from 2026-03-02 and 2026-03-09 share a day")
    expect replies[6].contains("payslips[0].bonus")
    expect replies[7].ends_with(
      `"recalculated":320.00,"paid":320.00,"back_pay":0.00,"weeks":[{"week":"2026-03-02",`
        + `"regular_hours":8.00,"overtime_hours":0.00,"recalculated":160.00,"paid":320.00,`
        + `"difference":-160.00},{"week":"2026-03-09","regular_hours":8.00,"overtime_hours":0.00,`
        + `"recalculated":160.00,"paid":0.00,"difference":160.00}]}`
    )
    expect replies[8].ends_with(`"back_pay":0.00,"payslips":[],"outside":[]}`)
  })
}

test "a record with a bad id is rejected by its position, and spoils no other" {
  with_server(() => {
    numbered = underpaid("?").replace(`"?"`, "1042")
    replies =
      send("bureau", batch_line("acme", "march", [underpaid("ann"), numbered, underpaid("cy")]))
    expect replies.map(summary) == [
      "accepted march",
      "result march ann",
      "rejected march #1",
      "result march cy",
      "finished march",
    ]
    expect replies[0] == `{"type":"accepted","employer":"acme","batch":"march","employees":3}`
    expect replies[2]
      == `{"type":"rejected","employer":"acme","batch":"march","position":1,`
        + `"reason":"\"id\": must be a string"}`
    expect replies[3].contains(`"recalculated":160.00,"paid":150.00,"back_pay":10.00`)
  })
}

test "records that share an id are all rejected, and the id can be used in the next batch" {
  with_server(() => {
    records = [underpaid("ann"), underpaid("bob"), underpaid("ann"), "null", "\{}"]
    replies = send("bureau", batch_line("acme", "jan", records))
    expect replies.map(summary) == [
      "accepted jan",
      "rejected jan #0",
      "result jan bob",
      "rejected jan #2",
      "rejected jan #3",
      "rejected jan #4",
      "finished jan",
    ]
    expect replies[0].contains(`"employees":5`)
    expect replies[1].contains("ann") and replies[3].contains("ann")
    expect send("bureau", batch_line("acme", "feb", [underpaid("ann")])).map(summary)
      == ["accepted feb", "result feb ann", "finished feb"]
  })
}

test "a rejection has an id or a position, and never both" {
  with_server(() => {
    records = [underpaid("dee").replace("monday", "someday"), underpaid(`ann\ud83d`)]
    replies = send("bureau", batch_line("acme", "jan", records))
    expect replies.map(summary)
      == ["accepted jan", "rejected jan dee", "rejected jan #1", "finished jan"]
    expect not replies[1].contains(`"position"`) and not replies[2].contains(`"employee"`)
  })
}

test "a null anywhere in a batch gets a reason that says where it is and what's wrong, and no more" {
  record = underpaid("ann").replace("\{}", `{"2026-02-02":{"multiplier":1.5}}`)
  (value, reason) = each(
    (`"acme"`, `"employer": is null`),
    (`"jan"`, `"batch": is null`),
    ("[{record}]", `"employees": must be a list`),
    (record, "is null"),
    (`"ann"`, `"id": is null`),
    (`"monday"`, `"week_starts": is null`),
    (`{"2026-01-01":20}`, `"rates": is null`),
    (`{"2026-02-02":{"multiplier":1.5}}`, `"overtime": is null`),
    (`{"multiplier":1.5}`, `"overtime.2026-02-02": is null`),
    (`{"2026-03-02":8}`, `"hours": is null`),
    (`{"2026-03-02":[150]}`, `"paid": is null`),
    (`[150]`, `"paid.2026-03-02": is null`),
    (`150`, `"paid.2026-03-02[0]": is null`),
  )
  with_server(() => {
    replies = send("bureau", batch_line("acme", "jan", [record]).replace(value, "null"))
    expect replies.filter_map(line => line.cut_text(`"reason":`).1) == [json.quote(reason) + "}"]
  })
}

test "an employee who is sent in two batches of one name is counted and answered in each" {
  with_server(() => {
    replies = send("bureau", staff("acme", "jan", 3) + staff("acme", "jan", 2))
    expect replies.filter(line => line.contains("accepted")) == [
      `{"type":"accepted","employer":"acme","batch":"jan","employees":3}`,
      `{"type":"accepted","employer":"acme","batch":"jan","employees":2}`,
    ]
    expect accounted_for(replies.map(summary), "jan") == ids(3) + ids(2)
    expect replies.count(line => summary(line) == "finished jan") == 2
  })
}

test "whatever else is in its batch, each record gets its own answer, in order" (
  entries: List<Entry>,
) {
  with_server(() => {
    socket = start_sending(batch_line("acme", "jan", entries.map(entry => entry.json())))
    Net.shutdown(socket)
    expect read_to_end(socket) == ["accepted jan"] + answers_to(entries) + ["finished jan"]
  })
}
