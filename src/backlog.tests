import ./batch
import ./reply { Reply }

// Returns a batch whose employees have records of these sizes, and ids such as "jan0".
fn batch_of(employer: Name, name: Name, sizes: [Int]) -> Batch {
  employees = List.filled_by(sizes.size, i => Employee {
    id: :usable("{name}{i}"),
    record: "x".repeat(sizes[i]),
  })

  Batch { employer, name, employees }
}

fn urgent_batch_of(employer: Name, name: Name, sizes: [Int]) -> Batch {
  Batch { ..batch_of(employer, name, sizes), is_urgent: true }
}

// Adds a batch as if its line had only its names and records, and this much padding.
fn Backlog.receive(edit self, take received: Batch, padding: Size = 0) {
  records_size = received.employees.sum(employee => employee.record.size)
  line_size = received.employer.size + received.name.size + records_size + padding
  @add(received, line_size)
}

fn Backlog.next_ids(edit self, count: Int) -> Text {
  var ids = List<Text>()
  for _ in 0..count {
    ids.push(if @next()?.employee.id is some(:usable(id)) { id } else { "-" })
  }

  ids.join(" ")
}

test "employers with like employees take turns, however many batches they send" {
  var backlog = Backlog()
  backlog.receive(batch_of("acme", "a", [10, 10]))
  backlog.receive(batch_of("acme", "b", [10, 10]))
  backlog.receive(batch_of("cafe", "c", [10, 10, 10]))
  expect backlog.next_ids(8) == "a0 c0 a1 c1 b0 c2 b1 -"
}

test "a long history costs its employer more than a short one" {
  var backlog = Backlog()
  backlog.receive(batch_of("acme", "a", [600, 600]))
  backlog.receive(batch_of("cafe", "c", [0; 5]))
  expect backlog.next_ids(7) == "c0 c1 c2 a0 c3 c4 a1"
}

test "a latecomer shares from then on, and isn't owed for the time before" {
  var backlog = Backlog()
  backlog.receive(batch_of("acme", "a", [10; 100]))
  _ = backlog.next_ids(50)
  backlog.receive(batch_of("cafe", "c", [10; 3]))
  expect backlog.next_ids(6) == "a50 c0 a51 c1 a52 c2"
}

test "urgent batches go first, in order, and then an overtaken batch carries on" {
  var backlog = Backlog()
  backlog.receive(batch_of("acme", "a", [10, 10, 10]))
  expect backlog.next_ids(1) == "a0"
  backlog.receive(urgent_batch_of("acme", "u", [900, 900]))
  expect backlog.next_ids(1) == "u0"
  backlog.receive(batch_of("acme", "b", [0]))
  backlog.receive(urgent_batch_of("acme", "v", [0]))
  expect backlog.next_ids(6) == "u1 v0 a1 a2 b0 -"
}

test "an urgent batch wins a tie with another employer, but gets no more turns" {
  var backlog = Backlog()
  backlog.receive(batch_of("cafe", "c", [10, 10, 10]))
  backlog.receive(batch_of("acme", "a", [10, 10]))
  backlog.receive(urgent_batch_of("acme", "u", [10, 10]))
  expect backlog.next_ids(7) == "u0 c0 u1 c1 c2 a0 a1"
}

test "a long history that's overtaken keeps the waiting that it has done, and doesn't lend it" {
  var backlog = Backlog()
  backlog.receive(batch_of("acme", "a", [1000, 1000]))  // Each is worth nearly five of the others.
  backlog.receive(batch_of("cafe", "c", [0; 12]))
  expect backlog.next_ids(3) == "c0 c1 c2"
  backlog.receive(urgent_batch_of("acme", "u", [0, 0]))
  expect backlog.next_ids(13) == "u0 c3 u1 c4 c5 a0 c6 c7 c8 c9 c10 a1 c11"
}

test "discarded bytes are made up for by turns, and don't build up while nobody is waiting" {
  var backlog = Backlog()
  backlog.discard_line(9000)
  backlog.receive(batch_of("acme", "a", [44, 44, 2000]), padding: 1000)
  backlog.discard_line(500)
  expect backlog.read_ahead.bytes_discarded == 1500
  _ = backlog.next_ids(2)
  expect backlog.read_ahead.bytes_discarded == 900
  _ = backlog.next()
  expect backlog.read_ahead.bytes_discarded == 0
}

test "there's room until 500,000 records or 64 MiB are waiting, and again after one turn" {
  (count, size) = each((500_000, 1), (4096, 16 << 10))
  var backlog = Backlog()
  backlog.receive(batch_of("acme", "a", List.filled(count - 1, size)))
  expect backlog.read_ahead.has_room()
  backlog.receive(batch_of("acme", "b", [size]))
  expect not backlog.read_ahead.has_room()
  _ = backlog.next()
  expect backlog.read_ahead.has_room()
}

test "handing back names exactly those who haven't had a turn" {
  var backlog = Backlog()
  backlog.receive(batch_of("acme", "a", [10, 10, 10]))
  backlog.receive(batch_of("cafe", "c", [10]))
  backlog.receive(batch_of("dairy", "d", [10, 10]))
  expect backlog.next_ids(2) == "a0 c0"
  expect backlog.hand_back() == [
    Unstarted { employer: "acme", batch: "a", employees: ["a1", "a2"] },
    Unstarted { employer: "dairy", batch: "d", employees: ["d0", "d1"] },
  ]
  expect backlog.next() is none
}

test "batches are handed back in the order that they were sent, whichever is due first" {
  var backlog = Backlog()
  backlog.receive(batch_of("dairy", "d", [900]))
  backlog.receive(batch_of("acme", "a", [500]))
  backlog.receive(batch_of("cafe", "c", [10]))
  expect backlog.hand_back().map(unstarted => unstarted.batch) == ["d", "a", "c"]
}

// Returns the lines to resend, if a shutdown comes after that many of these records' turns.
fn resend_after(turns: Int, records: Str) -> List<Text> {
  var backlog = Backlog()
  backlog.receive(batch.parse(`{"employer":"acme","batch":"jan","employees":` + records + "}"))
  _ = backlog.next_ids(turns)
  backlog.hand_back().map(unstarted => Reply.resend(unstarted).line())
}

test "records with no usable id are handed back by position, if there are any" {
  resend = `{"type":"resend","employer":"acme","batch":"jan",`
  mixed = `[{"id":"ann"},{},{"id":"cy"},null]`
  expect resend_after(0, mixed) == [resend + `"employees":["ann","cy"],"positions":[1,3]}` + "\n"]
  expect resend_after(3, mixed) == [resend + `"employees":[],"positions":[3]}` + "\n"]
  expect resend_after(0, `[{"id":"ann"},{"id":"cy"}]`)
    == [resend + `"employees":["ann","cy"]}` + "\n"]
}

test "an urgent batch's list to resend says so last, even after positions" {
  var backlog = Backlog()
  backlog.receive(batch.parse(`{"employer":"acme","batch":"jan","urgent":true,"employees":[7]}`))
  expect backlog.hand_back().map(unstarted => Reply.resend(unstarted).line()) == [
    `{"type":"resend","employer":"acme","batch":"jan","employees":[],"positions":[0],"urgent":true}`
      + "\n",
  ]
}

type Employer = acme | cafe | dairy
type RecordSize = Int where 0 <= it <= 2000
type Step = add(Employer, List<RecordSize>, is_marked: Bool) | next

// The model is a plain queue for each employer, with its urgent turns at the front. It also follows
// the difference in effort between two employers, for as long as both have someone waiting.
test "everyone is served once, in order, and no employer gets far ahead" (steps: List<Step>) {
  var backlog = Backlog(), queues = List.filled(3, Deque<Turn>())
  uses_urgent = each(false, true)
  var urgent_turns = [0; 3]
  var lead = 0, lowest_lead = 0, highest_lead = 0, largest = 0
  for number, step in steps + List.filled(200, Step.next) {
    match step {
      :add(employer, sizes, is_marked) => {
        is_urgent = uses_urgent and is_marked
        added = Batch { ..batch_of(employer.name, "b{number}-", sizes), is_urgent }
        for i, employee in added.employees {
          ends_batch = i == sizes.size - 1
          at = if is_urgent { urgent_turns[Int(employer)] } else { queues[Int(employer)].size }
          if is_urgent { urgent_turns[Int(employer)] += 1 }
          queues[Int(employer)].insert(at, Turn {
            employer: employer.name,
            batch: added.name,
            is_urgent,
            employee,
            ends_batch,
          })

          largest = max(largest, 256 + sizes[i])
        }

        backlog.receive(added)
      }
      :next => {
        expect backlog.is_empty() == queues.all(queue => queue.is_empty())
        turn = backlog.next() else continue
        employer = Employer.from_name(turn.employer) else panic("that's an employer")
        if queues[0].is_empty() or queues[1].is_empty() {
          lead = 0
          lowest_lead = 0
          highest_lead = 0
        } else {
          lead += [1, -1, 0][Int(employer)] * (256 + turn.employee.record.size)
          lowest_lead = min(lowest_lead, lead)
          highest_lead = max(highest_lead, lead)
        }

        // Either may be behind by the employee at its front, and by one that was overtaken there.
        expect highest_lead - lowest_lead <= (if uses_urgent { 4 } else { 2 }) * largest
        if urgent_turns[Int(employer)] > 0 { urgent_turns[Int(employer)] -= 1 }
        expect queues[Int(employer)].pop_front() == turn
      }
    }

    waiting = queues.flat_map(queue => queue.map(turn => turn))
    expect backlog.read_ahead.records == waiting.size
    expect backlog.read_ahead.bytes_kept
      == waiting.sum(turn => turn.employee.record.size)
        + waiting.filter(turn => turn.ends_batch).sum(turn => turn.employer.size + turn.batch.size)
  }

  // Nothing is kept for an employer that has gone.
  if backlog.is_empty() {
    expect backlog.queues.is_empty()
      and backlog.schedule.is_empty()
      and backlog.read_ahead.bytes_kept == 0
  }
}
