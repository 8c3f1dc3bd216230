// The employees that one connection has yet to answer, and whose turn is next.
//
// Employers share effort by self-clocked fair queueing. An employee is due at the point on a clock
// of effort where their employer will have had enough of it to finish them, and whoever is due
// first goes next. An employer with nothing waiting starts from the clock's present time, so it's
// neither owed for being away nor held to account for earlier work.
//
// An urgent batch takes its employer's next turns, but gets it no more of them. Otherwise a large
// employer could hold up a small one by marking its batches.
//
// The backlog also tells read_ahead.stet what comes and goes, and that decides when reading pauses.
part backlog_proofs

import json { Json }
import sorted { SortedMap }
import ./batch { Batch, Employee, Name }
import ./read_ahead { ReadAhead }

// What even the smallest record costs, in the same units as a byte of one.
const effort_per_employee = 256

// Reading the record is most of the work, and the rest grows in step with it.
fn effort(employee: Employee) -> Int { effort_per_employee + employee.record.size }

type OpenBatch {
  number: Int,
  employer: Name,
  name: Name,
  is_urgent: Bool,
  waiting: Deque<Employee>,
}

fn goes_before(a: OpenBatch, b: OpenBatch) -> Bool {
  if a.is_urgent == b.is_urgent { a.number < b.number } else { a.is_urgent }
}

// One employer's batches.
type Queue {
  batches: Heap<OpenBatch> = Heap(),
  since: Int,       // when its first employee came to the front
  credit: Int = 0,  // how long its first ordinary employee had been there before being overtaken
}
  claim every open in @batches.items() { not open.waiting.is_empty() }
  claim is_heap(@batches.items(), goes_before)

// Where a queue stands among the others. Places are compared field by field, and the least goes
// first.
data Place {
  due: Int,   // when its first employee is, on the clock of effort
  rank: Int,  // 0 for an urgent batch and 1 for an ordinary one, so that urgent wins a tie
  batch_number: Int,
}

Place is Ordered

pub type Backlog {
  queues: Map<Name, Queue> = Map(),
  schedule: SortedMap<Place, Name> = SortedMap(),  // each queue's employer, under its place
  batches_added: Int = 0,
  clock: Int = 0,
  pub readonly read_ahead: ReadAhead = ReadAhead(),
}
  // So a backlog is empty as soon as nobody is waiting.
  claim every _, queue in @queues { not queue.batches.is_empty() }
  claim every employer, queue in @queues { queue.is_for(employer) }

pub data Turn { employer: Name, batch: Name, is_urgent: Bool, employee: Employee, ends_batch: Bool }

pub fn Backlog.new() -> Backlog {
  claim result.is_empty()

  Backlog {}
}

pub fn Backlog.is_empty(self) -> Bool {
  claim if result { @turns_owed().is_empty() }

  @queues.is_empty()
}

// Counts a line that was blank or refused.
pub fn Backlog.discard_line(edit self, size: Size) { @read_ahead.discard(size) }

// Queues a batch behind its employer's others, or just the urgent ones if it's urgent too.
pub fn Backlog.add(edit self, take batch: Batch, line_size: Size) {
  spec given = old batch
  spec added = turns_for(given.employer, given.name, given.is_urgent, given.employees)
  claim every turn: Turn {
    @turns_owed().count_of(turn) == (old self).turns_owed().count_of(turn) + added.count_of(turn)
  }

  if batch.employees.is_empty() { return @read_ahead.discard(line_size) }
  @read_ahead.keep(batch, line_size)
  Batch { employer, name, employees, is_urgent } = take batch
  @batches_added += 1

  open = OpenBatch {
    number: @batches_added,
    employer,
    name,
    is_urgent,
    waiting: Deque.of(employees),
  }

  prove open.turns() == added
  edit queue = @queues.get_or_insert(employer, Queue { since: @clock })
  if queue.place() is some(place) { _ = @schedule.remove(place) }
  queue.add(open, @clock)
  if queue.place() is some(place) { _ = @schedule.put(place, employer) }
}

// Removes the employee whose turn it is.
pub fn Backlog.next(edit self) -> Turn? {
  claim (result is none) == (old self).is_empty()

  // The turn is one that was owed, with that record and that `ends_batch`, and the rest still are.
  claim if result is some(turn) { (old self).turns_owed().has(turn) }
  claim every turn: Turn {
    (old self).turns_owed().count_of(turn)
      == @turns_owed().count_of(turn) + if result == turn { 1 } else { 0 }
  }

  // Nobody in an ordinary batch has a turn while their employer has someone urgent waiting.
  claim if result is some(turn) and not turn.is_urgent {
    every other in (old self).turns_owed() {
      not (other.is_urgent and other.employer == turn.employer)
    }
  }

  if @is_empty() { return none }
  first = @schedule.pop_first() else panic("every queue has a place")
  employer = first.value
  @clock = first.key.due

  edit queue = @queues[employer]
  turn = queue.next(@clock)
  proof no_urgent_turn_is_owed(old self, employer)
  if queue.place() is some(place) {
    _ = @schedule.put(place, employer)
  } else {
    @queues.swap_remove(employer)
  }

  names_freed = if turn.ends_batch { turn.employer.size + turn.batch.size } else { 0 }
  @read_ahead.release(turn.employee.record.size + names_freed, effort(turn.employee))
  turn
}

fn Queue.add(edit self, take open: OpenBatch, now: Int) {
  proved require not open.waiting.is_empty()
  claim is_permutation(@batches.items(), (old @batches).items() + [old open])
  claim every turn: Turn {
    turns_in(@batches.items()).count_of(turn)
      == turns_in((old @batches).items()).count_of(turn) + (old open).turns().count_of(turn)
  }

  if @batches.peek() is some(first) and goes_before(open, first) {
    @credit += now - @since
    @since = now
  }

  @batches.push(open, goes_before)
}

fn Queue.next(edit self, now: Int) -> Turn {
  claim every turn: Turn {
    turns_in((old @batches).items()).count_of(turn)
      == turns_in(@batches.items()).count_of(turn) + if result == turn { 1 } else { 0 }
  }

  claim result.is_urgent or (old self).is_all_ordinary()
  claim every employer: Name {
    if (old self).is_for(employer) { result.employer == employer and @is_for(employer) }
  }

  var open = @batches.pop(goes_before) else panic("a queue has a batch")
  spec whole = open
  spec others = @batches.items()
  proof turns_include((old @batches).items(), others, whole)
  employee = open.waiting.pop_front() else panic("an open batch has someone waiting")
  @since = now
  if not open.is_urgent { @credit = 0 }

  turn = Turn {
    employer: open.employer,
    batch: open.name,
    is_urgent: open.is_urgent,
    employee,
    ends_batch: open.waiting.is_empty(),
  }

  proof first_turn_leaves_the_rest(turn, whole.waiting.items(), open.waiting.items())
  if not turn.ends_batch {
    spec rest = open
    @batches.push(open, goes_before)
    proof turns_include(@batches.items(), others, rest)
  }

  turn
}

// An empty queue has no place.
fn Queue.place(self) -> Place? {
  open = try @batches.peek()
  start = if open.is_urgent { @since } else { @since - @credit }
  Place {
    due: start + effort(open.waiting[0]),
    rank: if open.is_urgent { 0 } else { 1 },
    batch_number: open.number,
  }
}

// `positions` has the records with no usable id.
pub data Unstarted {
  employer: Name,
  batch: Name,
  employees: List<Name>,
  positions: List<Int> = [],
  urgent: Bool = false,
}

pub Unstarted is Json { omits_defaults = true }

// Empties the backlog, and names everyone who was waiting, in the order that they were sent.
pub fn Backlog.hand_back(edit self) -> List<Unstarted> {
  claim @is_empty()
  claim every label: Label {
    result.sum(unstarted => label.count_named(unstarted)) == label.count_in((old self).turns_owed())
  } by {
    labels_by_batch((old @queues).values(), label)
  }

  var batches = List<OpenBatch>()
  queues = replace(edit self, Backlog()).queues.into_list()
  for at, (_, queue) in take queues {
    invariant every label: Label {
      batches.sum(open => label.count_in(open.turns())) == (old @queues).values()[..at]
        .sum(each => each.batches.items().sum(open => label.count_in(open.turns())))
    }

    batches.append(queue.batches.into_list())
  }

  batches.sort_by(open => open.number)
  batches.map(open => open.unstarted())
}

fn OpenBatch.unstarted(self) -> Unstarted {
  claim every label: Label { label.count_named(result) == label.count_in(@turns()) }

  var employees = List<Name>(), positions = List<Int>()
  for at, employee in @waiting {
    invariant every name: Name {
      employees.count(each => each == name)
        == @waiting.items()[..at].count(each => who_is(each) == :id(name))
    }

    invariant every position: Int {
      positions.count(each => each == position)
        == @waiting.items()[..at].count(each => who_is(each) == :position(position))
    }

    match employee.id {
      :usable(name) => employees.push(name)
      :unusable(position, _) => positions.push(position)
    }
  }

  Unstarted { employer: @employer, batch: @name, employees, positions, urgent: @is_urgent }
}
