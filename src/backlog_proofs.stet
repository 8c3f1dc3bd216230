// The terms that backlog.stet's claims use, and its lemmas.
part of backlog

// An employee of a batch, as the bureau knows them. The claims count each one in and out.
data Ticket { employer: Name, batch: Name, label: Label }
type Label = id(Name) | position(Int)

spec fn Queue.is_for(self, employer: Name) -> Bool {
  every open in @batches.items() { open.employer == employer }
}

spec fn Queue.is_all_ordinary(self) -> Bool {
  every open in @batches.items() { not open.is_urgent }
}

spec fn label_of(employee: Employee) -> Label {
  match employee.id {
    :usable(name) => :id(name)
    :unusable(position, _) => :position(position)
  }
}

spec fn Ticket.count_in(self, employer: Name, batch: Name, employees: [Employee]) -> Int {
  if employer == @employer and batch == @batch {
    employees.count(employee => label_of(employee) == @label)
  } else {
    0
  }
}

spec fn Ticket.count_named(self, unstarted: Unstarted) -> Int {
  if unstarted.employer == @employer and unstarted.batch == @batch {
    match @label {
      :id(name) => unstarted.employees.count(each => each == name)
      :position(position) => unstarted.positions.count(each => each == position)
    }
  } else {
    0
  }
}

spec fn Ticket.count_in_all(self, batches: [OpenBatch]) -> Int {
  batches.sum(open => @count_in(open.employer, open.name, open.waiting.items()))
}

spec fn Backlog.count(self, who: Ticket) -> Int {
  @queues.values().sum(queue => who.count_in_all(queue.batches.items()))
}

// Each of a batch's employees is owed a turn with their own record. The last one's ends the batch,
// and no other does.
spec fn Turn.count_in(
  self,
  employer: Name,
  batch: Name,
  is_urgent: Bool,
  employees: [Employee],
) -> Int {
  opaque

  claim result >= 0

  if (employer, batch, is_urgent) != (@employer, @batch, @is_urgent) or employees.is_empty() {
    return 0
  }

  last = employees.size - 1
  if @ends_batch {
    if employees[last] == @employee { 1 } else { 0 }
  } else {
    employees[..last].count(employee => employee == @employee)
  }
}

spec fn Turn.count_in_all(self, batches: [OpenBatch]) -> Int {
  batches.sum(open => @count_in(open.employer, open.name, open.is_urgent, open.waiting.items()))
}

spec fn Backlog.turns_owed(self, turn: Turn) -> Int {
  @queues.values().sum(queue => turn.count_in_all(queue.batches.items()))
}

proof fn first_turn_leaves_the_rest(turn: Turn, employees: [Employee], rest: [Employee]) {
  require identical(employees, [turn.employee] + rest), turn.ends_batch == rest.is_empty()
  claim every owed: Turn {
    owed.count_in(turn.employer, turn.batch, turn.is_urgent, employees)
      == owed.count_in(turn.employer, turn.batch, turn.is_urgent, rest)
        + if owed == turn { 1 } else { 0 }
  }
}

proof fn counts_include(batches: [OpenBatch], others: [OpenBatch], open: OpenBatch) {
  require is_permutation(batches, others + [open])
  claim every who: Ticket {
    who.count_in_all(batches)
      == who.count_in_all(others) + who.count_in(open.employer, open.name, open.waiting.items())
  }

  claim every turn: Turn {
    turn.count_in_all(batches)
      == turn.count_in_all(others)
        + turn.count_in(open.employer, open.name, open.is_urgent, open.waiting.items())
  }
}

// An employer's turns are all in its own queue.
proof fn no_urgent_turn_is_owed(backlog: Backlog, employer: Name) {
  claim every turn: Turn {
    if turn.is_urgent
        and turn.employer == employer
        and backlog.queues.get(employer) is some(own)
        and own.is_all_ordinary() {
      backlog.turns_owed(turn) == 0
    }
  }
}
