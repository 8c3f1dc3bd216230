// The terms that backlog.stet's claims use, and its lemmas.
part of backlog

// Each of a batch's employees is owed a turn with their own record. The last one's ends the batch,
// and no other does.
spec fn turns_for(employer: Name, batch: Name, is_urgent: Bool, employees: [Employee]) -> [Turn] {
  range_list(0, employees.size).map(at => Turn {
    employer,
    batch,
    is_urgent,
    employee: employees[at],
    ends_batch: at == employees.size - 1,
  })
}

spec fn OpenBatch.turns(self) -> [Turn] {
  opaque

  claim every turn: Turn {
    if turn.employer != @employer or turn.is_urgent != @is_urgent { result.count_of(turn) == 0 }
  }

  turns_for(@employer, @name, @is_urgent, @waiting.items())
}

spec fn turns_in(batches: [OpenBatch]) -> [Turn] {
  opaque

  claim every turn: Turn {
    result.count_of(turn) == batches.sum(open => open.turns().count_of(turn))
  } by {
    count_by_pieces(batches, open => open.turns(), each => each == turn)
  }

  batches.flat_map(open => open.turns())
}

spec fn turns_in_all(queues: [Queue]) -> [Turn] {
  opaque

  claim every turn: Turn {
    result.count_of(turn) == queues.sum(queue => turns_in(queue.batches.items()).count_of(turn))
  } by {
    count_by_pieces(queues, queue => turns_in(queue.batches.items()), each => each == turn)
    prove result.count_of(turn) == result.count(each => each == turn)
    prove every queue in queues {
      turns_in(queue.batches.items()).count_of(turn)
        == turns_in(queue.batches.items()).count(each => each == turn)
    }
  }

  queues.flat_map(queue => turns_in(queue.batches.items()))
}

// Everyone who is waiting, in no particular order. The claims follow each of these in and out.
spec fn Backlog.turns_owed(self) -> [Turn] { turns_in_all(@queues.values()) }

proof fn count_by_pieces<T: Exact>(items: [T], piece: fn(T) -> [Turn], test: fn(Turn) -> Bool) {
  claim items.flat_map(piece).count(test) == items.sum(item => piece(item).count(test))

  if not items.is_empty() { count_by_pieces(items[..items.size - 1], piece, test) }
}

proof fn labels_by_batch(queues: [Queue], label: Label) {
  claim label.count_in(turns_in_all(queues))
    == queues.sum(queue => queue.batches.items().sum(open => label.count_in(open.turns())))

  count_by_pieces(queues, queue => turns_in(queue.batches.items()), turn => label.is_for(turn))
  prove every queue in queues {
    label.count_in(turns_in(queue.batches.items()))
      == queue.batches.items().sum(open => label.count_in(open.turns()))
  } by {
    count_by_pieces(queue.batches.items(), open => open.turns(), turn => label.is_for(turn))
  }
}

// What a list to resend calls someone. It has no record, so it can't be compared with a whole turn.
data Label { employer: Name, batch: Name, who: Who }
type Who = id(Name) | position(Int)

spec fn who_is(employee: Employee) -> Who {
  match employee.id {
    :usable(name) => :id(name)
    :unusable(position, _) => :position(position)
  }
}

spec fn Label.is_for(self, turn: Turn) -> Bool {
  turn.employer == @employer and turn.batch == @batch and who_is(turn.employee) == @who
}

spec fn Label.count_in(self, turns: [Turn]) -> Int { turns.count(turn => @is_for(turn)) }

spec fn Label.count_named(self, unstarted: Unstarted) -> Int {
  if unstarted.employer == @employer and unstarted.batch == @batch {
    match @who {
      :id(name) => unstarted.employees.count(each => each == name)
      :position(position) => unstarted.positions.count(each => each == position)
    }
  } else {
    0
  }
}

spec fn Queue.is_for(self, employer: Name) -> Bool {
  every open in @batches.items() { open.employer == employer }
}

spec fn Queue.is_all_ordinary(self) -> Bool {
  every open in @batches.items() { not open.is_urgent }
}

proof fn first_turn_leaves_the_rest(turn: Turn, employees: [Employee], rest: [Employee]) {
  require identical(employees, [turn.employee] + rest), turn.ends_batch == rest.is_empty()
  claim turns_for(turn.employer, turn.batch, turn.is_urgent, employees)
    == [turn] + turns_for(turn.employer, turn.batch, turn.is_urgent, rest)
}

proof fn turns_include(batches: [OpenBatch], others: [OpenBatch], open: OpenBatch) {
  require is_permutation(batches, others + [open])
  claim every turn: Turn {
    turns_in(batches).count_of(turn)
      == turns_in(others).count_of(turn) + open.turns().count_of(turn)
  }
}

// An employer's turns are all in its own queue.
proof fn no_urgent_turn_is_owed(backlog: Backlog, employer: Name) {
  claim if backlog.queues.get(employer) is some(own) and own.is_all_ordinary() {
    every turn: Turn {
      if turn.is_urgent and turn.employer == employer { backlog.turns_owed().count_of(turn) == 0 }
    }
  }
}
