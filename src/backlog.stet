// The employees that one connection has yet to answer, and whose turn is next.
//
// Employers share effort by self-clocked fair queueing. An employee is due at the point on a clock
// of effort where their employer will have had enough of it to finish them, and whoever is due
// first goes next. An employer with nothing waiting starts from the clock's present time, so it's
// neither owed for being away nor held to account for earlier work.
import json { Json }
import ./batch { Batch, Employee, Name }

// What even the smallest record costs, in the same units as a byte of one.
const effort_per_employee = 256

// Reading the record is most of the work, and the rest grows in step with it.
fn effort(employee: Employee) -> Int { effort_per_employee + employee.record.size }

// `due` is for the first of the employees that are waiting.
type OpenBatch { number: Int, employer: Name, name: Name, waiting: Deque<Employee>, due: Int }

fn is_due_before(a: OpenBatch, b: OpenBatch) -> Bool { (a.due, a.number) < (b.due, b.number) }

pub type Backlog {
  batches: Heap<OpenBatch> = Heap(),
  batches_added: Int = 0,
  clock: Int = 0,
  last_due: Map<Name, Int> = Map(),  // for each employer that has someone waiting
  pub readonly effort_left: Int = 0,
  pub readonly reading_lead: Int = 0,  // bytes that were read, less the effort of the turns since
}
  // So a backlog is empty as soon as nobody is waiting.
  claim every open in @batches.items() { not open.waiting.is_empty() }

pub data Turn { employer: Name, batch: Name, employee: Employee, ends_batch: Bool }

pub fn Backlog.new() -> Backlog {
  claim result.is_empty()

  Backlog {}
}

pub fn Backlog.is_empty(self) -> Bool {
  claim if result {
    every who: Ticket { @count(who) == 0 }
  }

  claim if result {
    every turn: Turn { @turns_owed(turn) == 0 }
  }

  @batches.is_empty()
}

// Reading a line makes everyone wait, even if it adds nobody.
pub fn Backlog.count_line(edit self, size: Size) {
  @reading_lead = size + if @is_empty() { 0 } else { @reading_lead }
}

// Queues a batch behind any others from its employer.
pub fn Backlog.add(edit self, take batch: Batch) {
  claim every who: Ticket {
    @count(who)
      == (old self).count(who)
        + who.count_in((old batch).employer, (old batch).name, (old batch).employees)
  }

  claim every turn: Turn {
    @turns_owed(turn)
      == (old self).turns_owed(turn)
        + turn.count_in((old batch).employer, (old batch).name, (old batch).employees)
  }

  Batch { employer, name, employees } = take batch
  start = @last_due.get(employer) else @clock
  due = start + effort(employees.first() else return)
  total = employees.sum(employee => effort(employee))
  @last_due[employer] = start + total
  @effort_left += total
  @batches_added += 1

  var waiting = Deque<Employee>()
  for at, employee in take employees {
    invariant identical(waiting.items(), (old batch).employees[..at])

    waiting.push_back(employee)
  }

  @batches.push(OpenBatch { number: @batches_added, employer, name, waiting, due }, is_due_before)
}

// Removes the employee whose turn it is.
pub fn Backlog.next(edit self) -> Turn? {
  claim (result is none) == (old self).is_empty()
  claim every who: Ticket {
    (old self).count(who)
      == @count(who)
        + if result is some(turn) {
          who.count_in(turn.employer, turn.batch, [turn.employee])
        } else {
          0
        }
  }

  // The turn is one that was owed, with that record and that `ends_batch`, and the rest still are.
  claim if result is some(turn) { (old self).turns_owed(turn) > 0 }
  claim every turn: Turn {
    (old self).turns_owed(turn) == @turns_owed(turn) + if result == turn { 1 } else { 0 }
  }

  var open = try @batches.pop(is_due_before)
  spec whole = open
  spec others = @batches.items()
  prove every owed: Turn {
    (old self).turns_owed(owed)
      == owed.count_in_all(others)
        + owed.count_in(whole.employer, whole.name, whole.waiting.items())
  }

  employee = open.waiting.pop_front() else panic("an open batch has someone waiting")
  @clock = open.due
  @effort_left -= effort(employee)
  @reading_lead = max(@reading_lead - effort(employee), 0)
  if @last_due.get(open.employer) == open.due { @last_due.swap_remove(open.employer) }

  turn = Turn {
    employer: open.employer,
    batch: open.name,
    employee,
    ends_batch: open.waiting.is_empty(),
  }

  proof first_turn_leaves_the_rest(turn, whole.waiting.items(), open.waiting.items())
  if open.waiting.first() is some(following) {
    open.due += effort(following)
    @batches.push(open, is_due_before)
  }

  prove every owed: Turn {
    @turns_owed(owed)
      == owed.count_in_all(others)
        + owed.count_in(turn.employer, turn.batch, whole.waiting.items()[1..])
  }

  turn
}

// `positions` has the records with no usable id.
pub data Unstarted { employer: Name, batch: Name, employees: List<Name>, positions: List<Int> = [] }

pub Unstarted is Json { omits_defaults = true }

// Empties the backlog, and names everyone who was waiting, in the order that they were sent.
pub fn Backlog.hand_back(edit self) -> List<Unstarted> {
  claim @is_empty()
  claim every who: Ticket {
    result.sum(unstarted => who.count_named(unstarted)) == (old self).count(who)
  }

  var batches = replace(edit self, Backlog()).batches.into_list()
  batches.sort_by(open => open.number)
  batches.map(open => open.unstarted())
}

fn OpenBatch.unstarted(self) -> Unstarted {
  claim every who: Ticket {
    who.count_named(result) == who.count_in(@employer, @name, @waiting.items())
  }

  var employees = List<Name>(), positions = List<Int>()
  for at, employee in @waiting {
    invariant every name: Name {
      employees.count(each => each == name)
        == @waiting.items()[..at].count(each => label_of(each) == :id(name))
    }

    invariant every position: Int {
      positions.count(each => each == position)
        == @waiting.items()[..at].count(each => label_of(each) == :position(position))
    }

    match employee.id {
      :usable(name) => employees.push(name)
      :unusable(position, _) => positions.push(position)
    }
  }

  Unstarted { employer: @employer, batch: @name, employees, positions }
}

// An employee of a batch, as the bureau knows them. The claims above count each one in and out.
data Ticket { employer: Name, batch: Name, label: Label }
type Label = id(Name) | position(Int)

spec fn label_of(employee: Employee) -> Label {
  match employee.id {
    :usable(name) => :id(name)
    :unusable(position, _) => :position(position)
  }
}

spec fn Ticket.count_in(self, employer: Name, batch: Name, employees: [Employee]) -> Int {
  if employer == @employer and batch == @batch {
    employees.count(employee => label_of(employee) == @label)
  } else {
    0
  }
}

spec fn Ticket.count_named(self, unstarted: Unstarted) -> Int {
  if unstarted.employer == @employer and unstarted.batch == @batch {
    match @label {
      :id(name) => unstarted.employees.count(each => each == name)
      :position(position) => unstarted.positions.count(each => each == position)
    }
  } else {
    0
  }
}

spec fn Backlog.count(self, who: Ticket) -> Int {
  @batches.items().sum(open => who.count_in(open.employer, open.name, open.waiting.items()))
}

// Each of a batch's employees is owed a turn with their own record. The last one's ends the batch,
// and no other does.
spec fn Turn.count_in(self, employer: Name, batch: Name, employees: [Employee]) -> Int {
  opaque

  claim result >= 0

  if employer != @employer or batch != @batch or employees.is_empty() { return 0 }
  last = employees.size - 1
  if @ends_batch {
    if employees[last] == @employee { 1 } else { 0 }
  } else {
    employees[..last].count(employee => employee == @employee)
  }
}

spec fn Turn.count_in_all(self, batches: [OpenBatch]) -> Int {
  batches.sum(open => @count_in(open.employer, open.name, open.waiting.items()))
}

spec fn Backlog.turns_owed(self, turn: Turn) -> Int { turn.count_in_all(@batches.items()) }

proof fn first_turn_leaves_the_rest(turn: Turn, employees: [Employee], rest: [Employee]) {
  require identical(employees, [turn.employee] + rest), turn.ends_batch == rest.is_empty()
  claim every owed: Turn {
    owed.count_in(turn.employer, turn.batch, employees)
      == owed.count_in(turn.employer, turn.batch, rest) + if owed == turn { 1 } else { 0 }
  }
}
