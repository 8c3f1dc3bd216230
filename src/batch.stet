// Reads a batch from a line of JSON. Only the employees' ids are read here. Each record is kept as
// text until its turn comes, so a bad one spoils nothing else.
import json { Json, RawJson }

// No line has room for this many complete records.
const max_records = 250_000

pub type Name = Text where 1 <= it.size <= 200

// A record with no usable id goes by its place in the batch, counted from 0.
pub type Id = usable(Name) | unusable(position: Int, reason: Text)

pub data Employee { id: Id, record: Text }
pub data Batch { employer: Name, name: Name, employees: List<Employee>, is_urgent: Bool = false }

// It has no names if the line doesn't have a batch's shape.
pub data Refusal { employer: Name? = none, batch: Name? = none, reason: Text }

// This is read with `decode`, since `decode_strict` would refuse the whole batch for a repeated
// date in one record.
data Envelope is Json {
  // The names are left to `read_name`, since `decode` would alter half of a surrogate pair.
  employer: RawJson,
  batch: RawJson,

  // A missing or null list is left to `read_records`, since json's reason is for a programmer.
  employees: List<RawJson>?? = none,

  // This is left to `read_urgent`, so that its refusal can have the names.
  urgent: RawJson? = none,
}

data Identity is Json { id: RawJson }

// A line with several faults is refused for the first that's found here.
pub fn parse(line: [u8]) -> Batch fails Refusal {
  envelope = json.decode<Envelope>(line) catch e { fail not_a_batch(e) }
  employer = read_name("employer", envelope.employer) catch e { fail not_a_batch(e) }
  name = read_name("batch", envelope.batch) catch e { fail not_a_batch(e) }
  records = read_records(envelope.employees)

  // It's a batch, so from here on a refusal has its names.
  is_urgent = read_urgent(envelope.urgent)
    else fail Refusal { employer, batch: name, reason: `"urgent": must be true or false` }
  if records.size > max_records {
    fail Refusal { employer, batch: name, reason: "a batch may have at most {max_records} records" }
  }

  Batch { employer, name, employees: read_employees(records), is_urgent }
}

fn not_a_batch(error: json.Error) -> Refusal { Refusal { reason: error.public_message() } }

fn read_records(field: List<RawJson>??) -> [RawJson] fails Refusal {
  match field {
    none => fail Refusal { reason: `"employees": is needed` }
    some(none) => fail Refusal { reason: `"employees": must be a list` }  // It's null.
    some(some(records)) => records
  }
}

// Returns none if the field is given, and is neither true nor false.
fn read_urgent(field: RawJson?) -> Bool? {
  match field?.text() {
    some("true") => true
    some("false") | none => false
    else => none
  }
}

fn read_employees(records: [RawJson]) -> List<Employee> {
  var employees = List.filled_by(records.size, at => Employee {
    id: read_id(at, records[at]),
    record: records[at].text(),
  })

  reject_shared_ids(edit employees)
  employees
}

// There's no knowing which of the records that share an id is right.
fn reject_shared_ids(edit employees: List<Employee>) {
  // Each of those goes by its own position, and no other record is changed.
  claim employees.size == (old employees).size
  claim every at, _ in old employees { is_settled(old employees, at, employees[at]) }

  var uses = Map<Name, Int>()
  for at, employee in employees {
    invariant every name: Name { (uses.get(name) else 0) == count_uses(employees[..at], name) }

    if employee.id is :usable(name) { uses.increment(name) }
  }

  for position, edit employee in employees {
    invariant every at in 0..position { is_settled(old employees, at, employees[at]) }

    if employee.id is :usable(name) and uses.get(name) != 1 {
      employee.id = :unusable(position, "the id {name} is shared with another record")
    }
  }
}

spec fn count_uses(employees: [Employee], name: Name) -> Int {
  employees.count(employee => employee.id == :usable(name))
}

spec fn is_settled(given: [Employee], at: Int, employee: Employee) -> Bool {
  before = given.get(at) else return false
  if before.id is :usable(name) and count_uses(given, name) > 1 {
    employee.record == before.record and employee.id is :unusable(position, _) and position == at
  } else {
    employee == before
  }
}

fn read_id(position: Int, record: RawJson) -> Id {
  name = read_name("id", record.decode<Identity>().id) catch e {
    return :unusable(position, e.public_message())
  }

  :usable(name)
}

fn read_name(field: Str, value: RawJson) -> Name fails json.Error {
  json.decode_strict<Name>(value.text()) catch e { fail json.Error { ..e, path: field } }
}
