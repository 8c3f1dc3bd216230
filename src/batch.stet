// Reads a batch from a line of JSON. Only the employees' ids are read here. Each record is kept as
// text until its turn comes, so a bad one spoils nothing else.
import json { Json, RawJson }

pub type Name = Text where 1 <= it.size <= 200

pub data Employee { id: Name, record: Text }
pub data Batch { employer: Name, name: Name, employees: List<Employee> }

// The line doesn't have a batch's shape.
pub data NotABatch { reason: Text }

// The employees can't be told apart, so no answer could say whom it's for.
pub data BadIds { employer: Name, batch: Name, reason: Text }

// `decode_strict` would refuse the whole batch for a repeated date in one record, but `decode`
// would alter a name that has half of a surrogate pair. So these leave the names to `read_name`.
data Envelope is Json { employer: RawJson, batch: RawJson, employees: List<RawJson> }
data Identity is Json { id: RawJson }

pub fn parse(line: [u8]) -> Batch fails NotABatch | BadIds {
  (employer, name, records) = {
    envelope = json.decode<Envelope>(line)
    (
      read_name("employer", envelope.employer),
      read_name("batch", envelope.batch),
      envelope.employees,
    )
  } catch e {
    fail NotABatch { reason: e.public_message() }
  }

  var employees = List<Employee>(), ids = Set<Text>()
  for index, record in records {
    id = read_name("id", record.decode<Identity>().id) catch e {
      fail bad_id(employer, name, index, e.public_message())
    }

    if not ids.add(id) { fail bad_id(employer, name, index, "{id} is listed twice") }
    employees.push(Employee { id, record: record.text() })
  }

  Batch { employer, name, employees }
}

fn read_name(field: Str, value: RawJson) -> Name fails json.Error {
  json.decode_strict<Name>(value.text()) catch e { fail json.Error { ..e, path: field } }
}

fn bad_id(employer: Name, batch: Name, index: Int, problem: Str) -> BadIds {
  BadIds { employer, batch, reason: "employees[{index}]: {problem}" }
}
