// Reads a batch from a line of JSON. Only the employees' ids are read here. Each record is kept as
// text until its turn comes, so a bad one spoils nothing else.
import json { Json }

pub type Name = Text where 1 <= it.size <= 200

pub data Employee { id: Name, record: Text }
pub data Batch { employer: Name, name: Name, employees: List<Employee> }

// The line doesn't have a batch's shape.
pub data NotABatch { reason: Text }

// The employees can't be told apart, so no answer could say whom it's for.
pub data BadIds { employer: Name, batch: Name, reason: Text }

data Envelope is Json { employer: Name, batch: Name, employees: List<json.RawJson> }
data Identity is Json { id: Name }

pub fn parse(line: [u8]) -> Batch fails NotABatch | BadIds {
  // `decode_strict` would refuse the whole batch for a repeated date in one record.
  envelope = json.decode<Envelope>(line) catch e { fail NotABatch { reason: e.public_message() } }
  var employees = List<Employee>(), ids = Set<Text>()
  for index, raw in envelope.employees {
    Identity { id } = raw.decode<Identity>() catch e {
      fail envelope.bad_id(index, e.public_message())
    }

    if not ids.add(id) { fail envelope.bad_id(index, "{id} is listed twice") }
    employees.push(Employee { id, record: raw.text() })
  }

  Batch { employer: envelope.employer, name: envelope.batch, employees }
}

fn Envelope.bad_id(self, index: Int, problem: Str) -> BadIds {
  BadIds { employer: @employer, batch: @batch, reason: "employees[{index}]: {problem}" }
}
