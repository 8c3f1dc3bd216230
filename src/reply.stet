// The lines that the server sends. Each is one JSON object, whose "type" says which it is.
import format
import json { Json }
import ./backlog { Unstarted }
import ./batch { Employee, Id, Name, Refusal }
import ./pay { NoRate }
import ./replay { Record, Statement, StrayPayment }

pub type Reply =
  | accepted(Accepted)
  | refused(Refusal)
  | result(Result)
  | rejected(Rejected)
  | finished(Finished)
  | resend(Unstarted)
  | closing(Closing)

pub Reply is Json { tag = :member("type") }

pub data Accepted { employer: Name, batch: Name, employees: Int }
pub data Result { employer: Name, batch: Name, employee: Name, statement: format.Flat<Statement> }
pub data Finished { employer: Name, batch: Name }
pub data Closing { reason: CloseReason }

// It has a `position` in place of an `employee` if the record has no usable id.
pub data Rejected {
  employer: Name,
  batch: Name,
  employee: Name? = none,
  position: Int? = none,
  reason: Text,
}

pub type CloseReason = shutdown | full | idle | too_long

pub fn Reply.line(self) -> Text { json.encode(self) + "\n" }

// Does all of one employee's work. The answer is a single reply, so it's whole or it's nothing.
pub fn for_employee(employer: Name, batch: Name, employee: Employee) -> Reply {
  claim result.answers(employer, batch, employee.id)
  claim result.follows_from(employee)

  id = match employee.id {
    :usable(name) => name
    :unusable(position, reason) => return :rejected(Rejected { employer, batch, position, reason })
  }

  statement = replay.statement(json.decode_strict<Record>(employee.record)) catch e {
    reason = match e {
      json.Error(error) => error.public_message()
      NoRate(missing) => "no rate is in force on {missing.day}"
      StrayPayment(:not_a_week_start(day)) => "a payment is for {day}, which doesn't start a week"
      StrayPayment(:no_hours(day)) => "a payment is for the week of {day}, which has no hours"
    }

    return :rejected(Rejected { employer, batch, employee: id, reason })
  }

  :result(Result { employer, batch, employee: id, statement: format.Flat(statement) })
}

pub spec fn Reply.answers(self, employer: Name, batch: Name, id: Id) -> Bool {
  match self {
    :result(answer) =>
      (answer.employer, answer.batch) == (employer, batch) and id == :usable(answer.employee)
    :rejected(answer) => (answer.employer, answer.batch) == (employer, batch) and match id {
      :usable(name) => answer.employee == name and answer.position is none
      :unusable(position, _) => answer.position == position and answer.employee is none
    }
    else => false
  }
}

// A record that has a usable id, and can be read and replayed, gets its whole statement. Any other
// is rejected.
pub spec fn Reply.follows_from(self, employee: Employee) -> Bool {
  if employee.id is :usable(_)
      and json.decode_strict<Record>(employee.record) returns record
      and replay.statement(record) returns expected {
    self is :result(answer) and answer.statement.value == expected
  } else {
    self is :rejected(_)
  }
}
