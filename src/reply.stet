// The lines that the server sends. Each is one JSON object, whose "type" says which it is.
import format
import json { Json }
import ./backlog { Unstarted }
import ./batch { Employee, Id, Name, Refusal }
import ./pay { NoRate }
import ./payslips { BadPayslip, EmptyWeek, StrayHours }
import ./weeks { StrayPayment }

// Whatever else is wrong with a record is left for the reader of its own kind to explain.
const only_for_names = json.Options { allow_duplicates: true, keep_deeper_raw: true }

pub type Reply =
  | accepted(Accepted)
  | refused(Refusal)
  | result_by_week(Result<weeks.Statement>)
  | result_by_payslip(Result<payslips.Statement>)
  | rejected(Rejected)
  | finished(Finished)
  | resend(Unstarted)
  | closing(Closing)

pub data Accepted { employer: Name, batch: Name, employees: Int, urgent: Bool = false }

pub Accepted is Json { omits_defaults = true }

pub data Result<S> { employer: Name, batch: Name, employee: Name, statement: format.Flat<S> }
pub data Finished { employer: Name, batch: Name }
pub data Closing { reason: CloseReason }

// It has a `position` in place of an `employee` if the record has no usable id.
pub data Rejected {
  employer: Name,
  batch: Name,
  employee: Name? = none,
  position: Int? = none,
  reason: Text,
}

pub type CloseReason = shutdown | full | idle | too_long

type AnyRecord = by_week(weeks.Record) | by_payslip(payslips.Record)
type BothFields {}

// Two cases have the same "type", which json's own `tag` doesn't allow.
pub fn Reply.line(take self) -> Text {
  match take self {
    :accepted(body) => tagged("accepted", body)
    :refused(body) => tagged("refused", body)
    :result_by_week(body) => tagged("result", body)
    :result_by_payslip(body) => tagged("result", body)
    :rejected(body) => tagged("rejected", body)
    :finished(body) => tagged("finished", body)
    :resend(body) => tagged("resend", body)
    :closing(body) => tagged("closing", body)
  }
}

data Tagged<T> { tag: Str, body: format.Flat<T> }

Tagged<T: Json> is Json { tag as "type" }

fn tagged<T: Json>(tag: Str, take body: T) -> Text {
  json.encode(Tagged { tag, body: format.Flat(body) }) + "\n"
}

// Does all of one employee's work. The answer is a single reply, so it's whole or it's nothing.
pub fn for_employee(employer: Name, batch: Name, employee: Employee) -> Reply {
  claim result.answers(employer, batch, employee.id)
  claim result.follows_from(employee)

  id = match employee.id {
    :usable(name) => name
    :unusable(position, reason) => return :rejected(Rejected { employer, batch, position, reason })
  }

  {
    match read_record(employee.record) {
      :by_week(record) => :result_by_week(Result(employer, batch, id, weeks.statement(record)))
      :by_payslip(record) =>
        :result_by_payslip(Result(employer, batch, id, payslips.statement(record)))
    }
  } catch e {
    reason = match e {
      json.Error(error) => error.public_message()
      BothFields(_) => "a record can't have both paid and payslips"
      NoRate(missing) => "no rate is in force on {missing.day}"
      StrayPayment(:not_a_week_start(day)) => "a payment is for {day}, which doesn't start a week"
      StrayPayment(:no_hours(day)) => "a payment is for the week of {day}, which has no hours"
      BadPayslip(:backward(from)) => "the payslip from {from} ends before it begins"
      BadPayslip(:too_long(from)) => "the payslip from {from} has over {payslips.max_days} days"
      BadPayslip(:overlaps(first, second)) => "the payslips from {first} and {second} share a day"
      BadPayslip(:no_hours(from)) => "the payslip from {from} covers no entry in hours"
      StrayHours(stray) => "there are hours on {stray.day}, but no payslip covers any of that week"
      EmptyWeek(empty) =>
        "the payslip from {empty.from} has no entry in hours for the week of {empty.week}, "
          + "so send that week's hours, or 0 for a week off"
    }

    :rejected(Rejected { employer, batch, employee: id, reason })
  }
}

fn Result.new<S>(employer: Name, batch: Name, employee: Name, take statement: S) -> Result<S> {
  Result { employer, batch, employee, statement: format.Flat(statement) }
}

// This tries `paid` first, so such a record is read only once, and the reasons for rejecting it
// don't mention payslips unless it does.
fn read_record(text: Str) -> AnyRecord fails json.Error | BothFields {
  weekly = json.decode_strict<weeks.Record>(text) catch not_weekly {
    fields = json.parse_with(text, only_for_names) catch _ { fail not_weekly }
    if fields.root().get("payslips") is none { fail not_weekly }
    if fields.root().get("paid") is not none { fail BothFields {} }
    return :by_payslip(json.decode_strict<payslips.Record>(text))
  }

  :by_week(weekly)
}

pub spec fn Reply.answers(self, employer: Name, batch: Name, id: Id) -> Bool {
  match self {
    :result_by_week(answer) => answer.is_for(employer, batch, id)
    :result_by_payslip(answer) => answer.is_for(employer, batch, id)
    :rejected(answer) => (answer.employer, answer.batch) == (employer, batch) and match id {
      :usable(name) => answer.employee == name and answer.position is none
      :unusable(position, _) => answer.position == position and answer.employee is none
    }
    else => false
  }
}

spec fn Result.is_for(self, employer: Name, batch: Name, id: Id) -> Bool {
  (@employer, @batch) == (employer, batch) and id == :usable(@employee)
}

// A record that has a usable id, and can be read and replayed, gets its whole statement. Any other
// is rejected.
pub spec fn Reply.follows_from(self, employee: Employee) -> Bool {
  if employee.id is not :usable(_) { return self is :rejected(_) }
  if json.decode_strict<weeks.Record>(employee.record) returns record
      and weeks.statement(record) returns expected {
    self is :result_by_week(answer) and answer.statement.value == expected
  } else if read_record(employee.record) returns :by_payslip(record)
      and payslips.statement(record) returns expected {
    self is :result_by_payslip(answer) and answer.statement.value == expected
  } else {
    self is :rejected(_)
  }
}
