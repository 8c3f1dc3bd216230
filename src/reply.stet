// The lines that the server sends. Each is one JSON object, whose "type" says which it is.
import format
import json { Json }
import ./backlog { Unstarted }
import ./batch { Employee, Id, Name, Refusal }
import ./calendar { Day }
import ./pay { Money, NoRate }
import ./payslips { BadPayslip, EmptyWeek, Replayed, StrayHours }
import ./weeks { StrayPayment, Week }

// Whatever else is wrong with a record is left for the reader of its own kind to explain.
const only_for_names = json.Options { allow_duplicates: true, keep_deeper_raw: true }

pub type Reply =
  | accepted(Accepted)
  | refused(Refusal)
  | result(Result)
  | rejected(Rejected)
  | finished(Finished)
  | resend(Unstarted)
  | closing(Closing)

pub Reply is Json { tag = :member("type") }

pub data Accepted { employer: Name, batch: Name, employees: Int, urgent: Bool = false }

pub Accepted is Json { omits_defaults = true }

pub data Result { employer: Name, batch: Name, employee: Name, statement: format.Flat<Statement> }
pub data Finished { employer: Name, batch: Name }
pub data Closing { reason: CloseReason }

// It has `weeks` if the record has `paid`, and otherwise `payslips` and `outside`.
pub data Statement {
  recalculated: Money,
  paid: Money,
  back_pay: Money,
  weeks: List<Week>? = none,
  payslips: List<Replayed>? = none,
  outside: List<Day>? = none,
}

// It has a `position` in place of an `employee` if the record has no usable id.
pub data Rejected {
  employer: Name,
  batch: Name,
  employee: Name? = none,
  position: Int? = none,
  reason: Text,
}

pub type CloseReason = shutdown | full | idle | too_long

type Record = by_week(weeks.Record) | by_payslip(payslips.Record)
type BothFields {}

pub fn Reply.line(self) -> Text { json.encode(self) + "\n" }

// Does all of one employee's work. The answer is a single reply, so it's whole or it's nothing.
pub fn for_employee(employer: Name, batch: Name, employee: Employee) -> Reply {
  claim result.answers(employer, batch, employee.id)
  claim result.follows_from(employee)

  id = match employee.id {
    :usable(name) => name
    :unusable(position, reason) => return :rejected(Rejected { employer, batch, position, reason })
  }

  statement = read_record(employee.record).statement() catch e {
    reason = match e {
      json.Error(error) => error.public_message()
      BothFields(_) => "a record can't have both paid and payslips"
      NoRate(missing) => "no rate is in force on {missing.day}"
      StrayPayment(:not_a_week_start(day)) => "a payment is for {day}, which doesn't start a week"
      StrayPayment(:no_hours(day)) => "a payment is for the week of {day}, which has no hours"
      BadPayslip(:backward(from)) => "the payslip from {from} ends before it begins"
      BadPayslip(:too_long(from)) => "the payslip from {from} has over {payslips.max_days} days"
      BadPayslip(:overlaps(first, second)) => "the payslips from {first} and {second} share a day"
      BadPayslip(:no_hours(from)) => "the payslip from {from} covers no entry in hours"
      StrayHours(stray) => "there are hours on {stray.day}, but no payslip covers any of that week"
      EmptyWeek(empty) =>
        "the payslip from {empty.from} has no entry in hours for the week of {empty.week}, "
          + "so send that week's hours, or 0 for a week off"
    }

    return :rejected(Rejected { employer, batch, employee: id, reason })
  }

  :result(Result { employer, batch, employee: id, statement: format.Flat(statement) })
}

// This tries `paid` first, so such a record is read only once, and the reasons for rejecting it
// don't mention payslips unless it does.
fn read_record(text: Str) -> Record fails json.Error | BothFields {
  weekly = json.decode_strict<weeks.Record>(text) catch not_weekly {
    fields = json.parse_with(text, only_for_names) catch _ { fail not_weekly }
    if fields.root().get("payslips") is none { fail not_weekly }
    if fields.root().get("paid") is not none { fail BothFields {} }
    return :by_payslip(json.decode_strict<payslips.Record>(text))
  }

  :by_week(weekly)
}

fn Record.statement(self) -> Statement {
  match self {
    :by_week(record) => {
      weeks.Statement { recalculated, paid, back_pay, weeks: listed } = weeks.statement(record)
      Statement { recalculated, paid, back_pay, weeks: listed }
    }
    :by_payslip(record) => {
      payslips.Statement { recalculated, paid, back_pay, payslips: listed, outside } =
        payslips.statement(record)
      Statement { recalculated, paid, back_pay, payslips: listed, outside }
    }
  }
}

pub spec fn Reply.answers(self, employer: Name, batch: Name, id: Id) -> Bool {
  match self {
    :result(answer) =>
      (answer.employer, answer.batch) == (employer, batch) and id == :usable(answer.employee)
    :rejected(answer) => (answer.employer, answer.batch) == (employer, batch) and match id {
      :usable(name) => answer.employee == name and answer.position is none
      :unusable(position, _) => answer.position == position and answer.employee is none
    }
    else => false
  }
}

// A record that has a usable id, and can be read and replayed, gets its whole statement. Any other
// is rejected.
pub spec fn Reply.follows_from(self, employee: Employee) -> Bool {
  if employee.id is not :usable(_) { return self is :rejected(_) }
  if json.decode_strict<weeks.Record>(employee.record) returns record
      and weeks.statement(record) returns expected {
    self is :result(answer) and answer.statement.value.has_weeks_of(expected)
  } else if read_record(employee.record) returns :by_payslip(record)
      and payslips.statement(record) returns expected {
    self is :result(answer) and answer.statement.value.has_payslips_of(expected)
  } else {
    self is :rejected(_)
  }
}

spec fn Statement.has_weeks_of(self, given: weeks.Statement) -> Bool {
  (@recalculated, @paid, @back_pay) == (given.recalculated, given.paid, given.back_pay)
    and @weeks == given.weeks
    and @payslips is none
    and @outside is none
}

spec fn Statement.has_payslips_of(self, given: payslips.Statement) -> Bool {
  (@recalculated, @paid, @back_pay) == (given.recalculated, given.paid, given.back_pay)
    and @weeks is none
    and @payslips == given.payslips
    and @outside == given.outside
}
