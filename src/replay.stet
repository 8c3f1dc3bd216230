// Replays an employee's past weeks, and compares them with what was paid.
import json { Json }
import ./calendar { Day, Weekday }
import ./pay { DayHours, Hours, Money, NoRate, Overtime, Rate, Terms }
import ./timeline { Timeline }

// An amount that was paid, or taken back if it's negative.
pub type Payment = Money where -10_000_000_000 <= it <= 10_000_000_000

// An employee's history as it's now known. No field has a default, because one that was left out by
// mistake, such as `paid`, would change what's owed.
pub data Record is Json {
  id: Text,
  week_starts: Weekday,
  rates: Map<Day, Rate>,
  overtime: Map<Day, Overtime>,
  hours: Map<Day, DayHours>,
  paid: Map<Day, List<Payment>>,  // by the first day of the week that they were for
}

pub data Week is Json {
  week: Day,
  regular_hours: Hours,
  overtime_hours: Hours,
  recalculated: Money,
  paid: Money,
  difference: Money,
}

// The totals cover the whole record, but `weeks` has only those with a difference, oldest first.
pub data Statement is Json { recalculated: Money, paid: Money, back_pay: Money, weeks: List<Week> }

// A payment that can't be set against any week's hours.
pub type StrayPayment = not_a_week_start(Day) | no_hours(Day)

pub fn statement(record: Record) -> Statement fails NoRate | StrayPayment {
  starts = record.week_starts_worked()
  for start, _ in record.paid {
    if start.week_start(record.week_starts) != start { fail StrayPayment.not_a_week_start(start) }
    if not starts.has(start) { fail StrayPayment.no_hours(start) }
  }

  terms = record.terms()
  weeks = starts.keys().sorted().map(start => record.replay_week(terms, start))
  recalculated = weeks.sum(week => week.recalculated)
  paid = weeks.sum(week => week.paid)
  Statement {
    recalculated,
    paid,
    back_pay: recalculated - paid,
    weeks: weeks.filter(week => week.difference != 0),
  }
}

fn Record.week_starts_worked(self) -> Set<Day> {
  var starts = Set<Day>()
  for day, _ in @hours { starts.add(day.week_start(@week_starts)) }
  starts
}

fn Record.terms(self) -> Terms {
  Terms { rates: Timeline.of(@rates), overtime: Timeline.of(@overtime) }
}

fn Record.replay_week(self, terms: Terms, start: Day) -> Week fails NoRate {
  due = pay.for_week(terms, @hours, start)
  paid: Money = if @paid.get(start) is some(payments) { payments.sum() } else { 0 }
  Week {
    week: start,
    regular_hours: due.regular_hours,
    overtime_hours: due.overtime_hours,
    recalculated: due.amount,
    paid,
    difference: due.amount - paid,
  }
}
