// Replays an employee's payslips, and compares each with what it paid.
import json { Json }
import ./calendar { Day, Weekday }
import ./lines { Line }
import ./pay { DayHours, Hours, Money, NoRate, Overtime, Rate, Terms }
import ./period
import ./replay { Payment }
import ./timeline { Timeline }

pub const max_days = 366

// It covers both `from` and `to`.
pub data Payslip { from: Day, to: Day, paid: List<Payment> }

// This is replay's Record, with `payslips` in place of `paid`.
pub data Record is Json {
  id: Text,
  week_starts: Weekday,
  rates: Map<Day, Rate>,
  overtime: Map<Day, Overtime>,
  hours: Map<Day, DayHours>,
  payslips: List<Payslip>,
}

pub data Replayed is Json {
  from: Day,
  to: Day,
  regular_hours: Hours,
  overtime_hours: Hours,
  recalculated: Money,
  paid: Money,
  difference: Money,
  lines: List<Line>,
  rounding: Money,  // what the lines lack, to add up to `recalculated`
}

// The totals cover every payslip, but only those with a difference are listed. `outside` has the
// days in `hours` that no payslip covers. Both lists are oldest first.
pub data Statement {
  recalculated: Money,
  paid: Money,
  back_pay: Money,
  payslips: List<Replayed>,
  outside: List<Day>,
}

// A payslip that can't be replayed, named by its `from`.
pub type BadPayslip = backward(Day) | too_long(Day) | overlaps(Day, Day) | no_hours(Day)

// An entry in `hours`, in a week that no payslip reaches.
pub data StrayHours { day: Day }

pub fn statement(record: Record) -> Statement fails BadPayslip | StrayHours | NoRate {
  in_order = record.payslips.sorted_by(payslip => payslip.from)
  record.check_payslips(in_order)
  outside = record.outside_days(in_order)
  replayed = record.replay_payslips(in_order)

  recalculated = replayed.sum(payslip => payslip.recalculated)
  paid = replayed.sum(payslip => payslip.paid)
  Statement {
    recalculated,
    paid,
    back_pay: recalculated - paid,
    payslips: replayed.filter(payslip => payslip.difference != 0),
    outside,
  }
}

fn Record.check_payslips(self, in_order: [Payslip]) fails BadPayslip {
  for at, payslip in in_order {
    (from, to) = (payslip.from, payslip.to)
    if to < from { fail BadPayslip.backward(from) }
    if Int(to) - Int(from) >= max_days { fail BadPayslip.too_long(from) }
    if at > 0 and from <= in_order[at - 1].to {
      fail BadPayslip.overlaps(in_order[at - 1].from, from)
    }

    if not @has_hours_in(payslip) { fail BadPayslip.no_hours(from) }
  }
}

fn Record.has_hours_in(self, payslip: Payslip) -> Bool {
  for date in Int(payslip.from)..=Int(payslip.to) {
    if @hours.has(Day(date)) { return true }
  }

  false
}

fn Record.outside_days(self, in_order: [Payslip]) -> List<Day> fails StrayHours {
  outside = @hours.keys().filter(day => not covers_any(in_order, day, day)).sorted()
  for day in outside {
    start = day.week_start(@week_starts).day()
    if not covers_any(in_order, start, start + Day(6)) { fail StrayHours { day } }
  }

  outside
}

// Whether a payslip covers any day from `first` through `last`.
fn covers_any(in_order: [Payslip], first: Day, last: Day) -> Bool {
  ended = in_order.partition_point(payslip => payslip.to < first)
  in_order.get(ended) is some(next) and next.from <= last
}

fn Record.replay_payslips(self, in_order: [Payslip]) -> List<Replayed> fails NoRate {
  terms = Terms { rates: Timeline.of(@rates), overtime: Timeline.of(@overtime) }
  in_order.map(payslip => @replay_payslip(terms, payslip))
}

fn Record.replay_payslip(self, terms: Terms, payslip: Payslip) -> Replayed fails NoRate {
  due = period.replay(terms, @hours, @week_starts, payslip.from, payslip.to)
  paid: Money = payslip.paid.sum()
  rounding = due.amount - due.lines.sum(line => line.amount)
  Replayed {
    from: payslip.from,
    to: payslip.to,
    regular_hours: due.regular_hours,
    overtime_hours: due.overtime_hours,
    recalculated: due.amount,
    paid,
    difference: due.amount - paid,
    lines: due.lines,
    rounding,
  }
}
