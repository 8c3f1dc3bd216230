// Replays an employee's payslips, and compares each with what it paid.
part payslips_proofs, payslips_changes

import json { Json }
import ./calendar { Day, WeekStart, Weekday }
import ./lines { Line }
import ./pay { Hours, Money, NoRate, Rate, Terms }
import ./period
import ./replay { Amounts, Compared, Payment, cents }
import ./weeks

pub const max_days = 366

// It covers both `from` and `to`.
pub data Payslip { from: Day, to: Day, paid: List<Payment> }

pub type Record = replay.Record<List<Payslip>>

pub data Replayed is Json {
  from: Day,
  to: Day,
  regular_hours: Hours,
  overtime_hours: Hours,
  recalculated: Money,
  paid: Money,
  difference: Money,
  lines: List<Line>,
  rounding: Money,  // what the lines lack, to add up to `recalculated`
}

pub Replayed is Compared {
  field = "payslips"

  fn amounts(self) -> Amounts {
    Amounts { recalculated: @recalculated, paid: @paid, difference: @difference }
  }
}

// The days in `hours` that no payslip covers, oldest first.
pub data Outside is Json { outside: List<Day> }
pub type Statement = replay.Statement<Replayed, Outside>

// A payslip that can't be replayed, named by its `from`.
pub type BadPayslip = backward(Day) | too_long(Day) | overlaps(Day, Day) | no_hours(Day)

// An entry in `hours`, in a week that no payslip reaches.
pub data StrayHours { day: Day }

// A week of the payslip that begins on `from`, with no entry in `hours`. It may have been left out,
// and replaying it as a week off would show its pay as an overpayment.
pub data EmptyWeek { from: Day, week: WeekStart }

pub fn statement(record: Record) -> Statement fails BadPayslip | StrayHours | NoRate | EmptyWeek {
  // Back pay is what every payslip's days earn, less every payment in the record.
  claim if succeeds {
    result.recalculated.units == record.payments.sum(payslip => cents_earned(record, payslip))
      and result.paid.units == record.payments.sum(payslip => cents(payslip.paid))
      and result.back_pay.units == result.recalculated.units - result.paid.units
  }

  // A payslip is listed if it has a difference, with the right amounts, and the list adds up.
  claim if succeeds {
    every listed in result.listed {
      listed.difference != 0
        and any payslip in record.payments { is_replayed_as(record, payslip, listed) }
    }
  }

  claim if succeeds {
    every payslip in record.payments {
      cents_earned(record, payslip) == cents(payslip.paid)
        or any listed in result.listed { is_replayed_as(record, payslip, listed) }
    }
  }

  claim if succeeds {
    result.listed.sum(listed => listed.difference.units) == result.back_pay.units
  }

  // They're oldest first and don't overlap, so each is listed once.
  claim if succeeds { is_oldest_first(result.listed) }

  // Every day's hours are on exactly one payslip, or else the day is named once in `outside`.
  claim if succeeds {
    every day, _ in record.hours {
      record.payments.count(payslip => payslip.covers(day))
          + result.extra.value.outside.count_of(day)
        == 1
    }
  }

  claim if succeeds {
    result.extra.value.outside.is_sorted()
      and every day in result.extra.value.outside { record.hours.has(day) }
  }

  // No day of a payslip is answered for unless something was sent for its week.
  claim if succeeds {
    every payslip in record.payments {
      every date in Int(payslip.from)..=Int(payslip.to) { has_week_of(record, date) }
    }
  }

  claim succeeds == is_acceptable(record)

  in_order = record.payments.sorted_by(payslip => payslip.from)
  check_payslips(record, in_order)
  outside = outside_days(record, in_order)
  replayed = replay_payslips(record, in_order)
  for payslip in in_order { check_weeks(record, payslip) }
  proof every_day_counts_once(record, in_order, outside)
  replay.summarize(replayed, Outside { outside })
}

fn check_payslips(record: Record, in_order: [Payslip]) fails BadPayslip {
  proved require every later in 0..in_order.size {
    every earlier in 0..later { in_order[earlier].from <= in_order[later].from }
  }

  claim succeeds == (are_apart(in_order) and every payslip in in_order { fits(record, payslip) })
  claim if succeeds { are_in_order(in_order) }

  for at, payslip in in_order {
    (from, to) = (payslip.from, payslip.to)
    if to < from { fail BadPayslip.backward(from) }
    if Int(to) - Int(from) >= max_days { fail BadPayslip.too_long(from) }
    if at > 0 and from <= in_order[at - 1].to {
      fail BadPayslip.overlaps(in_order[at - 1].from, from)
    }

    if not has_hours_in(record, from, to) { fail BadPayslip.no_hours(from) }
  }
}

fn check_weeks(record: Record, payslip: Payslip) fails EmptyWeek {
  proved require payslip.from <= payslip.to
  claim succeeds == has_every_week_of(record, payslip)

  var start = payslip.from.week_start(record.week_starts).day()
  while start <= payslip.to {
    invariant record.work().weekday(Int(start)) == 0 and Int(payslip.from) < Int(start) + 7

    if not has_hours_in(record, start, start + Day(6)) {
      fail EmptyWeek { from: payslip.from, week: WeekStart(Int(start)) }
    }

    start += Day(7)
  }
}

fn has_hours_in(record: Record, first: Day, last: Day) -> Bool {
  claim result == any day, _ in record.hours { first <= day <= last }

  for date in Int(first)..=Int(last) {
    if record.hours.has(Day(date)) { return true }
  }

  false
}

fn outside_days(record: Record, in_order: [Payslip]) -> List<Day> fails StrayHours {
  proved require are_in_order(in_order)
  claim succeeds == every day, _ in record.hours {
    any payslip in in_order { reaches(record, payslip, day) }
  }

  claim if succeeds {
    result.is_sorted() and every day: Day {
      result.count_of(day) == if is_outside(record, in_order, day) { 1 } else { 0 }
    }
  }

  var outside = List<Day>()
  for day, _ in record.hours {
    invariant every each: Day {
      outside.count_of(each)
        == if is_outside(record, in_order, each) and not _rest.has(each) { 1 } else { 0 }
    }

    if not covers_any(in_order, day, day) { outside.push(day) }
  }

  outside.sort()
  prove every day: Day { outside.has(day) == is_outside(record, in_order, day) }
  prove every day, _ in record.hours {
    outside.has(day) or any payslip in in_order { reaches(record, payslip, day) }
  }

  for at, day in outside {
    invariant every earlier in outside[..at] {
      any payslip in in_order { reaches(record, payslip, earlier) }
    }

    start = day.week_start(record.week_starts).day()
    if not covers_any(in_order, start, start + Day(6)) { fail StrayHours { day } }
  }

  outside
}

// Whether a payslip covers any day from `first` through `last`.
fn covers_any(in_order: [Payslip], first: Day, last: Day) -> Bool {
  proved require are_in_order(in_order)
  claim result == any payslip in in_order { first <= payslip.to and payslip.from <= last }

  ended = in_order.partition_point(payslip => payslip.to < first)
  in_order.get(ended) is some(next) and next.from <= last
}

fn replay_payslips(record: Record, in_order: [Payslip]) -> List<Replayed> fails NoRate {
  proved require are_in_order(in_order)
  claim succeeds == every payslip in in_order { not lacks_rate_around(record, payslip) }
  claim if succeeds {
    result.size == in_order.size
      and (every at, payslip in in_order { is_replayed_as(record, payslip, result[at]) })
      and is_oldest_first(result)
  }

  claim if succeeds {
    result.sum(listed => listed.recalculated.units)
        == in_order.sum(payslip => cents_earned(record, payslip))
      and result.sum(listed => listed.paid.units) == in_order.sum(payslip => cents(payslip.paid))
  }

  terms = record.terms()
  in_order.map(payslip => replay_payslip(record, terms, payslip))
}

fn replay_payslip(record: Record, terms: Terms, payslip: Payslip) -> Replayed fails NoRate {
  proved require identical(terms.rates.changes, record.rates)
    and identical(terms.overtime.changes, record.overtime)
  proved require payslip.from <= payslip.to
  claim fails == lacks_rate_around(record, payslip)
  claim if succeeds { is_replayed_as(record, payslip, result) }

  due = period.replay(terms, record.hours, record.week_starts, payslip.from, payslip.to)
  paid: Money = payslip.paid.sum()
  rounding = due.amount - due.lines.sum(line => line.amount)
  Replayed {
    from: payslip.from,
    to: payslip.to,
    regular_hours: due.regular_hours,
    overtime_hours: due.overtime_hours,
    recalculated: due.amount,
    paid,
    difference: due.amount - paid,
    lines: due.lines,
    rounding,
  }
}
