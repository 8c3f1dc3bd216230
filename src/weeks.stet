// Replays an employee's past weeks, and compares them with what was paid.
part weeks_proofs, weeks_raises

import json { Json }
import ./calendar { Day, WeekStart, Weekday }
import ./pay { Hours, Money, NoRate, Rate, Terms }
import ./pay_rules { WorkWeek }
import ./period_rules { Work }
import ./replay { Amounts, Compared, Payment, cents }

// Each payment is under the week that it was for.
pub type Record = replay.Record<Map<WeekStart, List<Payment>>>

pub data Week is Json {
  week: WeekStart,
  regular_hours: Hours,
  overtime_hours: Hours,
  recalculated: Money,
  paid: Money,
  difference: Money,
}

pub Week is Compared {
  field = "weeks"

  fn amounts(self) -> Amounts {
    Amounts { recalculated: @recalculated, paid: @paid, difference: @difference }
  }
}

pub data NoExtra is Json {}
pub type Statement = replay.Statement<Week, NoExtra>

// A payment that can't be set against any week's hours.
pub type StrayPayment = not_a_week_start(WeekStart) | no_hours(WeekStart)

pub fn statement(record: Record) -> Statement fails NoRate | StrayPayment {
  spec worked = week_starts_worked(record)

  // Back pay is what every week earns, less every payment in the record.
  claim if succeeds {
    result.recalculated.units == worked.keys().sum(start => cents_earned(record, start))
      and result.paid.units == record.payments.values().sum(payments => cents(payments))
      and result.back_pay.units == result.recalculated.units - result.paid.units
  }

  // A week is listed if it has a difference, with the right amounts, and the list adds up.
  claim if succeeds {
    every week in result.listed {
      worked.has(week.week) and is_replayed_in(record, week) and week.difference != 0
    }
  }

  claim if succeeds {
    every start in worked {
      cents_earned(record, start) == cents_paid(record, start)
        or result.listed.any(week => week.week == start)
    }
  }

  claim if succeeds {
    result.listed.sum(week => week.difference.units) == result.back_pay.units
  }

  // The weeks are oldest first and don't overlap, so each is listed once.
  claim if succeeds { is_oldest_first(result.listed) }

  // A record is rejected only for a missing rate or a stray payment.
  claim succeeds
    == ((every start, _ in record.payments { worked.has(start) })
      and every start in worked { not work_week(record, start).lacks_rate() })

  starts = week_starts_worked(record)
  check_payments(record, starts)
  in_order = starts.keys().sorted()
  weeks = replay_weeks(record, in_order)

  // Sorting and replaying add no week.
  prove every week in weeks { worked.has(week.week) }
  proof sorted_weeks_do_not_overlap(starts, record.week_starts, weeks)
  proof every_payment_counts_once(record, starts)
  replay.summarize(weeks, NoExtra {})
}

fn check_payments(record: Record, worked: Set<WeekStart>) fails StrayPayment {
  claim succeeds == every start, _ in record.payments { worked.has(start) }

  for start, _ in record.payments {
    if worked.has(start) { continue }
    if start.day().week_start(record.week_starts) != start {
      fail StrayPayment.not_a_week_start(start)
    }

    fail StrayPayment.no_hours(start)
  }
}

fn week_starts_worked(record: Record) -> Set<WeekStart> {
  claim every day, _ in record.hours { result.has(day.week_start(record.week_starts)) }
  claim every start in result {
    any day, _ in record.hours { day.week_start(record.week_starts) == start }
  }

  claim every start in result { falls_on(start, record.week_starts) }

  // No day's hours are in a second of these weeks.
  claim every day, _ in record.hours {
    every start in result {
      (Int(start) <= Int(day) < Int(start) + 7) == (start == day.week_start(record.week_starts))
    }
  }

  var starts = Set<WeekStart>()
  for day, _ in record.hours { starts.add(day.week_start(record.week_starts)) }
  starts
}

fn replay_weeks(record: Record, starts: [WeekStart]) -> List<Week> fails NoRate {
  claim succeeds == every start in starts { not work_week(record, start).lacks_rate() }
  claim if succeeds {
    result.map(week => week.week) == starts
      and (every week in result { is_replayed_in(record, week) })
      and result.sum(week => week.recalculated.units)
        == starts.sum(start => cents_earned(record, start))
      and result.sum(week => week.paid.units) == starts.sum(start => cents_paid(record, start))
  }

  terms = record.terms()
  starts.map(start => replay_week(record, terms, start))
}

fn replay_week(record: Record, terms: Terms, start: WeekStart) -> Week fails NoRate {
  proved require identical(terms.rates.changes, record.rates)
    and identical(terms.overtime.changes, record.overtime)
  claim fails == work_week(record, start).lacks_rate()
  claim if succeeds { result.week == start and is_replayed_in(record, result) }

  due = pay.for_week(terms, record.hours, start.day())
  paid: Money = if record.payments.get(start) is some(payments) { payments.sum() } else { 0 }
  Week {
    week: start,
    regular_hours: due.regular_hours,
    overtime_hours: due.overtime_hours,
    recalculated: due.amount,
    paid,
    difference: due.amount - paid,
  }
}
