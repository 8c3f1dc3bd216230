// The terms that payslips.stet's claims use, and its lemmas. Amounts are in cents.
part of payslips

import ./period_rules

spec fn Payslip.covers(self, day: Day) -> Bool { @from <= day <= @to }

spec fn cents_earned(record: Record, payslip: Payslip) -> Int {
  record.work().cents_in(Int(payslip.from), Int(payslip.to))
}

spec fn is_replayed_as(record: Record, payslip: Payslip, listed: Replayed) -> Bool {
  listed.from == payslip.from
    and listed.to == payslip.to
    and listed.regular_hours.units == record.work().regular_in(Int(payslip.from), Int(payslip.to))
    and listed.overtime_hours.units == record.work().overtime_in(Int(payslip.from), Int(payslip.to))
    and listed.recalculated.units == cents_earned(record, payslip)
    and listed.paid.units == cents(payslip.paid)
    and listed.difference.units == cents_earned(record, payslip) - cents(payslip.paid)
    and record.work().has_lines(Int(payslip.from), Int(payslip.to), listed.lines)
    and listed.lines.sum(line => line.amount.units) + listed.rounding.units
      == listed.recalculated.units
}

spec fn is_acceptable(record: Record) -> Bool {
  are_apart(record.payments)
    and (every payslip in record.payments {
      fits(record, payslip) and not lacks_rate_around(record, payslip)
    })
    and (every payslip in record.payments { has_every_week_of(record, payslip) })
    and every day, _ in record.hours {
      any payslip in record.payments { reaches(record, payslip, day) }
    }
}

// Whether it has 1 to 366 days, and an entry for one of them.
spec fn fits(record: Record, payslip: Payslip) -> Bool {
  1 <= Int(payslip.to) - Int(payslip.from) + 1 <= 366
    and any day, _ in record.hours { payslip.covers(day) }
}

// Whether the payslip covers some day of this day's week.
spec fn reaches(record: Record, payslip: Payslip, day: Day) -> Bool {
  start = record.work().week_of(Int(day)).start
  start <= Int(payslip.to) and Int(payslip.from) < start + 7
}

// Whether `hours` has an entry in this date's week.
spec fn has_week_of(record: Record, date: Int) -> Bool {
  start = record.work().week_of(date).start
  any day, _ in record.hours { start <= Int(day) < start + 7 }
}

spec fn has_every_week_of(record: Record, payslip: Payslip) -> Bool {
  every date in Int(payslip.from)..=Int(payslip.to) { has_week_of(record, date) }
}

spec fn is_outside(record: Record, payslips: [Payslip], day: Day) -> Bool {
  record.hours.has(day) and not payslips.any(payslip => payslip.covers(day))
}

spec fn lacks_rate_around(record: Record, payslip: Payslip) -> Bool {
  record.work().lacks_rate_around(Int(payslip.from), Int(payslip.to))
}

spec fn are_apart(payslips: [Payslip]) -> Bool {
  every a in 0..payslips.size {
    every b in 0..payslips.size {
      a == b or payslips[a].to < payslips[b].from or payslips[b].to < payslips[a].from
    }
  }
}

spec fn are_in_order(payslips: [Payslip]) -> Bool {
  (every payslip in payslips { payslip.from <= payslip.to }) and every later in 0..payslips.size {
    every earlier in 0..later { payslips[earlier].to < payslips[later].from }
  }
}

spec fn is_oldest_first(listed: [Replayed]) -> Bool {
  opaque
  every later in 0..listed.size {
    every earlier in 0..later {
      listed[earlier].from <= listed[earlier].to < listed[later].from
    }
  }
}

proof fn every_day_counts_once(record: Record, in_order: [Payslip], outside: [Day]) {
  require is_permutation(in_order, record.payments), are_apart(in_order)
  require every day: Day {
    outside.count_of(day) == if is_outside(record, in_order, day) { 1 } else { 0 }
  }

  claim every day, _ in record.hours {
    record.payments.count(payslip => payslip.covers(day)) + outside.count_of(day) == 1
  }

  claim every day in outside { record.hours.has(day) }
}

// Payslips that cover all of an employee's hours total what the same hours do by weeks.
pub proof fn payslips_total_what_weeks_do(record: Record, weekly: weeks.Record) {
  require identical(record.work(), weekly.work())
  require every day, _ in record.hours {
    any payslip in record.payments { payslip.covers(day) }
  }

  claim if statement(record) succeeds and weeks.statement(weekly) succeeds {
    statement(record).recalculated == weeks.statement(weekly).recalculated
  }

  weeks.weeks_total_their_days(weekly)
  if statement(record) succeeds { payslips_total_their_days(record) }
}

proof fn payslips_total_their_days(record: Record) {
  require are_apart(record.payments)
  require every day, _ in record.hours {
    any payslip in record.payments { payslip.covers(day) }
  }

  claim record.payments.sum(payslip => cents_earned(record, payslip)) == record.work().cents()

  spec work = record.work()
  spec days = record.hours.keys()
  prove every payslip in record.payments {
    cents_earned(record, payslip)
      == days.sum(day => work.cents_between(day, Int(payslip.from), Int(payslip.to)))
  } by {
    period_rules.only_entries_earn(work, Int(payslip.from), Int(payslip.to))
  }

  sum_by_rows_or_columns(
    record.payments,
    days,
    (payslip, day) => work.cents_between(day, Int(payslip.from), Int(payslip.to)),
    payslip => cents_earned(record, payslip),
    day => work.cents_on(Int(day)),
  )
}

// Once each listed payslip's difference has been added to its `paid`, the same history is accepted,
// and has none left.
pub proof fn nothing_is_owed_twice(before: Record, payslips: List<Payslip>) {
  spec after = Record { ..before, payments: payslips }
  claim if statement(before) returns owed and is_settled_by(owed, before.payments, payslips) {
    statement(after) succeeds
      and statement(after).listed.is_empty()
      and statement(after).back_pay == 0
  }

  if statement(before) returns owed and is_settled_by(owed, before.payments, payslips) {
    prove every at, payslip in payslips { cents_earned(after, payslip) == cents(payslip.paid) } by {
      answer_is_its_own(before, before.payments[at])
    }
  }
}

// How a statement lists a payslip, or none if it has no difference.
spec fn answer_to(owed: Statement, payslip: Payslip) -> Replayed? {
  owed.listed[try owed.listed.find_where(listed => listed.from == payslip.from)]
}

spec fn is_settled_by(owed: Statement, before: [Payslip], after: [Payslip]) -> Bool {
  after.size == before.size and every at, payslip in before {
    after[at].from == payslip.from
      and after[at].to == payslip.to
      and cents(after[at].paid)
        == cents(payslip.paid) + (answer_to(owed, payslip)?.difference.units else 0)
  }
}

proof fn answer_is_its_own(record: Record, payslip: Payslip) {
  require record.payments.has(payslip)
  claim if statement(record) returns owed {
    if answer_to(owed, payslip) is some(listed) {
      is_replayed_as(record, payslip, listed) and listed.difference != 0
    } else {
      cents_earned(record, payslip) == cents(payslip.paid)
    }
  }
}
