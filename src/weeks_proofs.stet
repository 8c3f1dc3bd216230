// The terms that weeks.stet's claims use, and its lemmas. Amounts are in cents.
part of weeks

spec fn work_week(record: Record, start: WeekStart) -> WorkWeek {
  WorkWeek { rates: record.rates, rules: record.overtime, hours: record.hours, start: Int(start) }
}

spec fn cents_earned(record: Record, start: WeekStart) -> Int { work_week(record, start).cents() }

spec fn cents_paid(record: Record, start: WeekStart) -> Int {
  if record.payments.get(start) is some(payments) { cents(payments) } else { 0 }
}

spec fn is_replayed_in(record: Record, week: Week) -> Bool {
  week.regular_hours.units == work_week(record, week.week).regular_in(7)
    and week.regular_hours.units + week.overtime_hours.units
      == work_week(record, week.week).hours_in(7)
    and week.recalculated.units == cents_earned(record, week.week)
    and week.paid.units == cents_paid(record, week.week)
    and week.difference.units == cents_earned(record, week.week) - cents_paid(record, week.week)
}

spec fn falls_on(start: WeekStart, weekday: Weekday) -> Bool {
  (Int(start) - 4).floor_mod(7) == Int(weekday)  // Day 4 was a Monday.
}

spec fn is_oldest_first(weeks: [Week]) -> Bool {
  opaque
  every later in 0..weeks.size {
    every earlier in 0..later { Int(weeks[earlier].week) + 7 <= Int(weeks[later].week) }
  }
}

// Once the differences in a statement have been paid, the same history is accepted, and has none
// left.
pub proof fn nothing_is_owed_twice(before: Record, paid: Map<WeekStart, List<Payment>>) {
  spec after = Record { ..before, payments: paid }
  claim if statement(before) succeeds and adds_only(statement(before).listed, before, after) {
    statement(after) succeeds
  }

  claim if statement(before) succeeds
      and statement(after) succeeds
      and settles(statement(before).listed, before, after) {
    statement(after).listed.is_empty() and statement(after).back_pay == 0
  }

  prove every start: WeekStart { cents_earned(after, start) == cents_earned(before, start) }
  prove if statement(before) succeeds and settles(statement(before).listed, before, after) {
    every start in week_starts_worked(before) {
      cents_paid(after, start) == cents_earned(before, start)
    }
  }

  prove if statement(before) succeeds
      and statement(after) succeeds
      and settles(statement(before).listed, before, after) {
    every week in statement(after).listed { week.difference == 0 }
  }
}

// Whether every week that's new in `paid` is a listed one.
spec fn adds_only(listed: [Week], before: Record, after: Record) -> Bool {
  every start, _ in after.payments {
    before.payments.has(start) or listed.any(week => week.week == start)
  }
}

// Whether each listed week's difference has been paid, and nothing else has.
spec fn settles(listed: [Week], before: Record, after: Record) -> Bool {
  (every week in listed {
    cents_paid(after, week.week) == cents_paid(before, week.week) + week.difference.units
  })
    and every start: WeekStart {
      listed.any(week => week.week == start)
        or cents_paid(after, start) == cents_paid(before, start)
    }
}

proof fn sorted_weeks_do_not_overlap(starts: Set<WeekStart>, weekday: Weekday, weeks: [Week]) {
  spec in_order = starts.keys().sorted()

  require every start in starts { falls_on(start, weekday) }
  require weeks.map(week => week.week) == in_order

  claim is_oldest_first(weeks)
}

proof fn every_payment_counts_once(record: Record, starts: Set<WeekStart>) {
  require every start, _ in record.payments { starts.has(start) }
  claim starts.keys().sum(start => cents_paid(record, start))
    == record.payments.values().sum(payments => cents(payments))

  spec entries = record.payments.entry_list()
  spec days = starts.keys()

  // Each entry of `paid` belongs to exactly one of the weeks.
  prove every entry in entries {
    cents(entry.value) == days.sum(start => if entry.key == start { cents(entry.value) } else { 0 })
  }

  sum_by_rows_or_columns(
    days,
    entries,
    (start, entry) => if entry.key == start { cents(entry.value) } else { 0 },
    start => cents_paid(record, start),
    entry => cents(entry.value),
  )
}

pub proof fn weeks_total_their_days(record: Record) {
  claim if statement(record) succeeds {
    statement(record).recalculated.units == record.work().cents()
  }

  if statement(record) succeeds {
    spec work = record.work()
    spec starts = week_starts_worked(record).keys()
    spec days = record.hours.keys()
    prove every start in starts {
      cents_earned(record, start)
        == days.sum(day => work.cents_between(day, Int(start), Int(start) + 6))
    } by {
      period_rules.days_add_up_to_their_week(work, Int(start), 7)
      period_rules.only_entries_earn(work, Int(start), Int(start) + 6)
    }

    prove every day in days {
      work.cents_on(Int(day))
        == starts.sum(start => work.cents_between(day, Int(start), Int(start) + 6))
    } by {
      one_week_has_the_day(
        work,
        week_starts_worked(record),
        day,
        day.week_start(record.week_starts),
      )
    }

    sum_by_rows_or_columns(
      starts,
      days,
      (start, day) => work.cents_between(day, Int(start), Int(start) + 6),
      start => cents_earned(record, start),
      day => work.cents_on(Int(day)),
    )
  }
}

proof fn one_week_has_the_day(work: Work, starts: Set<WeekStart>, day: Day, own: WeekStart) {
  require every start in starts { falls_on(start, work.week_starts) }
  require starts.has(own), Int(own) <= Int(day) < Int(own) + 7
  claim starts.keys().sum(start => work.cents_between(day, Int(start), Int(start) + 6))
    == work.cents_on(Int(day))

  prove every start in starts { (Int(start) <= Int(day) < Int(start) + 7) == (start == own) }
}
