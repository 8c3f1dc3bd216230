// The pay rules as plain definitions, for claims, and what follows from them. None of this is
// built, and it calls nothing in pay.stet. Hours are in hundredths, and pay is in millionths of a
// cent.
import ./calendar { Day }
import ./pay { DayHours, Overtime, Rate }
import ./timeline { in_force }

// The functions below number a week's days from 0, and take the first `days` of them.
pub spec data WorkWeek {
  rates: Map<Day, Rate>,
  rules: Map<Day, Overtime>,
  hours: Map<Day, DayHours>,
  start: Int,  // the first day's number
}

pub spec fn WorkWeek.date(self, day: Int) -> Int { @start + day }

pub spec fn WorkWeek.hours_on(self, day: Int) -> Int {
  date = Day.of(@date(day)) else return 0
  @hours.get(date)?.units else 0
}

pub spec fn WorkWeek.hours_in(self, days: Int) -> Int {
  if days <= 0 { 0 } else { @hours_in(days - 1) + @hours_on(days - 1) }
}

// Overtime is the larger of what's past the daily threshold and what's past the weekly one.
pub spec fn WorkWeek.overtime_on(self, day: Int, regular_before: Int) -> Int {
  claim 0 <= result <= @hours_on(day)

  rule = in_force(@rules, @date(day)) else return 0
  worked = @hours_on(day)
  past_daily = if rule.daily_after is some(limit) { worked - limit.units } else { 0 }
  past_weekly = if rule.weekly_after is some(limit) {
    regular_before + worked - limit.units
  } else {
    0
  }

  min(worked, max(0, max(past_daily, past_weekly)))
}

pub spec fn WorkWeek.regular_in(self, days: Int) -> Int {
  if days <= 0 { return 0 }
  before = @regular_in(days - 1)
  before + @hours_on(days - 1) - @overtime_on(days - 1, before)
}

pub spec fn WorkWeek.pay_on(self, day: Int) -> Int {
  rate = in_force(@rates, @date(day))?.units else 0
  percent = in_force(@rules, @date(day))?.multiplier.units else 100
  overtime = @overtime_on(day, @regular_in(day))
  rate * ((@hours_on(day) - overtime) * 100 + overtime * percent)
}

pub spec fn WorkWeek.pay_in(self, days: Int) -> Int {
  if days <= 0 { 0 } else { @pay_in(days - 1) + @pay_on(days - 1) }
}

pub spec fn WorkWeek.cents_in(self, days: Int) -> Int { (@pay_in(days) + 500_000) / 1_000_000 }

pub spec fn WorkWeek.cents(self) -> Int { @cents_in(7) }

pub spec fn WorkWeek.lacks_rate_on(self, day: Int) -> Bool {
  @hours_on(day) > 0 and in_force(@rates, @date(day)) is none
}

pub spec fn WorkWeek.lacks_rate(self) -> Bool {
  any day in 0..7 { @lacks_rate_on(day) }
}

// Whatever is done to the rates from `effective` onward, each earlier day earns what it did, even
// in the same week.
pub proof fn raise_does_not_reach_back(
  before: WorkWeek,
  rates: Map<Day, Rate>,
  effective: Day,
  days: Int,
) {
  require every from: Day {
    if from < effective { rates.get(from) == before.rates.get(from) }
  }

  require before.date(days - 1) < Int(effective)
  claim WorkWeek { ..before, rates }.pay_in(days) == before.pay_in(days)

  if days > 0 {
    raise_does_not_reach_back(before, rates, effective, days - 1)
    rates_do_not_decide_overtime(before, rates, days - 1)
    timeline.later_changes_are_ignored(rates, before.rates, before.date(days - 1))
  }
}

pub proof fn rates_do_not_decide_overtime(before: WorkWeek, rates: Map<Day, Rate>, days: Int) {
  claim WorkWeek { ..before, rates }.regular_in(days) == before.regular_in(days)

  if days > 0 { rates_do_not_decide_overtime(before, rates, days - 1) }
}

// No overtime rule, however odd, pays an hour less than that day's rate.
pub proof fn no_hour_is_paid_below_its_rate(week: WorkWeek, day: Int) {
  claim if in_force(week.rates, week.date(day)) is some(rate) {
    week.pay_on(day) >= rate.units * week.hours_on(day) * 100
  }
}

// A week's first days depend only on their own hours, and on the rates so far.
pub proof fn later_days_are_ignored(a: WorkWeek, b: WorkWeek, days: Int) {
  require a.start == b.start, identical(a.rules, b.rules)
  require every day: Day {
    if Int(day) < a.date(days) { a.rates.get(day) == b.rates.get(day) }
  }

  require every day: Day {
    if a.start <= Int(day) < a.date(days) { a.hours.get(day) == b.hours.get(day) }
  }

  claim a.regular_in(days) == b.regular_in(days) and a.pay_in(days) == b.pay_in(days)

  if days > 0 {
    later_days_are_ignored(a, b, days - 1)
    timeline.later_changes_are_ignored(a.rates, b.rates, a.date(days - 1))
    prove a.hours_on(days - 1) == b.hours_on(days - 1)
  }
}
