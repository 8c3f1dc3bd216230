// The rules for a run of days as plain definitions, for claims, and what follows from them. They
// build on pay_rules.stet, and use its units. A date is a day's number, and a run of days includes
// both `from` and `to`.
import ./calendar { Day, Weekday }
import ./lines { Line, is_ascending }
import ./pay { DayHours, Multiplier, Overtime, Rate }
import ./pay_rules { WorkWeek }
import ./timeline { in_force }

pub spec data Work {
  rates: Map<Day, Rate>,
  rules: Map<Day, Overtime>,
  hours: Map<Day, DayHours>,
  week_starts: Weekday,
}

// How many days into its week a date is. Day 4 was a Monday.
pub spec fn Work.weekday(self, date: Int) -> Int { (date - 4 - Int(@week_starts)).floor_mod(7) }

pub spec fn Work.week_of(self, date: Int) -> WorkWeek {
  WorkWeek { rates: @rates, rules: @rules, hours: @hours, start: date - @weekday(date) }
}

pub spec fn Work.hours_on(self, date: Int) -> Int { @week_of(date).hours_on(@weekday(date)) }

pub spec fn Work.overtime_on(self, date: Int) -> Int {
  opaque
  @week_of(date).overtime_on(@weekday(date), @week_of(date).regular_in(@weekday(date)))
}

pub spec fn Work.regular_on(self, date: Int) -> Int { @hours_on(date) - @overtime_on(date) }

// A day's pay is its week's rounded total at the end of that day, less the day before's.
pub spec fn Work.cents_on(self, date: Int) -> Int {
  opaque
  @week_of(date).cents_in(@weekday(date) + 1) - @week_of(date).cents_in(@weekday(date))
}

pub spec fn Work.hours_on_at(self, date: Int, rate: Rate, multiplier: Multiplier) -> Int {
  opaque
  if in_force(@rates, date) != rate { return 0 }
  percent = in_force(@rules, date)?.multiplier.units else 100
  (if multiplier.units == 100 { @regular_on(date) } else { 0 })
    + if multiplier.units == percent { @overtime_on(date) } else { 0 }
}

pub spec fn Work.regular_in(self, from: Int, to: Int) -> Int {
  range_list(from, to + 1).sum(date => @regular_on(date))
}

pub spec fn Work.overtime_in(self, from: Int, to: Int) -> Int {
  range_list(from, to + 1).sum(date => @overtime_on(date))
}

pub spec fn Work.cents_in(self, from: Int, to: Int) -> Int {
  range_list(from, to + 1).sum(date => @cents_on(date))
}

pub spec fn Work.hours_at(self, from: Int, to: Int, rate: Rate, multiplier: Multiplier) -> Int {
  range_list(from, to + 1).sum(date => @hours_on_at(date, rate, multiplier))
}

// There's one line for each rate and multiplier that has any hours, in ascending order.
pub spec fn Work.has_lines(self, from: Int, to: Int, lines: [Line]) -> Bool {
  opaque
  is_ascending(lines)
    and (every line in lines {
      line.adds_up() and line.hours.units == @hours_at(from, to, line.rate, line.multiplier)
    })
    and every rate: Rate {
      every multiplier: Multiplier {
        @hours_at(from, to, rate, multiplier) == 0
          or lines.any(line => line.rate == rate and line.multiplier == multiplier)
      }
    }
}

pub spec fn Work.lacks_rate_on(self, date: Int) -> Bool {
  @hours_on(date) > 0 and in_force(@rates, date) is none
}

pub spec fn Work.lacks_rate_around(self, from: Int, to: Int) -> Bool {
  opaque
  any date in @week_of(from).start..@week_of(to).start + 7 { @lacks_rate_on(date) }
}

pub proof fn one_more_day(work: Work, from: Int, date: Int) {
  claim if date < from {
    work.regular_in(from, date) == 0
      and work.overtime_in(from, date) == 0
      and work.cents_in(from, date) == 0
  } else {
    work.regular_in(from, date) == work.regular_in(from, date - 1) + work.regular_on(date)
      and work.overtime_in(from, date) == work.overtime_in(from, date - 1) + work.overtime_on(date)
      and work.cents_in(from, date) == work.cents_in(from, date - 1) + work.cents_on(date)
  }

  claim every rate: Rate {
    every multiplier: Multiplier {
      work.hours_at(from, date, rate, multiplier)
        == work.hours_at(from, date - 1, rate, multiplier)
          + if date < from { 0 } else { work.hours_on_at(date, rate, multiplier) }
    }
  }

  claim if work.hours_on(date) == 0 {
    work.overtime_on(date) == 0 and work.cents_on(date) == 0 and every rate: Rate {
      every multiplier: Multiplier { work.hours_on_at(date, rate, multiplier) == 0 }
    }
  }
}

// What all the days in `hours` earn.
pub spec fn Work.cents(self) -> Int { @hours.keys().sum(day => @cents_on(Int(day))) }

pub spec fn Work.cents_between(self, day: Day, from: Int, to: Int) -> Int {
  if from <= Int(day) <= to { @cents_on(Int(day)) } else { 0 }
}

// A run of days earns what its entries in `hours` do.
pub proof fn only_entries_earn(work: Work, from: Int, to: Int) {
  decreases to - from + 1
  claim work.cents_in(from, to) == work.hours.keys().sum(day => work.cents_between(day, from, to))

  if from <= to {
    spec days = work.hours.keys()
    only_entries_earn(work, from, to - 1)
    one_more_day(work, from, to)
    prove days.sum(day => work.cents_between(day, from, to))
      == days.sum(day => work.cents_between(day, from, to - 1))
        + days.sum(day => work.cents_between(day, to, to))
    prove days.sum(day => work.cents_between(day, to, to)) == work.cents_on(to)
  }
}

// The days of a week share out just the week's cents.
pub proof fn days_add_up_to_their_week(work: Work, start: Int, days: Int) {
  require work.weekday(start) == 0, 0 <= days <= 7
  claim work.cents_in(start, start + days - 1) == work.week_of(start).cents_in(days)

  if days > 0 {
    days_add_up_to_their_week(work, start, days - 1)
    one_more_day(work, start, start + days - 1)
  }
}

// Whether two histories have the same hours in the weeks of a run of days, and the same rates up to
// its end.
pub spec fn Work.agrees_on(self, other: Work, from: Int, to: Int) -> Bool {
  @week_starts == other.week_starts
    and identical(@rules, other.rules)
    and (every day: Day {
      if Int(day) <= to { @rates.get(day) == other.rates.get(day) }
    })
    and every day: Day {
      if @week_of(from).start <= Int(day) < @week_of(to).start + 7 {
        @hours.get(day) == other.hours.get(day)
      }
    }
}

// Nothing else makes a difference to what those days earn.
pub proof fn agreeing_runs_earn_the_same(a: Work, b: Work, from: Int, to: Int) {
  require a.agrees_on(b, from, to)
  claim a.regular_in(from, to) == b.regular_in(from, to)
  claim a.overtime_in(from, to) == b.overtime_in(from, to)
  claim a.cents_in(from, to) == b.cents_in(from, to)
  claim every rate: Rate {
    every multiplier: Multiplier {
      a.hours_at(from, to, rate, multiplier) == b.hours_at(from, to, rate, multiplier)
    }
  }

  prove every date in from..=to { is_same_day(a, b, date) } by {
    prove a.week_of(from).start <= a.week_of(date).start
    agreeing_days_earn_the_same(a, b, date)
  }
}

spec fn is_same_day(a: Work, b: Work, date: Int) -> Bool {
  a.hours_on(date) == b.hours_on(date)
    and a.overtime_on(date) == b.overtime_on(date)
    and a.cents_on(date) == b.cents_on(date)
    and every rate: Rate {
      every multiplier: Multiplier {
        a.hours_on_at(date, rate, multiplier) == b.hours_on_at(date, rate, multiplier)
      }
    }
}

proof fn agreeing_days_earn_the_same(a: Work, b: Work, date: Int) {
  require a.agrees_on(b, date, date)
  claim is_same_day(a, b, date)

  timeline.later_changes_are_ignored(a.rates, b.rates, date)
  pay_rules.later_days_are_ignored(a.week_of(date), b.week_of(date), a.weekday(date))
}

pub proof fn there_is_one_set_of_lines(work: Work, from: Int, to: Int, a: [Line], b: [Line]) {
  require work.has_lines(from, to, a), work.has_lines(from, to, b)
  claim a == b

  prove every line in b { a.has(line) }
}

// However a week is rounded, no day costs the employee money, or is a whole cent from what it
// earned.
pub proof fn rounding_moves_less_than_a_cent(work: Work, date: Int) {
  spec earned = work.week_of(date).pay_on(work.weekday(date))
  claim work.cents_on(date) >= 0
  claim earned - 1_000_000 < work.cents_on(date) * 1_000_000 < earned + 1_000_000

  never_negative(work.week_of(date), work.weekday(date) + 1)
}

proof fn never_negative(week: WorkWeek, days: Int) {
  claim week.pay_in(days) >= 0 and week.pay_on(days) >= 0

  if days > 0 { never_negative(week, days - 1) }
}
