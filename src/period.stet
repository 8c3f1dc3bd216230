// What a run of days earns, wherever in its weeks it begins and ends.
import ./calendar { Day, Weekday }
import ./lines { Line, Timesheet }
import ./pay { DayHours, DayPay, Hours, Money, Multiplier, NoRate, Rate, Terms }
import ./period_rules { Work }

pub data PeriodPay { regular_hours: Hours, overtime_hours: Hours, amount: Money, lines: List<Line> }

// What a week has come to so far, before it's rounded.
data RunningTotal { regular_hours: Hours = 0, parts: Int = 0 }

// Pays the days from `from` through `to`. Their weeks are replayed whole, because the other days of
// those weeks need a rate too, and count toward overtime and the running total.
pub fn replay(
  terms: Terms,
  hours: Map<Day, DayHours>,
  week_starts: Weekday,
  from: Day,
  to: Day,
) -> PeriodPay fails NoRate {
  spec work = work_of(terms, hours, week_starts)
  proved require from <= to
  claim fails == work.lacks_rate_around(Int(from), Int(to))
  claim if succeeds { result.follows_from(work, Int(from), Int(to)) }

  var regular_hours: Hours = 0, overtime_hours: Hours = 0, amount: Money = 0
  var timesheet = Timesheet(), week = RunningTotal {}
  for date in Int(from.week_start(week_starts))..Int(to.week_start(week_starts)) + 7 {
    spec last = min(date - 1, Int(to))

    invariant work.weekday(date) == 0 or week.is_before(work, date)
    invariant every earlier in work.week_of(Int(from)).start..date {
      not work.lacks_rate_on(earlier)
    }

    invariant regular_hours.units == work.regular_in(Int(from), last)
    invariant overtime_hours.units == work.overtime_in(Int(from), last)
    invariant amount.units == work.cents_in(Int(from), last)
    invariant every rate: Rate {
      every multiplier: Multiplier {
        timesheet.hours_at(rate, multiplier) == work.hours_at(Int(from), last, rate, multiplier)
      }
    }

    proof period_rules.one_more_day(work, Int(from), date)
    day = Day(date)
    if day.week_start(week_starts).day() == day { week = RunningTotal {} }
    (earned, share) = week.add(terms, hours, week_starts, day) else continue
    if not (from <= day <= to) { continue }
    regular_hours += earned.regular_hours
    overtime_hours += earned.overtime_hours
    amount += share
    timesheet.add(earned.rate, pay.plain_time, earned.regular_hours)
    timesheet.add(earned.rate, earned.multiplier, earned.overtime_hours)
  }

  PeriodPay { regular_hours, overtime_hours, amount, lines: timesheet.lines() }
}

// Adds the week's next day, and returns its pay, or none if it has no hours. The day's share is
// what it adds to the rounded total, so no cent of the week is lost or gained.
fn RunningTotal.add(
  edit self,
  terms: Terms,
  hours: Map<Day, DayHours>,
  week_starts: Weekday,
  day: Day,
) -> (DayPay, Money)? fails NoRate {
  spec work = work_of(terms, hours, week_starts)
  spec date = Int(day)
  proved require @is_before(work, date)
  claim fails == work.lacks_rate_on(date)
  claim if succeeds { work.weekday(date + 1) == 0 or @is_before(work, date + 1) }
  claim if succeeds { (result is none) == (work.hours_on(date) == 0) }
  claim if succeeds and result is some((earned, share)) {
    is_pay_on(work, date, earned) and share.units == work.cents_on(date)
  }

  spec week = work.week_of(date)
  spec offset = work.weekday(date)
  prove week.date(offset) == date

  worked = hours.get(day) else return none
  if worked == 0 { return none }
  earned = pay.for_day(terms, day, worked, @regular_hours)
  prove earned.overtime_hours.units == week.overtime_on(offset, week.regular_in(offset))
  prove earned.parts == week.pay_on(offset)
  share = pay.nearest_cent(@parts + earned.parts) - pay.nearest_cent(@parts)
  @regular_hours += earned.regular_hours
  @parts += earned.parts
  (earned, share)
}

pub spec fn PeriodPay.follows_from(self, work: Work, from: Int, to: Int) -> Bool {
  @regular_hours.units == work.regular_in(from, to)
    and @overtime_hours.units == work.overtime_in(from, to)
    and @amount.units == work.cents_in(from, to)
    and work.has_lines(from, to, @lines)
}

spec fn work_of(terms: Terms, hours: Map<Day, DayHours>, week_starts: Weekday) -> Work {
  Work { rates: terms.rates.changes, rules: terms.overtime.changes, hours, week_starts }
}

spec fn RunningTotal.is_before(self, work: Work, date: Int) -> Bool {
  @regular_hours.units == work.week_of(date).regular_in(work.weekday(date))
    and @parts == work.week_of(date).pay_in(work.weekday(date))
}

spec fn is_pay_on(work: Work, date: Int, earned: DayPay) -> Bool {
  earned.regular_hours >= 0
    and earned.overtime_hours >= 0
    and earned.regular_hours.units == work.regular_on(date)
    and earned.overtime_hours.units == work.overtime_on(date)
    and every rate: Rate {
      every multiplier: Multiplier {
        work.hours_on_at(date, rate, multiplier)
          == (if rate == earned.rate and multiplier == 1 { earned.regular_hours.units } else { 0 })
            + if rate == earned.rate and multiplier == earned.multiplier {
              earned.overtime_hours.units
            } else {
              0
            }
      }
    }
}
