// What a run of days earns, wherever in its weeks it begins and ends.
import ./calendar { Day, Weekday }
import ./lines { Line, Timesheet }
import ./pay { DayHours, Hours, Money, NoRate, Terms }

pub data PeriodPay { regular_hours: Hours, overtime_hours: Hours, amount: Money, lines: List<Line> }

// Pays the days from `from` through `to`. Their weeks are replayed whole, because the other days of
// those weeks need a rate too, and count toward overtime and the running total.
pub fn replay(
  terms: Terms,
  hours: Map<Day, DayHours>,
  week_starts: Weekday,
  from: Day,
  to: Day,
) -> PeriodPay fails NoRate {
  var regular_hours: Hours = 0, overtime_hours: Hours = 0, amount: Money = 0
  var timesheet = Timesheet()
  var week_regular: Hours = 0, week_parts = 0
  for date in Int(from.week_start(week_starts))..Int(to.week_start(week_starts)) + 7 {
    day = Day(date)
    if day.week_start(week_starts).day() == day {
      week_regular = 0
      week_parts = 0
    }

    worked = hours.get(day) else continue
    if worked == 0 { continue }
    earned = pay.for_day(terms, day, worked, week_regular)
    if from <= day <= to {
      regular_hours += earned.regular_hours
      overtime_hours += earned.overtime_hours
      timesheet.add(earned.rate, pay.plain_time, earned.regular_hours)
      timesheet.add(earned.rate, earned.multiplier, earned.overtime_hours)

      // A day gets what it adds to the week's rounded total, so no cent is lost or gained.
      amount += pay.nearest_cent(week_parts + earned.parts) - pay.nearest_cent(week_parts)
    }

    week_regular += earned.regular_hours
    week_parts += earned.parts
  }

  PeriodPay { regular_hours, overtime_hours, amount, lines: timesheet.lines() }
}
