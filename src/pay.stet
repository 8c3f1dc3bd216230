// What one week's work earns. The ranges here keep every product exact in 64 bits.
import json { Json }
import ./calendar { Day }
import ./pay_rules { WorkWeek }
import ./timeline { Timeline }

pub type Money = Decimal(2)
pub type Hours = Decimal(2)
pub type DayHours = Hours where 0 <= it <= 25  // A day has 25 hours when the clocks go back.
pub type WeekHours = Hours where 0 <= it <= 175
pub type Rate = Decimal(4) where 0 <= it <= 1_000_000  // for one hour
pub type Multiplier = Decimal(2) where 1 <= it <= 10

// Hours times a rate times a multiplier has eight places, which is in millionths of a cent.
const parts_per_cent = 1_000_000
pub const plain_time: Multiplier = 1

// Hours past either threshold are overtime. Only regular hours count toward the weekly one, so no
// hour is overtime twice.
pub data Overtime is Json {
  daily_after: DayHours? = none,
  weekly_after: WeekHours? = none,
  multiplier: Multiplier,
}

pub data Terms { rates: Timeline<Rate>, overtime: Timeline<Overtime> }

pub data DayPay {
  rate: Rate,
  multiplier: Multiplier,  // for the overtime hours
  regular_hours: Hours,
  overtime_hours: Hours,
  parts: Int,  // millionths of a cent
}

pub data WeekPay { regular_hours: Hours, overtime_hours: Hours, amount: Money }

// Hours were worked on a day before the first rate.
pub data NoRate { day: Day }

// Pays each of the seven days from `start` by the terms of that day, and rounds the total once.
pub fn for_week(terms: Terms, hours: Map<Day, DayHours>, start: Day) -> WeekPay fails NoRate {
  spec week = WorkWeek {
    rates: terms.rates.changes,
    rules: terms.overtime.changes,
    hours,
    start: Int(start),
  }

  claim fails == week.lacks_rate()
  claim if succeeds { result.amount.units == week.cents() }
  claim if succeeds { result.regular_hours.units == week.regular_in(7) }

  // Every hour is counted once.
  claim if succeeds {
    result.regular_hours.units + result.overtime_hours.units == week.hours_in(7)
  }

  var regular_hours: Hours = 0, overtime_hours: Hours = 0, parts = 0
  for offset in 0..7 {
    invariant regular_hours.units == week.regular_in(offset) and parts == week.pay_in(offset)

    day = start + Day(offset)
    worked = hours.get(day) else continue
    if worked == 0 { continue }
    earned = for_day(terms, day, worked, regular_hours)
    prove earned.overtime_hours.units == week.overtime_on(offset, week.regular_in(offset))
    prove earned.parts == week.pay_on(offset)
    regular_hours += earned.regular_hours
    overtime_hours += earned.overtime_hours
    parts += earned.parts
  }

  WeekPay { regular_hours, overtime_hours, amount: nearest_cent(parts) }
}

// Pays a day's hours without rounding, given the week's regular hours before that day.
pub fn for_day(terms: Terms, day: Day, worked: DayHours, regular_so_far: Hours) -> DayPay
    fails NoRate {
  rate = terms.rates.on(day) else fail NoRate { day }
  rule = terms.overtime.on(day) else Overtime { multiplier: plain_time }

  regular = rule.regular_part(worked, regular_so_far)
  overtime = worked - regular
  DayPay {
    rate,
    multiplier: rule.multiplier,
    regular_hours: regular,
    overtime_hours: overtime,
    parts: rate.units * (regular.units * plain_time.units + overtime.units * rule.multiplier.units),
  }
}

// Returns how many of a day's hours aren't overtime, given the week's regular hours before that
// day.
fn Overtime.regular_part(self, worked: DayHours, regular_so_far: Hours) -> Hours {
  var regular: Hours = worked
  if @daily_after is some(limit) { regular = min(regular, limit) }
  if @weekly_after is some(limit) { regular = min(regular, max(limit - regular_so_far, 0)) }
  regular
}

// Half a cent goes to the employee.
pub fn nearest_cent(parts: Int) -> Money {
  require parts >= 0

  Money.units((parts + parts_per_cent / 2) / parts_per_cent)
}
