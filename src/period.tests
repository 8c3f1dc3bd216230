// In these tests, the week begins on day 0, which was a Thursday.
import ./pay { Overtime, Rate, after_forty, from_day_zero, terms_of }

fn earned(
  rates: [(Int, Rate)],
  rule: Overtime,
  hours: [DayHours],
  from: Int,
  to: Int,
) -> PeriodPay {
  replay(terms_of(rates, [(0, rule)]), from_day_zero(hours), :thursday, Day(from), Day(to))
}

fn PeriodPay.totals(self) -> Text { "{@regular_hours} + {@overtime_hours} = {@amount}" }

test "the days before a period count toward its overtime, and each week starts afresh" {
  hours: List<DayHours> = [10, 10, 10, 10, 10, 0, 0, 10, 10]
  expect earned([(0, 20)], after_forty, hours, 0, 1).totals() == "20.00 + 0.00 = 400.00"
  expect earned([(0, 20)], after_forty, hours, 4, 4).totals() == "0.00 + 10.00 = 300.00"
  expect earned([(0, 20)], after_forty, hours, 2, 7).totals() == "30.00 + 10.00 = 900.00"
}

test "a day gets what it adds to its week's rounded total" {
  days = [0, 1, 2, 3, 4, 5, 6, 7].map(
    day => "{earned([(0, 10.005)], after_forty, [1; 8], day, day).amount}"
  )
  expect days == ["10.01", "10.00", "10.01", "10.00", "10.01", "10.00", "10.01", "10.01"]
}

test "any other day of a period's weeks needs a rate, unless it's a day off" {
  expect earned([(1, 20)], after_forty, [8, 8], 1, 1) fails NoRate { day: Day(0) }
  expect earned([], after_forty, [0, 0, 0, 0, 0, 0, 8], 1, 1) fails NoRate { day: Day(6) }
  expect earned([], after_forty, [0, 0, 0, 0, 0, 0, 0, 8], 1, 1).amount == 0
}

fn PeriodPay.printed(self) -> List<Text> {
  @lines.map(line => "{line.rate} x {line.multiplier} x {line.hours} = {line.amount}")
}

test "each rate and multiplier has one line, in ascending order" {
  daily = Overtime { daily_after: 8, multiplier: 2 }
  expect earned([(0, 30), (1, 9), (2, 30), (3, 0)], daily, [9, 10, 8, 1], 0, 3).printed() == [
    "0.0000 x 1.00 x 1.00 = 0.00",
    "9.0000 x 1.00 x 8.00 = 72.00",
    "9.0000 x 2.00 x 2.00 = 36.00",
    "30.0000 x 1.00 x 16.00 = 480.00",
    "30.0000 x 2.00 x 1.00 = 60.00",
  ]
}

test "overtime at a multiplier of 1 shares the regular hours' line" {
  period = earned([(0, 20)], Overtime { daily_after: 8, multiplier: 1 }, [10], 0, 0)
  expect period.totals() == "8.00 + 2.00 = 200.00"
  expect period.printed() == ["20.0000 x 1.00 x 10.00 = 200.00"]
}

test "no line is empty, or has hours from outside the period" {
  expect earned([(0, 20), (4, 21), (5, 22), (6, 23)], after_forty, [10, 10, 10, 10, 1, 0, 1], 4, 5)
      .printed()
    == ["21.0000 x 1.50 x 1.00 = 31.50"]
}

test "the largest line is exact" {
  always_overtime = Overtime { daily_after: 0, multiplier: 10 }
  expect earned([(0, 1_000_000)], always_overtime, [25; 366], 0, 365).printed()
    == ["1000000.0000 x 10.00 x 9150.00 = 91500000000.00"]
}
