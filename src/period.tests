// In these tests, the week begins on day 0, which was a Thursday.
import ./pay { Overtime, Rate }
import ./timeline { Timeline }

const after_forty = Overtime { weekly_after: 40, multiplier: 1.5 }

fn earned(
  rates: [(Int, Rate)],
  rule: Overtime,
  hours: [DayHours],
  from: Int,
  to: Int,
) -> PeriodPay {
  terms = Terms {
    rates: Timeline.of(Map.of(rates, ((since, rate)) => (Day(since), rate))),
    overtime: Timeline.of(Map.of_pairs([(Day(0), rule)])),
  }

  var by_day = Map<Day, DayHours>()
  for offset, worked in hours { by_day[Day(offset)] = worked }
  replay(terms, by_day, :thursday, Day(from), Day(to))
}

fn PeriodPay.totals(self) -> Text { "{@regular_hours} + {@overtime_hours} = {@amount}" }

test "the days before a period count toward its overtime, and each week starts afresh" {
  hours: List<DayHours> = [10, 10, 10, 10, 10, 0, 0, 10, 10]
  expect earned([(0, 20)], after_forty, hours, 0, 1).totals() == "20.00 + 0.00 = 400.00"
  expect earned([(0, 20)], after_forty, hours, 4, 4).totals() == "0.00 + 10.00 = 300.00"
  expect earned([(0, 20)], after_forty, hours, 2, 7).totals() == "30.00 + 10.00 = 900.00"
}

test "a day gets what it adds to its week's rounded total" {
  days = [0, 1, 2, 3, 4, 5, 6, 7].map(
    day => "{earned([(0, 10.005)], after_forty, [1; 8], day, day).amount}"
  )
  expect days == ["10.01", "10.00", "10.01", "10.00", "10.01", "10.00", "10.01", "10.01"]
}

test "any other day of a period's weeks needs a rate, unless it's a day off" {
  expect earned([(1, 20)], after_forty, [8, 8], 1, 1) fails NoRate { day: Day(0) }
  expect earned([], after_forty, [0, 0, 0, 0, 0, 0, 8], 1, 1) fails NoRate { day: Day(6) }
  expect earned([], after_forty, [0, 0, 0, 0, 0, 0, 0, 8], 1, 1).amount == 0
}
