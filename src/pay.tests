// In these tests, the week begins on day 0.

pub const after_forty = Overtime { weekly_after: 40, multiplier: 1.5 }

// Each rate and rule comes with the number of the day that it begins on.
pub fn terms_of(rates: [(Int, Rate)], rules: [(Int, Overtime)]) -> Terms {
  Terms {
    rates: Timeline.of(Map.of(rates, ((from, rate)) => (Day(from), rate))),
    overtime: Timeline.of(Map.of(rules, ((from, rule)) => (Day(from), rule))),
  }
}

pub fn from_day_zero(hours: [DayHours]) -> Map<Day, DayHours> {
  var by_day = Map<Day, DayHours>()
  for offset, worked in hours { by_day[Day(offset)] = worked }
  by_day
}

fn pay(rates: [(Int, Rate)], rules: [(Int, Overtime)], hours: [DayHours]) -> WeekPay {
  for_week(terms_of(rates, rules), from_day_zero(hours), Day(0))
}

fn week(regular_hours: Hours, overtime_hours: Hours, amount: Money) -> WeekPay {
  WeekPay { regular_hours, overtime_hours, amount }
}

test "without a rule there's no overtime, and the eighth day is next week's" {
  expect pay([(0, 20)], [], [10, 10, 10, 10, 10, 0, 1, 9]) == week(51, 0, 1020)
}

test "overtime begins just past the weekly threshold" {
  expect pay([(0, 20)], [(0, after_forty)], [8, 8, 8, 8, 8]) == week(40, 0, 800)
  expect pay([(0, 20)], [(0, after_forty)], [8, 8, 8, 8, 8.01]) == week(40, 0.01, 800.30)
}

test "daily overtime doesn't count toward the weekly threshold" {
  both = Overtime { ..after_forty, daily_after: 8 }
  expect pay([(0, 20)], [(0, both)], [12, 12, 12, 8]) == week(32, 12, 1000)
  expect pay([(0, 20)], [(0, both)], [10, 10, 10, 10, 10, 10]) == week(40, 20, 1400)
}

test "a raise in the middle of a week leaves the earlier days' overtime alone" {
  daily = Overtime { daily_after: 8, multiplier: 2 }
  expect pay([(0, 20)], [(0, daily)], [10, 10]).amount == 240 + 240
  expect pay([(0, 20), (1, 30)], [(0, daily)], [10, 10]).amount == 240 + 360
}

test "a threshold that's lowered in the middle of a week doesn't reach back" {
  lowered = Overtime { weekly_after: 10, multiplier: 2 }
  expect pay([(0, 10)], [(0, after_forty), (2, lowered)], [8, 8, 8]) == week(16, 8, 320)
}

test "a week is rounded once, and half a cent goes up" {
  expect pay([(0, 10.004)], [], [1, 1, 1]).amount == 30.01
  expect pay([(0, 10.005)], [], [1]).amount == 10.01
  expect pay([(0, 10.0049)], [], [1]).amount == 10.00
}

test "hours need a rate, but a day off doesn't" {
  expect pay([(1, 20)], [], [8, 8]) fails NoRate { day: Day(0) }
  expect pay([(1, 20)], [], [0, 8]).amount == 160
}

test "the largest week is exact" {
  always_overtime = Overtime { daily_after: 0, multiplier: 10 }
  expect pay([(0, 1_000_000)], [(0, always_overtime)], [25; 7]) == week(0, 175, 1_750_000_000)
}
