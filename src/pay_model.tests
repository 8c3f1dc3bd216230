// A slow model of README.md's pay rules, which shares nothing with the code. It walks through each
// week a hundredth of an hour at a time, and is compared with the JSON that a bureau would get.
import json
import time
import ./batch { Employee }
import ./reply

type Offset = Int where 0 <= it < 17  // Days are few, so that entries meet.
type Hundredths = Int where 0 <= it <= 2500
type WeekLimit = Int where 0 <= it <= 6000
type Rate = Int where 0 <= it <= 10_000_000_000  // in hundredths of a cent

data Rule {
  daily_after: Hundredths?,
  weekly_after: WeekLimit?,
  percent: Int where 100 <= it <= 1000,
}

data History {
  first_weekday: Int where 1 <= it <= 7,
  first_rate: Rate,
  raises: Map<Offset, Rate>,
  rules: Map<Offset, Rule>,
  hours: Map<Offset, Hundredths>,
  payments: List<(Offset, i32)>,  // Each is for the week of that day, if the day has hours.
}

// The days span a new year, and the start of day numbers in 1970.
fn date(offset: Int) -> time.Date {
  time.Date.of(1969, 12, 25)?.plus_days(offset) else panic("that's a date")
}

fn History.week_of(self, offset: Int) -> Int {
  var start = offset
  while date(start).weekday() != @first_weekday { start -= 1 }
  start
}

fn History.paid_for(self, start: Int) -> List<Int> {
  @payments
    .filter(((day, _)) => @hours.has(day) and @week_of(day) == start)
    .map(((_, cents)) => Int(cents))
}

// Returns a week's regular hours, overtime hours and cents.
fn History.earned_in(self, start: Int) -> (Int, Int, Int) {
  var rate = @first_rate, rule = Rule { daily_after: none, weekly_after: none, percent: 100 }
  var regular = 0, overtime = 0, millionths = 0
  for day in 0..min(start + 7, 17) {
    rate = @raises.get(day) else rate
    rule = @rules.get(day) else rule
    if day < start { continue }
    for so_far_today in 0..(@hours.get(day) else 0) {
      is_long_day = rule.daily_after is some(limit) and so_far_today >= limit
      is_long_week = rule.weekly_after is some(limit) and regular >= limit
      if is_long_day or is_long_week {
        overtime += 1
        millionths += rate * rule.percent
      } else {
        regular += 1
        millionths += rate * 100
      }
    }
  }

  (
    regular,
    overtime,
    millionths / 1_000_000 + if millionths % 1_000_000 >= 500_000 { 1 } else { 0 },
  )
}

fn decimal(units: Int, places: Int = 2) -> Text {
  (whole, fraction) = (units.abs() / 10.pow(places), units.abs() % 10.pow(places))
  "{if units < 0 { "-" } else { "" }}{whole}.{fraction.zero_pad(places)}"
}

fn object(members: [(Text, Text)]) -> Text {
  "\{" + members.map(((name, value)) => "\"{name}\":{value}").join(",") + "}"
}

fn Rule.as_json(self) -> Text {
  object([
    ("daily_after", @daily_after.map(limit => decimal(limit)) else "null"),
    ("weekly_after", @weekly_after.map(limit => decimal(limit)) else "null"),
    ("multiplier", decimal(@percent)),
  ])
}

// `corrections` has a further payment for some weeks, by their dates.
fn History.as_json(self, corrections: Map<Text, Text> = Map()) -> Text {
  weekdays = ["monday", "tuesday", "wednesday", "thursday", "friday", "saturday", "sunday"]
  var rates = @raises.map((day, rate) => ("{date(day)}", decimal(rate, 4)))
  rates.push(("1960-01-01", decimal(@first_rate, 4)))
  var paid = List<(Text, Text)>()
  for start in -6..17 {
    var amounts = @paid_for(start).map(cents => decimal(cents))
    if corrections.get("{date(start)}") is some(amount) { amounts.push(amount) }
    if not amounts.is_empty() { paid.push(("{date(start)}", "[{amounts.join(",")}]")) }
  }

  object([
    ("id", `"ann"`),
    ("week_starts", json.quote(weekdays[@first_weekday - 1])),
    ("rates", object(rates)),
    ("overtime", object(@rules.map((day, rule) => ("{date(day)}", rule.as_json())))),
    ("hours", object(@hours.map((day, worked) => ("{date(day)}", decimal(worked))))),
    ("paid", object(paid)),
  ])
}

fn History.expected_reply(self) -> Text {
  var weeks = List<Text>(), all_earned = 0, all_paid = 0
  for start in -6..17 {
    if @week_of(start) != start { continue }
    (regular, overtime, earned) = @earned_in(start)
    paid = @paid_for(start).sum()
    all_earned += earned
    all_paid += paid
    if earned == paid { continue }
    weeks.push(object([
      ("week", "\"{date(start)}\""),
      ("regular_hours", decimal(regular)),
      ("overtime_hours", decimal(overtime)),
      ("recalculated", decimal(earned)),
      ("paid", decimal(paid)),
      ("difference", decimal(earned - paid)),
    ]))
  }

  object([
    ("type", `"result"`),
    ("employer", `"acme"`),
    ("batch", `"jan"`),
    ("employee", `"ann"`),
    ("recalculated", decimal(all_earned)),
    ("paid", decimal(all_paid)),
    ("back_pay", decimal(all_earned - all_paid)),
    ("weeks", "[{weeks.join(",")}]"),
  ])
}

fn answer(record: Str) -> Text {
  reply.for_employee("acme", "jan", Employee { id: :usable("ann"), record }).line()
}

test "every reply agrees with the model" (history: History) {
  expect answer(history.as_json()) == history.expected_reply() + "\n"
}

data Owed is json.Json { weeks: List<OwedWeek> }
data OwedWeek { week: Text, difference: json.RawJson }

test "a bureau that copies each difference into `paid` owes nothing more" (history: History) {
  owed = json.decode<Owed>(answer(history.as_json()))
  corrections = Map.of(owed.weeks, week => (week.week, Text(week.difference.text())))
  expect answer(history.as_json(corrections)).ends_with(`"back_pay":0.00,"weeks":[]}` + "\n")
}
