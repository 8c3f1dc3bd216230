// A slow model of README.md's pay rules, which shares nothing with the code. It walks through each
// week a hundredth of an hour at a time, and is compared with the JSON that a bureau would get.
import json
import time
import ./batch { Employee }
import ./reply

type Offset = Int where 0 <= it < 17  // Days are few, so that entries meet.
type Hundredths = Int where 0 <= it <= 2500
type WeekLimit = Int where 0 <= it <= 6000
type Rate = Int where 0 <= it <= 10_000_000_000  // in hundredths of a cent

data Rule {
  daily_after: Hundredths?,
  weekly_after: WeekLimit?,
  percent: Int where 100 <= it <= 1000,
}

data History {
  first_weekday: Int where 1 <= it <= 7,
  first_rate: Rate,
  raises: Map<Offset, Rate>,
  rules: Map<Offset, Rule>,
  hours: Map<Offset, Hundredths>,
  days_off: Set<Edge>,            // Each has an entry of 0 hours, unless it's in `hours`.
  payments: List<(Offset, i32)>,  // Each is for the week of that day, if the day has hours.
}

// The days span a new year, and the start of day numbers in 1970.
fn date(offset: Int) -> time.Date {
  time.Date.of(1969, 12, 25)?.plus_days(offset) else panic("that's a date")
}

fn History.week_of(self, offset: Int) -> Int {
  var start = offset
  while date(start).weekday() != @first_weekday { start -= 1 }
  start
}

// The days that a record has in `hours`.
fn History.entries(self) -> List<Int> {
  @hours.map((day, _) => Int(day))
    + @days_off.filter(day => not @hours.has(day)).map(day => Int(day))
}

fn History.paid_for(self, start: Int) -> List<Int> {
  @payments
    .filter(((day, _)) => @hours.has(day) and @week_of(day) == start)
    .map(((_, cents)) => Int(cents))
}

// Returns the regular hours, overtime hours and cents of a week, or of its first few days.
fn History.earned_in(self, start: Int, days: Int = 7) -> (Int, Int, Int) {
  var rate = @first_rate, rule = Rule { daily_after: none, weekly_after: none, percent: 100 }
  var regular = 0, overtime = 0, millionths = 0
  for day in 0..min(start + days, 17) {
    rate = @raises.get(day) else rate
    rule = @rules.get(day) else rule
    if day < start { continue }
    for so_far_today in 0..(@hours.get(day) else 0) {
      is_long_day = rule.daily_after is some(limit) and so_far_today >= limit
      is_long_week = rule.weekly_after is some(limit) and regular >= limit
      if is_long_day or is_long_week {
        overtime += 1
        millionths += rate * rule.percent
      } else {
        regular += 1
        millionths += rate * 100
      }
    }
  }

  (
    regular,
    overtime,
    millionths / 1_000_000 + if millionths % 1_000_000 >= 500_000 { 1 } else { 0 },
  )
}

fn decimal(units: Int, places: Int = 2) -> Text {
  (whole, fraction) = (units.abs() / 10.pow(places), units.abs() % 10.pow(places))
  "{if units < 0 { "-" } else { "" }}{whole}.{fraction.zero_pad(places)}"
}

fn object(members: [(Text, Text)]) -> Text {
  "\{" + members.map(((name, value)) => "\"{name}\":{value}").join(",") + "}"
}

fn Rule.as_json(self) -> Text {
  object([
    ("daily_after", @daily_after.map(limit => decimal(limit)) else "null"),
    ("weekly_after", @weekly_after.map(limit => decimal(limit)) else "null"),
    ("multiplier", decimal(@percent)),
  ])
}

// `corrections` has a further payment for some weeks, by their dates.
fn History.as_json(self, corrections: Map<Text, Text> = Map()) -> Text {
  var paid = List<(Text, Text)>()
  for start in -6..17 {
    var amounts = @paid_for(start).map(cents => decimal(cents))
    if corrections.get("{date(start)}") is some(amount) { amounts.push(amount) }
    if not amounts.is_empty() { paid.push(("{date(start)}", "[{amounts.join(",")}]")) }
  }

  @record_with("paid", object(paid))
}

fn History.record_with(self, field: Str, payments: Str) -> Text {
  weekdays = ["monday", "tuesday", "wednesday", "thursday", "friday", "saturday", "sunday"]
  var rates = @raises.map((day, rate) => ("{date(day)}", decimal(rate, 4)))
  rates.push(("1960-01-01", decimal(@first_rate, 4)))
  object([
    ("id", `"ann"`),
    ("week_starts", json.quote(weekdays[@first_weekday - 1])),
    ("rates", object(rates)),
    ("overtime", object(@rules.map((day, rule) => ("{date(day)}", rule.as_json())))),
    ("hours", object(@entries().map(day => ("{date(day)}", decimal(@hours.get(day) else 0))))),
    (field, payments),
  ])
}

fn History.expected_reply(self) -> Text {
  var weeks = List<Text>(), all_earned = 0, all_paid = 0
  for start in -6..17 {
    if @week_of(start) != start { continue }
    (regular, overtime, earned) = @earned_in(start)
    paid = @paid_for(start).sum()
    all_earned += earned
    all_paid += paid
    if earned == paid { continue }
    weeks.push(object([
      ("week", "\"{date(start)}\""),
      ("regular_hours", decimal(regular)),
      ("overtime_hours", decimal(overtime)),
      ("recalculated", decimal(earned)),
      ("paid", decimal(paid)),
      ("difference", decimal(earned - paid)),
    ]))
  }

  object([
    ("type", `"result"`),
    ("employer", `"acme"`),
    ("batch", `"jan"`),
    ("employee", `"ann"`),
    ("recalculated", decimal(all_earned)),
    ("paid", decimal(all_paid)),
    ("back_pay", decimal(all_earned - all_paid)),
    ("weeks", "[{weeks.join(",")}]"),
  ])
}

fn answer(record: Str) -> Text {
  reply.for_employee("acme", "jan", Employee { id: :usable("ann"), record }).line()
}

test "every reply agrees with the model" (history: History) {
  expect answer(history.as_json()) == history.expected_reply() + "\n"
}

data Owed is json.Json { weeks: List<OwedWeek> }
data OwedWeek { week: Text, difference: json.RawJson }

test "a bureau that copies each difference into `paid` owes nothing more" (history: History) {
  owed = json.decode<Owed>(answer(history.as_json()))
  corrections = Map.of(owed.weeks, week => (week.week, Text(week.difference.text())))
  expect answer(history.as_json(corrections)).ends_with(`"back_pay":0.00,"weeks":[]}` + "\n")
}

type Edge = Int where -7 <= it < 24  // A payslip may begin or end beyond the days with hours.

data Slip { from: Edge, to: Edge, paid: List<i32> }

fn Slip.covers(self, day: Int) -> Bool { @from <= day <= @to }

fn quoted_date(offset: Int) -> Text { "\"{date(offset)}\"" }

// `corrections` has a further payment for some payslips, by their first dates.
fn History.with_slips(self, slips: [Slip], corrections: Map<Text, Text> = Map()) -> Text {
  written = slips.map(slip => {
    var amounts = slip.paid.map(cents => decimal(cents))
    if corrections.get("{date(slip.from)}") is some(amount) { amounts.push(amount) }
    object([
      ("from", quoted_date(slip.from)),
      ("to", quoted_date(slip.to)),
      ("paid", "[{amounts.join(",")}]"),
    ])
  })

  @record_with("payslips", "[{written.join(",")}]")
}

fn History.is_reached(self, day: Int, slips: [Slip]) -> Bool {
  [0, 1, 2, 3, 4, 5, 6].any(n => slips.any(slip => slip.covers(@week_of(day) + n)))
}

// Returns the first day that a payslip covers in each week that has no entry, oldest first.
fn History.unsent_days(self, slip: Slip) -> List<Edge> {
  var weeks = Set.of(@entries().map(day => @week_of(day))), unsent = List<Edge>()
  for day in slip.from..=slip.to {
    if weeks.add(@week_of(day)) { unsent.push(day) }
  }

  unsent
}

// Adds an entry of 0 hours to each of the payslips' weeks that has none.
fn History.with_weeks_off(self, slips: [Slip]) -> History {
  var whole = self
  for slip in slips { whole.days_off.extend(whole.unsent_days(slip)) }
  whole
}

// Returns the words that a rejection has to have for an empty week, or none if there isn't one.
fn History.empty_week_in(self, slips: [Slip]) -> Text? {
  slip = try slips.filter(slip => not @unsent_days(slip).is_empty()).min_by(slip => slip.from)
  week = @week_of(@unsent_days(slip)[0])
  "from {date(slip.from)} has no entry in hours for the week of {date(week)}"
}

// Returns the date that a rejection has to name for any other fault, or none if there isn't one.
fn History.fault_in(self, slips: [Slip]) -> Int? {
  var covered = Set<Int>()
  for slip in slips.sorted_by(slip => slip.from) {
    if not @entries().any(day => slip.covers(day)) { return slip.from }
    for day in slip.from..=slip.to {
      if not covered.add(day) { return slip.from }
    }
  }

  @entries().filter(day => not @is_reached(day, slips)).min()
}

// Returns a payslip's cents, and how a result would list it.
fn History.earned_on(self, slip: Slip) -> (Int, Text) {
  var rate = @first_rate, percent = 100, regular = 0, overtime = 0, cents = 0
  var worked = Map<(Int, Int), Int>()
  for day in 0..17 {
    rate = @raises.get(day) else rate
    percent = @rules.get(day)?.percent else percent
    if not slip.covers(day) { continue }
    start = @week_of(day)
    (before, after) = (@earned_in(start, day - start), @earned_in(start, day - start + 1))
    regular += after.0 - before.0
    overtime += after.1 - before.1
    cents += after.2 - before.2
    worked.get_or_insert((rate, 100), 0) += after.0 - before.0
    worked.get_or_insert((rate, percent), 0) += after.1 - before.1
  }

  var lines = List<Text>(), rounding = cents
  for key in worked.keys().sorted() {
    if worked[key] == 0 { continue }
    amount = (key.0 * key.1).mul_div(worked[key], 1_000_000, :half_up) else panic("that fits")
    rounding -= amount
    lines.push(object([
      ("rate", decimal(key.0, 4)),
      ("multiplier", decimal(key.1)),
      ("hours", decimal(worked[key])),
      ("amount", decimal(amount)),
    ]))
  }

  (
    cents,
    object([
      ("from", quoted_date(slip.from)),
      ("to", quoted_date(slip.to)),
      ("regular_hours", decimal(regular)),
      ("overtime_hours", decimal(overtime)),
      ("recalculated", decimal(cents)),
      ("paid", decimal(slip.cents_paid())),
      ("difference", decimal(cents - slip.cents_paid())),
      ("lines", "[{lines.join(",")}]"),
      ("rounding", decimal(rounding)),
    ]),
  )
}

fn Slip.cents_paid(self) -> Int { @paid.sum(cents => Int(cents)) }

fn History.expected_for(self, slips: [Slip]) -> Text {
  var listed = List<Text>(), all_earned = 0, all_paid = 0
  for slip in slips.sorted_by(slip => slip.from) {
    (earned, written) = @earned_on(slip)
    all_earned += earned
    all_paid += slip.cents_paid()
    if earned != slip.cents_paid() { listed.push(written) }
  }

  outside = @entries().sorted().filter(day => not slips.any(slip => slip.covers(day)))
  object([
    ("type", `"result"`),
    ("employer", `"acme"`),
    ("batch", `"jan"`),
    ("employee", `"ann"`),
    ("recalculated", decimal(all_earned)),
    ("paid", decimal(all_paid)),
    ("back_pay", decimal(all_earned - all_paid)),
    ("payslips", "[{listed.join(",")}]"),
    ("outside", "[{outside.map(day => quoted_date(day)).join(",")}]"),
  ])
}

// Divides all the days into payslips, one from each cut, and leaves out those with no hours. They
// come in the order of the cuts, which have their payments.
fn History.divided_at(self, cuts: Map<Edge, List<i32>>) -> List<Slip> {
  var starts = copy cuts
  if not starts.has(-7) { starts[-7] = [] }
  starts
    .map((from, paid) => {
      next = starts.keys().filter(other => other > from).min()
      Slip { from, to: if next is some(other) { other - 1 } else { 23 }, paid }
    })
    .filter(slip => @entries().any(day => slip.covers(day)))
}

fn History.check_reply(self, slips: [Slip]) {
  reply = answer(@with_slips(slips))
  if @fault_in(slips) is some(day) {
    expect reply.starts_with(`{"type":"rejected"`) and reply.contains("{date(day)}")
    expect not reply.contains("week off")
  } else if @empty_week_in(slips) is some(words) {
    expect reply.starts_with(`{"type":"rejected"`) and reply.contains(words)
  } else {
    expect reply == @expected_for(slips) + "\n"
  }
}

test "any payslips are answered or rejected as the model says" (
  history: History,
  slips: List<Slip>,
) {
  history.check_reply(slips)
  history.with_weeks_off(slips).check_reply(slips)
}

test "payslips that are otherwise right are rejected for their earliest empty week" (
  history: History,
  cuts: Map<Edge, List<i32>>,
) {
  history.check_reply(history.divided_at(cuts))
}

data OwedSlips is json.Json { payslips: List<json.RawJson> }
data OwedSlip is json.Json { from: Text, difference: json.RawJson }
data Total is json.Json { recalculated: json.RawJson }

test "payslips that cover every hour agree with the model, and total what the weeks do" (
  drawn: History,
  cuts: Map<Edge, List<i32>>,
) {
  slips = drawn.divided_at(cuts)
  history = drawn.with_weeks_off(slips)
  reply = answer(history.with_slips(slips))
  expect reply == history.expected_for(slips) + "\n"
  expect json.decode<Total>(reply).recalculated.text()
    == json.decode<Total>(answer(history.as_json())).recalculated.text()
}

test "a payslip has the same answer when others are left out" (
  drawn: History,
  cuts: Map<Edge, List<i32>>,
  choices: u32,
) {
  slips = drawn.divided_at(cuts)
  history = drawn.with_weeks_off(slips)
  sent = slips.filter(slip => (choices >> (slip.from + 7)) % 2 == 0)
  var shorter = copy history
  shorter.hours.retain((day, _) => history.is_reached(day, sent))
  shorter.days_off.retain(day => history.is_reached(day, sent))
  reply = answer(shorter.with_slips(sent))
  expect reply == shorter.expected_for(sent) + "\n"

  with_all = answer(history.with_slips(slips))
  expect json.decode<OwedSlips>(reply).payslips.all(listed => with_all.contains(listed.text()))
}

test "a bureau that copies each payslip's difference into its `paid` owes nothing more" (
  drawn: History,
  cuts: Map<Edge, List<i32>>,
) {
  slips = drawn.divided_at(cuts)
  history = drawn.with_weeks_off(slips)
  owed = json.decode<OwedSlips>(answer(history.with_slips(slips))).payslips
    .map(listed => listed.decode<OwedSlip>())
  corrections = Map.of(owed, slip => (slip.from, Text(slip.difference.text())))
  expect answer(history.with_slips(slips, corrections))
    .ends_with(`"back_pay":0.00,"payslips":[],"outside":[]}` + "\n")
}
