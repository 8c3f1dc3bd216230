import ./calendar { Weekday }

const ann = `{"id":"ann","week_starts":"monday","rates":{"2026-01-01":20,"2026-03-03":21.5},`
  + `"overtime":{"2026-01-01":{"daily_after":8,"multiplier":1.5}},`
  + `"hours":{"2026-03-02":8,"2026-03-03":10},"paid":{"2026-03-02":[380,5.25]}}`

fn answer(record: Str) -> Reply {
  for_employee("acme", "jan", Employee { id: :usable("ann"), record })
}

// Returns why Ann is rejected after a change to the text of her record.
fn rejection(before: Str, after: Str) -> Text {
  :rejected(rejected) = answer(ann.replace(before, after)) else return "she isn't"
  rejected.reason
}

test "a result has the totals, and each week that differs" {
  expect answer(ann).line()
    == `{"type":"result","employer":"acme","batch":"jan","employee":"ann",`
      + `"recalculated":396.50,"paid":385.25,"back_pay":11.25,"weeks":[{"week":"2026-03-02",`
      + `"regular_hours":16.00,"overtime_hours":2.00,"recalculated":396.50,"paid":385.25,`
      + `"difference":11.25}]}`
      + "\n"
}

test "a record that doesn't add up is rejected, with the reason" {
  expect rejection(`"2026-01-01":20,`, "") == "no rate is in force on 2026-03-02"
  expect rejection(`"2026-03-02":[`, `"2026-03-06":[`)
    == "a payment is for 2026-03-06, which doesn't start a week"
  expect rejection(`"2026-03-02":[`, `"2026-03-09":[`)
    == "a payment is for the week of 2026-03-09, which has no hours"
}

test "nothing in a record is guessed at, rounded or ignored" {
  expect rejection(`,"paid":{"2026-03-02":[380,5.25]}`, "") == `"paid": is needed`
  expect rejection("daily_after", "dayly_after").contains("dayly_after isn't allowed here")
  expect rejection("5.25", "5.255")
    == `"paid.2026-03-02[1]": must have at most 2 digits after the point`
  expect rejection(`03":10`, `02":10`) == `"hours.2026-03-02": appears twice`
  expect rejection(`03":10`, `32":10`)
    == `"hours.2026-03-32": its name must be a date such as 2026-03-02`
}

test "a number outside its range is rejected" {
  expect rejection("5.25", "1e30") == `"paid.2026-03-02[1]": is out of range`
  expect rejection(":10}", each(":25.01}", ":-1}")) == `"hours.2026-03-03": must be 0 to 25`
  expect rejection("21.5", "-21.5") == `"rates.2026-03-03": must be 0 to 1000000`
  expect rejection(":1.5", ":0.5") == `"overtime.2026-01-01.multiplier": must be 1 to 10`
}

test "each range ends exactly where README.md says" {
  (field, inside, outside) = each(
    ("5.25", "10000000000", "10000000000.01"),
    ("5.25", "-10000000000", "-10000000000.01"),
    ("21.5", "0", "-0.0001"),
    ("21.5", "1000000", "1000000.0001"),
    (":1.5", ":1", ":0.99"),
    (":1.5", ":10", ":10.01"),
    (`"daily_after":8`, `"daily_after":25`, `"daily_after":25.01`),
    (`"daily_after":8`, `"weekly_after":0`, `"weekly_after":-0.01`),
    (`"daily_after":8`, `"weekly_after":175`, `"weekly_after":175.01`),
  )
  expect answer(ann.replace(field, inside)) is :result(_)
  expect answer(ann.replace(field, outside)) is :rejected(_)
}

const ann_overtime = `{"2026-01-01":{"daily_after":8,"multiplier":1.5}}`

test "there's no overtime without a rule, or from the date of one that has no threshold" {
  overtime = each(
    `{}`,
    `{"2026-03-04":{"daily_after":8,"multiplier":1.5}}`,
    `{"2026-01-01":{"daily_after":8,"multiplier":1.5},"2026-03-03":{"multiplier":1}}`,
  )
  [week] = statement_for(ann.replace(ann_overtime, overtime)).weeks else panic("one week differs")
  expect week.overtime_hours == 0 and week.recalculated == 375
}

test "an empty rule is rejected, and so is a record that doesn't mention overtime or its week" {
  expect rejection(ann_overtime, `{"2026-01-01":{}}`)
    == `"overtime.2026-01-01.multiplier": is needed`
  expect rejection(`"overtime":` + ann_overtime + ",", "") == `"overtime": is needed`
  expect rejection(`"week_starts":"monday",`, "") == `"week_starts": is needed`
}

test "a number may be in quotes, for a client whose JSON would round it" {
  expect answer(ann.replace("5.25", `"5.25"`)).line() == answer(ann).line()
}

// Ann's record, if she only ever worked 8 hours on one day, at 20.
fn one_day(date: Str, week_starts: Weekday, paid: Str) -> Text {
  """
    \{"id": "ann", "week_starts": "{week_starts.name}", "rates": \{"{date}": 20}, "overtime": \{},
      "hours": \{"{date}": 8}, "paid": \{{paid}}}
    """
}

fn statement_for(record: Str) -> Statement {
  reply = answer(record)
  :result(answered) = reply else panic("that isn't a result: {reply.line()}")
  answered.statement.value
}

test "the first and last weeks can be paid, under the names that their results give them" {
  (date, week_starts) = (each("0001-01-01", "0001-01-06", "9999-12-31"), each(Weekday.all))
  [owed] = statement_for(one_day(date, week_starts, "")).weeks else panic("one week is owed")
  expect statement_for(one_day(date, week_starts, "\"{owed.week}\": [{owed.difference}]"))
    == Statement { recalculated: 160, paid: 160, back_pay: 0, weeks: [] }
}

test "the year 0 has no hours, so it has no other week to pay" {
  expect rejection(`"2026-03-02":8`, `"0000-12-31":8`)
    == `"hours.0000-12-31": its name must be a date such as 2026-03-02`
  expect rejection(`"2026-03-02":[`, `"0000-12-25":[`)
    == "a payment is for the week of 0000-12-25, which has no hours"
  expect rejection(`"2026-03-02":[`, `"0000-01-01":[`)
    == "a payment is for 0000-01-01, which doesn't start a week"
}

test "a difference that's too large for one payment is settled by several" {
  overpaid = `"2026-03-02": [1e10, 1e10`
  expect statement_for(one_day("2026-03-02", :monday, overpaid + "]")).back_pay == -19_999_999_840
  expect statement_for(one_day("2026-03-02", :monday, overpaid + ", -1e10, -9999999840]"))
    == Statement { recalculated: 160, paid: 160, back_pay: 0, weeks: [] }
}
