import ./calendar { Day, Weekday }

const ann = `{"id":"ann","week_starts":"monday","rates":{"2026-01-01":20,"2026-03-03":21.5},`
  + `"overtime":{"2026-01-01":{"daily_after":8,"multiplier":1.5}},`
  + `"hours":{"2026-03-02":8,"2026-03-03":10},"paid":{"2026-03-02":[380,5.25]}}`

fn answer(record: Str) -> Reply {
  for_employee("acme", "jan", Employee { id: :usable("ann"), record })
}

// Returns why Ann is rejected after a change to the text of her record.
fn rejection(before: Str, after: Str) -> Text {
  :rejected(rejected) = answer(ann.replace(before, after)) else return "she isn't"
  rejected.reason
}

test "a result has the totals, and each week that differs" {
  expect answer(ann).line()
    == `{"type":"result","employer":"acme","batch":"jan","employee":"ann",`
      + `"recalculated":396.50,"paid":385.25,"back_pay":11.25,"weeks":[{"week":"2026-03-02",`
      + `"regular_hours":16.00,"overtime_hours":2.00,"recalculated":396.50,"paid":385.25,`
      + `"difference":11.25}]}`
      + "\n"
}

test "a record that doesn't add up is rejected, with the reason" {
  expect rejection(`"2026-01-01":20,`, "") == "no rate is in force on 2026-03-02"
  expect rejection(`"2026-03-02":[`, `"2026-03-06":[`)
    == "a payment is for 2026-03-06, which doesn't start a week"
  expect rejection(`"2026-03-02":[`, `"2026-03-09":[`)
    == "a payment is for the week of 2026-03-09, which has no hours"
}

test "nothing in a record is guessed at, rounded or ignored" {
  expect rejection(`,"paid":{"2026-03-02":[380,5.25]}`, "") == `"paid": is needed`
  expect rejection("daily_after", "dayly_after").contains("dayly_after isn't allowed here")
  expect rejection("5.25", "5.255")
    == `"paid.2026-03-02[1]": must have at most 2 digits after the point`
  expect rejection(`03":10`, `02":10`) == `"hours.2026-03-02": appears twice`
  expect rejection(`03":10`, `32":10`)
    == `"hours.2026-03-32": its name must be a date such as 2026-03-02`
}

test "a number outside its range is rejected" {
  expect rejection("5.25", "1e30") == `"paid.2026-03-02[1]": is out of range`
  expect rejection(":10}", each(":25.01}", ":-1}")) == `"hours.2026-03-03": must be 0 to 25`
  expect rejection("21.5", "-21.5") == `"rates.2026-03-03": must be 0 to 1000000`
  expect rejection(":1.5", ":0.5") == `"overtime.2026-01-01.multiplier": must be 1 to 10`
}

test "each range ends exactly where README.md says" {
  (field, inside, outside) = each(
    ("5.25", "10000000000", "10000000000.01"),
    ("5.25", "-10000000000", "-10000000000.01"),
    ("21.5", "0", "-0.0001"),
    ("21.5", "1000000", "1000000.0001"),
    (":1.5", ":1", ":0.99"),
    (":1.5", ":10", ":10.01"),
    (`"daily_after":8`, `"daily_after":25`, `"daily_after":25.01`),
    (`"daily_after":8`, `"weekly_after":0`, `"weekly_after":-0.01`),
    (`"daily_after":8`, `"weekly_after":175`, `"weekly_after":175.01`),
  )
  expect answer(ann.replace(field, inside)) is :result_by_week(_)
  expect answer(ann.replace(field, outside)) is :rejected(_)
}

const ann_overtime = `{"2026-01-01":{"daily_after":8,"multiplier":1.5}}`

test "there's no overtime without a rule, or from the date of one that has no threshold" {
  overtime = each(
    `{}`,
    `{"2026-03-04":{"daily_after":8,"multiplier":1.5}}`,
    `{"2026-01-01":{"daily_after":8,"multiplier":1.5},"2026-03-03":{"multiplier":1}}`,
  )
  [week] = by_week(ann.replace(ann_overtime, overtime)).listed else panic("one week differs")
  expect week.overtime_hours == 0 and week.recalculated == 375
}

test "an empty rule is rejected, and so is a record that doesn't mention overtime or its week" {
  expect rejection(ann_overtime, `{"2026-01-01":{}}`)
    == `"overtime.2026-01-01.multiplier": is needed`
  expect rejection(`"overtime":` + ann_overtime + ",", "") == `"overtime": is needed`
  expect rejection(`"week_starts":"monday",`, "") == `"week_starts": is needed`
}

test "a number may be in quotes, for a client whose JSON would round it" {
  expect answer(ann.replace("5.25", `"5.25"`)).line() == answer(ann).line()
}

// Ann's record, if she only ever worked 8 hours on one day, at 20.
fn one_day(date: Str, week_starts: Weekday, paid: Str) -> Text {
  """
    \{"id": "ann", "week_starts": "{week_starts.name}", "rates": \{"{date}": 20}, "overtime": \{},
      "hours": \{"{date}": 8}, "paid": \{{paid}}}
    """
}

fn by_week(record: Str) -> weeks.Statement {
  :result_by_week(answered) = answer(record) else panic("it's {answer(record).line()}")
  answered.statement.value
}

fn by_payslip(record: Str) -> payslips.Statement {
  :result_by_payslip(answered) = answer(record) else panic("it's {answer(record).line()}")
  answered.statement.value
}

const settled = `"recalculated":160.00,"paid":160.00,"back_pay":0.00,"weeks":[]`

test "the first and last weeks can be paid, under the names that their results give them" {
  (date, week_starts) = (each("0001-01-01", "0001-01-06", "9999-12-31"), each(Weekday.all))
  [owed] = by_week(one_day(date, week_starts, "")).listed else panic("one week is owed")
  expect reply_to(one_day(date, week_starts, "\"{owed.week}\": [{owed.difference}]")) == settled
}

test "the year 0 has no hours, so it has no other week to pay" {
  expect rejection(`"2026-03-02":8`, `"0000-12-31":8`)
    == `"hours.0000-12-31": its name must be a date such as 2026-03-02`
  expect rejection(`"2026-03-02":[`, `"0000-12-25":[`)
    == "a payment is for the week of 0000-12-25, which has no hours"
  expect rejection(`"2026-03-02":[`, `"0000-01-01":[`)
    == "a payment is for 0000-01-01, which doesn't start a week"
}

test "a difference that's too large for one payment is settled by several" {
  overpaid = `"2026-03-02": [1e10, 1e10`
  expect by_week(one_day("2026-03-02", :monday, overpaid + "]")).back_pay == -19_999_999_840
  expect reply_to(one_day("2026-03-02", :monday, overpaid + ", -1e10, -9999999840]")) == settled
}

// A record for Ann at 20 an hour, with overtime after 40 a week. `rest` says what she was paid.
fn worker(hours: Str, rest: Str, raise: Str = "") -> Text {
  """
    \{"id": "ann", "week_starts": "monday", "rates": \{"2026-01-01": 20{raise}},
      "overtime": \{"2026-01-01": \{"weekly_after": 40, "multiplier": 1.5}},
      "hours": \{{hours}}{rest}}
    """
}

fn slip(from: Str, to: Str, paid: Str = "") -> Text {
  """
    \{"from": "{from}", "to": "{to}", "paid": [{paid}]}
    """
}

fn march(paid: Str) -> Text { slip("2026-03-01", "2026-03-31", paid) }

fn april(paid: Str) -> Text { slip("2026-04-01", "2026-04-30", paid) }

fn with_payslips(slips: [Text]) -> Text { `, "payslips": [` + slips.join(",") + "]" }

// Returns what follows the employee's id in the reply, without the closing brace.
fn reply_to(record: Str) -> Text {
  line = answer(record).line()
  (line.cut_text(`"employee":"ann",`).1 else line).trim_suffix("}\n")
}

const two_mondays = `"2026-03-02": 8, "2026-03-09": 8`

fn fortnight() -> Text { with_payslips([slip("2026-03-02", "2026-03-15", "320")]) }

test "a fortnight that was paid correctly has no differences" {
  expect reply_to(worker(two_mondays, fortnight()))
    == `"recalculated":320.00,"paid":320.00,"back_pay":0.00,"payslips":[],"outside":[]`
}

test "a payslip's result says which hours earned which rate" {
  record = worker(two_mondays, fortnight(), raise: `, "2026-03-09": 21.5`)
  expect for_employee("acme", "march", Employee { id: :usable("ann"), record }).line()
    == `{"type":"result","employer":"acme","batch":"march","employee":"ann",`
      + `"recalculated":332.00,"paid":320.00,"back_pay":12.00,"payslips":[{"from":"2026-03-02",`
      + `"to":"2026-03-15","regular_hours":16.00,"overtime_hours":0.00,"recalculated":332.00,`
      + `"paid":320.00,"difference":12.00,"lines":[`
      + `{"rate":20.0000,"multiplier":1.00,"hours":8.00,"amount":160.00},`
      + `{"rate":21.5000,"multiplier":1.00,"hours":8.00,"amount":172.00}],"rounding":0.00}],`
      + `"outside":[]}`
      + "\n"
}

const five_days =
  `"2026-03-30": 10, "2026-03-31": 10, "2026-04-01": 10, "2026-04-02": 10, "2026-04-03": 10`

// Each of these has a day in every week of its month, apart from the week of March 30.
const march_off =
  `, "2026-03-01": 0, "2026-03-02": 0, "2026-03-09": 0, "2026-03-16": 0, "2026-03-23": 0`

const april_off = `, "2026-04-06": 0, "2026-04-13": 0, "2026-04-20": 0, "2026-04-27": 0`
const both_months = five_days + march_off + april_off

const short_april = `{"from":"2026-04-01","to":"2026-04-30","regular_hours":20.00,`
  + `"overtime_hours":10.00,"recalculated":700.00,"paid":600.00,"difference":100.00,"lines":[`
  + `{"rate":20.0000,"multiplier":1.00,"hours":20.00,"amount":400.00},`
  + `{"rate":20.0000,"multiplier":1.50,"hours":10.00,"amount":300.00}],"rounding":0.00}`

test "overtime goes by the week, even if it's split between payslips" {
  expect reply_to(worker(both_months, with_payslips([april("600"), march("400")])))
    == `"recalculated":1100.00,"paid":1000.00,"back_pay":100.00,"payslips":[`
      + short_april
      + `],"outside":[]`
  expect reply_to(worker(both_months, with_payslips([april("600, 100"), march("400")])))
    == `"recalculated":1100.00,"paid":1100.00,"back_pay":0.00,"payslips":[],"outside":[]`
}

test "a payslip that's sent alone has the same answer, and the rest of its weeks is outside" {
  expect reply_to(worker(five_days + april_off, with_payslips([april("600")])))
    == `"recalculated":700.00,"paid":600.00,"back_pay":100.00,"payslips":[`
      + short_april
      + `],"outside":["2026-03-30","2026-03-31"]`
  expect reply_to(worker(five_days + march_off, with_payslips([march("400")])))
    == `"recalculated":400.00,"paid":400.00,"back_pay":0.00,"payslips":[],`
      + `"outside":["2026-04-01","2026-04-02","2026-04-03"]`
  expect reply_to(worker(five_days + `, "2026-03-27": 8`, with_payslips([april("600")])))
    == `"reason":"there are hours on 2026-03-27, but no payslip covers any of that week"`
}

test "a raise in one payslip leaves the one before it alone" {
  slips = with_payslips([april("600"), march("390")])
  expect reply_to(worker(both_months, slips, raise: `, "2026-04-02": 22`))
    == `"recalculated":1150.00,"paid":990.00,"back_pay":160.00,"payslips":[`
      + `{"from":"2026-03-01","to":"2026-03-31","regular_hours":20.00,"overtime_hours":0.00,`
      + `"recalculated":400.00,"paid":390.00,"difference":10.00,"lines":[`
      + `{"rate":20.0000,"multiplier":1.00,"hours":20.00,"amount":400.00}],"rounding":0.00},`
      + `{"from":"2026-04-01","to":"2026-04-30","regular_hours":20.00,"overtime_hours":10.00,`
      + `"recalculated":750.00,"paid":600.00,"difference":150.00,"lines":[`
      + `{"rate":20.0000,"multiplier":1.00,"hours":10.00,"amount":200.00},`
      + `{"rate":22.0000,"multiplier":1.00,"hours":10.00,"amount":220.00},`
      + `{"rate":22.0000,"multiplier":1.50,"hours":10.00,"amount":330.00}],"rounding":0.00}],`
      + `"outside":[]`
}

test "a week that's split between payslips comes to the same cents" {
  hours = `"2026-03-31": 1, "2026-04-01": 1` + march_off + april_off
  record = worker(hours, "PAID", raise: `, "2026-01-02": 10.005`)
  lines = `"lines":[{"rate":10.0050,"multiplier":1.00,"hours":1.00,"amount":10.01}]`
  in_march = `{"from":"2026-03-01","to":"2026-03-31","regular_hours":1.00,"overtime_hours":0.00,`
    + `"recalculated":10.01,"paid":0.00,"difference":10.01,`
    + lines
    + `,"rounding":0.00}`
  in_april = `{"from":"2026-04-01","to":"2026-04-30","regular_hours":1.00,"overtime_hours":0.00,`
    + `"recalculated":10.00,"paid":0.00,"difference":10.00,`
    + lines
    + `,"rounding":-0.01}`

  expect by_week(record.replace("PAID", `, "paid": {}`)).back_pay == 20.01
  expect reply_to(record.replace("PAID", with_payslips([march(""), april("")])))
    == `"recalculated":20.01,"paid":0.00,"back_pay":20.01,"payslips":[`
      + "{in_march},{in_april}"
      + `],"outside":[]`
  expect reply_to(record.replace(march_off, "").replace("PAID", with_payslips([april("")])))
    == `"recalculated":10.00,"paid":0.00,"back_pay":10.00,"payslips":[`
      + in_april
      + `],"outside":["2026-03-31"]`
}

test "a payslip's pay is only taken back if each of its weeks has an entry of 0 hours" {
  overpaid = with_payslips([march("160, -60")])
  expect reply_to(worker(`"2026-03-30": 0` + march_off, overpaid))
    == `"recalculated":0.00,"paid":100.00,"back_pay":-100.00,"payslips":[{"from":"2026-03-01",`
      + `"to":"2026-03-31","regular_hours":0.00,"overtime_hours":0.00,"recalculated":0.00,`
      + `"paid":100.00,"difference":-100.00,"lines":[],"rounding":0.00}],"outside":[]`
  expect reply_to(worker("", overpaid))
    == `"reason":"the payslip from 2026-03-01 covers no entry in hours"`
  expect reply_to(worker("", with_payslips([])))
    == `"recalculated":0.00,"paid":0.00,"back_pay":0.00,"payslips":[],"outside":[]`
}

test "the longest payslip is exact at the top of every range, and a day more is rejected" {
  hours = List.filled_by(366, n => "\"{calendar.day("2028-01-01") + Day(n)}\": 25").join(",")
  record = worker(hours, with_payslips([slip("2028-01-01", "2028-12-31")]))
    .replace(": 20}", ": 1000000}")
    .replace(`"weekly_after": 40, "multiplier": 1.5`, `"daily_after": 0, "multiplier": 10`)
  expect reply_to(record)
    == `"recalculated":91500000000.00,"paid":0.00,"back_pay":91500000000.00,"payslips":[`
      + `{"from":"2028-01-01","to":"2028-12-31","regular_hours":0.00,"overtime_hours":9150.00,`
      + `"recalculated":91500000000.00,"paid":0.00,"difference":91500000000.00,"lines":[`
      + `{"rate":1000000.0000,"multiplier":10.00,"hours":9150.00,"amount":91500000000.00}],`
      + `"rounding":0.00}],"outside":[]`
  expect reply_to(record.replace(`"to": "2028-12-31"`, `"to": "2029-01-01"`))
    == `"reason":"the payslip from 2028-01-01 has over 366 days"`
}

test "the first and last dates can be on a payslip" {
  (date, week_starts) = (each("0001-01-01", "9999-12-31"), each(Weekday.all))
  record = one_day(date, week_starts, "").replace(`, "paid": {}`, with_payslips([slip(date, date)]))
  expect by_payslip(record).back_pay == 160 and by_payslip(record).extra.value.outside.is_empty()
}

fn reason_for(rest: Str) -> Text {
  :rejected(rejected) = answer(worker(two_mondays, rest)) else return "she isn't rejected"
  rejected.reason
}

test "a record can't have both paid and payslips, in either order, even if one is null" {
  paid = each(`, "paid": {}`, `, "paid": {"2026-03-02": [320]}`, `, "paid": null`)
  slips = each(fortnight(), with_payslips([]), `, "payslips": null`)
  expect reason_for(each(paid + slips, slips + paid))
    == "a record can't have both paid and payslips"
}

test "a record with paid isn't told of payslips, even for a field that's spelled like them" {
  reason = reason_for(`, "paid": {}, "payslip": []`)
  expect reason.starts_with(`"payslip": `) and not reason.contains("payslips")
}

test "nothing in a payslip is guessed at, rounded or ignored" {
  (before, after, reason) = each(
    (`"from": "2026-03-02", `, "", `"payslips[0].from": is needed`),
    (`"to": "2026-03-15", `, "", `"payslips[0].to": is needed`),
    (`, "paid": [320]`, "", `"payslips[0].paid": is needed`),
    ("[320]", "null", `"payslips[0].paid": is null`),
    ("[320]", `[320], "paid": []`, `"payslips[0].paid": appears twice`),
    ("320", "320.001", `"payslips[0].paid[0]": must have at most 2 digits after the point`),
    ("320", "10000000000.01", `"payslips[0].paid[0]": must be -10000000000 to 10000000000`),
    ("03-15", "03-32", `"payslips[0].to": must be a date such as 2026-03-02`),
  )
  expect reason_for(fortnight().replace(before, after)) == reason
  expect reason_for(`, "payslips": null`) == `"payslips": is null`
  expect reason_for(fortnight() + fortnight()) == `"payslips": appears twice`
  expect reason_for(fortnight() + `, "bonus": 5`).starts_with(`"bonus": `)
}

test "payslips may be anywhere in a record, and their name may have escapes" {
  record = worker(two_mondays, fortnight())
  expect reply_to("\{" + fortnight()[1..] + "," + worker(two_mondays, "")[1..]) == reply_to(record)
  expect reply_to("\{" + fortnight()[1..] + "," + worker("{two_mondays}, {two_mondays}", "")[1..])
    == `"reason":"\"hours.2026-03-02\": appears twice"`
  expect reply_to(record.replace("payslips", `pay\u0073lips`)) == reply_to(record)
}

// Ann's March payslip paid 22 days at 20, and she has a raise from March 23. She worked 8 hours on
// each weekday from `first` to April 3.
fn raised_in_march(first: Str, more_hours: Str = "") -> Text {
  var hours = List<Text>()
  for date in Int(calendar.day(first))..=Int(calendar.day("2026-04-03")) {
    if date - Int(Day(date).week_start(:monday)) < 5 { hours.push("\"{Day(date)}\": 8") }
  }

  no_overtime(hours.join(",") + more_hours, [march("3520")], raise: `, "2026-03-23": 21`)
}

fn no_overtime(hours: Str, slips: [Text], raise: Str = "") -> Text {
  worker(hours, with_payslips(slips), raise)
    .replace(`"2026-01-01": {"weekly_after": 40, "multiplier": 1.5}`, "")
}

fn empty_week(from: Str, week: Str) -> Text {
  "\"reason\":\"the payslip from {from} has no entry in hours for the week of {week}, "
    + `so send that week's hours, or 0 for a week off"`
}

test "a payslip is rejected if some of its weeks are left out, and not shown as overpaid" {
  // Sunday, March 1 is in the week of February 23.
  expect reply_to(raised_in_march(each("2026-03-23", "2026-03-02")))
    == empty_week("2026-03-01", "2026-02-23")
}

test "an entry of 0 hours or an outside day shows that a week was sent" {
  with_day_off = by_payslip(raised_in_march("2026-03-02", `, "2026-03-01": 0`))
  expect with_day_off.recalculated == 3576 and with_day_off.back_pay == 56

  outside = ["02-23", "02-24", "02-25", "02-26", "02-27", "04-01", "04-02", "04-03"].map(
    date => calendar.day("2026-{date}")
  )
  expect by_payslip(raised_in_march("2026-02-23"))
    == payslips.Statement { ..with_day_off, extra: format.Flat(payslips.Outside { outside }) }
}

test "a payslip's last weeks have to be sent too" {
  expect reply_to(worker(five_days, with_payslips([april("600")])))
    == empty_week("2026-04-01", "2026-04-06")
}

fn cy(hours: Str) -> Text {
  no_overtime(hours, [
    slip("2026-03-11", "2026-03-20", "300"),
    slip("2026-03-03", "2026-03-10", "160"),
  ])
}

test "a day on another payslip shows that a week was sent, and an empty week is the last fault" {
  expect by_payslip(cy(`"2026-03-04": 8, "2026-03-12": 8, "2026-03-16": 8`)).back_pay == 20

  record = cy(`"2026-03-04": 8, "2026-03-16": 8`)
  expect reply_to(record) == empty_week("2026-03-03", "2026-03-09")
  expect reply_to(record.replace("2026-01-01", "2026-03-10"))
    == `"reason":"no rate is in force on 2026-03-04"`
  expect reply_to(cy(`"2026-03-04": 8, "2026-03-16": 8, "2026-03-23": 8`))
    == `"reason":"there are hours on 2026-03-23, but no payslip covers any of that week"`
}

test "a holiday's rule holds for its one day, and its overtime isn't counted toward the week" {
  rules = `{"weekly_after": 40, "multiplier": 1.5}`
  hours = `"2026-03-02": 10, "2026-03-03": 10, "2026-03-04": 10, "2026-03-05": 10, `
    + `"2026-03-06": 10, "2026-03-08": 0`
  record = worker(hours, with_payslips([slip("2026-03-01", "2026-03-14", "1100")]))
    .replace("monday", "sunday")
    .replace(
      rules,
      rules + `, "2026-03-04": {"daily_after": 0, "multiplier": 2}, "2026-03-05": ` + rules,
    )
  expect reply_to(record)
    == `"recalculated":1200.00,"paid":1100.00,"back_pay":100.00,"payslips":[`
      + `{"from":"2026-03-01","to":"2026-03-14","regular_hours":40.00,"overtime_hours":10.00,`
      + `"recalculated":1200.00,"paid":1100.00,"difference":100.00,"lines":[`
      + `{"rate":20.0000,"multiplier":1.00,"hours":40.00,"amount":800.00},`
      + `{"rate":20.0000,"multiplier":2.00,"hours":10.00,"amount":400.00}],"rounding":0.00}],`
      + `"outside":[]`
}

test "a backdated cut in the rate gives negative back pay" {
  record = worker(
    `"2026-03-02": 8, "2026-03-03": 8`,
    `, "paid": {"2026-03-02": [320]}`,
    raise: `, "2026-03-03": 18`,
  )
  expect by_week(record).recalculated == 304 and by_week(record).back_pay == -16
}

test "a payslip may begin before the first rate, if those days have no hours" {
  record = no_overtime(`"2026-03-02": 0, "2026-03-09": 8`, [
    slip("2026-03-02", "2026-03-15", "150"),
  ]).replace("2026-01-01", "2026-03-09")
  expect by_payslip(record).back_pay == 10
  expect reply_to(record.replace(": 0,", ": 0.01,"))
    == `"reason":"no rate is in force on 2026-03-02"`
}

test "a payslip's first week has to be sent, even if it begins in the year 0" {
  record = no_overtime(`"0001-01-07": 8`, [slip("0001-01-01", "0001-01-07")])
    .replace("2026-01-01", "0001-01-01")
    .replace("monday", "sunday")
  expect reply_to(record) == empty_week("0001-01-01", "0000-12-31")
  expect by_payslip(record.replace(": 8", `: 8, "0001-01-01": 0`)).back_pay == 160
}
