import ./calendar { Day, Weekday }

const daily_rule = `"2026-01-01":{"daily_after":8,"multiplier":1.5}`
const after_forty = `"2026-01-01": {"weekly_after": 40, "multiplier": 1.5}`

// Returns a record for Ann. `hours`, `rates` and `overtime` are what goes between those fields'
// braces, and `payments` is any whole fields that follow them.
fn record(
  hours: Str,
  payments: Str,
  rates: Str = `"2026-01-01": 20`,
  overtime: Str = after_forty,
  week_starts: Weekday = :monday,
) -> Text {
  "\{\"id\":\"ann\",\"week_starts\":\"{week_starts.name}\",\"rates\":\{{rates}},"
    + "\"overtime\":\{{overtime}},\"hours\":\{{hours}}"
    + if payments.is_empty() { "}" } else { ",{payments}}" }
}

fn paid(by_date: Str) -> Text { `"paid":{` + by_date + "}" }

fn with_payslips(slips: [Text]) -> Text { `"payslips": [` + slips.join(",") + "]" }

fn slip(from: Str, to: Str, amounts: Str = "") -> Text {
  """
    \{"from": "{from}", "to": "{to}", "paid": [{amounts}]}
    """
}

fn answer(sent: Str) -> Reply {
  for_employee("acme", "jan", Employee { id: :usable("ann"), record: sent })
}

// Returns what follows the employee's id in the reply, without the closing brace.
fn after_id(sent: Str) -> Text {
  line = answer(sent).line()
  (line.cut_text(`"employee":"ann",`).1 else line).trim_suffix("}\n")
}

fn rejection(sent: Str) -> Text {
  :rejected(rejected) = answer(sent) else panic("it's {answer(sent).line()}")
  rejected.reason
}

fn by_week(sent: Str) -> weeks.Statement {
  :result_by_week(answered) = answer(sent) else panic("it's {answer(sent).line()}")
  answered.statement.value
}

fn by_payslip(sent: Str) -> payslips.Statement {
  :result_by_payslip(answered) = answer(sent) else panic("it's {answer(sent).line()}")
  answered.statement.value
}

// Records that are paid by the week

const ann: Text = record(
  `"2026-03-02":8,"2026-03-03":10`,
  paid(`"2026-03-02":[380,5.25]`),
  rates: `"2026-01-01":20,"2026-03-03":21.5`,
  overtime: daily_rule,
)

test "a result has the totals, and each week that differs" {
  expect answer(ann).line()
    == `{"type":"result","employer":"acme","batch":"jan","employee":"ann",`
      + `"recalculated":396.50,"paid":385.25,"back_pay":11.25,"weeks":[{"week":"2026-03-02",`
      + `"regular_hours":16.00,"overtime_hours":2.00,"recalculated":396.50,"paid":385.25,`
      + `"difference":11.25}]}`
      + "\n"
}

test "a backdated cut in the rate gives negative back pay" {
  hours = `"2026-03-02": 8, "2026-03-03": 8`
  rates = `"2026-01-01": 20, "2026-03-03": 18`
  owed = by_week(record(hours, paid(`"2026-03-02": [320]`), rates, overtime: ""))
  expect owed.recalculated == 304 and owed.back_pay == -16
}

test "there's no overtime without a rule, or from the date of one that has no threshold" {
  overtime = each(
    "",
    daily_rule.replace("2026-01-01", "2026-03-04"),
    daily_rule + `,"2026-03-03":{"multiplier":1}`,
  )
  [week] = by_week(ann.replace(daily_rule, overtime)).listed else panic("one week differs")
  expect week.overtime_hours == 0 and week.recalculated == 375
}

test "the first and last weeks can be paid, under the names that their results give them" {
  (date, week_starts) = (each("0001-01-01", "0001-01-06", "9999-12-31"), each(Weekday.all))
  (hours, rates) = ("\"{date}\": 8", "\"{date}\": 20")
  [owed] = by_week(record(hours, paid(""), rates, overtime: "", week_starts: week_starts)).listed
    else panic("one week is owed")
  settled = paid("\"{owed.week}\": [{owed.difference}]")
  expect after_id(record(hours, settled, rates, overtime: "", week_starts: week_starts))
    == `"recalculated":160.00,"paid":160.00,"back_pay":0.00,"weeks":[]`
}

test "a difference that's too large for one payment is settled by several" {
  (hours, overpaid) = (`"2026-03-02": 8`, `"2026-03-02": [1e10, 1e10`)
  expect by_week(record(hours, paid(overpaid + "]"), overtime: "")).back_pay == -19_999_999_840
  expect after_id(record(hours, paid(overpaid + ", -1e10, -9999999840]"), overtime: ""))
    == `"recalculated":160.00,"paid":160.00,"back_pay":0.00,"weeks":[]`
}

test "a number may be in quotes, for a client whose JSON would round it" {
  expect answer(ann.replace("5.25", `"5.25"`)).line() == answer(ann).line()
}

test "a record that doesn't add up is rejected, with the reason" {
  expect rejection(ann.replace(`"2026-01-01":20,`, "")) == "no rate is in force on 2026-03-02"
  expect rejection(ann.replace(`"2026-03-02":[`, `"2026-03-06":[`))
    == "a payment is for 2026-03-06, which doesn't start a week"
  expect rejection(ann.replace(`"2026-03-02":[`, `"2026-03-09":[`))
    == "a payment is for the week of 2026-03-09, which has no hours"
}

test "nothing in a record is guessed at, rounded or ignored" {
  expect rejection(ann.replace(`,"paid":{"2026-03-02":[380,5.25]}`, "")) == `"paid": is needed`
  expect rejection(ann.replace("daily_after", "dayly_after"))
    .contains("dayly_after isn't allowed here")
  expect rejection(ann.replace("5.25", "5.255"))
    == `"paid.2026-03-02[1]": must have at most 2 digits after the point`
  expect rejection(ann.replace(`03":10`, `02":10`)) == `"hours.2026-03-02": appears twice`
  expect rejection(ann.replace(`03":10`, `32":10`))
    == `"hours.2026-03-32": its name must be a date such as 2026-03-02`
}

test "a number outside its range is rejected" {
  expect rejection(ann.replace("5.25", "1e30")) == `"paid.2026-03-02[1]": is out of range`
  expect rejection(ann.replace(":10}", each(":25.01}", ":-1}")))
    == `"hours.2026-03-03": must be 0 to 25`
  expect rejection(ann.replace("21.5", "-21.5")) == `"rates.2026-03-03": must be 0 to 1000000`
  expect rejection(ann.replace(":1.5", ":0.5"))
    == `"overtime.2026-01-01.multiplier": must be 1 to 10`
}

test "each range ends exactly where README.md says" {
  (field, inside, outside) = each(
    ("5.25", "10000000000", "10000000000.01"),
    ("5.25", "-10000000000", "-10000000000.01"),
    ("21.5", "0", "-0.0001"),
    ("21.5", "1000000", "1000000.0001"),
    (":1.5", ":1", ":0.99"),
    (":1.5", ":10", ":10.01"),
    (`"daily_after":8`, `"daily_after":25`, `"daily_after":25.01`),
    (`"daily_after":8`, `"weekly_after":0`, `"weekly_after":-0.01`),
    (`"daily_after":8`, `"weekly_after":175`, `"weekly_after":175.01`),
  )
  expect answer(ann.replace(field, inside)) is :result_by_week(_)
  expect answer(ann.replace(field, outside)) is :rejected(_)
}

test "an empty rule is rejected, and so is a record that doesn't mention overtime or its week" {
  expect rejection(ann.replace(daily_rule, `"2026-01-01":{}`))
    == `"overtime.2026-01-01.multiplier": is needed`
  expect rejection(ann.replace(`"overtime":{` + daily_rule + "},", "")) == `"overtime": is needed`
  expect rejection(ann.replace(`"week_starts":"monday",`, "")) == `"week_starts": is needed`
}

test "the year 0 has no hours, so it has no other week to pay" {
  expect rejection(ann.replace(`"2026-03-02":8`, `"0000-12-31":8`))
    == `"hours.0000-12-31": its name must be a date such as 2026-03-02`
  expect rejection(ann.replace(`"2026-03-02":[`, `"0000-12-25":[`))
    == "a payment is for the week of 0000-12-25, which has no hours"
  expect rejection(ann.replace(`"2026-03-02":[`, `"0000-01-01":[`))
    == "a payment is for 0000-01-01, which doesn't start a week"
}

// Records that are paid by the payslip

fn march(amounts: Str) -> Text { slip("2026-03-01", "2026-03-31", amounts) }

fn april(amounts: Str) -> Text { slip("2026-04-01", "2026-04-30", amounts) }

fn fortnight() -> Text { with_payslips([slip("2026-03-02", "2026-03-15", "320")]) }

const two_mondays = `"2026-03-02": 8, "2026-03-09": 8`

const five_days =
  `"2026-03-30": 10, "2026-03-31": 10, "2026-04-01": 10, "2026-04-02": 10, "2026-04-03": 10`

// Each of these has a day in every week of its month, apart from the week of March 30.
const march_off =
  `, "2026-03-01": 0, "2026-03-02": 0, "2026-03-09": 0, "2026-03-16": 0, "2026-03-23": 0`

const april_off = `, "2026-04-06": 0, "2026-04-13": 0, "2026-04-20": 0, "2026-04-27": 0`
const both_months = five_days + march_off + april_off

const short_april = `{"from":"2026-04-01","to":"2026-04-30","regular_hours":20.00,`
  + `"overtime_hours":10.00,"recalculated":700.00,"paid":600.00,"difference":100.00,"lines":[`
  + `{"rate":20.0000,"multiplier":1.00,"hours":20.00,"amount":400.00},`
  + `{"rate":20.0000,"multiplier":1.50,"hours":10.00,"amount":300.00}],"rounding":0.00}`

test "a fortnight that was paid correctly has no differences" {
  expect after_id(record(two_mondays, fortnight()))
    == `"recalculated":320.00,"paid":320.00,"back_pay":0.00,"payslips":[],"outside":[]`
}

test "a payslip's result says which hours earned which rate" {
  sent = record(two_mondays, fortnight(), rates: `"2026-01-01": 20, "2026-03-09": 21.5`)
  expect for_employee("acme", "march", Employee { id: :usable("ann"), record: sent }).line()
    == `{"type":"result","employer":"acme","batch":"march","employee":"ann",`
      + `"recalculated":332.00,"paid":320.00,"back_pay":12.00,"payslips":[{"from":"2026-03-02",`
      + `"to":"2026-03-15","regular_hours":16.00,"overtime_hours":0.00,"recalculated":332.00,`
      + `"paid":320.00,"difference":12.00,"lines":[`
      + `{"rate":20.0000,"multiplier":1.00,"hours":8.00,"amount":160.00},`
      + `{"rate":21.5000,"multiplier":1.00,"hours":8.00,"amount":172.00}],"rounding":0.00}],`
      + `"outside":[]}`
      + "\n"
}

test "a holiday's rule holds for its one day, and its overtime isn't counted toward the week" {
  hours = `"2026-03-02": 10, "2026-03-03": 10, "2026-03-04": 10, "2026-03-05": 10, `
    + `"2026-03-06": 10, "2026-03-08": 0`
  overtime = after_forty
    + `, "2026-03-04": {"daily_after": 0, "multiplier": 2}, `
    + after_forty.replace("2026-01-01", "2026-03-05")
  slips = with_payslips([slip("2026-03-01", "2026-03-14", "1100")])
  sent = record(hours, slips, overtime: overtime, week_starts: :sunday)
  expect after_id(sent)
    == `"recalculated":1200.00,"paid":1100.00,"back_pay":100.00,"payslips":[`
      + `{"from":"2026-03-01","to":"2026-03-14","regular_hours":40.00,"overtime_hours":10.00,`
      + `"recalculated":1200.00,"paid":1100.00,"difference":100.00,"lines":[`
      + `{"rate":20.0000,"multiplier":1.00,"hours":40.00,"amount":800.00},`
      + `{"rate":20.0000,"multiplier":2.00,"hours":10.00,"amount":400.00}],"rounding":0.00}],`
      + `"outside":[]`
}

test "overtime goes by the week, even if it's split between payslips" {
  expect after_id(record(both_months, with_payslips([april("600"), march("400")])))
    == `"recalculated":1100.00,"paid":1000.00,"back_pay":100.00,"payslips":[`
      + short_april
      + `],"outside":[]`
  expect after_id(record(both_months, with_payslips([april("600, 100"), march("400")])))
    == `"recalculated":1100.00,"paid":1100.00,"back_pay":0.00,"payslips":[],"outside":[]`
}

test "a payslip that's sent alone has the same answer, and the rest of its weeks is outside" {
  expect after_id(record(five_days + april_off, with_payslips([april("600")])))
    == `"recalculated":700.00,"paid":600.00,"back_pay":100.00,"payslips":[`
      + short_april
      + `],"outside":["2026-03-30","2026-03-31"]`
  expect after_id(record(five_days + march_off, with_payslips([march("400")])))
    == `"recalculated":400.00,"paid":400.00,"back_pay":0.00,"payslips":[],`
      + `"outside":["2026-04-01","2026-04-02","2026-04-03"]`
  expect rejection(record(five_days + `, "2026-03-27": 8`, with_payslips([april("600")])))
    == "there are hours on 2026-03-27, but no payslip covers any of that week"
}

test "a raise in one payslip leaves the one before it alone" {
  slips = with_payslips([april("600"), march("390")])
  expect after_id(record(both_months, slips, rates: `"2026-01-01": 20, "2026-04-02": 22`))
    == `"recalculated":1150.00,"paid":990.00,"back_pay":160.00,"payslips":[`
      + `{"from":"2026-03-01","to":"2026-03-31","regular_hours":20.00,"overtime_hours":0.00,`
      + `"recalculated":400.00,"paid":390.00,"difference":10.00,"lines":[`
      + `{"rate":20.0000,"multiplier":1.00,"hours":20.00,"amount":400.00}],"rounding":0.00},`
      + `{"from":"2026-04-01","to":"2026-04-30","regular_hours":20.00,"overtime_hours":10.00,`
      + `"recalculated":750.00,"paid":600.00,"difference":150.00,"lines":[`
      + `{"rate":20.0000,"multiplier":1.00,"hours":10.00,"amount":200.00},`
      + `{"rate":22.0000,"multiplier":1.00,"hours":10.00,"amount":220.00},`
      + `{"rate":22.0000,"multiplier":1.50,"hours":10.00,"amount":330.00}],"rounding":0.00}],`
      + `"outside":[]`
}

test "a week that's split between payslips comes to the same cents" {
  hours = `"2026-03-31": 1, "2026-04-01": 1` + march_off + april_off
  sent = record(hours, "PAID", rates: `"2026-01-01": 20, "2026-01-02": 10.005`)
  lines = `"lines":[{"rate":10.0050,"multiplier":1.00,"hours":1.00,"amount":10.01}]`
  in_march = `{"from":"2026-03-01","to":"2026-03-31","regular_hours":1.00,"overtime_hours":0.00,`
    + `"recalculated":10.01,"paid":0.00,"difference":10.01,`
    + lines
    + `,"rounding":0.00}`
  in_april = `{"from":"2026-04-01","to":"2026-04-30","regular_hours":1.00,"overtime_hours":0.00,`
    + `"recalculated":10.00,"paid":0.00,"difference":10.00,`
    + lines
    + `,"rounding":-0.01}`

  expect by_week(sent.replace("PAID", paid(""))).back_pay == 20.01
  expect after_id(sent.replace("PAID", with_payslips([march(""), april("")])))
    == `"recalculated":20.01,"paid":0.00,"back_pay":20.01,"payslips":[`
      + "{in_march},{in_april}"
      + `],"outside":[]`
  expect after_id(sent.replace(march_off, "").replace("PAID", with_payslips([april("")])))
    == `"recalculated":10.00,"paid":0.00,"back_pay":10.00,"payslips":[`
      + in_april
      + `],"outside":["2026-03-31"]`
}

test "a payslip may begin before the first rate, if those days have no hours" {
  slips = with_payslips([slip("2026-03-02", "2026-03-15", "150")])
  sent = record(`"2026-03-02": 0, "2026-03-09": 8`, slips, rates: `"2026-03-09": 20`, overtime: "")
  expect by_payslip(sent).back_pay == 10
  expect rejection(sent.replace(": 0,", ": 0.01,")) == "no rate is in force on 2026-03-02"
}

test "the longest payslip is exact at the top of every range, and a day more is rejected" {
  hours = List.filled_by(366, n => "\"{calendar.day("2028-01-01") + Day(n)}\": 25").join(",")
  sent = record(
    hours,
    with_payslips([slip("2028-01-01", "2028-12-31")]),
    rates: `"2026-01-01": 1000000`,
    overtime: `"2026-01-01": {"daily_after": 0, "multiplier": 10}`,
  )
  expect after_id(sent)
    == `"recalculated":91500000000.00,"paid":0.00,"back_pay":91500000000.00,"payslips":[`
      + `{"from":"2028-01-01","to":"2028-12-31","regular_hours":0.00,"overtime_hours":9150.00,`
      + `"recalculated":91500000000.00,"paid":0.00,"difference":91500000000.00,"lines":[`
      + `{"rate":1000000.0000,"multiplier":10.00,"hours":9150.00,"amount":91500000000.00}],`
      + `"rounding":0.00}],"outside":[]`
  expect rejection(sent.replace(`"to": "2028-12-31"`, `"to": "2029-01-01"`))
    == "the payslip from 2028-01-01 has over 366 days"
}

test "the first and last dates can be on a payslip" {
  (date, week_starts) = (each("0001-01-01", "9999-12-31"), each(Weekday.all))
  slips = with_payslips([slip(date, date)])
  owed = by_payslip(
    record("\"{date}\": 8", slips, "\"{date}\": 20", overtime: "", week_starts: week_starts)
  )
  expect owed.back_pay == 160 and owed.extra.value.outside.is_empty()
}

test "a record can't have both paid and payslips, in either order, even if one is null" {
  weekly = each(paid(""), paid(`"2026-03-02": [320]`), `"paid": null`)
  slips = each(fortnight(), with_payslips([]), `"payslips": null`)
  expect rejection(record(two_mondays, each("{weekly}, {slips}", "{slips}, {weekly}")))
    == "a record can't have both paid and payslips"
}

test "a record with paid isn't told of payslips, even for a field that's spelled like them" {
  reason = rejection(record(two_mondays, `"paid": {}, "payslip": []`))
  expect reason.starts_with(`"payslip": `) and not reason.contains("payslips")
}

test "nothing in a payslip is guessed at, rounded or ignored" {
  (before, after, reason) = each(
    (`"from": "2026-03-02", `, "", `"payslips[0].from": is needed`),
    (`"to": "2026-03-15", `, "", `"payslips[0].to": is needed`),
    (`, "paid": [320]`, "", `"payslips[0].paid": is needed`),
    ("[320]", "null", `"payslips[0].paid": is null`),
    ("[320]", `[320], "paid": []`, `"payslips[0].paid": appears twice`),
    ("320", "320.001", `"payslips[0].paid[0]": must have at most 2 digits after the point`),
    ("320", "10000000000.01", `"payslips[0].paid[0]": must be -10000000000 to 10000000000`),
    ("03-15", "03-32", `"payslips[0].to": must be a date such as 2026-03-02`),
  )
  expect rejection(record(two_mondays, fortnight().replace(before, after))) == reason
  expect rejection(record(two_mondays, `"payslips": null`)) == `"payslips": is null`
  expect rejection(record(two_mondays, "{fortnight()}, {fortnight()}"))
    == `"payslips": appears twice`
  expect rejection(record(two_mondays, fortnight() + `, "bonus": 5`)).starts_with(`"bonus": `)
}

test "payslips may be anywhere in a record, and their name may have escapes" {
  sent = record(two_mondays, fortnight())
  expect after_id("\{" + fortnight() + "," + record(two_mondays, "")[1..]) == after_id(sent)
  expect rejection("\{" + fortnight() + "," + record("{two_mondays}, {two_mondays}", "")[1..])
    == `"hours.2026-03-02": appears twice`
  expect after_id(sent.replace("payslips", `pay\u0073lips`)) == after_id(sent)
}

// Payslips whose weeks weren't all sent

fn empty_week(from: Str, week: Str) -> Text {
  "the payslip from {from} has no entry in hours for the week of {week}, "
    + "so send that week's hours, or 0 for a week off"
}

// Ann's March payslip paid 22 days at 20, and she has a raise from March 23. She worked 8 hours on
// each weekday from `first` to April 3.
fn raised_in_march(first: Str, more_hours: Str = "") -> Text {
  var hours = List<Text>()
  for date in Int(calendar.day(first))..=Int(calendar.day("2026-04-03")) {
    if date - Int(Day(date).week_start(:monday)) < 5 { hours.push("\"{Day(date)}\": 8") }
  }

  record(
    hours.join(",") + more_hours,
    with_payslips([march("3520")]),
    rates: `"2026-01-01": 20, "2026-03-23": 21`,
    overtime: "",
  )
}

fn cy(hours: Str) -> Text {
  slips = [slip("2026-03-11", "2026-03-20", "300"), slip("2026-03-03", "2026-03-10", "160")]
  record(hours, with_payslips(slips), overtime: "")
}

test "a payslip is rejected if some of its weeks are left out, and not shown as overpaid" {
  // Sunday, March 1 is in the week of February 23.
  expect rejection(raised_in_march(each("2026-03-23", "2026-03-02")))
    == empty_week("2026-03-01", "2026-02-23")
}

test "a payslip's first week has to be sent, even if it begins in the year 0" {
  slips = with_payslips([slip("0001-01-01", "0001-01-07")])
  sent =
    record(`"0001-01-07": 8`, slips, rates: `"0001-01-01": 20`, overtime: "", week_starts: :sunday)
  expect rejection(sent) == empty_week("0001-01-01", "0000-12-31")
  expect by_payslip(sent.replace(": 8", `: 8, "0001-01-01": 0`)).back_pay == 160
}

test "a payslip's last weeks have to be sent too" {
  expect rejection(record(five_days, with_payslips([april("600")])))
    == empty_week("2026-04-01", "2026-04-06")
}

test "a payslip's pay is only taken back if each of its weeks has an entry of 0 hours" {
  overpaid = with_payslips([march("160, -60")])
  expect after_id(record(`"2026-03-30": 0` + march_off, overpaid))
    == `"recalculated":0.00,"paid":100.00,"back_pay":-100.00,"payslips":[{"from":"2026-03-01",`
      + `"to":"2026-03-31","regular_hours":0.00,"overtime_hours":0.00,"recalculated":0.00,`
      + `"paid":100.00,"difference":-100.00,"lines":[],"rounding":0.00}],"outside":[]`
  expect rejection(record("", overpaid)) == "the payslip from 2026-03-01 covers no entry in hours"
  expect after_id(record("", with_payslips([])))
    == `"recalculated":0.00,"paid":0.00,"back_pay":0.00,"payslips":[],"outside":[]`
}

test "an entry of 0 hours or an outside day shows that a week was sent" {
  with_day_off = by_payslip(raised_in_march("2026-03-02", `, "2026-03-01": 0`))
  expect with_day_off.recalculated == 3576 and with_day_off.back_pay == 56

  outside = ["02-23", "02-24", "02-25", "02-26", "02-27", "04-01", "04-02", "04-03"].map(
    date => calendar.day("2026-{date}")
  )
  expect by_payslip(raised_in_march("2026-02-23"))
    == payslips.Statement { ..with_day_off, extra: format.Flat(payslips.Outside { outside }) }
}

test "a day on another payslip shows that a week was sent, and an empty week is the last fault" {
  expect by_payslip(cy(`"2026-03-04": 8, "2026-03-12": 8, "2026-03-16": 8`)).back_pay == 20

  sent = cy(`"2026-03-04": 8, "2026-03-16": 8`)
  expect rejection(sent) == empty_week("2026-03-03", "2026-03-09")
  expect rejection(sent.replace("2026-01-01", "2026-03-10")) == "no rate is in force on 2026-03-04"
  expect rejection(cy(`"2026-03-04": 8, "2026-03-16": 8, "2026-03-23": 8`))
    == "there are hours on 2026-03-23, but no payslip covers any of that week"
}
