import ./calendar { day, week_of }

// Ann worked two 8-hour days in each of three weeks, and was paid 20 an hour for them.
fn ann() -> Record {
  json.decode_strict<Record>("""
    \{
      "id": "ann", "week_starts": "monday", "rates": \{"2026-01-01": 20}, "overtime": \{},
      "hours": \{
        "2026-03-16": 8, "2026-03-22": 8, "2026-03-02": 8, "2026-03-03": 8,
        "2026-03-09": 8, "2026-03-10": 8
      },
      "paid": \{"2026-03-02": [320], "2026-03-09": [320], "2026-03-16": [320]}
    }
    """)
}

fn differences(record: Record) -> List<Text> {
  statement(record).listed.map(week => "{week.week} {week.difference}")
}

test "nothing is owed if nothing changed" {
  expect json.encode(statement(ann()))
    == `{"recalculated":960.00,"paid":960.00,"back_pay":0.00,"weeks":[]}`
}

test "a backdated raise is owed from its own day" {
  var record = ann()
  record.rates[day("2026-03-10")] = 21
  expect differences(record) == ["2026-03-09 8.00", "2026-03-16 16.00"]
  expect statement(record).back_pay == 24
}

test "a week that ended before a raise comes back as it did, even with a difference" {
  var record = ann()
  record.hours[day("2026-03-08")] = 1.01  // The first week's last day
  earlier = statement(record).listed
  record.rates[day("2026-03-09")] = 21
  expect statement(record).listed[..1] == earlier
  expect differences(record) == ["2026-03-02 20.20", "2026-03-09 16.00", "2026-03-16 16.00"]
}

test "earlier corrections count as paid" {
  var record = ann()
  record.rates[day("2026-03-10")] = 21
  record.payments[week_of("2026-03-09")] = [320, 10, -2]
  record.payments[week_of("2026-03-16")] = [320, 15.99]
  expect differences(record) == ["2026-03-16 0.01"]
}

test "back pay that has been paid isn't owed again" {
  var record = ann()
  record.rates[day("2026-03-10")] = 21.3337
  record.hours[day("2026-03-02")] = 7.33
  for week in statement(record).listed { record.payments[week.week].push(week.difference) }
  expect statement(record).listed.is_empty() and statement(record).back_pay == 0
}

test "hours that are corrected down give negative back pay" {
  var record = ann()
  record.hours[day("2026-03-02")] = 0
  record.hours[day("2026-03-03")] = 0
  expect statement(record).back_pay == -320
}

test "a week that was never paid is owed in full" {
  var record = ann()
  record.hours[day("2026-03-23")] = 1
  expect differences(record) == ["2026-03-23 20.00"]
}

test "differences that cancel out are still listed" {
  var record = ann()
  record.hours[day("2026-03-02")] = 7
  record.hours[day("2026-03-09")] = 9
  expect differences(record) == ["2026-03-02 -20.00", "2026-03-09 20.00"]
  expect statement(record).back_pay == 0
}

test "a payment is never ignored, or taken back for want of hours" {
  var record = ann()
  record.payments[week_of("2026-02-23")] = [320]
  expect statement(record) fails StrayPayment.no_hours(week_of("2026-02-23"))
  expect statement(Record { ..ann(), week_starts: :sunday }) fails StrayPayment.not_a_week_start(
    week_of("2026-03-02")
  )
}
