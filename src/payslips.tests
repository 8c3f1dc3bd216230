import ./calendar { day }
import ./pay { Overtime }

fn slip(from: Str, to: Str, paid: List<Payment> = []) -> Payslip {
  Payslip { from: day("2026-{from}"), to: day("2026-{to}"), paid }
}

fn march(paid: List<Payment> = []) -> Payslip { slip("03-01", "03-31", paid) }

fn april(paid: List<Payment> = []) -> Payslip { slip("04-01", "04-30", paid) }

// Bob worked 10 hours on each day from Monday, March 30, to Friday, April 3.
fn bob(payslips: List<Payslip>) -> Record {
  Record {
    id: "bob",
    week_starts: :monday,
    rates: Map.of_pairs([(day("2026-01-01"), 20)]),
    overtime: Map.of_pairs([(day("2026-01-01"), Overtime { weekly_after: 40, multiplier: 1.5 })]),
    hours: Map.of(["03-30", "03-31", "04-01", "04-02", "04-03"], date => (day("2026-{date}"), 10)),
    payments: payslips,
  }
}

// Adds an entry of 0 hours to each payslip on every seventh day, and on its last.
fn with_weeks_off(take record: Record) -> Record {
  var hours = record.hours
  for payslip in record.payments {
    for date in Int(payslip.from)..Int(payslip.to) + 7 by 7 {
      _ = hours.get_or_insert(min(Day(date), payslip.to), 0)
    }
  }

  Record { ..record, hours }
}

fn differences(record: Record) -> List<Text> {
  statement(with_weeks_off(record)).listed.map(payslip => "{payslip.from} {payslip.difference}")
}

test "payslips may come in any order, and those that differ are listed oldest first" {
  expect differences(bob([april([600]), march([400])])) == ["2026-04-01 100.00"]
  expect differences(bob([april([600, 110]), march([390])]))
    == ["2026-03-01 10.00", "2026-04-01 -10.00"]
}

test "a day in a gap between payslips is outside, and so is a day off" {
  var record = with_weeks_off(bob([march(), slip("04-02", "04-02")]))
  record.hours[day("2026-04-05")] = 0
  record.hours[day("2026-02-23")] = 1  // March's first day is the last of this week.
  expect statement(record).extra.value.outside
    == ["02-23", "04-01", "04-03", "04-05"].map(date => day("2026-{date}"))
  expect statement(record).recalculated == 600
}

test "the earliest entry in a week that no payslip reaches is named, even if it has 0 hours" {
  var record = bob([march()])
  record.hours[day("2026-04-06")] = 8
  expect statement(record) fails StrayHours { day: day("2026-04-06") }
  record.hours[day("2026-02-22")] = 0
  expect statement(record) fails StrayHours { day: day("2026-02-22") }
  expect statement(bob([])) fails StrayHours { day: day("2026-03-30") }
}

test "an outside day needs a rate, before or after the payslip" {
  var record = bob([april()])
  record.rates = Map.of_pairs([(day("2026-04-01"), 20)])
  expect statement(record) fails NoRate { day: day("2026-03-30") }

  record = Record { ..bob([slip("03-30", "03-30")]), rates: Map() }
  record.hours[day("2026-03-30")] = 0
  expect statement(record) fails NoRate { day: day("2026-03-31") }
}

test "a payslip covers 1 to 366 days" {
  from = day("2026-04-01")
  fitting = Payslip { from, to: from + Day(each(0, 365)), paid: [] }
  expect statement(with_weeks_off(bob([fitting]))).paid == 0
  expect statement(bob([Payslip { from, to: from - Day(1), paid: [] }])) fails BadPayslip.backward(
    from
  )
  expect statement(bob([
    Payslip { from, to: from + Day(366), paid: [] },
  ])) fails BadPayslip.too_long(from)
}

test "payslips can't share a day, however they meet" {
  other = each(april(), slip("04-02", "04-02"), slip("04-30", "05-31"))
  expect statement(bob([other, march(), april()])) fails BadPayslip.overlaps(
    day("2026-04-01"),
    other.from,
  )
}

test "a payslip needs an entry of its own, and not just one in its weeks" {
  expect statement(bob([march(), slip("04-04", "04-30")])) fails BadPayslip.no_hours(
    day("2026-04-04")
  )
}
