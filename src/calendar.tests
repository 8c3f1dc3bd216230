import time

pub fn day(text: Str) -> Day { Day.read(text) else panic("that isn't a date") }

pub fn week_of(text: Str) -> WeekStart { WeekStart.read(text) else panic("that isn't a date") }

test "a week begins on the employee's own weekday" {
  expect day("2026-03-04").week_start(:monday) == week_of("2026-03-02")
  expect day("2026-03-04").week_start(:wednesday) == week_of("2026-03-04")
  expect day("2026-03-04").week_start(:thursday) == week_of("2026-02-26")
}

test "weeks agree with the calendar" (date: time.Date, first: Weekday) {
  today = Day.read("{date}")
  expect (today is none) == (date.year == 0)
  start = time.Date.read("{(today else return).week_start(first)}") else panic("that isn't a date")
  expect start.weekday() == Int(first) + 1
  expect 0 <= time.days_between(start, date) < 7
}

test "the first and last dates have weeks that can be written" {
  expect "{day("0001-01-01").week_start(:tuesday)}" == "0000-12-26"
  expect "{day("9999-12-31").week_start(:monday)}" == "9999-12-27"
  expect Day.read(each("0000-01-01", "2026-02-29", "2026-3-2", "")) is none
}
