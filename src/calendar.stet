// Days, and the working weeks that they fall in.
import json { Json }
import time

const not_a_date = "must be a date such as 2026-03-02"

// Days since Thursday, January 1, 1970. It's read and written as YYYY-MM-DD.
pub type Day = distinct Int

pub Day is Shown {
  fn text(self) -> Text { "{time.Date.from_day_number(Int(self))}" }
}

pub Day is FromText {
  misfit = not_a_date

  fn read(text: Str) -> Day? {
    date = try time.Date.parse(text)

    // The year 0 begins partway through a week, whose first day couldn't be written.
    if date.year == 0 { none } else { Day(date.day_number()) }
  }
}

// A week, named by its first day and numbered as that Day is. Unlike a Day, it may be in the year
// 0, where the first week of the year 1 can begin.
pub type WeekStart = distinct Int

pub fn WeekStart.day(self) -> Day {
  claim Int(result) == Int(self)

  Day(Int(self))
}

pub WeekStart is Shown {
  fn text(self) -> Text { @day().text() }
}

pub WeekStart is FromText {
  misfit = not_a_date

  fn read(text: Str) -> WeekStart? { WeekStart((try time.Date.parse(text)).day_number()) }
}

pub type Weekday = monday | tuesday | wednesday | thursday | friday | saturday | sunday
pub Weekday is Json

// Returns this day's week, where weeks begin on `first`.
pub fn Day.week_start(self, first: Weekday) -> WeekStart {
  claim Int(result) <= Int(self) < Int(result) + 7
  claim (Int(result) - 4).floor_mod(7) == Int(first)  // Day 4 was a Monday.

  days_into_week = (Int(self) + Int(Weekday.thursday) - Int(first)).floor_mod(7)
  WeekStart(Int(self) - days_into_week)
}

// The week of any day that can be read is written as a date that reads back as that week. So a
// payment can be sent for each week that a result names.
pub proof fn every_week_reads_back(text: Str, first: Weekday) {
  claim if Day.read(text) is some(day) {
    WeekStart.read(day.week_start(first).text()) == day.week_start(first)
  }
}
