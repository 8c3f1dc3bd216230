// Days, and the working weeks that they fall in.
import json { Json }
import time

// Days since Thursday, January 1, 1970. It's read and written as YYYY-MM-DD.
pub type Day = distinct Int

pub Day is Shown {
  fn text(self) -> Text { "{time.Date.from_day_number(Int(self))}" }
}

pub Day is FromText {
  misfit = "must be a date such as 2026-03-02"

  fn read(text: Str) -> Day? {
    date = try time.Date.parse(text)

    // The year 0 begins partway through a week, whose first day couldn't be written.
    if date.year == 0 { none } else { Day(date.day_number()) }
  }
}

pub type Weekday = monday | tuesday | wednesday | thursday | friday | saturday | sunday
pub Weekday is Json

// Returns the first day of this day's week, where weeks begin on `first`.
pub fn Day.week_start(self, first: Weekday) -> Day {
  claim result <= self < result + 7
  claim (Int(result) - 4).floor_mod(7) == Int(first)  // Day 4 was a Monday.

  days_into_week = (Int(self) + Int(Weekday.thursday) - Int(first)).floor_mod(7)
  self - Day(days_into_week)
}
