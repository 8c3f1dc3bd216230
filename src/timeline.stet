// A value that changes on given days, such as a rate of pay.
import ./calendar { Day }

// Each change holds from its day until the next one.
pub type Timeline<T> { pub readonly changes: Map<Day, T>, days: List<Day> }

pub fn Timeline.of<T>(take changes: Map<Day, T>) -> Timeline<T> {
  days = changes.keys().sorted()
  Timeline { changes, days }
}

// Returns the value that's in force on a day, or none before the first change.
pub fn Timeline.on<T: Copy>(self, day: Day) -> T? {
  changes_so_far = @days.partition_point(from => from <= day)
  if changes_so_far == 0 { none } else { @changes[@days[changes_so_far - 1]] }
}
