// A value that changes on given days, such as a rate of pay.
import ./calendar { Day }

// Each change holds from its day until the next one.
pub type Timeline<T> { pub readonly changes: Map<Day, T>, days: List<Day> }
  claim @days.is_sorted()
  claim every day: Day { @days.has(day) == @changes.has(day) }

// The value of the latest change that's on or before the day with this number.
pub spec fn in_force<T: Copy>(changes: Map<Day, T>, day: Int) -> T? {
  changes.get(try changes.keys().filter(from => Int(from) <= day).max())
}

pub fn Timeline.of<T>(take changes: Map<Day, T>) -> Timeline<T> {
  claim identical(result.changes, old changes)

  days = changes.keys().sorted()
  Timeline { changes, days }
}

// Returns the value that's in force on a day, or none before the first change.
pub fn Timeline.on<T: Copy>(self, day: Day) -> T? {
  claim identical(result, in_force(@changes, Int(day)))

  changes_so_far = @days.partition_point(from => from <= day)
  if changes_so_far == 0 { none } else { @changes[@days[changes_so_far - 1]] }
}

// Changes that are added, moved or removed after a day make no difference to it.
pub proof fn later_changes_are_ignored<T: Copy>(a: Map<Day, T>, b: Map<Day, T>, day: Int) {
  require every from: Day {
    if Int(from) <= day { identical(a.get(from), b.get(from)) }
  }

  claim identical(in_force(a, day), in_force(b, day))
}
