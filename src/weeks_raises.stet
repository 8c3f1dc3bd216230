// What a change of rates does to an employee's statement.
part of weeks

// Whatever is done to the rates from `effective` onward, the weeks that ended before then come back
// exactly as they did.
pub proof fn raise_leaves_earlier_weeks_alone(
  before: Record,
  rates: Map<Day, Rate>,
  effective: Day,
) {
  require every from: Day {
    if from < effective { rates.get(from) == before.rates.get(from) }
  }

  spec after = Record { ..before, rates }
  claim if statement(before) succeeds and statement(after) succeeds {
    ended_before(statement(after).listed, effective)
      == ended_before(statement(before).listed, effective)
  }

  prove every start: WeekStart {
    if Int(start) + 7 <= Int(effective) { is_same_week(before, after, start) }
  } by {
    pay_rules.raise_does_not_reach_back(work_week(before, start), rates, effective, 7)
  }

  if statement(before) succeeds and statement(after) succeeds {
    spec old_weeks = ended_before(statement(before).listed, effective)
    spec new_weeks = ended_before(statement(after).listed, effective)
    prove every week in old_weeks { new_weeks.has(week) } by {
      same_week_is_listed(before, after, week)
    }

    prove every week in new_weeks { old_weeks.has(week) } by {
      same_week_is_listed(after, before, week)
    }

    weeks_have_one_order(new_weeks, old_weeks)
  }
}

// Rates may be added or changed, but if one is removed, some hours may be left with none.
pub proof fn raise_is_accepted(before: Record, rates: Map<Day, Rate>) {
  require every from, _ in before.rates { rates.has(from) }

  spec after = Record { ..before, rates }
  claim if statement(before) succeeds { statement(after) succeeds }

  prove every start in week_starts_worked(before) { week_starts_worked(after).has(start) }
  prove every start in week_starts_worked(after) { week_starts_worked(before).has(start) }
  prove every start: WeekStart {
    if work_week(after, start).lacks_rate() { work_week(before, start).lacks_rate() }
  }
}

spec fn ended_before(weeks: [Week], day: Day) -> [Week] {
  claim if is_oldest_first(weeks) { is_oldest_first(result) }

  weeks.filter(week => Int(week.week) + 7 <= Int(day))
}

spec fn is_same_week(a: Record, b: Record, start: WeekStart) -> Bool {
  work_week(a, start).hours_in(7) == work_week(b, start).hours_in(7)
    and work_week(a, start).regular_in(7) == work_week(b, start).regular_in(7)
    and cents_earned(a, start) == cents_earned(b, start)
    and cents_paid(a, start) == cents_paid(b, start)
}

proof fn same_week_is_listed(a: Record, b: Record, week: Week) {
  require identical(a.hours, b.hours), a.week_starts == b.week_starts, is_same_week(a, b, week.week)
  claim if statement(a) succeeds and statement(b) succeeds and statement(a).listed.has(week) {
    statement(b).listed.has(week)
  }

  if statement(a) succeeds and statement(b) succeeds and statement(a).listed.has(week) {
    prove week_starts_worked(b).has(week.week)
    prove statement(b).listed.any(other => other.week == week.week)
  }
}

proof fn weeks_have_one_order(a: [Week], b: [Week]) {
  require is_oldest_first(a), is_oldest_first(b)
  require every week in a { b.has(week) }
  require every week in b { a.has(week) }
  claim a == b
}
