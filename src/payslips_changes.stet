// What can't change a payslip's answer: the other payslips that are sent, and a later raise.
part of payslips

pub proof fn other_payslips_are_ignored(a: Record, b: Record, payslip: Payslip) {
  require a.payments.has(payslip), b.payments.has(payslip)
  require a.week_starts == b.week_starts,
    identical(a.rates, b.rates),
    identical(a.overtime, b.overtime)
  require every day: Day {
    if reaches(a, payslip, day) { a.hours.get(day) == b.hours.get(day) }
  }

  claim cents_earned(a, payslip) == cents_earned(b, payslip)
  claim if statement(a) succeeds and statement(b) succeeds {
    answer_to(statement(a), payslip) == answer_to(statement(b), payslip)
  }

  agreeing_records_answer_alike(a, b, payslip)
}

// Whatever is done to the rates from `effective` onward, a payslip that ended before then comes
// back exactly as it did, even if the change is in its last week.
pub proof fn raise_leaves_earlier_payslips_alone(
  before: Record,
  rates: Map<Day, Rate>,
  effective: Day,
  payslip: Payslip,
) {
  require before.payments.has(payslip), payslip.to < effective
  require every from: Day {
    if from < effective { rates.get(from) == before.rates.get(from) }
  }

  spec after = Record { ..before, rates }
  claim if statement(before) succeeds and statement(after) succeeds {
    answer_to(statement(after), payslip) == answer_to(statement(before), payslip)
  }

  agreeing_records_answer_alike(after, before, payslip)
}

// Rates may be added or changed, but if one is removed, some hours may be left with none.
pub proof fn raise_is_accepted(before: Record, rates: Map<Day, Rate>) {
  require every from, _ in before.rates { rates.has(from) }

  spec after = Record { ..before, rates }
  claim if statement(before) succeeds { statement(after) succeeds }

  prove every date: Int {
    if after.work().lacks_rate_on(date) { before.work().lacks_rate_on(date) }
  }

  prove every payslip in before.payments {
    if lacks_rate_around(after, payslip) { lacks_rate_around(before, payslip) }
  }
}

proof fn agreeing_records_answer_alike(a: Record, b: Record, payslip: Payslip) {
  spec from = Int(payslip.from)
  spec to = Int(payslip.to)

  require a.payments.has(payslip), b.payments.has(payslip), a.work().agrees_on(b.work(), from, to)

  claim cents_earned(a, payslip) == cents_earned(b, payslip)
  claim if statement(a) succeeds and statement(b) succeeds {
    answer_to(statement(a), payslip) == answer_to(statement(b), payslip)
  }

  period_rules.agreeing_runs_earn_the_same(a.work(), b.work(), from, to)
  answer_is_its_own(a, payslip)
  answer_is_its_own(b, payslip)
  if statement(a) succeeds
      and statement(b) succeeds
      and answer_to(statement(a), payslip) is some(in_a)
      and answer_to(statement(b), payslip) is some(in_b) {
    prove a.work().has_lines(from, to, in_b.lines)
    period_rules.there_is_one_set_of_lines(a.work(), from, to, in_a.lines, in_b.lines)
  }
}
