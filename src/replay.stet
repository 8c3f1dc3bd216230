// What every replay shares, whether the employee was paid by the week (weeks.stet) or by the
// payslip (payslips.stet).
import format
import json { Json }
import ./calendar { Day, Weekday }
import ./pay { DayHours, Money, Overtime, Rate, Terms }
import ./period_rules { Work }
import ./timeline { Timeline }

// An amount that was paid, or taken back if it's negative.
pub type Payment = Money where -10_000_000_000 <= it <= 10_000_000_000

pub spec fn cents(payments: [Payment]) -> Int { payments.sum(payment => payment.units) }

// An employee's history as it's now known. No field has a default, because one that was left out by
// mistake, such as `paid`, would change what's owed.
pub data Record<P> {
  id: Text,
  week_starts: Weekday,
  rates: Map<Day, Rate>,
  overtime: Map<Day, Overtime>,
  hours: Map<Day, DayHours>,
  payments: P,
}

// A record has a map of weeks in `paid`, or a list in `payslips`. Sharing the other fields through
// `format.Flat` would change which of a record's faults is reported, since they'd be read last.
pub trait Payments { const field: Str }

Map<K, V> is Payments { field = "paid" }
List<T> is Payments { field = "payslips" }
pub Record<P: Payments + Json> is Json { payments as P.field }

pub fn Record.terms(self) -> Terms {
  claim identical(result.rates.changes, @rates) and identical(result.overtime.changes, @overtime)

  Terms { rates: Timeline.of(@rates), overtime: Timeline.of(@overtime) }
}

pub spec fn Record.work(self) -> Work {
  Work { rates: @rates, rules: @overtime, hours: @hours, week_starts: @week_starts }
}

// A week or a payslip that has been replayed.
pub trait Compared: Copy + Owned {
  const field: Str  // what a result calls its list of them
  amounts(self) -> Amounts uses nothing
}

pub data Amounts { recalculated: Money, paid: Money, difference: Money }

// The totals cover the whole record, but only the weeks or payslips with a difference are listed,
// oldest first. `extra` has anything that only one kind of statement says.
pub data Statement<T, Extra> {
  recalculated: Money,
  paid: Money,
  back_pay: Money,
  listed: List<T>,
  extra: format.Flat<Extra>,
}

pub Statement<T: Compared + Json, Extra: Json> is Json { listed as T.field }

pub fn summarize<T: Compared, Extra>(replayed: [T], take extra: Extra) -> Statement<T, Extra> {
  proved require every each in replayed {
    each.amounts().difference.units == each.amounts().recalculated.units - each.amounts().paid.units
  }

  claim result.recalculated.units == replayed.sum(each => each.amounts().recalculated.units)
  claim result.paid.units == replayed.sum(each => each.amounts().paid.units)
  claim result.back_pay.units == result.recalculated.units - result.paid.units
  claim identical(result.listed, replayed.filter(each => each.amounts().difference != 0))
  claim result.listed.sum(each => each.amounts().difference.units) == result.back_pay.units
  claim identical(result.extra.value, old extra)

  recalculated = replayed.sum(each => each.amounts().recalculated)
  paid = replayed.sum(each => each.amounts().paid)
  Statement {
    recalculated,
    paid,
    back_pay: recalculated - paid,
    listed: replayed.filter(each => each.amounts().difference != 0),
    extra: format.Flat(extra),
  }
}
