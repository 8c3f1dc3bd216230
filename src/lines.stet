// A payslip's lines, which say how many hours earned each rate and multiplier.
import json { Json }
import ./pay { Hours, Money, Multiplier, Rate }

pub data Line is Json { rate: Rate, multiplier: Multiplier, hours: Hours, amount: Money }

pub type Timesheet { hours: Map<(Rate, Multiplier), Hours> }

pub fn Timesheet.new() -> Timesheet { Timesheet { hours: Map() } }

pub fn Timesheet.add(edit self, rate: Rate, multiplier: Multiplier, hours: Hours) {
  if hours > 0 { @hours.get_or_insert((rate, multiplier), 0) += hours }
}

// The lines ascend by rate and then multiplier, and each is rounded on its own.
pub fn Timesheet.lines(self) -> List<Line> {
  @hours.keys().sorted().map(((rate, multiplier)) => {
    hours = @hours[(rate, multiplier)]

    // This only just fits in 64 bits, for 366 days at the top of every range.
    parts = rate.units * multiplier.units * hours.units
    Line { rate, multiplier, hours, amount: pay.nearest_cent(parts) }
  })
}
