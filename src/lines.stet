// A payslip's lines, which say how many hours earned each rate and multiplier.
import json { Json }
import ./pay { Hours, Money, Multiplier, Rate }

pub data Line is Json { rate: Rate, multiplier: Multiplier, hours: Hours, amount: Money }

pub type Timesheet { hours: Map<(Rate, Multiplier), Hours> }
  claim every _, worked in @hours { worked > 0 }

pub spec fn Timesheet.hours_at(self, rate: Rate, multiplier: Multiplier) -> Int {
  @hours.get((rate, multiplier))?.units else 0
}

pub spec fn Line.adds_up(self) -> Bool {
  @hours > 0
    and @amount.units == (@rate.units * @multiplier.units * @hours.units + 500_000) / 1_000_000
}

pub spec fn is_ascending(lines: [Line]) -> Bool {
  opaque
  every later in 0..lines.size {
    every earlier in 0..later {
      (lines[earlier].rate, lines[earlier].multiplier)
        < (lines[later].rate, lines[later].multiplier)
    }
  }
}

pub fn Timesheet.new() -> Timesheet { Timesheet { hours: Map() } }

pub fn Timesheet.add(edit self, rate: Rate, multiplier: Multiplier, hours: Hours) {
  proved require hours >= 0
  claim every r: Rate {
    every m: Multiplier {
      @hours_at(r, m)
        == (old self).hours_at(r, m) + if r == rate and m == multiplier { hours.units } else { 0 }
    }
  }

  if hours > 0 { @hours.get_or_insert((rate, multiplier), 0) += hours }
}

// The lines ascend by rate and then multiplier, and each is rounded on its own.
pub fn Timesheet.lines(self) -> List<Line> {
  claim is_ascending(result)
  claim every line in result {
    line.adds_up() and line.hours.units == @hours_at(line.rate, line.multiplier)
  }

  claim every rate: Rate {
    every multiplier: Multiplier {
      @hours_at(rate, multiplier) == 0
        or result.any(line => line.rate == rate and line.multiplier == multiplier)
    }
  }

  @hours.keys().sorted().map(((rate, multiplier)) => {
    hours = @hours[(rate, multiplier)]

    // This only just fits in 64 bits, for 366 days at the top of every range.
    parts = rate.units * multiplier.units * hours.units
    Line { rate, multiplier, hours, amount: pay.nearest_cent(parts) }
  })
}
