// Works out how much was poured while a tank's level rose, and when.
import ./demand { Estimate, Tally }
import ./draws { Draw }
import ./gauge { Gauge }
import ./outflow { Outflow }
import ./pours { Mark, Pour }
import ./rises { Rise }
import ./spans { Span }
import ./spells
import ./units { Drive }

// A tank, as a place for a truck to go.
pub data Site {
  tank: Size,          // Its position in the list of tanks.
  depot_drive: Drive,  // The shortest drive from where the trucks load.
}

pub data Refill {
  site: Site,
  rise: Rise,
  drawn: Estimate,  // What left the tank while its level was rising, by the taps or by a leak.
  pour: Pour,
  hidden: Int = 0,  // How much more may have been poured just outside the rise, masked by the taps.
} where rise.liters + drawn.liters >= 0

// What was poured in.
pub fn Refill.liters(self) -> Int { @rise.liters + @drawn.liters }

// How far `liters` may be off. A given hour's draw can differ a lot from the usual one.
pub fn Refill.margin(self) -> Int { @rise.noise + @drawn.liters / 2 + @hidden }

// `dry` has the tank's dry spells.
pub fn Refill.of(
  site: Site,
  rise: Rise,
  gauge: Gauge,
  all_draws: [Draw],
  dry: [Span],
  outflow: Outflow,
) -> Refill {
  // Nobody knows for how much of a silence there was water to draw.
  (drawn, hidden) = if rise.is_watched {
    (outflow.total(rise.span.without(dry)), hidden_beside(rise, all_draws, outflow))
  } else {
    (Estimate { basis: :partial }, 0)
  }

  Refill { site, rise, drawn, pour: pour_of(rise, drawn, gauge, outflow), hidden }
}

// Says how much of a refill had been poured by each of its readings.
fn pour_of(rise: Rise, drawn: Estimate, gauge: Gauge, outflow: Outflow) -> Pour {
  claim result.marks[0] == Mark { time: rise.span.from, poured: 0 }
  claim result.marks[result.marks.size - 1].time == rise.span.to
  claim result.marks[result.marks.size - 1].poured == rise.liters + drawn.liters
  claim marks_each_reading(result, gauge, rise.span)

  first = gauge.readings.partition_point(reading => reading.time <= rise.span.from) - 1
  last = gauge.readings.partition_point(reading => reading.time < rise.span.to)
  var marks: List<Mark> = [Mark { time: rise.span.from, poured: 0 }], so_far = Tally {}
  for at in first + 1..last {
    if spells.with_water_after(gauge, at - 1) is some(with_water) {
      outflow.add_to(edit so_far, with_water)
    }

    gained = gauge.readings[at].liters - gauge.readings[first].liters
    marks.push(Mark { time: gauge.time(at), poured: gained + units.whole(so_far.liters) })
  }

  // The running total could end a liter away from `drawn`. So the last mark is the refill's own
  // liters, and parts in a row add up to just what the report says was poured.
  marks.push(Mark { time: rise.span.to, poured: rise.liters + drawn.liters })
  Pour { marks }
}

pub spec fn marks_each_reading(pour: Pour, gauge: Gauge, span: Span) -> Bool {
  every reading in gauge.readings {
    if span.from <= reading.time <= span.to {
      any mark in pour.marks { mark.time == reading.time }
    }
  }
}

// If a truck pumped for only a moment of the draw just before or after a rise, the level still
// fell, but by less than usual.
fn hidden_beside(rise: Rise, all_draws: [Draw], outflow: Outflow) -> Int {
  after = all_draws.partition_point(draw => draw.span.from < rise.span.to)
  [after - 1, after]
    .filter_map(at => all_draws.get(at))
    .filter(draw => draw.span.to == rise.span.from or draw.span.from == rise.span.to)
    .sum(draw => max(outflow.total([draw.span]).liters - draw.liters, 0))
}
