// Works out what people drew from one tank in a day.
import ./demand { Estimate, Tally }
import ./gauge { Gauge }
import ./outflow { Outflow }
import ./rises { Rise }
import ./spans { Span }
import ./spells
import ./units

// Floats can leave an exact half liter a little short, and it should still round up.
const rounding_slack = 1e-7

// It's just what the readings show, so the caller has to allow for a time that nobody watched.
pub fn during(day: Span, gauge: Gauge, all_rises: [Rise], outflow: Outflow) -> Estimate {
  claim result.liters >= 0

  // Nothing is drawn on a day that the tank spent dry.
  claim if any spell in spells.dry_spells(gauge) { spell.span.holds(day) } {
    result == Estimate { liters: 0, basis: :measured }
  }

  first = max(gauge.readings.partition_point(reading => reading.time <= day.from) - 1, 0)
  end = gauge.readings.partition_point(reading => reading.time < day.to)
  var drawn = Tally {}
  for at in first..end {
    with_water = spells.with_water_after(gauge, at) else continue
    today = with_water.overlap(day) else continue
    if is_in_refill(today, all_rises) {
      drawn.add_demand(outflow.usual, today, outflow.clock)
    } else {
      share = F64(fall_after(gauge, at) * today.seconds()) / F64(with_water.seconds())
      drawn.liters += share - outflow.by_leaks([today])
    }
  }

  Estimate { liters: max(units.whole(drawn.liters + rounding_slack), 0), basis: drawn.basis }
}

// A rise begins and ends at readings, so a span between two is wholly in it or out of it.
fn is_in_refill(span: Span, all_rises: [Rise]) -> Bool {
  next = all_rises.partition_point(rise => rise.span.to <= span.from)
  all_rises.get(next) is some(rise) and rise.span.from <= span.from
}

// The taps can't reach the water below the outlet. A small rise is a negative fall, so that the
// noise cancels out.
fn fall_after(gauge: Gauge, at: Size) -> Int {
  unreachable = gauge.tank.shape.liters_at(gauge.tank.outlet)
  max(gauge.readings[at].liters, unreachable) - max(gauge.readings[at + 1].liters, unreachable)
}
