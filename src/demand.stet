// Learns how much a tank's users draw at each hour of the day, when there's water to draw.
import ./draws { Draw }
import ./leaks { Leak }
import ./local_time { LocalClock, Night }
import ./spans { Span }
import ./units

// An hour of the day counts as measured once water was seen in it for this long, over all days.
const enough_seconds = 30 * units.minute

// What an estimate rests on, from the best to the worst.
pub type Basis =
  | measured  // The same hours on other days.
  | borrowed  // Other hours, since the tank was never seen with water at some of these.
  | partial   // Some hours are left out, since there were none like them to borrow from.

pub data Estimate { liters: Int = 0, basis: Basis = :measured }

fn worse(a: Basis, b: Basis) -> Basis {
  if Int(a) > Int(b) { a } else { b }
}

pub fn total(estimates: [Estimate]) -> Estimate {
  var sum = Estimate {}
  for estimate in estimates {
    sum = Estimate { liters: sum.liters + estimate.liters, basis: worse(sum.basis, estimate.basis) }
  }

  sum
}

data Rate { liters_per_second: F64, basis: Basis }

pub type Demand { by_hour: List<Rate> }

// The water that was drawn in one hour of the day, and for how long it was watched.
data Usage { liters: F64 = 0.0, seconds: Int = 0 }

// Noise can take a quiet hour's total below 0, but nobody pours water back.
fn Usage.rate(self, basis: Basis) -> Rate {
  Rate { liters_per_second: max(@liters, 0.0) / F64(@seconds), basis }
}

pub fn Demand.learn(draws: [Draw], known_leaks: [Leak], clock: LocalClock, night: Night) -> Demand {
  var usage = List.filled(24, Usage {})
  for draw in draws {
    fetched = F64(draw.liters) - leaks.liters_during(known_leaks, [draw.span])
    clock.each_hour(draw.span, (hour, seconds) => {
      usage[hour].liters += fetched * F64(seconds) / F64(draw.span.seconds())
      usage[hour].seconds += seconds
    })
  }

  Demand { by_hour: List.filled_by(24, hour => rate_at(hour, usage, night)) }
}

// A daytime hour never borrows from the night, whose demand is low whether or not there's water.
fn rate_at(hour: Int, usage: [Usage], night: Night) -> Rate {
  if usage[hour].seconds >= enough_seconds { return usage[hour].rate(:measured) }

  var alike = Usage {}
  for other, seen in usage {
    if night.has(other) == night.has(hour) {
      alike.liters += seen.liters
      alike.seconds += seen.seconds
    }
  }

  if alike.seconds >= enough_seconds { return alike.rate(:borrowed) }
  Rate { liters_per_second: 0.0, basis: :partial }
}

// What people would draw in these spans from a tank with water.
pub fn Demand.during(self, spans: [Span], clock: LocalClock) -> Estimate {
  var liters = 0.0, basis = Basis.measured
  for span in spans {
    clock.each_hour(span, (hour, seconds) => {
      liters += @by_hour[hour].liters_per_second * F64(seconds)
      basis = worse(basis, @by_hour[hour].basis)
    })
  }

  Estimate { liters: units.whole(liters), basis }
}
