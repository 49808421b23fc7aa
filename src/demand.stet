// Learns how much a tank's users draw at each hour of the day, when there's water to draw.
import ./draws { Draw }
import ./leaks { Leak }
import ./local_time { Hour, LocalClock, Night }
import ./spans { Span }
import ./units

// An hour of the day counts as measured once water was seen in it for this long, over all days.
const enough_seconds = 30 * units.minute

// What an estimate rests on, from the best to the worst.
pub type Basis =
  | measured  // The same hours on other days.
  | borrowed  // Other hours, since the tank was never seen with water at some of these.
  | partial   // Some hours are left out, since there were none like them to borrow from.

pub data Estimate { liters: Int = 0, basis: Basis = :measured }

// An estimate that's still being added up, and so isn't rounded yet.
pub data Tally { liters: F64 = 0.0, basis: Basis = :measured }

fn worse(a: Basis, b: Basis) -> Basis {
  if Int(a) > Int(b) { a } else { b }
}

pub fn total(estimates: [Estimate]) -> Estimate {
  claim result.liters == estimates.sum(estimate => estimate.liters)
  claim every estimate in estimates { Int(estimate.basis) <= Int(result.basis) }
  claim result.basis == :measured or any estimate in estimates { estimate.basis == result.basis }

  var sum = Estimate {}
  for estimate in estimates {
    sum = Estimate { liters: sum.liters + estimate.liters, basis: worse(sum.basis, estimate.basis) }
  }

  sum
}

data Rate { liters_per_second: F64, basis: Basis }

pub type Demand { by_hour: List<Rate> }

// The water that was drawn in one hour of the day, and for how long it was watched.
data Usage { liters: F64 = 0.0, seconds: Int = 0 }

// Noise can take a quiet hour's total below 0, but nobody pours water back.
fn Usage.rate(self, basis: Basis) -> Rate {
  Rate { liters_per_second: max(@liters, 0.0) / F64(@seconds), basis }
}

pub fn Demand.learn(draws: [Draw], known_leaks: [Leak], clock: LocalClock, night: Night) -> Demand {
  // Each hour's rate is an average over the draws alone.
  claim result.by_hour.size == 24 and every hour in 0..24 {
    identical(result.by_hour[hour], rate_at(hour, usage_by_hour(draws, known_leaks, clock), night))
  }

  // A tank that was hardly seen with water has an unknown demand, and not a low one.
  claim if draws.sum(draw => draw.span.to - draw.span.from) < 30 * units.minute {
    every rate in result.by_hour { rate.basis == :partial }
  }

  usage = usage_by_hour(draws, known_leaks, clock)
  Demand { by_hour: List.filled_by(24, hour => rate_at(hour, usage, night)) }
}

fn usage_by_hour(draws: [Draw], known_leaks: [Leak], clock: LocalClock) -> List<Usage> {
  claim result.size == 24 and every seen in result { seen.seconds >= 0 }

  // The time watched is just that of the draws, so no second of standing empty thins an average.
  claim result.sum(seen => seen.seconds) == draws.sum(draw => draw.span.to - draw.span.from)

  var usage = List.filled(24, Usage {})
  for draw in draws {
    fetched = F64(draw.liters) - leaks.liters_during(known_leaks, [draw.span])
    clock.each_hour(draw.span, (hour, seconds) => {
      usage[hour].liters += fetched * F64(seconds) / F64(draw.span.seconds())
      usage[hour].seconds += seconds
    })
  }

  usage
}

// A daytime hour never borrows from the night, whose demand is low whether or not there's water.
fn rate_at(hour: Hour, usage: [Usage], night: Night) -> Rate {
  proved require usage.size == 24 and every seen in usage { seen.seconds >= 0 }

  // An hour is measured once it was watched for 30 minutes, and unknown if those like it weren't.
  claim (result.basis == :measured) == (usage[hour].seconds >= 30 * units.minute)
  claim (result.basis == :partial) == (seconds_alike(hour, usage, night) < 30 * units.minute)
  claim if usage.sum(seen => seen.seconds) < 30 * units.minute { result.basis == :partial }
  claim if result.basis == :measured {
    identical(result.liters_per_second, max(usage[hour].liters, 0.0) / F64(usage[hour].seconds))
  }

  if usage[hour].seconds >= enough_seconds { return usage[hour].rate(:measured) }

  var alike = Usage {}
  for other, seen in usage {
    if night.has(other) == night.has(hour) {
      alike.liters += seen.liters
      alike.seconds += seen.seconds
    }
  }

  if alike.seconds >= enough_seconds { return alike.rate(:borrowed) }
  Rate { liters_per_second: 0.0, basis: :partial }
}

spec fn seconds_alike(hour: Int, usage: [Usage], night: Night) -> Int {
  if usage.size == 0 { return 0 }
  last = usage.size - 1
  seconds_alike(hour, usage[..last], night)
    + if is_night(last, night) == is_night(hour, night) { usage[last].seconds } else { 0 }
}

spec fn is_night(hour: Int, night: Night) -> Bool {
  if night.starts <= night.ends {
    night.starts <= hour < night.ends
  } else {
    hour >= night.starts or hour < night.ends
  }
}

// What people would draw in these spans from a tank with water.
pub fn Demand.during(self, spans: [Span], clock: LocalClock) -> Estimate {
  // If no hour's demand is known, no length of time is given a low one.
  claim if (every rate in @by_hour { rate.basis == :partial })
      and any span in spans { span.from < span.to } {
    result.basis == :partial
  }

  var tally = Tally {}
  for span in spans { tally.add_demand(self, span, clock) }
  Estimate { liters: units.whole(tally.liters), basis: tally.basis }
}

pub fn Tally.add_demand(edit self, usual: Demand, span: Span, clock: LocalClock) {
  clock.each_hour(span, (hour, seconds) => {
    @liters += usual.by_hour[hour].liters_per_second * F64(seconds)
    @basis = worse(@basis, usual.by_hour[hour].basis)
  })
}
