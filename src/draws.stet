// Picks the readings that show how fast water leaves a tank. Demand is learned from these alone.
import ./gauge { Gauge }
import ./rises { Rise, are_in_order }
import ./spans { Span }
import ./units { Time }

// What left between two readings in a row. Noise can make `liters` negative, and it has to stay so,
// or the errors wouldn't cancel out. `noise` is how many liters it may be off.
pub type Draw { pub readonly span: Span, pub readonly liters: Int, pub readonly noise: Int }

pub fn find(gauge: Gauge, rises: [Rise]) -> List<Draw> {
  proved require are_in_order(rises)

  // A draw is the fall between two readings that both show water, with no silence between them.
  claim every draw in result {
    any i in 1..gauge.readings.size {
      before = gauge.readings[i - 1]
      after = gauge.readings[i]
      draw.span.from == before.time
        and draw.span.to == after.time
        and draw.liters == before.liters - after.liters
        and min(before.level, after.level) > gauge.tank.outlet + gauge.sensor.noise
        and after.time - before.time <= gauge.sensor.max_gap
    }
  }

  // Every such fall is a draw just once, unless a refill was going on.
  claim result.map(draw => draw.span.from) == starts_of_draws(gauge, rises, gauge.readings.size)

  var draws = List<Draw>(), next_rise = 0
  for i in 1..gauge.readings.size {
    invariant every k in 0..next_rise { rises[k].span.to <= gauge.readings[i - 1].time }
    invariant draws.map(draw => draw.span.from) == starts_of_draws(gauge, rises, i)

    span = gauge.span(i - 1, i)
    while next_rise < rises.size and rises[next_rise].span.to <= span.from { next_rise += 1 }
    is_rising = rises.get(next_rise) is some(rise) and rise.span.from <= span.from

    // A tank that ends up empty may have been so for most of the time.
    if is_rising or gauge.is_dry(i - 1) or gauge.is_dry(i) or gauge.is_silent_after(i - 1) {
      continue
    }

    draws.push(Draw {
      span,
      liters: gauge.readings[i - 1].liters - gauge.readings[i].liters,
      noise: gauge.noise_in_liters(i - 1) + gauge.noise_in_liters(i),
    })
  }

  draws
}

// When each draw among the first `count` readings begins.
spec fn starts_of_draws(gauge: Gauge, rises: [Rise], count: Int) -> [Time] {
  if count < 2 or count > gauge.readings.size { return [] }

  before = gauge.readings[count - 2]
  after = gauge.readings[count - 1]
  is_draw = min(before.level, after.level) > gauge.tank.outlet + gauge.sensor.noise
    and after.time - before.time <= gauge.sensor.max_gap
    and not any rise in rises { rise.span.from <= before.time < rise.span.to }
  starts_of_draws(gauge, rises, count - 1) + if is_draw { [before.time] } else { [] }
}
