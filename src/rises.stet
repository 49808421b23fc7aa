// Finds where a tank's level went up by more than noise can explain.
import ./gauge { Gauge }
import ./spans { Span }
import ./units

// Among readings this close together, noise can hide a step up, so a rise goes on past a dip
// that's within the noise.
const pause = 10 * units.minute

pub data Rise {
  span: Span,        // From the last reading before the rise to its highest one.
  liters: Int,       // What the tank gained, which leaves out the water drawn meanwhile.
  noise: Int,        // How many liters the two readings may be off together.
  is_watched: Bool,  // If not, the level was just higher after a silence.
}

pub fn find(gauge: Gauge) -> List<Rise> {
  // Each rise is a gain of more than the noise between two readings, and no gain is counted twice.
  claim every rise in result {
    any first in 0..gauge.readings.size {
      any last in first + 1..gauge.readings.size { is_rise_between(gauge, first, last, rise) }
    }
  }

  claim are_in_order(result)

  // A clear step up is never missed.
  claim has_each_step(gauge, gauge.readings.size, result)

  var rises = List<Rise>(), start = 0
  while start + 1 < gauge.readings.size {
    invariant every rise in rises {
      start < gauge.readings.size and rise.span.to <= gauge.readings[start].time
    }

    invariant has_each_step(gauge, min(start + 1, gauge.readings.size), rises)

    is_watched = not gauge.is_silent_after(start)
    peak = if is_watched { climb(gauge, start) } else { start + 1 }
    if gain(gauge, start, peak) > gauge.sensor.tolerance() {
      rises.push(Rise {
        span: gauge.span(start, peak),
        liters: gauge.readings[peak].liters - gauge.readings[start].liters,
        noise: gauge.noise_in_liters(start) + gauge.noise_in_liters(peak),
        is_watched,
      })

      start = peak
    } else {
      start += 1
    }
  }

  rises
}

spec fn is_rise_between(gauge: Gauge, first: Int, last: Int, rise: Rise) -> Bool {
  low = gauge.readings[first]
  high = gauge.readings[last]
  rise.span.from == low.time
    and rise.span.to == high.time
    and rise.liters == high.liters - low.liters
    and high.level - low.level > 2 * gauge.sensor.noise
    and rise.is_watched == has_no_silence(gauge, first, last)
    and never_falls(gauge, first, last)
}

// The gain would leave out the water that made up for a fall, so a rise has none beyond the noise.
spec fn never_falls(gauge: Gauge, first: Int, last: Int) -> Bool {
  every j in first..last + 1 {
    every i in first..j {
      gauge.readings[i].level - gauge.readings[j].level <= 2 * gauge.sensor.noise
    }
  }
}

spec fn has_no_silence(gauge: Gauge, first: Int, last: Int) -> Bool {
  every i in first..last {
    gauge.readings[i + 1].time - gauge.readings[i].time <= gauge.sensor.max_gap
  }
}

pub spec fn are_in_order(rises: [Rise]) -> Bool {
  every j in 0..rises.size {
    every i in 0..j { rises[i].span.to <= rises[j].span.from }
  }
}

// Whether the rises hold each clear step up among the first `count` readings.
spec fn has_each_step(gauge: Gauge, count: Int, rises: [Rise]) -> Bool {
  every i in 1..count {
    if is_clear_step(gauge, i) {
      any rise in rises {
        rise.span.from <= gauge.readings[i - 1].time and gauge.readings[i].time <= rise.span.to
      }
    }
  }
}

spec fn is_clear_step(gauge: Gauge, to: Int) -> Bool {
  gauge.readings[to].level - gauge.readings[to - 1].level > 2 * gauge.sensor.noise
}

fn gain(gauge: Gauge, from: Size, to: Size) -> Int {
  gauge.readings[to].level - gauge.readings[from].level
}

// Returns the highest reading of the climb that begins at `start`, or `start` if none begins there.
fn climb(gauge: Gauge, start: Size) -> Size {
  proved require start + 1 < gauge.readings.size and has_no_silence(gauge, start, start + 1)
  claim is_climb(gauge, start, result)
  claim if is_clear_step(gauge, start + 1) { gain(gauge, start, result) > 2 * gauge.sensor.noise }

  if gain(gauge, start, start + 1) <= 0 { return start }

  var peak = start
  loop {
    // Small steps count if they add up to more than noise, or lie between clear gains.
    top = after_small_steps(gauge, peak)
    is_under_way = gain(gauge, start, peak) > gauge.sensor.tolerance()
    if gain(gauge, peak, top) > gauge.sensor.tolerance() {
      peak = top
    } else if steps_up_clearly(gauge, top) and (top == peak or is_under_way) {
      peak = top + 1
    } else {
      peak = higher_soon_after(gauge, peak) else return peak
    }
  }
}

spec fn is_climb(gauge: Gauge, start: Int, peak: Int) -> Bool {
  0 <= start <= peak < gauge.readings.size
    and has_no_silence(gauge, start, peak)
    and never_falls(gauge, start, peak)
    and every i in start..peak { gauge.readings[i].level < gauge.readings[peak].level }
}

fn steps_up_clearly(gauge: Gauge, from: Size) -> Bool {
  not gauge.is_silent_after(from) and gain(gauge, from, from + 1) > gauge.sensor.tolerance()
}

// Follows the steps up that noise could explain, if each were alone.
fn after_small_steps(gauge: Gauge, from: Size) -> Size {
  var at = from
  while not gauge.is_silent_after(at) and 0 < gain(gauge, at, at + 1) <= gauge.sensor.tolerance() {
    at += 1
  }

  at
}

// The first higher reading within a pause, unless the level really fell before it.
fn higher_soon_after(gauge: Gauge, peak: Size) -> Size? {
  for at in peak + 1..gauge.readings.size {
    if gauge.is_silent_after(at - 1) or gauge.time(at) - gauge.time(peak) > pause { break }
    if gain(gauge, at, peak) > gauge.sensor.tolerance() { break }
    if gain(gauge, peak, at) > 0 { return at }
  }

  none
}
