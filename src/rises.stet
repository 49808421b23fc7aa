// Finds where a tank's level went up by more than noise can explain.
import ./gauge { Gauge }
import ./spans { Span }
import ./units

// Among readings this close together, noise can hide a step up, so a rise goes on past a dip.
const pause = 10 * units.minute

pub data Rise {
  span: Span,        // From the last reading before the rise to its highest one.
  liters: Int,       // What the tank gained, which leaves out the water drawn meanwhile.
  noise: Int,        // How many liters the two readings may be off together.
  is_watched: Bool,  // If not, the level was just higher after a silence.
}

pub fn find(gauge: Gauge) -> List<Rise> {
  var rises = List<Rise>(), start = 0
  while start + 1 < gauge.readings.size {
    is_watched = not gauge.is_silent_after(start)
    peak = if is_watched { climb(gauge, start) } else { start + 1 }
    if gain(gauge, start, peak) > gauge.sensor.tolerance() {
      rises.push(Rise {
        span: gauge.span(start, peak),
        liters: gauge.readings[peak].liters - gauge.readings[start].liters,
        noise: gauge.noise_in_liters(start) + gauge.noise_in_liters(peak),
        is_watched,
      })
    }

    start = max(peak, start + 1)
  }

  rises
}

fn gain(gauge: Gauge, from: Size, to: Size) -> Int {
  gauge.readings[to].level - gauge.readings[from].level
}

// Returns the highest reading of the climb that begins at `start`, or `start` if none begins there.
fn climb(gauge: Gauge, start: Size) -> Size {
  if gain(gauge, start, start + 1) <= 0 { return start }

  var peak = start
  for at in start + 1..gauge.readings.size {
    if gauge.is_silent_after(at - 1) { break }
    if gauge.time(at) - gauge.time(peak) <= pause {
      if gain(gauge, peak, at) > 0 { peak = at }
    } else if at == peak + 1 and gain(gauge, peak, at) > gauge.sensor.tolerance() {
      peak = at
    } else {
      break
    }
  }

  peak
}
