import ./testing/fixtures { box_tank, hourly_samples, hours, silent }
import ./gauge { Sensor }

// Takes a level in centimeters for each hour.
fn history_of(levels: [F64]) -> History {
  rebuild(box_tank(), hourly_samples(levels), hours(0.0, F64(levels.size - 1)), Assumptions {})
}

test "water that leaks out is lost, and is no part of the demand" {
  // It leaks 100 L an hour, and people draw another 200 L an hour from 04:00 to 08:00.
  first_day: List<F64> = [60, 59, 58, 57, 56, 53, 50, 47, 44] + List.filled(15, silent)
  history = history_of(first_day + [6, 5, 4, 3, 2, 0, 0, 0, 0])
  expect history.shortages.map(shortage => shortage.unmet) == [Estimate { liters: 700 }]
  expect history.losses.map(loss => loss.liters) == [1250]
}

// People draw 400 L an hour.
const steady: List<F64> = [40, 36, 32, 28, 24, 20, 16]

test "a refill includes the water that was drawn while it went on" {
  [refill] = history_of(steady + [62, 58]).refills else panic("there's one refill")
  expect refill.rise.liters == 4600 and refill.liters() == 5000 and refill.margin() == 400
}

test "nothing is drawn before the water reaches an empty tank" {
  refills = history_of(steady + [12, 8, 4, 0, 0, 48]).refills
  expect refills.map(refill => refill.drawn.liters) == [200]
}

test "what was poured by each of a refill's readings includes the draw, once there was water" {
  [refill] =
    history_of(steady + [12, 8, 4, 0, 0, 10, 40, 50]).refills else panic("there's one refill")
  expect refill.pour.marks.map(mark => (mark.time / 3600, mark.poured))
    == [(11, 0), (12, 1200), (13, 4600), (14, 6000)]
}

test "a refill in a silence counts for its rise alone" {
  refills = history_of(steady + [silent, silent, silent, 50]).refills
  expect refills.map(refill => (refill.liters(), refill.drawn.basis)) == [(3400, :partial)]
}

test "a slow fall beside a rise widens its margin, since the truck may still have been pumping" {
  [refill] = history_of(steady + [62, 62] + List.filled(22, silent) + [50, 42]).refills
    else panic("there's one refill")
  expect refill.hidden == 400
}

test "so does a slow fall just before it" {
  [refill] = history_of(steady + [16, 62] + List.filled(21, silent) + [50, 42]).refills
    else panic("there's one refill")
  expect refill.hidden == 400
}

test "a silent tank's unmet demand is unknown, and not 0" {
  expect history_of(steady).unmet() == Estimate { liters: 0, basis: :measured }
  expect history_of(steady + [silent, silent, silent]).unmet()
    == Estimate { liters: 0, basis: :partial }
}

type Noise = Int where 0 <= it <= 30
type Height = Int where 0 <= it <= 400

// A working sensor's level is counted from the least that it could show of a tank with no leak.
type SensorHour = working(Height) | dead(Noise) | missing

fn looks_steady(three: [Sample], outlet: Int) -> Bool {
  [some(first), some(second), some(zero)] = three.map(sample => sample.level) else return false
  second < outlet and first - second >= second - zero
}

test "a dead sensor is unknown and never dry, unless it dies just as a steady sinking would reach 0" (
  log: List<SensorHour>,
  noise: Noise,
  extra: Height,
) {
  outlet = 2 * noise + 1 + extra

  // Any higher, and it could be within the noise of a working sensor's level, as in a slow sinking.
  most_flicker = min(noise, extra)
  samples = List.filled_by(log.size, i => Sample {
    time: i * 3600,
    level: match log[i] {
      :working(height) => outlet - noise + height
      :dead(flicker) => min(flicker, most_flicker)
      :missing => none
    },
  })

  // With this limit, even one hour without a working sensor is a silence.
  assumed = Assumptions { sensor: Sensor { noise, max_gap: 3600 } }
  history = rebuild(box_tank(outlet), samples, hours(-1.0, F64(log.size)), assumed)
  var may_be_believed = false, working_hours = 0
  for i, hour in log {
    if hour is :working(_) {
      working_hours += 1
      continue
    }

    if hour is :dead(_) {
      // A run of zeros goes on past a lone spike.
      is_same_run = working_hours == 0 or (working_hours == 1 and history.faults.has(:spike))
      if not is_same_run { may_be_believed = false }
      if working_hours >= 2 and looks_steady(samples[i - 2..i + 1], outlet) {
        may_be_believed = true
      }

      working_hours = 0
      if may_be_believed { continue }
    }

    expect history.silences.any(span => span.from < i * 3600 < span.to)
    expect not history.dry_spans().any(span => span.from <= i * 3600 <= span.to)
  }
}

// Takes a level in millimeters for each hour.
fn history_with(levels: [Int], outlet: Height, noise: Noise) -> History {
  samples = List.filled_by(levels.size, i => Sample { time: i * 3600, level: levels[i] })
  assumed = Assumptions { sensor: Sensor { noise } }
  rebuild(box_tank(outlet), samples, hours(0.0, F64(levels.size - 1)), assumed)
}

test "a sensor that dies in a full tank is never dry, whatever the outlet" (
  flickers: List<Noise>,
  noise: Noise,
  outlet: Height,
) {
  var levels: List<Int> = [900, 880, 860, 840]
  for flicker in flickers { levels.push(min(flicker, noise)) }
  history = history_with(levels, outlet, noise)
  expect history.shortages.is_empty() and history.logged == hours(0.0, 3.0)
}

type Fall = Int where 1 <= it <= 30

test "a level that sinks to 0 by no more than the noise at a time is believed" (
  fall: Fall,
  noise: Fall,
  outlet: Height,
) {
  var levels = List<Int>()
  for level in reverse 0..=outlet + 2 * noise {
    if level % min(fall, noise) == 0 { levels.push(level) }
  }

  history = history_with(levels, outlet, noise)
  expect history.faults.is_empty() and history.shortages.size == 1
}

test "a level that sinks steadily is believed, once it's been read below the outlet" (
  fall: Height,
  noise: Noise,
  below: Noise,
  zero: Noise,
) {
  // The level before the first zero is `below` + 1 under the outlet, however large the steps are.
  first_zero = min(zero, noise)
  step = noise + 1 - first_zero + fall / 2
  outlet = first_zero + step + below + 1
  levels = List.filled_by(4, i => first_zero + (3 - i) * step) + [0, 0]
  history = history_with(levels, outlet, noise)
  expect history.faults.is_empty() and history.silences.is_empty()
  expect history.dry_spans().map(span => span.to) == [5 * 3600]
}
