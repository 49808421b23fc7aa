import ./testing/fixtures { box_tank }

fn screen_hourly(levels: [Int], sensor: Sensor = Sensor {}, outlet: Int = 0) -> Screened {
  samples = List.filled_by(levels.size, i => Sample { time: i * 3600, level: levels[i] * 10 })
  screen(box_tank(outlet), samples, sensor)
}

fn Screened.centimeters(self) -> List<Int> { @gauge.readings.map(reading => reading.level / 10) }

test "a level above the tank is set aside, unless noise explains it" {
  screened = screen_hourly([101, 102, 99])
  expect screened.centimeters() == [100, 99] and screened.faults == [:no_level]
}

test "rows are sorted, a repeat counts once, and a conflict counts for nothing" {
  rows = [(120, 300), (0, 500), (60, 400), (0, 500), (60, 0)]
  screened = screen(box_tank(), rows.map(((time, level)) => Sample { time, level }), Sensor {})
  expect screened.centimeters() == [50, 30] and screened.faults == [:conflicting, :conflicting]
}

test "a lone spike is neither a refill nor a dry spell" {
  screened = screen_hourly([60, 57, 54, 51, each(0, 5, 95), 45, 42])
  expect screened.centimeters() == [60, 57, 54, 51, 45, 42] and screened.faults == [:spike]
}

test "a sensor that dies and sends zeros is set aside until it's back" {
  levels = [60, 57, 54, 51, 0, 0, 0, 0, 80]
  expect screen_hourly(levels).centimeters() == [60, 57, 54, 51, 80]
  expect screen_hourly(levels).faults == List.filled(4, Fault.false_zero)
  expect screen_hourly(levels, Sensor { trusts_zeros: true }).faults.is_empty()
}

test "a tank that's drawn down to 0 and refilled is believed" {
  expect screen_hourly([26, 21, 16, 11, 6, 0, 0, 80, 74]).faults.is_empty()
  expect screen_hourly([26, 21, 16, 11, 6, 0, 7, 2]).faults.is_empty()
}

test "a sensor that dies in a low tank is caught by the water below the outlet" {
  expect screen_hourly([each(5, 9), 0, 0], outlet: 50).faults == [:false_zero, :false_zero]
  expect screen_hourly([9, 5, 3, 1, 0, 0], outlet: 50).faults.is_empty()
}

test "a slow sinking is believed under an outlet that's barely above the zeros" {
  expect screen_hourly([5, 4, 3, 2, 1, 0, 0], outlet: each(21, 30)).faults.is_empty()
  expect screen_hourly([5, 4, 3, 1, 0], outlet: each(21, 30)).faults == [:false_zero, :false_zero]
}

// Takes levels in millimeters, and the minutes since the reading before. The outlet is at 5 cm.
fn screen_steps(steps: [(Int, Int)]) -> Screened {
  var samples = List<Sample>(), time = 0
  for (minutes, level) in steps {
    time += minutes * 60
    samples.push(Sample { time, level })
  }

  screen(box_tank(50), samples, Sensor {})
}

test "a steady sinking is below the outlet, doesn't speed up, and has no silence" {
  expect screen_steps([(0, 88), (120, 49), (120, 10)]).faults.is_empty()
  expect screen_steps([(0, 90), (120, 50), (120, 10)]).faults == [:false_zero]
  expect screen_steps([(0, 87), (120, 49), (120, 10)]).faults == [:false_zero]
  expect screen_steps([(0, 88), (121, 49), (120, 10)]).faults == [:false_zero]
  expect screen_steps([(0, 88), (120, 49), (121, 10)]).faults == [:false_zero]
  expect screen_steps([(0, 49), (120, 10)]).faults == [:false_zero]
}

test "a sudden fall to 0 is set aside, even after as large a step" {
  sinking = [(0, 160), (60, 130), (60, 100), (60, 70), (60, 40)]
  expect screen_steps(sinking + [(21, 10)]).faults.is_empty()
  expect screen_steps(sinking + [(19, 10)]).faults == [:false_zero]
}

test "only trusted readings show a steady sinking" {
  expect screen_hourly([7, 0, 4, 1], outlet: 50).centimeters() == [7, 4, 1]
  expect screen_hourly([16, 13, 10, 7, 4, 60, 1], outlet: 50).faults == [:spike]
  expect screen_hourly([13, 11, 9, 7, 5, 60, 4, 1], outlet: 50).faults == [:spike, :false_zero]
}

test "a fall from a stuck level is across a silence, and so no steady sinking" {
  expect screen_hourly(List.filled(24, 7) + [4, 1, 0], outlet: 50).faults.is_empty()
  expect screen_hourly(List.filled(25, 7) + [4, 1, 0], outlet: 50).centimeters() == [7, 4]

  stuck_then_filled = [13, 11, 9] + List.filled(25, 7) + [4, 60, 1]
  expect screen_hourly(stuck_then_filled, outlet: 50).centimeters() == [13, 11, 9, 7, 4, 60]
}

test "zeros from the start are believed only if the outlet is within twice the noise" {
  expect screen_hourly([0, 0, 80], outlet: 21).faults == [:opening_zero, :opening_zero]
  expect screen_hourly([0, 0, 80], outlet: 20).faults.is_empty()
  expect screen_hourly([0, 0, 80], Sensor { noise: 25 }, outlet: 50).faults.is_empty()
}

test "a reading that's set aside doesn't vouch for the zeros after it" {
  expect screen_hourly([150, 0, 80], outlet: 50).faults == [:no_level, :opening_zero]
}

test "a level that doesn't move for a day is stuck, unless the tank is empty" {
  expect screen_hourly(List.filled(25, 50)).centimeters() == [50]
  expect screen_hourly(List.filled(24, 50)).faults.is_empty()
  expect screen_hourly(List.filled(100, 0)).faults.is_empty()
}

test "it takes six equal readings to be stuck, and none are at the outlet" {
  rare = List.filled_by(6, i => Sample { time: i * 6 * 3600, level: 500 })
  expect screen(box_tank(), rare[..5], Sensor {}).faults.is_empty()
  expect screen(box_tank(), rare, Sensor {}).faults == List.filled(5, Fault.stuck)
  expect screen_hourly(List.filled(100, 6), outlet: 50).faults.is_empty()
}

test "a fall is sudden at three times the 90th percentile of the tank's falls" {
  // Nine of these falls are of 1 cm, one is of 5 and one is of 9.
  above_last = [23, 14, 9, 8, 7, 6, 5, 4, 3, 2, 1, 0]
  expect screen_hourly(above_last.map(level => level + 14) + [0]).faults.is_empty()
  expect screen_hourly(above_last.map(level => level + 16) + [0]).faults == [:false_zero]
}

test "no fall is sudden until three were seen with water" {
  expect screen_hourly([57, 54, 51, 0]).faults.is_empty()
  expect screen_hourly([60, 57, 54, 51, 0]).faults == [:false_zero]
}

test "a tank that's emptied in a rush and then filled higher is no spike" {
  expect screen_hourly([60, 57, 54, 51, 5, 95, 92], outlet: 50).faults.is_empty()
}

test "a refill is no spike just because the sensor died right after it" {
  levels = [20, 18, 16, 14, 12, 80, 0, 0]
  screened = screen_hourly(levels, outlet: 50)
  expect screened.centimeters() == levels[..6] and screened.faults == [:false_zero, :false_zero]
  expect screen_hourly(levels, Sensor { trusts_zeros: true }, outlet: 50).faults == [:spike]
}

test "any log leaves readings that were in it" (tank: Tank, samples: List<Sample>, sensor: Sensor) {
  screened = screen(tank, samples, sensor)
  expect screened.gauge.readings.size + screened.faults.size <= samples.size
  for reading in screened.gauge.readings {
    expect samples.any(sample => sample.time == reading.time and sample.level is not none)
  }
}
