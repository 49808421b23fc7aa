import ./testing/fixtures { every_few_minutes, hourly, hours, silent }
import ./gauge { Reading }

fn gains(gauge: Gauge) -> List<Int> { find(gauge).map(rise => rise.liters) }

test "a rise runs from the last low reading to the peak" {
  expect find(hourly([30, 20, 50, 80, 75]))
    == [Rise { span: hours(1.0, 3.0), liters: 6000, noise: 200, is_watched: true }]
}

test "noise is no rise, and doesn't stretch one" {
  expect gains(hourly([30, 32, 30, 31, 32])).is_empty()
  expect gains(every_few_minutes(1, [30, 31, 29, 31, 30, 29, 31])).is_empty()
  expect find(hourly([30, 31, 70, 71])).map(rise => rise.span) == [hours(1.0, 2.0)]
}

test "a slow fill with frequent readings is one rise" {
  expect gains(every_few_minutes(1, [30, 30, 31, 33, 32, 34, 36, 36, 38, 37])) == [800]
}

test "so is one whose steps are within the noise, however far apart the readings are" {
  minutes = each(10, 11, 60)
  expect gains(every_few_minutes(minutes, [31, 30, 32, 34, 36, 38, 37])) == [800]
  expect gains(every_few_minutes(minutes, [31, 30, 33, 35, 38, 40, 43, 42])) == [1300]
}

test "two deliveries with a wait between them are two rises" {
  expect gains(hourly([10, 40, 39, 80])) == [3000, 4100]
  expect gains(every_few_minutes(5, [10, 40, 40, 40, 40, 80])) == [3000, 4000]
}

test "a rise goes on past a pause of ten minutes" {
  expect gains(every_few_minutes(5, [10, 40, 40, 80])) == [7000]
}

test "a tank that's drained and topped up within minutes was refilled, by all that it gained" {
  expect gains(every_few_minutes(2, [80, 81, 50, 20, 82, 81])) == [6200]
  expect gains(every_few_minutes(2, [80, 81, 50, 20, 85, 84])) == [6500]
  expect gains(every_few_minutes(2, [80, 81, 79, 82, 81])) == [300]
}

test "a higher level after a silence is a rise that nobody watched" {
  rises = find(hourly([10, 30, silent, silent, 70]))
  expect rises.map(rise => (rise.liters, rise.is_watched)) == [(2000, true), (4000, false)]
}

type Minutes = Int where 1 <= it <= 25
type Step = Int where 1 <= it <= 35

test "a level that keeps climbing is one rise, which leaves out only noise at each end" (
  steps: List<(Minutes, Step)>,
) {
  var readings: List<Reading> = [Reading { time: 0, level: 0, liters: 0 }], time = 0, level = 0
  for (minutes, step) in steps.first_items(25) {
    time += minutes * units.minute
    level += step
    readings.push(Reading { time, level, liters: level * 10 })
  }

  found = find(Gauge { ..hourly([]), readings })
  expect found.size == if level > 20 { 1 } else { 0 }
  for rise in found {
    expect readings.all(reading => reading.time > rise.span.from or reading.level <= 20)
    expect readings.all(reading => reading.time < rise.span.to or level - reading.level <= 20)
  }
}
