// These tests go from levels to leaks, so they cover nights.stet too.
import ./draws
import ./testing/fixtures { box_tank, hourly, hours, silent }
import ./gauge { Gauge, Reading, Sensor }
import ./local_time { Night }
import ./rises
import ./tanks { Tank }
import ./units

// Takes each night's levels from 00:00 to 04:00. The sensor is silent by day.
fn leaks_in(nights: [[F64; 5]], assumed: Assumptions = Assumptions {}) -> List<Leak> {
  levels = nights.flat_map(night => copy night[..] + List.filled(19, silent))
  gauge = Gauge { ..hourly(levels), sensor: assumed.sensor }
  find(draws.find(gauge, rises.find(gauge)), hours(0.0, F64(24 * nights.size)), assumed)
}

const leaking: [F64; 5] = [50, 49, 48, 47, 46]
const tight: [F64; 5] = [50, 50, 51, 50, 50]
const empty: [F64; 5] = [0, 0, 0, 0, 0]

test "a steady loss on two nights is a leak" {
  [leak] = leaks_in([tight, leaking, leaking, tight]) else panic("there's one leak")
  expect leak.nights == [hours(24.0, 28.0), hours(48.0, 52.0)] and leak.span == hours(14.0, 62.0)
  expect units.whole(liters_during([leak], [hours(0.0, 24.0)])) == 1000
}

test "one night isn't enough" { expect leaks_in([leaking, tight, leaking]).is_empty() }

test "an empty night doesn't show that a leak has stopped" {
  expect leaks_in([leaking, empty, leaking]).map(leak => leak.span) == [hours(0.0, 72.0)]
}

test "noise, one visit a night and a short look are no leak" {
  night: [F64; 5] =
    each([50, 50, 49, 49, 48], [50, 42, 42, 42, 42], [50, 45, silent, silent, silent])
  expect leaks_in([night, night, night]).is_empty()
}

test "a loss below the leak rate is no leak" {
  expect leaks_in([leaking, leaking], Assumptions { leak_rate: 100 }).is_empty()
}

test "a leak may run for weeks, and its rate is the lower median of its nights" {
  [leak] = leaks_in(List.filled(10, leaking) + List.filled(10, [50, 48, 46, 44, 42]))
    else panic("there's one leak")
  expect leak.nights.size == 20 and units.whole(leak.liters_per_second * 3600.0) == 100
}

// Takes the centimeters that each night lost in an hour. Gives each row's nights and liters an
// hour.
fn rows_for(falls: [F64]) -> List<(Int, Int)> {
  leaks_in(falls.map(fall => [50, 50 - fall, 50 - 2 * fall, 50 - 3 * fall, 50 - 4 * fall]))
    .map(leak => (leak.nights.size, units.whole(leak.liters_per_second * 3600.0)))
}

test "a change takes two nights in a row or the last one, and more than their noise" {
  expect rows_for([1, 3, 1, 1]) == [(4, 100)]
  expect rows_for([1, 3, 3, 1]) == [(1, 100), (2, 300), (1, 100)]
  expect rows_for([3, 1, 5]) == [(1, 300), (1, 100), (1, 500)]
  expect rows_for([each(1, 3), 2, 2]) == [(3, 200)]
}

test "a leak that creeps up is compared with its row's first night" {
  expect rows_for([1, 2, 2, 3, 4, 5]) == [(3, 200), (2, 300), (1, 500)]
}

test "a new rate runs from its first night, even after nights that say nothing" {
  expect leaks_in([tight, leaking, empty, [50, 47, 44, 41, 38], tight]).map(leak => leak.span)
    == [hours(14.0, 72.0), hours(72.0, 86.0)]
}

test "half of a night has to be seen" {
  two_hours: [F64; 5] = [50, 48, 46, silent, silent]
  expect leaks_in([two_hours, two_hours]).size == 1
  expect leaks_in([two_hours, two_hours], Assumptions { night: Night { ends: 5 } }).is_empty()
}

test "a night that's seen in two pieces has the noise of both" {
  refilled: [F64; 5] = [50, 48, 80, 78, silent]
  expect leaks_in([refilled, refilled]).is_empty()
}

// Takes the minutes after midnight at which two like nights were read, and the level at each.
fn leaks_at(minutes: [Int], millimeters: fn(Int) -> Int) -> List<Leak> {
  var readings = List<Reading>()
  for night in 0..2 {
    for minute in minutes {
      level = millimeters(minute)
      time = night * units.day + minute * units.minute
      readings.push(Reading { time, level, liters: level * 10 })
    }
  }

  gauge = Gauge { ..hourly([]), readings }
  find(draws.find(gauge, rises.find(gauge)), hours(0.0, 48.0), Assumptions {})
}

// Takes the millimeters that were lost before 02:00 and after it, and gives the liters an hour.
fn rates_with_halves(early: Int, late: Int) -> List<Int> {
  leaks_at([0, 120, 240], minute => 500 - [0, early, early + late][minute / 120])
    .map(leak => units.whole(leak.liters_per_second * 3600.0))
}

test "a night is judged by its slower half, once that's short of its share by more than the noise" {
  expect rates_with_halves(20, 40) == [150] and rates_with_halves(40, 20) == [150]
  expect rates_with_halves(20, 41) == [100] and rates_with_halves(41, 20) == [100]
}

test "the slower half has to lose twice the noise, or the night says nothing" {
  expect rates_with_halves(19, 80).is_empty()

  // With this noise, the middle night's first half says too little, unless it's flat.
  assumed = Assumptions { sensor: Sensor { noise: 15 } }
  fast: [F64; 5] = [50, 48, 46, 44, 42]
  expect leaks_in([fast, [50, 49, 48, 40, 40], fast], assumed).map(leak => leak.nights.size) == [2]
  expect leaks_in([fast, [50, 50, 50, 40, 40], fast], assumed).is_empty()
}

test "a half's share is by time" {
  [leak] = leaks_at([0, 80, 200], minute => 500 - minute) else panic("there's one leak")
  expect units.whole(leak.liters_per_second * 3600.0) == 600
}

test "one fall that's seen in a night is a leak only if it crosses the night's middle" {
  expect leaks_at([60, 180], minute => 500 - minute).size == 1
  expect leaks_at(each([0, 120], [120, 240]), minute => 500 - minute).is_empty()

  // The first hour is short of its share by just the noise.
  expect leaks_at([60, 120, 180, 240], minute => if minute < 200 { 500 } else { 470 }).is_empty()
}

test "one visit late in the night is no leak, though most readings came early" {
  expect leaks_at([0, 5, 10, 15, 120, 240], minute => if minute < 200 { 500 } else { 420 })
    .is_empty()
}

type NightMinute = Int where 1 <= it <= 240

test "a leak is told from one visit, whenever else the night was read" (
  others: List<NightMinute>,
  visit: NightMinute,
) {
  minutes = Set.of([0, 120, 240] + others.map(minute => Int(minute))).keys().sorted()
  expect leaks_at(minutes, minute => if minute < visit { 500 } else { 420 }).is_empty()
  expect leaks_at(minutes, minute => 500 - minute / 3).size == 1
}

type AnyMinute = Int where 0 <= it <= 300
type Fall = Int where 0 <= it <= 100
type Noise = Int where 0 <= it <= 30

test "with a reading at the night's middle, one visit a night never makes a tight tank leak" (
  others: List<AnyMinute>,
  visit: NightMinute,
  fall: Fall,
  below_top: Fall,
  noise: Noise,
) {
  // The liters that the noise stands for can differ from one level to the next.
  tank = Tank { ..box_tank(), shape: each(:box(5000, 2000, 1000), :lying(1000, 9000)) }
  minutes = Set.of([120] + others.first_items(6).map(minute => Int(minute))).keys().sorted()
  var readings = List<Reading>()
  for night in 0..2 {
    for minute in minutes {
      level = 1000 - below_top - if minute < visit { 0 } else { fall }
      time = night * units.day + minute * units.minute
      readings.push(Reading { time, level, liters: tank.shape.liters_at(level) })
    }
  }

  gauge = Gauge { tank, sensor: Sensor { noise }, readings }
  expect find(draws.find(gauge, rises.find(gauge)), hours(0.0, 48.0), Assumptions {}).is_empty()
}
