// These tests go from a tank's levels to what was drawn on each day. A centimeter holds 100 L.
import ./assumptions { Assumptions }
import ./testing/fixtures { box_tank }
import ./gauge { Sensor }
import ./history { History }
import ./readings { Sample }
import ./tanks { Tank }

// Takes hours since the first midnight, and levels in centimeters. The outlet is at 5 cm.
fn history_of(log: [(F64, F64)], assumed: Assumptions) -> History {
  samples = log.map(((hour, level)) => {
    Sample { time: fixtures.hours(0.0, hour).to, level: units.from_centimeters(level) }
  })

  period = fixtures.hours(log[0].0, log[log.size - 1].0)
  history.rebuild(box_tank(50), samples, period, assumed, assumed.clock.days(period))
}

fn drawn_by_day(log: [(F64, F64)]) -> List<Estimate> {
  history_of(log, Assumptions { sensor: Sensor { max_gap: 8 * units.hour } }).days
    .map(day => day.drawn)
}

fn liters_by_day(log: [(F64, F64)]) -> List<Int> { drawn_by_day(log).map(drawn => drawn.liters) }

test "a fall across midnight is spread evenly, and one across a silence isn't counted" {
  expect liters_by_day([(20, 50), (22, 48), (30, 40)]) == [400, 600]
  expect liters_by_day([(20, 50), (22, 48), (30.5, 40), (31.5, 39)]) == [200, 100]
}

test "a fall into a dry spell is drawn before it, and only down to the outlet" {
  expect liters_by_day([(21, 11), (29, 2), (31, 2)]) == [450, 150]
  expect liters_by_day([(20, 11), (28, 6), (30, 5)]) == [500, 0]
}

test "a small rise is a negative fall, but a day is never below 0" {
  expect liters_by_day([(18, 50), (20, 51), (22, 47)]) == [300]
  expect liters_by_day([(18, 50), (24, 51), (30, 47)]) == [0, 400]

  // The tank is dry until midnight.
  expect liters_by_day([(16, 9), (22, 5.5), (26, 7.5), (30, 5)]) == [350, 50]
}

test "a day is rounded once, and a half goes up" {
  // The middle day gets a third of 10 L, and then a sixth of 10 L or a twelfth of 50 L.
  expect liters_by_day([(20, 50), (26, 49.9), (47, 49.9), (53, 49.8)]) == [7, 5, 8]
  expect liters_by_day([(20, 50), (26, 49.9), (47.5, 49.9), (53.5, 49.4)]) == [7, 8, 46]
}

test "a refill counts for the usual demand, which may be borrowed or unknown" {
  expect drawn_by_day([(6, 50), (8, 46), (9, 80)]) == [Estimate { liters: 600, basis: :borrowed }]
  expect drawn_by_day([(6, 50), (8, 46), (30, 30), (31, 80)])
    == [Estimate { liters: 400 }, Estimate { liters: 200 }]

  // No night was watched, and that only tells on the second day.
  expect drawn_by_day([(21, 50), (23, 46), (25, 80)])
    == [Estimate { liters: 600, basis: :borrowed }, Estimate { basis: :partial }]
}

test "a leak isn't drawn, in a refill or out of one" {
  // It leaks 100 L an hour, and people draw 200 L an hour from 04:00 to 06:00.
  log: List<(F64, F64)> = [(0, 60), (2, 58), (4, 56), (6, 50), (24, 32), (26, 30), (28, 28)]
  expect liters_by_day(log + [(30, each(22.0, 90.0))]) == [400, 400]
}

type Minutes = Int where 1 <= it <= 480
type Fall = Int where 0 <= it <= 40

test "the days add up to what a sinking tank lost, but for their rounding" (
  steps: List<(Minutes, Fall)>,
) {
  var log: List<(F64, F64)> = [(7, 95)], minute = 420, level = 950
  for (minutes, fall) in steps {
    minute += minutes
    level = max(level - fall, 50)
    log.push((F64(minute) / 60.0, F64(level) / 10.0))
  }

  sensor = Sensor { max_gap: 8 * units.hour, noise: 0 }
  own = history_of(log, Assumptions { sensor, leak_rate: units.max_liters })
  total = own.days.sum(day => day.drawn.liters)
  if own.faults.is_empty() {
    expect 2 * (total - 10 * (950 - level)).abs() <= own.days.size
  }
}

// Millimeters that leak out each hour, and that are fetched in one hour of the night.
data TrueDay { leak: Int, visit: Int = 0, visit_hour: Int = 0 }

// People also draw 100 L an hour from 06:00 to 18:00. The tank is too tall to run dry.
fn history_over(days: [TrueDay]) -> History {
  var samples: List<Sample> = [Sample { time: 0, level: 99_000 }], level = 99_000
  for day in days {
    for hour in 0..24 {
      level -= day.leak
      if hour == day.visit_hour { level -= day.visit }
      if 6 <= hour < 18 { level -= 10 }
      samples.push(Sample { time: samples.size * units.hour, level })
    }
  }

  tank = Tank { ..box_tank(50), shape: :box(5000, 2000, units.max_length) }
  period = fixtures.hours(0.0, F64(24 * days.size))
  assumed = Assumptions {}
  history.rebuild(tank, samples, period, assumed, assumed.clock.days(period))
}

fn expect_the_truth(days: [TrueDay]) {
  own = history_over(days)
  expect own.days.map(day => day.drawn.liters) == days.map(day => 1200 + 10 * day.visit)
  expect own.losses.sum(loss => loss.liters) == days.sum(day => 240 * day.leak)
}

type Step = Int where 0 <= it <= 5
type Nights = Int where 2 <= it <= 5

test "however a leak changes, what it loses is never drawn, nor what's drawn lost" (
  first: (Step, Nights),
  later: List<(Step, Nights)>,
) {
  // Two nights' noise could explain 10 mm an hour, so these rates can just be told apart.
  expect_the_truth(([first] + later.first_items(8)).flat_map(((step, nights)) => {
    List.filled(nights, TrueDay { leak: 6 + 11 * step })
  }))
}

// Both are just enough for the noise not to explain them.
type LeakFall = Int where 10 <= it <= 200
type Visit = Int where 21 <= it <= 1000

type NightHour = Int where 0 <= it <= 3

test "what's fetched at night is drawn, and what leaks is lost, whatever the size of either" (
  leak: LeakFall,
  first: (Visit, NightHour),
  later: List<(Visit, NightHour)?>,
) {
  fall = each(0, leak)
  expect_the_truth(([some(first), none] + later.first_items(8)).map(night => {
    (visit, visit_hour) = night else return TrueDay { leak: fall }
    TrueDay { leak: fall, visit, visit_hour }
  }))
}
