import ./testing/fixtures { hours }

const load = Load { truck: 0, trip: Span { from: 0, to: 7200 }, liters: 10_000 }

// At this rate, 1,200 L takes a tenth of an hour.
const haulage = Haulage { pump_rate: 200, drive: 360 }

fn stop(tank: Size, window: Span, liters: Liters, depot_drive: Drive = 360) -> Stop {
  Stop { target: Target { refill: tank, tank, depot_drive, window }, liters }
}

fn fits(stops: [Stop]) -> Bool { schedule(load, haulage, copy stops) is not none }

test "each stop is as early as the drive and the refill allow" {
  stops = [
    stop(0, hours(0.0, 1.0), 1200),
    stop(1, hours(0.0, 1.0), 2400),
    stop(2, hours(1.0, 2.0), 1200),
  ]
  expect schedule(load, haulage, copy stops[..])?.times
    == [hours(0.1, 0.2), hours(0.3, 0.5), hours(1.0, 1.1)]
}

test "the whole load can be credited, and not a liter more" {
  expect fits([stop(0, load.trip, 6000), stop(1, load.trip, 4000)])
  expect not fits([stop(0, load.trip, 6000), stop(1, load.trip, 4001)])
}

test "two refills at the same time need time for both, and for the drive" {
  window = hours(1.0, 1.3)
  expect fits([stop(0, window, 1200), stop(1, window, 1200)])
  expect not fits([stop(0, window, 1200), stop(1, window, 1201)])
}

test "a far tank takes time to reach and to come back from" {
  expect fits([stop(0, load.trip, 1200, depot_drive: 3420)])
  expect not fits([stop(0, load.trip, 1200, depot_drive: 3421)])
  expect not fits([
    stop(0, hours(0.5, 0.7), 1200),
    stop(1, hours(0.5, 1.0), 1200, depot_drive: 1800),
  ])
}

test "a new stop goes where it fits" {
  late = Round(load, haulage).with_stop(stop(0, hours(1.0, 1.5), 3000)) else panic("it fits")
  both = late.with_stop(stop(1, hours(0.0, 0.5), 3000)) else panic("it fits first")
  expect both.stops.map(each => each.target.tank) == [1, 0] and both.left() == 4000
}
