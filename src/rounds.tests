import ./testing/fixtures { hours, one_step }

const load = Load { truck: 0, trip: Span { from: 0, to: 7200 }, liters: 10_000 }

// At this rate, 1,200 L takes a tenth of an hour.
const haulage = Haulage { pump_rate: 200, drive: 360 }

fn refill(tank: Size, window: Span, liters: Liters, depot_drive: Drive = 360) -> Refill {
  one_step(Site { tank, depot_drive }, window, liters)
}

// The load stops at each refill in turn, and is credited with all of it.
fn round_at(refills: [Refill]) -> Round? {
  stops = List.filled_by(refills.size, at => Stop { refill: at, liters: refills[at].liters() })
  schedule(load, haulage, stops, refills)
}

fn fits(refills: [Refill]) -> Bool { round_at(refills) is not none }

test "each stop is as early as the drive and the refill allow" {
  refills = [
    refill(0, hours(0.0, 1.0), 1200),
    refill(1, hours(0.0, 1.0), 2400),
    refill(2, hours(1.0, 2.0), 1200),
  ]
  expect round_at(refills)?.times == [hours(0.1, 0.2), hours(0.3, 0.5), hours(1.0, 1.1)]
}

test "the whole load can be credited, and not a liter more" {
  expect fits([refill(0, load.trip, 6000), refill(1, load.trip, 4000)])
  expect not fits([refill(0, load.trip, 6000), refill(1, load.trip, 4001)])
}

test "two refills at the same time need time for both, and for the drive" {
  window = hours(1.0, 1.3)
  expect fits([refill(0, window, 1200), refill(1, window, 1200)])
  expect not fits([refill(0, window, 1200), refill(1, window, 1201)])
}

test "a far tank takes time to reach and to come back from" {
  expect fits([refill(0, load.trip, 1200, depot_drive: 3420)])
  expect not fits([refill(0, load.trip, 1200, depot_drive: 3421)])
  expect not fits([
    refill(0, hours(0.5, 0.7), 1200),
    refill(1, hours(0.5, 1.0), 1200, depot_drive: 1800),
  ])
}

test "a new stop goes where it fits" {
  refills = [refill(0, hours(1.0, 1.5), 3000), refill(1, hours(0.0, 0.5), 3000)]
  late =
    Round(load, haulage).with_stop(Stop { refill: 0, liters: 3000 }, refills) else panic("it fits")
  both = late.with_stop(Stop { refill: 1, liters: 3000 }, refills) else panic("it fits first")
  expect both.stops.map(stop => stop.refill) == [1, 0] and both.left() == 4000
}
