import ./testing/fixtures { hours, one_step }
import ./refills { Site }
import ./spans { Span }

// Each load has a truck of its own, and each refill has a tank of its own.
fn match_up(
  trips: [(Span, Int)],
  refills: [(Span, Int)],
  is_watched: Bool = true,
  haulage: Haulage = Haulage {},
) -> Matching {
  loads = List.filled_by(trips.size, i => Load { truck: i, trip: trips[i].0, liters: trips[i].1 })
  seen = List.filled_by(refills.size, i => {
    (window, liters) = refills[i]
    one_step(Site { tank: i, depot_drive: 300 }, window, liters, is_watched)
  })

  assemble(Logbook(loads.map(load => "T{load.truck}"), loads), seen, haulage)
}

fn Matching.credits(self) -> List<List<Int>> {
  @plan.rounds.map(round => round.stops.map(stop => Int(stop.liters)).sorted())
}

test "one load is divided among several stops" {
  refills = [(hours(6.0, 7.0), 5000), (hours(7.0, 8.0), 2900), (hours(8.0, 9.0), 2000)]
  matching = match_up([(hours(6.0, 9.0), 10_000)], refills)
  expect matching.credits() == [[2000, 2900, 5000]] and not matching.is_unexplained(0)
}

test "refills that add up to more than the load are cut down to it" {
  matching =
    match_up([(hours(6.0, 9.0), 10_000)], [(hours(6.0, 7.0), 5100), (hours(7.0, 8.0), 5050)])
  expect matching.credits()[0].sum() == 10_000
  expect not matching.lacks_truck(0) and not matching.lacks_truck(1)
}

test "two loads share one large refill" {
  matching =
    match_up([(hours(6.0, 8.0), 8000), (hours(7.0, 9.0), 5000)], [(hours(7.0, 8.0), 13_000)])
  expect matching.credits() == [[8000], [5000]]
}

test "a load that fell short is unexplained, and a refill with no truck out has none" {
  matching = match_up([(hours(6.0, 8.0), 9000)], [(hours(7.0, 8.0), 5000), (hours(8.0, 9.0), 4000)])
  expect matching.credits() == [[5000]] and matching.is_unexplained(0) and matching.lacks_truck(1)
}

test "a truck isn't credited with two refills at the same moment" {
  matching = match_up([(hours(6.0, 8.0), 9000)], [(hours(7.0, 7.1), 5000), (hours(7.0, 7.1), 4000)])
  expect matching.plan.rounds[0].stops.size == 1
}

test "a load's leftovers aren't credited to someone else's delivery" {
  matching = match_up([(hours(6.0, 9.0), 5000)], [(hours(6.0, 7.0), 4700), (hours(8.0, 9.0), 9000)])
  expect matching.credits()[0].size == 1
}

test "a refill in a silence is credited only if just one load was out" {
  refills = [(hours(5.0, 12.0), 4000)]
  first = (hours(6.0, 8.0), 5000)
  expect match_up([first], refills, is_watched: false).credits() == [[4000]]
  expect match_up([first, (hours(9.0, 11.0), 5000)], refills, is_watched: false).credits()
    == [[], []]
}

test "an early load gives up a refill that a later one needs" {
  trips = [(hours(6.0, 9.0), 8000), (hours(6.5, 8.0), 5000)]
  refills = [(hours(7.0, 8.0), 5000), (hours(6.0, 7.0), 2000), (hours(8.0, 9.0), 6000)]
  expect match_up(trips, refills).credits() == [[2000, 6000], [5000]]
}

test "a shortfall goes to the load that the sizes point at, and names its rival" {
  trip = hours(6.0, 9.0)
  matching = match_up([(trip, 9000), (trip, 7000)], [(trip, 4000), (trip, 3000), (trip, 5500)])
  expect matching.credits() == [[5500], [3000, 4000]]
  expect matching.is_unexplained(0) and matching.rivals(0) == [1]
}

type Quarter = Int where 0 <= it <= 12
type Hundreds = Int where 1 <= it <= 90

fn sized(events: [(Quarter, Quarter, Hundreds)]) -> List<(Span, Int)> {
  events.first_items(6).map(((start, length, hundreds)) => {
    (Span { from: start * 900, to: (start + length + 1) * 900 }, hundreds * 100)
  })
}

test "the sweep finds just the loads that could be at a refill" (
  trips: List<(Quarter, Quarter, Hundreds)>,
  refills: List<(Quarter, Quarter, Hundreds)>,
) {
  matching = match_up(sized(trips), sized(refills))
  for refill, own in matching.plan.refills {
    window = own.rise.span
    for at, load in matching.plan.logbook.loads {
      could_be_there = load.trip.from + 300 < window.to and window.from < load.trip.to - 300
      expect matching.loads_near[refill].has(at) == could_be_there
    }
  }
}

test "a load or a refill may be off by its margin, and not by a liter more" {
  trip = hours(6.0, 9.0)
  expect not match_up([(trip, 10_000)], [(trip, 9500)]).is_unexplained(0)
  expect match_up([(trip, 10_000)], [(trip, 9499)]).is_unexplained(0)
  expect not match_up([(trip, 5000)], [(trip, 5200)]).lacks_truck(0)
  expect match_up([(trip, 5000)], [(trip, 5201)]).lacks_truck(0)
}

test "a refill that's smaller than its margin still needs a truck" {
  expect match_up([], [(hours(6.0, 9.0), 150)]).lacks_truck(0)
}

// Whether a share is credited, if the pump is too slow for a larger one.
fn is_large_enough(share: Int, loaded: Int, poured: Int) -> Bool {
  window = Span { from: 3600, to: 3600 + share * units.minute }
  haulage = Haulage { pump_rate: 1 }
  credits = match_up([(hours(0.0, 9.0), loaded)], [(window, poured)], haulage: haulage).credits()
  expect credits == [[share]] or credits == [[]]
  credits == [[share]]
}

test "a share that's within the margins has to be half of its refill or half of its load" {
  expect is_large_enough(150, loaded: 1000, poured: 300)
  expect not is_large_enough(150, loaded: 1000, poured: 301)
  expect is_large_enough(150, loaded: 300, poured: 1000)
  expect not is_large_enough(150, loaded: 301, poured: 1000)
}

test "a share that's beyond the margins needn't be half of either" {
  expect is_large_enough(231, loaded: 1000, poured: 1000)
  expect not is_large_enough(230, loaded: 1000, poured: 1000)
}

test "the search offers a load what's left within a refill's margin, if that's half of the load" {
  trip = hours(6.0, 9.0)
  var matching = match_up([(trip, 5000), (trip, 300), (trip, 301)], [(trip, 5150)])
  for load in 0..3 { matching.plan.clear(load) }
  expect matching.plan.add(0, refill: 0, liters: 5000)
  expect matching.plan.uncredited == [150] and not matching.lacks_truck(0)
  expect matching.may_have_share(0, load: 1) and not matching.may_have_share(0, load: 2)
}

test "a load that was out but got none of the refill is no rival" {
  trip = hours(6.0, 9.0)
  matching = match_up([(trip, 5000), (trip, 3000)], [(trip, 5000)])
  expect matching.credits() == [[5000], []]
  expect matching.rivals(0).is_empty() and matching.rivals(1) == [0]
}

test "the longest trip and the fastest pump don't overflow" {
  ages = Span { from: units.start_of_time, to: units.end_of_time }
  haulage = Haulage { pump_rate: units.max_liters }
  expect match_up([(ages, 5000)], [(ages, 4000)], is_watched: false, haulage: haulage).credits()
    == [[4000]]
}
