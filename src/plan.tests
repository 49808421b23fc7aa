import ./testing/fixtures { hours, one_step }
import ./loads { Load }
import ./refills { Site }

test "two loads may share a refill, but not exceed it" {
  trip = hours(0.0, 2.0)
  logbook = Logbook(["T1", "T2"], [0, 1].map(truck => Load { truck, trip, liters: 5000 }))
  refill = one_step(Site { tank: 0, depot_drive: 300 }, trip, 7000)
  var plan = Plan(logbook, [refill], Haulage {})
  expect not plan.add(0, refill: 0, liters: 5001)
  expect plan.add(0, refill: 0, liters: 5000)
  expect not plan.add(1, refill: 0, liters: 2001)
  expect plan.add(1, refill: 0, liters: 2000) and plan.uncredited == [0]

  plan.clear(0)
  expect plan.uncredited == [5000] and plan.rounds.map(round => round.left()) == [5000, 3000]
}
