import ./draws
import ./fixtures { hourly, hours }
import ./rises

fn demand_for(levels: [Int], span: Span) -> Estimate {
  gauge = hourly(levels)
  clock = LocalClock.utc()
  Demand.learn(draws.find(gauge, rises.find(gauge)), [], clock, Night {}).during([span], clock)
}

// Nothing is drawn until 04:00, then 200 L in one hour and 1,000 L in the next.
const morning: List<Int> = [14, 14, 14, 14, 14, 12, 2]

test "each hour of the day has its own demand" {
  expect demand_for(morning, hours(24.0, 28.0)) == Estimate { liters: 0 }
  expect demand_for(morning, hours(28.5, 30.0)) == Estimate { liters: 1100 }
}

test "days of standing empty don't lower the demand" {
  dry_days = morning + List.filled(each(1, 24, 200), 0)
  expect demand_for(dry_days, hours(28.5, 30.0)) == Estimate { liters: 1100 }
  expect demand_for(dry_days, hours(12.0, 14.0)) == Estimate { liters: 1200, basis: :borrowed }
}

test "a tank that had water only at night has an unknown demand by day, and not a low one" {
  expect demand_for([5, 5, 5, 5, 4, 0, 0, 0], hours(5.0, 7.0)).basis == :partial
  expect demand_for([0, 0, 0], hours(0.0, 2.0)).basis == :partial
}

test "a total is as weak as its weakest part" {
  expect total([Estimate { liters: 5, basis: :borrowed }, Estimate { liters: 7 }])
    == Estimate { liters: 12, basis: :borrowed }
}
