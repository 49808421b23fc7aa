import ./draws
import ./local_time { Night }
import ./testing/fixtures { hourly, hours }

test "a total rounds the taps and the leaks apart, and a running total rounds them together" {
  // The taps and the leak each take half a liter in four seconds.
  clock = LocalClock.utc()
  usual = Demand.learn(draws.find(hourly([50, 45.5]), []), [], clock, Night {})
  leak = Leak { nights: [], span: hours(0.0, 1.0), liters_per_second: 0.125 }
  outflow = Outflow { usual, leaks: [leak], clock }
  span = Span { from: 0, to: 4 }
  expect outflow.total([span]) == Estimate { liters: 2 }

  var so_far = Tally {}
  outflow.add_to(edit so_far, span)
  expect so_far.liters == 1.0
}
