import ./draws
import ./testing/fixtures { every_few_minutes, hourly, hours }
import ./rises

fn demand_for(levels: [F64], span: Span) -> Estimate {
  gauge = hourly(levels)
  clock = LocalClock.utc()
  Demand.learn(draws.find(gauge, rises.find(gauge)), [], clock, Night {}).during([span], clock)
}

// Nothing is drawn until 04:00, then 200 L in one hour and 1,000 L in the next.
const morning: List<F64> = [14, 14, 14, 14, 14, 12, 2]

test "each hour of the day has its own demand" {
  expect demand_for(morning, hours(24.0, 28.0)) == Estimate { liters: 0 }
  expect demand_for(morning, hours(28.5, 30.0)) == Estimate { liters: 1100 }
}

test "days of standing empty don't lower the demand" {
  dry_days = morning + List.filled(each(1, 24, 200), 0)
  expect demand_for(dry_days, hours(28.5, 30.0)) == Estimate { liters: 1100 }
  expect demand_for(dry_days, hours(12.0, 14.0)) == Estimate { liters: 1200, basis: :borrowed }
}

test "a tank that had water only at night has an unknown demand by day, and not a low one" {
  expect demand_for([5, 5, 5, 5, 4, 0, 0, 0], hours(5.0, 7.0)).basis == :partial
  expect demand_for([0, 0, 0], hours(0.0, 2.0)).basis == :partial
}

test "an estimate is as weak as its weakest hour" {
  expect demand_for(morning, hours(23.0, 25.0)).basis == :borrowed
}

test "a total is as weak as its weakest part" {
  expect total([Estimate { liters: 5, basis: :borrowed }, Estimate { liters: 7 }])
    == Estimate { liters: 12, basis: :borrowed }
}

// A level in centimeters for each 50 minutes, so that most draws lie across two hours of the day.
// The lowest is `silent`.
type Level = Int where -1 <= it <= 6
type Minute = Int where 0 <= it <= 2000

test "the demand agrees with a minute-by-minute count" (
  levels: List<Level>,
  leak_starts: Minute,
  starts: Hour,
  ends: Hour,
) {
  gauge = every_few_minutes(50, levels.map(level => F64(level)))
  all_draws = draws.find(gauge, rises.find(gauge))
  leak = Leak {
    nights: [],
    span: Span { from: leak_starts * 60, to: 2000 * 60 },
    liters_per_second: 0.01,
  }

  // The liters that were fetched in each minute, by its hour in Kabul, which is UTC+4:30. What
  // didn't leak out of a draw is spread evenly over it.
  var fetched = List.filled(24, List<F64>())
  for draw in all_draws {
    from = draw.span.from / 60
    to = draw.span.to / 60
    leaked = 0.6 * F64(max(min(to, 2000) - max(from, leak_starts), 0))
    for minute in from..to {
      fetched[(minute + 270) / 60 % 24].push((F64(draw.liters) - leaked) / F64(to - from))
    }
  }

  is_dark = List.filled_by(24, hour => if starts <= ends {
    starts <= hour < ends
  } else {
    not (ends <= hour < starts)
  })

  kabul = LocalClock.in_zone("Asia/Kabul") else panic("that's a zone")
  usual = Demand.learn(all_draws, [leak], kabul, Night { starts, ends })
  for hour, own in fetched {
    var alike = List<F64>()
    for other in 0..24 {
      if is_dark[other] == is_dark[hour] { alike.extend(fetched[other]) }
    }

    estimate = usual.during([hours(F64(hour) - 4.5, F64(hour) - 3.5)], kabul)
    if alike.size < 30 {
      expect estimate == Estimate { liters: 0, basis: :partial }
    } else {
      minutes = if own.size >= 30 { own } else { alike }
      expect estimate.basis == if own.size >= 30 { Basis.measured } else { :borrowed }

      // The estimate is rounded to whole liters.
      expect (F64(estimate.liters) - max(minutes.sum(), 0.0) / F64(minutes.size) * 60.0).abs()
        < 0.501
    }
  }
}
