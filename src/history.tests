import ./fixtures { box_tank, hours, silent }
import ./units { Millimeters }

// Takes a level in centimeters for each hour.
fn history_of(levels: [Int]) -> History {
  samples = List.filled_by(levels.size, i => Sample {
    time: i * 3600,
    level: Millimeters.of(levels[i] * 10),
  })

  rebuild(box_tank(), samples, hours(0.0, F64(levels.size - 1)), Assumptions {})
}

test "water that leaks out is lost, and is no part of the demand" {
  // It leaks 100 L an hour, and people draw another 200 L an hour from 04:00 to 08:00.
  first_day = [60, 59, 58, 57, 56, 53, 50, 47, 44] + List.filled(15, silent)
  history = history_of(first_day + [6, 5, 4, 3, 2, 0, 0, 0, 0])
  expect history.unmet() == Estimate { liters: 700 }
  expect history.losses.map(loss => loss.liters) == [1250]
}
