// Small tanks and logs for the tests.
import ../gauge { Gauge, Reading, Sensor }
import ../pours { Mark, Pour }
import ../spans { Span }
import ../tanks { Tank }
import ../units { Millimeters }

// It's 1 m high, and each centimeter holds 100 L.
pub fn box_tank(outlet: Millimeters = 0) -> Tank {
  Tank { name: "A", neighborhood: "Hill", shape: :box(5000, 2000, 1000), outlet }
}

// Marks an hour with no reading.
pub const silent = -1

// A gauge with a level in centimeters for each hour, starting at midnight.
pub fn hourly(levels: [Int]) -> Gauge { every_few_minutes(60, levels) }

pub fn every_few_minutes(minutes: Int, levels: [Int]) -> Gauge {
  var readings = List<Reading>()
  for i, level in levels {
    time = i * minutes * units.minute
    if level != silent {
      readings.push(Reading { time, level: level * 10, liters: level * 100 })
    }
  }

  Gauge { tank: box_tank(), sensor: Sensor {}, readings }
}

// A refill that was read only at its two ends.
pub fn one_step(window: Span, liters: Int) -> Pour {
  Pour { marks: [Mark { time: window.from, poured: 0 }, Mark { time: window.to, poured: liters }] }
}

// A span in hours from the first midnight.
pub fn hours(from: F64, to: F64) -> Span { Span { from: seconds(from), to: seconds(to) } }

fn seconds(hour: F64) -> Int {
  (hour * 3600.0).round().to_int() else panic("that's a small number")
}
