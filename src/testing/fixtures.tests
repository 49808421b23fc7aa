// Small tanks, gauges and refills, for the tests that call a module directly.
import ../demand { Estimate }
import ../gauge { Gauge, Reading, Sensor }
import ../pours { Mark, Pour }
import ../readings { Sample }
import ../refills { Refill, Site }
import ../rises { Rise }
import ../spans { Span }
import ../tanks { Tank }
import ../units { Millimeters }

// It's 1 m high, and each centimeter holds 100 L.
pub fn box_tank(outlet: Millimeters = 0) -> Tank {
  Tank { name: "A", neighborhood: "Hill", shape: :box(5000, 2000, 1000), outlet }
}

// Stands in a list of levels for a time with no reading.
pub const silent = -1.0

// A gauge with a level in centimeters for each hour, starting at midnight.
pub fn hourly(levels: [F64]) -> Gauge { every_few_minutes(60, levels) }

pub fn every_few_minutes(minutes: Int, levels: [F64]) -> Gauge {
  var readings = List<Reading>()
  for i, centimeters in levels {
    if centimeters == silent { continue }
    level = units.from_centimeters(centimeters) else panic("that's a length")
    readings.push(Reading { time: i * minutes * units.minute, level, liters: level * 10 })
  }

  Gauge { tank: box_tank(), sensor: Sensor {}, readings }
}

// The same levels as rows of the log, before they're screened. A silent one has no level.
pub fn hourly_samples(levels: [F64]) -> List<Sample> {
  List.filled_by(levels.size, i => Sample {
    time: i * units.hour,
    level: units.from_centimeters(levels[i]),
  })
}

// A refill that was read only at its two ends. Its margin is 200 L.
pub fn one_step(site: Site, window: Span, liters: Int, is_watched: Bool = true) -> Refill {
  marks: List<Mark> = [
    Mark { time: window.from, poured: 0 },
    Mark { time: window.to, poured: liters },
  ]
  Refill {
    site,
    rise: Rise { span: window, liters, noise: 200, is_watched },
    drawn: Estimate {},
    pour: Pour { marks },
  }
}

// A span in hours from the first midnight.
pub fn hours(from: F64, to: F64) -> Span { Span { from: seconds(from), to: seconds(to) } }

fn seconds(hour: F64) -> Int {
  (hour * 3600.0).round().to_int() else panic("that's a small number")
}
