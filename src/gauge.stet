// A tank's trusted readings, and what they can tell.
import ./tanks { Tank }
import ./units { Liters, Millimeters, Time }

pub data Reading { time: Time, level: Millimeters, liters: Liters }

pub type Gap = Int where 1 <= it <= units.day

// How far the sensors can be trusted.
pub data Sensor {
  noise: Millimeters = 10,        // A reading may be off by this much.
  max_gap: Gap = 2 * units.hour,  // A sensor that says nothing for longer is silent.
  trusts_zeros: Bool = false,     // Even a sudden fall to 0 is taken for an empty tank.
}

// Two readings may each be off in opposite directions, so a smaller change may be no change.
pub fn Sensor.tolerance(self) -> Int { 2 * @noise }

pub fn Sensor.shows_dry(self, tank: Tank, level: Millimeters) -> Bool {
  level <= tank.outlet + @noise
}

pub data Gauge { tank: Tank, sensor: Sensor, readings: List<Reading> }
  where every i in 1..readings.size { readings[i - 1].time < readings[i].time }
