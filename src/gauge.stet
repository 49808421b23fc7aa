// A tank's trusted readings, and what they can tell.
import ./defaults
import ./spans { Span }
import ./tanks { Tank }
import ./units { Liters, Millimeters, Time }

pub data Reading { time: Time, level: Millimeters, liters: Liters }

pub type Gap = Int where 1 <= it <= units.day

// How far the sensors can be trusted.
pub data Sensor {
  noise: Millimeters = defaults.noise,        // A reading may be off by this much.
  max_gap: Gap = defaults.max_gap.seconds(),  // A sensor that says nothing for longer is silent.
  trusts_zeros: Bool = false,                 // Every run of zeros is taken for an empty tank.
}

// Two readings may each be off in opposite directions, so a smaller change may be no change.
pub fn Sensor.tolerance(self) -> Int { 2 * @noise }

pub fn Sensor.shows_dry(self, tank: Tank, level: Millimeters) -> Bool {
  level <= tank.outlet + @noise
}

pub fn Sensor.shows_zero(self, level: Millimeters) -> Bool { level <= @noise }

pub data Gauge { tank: Tank, sensor: Sensor, readings: List<Reading> }
  where every i in 1..readings.size { readings[i - 1].time < readings[i].time }

// From the first reading to the last.
pub fn Gauge.logged(self) -> Span? { spans.around(@readings.map(reading => reading.time)) }

pub fn Gauge.times_seen_empty(self) -> List<Time> {
  @readings.filter(reading => @sensor.shows_dry(@tank, reading.level)).map(reading => reading.time)
}

// The methods below name a reading by its position.

pub fn Gauge.time(self, at: Size) -> Time { @readings[at].time }

pub fn Gauge.span(self, first: Size, last: Size) -> Span {
  Span { from: @time(first), to: @time(last) }
}

pub fn Gauge.is_dry(self, at: Size) -> Bool { @sensor.shows_dry(@tank, @readings[at].level) }

// The last reading is followed by silence too.
pub fn Gauge.is_silent_after(self, at: Size) -> Bool {
  at + 1 >= @readings.size or @time(at + 1) - @time(at) > @sensor.max_gap
}

pub fn Gauge.noise_in_liters(self, at: Size) -> Int {
  level = @readings[at].level
  above = @tank.shape.liters_at(min(level + @sensor.noise, @tank.shape.height()))
  below = @tank.shape.liters_at(max(level - @sensor.noise, 0))
  (above - below) / 2
}

pub spec fn Gauge.has_reading_near(self, time: Int) -> Bool {
  any reading in @readings {
    time - @sensor.max_gap <= reading.time <= time + @sensor.max_gap
  }
}

pub proof fn Gauge.times_rise(self) {
  claim every i in 0..@readings.size {
    every j in i + 1..@readings.size { @readings[i].time < @readings[j].time }
  }
}
