// Why a steady sinking is still one once the stuck levels have been set aside.
part of screening

// This is sinks_to_each_zero, but no steady sinking begins with a reading that will be set aside.
spec fn sinks_from_unstuck_levels(tank: Tank, sensor: Sensor, readings: [Reading]) -> Bool {
  every i in 0..readings.size {
    if tank.outlet > 2 * sensor.noise and readings[i].level <= sensor.noise {
      i > 0
        and (readings[i - 1].level < tank.outlet - sensor.noise
          or readings[i - 1].level - readings[i].level <= sensor.noise
          or (i > 1
            and is_steady(tank, sensor, readings[i - 2], readings[i - 1], readings[i])
            and not ends_stuck_run(tank, sensor, readings, i - 2)))
    }
  }
}

spec fn ends_stuck_run(tank: Tank, sensor: Sensor, readings: [Reading], last: Int) -> Bool {
  0 <= last < readings.size
    and readings[last].level > tank.outlet + sensor.noise
    and any first in 0..last - 4 {
      readings[last].time - readings[first].time >= units.day
        and (first == 0 or readings[first - 1].level != readings[last].level)
        and every i in first..last { readings[i].level == readings[last].level }
    }
}
