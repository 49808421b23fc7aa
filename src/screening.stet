// Sets aside the readings that come from a faulty sensor. The time that they covered is then
// treated like any other time with no readings.
import ./gauge { Gauge, Reading, Sensor }
import ./readings { Sample }
import ./tanks { Tank }
import ./units

part proofs/screening

pub table Fault | description: Str {
  no_level      | "with no possible level"
  conflicting   | "that disagree at one time"
  spike         | "in a lone spike"
  false_zero    | "at 0 after a sudden fall"
  opening_zero  | "at 0 from the start"
  stuck         | "stuck at one level"
}

// `faults` has an item for each sample that was set aside.
pub data Screened { gauge: Gauge, faults: List<Fault> }

pub fn screen(tank: Tank, samples: [Sample], sensor: Sensor) -> Screened {
  claim result.gauge.tank == tank and result.gauge.sensor == sensor
  claim if not sensor.trusts_zeros { sinks_to_each_zero(tank, sensor, result.gauge.readings) }

  // No reading is made up, so a row with no level never shows an empty tank.
  claim every reading in result.gauge.readings { was_sent(tank, samples, reading) }

  var faults = List<Fault>()
  var kept = one_per_time(with_levels(tank, samples, sensor, edit faults), edit faults)
  sudden = SuddenFall.learn(tank, kept, sensor)
  kept = without_spikes(tank, kept, sudden, edit faults)
  if not sensor.trusts_zeros { kept = without_false_zeros(tank, kept, sudden, edit faults) }
  kept = without_stuck_levels(tank, kept, sensor, edit faults)
  Screened { gauge: Gauge { tank, sensor, readings: kept }, faults }
}

// Where 0 isn't the ordinary empty level, the reading before each zero is already below the outlet
// by more than the noise, or is within the noise of that zero, or is part of a steady sinking.
spec fn sinks_to_each_zero(tank: Tank, sensor: Sensor, readings: [Reading]) -> Bool {
  every i in 0..readings.size {
    if tank.outlet > 2 * sensor.noise and readings[i].level <= sensor.noise {
      i > 0
        and (readings[i - 1].level < tank.outlet - sensor.noise
          or readings[i - 1].level - readings[i].level <= sensor.noise
          or (i > 1 and is_steady(tank, sensor, readings[i - 2], readings[i - 1], readings[i])))
    }
  }
}

spec fn is_steady(
  tank: Tank,
  sensor: Sensor,
  first: Reading,
  second: Reading,
  zero: Reading,
) -> Bool {
  second.level < tank.outlet
    and first.level + zero.level >= 2 * second.level
    and second.time <= first.time + sensor.max_gap
    and zero.time <= second.time + sensor.max_gap
}

spec fn was_sent(tank: Tank, samples: [Sample], reading: Reading) -> Bool {
  any sample in samples {
    sample.time == reading.time
      and sample.level is some(shown)
      and reading.level == min(shown, tank.shape.height())
  }
}

spec fn is_part_of(kept: [Reading], readings: [Reading]) -> Bool {
  every reading in kept { readings.has(reading) }
}

fn with_levels(
  tank: Tank,
  samples: [Sample],
  sensor: Sensor,
  edit faults: List<Fault>,
) -> List<Reading> {
  claim every reading in result { was_sent(tank, samples, reading) }

  top = tank.shape.height()
  var kept = List<Reading>()
  for sample in samples {
    if sample.level is some(shown) and shown <= top + sensor.noise {
      level = min(shown, top)  // Noise can put a full tank's level above its top.
      kept.push(Reading { time: sample.time, level, liters: tank.shape.liters_at(level) })
    } else {
      faults.push(:no_level)
    }
  }

  kept
}

fn one_per_time(take readings: List<Reading>, edit faults: List<Fault>) -> List<Reading> {
  claim is_part_of(result, old readings)

  readings.sort_by_int(reading => reading.time)
  var kept = List<Reading>()
  for group in readings.chunks_by(reading => reading.time) {
    if group.all(reading => reading == group[0]) {
      kept.push(group[0])
    } else {
      faults.grow_by(group.size, :conflicting)
    }
  }

  kept
}

// Tells a fall that the taps could have caused from one that they couldn't.
type SuddenFall { liters_per_second: F64?, sensor: Sensor }

// A fall is sudden at three times the tank's own busy rate. If too few falls were seen to know
// that rate, none is sudden.
fn SuddenFall.learn(tank: Tank, readings: [Reading], sensor: Sensor) -> SuddenFall {
  var rates = List<F64>()
  for i in 1..readings.size {
    before = readings[i - 1]
    after = readings[i]
    if after.level < before.level and not sensor.shows_dry(tank, after.level) {
      rates.push(fall_rate(before, after))
    }
  }

  if rates.size < 3 { return SuddenFall { liters_per_second: none, sensor } }
  rates.sort_by(rate => rate)
  SuddenFall { liters_per_second: 3.0 * rates[(rates.size - 1) * 9 / 10], sensor }
}

fn fall_rate(before: Reading, after: Reading) -> F64 {
  F64(before.liters - after.liters) / F64(after.time - before.time)
}

fn SuddenFall.is_between(self, before: Reading, after: Reading) -> Bool {
  limit = @liters_per_second else return false
  before.level - after.level > @sensor.tolerance() and fall_rate(before, after) > limit
}

// A spike is one reading that's far above or below two neighbors that agree with each other.
fn SuddenFall.is_spike(self, before: Reading, reading: Reading, after: Reading) -> Bool {
  tolerance = @sensor.tolerance()
  neighbors_agree = after.level - before.level <= tolerance and not @is_between(before, after)
  is_peak = reading.level - before.level > tolerance and @is_between(reading, after)
  is_dip = after.level - reading.level > tolerance and @is_between(before, reading)
  neighbors_agree and (is_peak or is_dip)
}

fn without_spikes(
  tank: Tank,
  readings: [Reading],
  sudden: SuddenFall,
  edit faults: List<Fault>,
) -> List<Reading> {
  claim is_part_of(result, readings)

  var kept = List<Reading>()
  for i, reading in readings {
    if kept.last() is some(before)
        and readings.get(i + 1) is some(after)
        and sudden.is_spike(before, reading, after)
        and not is_false_zero(tank, kept, after, sudden) {
      faults.push(:spike)
    } else {
      kept.push(reading)
    }
  }

  kept
}

// A zero that won't be trusted is no evidence against the reading before it.
fn is_false_zero(tank: Tank, kept: [Reading], reading: Reading, sudden: SuddenFall) -> Bool {
  not sudden.sensor.trusts_zeros
    and sudden.sensor.shows_zero(reading.level)
    and zero_fault(tank, kept, reading, sudden) is not none
}

// Many loggers write about 0 once their sensor has died.
fn without_false_zeros(
  tank: Tank,
  readings: [Reading],
  sudden: SuddenFall,
  edit faults: List<Fault>,
) -> List<Reading> {
  claim sinks_from_unstuck_levels(tank, sudden.sensor, result)
  claim is_part_of(result, readings)

  sensor = sudden.sensor
  var kept = List<Reading>()
  for run in readings.chunks_by(reading => sensor.shows_zero(reading.level)) {
    if sensor.shows_zero(run[0].level) and zero_fault(tank, kept, run[0], sudden) is some(fault) {
      faults.grow_by(run.size, fault)
    } else {
      kept.extend(run)
    }
  }

  kept
}

// What's wrong with a run of zeros, if anything, given the readings that were kept before it.
fn zero_fault(tank: Tank, kept: [Reading], zero: Reading, sudden: SuddenFall) -> Fault? {
  sensor = sudden.sensor
  before = kept.last() else return if has_high_outlet(tank, sensor) { :opening_zero } else { none }
  is_false = sudden.is_between(before, zero)
    or (skips_the_bottom(tank, before, zero, sensor)
      and not sinks_steadily(tank, kept, zero, sensor))
  if is_false { :false_zero } else { none }
}

// With a lower outlet, 0 is the ordinary empty level.
fn has_high_outlet(tank: Tank, sensor: Sensor) -> Bool { tank.outlet > sensor.tolerance() }

// The taps can't drain a tank below its outlet, and a leak does so slowly. So a level that goes
// from the outlet or above straight to 0 is the sensor's doing. But an outlet can be so near the
// zeros that a slow sinking goes from one to the other, so a step within the noise is no skip.
fn skips_the_bottom(tank: Tank, before: Reading, zero: Reading, sensor: Sensor) -> Bool {
  has_high_outlet(tank, sensor)
    and before.level >= tank.outlet - sensor.noise
    and before.level - zero.level > sensor.noise
}

// Nor is it a skip if the level was seen below the outlet, and goes on falling by no more than it
// just did. A stuck reading will be set aside and leave a silence, so a fall from one doesn't
// count.
fn sinks_steadily(tank: Tank, kept: [Reading], zero: Reading, sensor: Sensor) -> Bool {
  claim if result {
    kept.size > 1
      and is_steady(tank, sensor, kept[kept.size - 2], kept[kept.size - 1], zero)
      and not ends_stuck_run(tank, sensor, kept, kept.size - 2)
  }

  [.., earlier, last] = kept else return false
  last.level < tank.outlet
    and earlier.level - last.level >= last.level - zero.level
    and last.time - earlier.time <= sensor.max_gap
    and zero.time - last.time <= sensor.max_gap
    and not is_stuck(tank, run_until(kept, kept.size - 2), sensor)
}

// The equal readings that end with the one at `last`.
fn run_until(readings: [Reading], last: Size) -> [Reading] {
  other = readings[..last].find_last_where(reading => reading.level != readings[last].level)
  readings[(other else -1) + 1..last + 1]
}

// Only an empty tank stays still for a whole day.
fn is_stuck(tank: Tank, run: [Reading], sensor: Sensor) -> Bool {
  run.size >= 6
    and run[run.size - 1].time - run[0].time >= units.day
    and not sensor.shows_dry(tank, run[0].level)
}

// Some loggers repeat the last level that they got once their sensor has died.
fn without_stuck_levels(
  tank: Tank,
  readings: [Reading],
  sensor: Sensor,
  edit faults: List<Fault>,
) -> List<Reading> {
  claim if sinks_from_unstuck_levels(tank, sensor, readings) {
    sinks_to_each_zero(tank, sensor, result)
  }

  claim is_part_of(result, readings)

  // However long a tank stands empty, that's never taken for a stuck sensor.
  claim every reading in readings {
    if reading.level <= tank.outlet + sensor.noise { result.has(reading) }
  }

  runs = readings.chunks_by(reading => reading.level)
  var kept = List<Reading>()
  spec var done = 0  // How many readings the earlier runs held.
  for at, run in runs {
    invariant identical(runs[at..], readings[done..].chunks_by(reading => reading.level))
    invariant if done > 0 {
      kept.size > 0 and kept[kept.size - 1].level == readings[done - 1].level
    }

    invariant if done > 0 and not ends_stuck_run(tank, sensor, readings, done - 1) {
      kept[kept.size - 1] == readings[done - 1]
    }

    invariant if done > 1
        and readings[done - 1].level < min(tank.outlet, readings[done - 2].level)
        and not ends_stuck_run(tank, sensor, readings, done - 2) {
      kept.size > 1 and kept[kept.size - 2] == readings[done - 2]
    }

    invariant if 0 < done < readings.size { readings[done - 1].level != readings[done].level }
    invariant if sinks_from_unstuck_levels(tank, sensor, readings) {
      sinks_to_each_zero(tank, sensor, kept)
    }

    invariant every i in 0..done {
      if readings[i].level <= tank.outlet + sensor.noise { kept.has(readings[i]) }
    }

    prove identical(run, readings[done..done + run.size])
    spec done += run.size

    if is_stuck(tank, run, sensor) {
      kept.push(run[0])
      faults.grow_by(run.size - 1, :stuck)
    } else {
      kept.extend(run)
    }
  }

  kept
}
