// The command: reads the files that it's given, and prints the report.
import cli
import io
import system
import ./assumptions { Assumptions }
import ./census { Census }
import ./defaults
import ./findings
import ./gauge { Sensor }
import ./loads
import ./local_time { Hour, LocalClock, Night }
import ./readings
import ./records { Records, most_days_apart }
import ./report
import ./rounds { Haulage, PumpRate }
import ./rows { BadFile }
import ./tanks
import ./units { Liters, Millimeters, Minimum, TripLength }

// Rebuilds water deliveries and shortages from the levels in shared tanks.
data Options {
  // CSV of the tanks and their shapes
  tanks: cli.File,
  // CSV of the levels in the tanks
  readings: cli.File,
  // CSV of when each truck loaded and returned
  loads: cli.File,
  // CSV of how many people live in each neighborhood
  people: cli.File?,
  // the liters that a person needs in a day (default: 15)
  minimum: Minimum?,
  // the local time zone, such as Africa/Nairobi (default: UTC)
  zone: Text?,
  // a sensor that says nothing for longer is silent
  max_gap: Interval = defaults.max_gap,
  // how many millimeters a reading may be off
  noise: Millimeters = defaults.noise,
  // take every run of zeros for an empty tank
  trust_zeros: Bool,
  // the hour from which hardly anyone fetches water
  night_starts: Hour = defaults.night_starts,
  // the hour at which they begin again
  night_ends: Hour = defaults.night_ends,
  // a leak loses more liters than this in an hour
  leak_rate: Liters = defaults.leak_rate,
  // the most liters that a truck unloads in a minute
  pump_rate: PumpRate = defaults.pump_rate,
  // the shortest drive between two places
  drive: Interval = defaults.drive,
  // how long a truck is out, if its return isn't logged
  trip: Interval = defaults.trip,
}
  where night_starts != night_ends, "the night can't start and end at the same hour",
    minimum is none or people is not none, "--minimum needs --people"

Options is cli.Cli {
  tanks as "TANKS",
  readings as "READINGS",
  loads as "LOADS",
  people as "--people FILE",
  minimum as "--minimum N",
  zone as "--zone NAME"
}

type Interval = Duration where 1s <= it <= 24h, "must be from 1s to 24h"

data BadInput { message: Text }

fn read_file<T: Owned>(file: cli.File, parse: fn(Str) -> T fails BadFile) -> T {
  text = io.read_text(file.path()) catch e { fail BadInput { message: "{e.unquoted()}" } }
  parse(text) catch e { fail BadInput { message: "{file.text()}: {e.message}" } }
}

fn Options.clock(self) -> LocalClock {
  name = @zone else return LocalClock.utc()
  LocalClock.in_zone(name) else fail BadInput { message: "there's no time zone called {name}" }
}

fn Options.assumptions(self) -> Assumptions {
  // Every option is passed on as it was given.
  claim if succeeds {
    result.clock.zone_name() == (@zone else "UTC")
      and result.sensor.max_gap == @max_gap.seconds()
      and result.sensor.noise == @noise
      and result.sensor.trusts_zeros == @trust_zeros
      and result.night.starts == @night_starts
      and result.night.ends == @night_ends
      and result.leak_rate == @leak_rate
      and result.haulage.pump_rate == @pump_rate
      and result.haulage.drive == @drive.seconds()
      and result.trip == @trip.seconds()
      and result.minimum == (@minimum else 15)
  }

  Assumptions {
    clock: @clock(),
    sensor: Sensor { noise: @noise, max_gap: @max_gap.seconds(), trusts_zeros: @trust_zeros },
    night: Night { starts: @night_starts, ends: @night_ends },
    haulage: Haulage { pump_rate: @pump_rate, drive: @drive.seconds() },
    trip: @trip.seconds(),
    leak_rate: @leak_rate,
    minimum: @minimum else defaults.minimum,
  }
}

fn Options.read_records(self, clock: LocalClock, trip: TripLength) -> Records {
  // Each part is what its own file held.
  claim if succeeds {
    any io.read_text(path, _) returned text {
      path == @tanks.path() and tanks.parse(text) returns parsed and parsed == result.tanks
    }
  }

  claim if succeeds {
    any io.read_text(path, _) returned text {
      path == @readings.path()
        and readings.parse(text, result.tanks, clock) returns parsed
        and parsed == result.samples
    }
  }

  claim if succeeds {
    any io.read_text(path, _) returned text {
      path == @loads.path()
        and loads.parse(text, clock, trip) returns parsed
        and parsed == result.logbook
    }
  }

  claim if succeeds and @people is none { result.census is none }
  claim if succeeds and @people is some(file) {
    any io.read_text(path, _) returned text {
      path == file.path()
        and census.parse(text, result.tanks) returns parsed
        and result.census is some(counted)
        and identical(parsed, counted)
    }
  }

  // A stray date never stretches a report by more than 180 days.
  claim if succeeds { result.are_close_together() }

  all_tanks = read_file(@tanks, text => tanks.parse(text))
  samples = read_file(@readings, text => readings.parse(text, all_tanks, clock))
  logbook = read_file(@loads, text => loads.parse(text, clock, trip))
  counted: Census? = if @people is some(file) {
    read_file(file, text => census.parse(text, all_tanks))
  } else {
    none
  }

  records = Records { tanks: all_tanks, samples, logbook, census: counted }
  if records.first_long_gap() is some(gap) {
    fail BadInput {
      message: "the readings and loads skip more than {most_days_apart} days,"
        + " from {clock.show(gap.from)} to {clock.show(gap.to)}, so check those dates",
    }
  }

  records
}

fn make_report(options: Options) -> Text {
  // It's the report on those records, under the options that were given.
  claim if succeeds {
    assumed = options.assumptions()
    any Options.read_records(given, clock, trip) returned records {
      identical(given, options)
        and identical(clock, assumed.clock)
        and trip == assumed.trip
        and result == report.text(findings.work_out(records, assumed), clock)
    }
  }

  assumptions = options.assumptions()
  records = options.read_records(assumptions.clock, assumptions.trip)
  report.text(findings.work_out(records, assumptions), assumptions.clock)
}

pub fn main() -> u8 {
  // It exits with 0 only after printing that whole report, and nothing else.
  claim if result == 0 {
    any cli.read<Options>(_, _, _, _, _) returned given {
      any make_report(used) returned made { identical(used, given) and io.printed() == made.bytes }
    }
  }

  options = cli.read<Options>("drytanks") catch e { return cli.report(e) }
  text = make_report(options) catch e {
    return io.report(2, "drytanks: {system.unquoted_line(e.message)}")
  }

  io.with_stdout(add => add(text)) catch e {
    return io.report(3, "drytanks: the report is incomplete: {e}")
  }

  0
}
