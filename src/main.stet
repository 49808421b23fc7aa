// The command: reads the files that it's given, and prints the report.
import cli
import io
import system
import ./gauge { Sensor }
import ./local_time { LocalClock }
import ./readings
import ./report
import ./rows { BadFile }
import ./screening
import ./tanks
import ./units { Millimeters }

// Rebuilds water deliveries and shortages from the levels in shared tanks.
data Options {
  tanks: cli.File,          // CSV of the tanks and their shapes
  readings: cli.File,       // CSV of the levels in the tanks
  zone: Text?,              // the local time zone, such as Africa/Nairobi (default: UTC)
  noise: Millimeters = 10,  // how many millimeters a reading may be off
  trust_zeros: Bool,        // take even a sudden fall to 0 for an empty tank
}

Options is cli.Cli {
  tanks as "TANKS", readings as "READINGS", zone as "--zone NAME"
}

data BadInput { message: Text }

fn read_file<T: Owned>(file: cli.File, parse: fn(Str) -> T fails BadFile) -> T {
  text = io.read_text(file.path()) catch e { fail BadInput { message: "{e.unquoted()}" } }
  parse(text) catch e { fail BadInput { message: "{file.text()}: {e.message}" } }
}

fn Options.clock(self) -> LocalClock {
  name = @zone else return LocalClock.utc()
  LocalClock.in_zone(name) else fail BadInput { message: "there's no time zone called {name}" }
}

fn make_report(options: Options) -> Text {
  clock = options.clock()
  all_tanks = read_file(options.tanks, text => tanks.parse(text))
  samples = read_file(options.readings, text => readings.parse(text, all_tanks, clock))
  sensor = Sensor { noise: options.noise, trusts_zeros: options.trust_zeros }
  report.text(
    List.filled_by(all_tanks.size, i => screening.screen(all_tanks[i], samples[i], sensor))
  )
}

fn main() -> u8 {
  options = cli.read<Options>("drytanks") catch e { return cli.report(e) }
  text = make_report(options) catch e {
    return io.report(2, "drytanks: {system.unquoted_line(e.message)}")
  }

  io.with_stdout(add => add(text)) catch e {
    return io.report(3, "drytanks: the report is incomplete: {e}")
  }

  0
}
