// The command: reads the files that it's given, and prints the report.
import cli
import io
import system
import ./report
import ./rows { BadFile }
import ./tanks

// Rebuilds water deliveries and shortages from the levels in shared tanks.
data Options {
  tanks: cli.File,  // CSV of the tanks and their shapes
}

Options is cli.Cli { tanks as "TANKS" }

data BadInput { message: Text }

fn read_file<T: Owned>(file: cli.File, parse: fn(Str) -> T fails BadFile) -> T {
  text = io.read_text(file.path()) catch e { fail BadInput { message: "{e.unquoted()}" } }
  parse(text) catch e { fail BadInput { message: "{file.text()}: {e.message}" } }
}

fn make_report(options: Options) -> Text {
  report.text(read_file(options.tanks, text => tanks.parse(text)))
}

fn main() -> u8 {
  options = cli.read<Options>("drytanks") catch e { return cli.report(e) }
  text = make_report(options) catch e {
    return io.report(2, "drytanks: {system.unquoted_line(e.message)}")
  }

  io.with_stdout(add => add(text)) catch e {
    return io.report(3, "drytanks: the report is incomplete: {e}")
  }

  0
}
