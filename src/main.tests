// These tests try the options, the refusals and README.md's example on the real main.
import server/scenarios { CommandResult }
import ./testing/command { Inputs, dry_morning, loads_csv, people_csv, readings_csv, tanks_csv }
import ./testing/printed

with scenarios

const hill_people = people_csv("Hill,200,2027-01-04\n")

fn refusal(message: Str) -> CommandResult {
  CommandResult { exit_code: 2, stderr: "drytanks: {message}\n" }
}

test "the report lists the neighborhoods and the tanks" {
  report = dry_morning.report()
  expect report.contains("Hill  went without") and report.contains("A     Hill          10,000 L")
}

test "--max-gap says how long a sensor may say nothing" {
  strict = dry_morning.report()
  expect strict.contains("06:30  2027-01-04 08:00  1.5 h     1.0 h  unknown  unknown after\n")
  expect strict.contains("A     2027-01-04 08:00  2027-01-04 12:00  4.0 h\n")

  lenient = dry_morning.with_options("--max-gap 4h").report()
  expect lenient.contains("06:30  2027-01-04 12:30  6.0 h")
  expect lenient.contains("SILENT SENSORS\nNone found.")
  expect dry_morning.with_options("--max-gap 0s").run().exit_code == 2
}

test "a load is credited with what the readings show, and the rest is unexplained" {
  report = dry_morning.report()
  expect report.contains("  A          2027-01-04 12:05  12:11            6,000 L  6,000 L")
  expect report.contains(
    "T1     2027-01-04 12:00  8,000 L      2,000 L   390 L  a queue may have drawn it at A\n"
  )
}

test "a truck that had no time to stop is credited with nothing" {
  report = dry_morning.with_options(each("--drive 30m", "--pump-rate 1")).report()
  expect report.contains("T1     2027-01-04 12:00  8,000 L      8,000 L")
  expect report.contains("A     2027-01-04 12:00  2027-01-04 13:00  6,000 L     6,000 L\n")
}

test "an unexplained load names the trip that its shortfall may belong to" {
  two_loads = dry_morning.loads + "T2,2027-01-04 12:10,2027-01-04 13:00,6000\n"
  expect Inputs { ..dry_morning, loads: two_loads }.report()
    .contains("8,000 L      8,000 L   240 L  the shortfall may belong to T2 at 12:10\n")
}

test "the report counts the readings that were set aside" {
  expect dry_morning.report().contains("1 reading with no possible level")
}

test "bad input is refused, and the file is named" {
  expect command.run(dry_morning.files(), "gone.csv readings.csv loads.csv")
    == refusal("gone.csv: no such file or folder")
  expect Inputs { ..dry_morning, readings: "" }.run()
    == refusal("readings.csv: there's no column called tank")
  expect dry_morning.with_options("--zone Mars").run()
    == refusal("there's no time zone called Mars")
}

const example_tanks: Str = embed "../example/tanks.csv"
const example_readings: Str = embed "../example/readings.csv"
const example_loads: Str = embed "../example/loads.csv"
const example_people: Str = embed "../example/people.csv"
const example_report: Str = embed "../example/report.txt"

// Hillside runs dry, R1 leaks 55 L an hour, S1's sensor dies for a night, and T1 comes back from
// one trip 3,500 L short.
const example = Inputs { tanks: example_tanks, readings: example_readings, loads: example_loads }

test "the example's whole report, whatever the order of its readings" {
  lines = example_readings.lines()
  backward = Inputs { ..example, readings: ([lines[0]] + lines[1..].reversed()).join("\n") }
  expect each(example, backward).report() == example_report
}

test "the example's dead sensor is still unknown in a report on the next day alone" {
  [levels, trips] = [example_readings, example_loads].map(text => {
    lines = text.lines()
    ([lines[0]] + lines.filter(line => line.contains("2027-01-06"))).join("\n")
  }) else panic("there are two files")

  report = Inputs { ..example, readings: levels, loads: trips }.report()
  expect report.contains("School     unknown           1    0.0 h    0.0 h")
  expect report.contains("S1    6 readings at 0 from the start\n")
}

test "the example's days are those that README.md shows" {
  report = Inputs { ..example, people: example_people }.report()
  expect report.contains("Hillside            1         1        0       2          3,673 L\n")
  expect printed.rows(report, "DAY BY DAY")[2].join("|")
    == "Hillside|2027-01-06|too little|600|5,327 L|8.8 L|3,673 L|8.7 h|10.4 h"
}

test "--trust-zeros takes the example's dead sensor for a dry tank" {
  report = example.with_options("--trust-zeros").report()
  expect report.contains("School     went without") and report.contains("ASIDE\nNone found.")
}

test "a leak is missed if --leak-rate or --noise allows for it" {
  // R1 loses about 55 L an hour, which is 4.5 cm in a night.
  report = example.with_options(each("--leak-rate 60", "--noise 40")).report()
  expect report.contains("LEAKS\nNone found.")
}

test "leaks are looked for from --night-starts to --night-ends" {
  late_start = example.with_options("--night-starts 1").report()
  expect late_start.contains("R1    2027-01-04 01:40  2027-01-06 03:40")

  early_end = example.with_options("--night-ends 3").report()
  expect early_end.contains("R1    2027-01-04 00:00  2027-01-06 02:32")
}

test "--trip changes nothing in the example, which has all its return times" {
  expect example.with_options("--trip {each("1s", "24h")}").report() == example_report
}

test "the options' defaults are those in README.md" {
  shown = command.run([], "--help").stdout
    .lines()
    .filter(line => line.ends_with(" by default)"))
    .map(
      line => "{line.trim().cut(' ').0} {line.trim_suffix(" by default)").cut_last('(').1 else ""}"
    )
  expect shown == [
    "--max-gap 7200s", "--noise 10", "--night-starts 0", "--night-ends 4", "--leak-rate 20",
    "--pump-rate 1000", "--drive 300s", "--trip 10800s",
  ]
}

test "--help gives the default of --minimum" {
  help = command.run([], "--help").stdout
  expect help.contains("in a day (default: {defaults.minimum.text().without_trailing_zeros()})\n")
}

test "a night of no length is refused" {
  expect dry_morning.with_options("--night-starts 4").run()
    == refusal("the night can't start and end at the same hour (see --help)")
}

test "--zone says what the clocks showed" {
  in_utc = Inputs { ..dry_morning, readings: readings_csv("A,2027-01-04T03:00Z,50\n") }
  expect in_utc.with_options("--zone Africa/Nairobi")
    .report()
    .starts_with("Water from 2027-01-04 06:00 to 2027-01-04 13:00 (Africa/Nairobi)\n")
}

const four_readings = """
  A,2027-02-01 06:00,50
  A,2027-02-01 07:00,48
  A,2027-02-01 08:00,46
  A,2027-02-01 09:00,44
  """

// Adds rows to those readings and to an empty logbook.
fn with_rows(levels: Str, trips: Str = "", options: Str = "") -> Inputs {
  Inputs {
    tanks: dry_morning.tanks,
    readings: readings_csv("{four_readings}\n{levels}"),
    loads: loads_csv(trips),
    options,
  }
}

fn gap_refusal(from: Str, to: Str) -> CommandResult {
  refusal(
    "the readings and loads skip more than 180 days, from {from} to {to}, so check those dates"
  )
}

test "a stray date is refused, even in a row with no level" {
  expect with_rows("A,1970-01-01 00:00,{each("43", "NA")}").run()
    == gap_refusal("1970-01-01 00:00", "2027-02-01 06:00")
}

test "rows may be 180 days apart, and not a second more" {
  expect with_rows("A,2027-07-31 09:00,43")
    .report()
    .contains("Hill  unknown      1    0.0 h    0.0 h     4320.0 h  unknown\n")
  expect with_rows("A,2027-07-31 09:00:01,43").run()
    == gap_refusal("2027-02-01 09:00", "2027-07-31 09:00")
}

test "the earliest long gap is given, by the local clocks" {
  trip = "T1,2026-02-01T03:00Z,2027-02-01 08:00,500"
  expect with_rows("A,9999-12-31 23:59,43", trip, "--zone Africa/Nairobi").run()
    == gap_refusal("2026-02-01 06:00", "2027-02-01 06:00")
}

test "an assumed return doesn't stretch the period or silence a sensor" {
  report = with_rows("", "T1,2027-02-01 10:00,,500").report()
  expect report.starts_with("Water from 2027-02-01 06:00 to 2027-02-01 10:00 (UTC)\n")
  expect report.contains("Hill  had water") and report.contains("SILENT SENSORS\nNone found.")
}

test "an assumed return doesn't shorten a long gap, but its loading does" {
  trip = "T1,2027-02-01 10:00,,500"
  expect with_rows("A,2027-07-31 10:00,43", trip).run().exit_code == 0
  expect with_rows("A,2027-07-31 10:01,43", trip).run()
    == gap_refusal("2027-02-01 10:00", "2027-07-31 10:01")
}

test "--trip is from 1s to 24h, and says when a truck is taken to be back" {
  trip = "T1,2027-02-01 07:30:59,,500"
  for (length, back) in [("1s", "07:31"), ("90m", "09:00"), ("24h", "2027-02-02 07:30")] {
    expect with_rows("", trip, "--trip {length}").report().contains("07:30  about {back}  ")
  }

  for length in ["0s", "999ms", "86401s", "3"] {
    outcome = with_rows("", trip, "--trip {length}").run()
    expect outcome.exit_code == 2 and outcome.stderr.contains("--trip")
  }
}

test "a return that's assumed past the end of the calendar is shown as its last minute" {
  // West of UTC, the calendar ends when UTC's does.
  (zone, last) =
    each(("UTC", "23:59"), ("Pacific/Kiritimati", "23:59"), ("Pacific/Pago_Pago", "12:59"))
  inputs = Inputs {
    tanks: dry_morning.tanks,
    readings: readings_csv("A,9999-12-31 23:00,50\n"),
    loads: loads_csv("T1,9999-12-31 23:59,,500\n"),
    options: "--trip 24h --zone {zone}",
  }

  expect inputs.report().contains("9999-12-31 {last}  about 9999-12-31 {last}")
}

test "a gap, a bad time and a bad --trip are refused, though a return may be blank" {
  expect with_rows("A,2027-07-31 13:00,100", "T1,2027-02-01 12:00,,5000").run()
    == gap_refusal("2027-02-01 12:00", "2027-07-31 13:00")
  expect with_rows("", "T1,2027-02-01 07:30,,5000\nT2,2027-02-01 08:00,later,5000").run()
    == refusal("loads.csv: line 3: expected a time such as 2027-01-04 06:30, but found \"later\"")
  expect with_rows("", "T1,2027-02-01 07:30,,5000", "--trip 25h").run()
    == refusal("--trip: must be from 1s to 24h (see --help)")
}

test "--minimum is from 0.1 to 1,000 with one decimal, and needs --people" {
  expect dry_morning.with_options("--minimum 15").run()
    == refusal("--minimum needs --people (see --help)")
  for (minimum, exit_code) in [
    ("0.1", 0),
    ("1000", 0),
    ("7.50", 0),
    ("0", 2),
    ("1000.1", 2),
    ("7.55", 2),
    ("-1", 2),
    ("NaN", 2),
  ] {
    inputs = Inputs { ..dry_morning, people: hill_people, options: "--minimum {minimum}" }
    expect inputs.run().exit_code == exit_code
  }
}

test "a mistake in the people is refused, and comes before a stray date" {
  expect Inputs { ..with_rows("A,1970-01-01 00:00,43"), people: hill_people + "Market,90,\n" }.run()
    == refusal("people.csv: line 3: no tank is in a neighborhood called \"Market\"")
}

// In the order of `Inputs.files`.
type InputFile = tanks | readings | loads | people

test "a damaged file gives a report or a refusal" (damaged: InputFile, position: u16, byte: u8) {
  inputs = Inputs { ..dry_morning, people: hill_people }
  var files = inputs.files()
  var text = copy files[Int(damaged)].1
  text[Int(position) % text.size] = byte
  files[Int(damaged)].1 = text
  for options in ["", "--people people.csv"] {
    outcome = command.run(files, "tanks.csv readings.csv loads.csv {options}")
    expect if outcome.exit_code == 2 { outcome.stdout.is_empty() } else { outcome.exit_code == 0 }
  }
}
