// These tests run the real main on a simulated machine.
import server/scenarios { CommandResult }
import ./testing/command { Inputs, loads_csv, people_csv, readings_csv, tanks_csv }
import ./testing/drawn_day { Day, Stretch, TankDay, Trip, minutes_with, stamp }
import ./testing/drawn_people { Survey }
import ./testing/printed { Amount, hours }
import ./worked_days
import ./worked_hours { Worked }
import ./worked_shares
import ./worked_trips

with scenarios

// A tank runs dry, goes silent and is refilled.
const dry_morning = Inputs {
  tanks: tanks_csv("A,Hill,box,100,500,200,0\n"),
  readings: readings_csv("""
    A,2027-01-04 06:00,5
    A,2027-01-04 07:00,0
    A,2027-01-04 08:00,0
    A,2027-01-04 09:00,NA
    A,2027-01-04 12:00,0
    A,2027-01-04 13:00,60
    """),
  loads: loads_csv("T1,2027-01-04 12:00,2027-01-04 13:00,8000\n"),
}

const hill_people = people_csv("Hill,200,2027-01-04\n")

fn refusal(message: Str) -> CommandResult {
  CommandResult { exit_code: 2, stderr: "drytanks: {message}\n" }
}

test "the report lists the neighborhoods and the tanks" {
  report = dry_morning.report()
  expect report.contains("Hill  went without") and report.contains("A     Hill          10,000 L")
}

test "--max-gap says how long a sensor may say nothing" {
  strict = dry_morning.report()
  expect strict.contains("06:30  2027-01-04 08:00  1.5 h     1.0 h  unknown  unknown after\n")
  expect strict.contains("A     2027-01-04 08:00  2027-01-04 12:00  4.0 h\n")

  lenient = dry_morning.with_options("--max-gap 4h").report()
  expect lenient.contains("06:30  2027-01-04 12:30  6.0 h")
  expect lenient.contains("SILENT SENSORS\nNone found.")
  expect dry_morning.with_options("--max-gap 0s").run().exit_code == 2
}

test "a load is credited with what the readings show, and the rest is unexplained" {
  report = dry_morning.report()
  expect report.contains("  A          2027-01-04 12:05  12:11            6,000 L  6,000 L")
  expect report.contains(
    "T1     2027-01-04 12:00  8,000 L      2,000 L   390 L  a queue may have drawn it at A\n"
  )
}

test "a truck that had no time to stop is credited with nothing" {
  report = dry_morning.with_options(each("--drive 30m", "--pump-rate 1")).report()
  expect report.contains("T1     2027-01-04 12:00  8,000 L      8,000 L")
  expect report.contains("A     2027-01-04 12:00  2027-01-04 13:00  6,000 L     6,000 L\n")
}

test "an unexplained load names the trip that its shortfall may belong to" {
  two_loads = dry_morning.loads + "T2,2027-01-04 12:10,2027-01-04 13:00,6000\n"
  expect Inputs { ..dry_morning, loads: two_loads }.report()
    .contains("8,000 L      8,000 L   240 L  the shortfall may belong to T2 at 12:10\n")
}

test "the report counts the readings that were set aside" {
  expect dry_morning.report().contains("1 reading with no possible level")
}

test "bad input is refused, and the file is named" {
  expect command.run(dry_morning.files(), "gone.csv readings.csv loads.csv")
    == refusal("gone.csv: no such file or folder")
  expect Inputs { ..dry_morning, readings: "" }.run()
    == refusal("readings.csv: there's no column called tank")
  expect dry_morning.with_options("--zone Mars").run()
    == refusal("there's no time zone called Mars")
}

const example_tanks: Str = embed "../example/tanks.csv"
const example_readings: Str = embed "../example/readings.csv"
const example_loads: Str = embed "../example/loads.csv"
const example_people: Str = embed "../example/people.csv"
const example_report: Str = embed "../example/report.txt"

// Hillside runs dry, R1 leaks 55 L an hour, S1's sensor dies for a night, and T1 comes back from
// one trip 3,500 L short.
const example = Inputs { tanks: example_tanks, readings: example_readings, loads: example_loads }

test "the example's whole report, whatever the order of its readings" {
  lines = example_readings.lines()
  backward = Inputs { ..example, readings: ([lines[0]] + lines[1..].reversed()).join("\n") }
  expect each(example, backward).report() == example_report
}

test "the example's dead sensor is still unknown in a report on the next day alone" {
  [levels, trips] = [example_readings, example_loads].map(text => {
    lines = text.lines()
    ([lines[0]] + lines.filter(line => line.contains("2027-01-06"))).join("\n")
  }) else panic("there are two files")

  report = Inputs { ..example, readings: levels, loads: trips }.report()
  expect report.contains("School     unknown           1    0.0 h    0.0 h")
  expect report.contains("S1    6 readings at 0 from the start\n")
}

test "the example's days are those that README.md shows" {
  report = Inputs { ..example, people: example_people }.report()
  expect report.contains("Hillside            1         1        0       2          3,673 L\n")
  expect printed.rows(report, "DAY BY DAY")[2].join("|")
    == "Hillside|2027-01-06|too little|600|5,327 L|8.8 L|3,673 L|8.7 h|10.4 h"
}

test "--trust-zeros takes the example's dead sensor for a dry tank" {
  report = example.with_options("--trust-zeros").report()
  expect report.contains("School     went without") and report.contains("ASIDE\nNone found.")
}

test "a leak is missed if --leak-rate or --noise allows for it" {
  // R1 loses about 55 L an hour, which is 4.5 cm in a night.
  report = example.with_options(each("--leak-rate 60", "--noise 40")).report()
  expect report.contains("LEAKS\nNone found.")
}

test "leaks are looked for from --night-starts to --night-ends" {
  late_start = example.with_options("--night-starts 1").report()
  expect late_start.contains("R1    2027-01-04 01:40  2027-01-06 03:40")

  early_end = example.with_options("--night-ends 3").report()
  expect early_end.contains("R1    2027-01-04 00:00  2027-01-06 02:32")
}

test "--trip changes nothing in the example, which has all its return times" {
  expect example.with_options("--trip {each("1s", "24h")}").report() == example_report
}

test "the options' defaults are those in README.md" {
  shown = command.run([], "--help").stdout
    .lines()
    .filter(line => line.ends_with(" by default)"))
    .map(
      line => "{line.trim().cut(' ').0} {line.trim_suffix(" by default)").cut_last('(').1 else ""}"
    )
  expect shown == [
    "--max-gap 7200s", "--noise 10", "--night-starts 0", "--night-ends 4", "--leak-rate 20",
    "--pump-rate 1000", "--drive 300s", "--trip 10800s",
  ]
}

test "a night of no length is refused" {
  expect dry_morning.with_options("--night-starts 4").run()
    == refusal("the night can't start and end at the same hour (see --help)")
}

test "--zone says what the clocks showed" {
  in_utc = Inputs { ..dry_morning, readings: readings_csv("A,2027-01-04T03:00Z,50\n") }
  expect in_utc.with_options("--zone Africa/Nairobi")
    .report()
    .starts_with("Water from 2027-01-04 06:00 to 2027-01-04 13:00 (Africa/Nairobi)\n")
}

const four_readings = """
  A,2027-02-01 06:00,50
  A,2027-02-01 07:00,48
  A,2027-02-01 08:00,46
  A,2027-02-01 09:00,44
  """

// Adds rows to those readings and to an empty logbook.
fn with_rows(levels: Str, trips: Str = "", options: Str = "") -> Inputs {
  Inputs {
    tanks: dry_morning.tanks,
    readings: readings_csv("{four_readings}\n{levels}"),
    loads: loads_csv(trips),
    options,
  }
}

fn gap_refusal(from: Str, to: Str) -> CommandResult {
  refusal(
    "the readings and loads skip more than 180 days, from {from} to {to}, so check those dates"
  )
}

test "a stray date is refused, even in a row with no level" {
  expect with_rows("A,1970-01-01 00:00,{each("43", "NA")}").run()
    == gap_refusal("1970-01-01 00:00", "2027-02-01 06:00")
}

test "rows may be 180 days apart, and not a second more" {
  expect with_rows("A,2027-07-31 09:00,43")
    .report()
    .contains("Hill  unknown      1    0.0 h    0.0 h     4320.0 h  unknown\n")
  expect with_rows("A,2027-07-31 09:00:01,43").run()
    == gap_refusal("2027-02-01 09:00", "2027-07-31 09:00")
}

test "the earliest long gap is given, by the local clocks" {
  trip = "T1,2026-02-01T03:00Z,2027-02-01 08:00,500"
  expect with_rows("A,9999-12-31 23:59,43", trip, "--zone Africa/Nairobi").run()
    == gap_refusal("2026-02-01 06:00", "2027-02-01 06:00")
}

test "an assumed return doesn't stretch the period or silence a sensor" {
  report = with_rows("", "T1,2027-02-01 10:00,,500").report()
  expect report.starts_with("Water from 2027-02-01 06:00 to 2027-02-01 10:00 (UTC)\n")
  expect report.contains("Hill  had water") and report.contains("SILENT SENSORS\nNone found.")
}

test "an assumed return doesn't shorten a long gap, but its loading does" {
  trip = "T1,2027-02-01 10:00,,500"
  expect with_rows("A,2027-07-31 10:00,43", trip).run().exit_code == 0
  expect with_rows("A,2027-07-31 10:01,43", trip).run()
    == gap_refusal("2027-02-01 10:00", "2027-07-31 10:01")
}

test "--trip is from 1s to 24h, and says when a truck is taken to be back" {
  trip = "T1,2027-02-01 07:30:59,,500"
  for (length, back) in [("1s", "07:31"), ("90m", "09:00"), ("24h", "2027-02-02 07:30")] {
    expect with_rows("", trip, "--trip {length}").report().contains("07:30  about {back}  ")
  }

  for length in ["0s", "999ms", "86401s", "3"] {
    outcome = with_rows("", trip, "--trip {length}").run()
    expect outcome.exit_code == 2 and outcome.stderr.contains("--trip")
  }
}

test "a return that's assumed past the end of the calendar is shown as its last minute" {
  // West of UTC, the calendar ends when UTC's does.
  (zone, last) =
    each(("UTC", "23:59"), ("Pacific/Kiritimati", "23:59"), ("Pacific/Pago_Pago", "12:59"))
  inputs = Inputs {
    tanks: dry_morning.tanks,
    readings: readings_csv("A,9999-12-31 23:00,50\n"),
    loads: loads_csv("T1,9999-12-31 23:59,,500\n"),
    options: "--trip 24h --zone {zone}",
  }

  expect inputs.report().contains("9999-12-31 {last}  about 9999-12-31 {last}")
}

test "each worked example of a load with no return time" {
  case = worked_trips.all[each(0..worked_trips.all.size)]
  report = Inputs {
    tanks: tanks_csv(case.tanks),
    readings: readings_csv(case.readings),
    loads: loads_csv(case.loads),
    options: case.options,
  }.report()

  expect report.starts_with("{case.period}\n") and report.contains("SILENT SENSORS\nNone found.")
  expect report.contains("CAN'T EXPLAIN\n{case.unexplained}\n\n")
  expect report.contains("that fits)\n{case.rounds}\n\n")
}

test "a gap, a bad time and a bad --trip are refused, though a return may be blank" {
  expect with_rows("A,2027-07-31 13:00,100", "T1,2027-02-01 12:00,,5000").run()
    == gap_refusal("2027-02-01 12:00", "2027-07-31 13:00")
  expect with_rows("", "T1,2027-02-01 07:30,,5000\nT2,2027-02-01 08:00,later,5000").run()
    == refusal("loads.csv: line 3: expected a time such as 2027-01-04 06:30, but found \"later\"")
  expect with_rows("", "T1,2027-02-01 07:30,,5000", "--trip 25h").run()
    == refusal("--trip: must be from 1s to 24h (see --help)")
}

test "--people adds the two sections of each worked example, and changes no other" {
  case = worked_days.all[each(0..worked_days.all.size)]
  without = Inputs {
    tanks: tanks_csv(case.tanks),
    readings: readings_csv(case.readings),
    loads: loads_csv(case.loads),
    options: case.options,
  }

  expect Inputs {
    ..without,
    people: case.people,
    options: "{case.options} {case.minimum}",
  }.report()
    == without.report().replace("\nTANKS\n", "\n{case.short}\n\nTANKS\n") + "\n{case.days}\n"
}

test "--minimum is from 0.1 to 1,000 with one decimal, and needs --people" {
  expect dry_morning.with_options("--minimum 15").run()
    == refusal("--minimum needs --people (see --help)")
  for (minimum, exit_code) in [
    ("0.1", 0),
    ("1000", 0),
    ("7.50", 0),
    ("0", 2),
    ("1000.1", 2),
    ("7.55", 2),
    ("-1", 2),
    ("NaN", 2),
  ] {
    inputs = Inputs { ..dry_morning, people: hill_people, options: "--minimum {minimum}" }
    expect inputs.run().exit_code == exit_code
  }
}

test "a mistake in the people is refused, and comes before a stray date" {
  expect Inputs { ..with_rows("A,1970-01-01 00:00,43"), people: hill_people + "Market,90,\n" }.run()
    == refusal("people.csv: line 3: no tank is in a neighborhood called \"Market\"")
}

// In the order of `Inputs.files`.
type InputFile = tanks | readings | loads | people

test "a damaged file gives a report or a refusal" (damaged: InputFile, position: u16, byte: u8) {
  inputs = Inputs { ..dry_morning, people: hill_people }
  var files = inputs.files()
  var text = copy files[Int(damaged)].1
  text[Int(position) % text.size] = byte
  files[Int(damaged)].1 = text
  for options in ["", "--people people.csv"] {
    outcome = command.run(files, "tanks.csv readings.csv loads.csv {options}")
    expect if outcome.exit_code == 2 { outcome.stdout.is_empty() } else { outcome.exit_code == 0 }
  }
}

// Each of a name's characters can be written in two ways.
table Symbol | small: Str | capital: Str | is_digit: Bool {
  b          | "b"        | "B"          | false
  e_acute    | "é"        | "É"          | false
  one        | "1"        | "1"          | true
  two        | "2"        | "2"          | true
  arabic_two | "٢"        | "٢"          | true
}

table Filler      | text: Str {
  nothing         | ""
  space           | " "
  hyphen          | "-"
  several         | " -- "
  no_break_space  | "\u{a0}"
  unicode_hyphens | "\u{2010}\u{2011}"
}

// One character of a name, and what each of two writers puts before it.
data Written { symbol: Symbol, first: Filler, second: Filler }

test "two spellings are one truck and one neighborhood, unless they part digits differently" (
  name: List<Written>,
  ending: Filler,
) {
  first = "t" + name.map(each => "{each.first.text}{each.symbol.small}").join("")
  second = "{ending.text}T{name.map(each => "{each.second.text}{each.symbol.capital}").join("")}{ending.text}"
  var are_one = true
  for i in 1..name.size {
    if name[i - 1].symbol.is_digit and name[i].symbol.is_digit {
      are_one = are_one and (name[i].first == :nothing) == (name[i].second == :nothing)
    }
  }

  two_tanks = dry_morning.tanks.replace("Hill", first) + "B,{second},box,100,500,200,0\n"
  report = Inputs { ..dry_morning, tanks: two_tanks }.report()
  expect printed.rows(report, "NEIGHBORHOODS").size == if are_one { 1 } else { 2 }

  two_loads =
    dry_morning.loads.replace("T1", first) + "{second},2027-01-04 12:10,2027-01-04 13:00,6000\n"
  outcome = Inputs { ..dry_morning, loads: two_loads }.run()
  expect outcome.exit_code == if are_one { 2 } else { 0 }
  expect outcome.stderr.contains("another trip") == are_one
}

// The tests below read the rules back from the report that's printed for a random day.

fn report_on(day: Day) -> Text { day.inputs().report() }

fn expect_sections(case: Worked) {
  sections = case.inputs().report().trim_end().split_text("\n\n").list()
  for expected in case.sections {
    expect sections.first_where(section => section.starts_with(expected.lines()[0])) == expected
  }
}

test "of two trucks that fill a tank in turn, the one that fell short is listed" {
  expect_sections(worked_hours.short_then_honest)
}

test "five loads in a row are all credited" { expect_sections(worked_hours.five_in_a_row) }

test "a small load after two large ones is credited" {
  expect_sections(worked_hours.small_after_two_large)
}

test "loads that share the time between two readings of a long refill are all credited" {
  expect_sections(
    each(
      worked_shares.three_trucks_an_hour, worked_shares.three_trips_between_readings,
      worked_shares.staggered_trips,
    )
  )
}

test "a divided load is credited with its share of a long refill" {
  expect_sections(worked_shares.one_load_divided)
}

test "2,500 L is a large enough share of a 5,000 L load, but not of 5,001 L" {
  expect_sections(worked_shares.just_half_a_load)
}

test "a leak that grows or is partly mended has a row for each rate" {
  expect_sections(each(worked_hours.leak_that_grows, worked_hours.leak_partly_mended))
}

test "a visit at night doesn't inflate a leak" {
  expect_sections(worked_hours.leak_and_small_visit)
}

test "a visit at night doesn't invent a leak" { expect_sections(worked_hours.visit_to_tight_tank) }

test "a visit at night doesn't hide a leak" { expect_sections(worked_hours.leak_and_large_visit) }

test "a silent or dead sensor is printed as unknown, and an empty tank as dry" (seed: u64) {
  day = Day.draw(seed)
  report = report_on(day)
  expect report.starts_with(
    "Water from {stamp(day.period().from)} to {stamp(day.period().to)} ({day.zone})"
  )
  expect printed.rows(report, "UNKNOWN") == day.tanks.flat_map(tank => {
    day.silences(tank)
      .map(gap => row([tank.name, stamp(gap.from), stamp(gap.to), hours(gap.minutes())]))
  })

  expect printed.rows(report, "DRY SPELLS").map(cells => row(cells[..5]))
    == day.tanks.flat_map(tank => {
      day.spells(tank).map(spell => {
        seen = tank.seen.filter(each => spell.touches(each.time))
        at_least = seen[seen.size - 1].time - seen[0].time
        row([
          tank.name,
          stamp(spell.from),
          stamp(spell.to),
          hours(spell.minutes()),
          hours(at_least),
        ])
      })
    })

  expect printed.rows(report, "TANKS").map(cells => row(cells[..5])) == day.tanks.map(tank => {
    dry = day.spells(tank).sum(spell => spell.minutes())
    unknown = day.silences(tank).sum(gap => gap.minutes())
    row([tank.name, tank.neighborhood, "20,000 L", hours(dry), hours(unknown)])
  })
}

fn row(cells: [Text]) -> List<Text> { copy cells }

// What these tanks' users would have drawn in their dry spells.
fn Day.unmet(self, members: [TankDay]) -> Amount {
  parts = members.flat_map(tank => @spells(tank).map(spell => @demand(tank, spell.minutes())))
  Amount {
    liters: parts.sum(part => part else 0),
    is_whole: parts.all(part => part is not none)
      and members.all(tank => @silences(tank).is_empty()),
  }
}

test "the unmet demand that's printed is the true draw or unknown, however long a tank stood empty" (
  seed: u64,
) {
  day = Day.draw(seed)
  report = report_on(day)
  expect printed.rows(report, "DRY SPELLS").map(cells => printed.amount(cells[5]))
    == day.tanks.flat_map(tank => {
      day.spells(tank).map(spell => {
        truth = day.demand(tank, spell.minutes())
        Amount { liters: truth else 0, is_whole: truth is not none }
      })
    })

  expect printed.rows(report, "TANKS").map(cells => printed.amount(cells[5]))
    == day.tanks.map(tank => day.unmet([tank]))
}

test "each neighborhood is printed with what all its tanks showed, worst first" (seed: u64) {
  day = Day.draw(seed)
  listed = printed.rows(report_on(day), "NEIGHBORHOODS")
  groups = day.tanks.group_by(tank => tank.neighborhood.lower_ascii()).values()
  expect listed.size == groups.size
  for members in groups {
    spells = members.map(tank => day.spells(tank))
    cells = listed.first_where(each => each[0] == members[0].neighborhood) else panic("it's listed")
    expect cells[1..6] == row([
      day.verdict(members),
      "{members.size}",
      hours(minutes_with(spells, members.size)),
      hours(minutes_with(spells, 1)),
      hours(minutes_with(members.map(tank => day.silences(tank)), 1)),
    ])

    expect printed.amount(cells[6]) == day.unmet(members)
  }

  worst_first = row(["went without", "may have gone without", "ran short", "unknown", "had water"])
  expect listed.map(cells => worst_first.find(cells[1]) else panic("that's a verdict")).is_sorted()
}

test "each neighborhood's days are printed as the rules say, worst first" (seed: u64) {
  survey = Survey.draw(seed)
  report = survey.inputs().report()
  expected = printed.rows(report, "NEIGHBORHOODS")
    .map(cells => survey.rows_of(cells[0]))
    .sorted_by(rows => (-rows.too_little, -rows.liters_short))
  expect printed.rows(report, "DAYS SHORT") == expected.map(rows => rows.summary)
  expect printed.rows(report, "DAY BY DAY").map(cells => row(cells[..9]))
    == expected.flat_map(rows => rows.days)
}

test "no truck is printed with more liters than it loaded" (seed: u64) {
  day = Day.draw(seed)
  report = report_on(day)
  all_rounds = printed.rounds(report)
  expect all_rounds.size == day.trips.size
  for trip in day.trips {
    round = all_rounds.first_where(each => each.trip == trip) else panic("every load is listed")
    expect round.stops.sum(stop => stop.credited) == round.credited <= trip.liters

    // What's left of a load is either listed or within its margin, which is at least 3%.
    left = trip.liters - round.credited
    listed = printed.rows(report, "LOADS THE")
      .first_where(cells => cells[..2] == row([trip.truck, stamp(trip.time.from)]))
    if listed is some(cells) {
      expect printed.liters(cells[2]) == trip.liters and printed.liters(cells[3]) == left
      expect left > printed.liters(cells[4]) >= trip.liters * 3 / 100
    } else {
      expect not round.stops.is_empty()
    }
  }
}

test "a load with no return time has the stops that it would if the assumed time were logged" (
  seed: u64,
) {
  day = Day.draw(seed)
  filled_in = Day { ..day, trips: day.trips.map(trip => Trip { ..trip, is_return_logged: true }) }
  expect printed.rounds(report_on(day)).map(round => (round.trip.time, round.stops))
    == printed.rounds(report_on(filled_in)).map(round => (round.trip.time, round.stops))
}

test "--trip changes nothing if every return is logged, and never what's said of the tanks" (
  seed: u64,
) {
  day = Day.draw(seed)
  report = report_on(day)
  other = report_on(Day { ..day, usual_trip: 1441 - day.usual_trip })
  expect report.cut_text("DELIVERIES").0 == other.cut_text("DELIVERIES").0
  if day.trips.all(trip => trip.is_return_logged) { expect report == other }
}

fn first_few(names: [Text]) -> Text {
  more = if names.size > 3 { " and {names.size - 3} more" } else { "" }
  "{names.first_items(3).join(", ")}{more}"
}

test "an unexplained load is printed with a missing return time, and the tanks that had no readings then" (
  seed: u64,
) {
  day = Day.draw(seed)
  for cells in printed.rows(report_on(day), "LOADS THE") {
    trip = day.trips.first_where(each => cells[..2] == row([each.truck, stamp(each.time.from)]))
      else panic("it's in the logbook")
    unseen = day.tanks.filter(tank => not day.was_watched(tank, trip.time)).map(tank => tank.name)
    whole = cells.get(5) else ""
    expect (whole.cut(';').0 == "no return time was logged") == not trip.is_return_logged

    note = whole.trim_prefix("no return time was logged; ")
    if unseen.is_empty() {
      expect not note.contains("no readings")
    } else {
      expect note.cut(';').0 == "no readings then from {first_few(unseen)}"
    }
  }
}

test "an unexplained load is printed with the tanks that were empty when it came" (seed: u64) {
  day = Day.draw(seed)
  report = report_on(day)
  all_rounds = printed.rounds(report)
  for cells in printed.rows(report, "LOADS THE") {
    round = all_rounds.first_where(
      each => cells[..2] == row([each.trip.truck, stamp(each.trip.time.from)])
    ) else panic("every load is listed")
    var queues = List<Text>()
    for stop in round.stops {
      tank = day.tank(stop.tank)
      filling = day.fillings(tank).first_where(each => each.time.has_minute(stop.time.from))
        else panic("it's at a refill")
      if tank.seen.any(seen => seen.time == filling.time.from and day.is_empty(tank, seen)) {
        queues.push_unique(tank.name)
      }
    }

    note = cells.get(5) else ""
    if queues.is_empty() {
      expect not note.contains("queue")
    } else {
      expect note.split_text("; ").last() == "a queue may have drawn it at {first_few(queues)}"
    }
  }
}

test "no truck is printed in two places at once, or with no time to drive and pump" (seed: u64) {
  expect_timetables(Day.draw(seed))
}

// On this day, two tanks are 1 and 12 minutes from the depot, and --drive is 17 minutes.
test "a truck that reloads drives by the depot's minutes, even if --drive is longer" {
  expect_timetables(Day.draw(21_474_836_614, may_lack_returns: false))
}

fn expect_timetables(day: Day) {
  all_rounds = printed.rounds(report_on(day))
  for round in all_rounds {
    for stop in round.stops {
      drive = day.tank(stop.tank).depot_drive
      expect round.trip.time.from + drive <= stop.time.from
        and stop.time.to + drive <= round.trip.time.to

      // A printed time leaves out its seconds.
      expect stop.credited <= (stop.time.minutes() + 1) * day.pump_rate
    }
  }

  for _, own in all_rounds.group_by(round => round.trip.truck) {
    stops = own.flat_map(round => round.stops.map(stop => (round.trip.time, stop)))
    for i in 1..stops.size {
      (last_trip, last) = stops[i - 1]
      (trip, stop) = stops[i]
      back = day.tank(last.tank).depot_drive
      out = day.tank(stop.tank).depot_drive
      direct = if stop.tank == last.tank { 0 } else { max(day.drive, (back - out).abs()) }
      drive = if trip == last_trip { direct } else { back + out }
      expect last.time.to + drive <= stop.time.from
    }
  }
}

test "each printed stop is at a real refill of its tank, and no water is credited twice" (
  seed: u64,
) {
  day = Day.draw(seed)
  report = report_on(day)
  stops = printed.rounds(report).flat_map(round => round.stops)
  fillings = day.tanks.flat_map(tank => day.fillings(tank))
  var placed = 0
  for filling in fillings {
    shares =
      stops.filter(stop => stop.tank == filling.tank and filling.time.has_minute(stop.time.from))
    placed += shares.size
    for stop in shares {
      expect stop.time.to <= filling.time.to
        and stop.rise == filling.gained
        and stop.drawn == filling.drawn
    }

    left = filling.liters() - shares.sum(stop => stop.credited)
    expect left >= 0
    place = row([filling.tank, stamp(filling.time.from), stamp(filling.time.to)])
    if printed.rows(report, "REFILLS WITH").first_where(cells => cells[..3] == place)
        is some(cells) {
      expect printed.liters(cells[3]) == filling.liters() and printed.liters(cells[4]) == left
      expect cells.has("rose while the sensor was silent") == not filling.is_watched
    } else {
      expect not shares.is_empty()
    }
  }

  expect placed == stops.size
  expect printed.rows(report, "DELIVERIES").map(cells => (cells[1], printed.liters(cells[2]))) == [
    ("{day.trips.size}", day.trips.sum(trip => trip.liters)),
    ("{fillings.size}", fillings.sum(filling => filling.liters())),
    ("{stops.size}", stops.sum(stop => stop.credited)),
  ]
}

test "no load is credited with more than was poured between the readings on each side of its trip" (
  seed: u64,
) {
  day = each(Day.draw(seed), Day.draw_shuttle(seed).with_thefts(seed))
  for round in printed.rounds(report_on(day)) {
    for tank in day.tanks {
      for filling in day.fillings(tank) {
        credited = round.credit(filling)
        expect credited == 0
          or credited <= day.poured(tank, filling, tank.part(filling.time, round.trip))
      }
    }
  }
}

test "a shortfall may belong to just the loads that the readings can't tell from it" (seed: u64) {
  day = each(Day.draw(seed), Day.draw_shuttle(seed).with_thefts(seed))
  report = report_on(day)
  all_rounds = printed.rounds(report)
  for cells in printed.rows(report, "LOADS THE") {
    trip = day.trips.first_where(each => cells[..2] == row([each.truck, stamp(each.time.from)]))
      else panic("it's in the logbook")
    var rivals = List<Text>()
    for tank in day.tanks {
      open = Stretch {
        from: trip.time.from + tank.depot_drive,
        to: trip.time.to - tank.depot_drive,
      }

      for filling in day.fillings(tank).filter(each => each.time.overlaps(open)) {
        for other in all_rounds.filter(other => other.trip != trip and other.credit(filling) > 0) {
          if tank.part(filling.time, trip).overlaps(tank.part(filling.time, other.trip)) {
            rivals.push_unique("{other.trip.truck} at {stamp(other.trip.time.from).last_bytes(5)}")
          }
        }
      }
    }

    (_, after) = (cells.get(5) else "").cut_text("the shortfall may belong to ")
    note = (after else "").cut(';').0
    expect rivals.count(rival => note.contains(rival)) == min(rivals.size, 3)
    expect note.count(" at ") == min(rivals.size, 3)
  }
}

test "honest loads that fill one tank in turn are all credited in full" (seed: u64) {
  expect_credited_in_full(Day.draw_shuttle(seed))
}

test "loads that are poured whole into one refill are all credited in full, however they overlap" (
  seed: u64,
) {
  expect_credited_in_full(Day.draw_convoy(seed))
}

fn expect_credited_in_full(day: Day) {
  report = report_on(day)
  all_rounds = printed.rounds(report)
  expect all_rounds.size == day.trips.size
  for round in all_rounds { expect round.credited == round.trip.liters }
  expect report.contains("CAN'T EXPLAIN\nNone found.") and report.contains("NO TRUCK\nNone found.")
}

test "the loads between two readings are credited with no more than was poured between them" (
  seed: u64,
) {
  day = Day.draw_shuttle(seed).with_thefts(seed)
  tank = day.tanks[0]
  all_rounds = printed.rounds(report_on(day))
  for filling in day.fillings(tank) {
    shares = all_rounds
      .map(round => (tank.part(filling.time, round.trip), round.credit(filling)))
      .filter(((_, liters)) => liters > 0)
    for (first, _) in shares {
      for (last, _) in shares.filter(((part, _)) => part.to > first.from) {
        inside = shares.filter(((part, _)) => first.from <= part.from and part.to <= last.to)
        expect inside.sum(((_, liters)) => liters)
          <= day.poured(tank, filling, Stretch { from: first.from, to: last.to })
      }
    }
  }
}

test "a load that was out alone is credited with just what it poured, whatever the others stole" (
  seed: u64,
) {
  honest = Day.draw_shuttle(seed)
  day = honest.with_thefts(seed)
  tank = day.tanks[0]
  for round in printed.rounds(report_on(day)) {
    real = honest.trips.first_where(trip => trip.time == round.trip.time) else continue
    around = tank.part(day.period(), real)
    if day.trips.count(trip => trip.time.overlaps(around)) == 1 {
      expect round.credited == real.liters
    }
  }
}
