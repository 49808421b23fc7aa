// Runs the real main on a simulated machine. A test that does so needs `with scenarios`.
import server/scenarios { CommandResult, run_command }
import ../main

// Each run has a new disk, with just these files on it.
pub fn run(files: [(Str, [u8])], arguments: Str) -> CommandResult {
  var outcome = CommandResult {}
  scenarios.run(main.main, autostart: false, files: files, () => {
    outcome = run_command(arguments)
  })

  outcome
}

// The command's files, and its options other than --people.
pub data Inputs {
  tanks: Text = tanks_csv("A,Hill,box,200,250,200,5"),  // It holds 50 L in each centimeter.
  readings: Text,
  loads: Text = loads_csv(""),
  people: Text? = none,
  options: Text = "",
}

pub fn Inputs.with_options(self, options: Str) -> Inputs { Inputs { ..self, options } }

pub fn Inputs.files(self) -> List<(Str, [u8])> {
  var files: List<(Str, [u8])> = [
    ("tanks.csv", @tanks.bytes),
    ("readings.csv", @readings.bytes),
    ("loads.csv", @loads.bytes),
  ]

  if @people is some(text) { files.push(("people.csv", text.bytes)) }
  files
}

pub fn Inputs.run(self) -> CommandResult {
  people = if @people is none { "" } else { "--people people.csv" }
  run(@files(), "tanks.csv readings.csv loads.csv {people} {@options}")
}

// Fails the test unless the command succeeds, with no message.
pub fn Inputs.report(self) -> Text {
  outcome = @run()
  expect outcome.exit_code == 0 and outcome.stderr.is_empty()
  outcome.stdout
}

// The functions below put a file's usual header above its rows.

pub fn tanks_csv(rows: Str) -> Text {
  "tank,neighborhood,shape,height_cm,length_cm,width_cm,outlet_cm\n{rows}"
}

pub fn readings_csv(rows: Str) -> Text { "tank,time,level_cm\n{rows}" }

pub fn loads_csv(rows: Str) -> Text { "truck,loaded,returned,liters\n{rows}" }

pub fn people_csv(rows: Str) -> Text { "neighborhood,people,from\n{rows}" }

// A tank runs dry, goes silent and is refilled. It suits a test that changes one thing in it.
pub const dry_morning = Inputs {
  tanks: tanks_csv("A,Hill,box,100,500,200,0\n"),
  readings: readings_csv("""
    A,2027-01-04 06:00,5
    A,2027-01-04 07:00,0
    A,2027-01-04 08:00,0
    A,2027-01-04 09:00,NA
    A,2027-01-04 12:00,0
    A,2027-01-04 13:00,60
    """),
  loads: loads_csv("T1,2027-01-04 12:00,2027-01-04 13:00,8000\n"),
}
