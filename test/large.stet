// Runs the built program, $PROGRAM, on a season of a large operation: about 400,000 readings.
import error
import exec
import io
import settings
import ./world { Setup }

fn main() {
  real = world.simulate_operation(Setup { tanks: 60, trucks: 12, days: 90, outage_chance: 0.02 })
  io.save("tanks.csv", real.tanks_csv)
  io.save("readings.csv", real.readings_csv)
  io.save("loads.csv", real.loads_csv)

  program = settings.program("PROGRAM") else fail error.other("PROGRAM isn't set")
  report = exec.output("{program} tanks.csv readings.csv loads.csv", timeout: 2m)
  rounds = section(report, "TRUCK ROUNDS").count(line => line.starts_with("T"))
  if rounds != real.load_count {
    fail error.other("{rounds} rounds for {real.load_count} loads")
  }

  // No load was robbed, so only an outage or a poor match can leave one unexplained.
  unexplained = section(report, "LOADS THE READINGS").size
  if unexplained * 50 > real.load_count {
    fail error.other("{unexplained} of {real.load_count} honest loads are unexplained")
  }

  // With no return times at all, every load still has its round.
  var blank = "truck,loaded,returned,liters\n"
  for line in real.loads_csv.lines()[1..] {
    [truck, loaded, _, liters] = line.split(',').list() else panic("a load has four cells")
    blank.add("{truck},{loaded},,{liters}\n")
  }

  io.save("blank.csv", blank)
  assumed = exec.output("{program} tanks.csv readings.csv blank.csv", timeout: 2m)
  marked = section(assumed, "TRUCK ROUNDS").count(line => line.contains(" about "))
  if marked != real.load_count {
    fail error.other("{marked} assumed returns for {real.load_count} loads")
  }

  // However many trips weren't logged, a few with a wrong date don't hold up the report. The
  // first loads on the earliest day that's allowed, 180 days before the first reading.
  for (one_in, mistyped, loaded) in [
    (10, 1, "2026-07-08"),
    (10, 5, "2027-03-03"),
    (2, 1, "2027-01-03"),
  ] {
    var logbook = real.loads_csv.lines().chunks(one_in).map(lines => "{lines[0]}\n").join("")
    for truck in 0..mistyped {
      logbook.add("X{truck},{loaded} 06:00,2027-04-03 08:00,8000\n")
    }

    io.save("mistyped.csv", logbook)
    _ = exec.output("{program} tanks.csv readings.csv mistyped.csv", timeout: 1m)
  }
}

// A section's rows, without its title and headings.
fn section(report: Str, title: Str) -> List<Text> {
  text = report.split_text("\n\n").first_where(part => part.starts_with(title))
    else fail error.other("the report has no section on {title}")
  text.lines()[2..].map(line => "{line}")
}
