// Writes the command's files from levels that were read at regular times. The levels are in
// centimeters, and the tanks are called A, B and so on.
import ../local_time { LocalClock }
import ../units
import ./command { Inputs, readings_csv, tanks_csv }
import ./fixtures { silent }

// A tank of 10,000 L, which holds 50 L in each centimeter.
pub data TankLog { levels: List<F64>, outlet: F64 = 5.0, neighborhood: Text = "Hill" }

const names = ["A", "B", "C", "D", "E"]

pub fn inputs(logs: [TankLog], start: Str, hours_apart: Int = 1) -> Inputs {
  var tanks = tanks_csv("")
  for at, log in logs {
    tanks.add("{names[at]},{log.neighborhood},box,200,250,200,{log.outlet}\n")
  }

  Inputs { tanks, readings: readings(start, logs.map(log => log.levels), hours_apart) }
}

// Takes a list of levels for each tank. A silent one has no row.
pub fn readings(start: Str, levels: [List<F64>], hours_apart: Int = 1) -> Text {
  clock = LocalClock.utc()
  first = clock.parse(start) catch _ { panic("that's a time") }
  var text = readings_csv("")
  for tank, own in levels {
    for at, level in own {
      time = clock.show(first + at * hours_apart * units.hour)
      if level != silent { text.add("{names[tank]},{time},{level}\n") }
    }
  }

  text
}
