// Reads the log of water levels.
import csv
import ./local_time { LocalClock }
import ./rows { BadFile, BadRow }
import ./tanks { Tank }
import ./units { Millimeters, Time }

// One row of the log. Its level is none if the sensor sent something other than a length, such as
// a blank, "NA" or -1.
pub data Sample { time: Time, level: Millimeters? }

data Row { tank: Text, time: Text, level_cm: Text }

Row is csv.Csv

// Returns each tank's samples, in the order of `tanks`.
pub fn parse(text: Str, tanks: [Tank], clock: LocalClock) -> List<List<Sample>> {
  var positions = Map<Text, Int>()
  for position, tank in tanks { positions[tank.name] = position }

  var samples = List.filled(tanks.size, List<Sample>())
  rows.each_row<Row>(text, [], (row, _) => {
    position = positions.get(row.tank)
      else fail BadRow { message: "tank {row.tank} isn't in the list of tanks" }
    samples[position].push(Sample { time: clock.parse(row.time), level: parse_level(row.level_cm) })
  })

  if samples.all(own => own.is_empty()) { fail BadFile { message: "no readings are listed" } }
  samples
}

fn parse_level(cell: Str) -> Millimeters? {
  centimeters = try cell.to_float()
  if centimeters < 0.0 { none } else { units.from_centimeters(centimeters) }
}
