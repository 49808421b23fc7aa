// Reads a printed report back.
import ./drawn_day { Filling, Stretch, Trip }

fn section(report: Str, title: Str) -> Str {
  report.trim_end().split_text("\n\n").first_where(part => part.starts_with(title))
    else panic("the report has no section that begins with {title}")
}

// A section's rows, each without its blank cells.
pub fn rows(report: Str, title: Str) -> List<List<Text>> {
  section(report, title).lines()[2..].map(line => {
    line.split_text("  ").filter(cell => not cell.is_blank()).map(cell => "{cell.trim()}")
  })
}

// The same rows, each with one space between its cells.
pub fn lines(report: Str, title: Str) -> List<Text> {
  rows(report, title).map(cells => cells.join(" "))
}

// Each of these whole sections is in the report, to the byte, and is found by its first line.
pub fn expect_sections(report: Str, sections: [Str]) {
  for expected in sections { expect section(report, expected.lines()[0]) == expected }
}

// Makes cells that are written in a test comparable with a row that was read.
pub fn row(cells: [Text]) -> List<Text> { copy cells }

pub fn hours(minutes: Int) -> Text { "{(F64(minutes) / 60.0).to_fixed(1)} h" }

// `liters` is the part that's known.
pub data Amount { liters: Int = 0, is_whole: Bool = true }

pub fn amount(cell: Str) -> Amount {
  if cell == "unknown" { return Amount { is_whole: false } }
  Amount {
    liters: liters(cell.trim_prefix("roughly ").trim_suffix(" + unknown")),
    is_whole: not cell.ends_with("unknown"),
  }
}

pub fn liters(cell: Str) -> Int {
  cell.strip_suffix(" L")?.replace(",", "").to_int() else panic("that's an amount")
}

pub data Stop { tank: Text, time: Stretch, credited: Int, rise: Int, drawn: Int }

pub data Round { trip: Trip, credited: Int, stops: List<Stop> = [] }

pub fn Round.credit(self, filling: Filling) -> Int {
  @stops
    .filter(stop => stop.tank == filling.tank and filling.time.has_minute(stop.time.from))
    .sum(stop => stop.credited)
}

// A truck's name begins with T, and a tank's doesn't.
pub fn rounds(report: Str) -> List<Round> {
  var found = List<Round>()
  for cells in rows(report, "TRUCK ROUNDS") {
    time = Stretch { from: minute(cells[1]), to: minute(cells[2].trim_prefix("about ")) }
    if cells[0].starts_with("T") {
      found.push(Round {
        trip: Trip {
          truck: cells[0],
          time,
          liters: liters(cells[3]),
          is_return_logged: not cells[2].starts_with("about "),
        },
        credited: liters(cells[4]),
      })
    } else {
      found[found.size - 1].stops.push(Stop {
        tank: cells[0],
        time,
        credited: liters(cells[3]),
        rise: liters(cells[4]),
        drawn: amount(cells[5]).liters,
      })
    }
  }

  found
}

// Every trip is on the drawn day itself, but a return may be assumed on the next.
fn minute(cell: Str) -> Int {
  if cell.strip_prefix("2027-01-05 ") is some(time) { return 1440 + minute(time) }

  [some(hour), some(past)] = cell.trim_prefix("2027-01-04 ").split(':').map(part => part.to_int())
    else panic("that's a time")
  hour * 60 + past
}
