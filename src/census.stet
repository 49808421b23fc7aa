// Reads how many people live in each neighborhood.
import csv
import time { Date }
import ./rows { BadRow }
import ./spelling
import ./tanks { Tank }

pub type People = Int where 1 <= it <= 10_000_000

// `from` is a local date, in days since 1970.
pub data Count { from: Int, people: People }

// A count with no date holds from the start.
const before_any_date = Int.min_value()

// Each neighborhood's counts, by the key of its name.
pub type Census { counts: Map<Text, List<Count>> }

pub fn Census.counts_of(self, neighborhood: Str) -> List<Count> {
  @counts.get(spelling.key(neighborhood)) else []
}

// Returns none if no count holds yet.
pub fn people_on(date: Int, counts: [Count]) -> People? {
  // It's the latest count that has begun by then.
  claim (result is none) == every count in counts { date < count.from }
  claim if result is some(people) {
    any count in counts {
      count.people == people
        and count.from <= date
        and every other in counts { other.from <= count.from or date < other.from }
    }
  }

  counts.filter(count => count.from <= date).max_by(count => count.from)?.people
}

data Row { neighborhood: Text, people: People, from: Date? }

Row is csv.Csv

pub fn parse(text: Str, tanks: [Tank]) -> Census {
  var counts = Map.of(tanks, tank => (spelling.key(tank.neighborhood), List<Count>()))
  rows.each_row<Row>(text, ["from"], (row, _) => {
    edit own = counts.get(spelling.key(row.neighborhood))
      else fail BadRow { message: "no tank is in a neighborhood called \"{row.neighborhood}\"" }
    from = row.from.map(date => Int(date.day_number())) else before_any_date
    if own.any(count => count.from == from) {
      start = row.from.map(date => "{date}") else "the start"
      fail BadRow { message: "{row.neighborhood} already has a count from {start}" }
    }

    own.push(Count { from, people: row.people })
  })

  Census { counts }
}
