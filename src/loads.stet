// Reads the trucks' logbook.
import csv
import ./local_time { LocalClock }
import ./rows { BadFile, BadRow }
import ./spans { Span }
import ./spelling
import ./units { Liters, Time }

// `truck` is a position in the logbook's list of trucks, and `trip` runs from loading to return.
pub data Load { truck: Size, trip: Span, liters: Liters, line: Int = 0 }

// The loads are in order of loading.
pub type Logbook { pub readonly trucks: List<Text>, pub readonly loads: List<Load> }
  // No truck is on two trips at once.
  claim trips_are_apart(@loads)

pub spec fn trips_are_apart(loads: [Load]) -> Bool {
  every j in 0..loads.size {
    every i in 0..j {
      if loads[i].truck == loads[j].truck { loads[i].trip.to <= loads[j].trip.from }
    }
  }
}

pub fn Logbook.new(take trucks: List<Text>, take loads: List<Load>) -> Logbook {
  loads.sort_by(load => (load.trip.from, load.trip.to))
  var back_at = Map<Int, Time>()
  for at, load in loads {
    invariant every i in 0..at {
      back_at.get(loads[i].truck) is some(back) and loads[i].trip.to <= back
    }

    if back_at.get(load.truck) is some(back) and load.trip.from < back {
      truck = trucks[load.truck]
      fail BadFile { message: "line {load.line}: {truck} loads before it's back from another trip" }
    }

    back_at[load.truck] = load.trip.to
  }

  Logbook { trucks, loads }
}

data Row { truck: Text, loaded: Text, returned: Text, liters: F64 }

Row is csv.Csv

pub fn parse(text: Str, clock: LocalClock) -> Logbook {
  var trucks = List<Text>(), positions = Map<Text, Size>(), loads = List<Load>()
  rows.each_row<Row>(text, [], (row, line) => {
    if row.truck.is_empty() { fail BadRow { message: "the truck needs a name" } }

    from = clock.parse(row.loaded)
    to = clock.parse(row.returned)
    if to <= from {
      fail BadRow { message: "a truck must return after it loads" }
    }

    // Rounding up would credit the truck with more than it loaded.
    liters = row.liters.floor().to_int(1, units.max_liters)
      else fail BadRow { message: "liters must be from 1 to a billion" }

    // If T1 and t-1 were two trucks, the one that they name could be in two places at once.
    truck = positions.get_or_insert(spelling.key(row.truck), trucks.size)
    if truck == trucks.size { trucks.push(row.truck) }
    loads.push(Load { truck, trip: Span { from, to }, liters, line })
  })

  Logbook(trucks, loads)
}
