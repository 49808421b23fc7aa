// Reads the trucks' logbook.
import csv
import ./local_time { LocalClock }
import ./rows { BadFile, BadRow }
import ./spans { Span }
import ./spelling
import ./units { Liters, Time, TripLength }

// `truck` is a position in the logbook's list of trucks, and `trip` runs from loading to return.
pub data Load {
  truck: Size,
  trip: Span,
  liters: Liters,
  line: Int = 0,
  is_return_logged: Bool = true,  // If not, the trip's end is only assumed.
}

// The loads are in order of loading.
pub type Logbook { pub readonly trucks: List<Text>, pub readonly loads: List<Load> }
  // No truck is on two trips at once.
  claim trips_are_apart(@loads)

pub spec fn trips_are_apart(loads: [Load]) -> Bool {
  every j in 0..loads.size {
    every i in 0..j {
      if loads[i].truck == loads[j].truck { loads[i].trip.to <= loads[j].trip.from }
    }
  }
}

spec fn has_clash(loads: [Load]) -> Bool {
  any i in 0..loads.size {
    any j in 0..loads.size { i != j and not are_apart(loads[i], loads[j]) }
  }
}

spec fn are_apart(a: Load, b: Load) -> Bool {
  a.truck != b.truck or a.trip.to <= b.trip.from or b.trip.to <= a.trip.from
}

pub fn Logbook.new(take trucks: List<Text>, take loads: List<Load>) -> Logbook {
  claim if fails { has_clash(old loads) }
  claim if succeeds { is_permutation(result.loads, old loads) }

  loads.sort_by(load => (load.trip.from, load.trip.to))
  var back_at = Map<Int, Time>()
  for at, load in loads {
    invariant every i in 0..at {
      back_at.get(loads[i].truck) is some(back) and loads[i].trip.to <= back
    }

    invariant every truck, back in back_at {
      any i in 0..at { loads[i].truck == truck and loads[i].trip.to == back }
    }

    if back_at.get(load.truck) is some(back) and load.trip.from < back {
      truck = trucks[load.truck]
      fail BadFile { message: "line {load.line}: {truck} loads before it's back from another trip" }
    }

    back_at[load.truck] = load.trip.to
  }

  Logbook { trucks, loads }
}

// A load as the logbook has it.
data Entry { truck: Size, loaded: Time, returned: Time?, liters: Liters, line: Int }
  where returned is not some(back) or loaded < back

// A truck with no return time is taken to be back after the usual trip, or when it next loads if
// that's sooner.
fn with_returns(entries: [Entry], usual_trip: TripLength) -> List<Load> {
  // Nothing that was logged is changed, whatever the usual trip is.
  claim result.size == entries.size and every i, entry in entries {
    load = result[i]
    load.truck == entry.truck
      and load.trip.from == entry.loaded
      and load.liters == entry.liters
      and load.line == entry.line
      and load.is_return_logged == (entry.returned is not none)
      and if entry.returned is some(back) { load.trip.to == back }
  }

  claim every i, entry in entries {
    if entry.returned is none {
      is_assumed_return(result[i].trip.to, entry, entries, usual_trip)
    }
  }

  loadings = entries.map(entry => (entry.truck, entry.loaded)).sorted()
  entries.map(entry => Load {
    truck: entry.truck,
    trip: Span {
      from: entry.loaded,
      to: entry.returned else assumed_return(entry, loadings, usual_trip),
    },
    liters: entry.liters,
    line: entry.line,
    is_return_logged: entry.returned is not none,
  })
}

// It's the first moment at which the usual trip is over or the truck loads again.
spec fn is_assumed_return(back: Int, entry: Entry, entries: [Entry], usual_trip: Int) -> Bool {
  entry.loaded < back <= entry.loaded + usual_trip
    and (back == entry.loaded + usual_trip
      or any other in entries { other.truck == entry.truck and other.loaded == back })
    and every other in entries {
      not (other.truck == entry.truck and entry.loaded < other.loaded < back)
    }
}

// `loadings` has each load's truck and time, in order.
fn assumed_return(entry: Entry, loadings: [(Size, Time)], usual_trip: TripLength) -> Time {
  usual = entry.loaded + usual_trip
  next = loadings.partition_point(loading => loading <= (entry.truck, entry.loaded))
  if loadings.get(next) is some((truck, loaded)) and truck == entry.truck {
    min(usual, loaded)
  } else {
    usual
  }
}

fn logbook_of(take trucks: List<Text>, entries: [Entry], usual_trip: TripLength) -> Logbook {
  // A blank return is never the reason for a refusal.
  claim if fails {
    any i in 0..entries.size {
      any j in 0..entries.size { i != j and loads_during(entries[i], entries[j]) }
    }
  }

  claim if succeeds {
    is_permutation(result.loads, with_returns(entries, usual_trip))
  }

  Logbook(trucks, with_returns(entries, usual_trip))
}

// The logged times alone put one truck on both trips at once.
spec fn loads_during(entry: Entry, other: Entry) -> Bool {
  entry.truck == other.truck
    and (entry.loaded == other.loaded
      or (other.returned is some(back) and other.loaded < entry.loaded < back))
}

data Row { truck: Text, loaded: Text, returned: Text, liters: F64 }

Row is csv.Csv

pub fn parse(text: Str, clock: LocalClock, usual_trip: TripLength) -> Logbook {
  var trucks = List<Text>(), positions = Map<Text, Size>(), entries = List<Entry>()
  rows.each_row<Row>(text, [], (row, line) => {
    if row.truck.is_empty() { fail BadRow { message: "the truck needs a name" } }

    loaded = clock.parse(row.loaded)
    returned: Time? = if row.returned.is_blank() { none } else { clock.parse(row.returned) }
    if returned is some(back) and back <= loaded {
      fail BadRow { message: "a truck must return after it loads" }
    }

    // Rounding up would credit the truck with more than it loaded.
    liters = row.liters.floor().to_int(1, units.max_liters)
      else fail BadRow { message: "liters must be from 1 to a billion" }

    // If T1 and t-1 were two trucks, the one that they name could be in two places at once.
    truck = positions.get_or_insert(spelling.key(row.truck), trucks.size)
    if truck == trucks.size { trucks.push(row.truck) }
    entries.push(Entry { truck, loaded, returned, liters, line })
  })

  logbook_of(trucks, entries, usual_trip)
}
