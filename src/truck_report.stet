// The report's sections on trucks and refills.
import ./findings { Findings }
import ./layout { estimate, liters, names, section }
import ./local_time { LocalClock }
import ./refills { Refill }

// The first two totals don't depend on which truck is credited with which refill.
pub fn totals_section(found: Findings) -> Text {
  plan = found.matching.plan
  loaded = plan.logbook.loads.sum(load => load.liters)
  poured = plan.refills.sum(refill => refill.liters())
  rows: List<List<Text>> = [
    ["Loaded, by the logbook", "{plan.rounds.size}", liters(loaded)],
    ["Poured, by the readings", "{plan.refills.size}", liters(poured)],
    [
      "Credited to trucks' stops",
      "{plan.rounds.sum(round => round.stops.size)}",
      liters(loaded - plan.rounds.sum(round => round.left())),
    ],
  ]

  section("DELIVERIES", ["Water", ">Times", ">In all"], rows)
}

pub fn unexplained_section(found: Findings, clock: LocalClock) -> Text {
  var rows = List<List<Text>>()
  for load, round in found.matching.plan.rounds {
    if not found.matching.is_unexplained(load) { continue }
    rows.push([
      truck_name(found, load),
      clock.show(round.load.trip.from),
      liters(round.load.liters),
      liters(round.left()),
      liters(found.matching.margin(load)),
      doubts(found, load, clock),
    ])
  }

  headings = ["Truck", "Loaded", ">Load", ">Unexplained", ">Margin", "Note"]
  section("LOADS THE READINGS CAN'T EXPLAIN", headings, rows)
}

// An unexplained load points at a driver, so say what else could account for it.
fn doubts(found: Findings, load: Size, clock: LocalClock) -> Text {
  own = found.matching.plan.rounds[load].load
  unseen: List<Text> = found.histories.filter_map(history => if history.was_watched(own.trip) {
    none
  } else {
    history.tank.name
  })

  rivals = found.matching.rivals(load).map(rival => {
    "{truck_name(found, rival)} at {clock.show_time(found.matching.plan.rounds[rival].load.trip.from)}"
  })

  queues: List<Text> = found.queues(load).map(refill => tank_name(found, refill))
  var notes = List<Text>()
  if not own.is_return_logged { notes.push("no return time was logged") }
  if not unseen.is_empty() { notes.push("no readings then from {names(unseen)}") }
  if not rivals.is_empty() { notes.push("the shortfall may belong to {names(rivals)}") }
  if not queues.is_empty() { notes.push("a queue may have drawn it at {names(queues)}") }
  notes.join("; ")
}

pub fn truckless_section(found: Findings, clock: LocalClock) -> Text {
  var rows = List<List<Text>>()
  for position, refill in found.matching.plan.refills {
    if not found.matching.lacks_truck(position) { continue }
    rows.push([
      tank_name(found, refill),
      clock.show(refill.rise.span.from),
      clock.show(refill.rise.span.to),
      liters(refill.liters()),
      liters(found.matching.plan.uncredited[position]),
      if refill.rise.is_watched { "" } else { "rose while the sensor was silent" },
    ])
  }

  headings = ["Tank", "After", "Before", ">Poured", ">Uncredited", "Note"]
  section("REFILLS WITH NO TRUCK", headings, rows)
}

// Each load has a line, with its stops below it.
pub fn rounds_section(found: Findings, clock: LocalClock) -> Text {
  var rows = List<List<Text>>()
  for load, round in found.matching.plan.rounds {
    trip = round.load.trip
    rows.push([
      truck_name(found, load),
      clock.show(trip.from),
      if round.load.is_return_logged {
        clock.show_end(trip)
      } else {
        "about {clock.show_end(trip)}"
      },
      liters(round.load.liters),
      liters(round.load.liters - round.left()),
    ])

    for at, stop in round.stops {
      refill = found.matching.plan.refills[stop.refill]
      others = found.matching.loads_near[stop.refill].filter(other => {
        found.matching.plan.rounds[other].load.truck != round.load.truck
      })

      rows.push([
        "  {tank_name(found, refill)}",
        clock.show(round.times[at].from),
        clock.show_end(round.times[at]),
        "",
        liters(stop.liters),
        liters(refill.rise.liters),
        estimate(refill.drawn),
        names(others.map(other => truck_name(found, other))),
      ])
    }
  }

  section(
    "TRUCK ROUNDS (each stop is shown at the earliest time that fits)",
    ["Truck, tank", "From", "To", ">Load", ">Credited", ">Rise", ">Drawn meanwhile", "Also out"],
    rows,
  )
}

fn tank_name(found: Findings, refill: Refill) -> Text {
  found.histories[refill.site.tank].tank.name
}

fn truck_name(found: Findings, load: Size) -> Text {
  logbook = found.matching.plan.logbook
  logbook.trucks[logbook.loads[load].truck]
}
